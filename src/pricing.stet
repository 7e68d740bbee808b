// How a receipt becomes a line. What the claims here mean is in pricing/rules.stet, and the other
// two parts prove what follows from them.
part pricing/rules, pricing/guarantees, pricing/later_runs

import time { DayNumber }
import ./conversion { convert, is_marked_up, is_too_large, is_worth, mark_up, markup_never_lowers }
import ./history { Doubt, History, Provider, Published, Source, entry_in, has_rates, rate_in }
import ./line { Figure, Line, WhyNoRate }
import ./lookup { cost_of, covers, has_limit, markup_for, own_amount, was_asked_about }
import ./markup { Markup, no_markup }
import ./money { Currency }
import ./receipts { Receipt }
import ./terms { Amount, Terms }

// All that a line depends on, besides its receipt. `first` has what Frankfurter gave, and `second`
// what Currency Data gave for the gaps. `today` is in UTC.
pub data Pricer { terms: Terms, first: History, second: History, today: DayNumber }

pub fn Pricer.line_for(self, receipt: Receipt) -> Line {
  proved require @can_price(receipt)

  claim result.receipt == receipt
  claim @has_right_figures(result)

  cost = @price(cost_of(receipt), no_markup)
  markup = markup_for(receipt, @terms) else return Line { receipt, cost, limit: none }
  limit = @price(own_amount(receipt), markup)
  Line { receipt, cost, limit: Box.of(limit) }
}

fn Pricer.price(self, amount: Amount, markup: Markup) -> Figure {
  proved require @has_looked_up(amount)

  claim @is_right(result, amount, markup)
  claim @has_right_reason(result, amount)

  if amount.money.currency == @terms.home {
    return :unconverted(mark_up(amount.money.units, markup))
  }

  (source, doubt) = @choose(amount) else return :no_rate(@why_no_rate(amount))
  units = convert(amount.money, source.route, @terms.home, markup) else return :too_large(source)
  :converted(units, source, doubt)
}

// Returns a foreign amount's rates, and why a later run might choose others. The second provider is
// only used if the first has none for any allowed day.
fn Pricer.choose(self, amount: Amount) -> (Source, Doubt?)? {
  proved require @has_looked_up(amount)

  spent = amount.money.currency
  home = @terms.home
  (oldest, newest) = @terms.allowed_days(amount.day)
  if @first.find(spent, home, oldest, newest) is some(source) {
    return (source, @first.doubt_since(spent, home, source.day, newest, @today))
  }

  // Any rate that the first provider comes up with for an allowed day would take this one's place.
  source = try @second.find(spent, home, oldest, newest)
  doubt = @first.doubt_about(spent, home, oldest, newest, @today)
    else @second.doubt_since(spent, home, source.day, newest, @today)
  (source, doubt)
}

fn Pricer.why_no_rate(self, amount: Amount) -> WhyNoRate {
  proved require was_asked_about(@first, amount, @terms, @today)
  proved require was_asked_about(@second, amount, @terms, @today)

  claim @is_first_true_reason(result, amount)

  spent = amount.money.currency
  (oldest, newest) = @terms.allowed_days(amount.day)
  if oldest > newest {
    :no_allowed_day
  } else if @first.provider_failed_during(spent, @terms.home, oldest, newest)
      or @second.provider_failed_during(spent, @terms.home, oldest, newest) {
    :provider_failed
  } else if @first.unsent_during(oldest, newest) or @second.unsent_during(oldest, newest) {
    :no_key
  } else if newest >= @today - 1 {
    :not_yet
  } else {
    :unpublished
  }
}
