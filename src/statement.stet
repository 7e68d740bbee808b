// The finished expense claim: a line for each receipt, and their total.
part later_runs

import time { DayNumber }
import ./conversion {
  Units, convert, is_marked_up, is_too_large, is_worth, mark_up, markup_never_lowers,
}
import ./history { Doubt, History, Provider, Published, Source, entry_in, has_rates, rate_in }
import ./lookup { cost_of, covers, has_limit, markup_for, own_amount, was_asked_about }
import ./markup { Markup, no_markup }
import ./money { Currency, Money }
import ./receipts { Receipt }
import ./terms { Amount, Terms }

// What an amount is worth, in the home currency's smallest units, or why that isn't known.
pub type Figure =
  | unconverted(units: Units)  // The amount is already in the home currency.
  | converted(units: Int, source: Source, doubt: Doubt?)  // It's provisional if there's a doubt.
  | no_rate(WhyNoRate)
  | too_large(Source)

pub type WhyNoRate = no_allowed_day | provider_failed | no_key | not_yet | unpublished

pub fn Figure.units(self) -> Units? {
  match self {
    :unconverted(units) => units
    :converted(units, _, _) => units
    :no_rate(_) | :too_large(_) => none
  }
}

fn Figure.doubt(self) -> Doubt? {
  if self is :converted(_, _, doubt) { doubt } else { none }
}

// `cost` is the value of the receipt's charge, or of its own amount if it has none. `limit` is the
// value of its own amount with the markup, if there's both a charge and a `max_markup`. It's boxed
// so that the lines without one stay small.
pub data Line { receipt: Receipt, cost: Figure, limit: Box<Figure>? }

// What the line adds to the total, in the home currency's smallest units.
pub fn Line.claimed(self) -> Units? {
  cost = try @cost.units()
  limit = @limit else return cost
  min(cost, try limit.units())
}

// What the limit takes off the line's cost. An incomplete line loses nothing to it.
pub fn Line.cut(self) -> i128 {
  (some(cost), some(claimed)) = (@cost.units(), @claimed()) else return 0
  cost - claimed
}

// Why the line is provisional, if it is. A fault comes first.
pub fn Line.doubt(self) -> Doubt? {
  if @claimed() is none { return none }
  limit = @limit else return @cost.doubt()
  if limit.doubt() == :fault { :fault } else { @cost.doubt() else limit.doubt() }
}

pub type Status = final | provisional | incomplete

pub fn Line.status(self) -> Status {
  if @claimed() is none { :incomplete } else if @doubt() is none { :final } else { :provisional }
}

pub type Statement {
  pub readonly terms: Terms,
  pub readonly lines: List<Line>,
  pub readonly total: i128,
  pub readonly total_cut: i128,
}
  claim @total == @lines.sum(line => line.claimed() else 0)
  claim @total_cut == @lines.sum(line => line.cut())

// The status of its worst line.
pub fn Statement.status(self) -> Status {
  claim (result == :incomplete) == @lines.any(line => line.claimed() is none)
  claim (result == :final)
    == @lines.all(line => line.claimed() is not none and line.doubt() is none)

  if @lines.any(line => line.status() == :incomplete) { return :incomplete }
  if @lines.any(line => line.status() == :provisional) { :provisional } else { :final }
}

// Whether the first provider was asked about the amount, and the second too if that left a gap.
spec fn Pricer.has_looked_up(self, amount: Amount) -> Bool {
  amount.money.currency == @terms.home
    or (was_asked_about(@first, amount, @terms, @today)
      and (covers(@first, amount, @terms) or was_asked_about(@second, amount, @terms, @today)))
}

// Whether each amount that the receipt's line depends on was looked up.
spec fn Pricer.can_price(self, receipt: Receipt) -> Bool {
  @has_looked_up(cost_of(receipt))
    and (not has_limit(receipt, @terms) or @has_looked_up(own_amount(receipt)))
}

// Whether these are the rates for a foreign amount: the newest within the gap, from the first
// provider that has any.
spec fn Pricer.is_best(self, source: Source, amount: Amount) -> Bool {
  spent = amount.money.currency
  newest = @terms.newest_for(amount.day)
  spent != @terms.home
    and amount.day - @terms.max_gap <= source.day <= newest
    and if covers(@first, amount, @terms) {
      @first.is_newest(source, spent, @terms.home, newest)
    } else {
      @second.is_newest(source, spent, @terms.home, newest)
    }
}

// The rules for valuing one amount.
spec fn Pricer.is_right(self, figure: Figure, amount: Amount, markup: Markup) -> Bool {
  match figure {
    :unconverted(units) => figure.units() == some(units)
      and is_marked_up(units, amount.money.units, markup)
      and amount.money.currency == @terms.home
    :converted(units, source, _) => figure.units() == some(units)
      and @is_best(source, amount)
      and is_worth(units, @terms.home, amount.money, markup, source.route)
    :no_rate(_) => figure.units() is none
      and amount.money.currency != @terms.home
      and not covers(@first, amount, @terms)
      and not covers(@second, amount, @terms)
    :too_large(source) => figure.units() is none
      and @is_best(source, amount)
      and is_too_large(@terms.home, amount.money, markup, source.route)
  }
}

// Whether nothing could change or replace these rates. That takes every day that would be preferred
// to theirs, and their own day too if its rates are live.
spec fn Pricer.is_beyond_doubt(self, source: Source, amount: Amount) -> Bool {
  spent = amount.money.currency
  is_from_first = covers(@first, amount, @terms)
  every day in amount.day - @terms.max_gap..@terms.newest_for(amount.day) + 1 {
    could_change = day > source.day or (day == source.day and source.provider.is_live)
    if is_from_first {
      not could_change or @first.is_settled(day, spent, @terms.home, @today)
    } else {
      @first.is_settled(day, spent, @terms.home, @today)
        and (not could_change or @second.is_settled(day, spent, @terms.home, @today))
    }
  }
}

// Whether this reason for having no rate applies, and none before it does.
spec fn Pricer.is_first_true_reason(self, why: WhyNoRate, amount: Amount) -> Bool {
  spent = amount.money.currency
  (oldest, newest) = (amount.day - @terms.max_gap, @terms.newest_for(amount.day))
  provider_failed = any day in oldest..newest + 1 {
    @first.provider_failed_on(day, spent, @terms.home)
      or @second.provider_failed_on(day, spent, @terms.home)
  }

  is_unsent = any day in oldest..newest + 1 { @first.unsent_on(day) or @second.unsent_on(day) }

  match why {
    :no_allowed_day => @terms.rates_until is some(last) and amount.day - last > @terms.max_gap
    :provider_failed => provider_failed
    :no_key => is_unsent and not provider_failed
    :not_yet => oldest <= newest and newest >= @today - 1 and not provider_failed and not is_unsent
    :unpublished => oldest <= newest and every day in oldest..newest + 1 {
      @first.is_settled(day, spent, @terms.home, @today)
        and @second.is_settled(day, spent, @terms.home, @today)
    }
  }
}

// Whether a request is unanswered, a day is missing or a rate that the amount needs is unusable.
spec fn Pricer.has_faults_for(self, amount: Amount) -> Bool {
  @first.has_faults(amount.money.currency, @terms.home)
    or @second.has_faults(amount.money.currency, @terms.home)
}

// The rules for whether an amount's value may change, and for the reason that's given if it may or
// there's none.
spec fn Pricer.has_right_reason(self, figure: Figure, amount: Amount) -> Bool {
  match figure {
    :unconverted(_) | :too_large(_) => figure.doubt() is none
    :no_rate(why) => figure.doubt() is none and @is_first_true_reason(why, amount)
    :converted(_, source, _) => if @is_beyond_doubt(source, amount) {
      figure.doubt() is none
    } else {
      match figure.doubt() {
        some(:too_recent) => @terms.newest_for(amount.day) >= @today - 1
        some(:fault) => @has_faults_for(amount)
        none => false
      }
    }
  }
}

// Whether the line's cost is right, and it has the right limit if it should have one.
spec fn Pricer.has_right_figures(self, line: Line) -> Bool {
  (cost, own) = (cost_of(line.receipt), Amount { day: line.receipt.day, money: line.receipt.spent })
  @is_right(line.cost, cost, Markup { points: 0 })
    and @has_right_reason(line.cost, cost)
    and match (line.limit, @terms.max_markup) {
      (some(limit), some(markup)) => line.receipt.charged is not none
        and @is_right(limit, own, markup)
        and @has_right_reason(limit, own)
      (some(_), none) => false
      (none, _) => not has_limit(line.receipt, @terms)
    }
}

// The rules for what a line claims and its status, given its cost and limit. With no limit, they're
// the same as for a limit that equals the cost.
spec fn follows_from_figures(line: Line) -> Bool {
  limit = line.limit else line.cost
  (some(cost), some(most)) = (line.cost.units(), limit.units())
    else return line.status() == :incomplete
      and line.claimed() is none
      and line.cut() == 0
      and line.doubt() is none

  is_cut = cost > most
  has_fault = line.cost.doubt() == :fault or limit.doubt() == :fault
  line.claimed() == some(if is_cut { most } else { cost })
    and line.cut() == (if is_cut { cost - most } else { 0 })
    and if line.cost.doubt() is none and limit.doubt() is none {
      line.status() == :final and line.doubt() is none
    } else {
      line.status() == :provisional
        and line.doubt() == some(if has_fault { :fault } else { :too_recent })
    }
}

// Whether any rates that the figure shows are from a day that the receipt may use.
spec fn is_timely(figure: Figure, receipt: Receipt, terms: Terms) -> Bool {
  (:converted(_, source, _) | :too_large(source)) = figure else return true
  0 <= receipt.day - source.day <= terms.max_gap
    and if terms.rates_until is some(last) { source.day <= last } else { true }
}

pub fn Statement.new(receipts: [Receipt], pricer: Pricer) -> Statement {
  proved require pricer.first.is_from(:frankfurter, pricer.today)
  proved require pricer.second.is_from(:currency_data, pricer.today)
  proved require every receipt in receipts { pricer.can_price(receipt) }

  spec terms = pricer.terms
  claim result.terms == terms and result.lines.size == receipts.size
  claim every i, line in result.lines { line.receipt == receipts[i] }
  claim every line in result.lines { pricer.has_right_figures(line) }
  claim every line in result.lines { follows_from_figures(line) }
  claim every i, line in result.lines { line == pricer.line_for(receipts[i]) }

  // Nobody is kept waiting. Unless it meets a fault, a receipt from before yesterday is done with,
  // and so is any receipt if the last day for rates is before yesterday.
  spec yesterday = pricer.today - 1
  claim every line in result.lines {
    if line.receipt.day < yesterday or (terms.rates_until is some(last) and last < yesterday) {
      line.status() != :provisional
        or pricer.has_faults_for(cost_of(line.receipt))
        or (has_limit(line.receipt, terms) and pricer.has_faults_for(own_amount(line.receipt)))
    }
  }

  // No rate is too new or too old, whatever the last day is.
  claim every line in result.lines {
    is_timely(line.cost, line.receipt, terms)
      and is_timely(line.limit else line.cost, line.receipt, terms)
  }

  lines = receipts.map(receipt => pricer.line_for(receipt))
  total = lines.sum(line => i128(line.claimed() else 0))
  total_cut = lines.sum(line => line.cut())
  Statement { terms: pricer.terms, lines, total, total_cut }
}

// All that a line depends on, besides its receipt. `first` has what Frankfurter gave, and `second`
// what Currency Data gave for the gaps. `today` is in UTC.
pub data Pricer { terms: Terms, first: History, second: History, today: DayNumber }

fn Pricer.line_for(self, receipt: Receipt) -> Line {
  proved require @can_price(receipt)

  claim result.receipt == receipt
  claim @has_right_figures(result)

  cost = @price(cost_of(receipt), no_markup)
  markup = markup_for(receipt, @terms) else return Line { receipt, cost, limit: none }
  limit = @price(own_amount(receipt), markup)
  Line { receipt, cost, limit: Box.of(limit) }
}

fn Pricer.price(self, amount: Amount, markup: Markup) -> Figure {
  proved require @has_looked_up(amount)

  claim @is_right(result, amount, markup)
  claim @has_right_reason(result, amount)

  if amount.money.currency == @terms.home {
    return :unconverted(mark_up(amount.money.units, markup))
  }

  (source, doubt) = @choose(amount) else return :no_rate(@why_no_rate(amount))
  units = convert(amount.money, source.route, @terms.home, markup) else return :too_large(source)
  :converted(units, source, doubt)
}

// Returns a foreign amount's rates, and why a later run might choose others. The second provider is
// only used if the first has none for any allowed day.
fn Pricer.choose(self, amount: Amount) -> (Source, Doubt?)? {
  proved require @has_looked_up(amount)

  spent = amount.money.currency
  home = @terms.home
  (oldest, newest) = @terms.allowed_days(amount.day)
  if @first.find(spent, home, oldest, newest) is some(source) {
    return (source, @first.doubt_since(spent, home, source.day, newest, @today))
  }

  // Any rate that the first provider comes up with for an allowed day would take this one's place.
  source = try @second.find(spent, home, oldest, newest)
  doubt = @first.doubt_about(spent, home, oldest, newest, @today)
    else @second.doubt_since(spent, home, source.day, newest, @today)
  (source, doubt)
}

fn Pricer.why_no_rate(self, amount: Amount) -> WhyNoRate {
  proved require was_asked_about(@first, amount, @terms, @today)
  proved require was_asked_about(@second, amount, @terms, @today)

  claim @is_first_true_reason(result, amount)

  spent = amount.money.currency
  (oldest, newest) = @terms.allowed_days(amount.day)
  if oldest > newest {
    :no_allowed_day
  } else if @first.provider_failed_during(spent, @terms.home, oldest, newest)
      or @second.provider_failed_during(spent, @terms.home, oldest, newest) {
    :provider_failed
  } else if @first.unsent_during(oldest, newest) or @second.unsent_during(oldest, newest) {
    :no_key
  } else if newest >= @today - 1 {
    :not_yet
  } else {
    :unpublished
  }
}

// Whether the provider has published usable rates for both of the amount's currencies on this day.
spec fn is_published(
  known: History,
  published: Published,
  day: DayNumber,
  amount: Amount,
  terms: Terms,
) -> Bool {
  day >= known.provider.first_day and every counter in [amount.money.currency, terms.home] {
    counter == known.base or entry_in(published, day, counter) is some(:usable(_))
  }
}

// Nobody is told that there's no rate when a provider has one, unless its request is unanswered.
pub proof fn no_rate_is_overlooked(
  pricer: Pricer,
  amount: Amount,
  markup: Markup,
  known: History,
  published: Published,
) {
  require pricer.has_looked_up(amount)
  require identical(known, pricer.first) or identical(known, pricer.second)
  require known.is_part_of(published)

  spec terms = pricer.terms
  claim if pricer.price(amount, markup) is :no_rate(_) {
    every day: DayNumber {
      if amount.day - terms.max_gap <= day <= terms.newest_for(min(amount.day, pricer.today))
          and not known.unanswered_on(day) {
        not is_published(known, published, day, amount, terms)
      }
    }
  }

  // There's no such exception for someone who's told that none is published.
  claim if pricer.price(amount, markup) is :no_rate(:unpublished) {
    every day: DayNumber {
      if amount.day - terms.max_gap <= day <= terms.newest_for(amount.day) {
        not is_published(known, published, day, amount, terms)
      }
    }
  }
}

// Whether two runs got the same from a provider, but for the rates of currencies that the amount
// doesn't need. Those may be usable in one and unusable or absent in the other.
spec fn agree_for(amount: Amount, terms: Terms, known: History, other: History) -> Bool {
  identical(other, History { ..known, usable: other.usable, unusable: other.unusable })
    and every day: DayNumber {
      every counter in [amount.money.currency, terms.home] {
        counter == known.base
          or (other.rate_on(day, counter) == known.rate_on(day, counter)
            and other.lists_as_unusable(day, counter) == known.lists_as_unusable(day, counter))
      }
    }
}

// No figure is lost, changed or made provisional by a rate that it doesn't need, whatever was sent.
pub proof fn other_rates_do_no_harm(pricer: Pricer, other: Pricer, amount: Amount, markup: Markup) {
  require other.terms == pricer.terms and other.today == pricer.today
  require agree_for(amount, pricer.terms, pricer.first, other.first)
  require agree_for(amount, pricer.terms, pricer.second, other.second)
  require pricer.has_looked_up(amount), other.has_looked_up(amount)

  claim other.price(amount, markup) == pricer.price(amount, markup)

  if amount.money.currency == pricer.terms.home { return }
  searches_agree(amount, pricer.terms, pricer.first, other.first)
  searches_agree(amount, pricer.terms, pricer.second, other.second)
  prove other.choose(amount) == pricer.choose(amount)
  prove if not covers(pricer.first, amount, pricer.terms) {
    other.why_no_rate(amount) == pricer.why_no_rate(amount)
  }
}

proof fn searches_agree(amount: Amount, terms: Terms, known: History, other: History) {
  require agree_for(amount, terms, known, other), amount.money.currency != terms.home

  spec spent = amount.money.currency
  spec (oldest, newest) = (amount.day - terms.max_gap, terms.newest_for(amount.day))
  claim other.find(spent, terms.home, oldest, newest)
    == known.find(spent, terms.home, oldest, newest)
  claim covers(other, amount, terms) == covers(known, amount, terms)
  claim every start in Int.min_value()..=Int.max_value() {
    other.provider_failed_during(spent, terms.home, start, newest)
        == known.provider_failed_during(spent, terms.home, start, newest)
      and other.unsent_during(start, newest) == known.unsent_during(start, newest)
  }

  prove every day: Int {
    other.is_unusable_on(day, spent, terms.home) == known.is_unusable_on(day, spent, terms.home)
  }

  prove every day: DayNumber {
    other.links(day, spent, terms.home) == known.links(day, spent, terms.home)
  }
}

// Compares an amount's value with what it would get from the same rates with no last day, if it
// were dated no later than that day.
pub proof fn last_day_stands_in(pricer: Pricer, amount: Amount, markup: Markup, last: DayNumber) {
  require pricer.terms.rates_until == some(last)
  require pricer.first.provider == :frankfurter and pricer.second.provider == :currency_data

  spec terms = pricer.terms
  spec redated = Amount { ..amount, day: min(amount.day, last) }
  spec open_ended = Pricer { ..pricer, terms: Terms { ..terms, rates_until: none } }

  require pricer.has_looked_up(amount), open_ended.has_looked_up(redated)

  spec figure = pricer.price(amount, markup)
  spec as_if = open_ended.price(redated, markup)
  claim if amount.day <= last or amount.money.currency == terms.home { figure == as_if }

  // A later one gets the same, unless that rate is too old for it. It can only differ in being
  // final, where the other waits for a day at the first provider that's too old as well.
  claim if as_if is :converted(units, source, doubt) and amount.day - source.day <= terms.max_gap {
    figure is :converted(same_units, same_source, own_doubt)
      and same_units == units
      and same_source == source
      and ((own_doubt is none) == (doubt is none)
        or (own_doubt is none
          and source.provider == :currency_data
          and any day in last - terms.max_gap..amount.day - terms.max_gap {
            not pricer.first.is_settled(day, amount.money.currency, terms.home, pricer.today)
          }))
  }
}

// Nobody loses by giving a charge that's cut: the line still claims as much as it would with none.
// Nor does a cut turn an expense into a refund, or a refund into an expense.
pub proof fn cuts_are_fair(pricer: Pricer, receipt: Receipt) {
  require has_limit(receipt, pricer.terms), pricer.can_price(receipt)

  spec line = pricer.line_for(receipt)
  spec plain = pricer.price(own_amount(receipt), no_markup)
  claim if line.cut() > 0 and line.claimed() is some(claimed) {
    (receipt.spent.units > 0 or claimed <= 0)
      and (receipt.spent.units < 0 or claimed >= 0)
      and if plain.units() is some(value) { claimed >= value } else { true }
  }

  some(markup) = markup_for(receipt, pricer.terms) else return
  spec limit = pricer.price(own_amount(receipt), markup)
  (:converted(value, source, _), :converted(most, _, _)) = (plain, limit) else return
  markup_never_lowers(value, most, pricer.terms.home, receipt.spent, markup, source.route)
}
