// The rules that pricing is proved to follow. They work out the allowed days for themselves, so
// that a slip in the code can't change them too.
part of pricing

// Whether the first provider was asked about the amount, and the second too if that left a gap.
spec fn Pricer.has_looked_up(self, amount: Amount) -> Bool {
  amount.money.currency == @terms.home
    or (was_asked_about(@first, amount, @terms, @today)
      and (covers(@first, amount, @terms) or was_asked_about(@second, amount, @terms, @today)))
}

// Whether each amount that the receipt's line depends on was looked up.
pub spec fn Pricer.can_price(self, receipt: Receipt) -> Bool {
  @has_looked_up(cost_of(receipt))
    and (not has_limit(receipt, @terms) or @has_looked_up(own_amount(receipt)))
}

// Whether these are the rates for a foreign amount: the newest within the gap, from the first
// provider that has any.
spec fn Pricer.is_best(self, source: Source, amount: Amount) -> Bool {
  spent = amount.money.currency
  newest = @terms.newest_for(amount.day)
  spent != @terms.home
    and amount.day - @terms.max_gap <= source.day <= newest
    and if covers(@first, amount, @terms) {
      @first.is_newest(source, spent, @terms.home, newest)
    } else {
      @second.is_newest(source, spent, @terms.home, newest)
    }
}

// The rules for valuing one amount.
spec fn Pricer.is_right(self, figure: Figure, amount: Amount, markup: Markup) -> Bool {
  match figure {
    :unconverted(units) => figure.units() == some(units)
      and is_marked_up(units, amount.money.units, markup)
      and amount.money.currency == @terms.home
    :converted(units, source, _) => figure.units() == some(units)
      and @is_best(source, amount)
      and is_worth(units, @terms.home, amount.money, markup, source.route)
    :no_rate(_) => figure.units() is none
      and amount.money.currency != @terms.home
      and not covers(@first, amount, @terms)
      and not covers(@second, amount, @terms)
    :too_large(source) => figure.units() is none
      and @is_best(source, amount)
      and is_too_large(@terms.home, amount.money, markup, source.route)
  }
}

// Whether nothing could change or replace these rates. That takes every day that would be preferred
// to theirs, and their own day too if its rates are live.
spec fn Pricer.is_beyond_doubt(self, source: Source, amount: Amount) -> Bool {
  spent = amount.money.currency
  is_from_first = covers(@first, amount, @terms)
  every day in amount.day - @terms.max_gap..@terms.newest_for(amount.day) + 1 {
    could_change = day > source.day or (day == source.day and source.provider.is_live)
    if is_from_first {
      not could_change or @first.is_settled(day, spent, @terms.home, @today)
    } else {
      @first.is_settled(day, spent, @terms.home, @today)
        and (not could_change or @second.is_settled(day, spent, @terms.home, @today))
    }
  }
}

// Whether this reason for having no rate applies, and none before it does.
spec fn Pricer.is_first_true_reason(self, why: WhyNoRate, amount: Amount) -> Bool {
  spent = amount.money.currency
  (oldest, newest) = (amount.day - @terms.max_gap, @terms.newest_for(amount.day))
  provider_failed = any day in oldest..newest + 1 {
    @first.provider_failed_on(day, spent, @terms.home)
      or @second.provider_failed_on(day, spent, @terms.home)
  }

  is_unsent = any day in oldest..newest + 1 { @first.unsent_on(day) or @second.unsent_on(day) }

  match why {
    :no_allowed_day => @terms.rates_until is some(last) and amount.day - last > @terms.max_gap
    :provider_failed => provider_failed
    :no_key => is_unsent and not provider_failed
    :not_yet => oldest <= newest and newest >= @today - 1 and not provider_failed and not is_unsent
    :unpublished => oldest <= newest and every day in oldest..newest + 1 {
      @first.is_settled(day, spent, @terms.home, @today)
        and @second.is_settled(day, spent, @terms.home, @today)
    }
  }
}

// Whether a request is unanswered, a day is missing or a rate that the amount needs is unusable.
pub spec fn Pricer.has_faults_for(self, amount: Amount) -> Bool {
  @first.has_faults(amount.money.currency, @terms.home)
    or @second.has_faults(amount.money.currency, @terms.home)
}

// The rules for whether an amount's value may change, and for the reason that's given if it may or
// there's none.
spec fn Pricer.has_right_reason(self, figure: Figure, amount: Amount) -> Bool {
  match figure {
    :unconverted(_) | :too_large(_) => figure.doubt() is none
    :no_rate(why) => figure.doubt() is none and @is_first_true_reason(why, amount)
    :converted(_, source, _) => if @is_beyond_doubt(source, amount) {
      figure.doubt() is none
    } else {
      match figure.doubt() {
        some(:too_recent) => @terms.newest_for(amount.day) >= @today - 1
        some(:fault) => @has_faults_for(amount)
        none => false
      }
    }
  }
}

// Whether the line's cost is right, and it has the right limit if it should have one.
pub spec fn Pricer.has_right_figures(self, line: Line) -> Bool {
  (cost, own) = (cost_of(line.receipt), Amount { day: line.receipt.day, money: line.receipt.spent })
  @is_right(line.cost, cost, Markup { points: 0 })
    and @has_right_reason(line.cost, cost)
    and match (line.limit, @terms.max_markup) {
      (some(limit), some(markup)) => line.receipt.charged is not none
        and @is_right(limit, own, markup)
        and @has_right_reason(limit, own)
      (some(_), none) => false
      (none, _) => not has_limit(line.receipt, @terms)
    }
}
