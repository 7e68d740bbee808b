// Proofs that pricing does nobody harm: no rate is overlooked, and neither another currency's rate,
// a last day for rates nor a cut changes more than it should.
part of pricing

// Whether the provider has published usable rates for both of the amount's currencies on this day.
spec fn is_published(
  known: History,
  published: Published,
  day: DayNumber,
  amount: Amount,
  terms: Terms,
) -> Bool {
  day >= known.provider.first_day and every counter in [amount.money.currency, terms.home] {
    counter == known.base or entry_in(published, day, counter) is some(:usable(_))
  }
}

// Nobody is told that there's no rate when a provider has one, unless its request is unanswered.
pub proof fn no_rate_is_overlooked(
  pricer: Pricer,
  amount: Amount,
  markup: Markup,
  known: History,
  published: Published,
) {
  require pricer.has_looked_up(amount)
  require identical(known, pricer.first) or identical(known, pricer.second)
  require known.is_part_of(published)

  spec terms = pricer.terms
  claim if pricer.price(amount, markup) is :no_rate(_) {
    every day: DayNumber {
      if amount.day - terms.max_gap <= day <= terms.newest_for(min(amount.day, pricer.today))
          and not known.unanswered_on(day) {
        not is_published(known, published, day, amount, terms)
      }
    }
  }

  // There's no such exception for someone who's told that none is published.
  claim if pricer.price(amount, markup) is :no_rate(:unpublished) {
    every day: DayNumber {
      if amount.day - terms.max_gap <= day <= terms.newest_for(amount.day) {
        not is_published(known, published, day, amount, terms)
      }
    }
  }
}

// Whether two runs got the same from a provider, but for the rates of currencies that the amount
// doesn't need. Those may be usable in one and unusable or absent in the other.
spec fn agree_for(amount: Amount, terms: Terms, known: History, other: History) -> Bool {
  identical(other, History { ..known, usable: other.usable, unusable: other.unusable })
    and every day: DayNumber {
      every counter in [amount.money.currency, terms.home] {
        counter == known.base
          or (other.rate_on(day, counter) == known.rate_on(day, counter)
            and other.lists_as_unusable(day, counter) == known.lists_as_unusable(day, counter))
      }
    }
}

// No figure is lost, changed or made provisional by a rate that it doesn't need, whatever was sent.
pub proof fn other_rates_do_no_harm(pricer: Pricer, other: Pricer, amount: Amount, markup: Markup) {
  require other.terms == pricer.terms and other.today == pricer.today
  require agree_for(amount, pricer.terms, pricer.first, other.first)
  require agree_for(amount, pricer.terms, pricer.second, other.second)
  require pricer.has_looked_up(amount), other.has_looked_up(amount)

  claim other.price(amount, markup) == pricer.price(amount, markup)

  if amount.money.currency == pricer.terms.home { return }
  searches_agree(amount, pricer.terms, pricer.first, other.first)
  searches_agree(amount, pricer.terms, pricer.second, other.second)
  prove other.choose(amount) == pricer.choose(amount)
  prove if not covers(pricer.first, amount, pricer.terms) {
    other.why_no_rate(amount) == pricer.why_no_rate(amount)
  }
}

proof fn searches_agree(amount: Amount, terms: Terms, known: History, other: History) {
  require agree_for(amount, terms, known, other), amount.money.currency != terms.home

  spec spent = amount.money.currency
  spec (oldest, newest) = (amount.day - terms.max_gap, terms.newest_for(amount.day))
  claim other.find(spent, terms.home, oldest, newest)
    == known.find(spent, terms.home, oldest, newest)
  claim covers(other, amount, terms) == covers(known, amount, terms)
  claim every start in Int.min_value()..=Int.max_value() {
    other.provider_failed_during(spent, terms.home, start, newest)
        == known.provider_failed_during(spent, terms.home, start, newest)
      and other.unsent_during(start, newest) == known.unsent_during(start, newest)
  }

  prove every day: DayNumber {
    other.links(day, spent, terms.home) == known.links(day, spent, terms.home)
  }
}

// Compares an amount's value with what it would get from the same rates with no last day, if it
// were dated no later than that day.
pub proof fn last_day_stands_in(pricer: Pricer, amount: Amount, markup: Markup, last: DayNumber) {
  require pricer.terms.rates_until == some(last)
  require pricer.first.provider == :frankfurter and pricer.second.provider == :currency_data

  spec terms = pricer.terms
  spec redated = Amount { ..amount, day: min(amount.day, last) }
  spec open_ended = Pricer { ..pricer, terms: Terms { ..terms, rates_until: none } }

  require pricer.has_looked_up(amount), open_ended.has_looked_up(redated)

  spec figure = pricer.price(amount, markup)
  spec as_if = open_ended.price(redated, markup)
  claim if amount.day <= last or amount.money.currency == terms.home { figure == as_if }

  // A later one gets the same, unless that rate is too old for it. It can only differ in being
  // final, where the other waits for a day at the first provider that's too old as well.
  claim if as_if is :converted(units, source, doubt) and amount.day - source.day <= terms.max_gap {
    figure is :converted(same_units, same_source, own_doubt)
      and same_units == units
      and same_source == source
      and ((own_doubt is none) == (doubt is none)
        or (own_doubt is none
          and source.provider == :currency_data
          and any day in last - terms.max_gap..amount.day - terms.max_gap {
            not pricer.first.is_settled(day, amount.money.currency, terms.home, pricer.today)
          }))
  }
}

// Nobody loses by giving a charge that's cut: the line still claims as much as it would with none.
// Nor does a cut turn an expense into a refund, or a refund into an expense.
pub proof fn cuts_are_fair(pricer: Pricer, receipt: Receipt) {
  require has_limit(receipt, pricer.terms), pricer.can_price(receipt)

  spec line = pricer.line_for(receipt)
  spec plain = pricer.price(own_amount(receipt), no_markup)
  claim if line.cut() > 0 and line.claimed() is some(claimed) {
    (receipt.spent.units > 0 or claimed <= 0)
      and (receipt.spent.units < 0 or claimed >= 0)
      and if plain.units() is some(value) { claimed >= value } else { true }
  }

  some(markup) = markup_for(receipt, pricer.terms) else return
  spec limit = pricer.price(own_amount(receipt), markup)
  (:converted(value, source, _), :converted(most, _, _)) = (plain, limit) else return
  markup_never_lowers(value, most, pricer.terms.home, receipt.spent, markup, source.route)
}
