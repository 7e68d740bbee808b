// The proof that a final figure stays. It assumes things about the providers, and nothing about
// what either run asks them.
part of pricing

// What one run got from a provider, and all that the provider had published by then.
pub spec data Visit { known: History, published: Published, today: DayNumber }

// `fetch.history_for` claims this of what it returns, if the provider's replies are true.
spec fn Visit.is_to(self, provider: Provider) -> Bool {
  @known.is_from(provider, @today)
    and @known.is_part_of(@published)
    and @known.knows_what_is_missing(@published, @today)
}

// Whether the provider has finished with this day. It may be late with a whole day that's due, for
// any length of time. It finishes any other by the end of the next day.
spec fn Visit.is_done_with(self, day: DayNumber) -> Bool {
  day < @today - 1 and (has_rates(@published, day) or not @known.provider.is_due(day))
}

// What's assumed of a provider between two visits: a day that it has finished with stays as it is,
// and only a live rate is revised before that. But an unusable rate may be corrected at any time.
spec fn behaves(provider: Provider, then: Visit, later: Visit) -> Bool {
  then.is_to(provider)
    and later.is_to(provider)
    and then.today <= later.today
    and every day: DayNumber {
      every counter: Currency {
        entry = entry_in(then.published, day, counter)
        is_fixed = then.is_done_with(day) or (entry is not none and not provider.is_live)
        if is_fixed and entry != some(:unusable) {
          entry_in(later.published, day, counter) == entry
        }
      }
    }
}

// One run of the program, and all that each provider had published by then.
pub spec data Run { pricer: Pricer, first_published: Published, second_published: Published }

spec fn Run.first(self) -> Visit {
  Visit { known: @pricer.first, published: @first_published, today: @pricer.today }
}

spec fn Run.second(self) -> Visit {
  Visit { known: @pricer.second, published: @second_published, today: @pricer.today }
}

// Whether this run has the same terms as an earlier one, and both providers have behaved since.
spec fn Run.repeats(self, then: Run) -> Bool {
  @pricer.terms == then.pricer.terms
    and behaves(:frankfurter, then.first(), @first())
    and behaves(:currency_data, then.second(), @second())
}

spec fn Run.is_fully_answered(self) -> Bool {
  @pricer.first.unanswered.is_empty() and @pricer.second.unanswered.is_empty()
}

// A line that's called final stays, when the same expense is claimed `again`. The two files may
// have any other receipts, and any of the first run's requests may have failed.
pub proof fn final_lines_stay(receipt: Receipt, again: Receipt, then: Run, later: Run) {
  require again.day == receipt.day and again.spent == receipt.spent
  require again.charged == receipt.charged
  require later.repeats(then)

  // Every run meets these, since `Statement.new` requires them.
  require then.pricer.can_price(receipt), later.pricer.can_price(again)

  spec line = then.pricer.line_for(receipt)
  spec later_line = later.pricer.line_for(again)

  // Whatever fails in the later run, it can't call another figure final.
  claim if line.status() == :final and later_line.status() == :final {
    later_line.cost == line.cost
      and later_line.limit == line.limit
      and later_line.claimed() == line.claimed()
  }

  // If each request is answered, the line is still final, whichever days are missing.
  claim if later.is_fully_answered() { line.status() != :final or later_line.status() == :final }

  // Nobody who's told that no rate is published would have got one by waiting.
  claim if line.cost is :no_rate(:unpublished) { later_line.cost is :no_rate(_) }
  claim if line.limit is some(:no_rate(:unpublished)) { later_line.limit is some(:no_rate(_)) }

  final_figures_stay(cost_of(receipt), no_markup, then, later)
  if markup_for(receipt, then.pricer.terms) is some(markup) {
    final_figures_stay(own_amount(receipt), markup, then, later)
  }
}

spec fn is_final(figure: Figure) -> Bool { figure.units() is not none and figure.doubt() is none }

// The same holds of each amount that's valued.
proof fn final_figures_stay(amount: Amount, markup: Markup, then: Run, later: Run) {
  require later.repeats(then)
  require then.pricer.has_looked_up(amount), later.pricer.has_looked_up(amount)

  spec figure = then.pricer.price(amount, markup)
  spec later_figure = later.pricer.price(amount, markup)

  claim if is_final(figure) and is_final(later_figure) { later_figure == figure }
  claim if later.is_fully_answered() { not is_final(figure) or is_final(later_figure) }

  claim if figure is :no_rate(:unpublished) { later_figure is :no_rate(_) }

  spec terms = then.pricer.terms
  if amount.money.currency == terms.home { return }
  search_repeats(:frankfurter, then.first(), later.first(), amount, terms)
  if not covers(then.pricer.first, amount, terms)
      and not covers(later.pricer.first, amount, terms) {
    search_repeats(:currency_data, then.second(), later.second(), amount, terms)
  }

  // With each request answered, the later run uses the second provider just when this one did.
  prove if is_final(figure) and later.pricer.first.unanswered.is_empty() {
    covers(later.pricer.first, amount, terms) == covers(then.pricer.first, amount, terms)
  }
}

// A search that leaves no doubt has the same result later, unless its day goes unanswered.
proof fn search_repeats(
  provider: Provider,
  then: Visit,
  later: Visit,
  amount: Amount,
  terms: Terms,
) {
  require behaves(provider, then, later), amount.money.currency != terms.home
  require was_asked_about(then.known, amount, terms, then.today)
  require was_asked_about(later.known, amount, terms, later.today)

  spec spent = amount.money.currency
  spec (oldest, newest) = (amount.day - terms.max_gap, terms.newest_for(amount.day))
  spec found = then.known.find(spent, terms.home, oldest, newest)
  spec found_later = later.known.find(spent, terms.home, oldest, newest)

  claim if found is some(source)
      and then.known.doubt_since(spent, terms.home, source.day, newest, then.today) is none {
    found_later == found
      or (later.known.unanswered_on(source.day)
        and (found_later is none or found_later is some(older) and older.day < source.day))
  }

  claim if found is none
      and then.known.doubt_about(spent, terms.home, oldest, newest, then.today) is none {
    found_later is none
  }

  claim every day in oldest..newest + 1 {
    if then.known.is_settled(day, spent, terms.home, then.today)
        and not later.known.unanswered_on(day) {
      later.known.is_settled(day, spent, terms.home, later.today)
    }
  }

  // No day that the first run relied on goes missing.
  claim every day in later.known.missing {
    not then.known.is_settled(day, spent, terms.home, then.today)
  }

  claim if found is some(source)
      and then.known.doubt_since(spent, terms.home, source.day, newest, then.today) is none {
    not later.known.is_missing_on(source.day)
  }

  // So if each request is answered, no new doubt arises.
  claim if later.known.unanswered.is_empty() {
    if found is some(source) {
      then.known.doubt_since(spent, terms.home, source.day, newest, then.today) is not none
        or (found_later == found
          and later.known.doubt_since(spent, terms.home, source.day, newest, later.today) is none)
    } else {
      then.known.doubt_about(spent, terms.home, oldest, newest, then.today) is not none
        or later.known.doubt_about(spent, terms.home, oldest, newest, later.today) is none
    }
  }

  nothing_turns_unusable(provider, then, later, spent, terms.home)
  if found is some(source) {
    day_repeats(provider, then, later, amount, terms, source.day)
  }

  if found_later is some(source) {
    day_repeats(provider, then, later, amount, terms, source.day)
  }
}

// Both runs see the same rates for a day that the first could rely on, if both are answered.
proof fn day_repeats(
  provider: Provider,
  then: Visit,
  later: Visit,
  amount: Amount,
  terms: Terms,
  day: DayNumber,
) {
  require behaves(provider, then, later), amount.money.currency != terms.home
  require was_asked_about(then.known, amount, terms, then.today)
  require was_asked_about(later.known, amount, terms, later.today)
  require amount.day - terms.max_gap <= day <= terms.newest_for(amount.day),
    day >= provider.first_day

  spec spent = amount.money.currency
  spec is_linked = then.known.links(day, spent, terms.home)
  spec is_linked_later = later.known.links(day, spent, terms.home)
  spec is_firm = then.known.is_settled(day, spent, terms.home, then.today)
    or (is_linked and not provider.is_live)

  claim if is_firm and is_linked { is_linked_later or later.known.unanswered_on(day) }
  claim if is_firm and is_linked { not later.known.is_missing_on(day) }
  claim if is_firm and is_linked_later {
    is_linked and every counter in [spent, terms.home] {
      counter == then.known.base
        or later.known.rate_on(day, counter) == then.known.rate_on(day, counter)
    }
  }

  prove every counter in [spent, terms.home] {
    then.known.rate_on(day, counter)
      == if then.known.answered_on(day) {
        rate_in(entry_in(then.published, day, counter))
      } else {
        none
      }
  }

  prove every counter in [spent, terms.home] {
    later.known.rate_on(day, counter)
      == if later.known.answered_on(day) {
        rate_in(entry_in(later.published, day, counter))
      } else {
        none
      }
  }
}

// No rate that the first run could rely on turns unusable.
proof fn nothing_turns_unusable(
  provider: Provider,
  then: Visit,
  later: Visit,
  spent: Currency,
  home: Currency,
) {
  require behaves(provider, then, later), then.known.kept.has(spent), then.known.kept.has(home)

  claim every day: Int {
    if then.known.is_settled(day, spent, home, then.today) {
      not later.known.is_unusable_on(day, spent, home)
    }
  }
}
