// The finished expense claim: a line for each receipt, and their total.
part later_runs

import time { DayNumber }
import ./conversion { convert, is_too_large, is_worth }
import ./history { Doubt, History, Provider, Published, Source, has_rates, rate_in }
import ./money { Currency }
import ./receipts { Receipt }

// A rate may be up to `max_gap` calendar days older than its receipt.
pub data Terms { home: Currency, max_gap: Size }

pub type Outcome =
  | as_spent  // The receipt is already in the home currency.
  | converted(units: Int, source: Source, doubt: Doubt?)  // It's provisional if there's a doubt.
  | no_rate(WhyNoRate)
  | too_large(Source)

pub type WhyNoRate = provider_failed | no_key | not_yet | unpublished

pub data Line { receipt: Receipt, outcome: Outcome }

// What the line adds to the total, in the home currency's smallest units.
pub fn Line.claimed(self) -> Int? {
  match @outcome {
    :as_spent => @receipt.spent.units
    :converted(units, _, _) => units
    :no_rate(_) | :too_large(_) => none
  }
}

// Why the line is provisional, if it is.
pub fn Line.doubt(self) -> Doubt? {
  if @outcome is :converted(_, _, doubt) { doubt } else { none }
}

pub type Status = final | provisional | incomplete

pub fn Line.status(self) -> Status {
  if @claimed() is none { :incomplete } else if @doubt() is none { :final } else { :provisional }
}

pub type Statement {
  pub readonly terms: Terms,
  pub readonly lines: List<Line>,
  pub readonly total: i128,
}
  claim @total == @lines.sum(line => line.claimed() else 0)

// The status of its worst line.
pub fn Statement.status(self) -> Status {
  claim (result == :incomplete) == @lines.any(line => line.claimed() is none)
  claim (result == :final)
    == @lines.all(line => line.claimed() is not none and line.doubt() is none)

  if @lines.any(line => line.status() == :incomplete) { return :incomplete }
  if @lines.any(line => line.status() == :provisional) { :provisional } else { :final }
}

// Whether `known` has rates that the receipt may use.
spec fn covers(known: History, receipt: Receipt, terms: Terms) -> Bool {
  any day: DayNumber {
    receipt.day - terms.max_gap <= day <= receipt.day
      and known.links(day, receipt.spent.currency, terms.home)
  }
}

// Whether the receipt needs rates, and `known` has none that it may use.
spec fn falls_through(receipt: Receipt, terms: Terms, known: History) -> Bool {
  receipt.spent.currency != terms.home and not covers(known, receipt, terms)
}

// Returns the foreign receipts that `known` has no usable rate for.
pub fn gaps(receipts: [Receipt], terms: Terms, known: History) -> List<Receipt> {
  claim every receipt: Receipt {
    result.has(receipt) == (receipts.has(receipt) and falls_through(receipt, terms, known))
  }

  receipts.filter(receipt => is_gap(receipt, terms, known))
}

fn is_gap(receipt: Receipt, terms: Terms, known: History) -> Bool {
  claim result == falls_through(receipt, terms, known)

  receipt.spent.currency != terms.home
    and known.find(receipt.spent.currency, terms.home, receipt.day, terms.max_gap) is none
}

// Whether the provider was asked about every day that the receipt may use, and the rates for both
// of its currencies were kept.
pub spec fn was_asked_about(
  known: History,
  receipt: Receipt,
  terms: Terms,
  today: DayNumber,
) -> Bool {
  known.was_asked(receipt.day - terms.max_gap, receipt.day, today)
    and known.kept.has(receipt.spent.currency)
    and known.kept.has(terms.home)
}

// Whether the first provider was asked about the receipt, and the second too if that left a gap.
spec fn was_looked_up(
  receipt: Receipt,
  terms: Terms,
  first: History,
  second: History,
  today: DayNumber,
) -> Bool {
  receipt.spent.currency == terms.home
    or (was_asked_about(first, receipt, terms, today)
      and (covers(first, receipt, terms) or was_asked_about(second, receipt, terms, today)))
}

// Whether these are the rates for a foreign receipt: the newest within the gap, from the first
// provider that has any.
spec fn is_best(
  source: Source,
  receipt: Receipt,
  terms: Terms,
  first: History,
  second: History,
) -> Bool {
  spent = receipt.spent.currency
  spent != terms.home
    and receipt.day - terms.max_gap <= source.day <= receipt.day
    and if covers(first, receipt, terms) {
      first.is_newest(source, spent, terms.home, receipt.day)
    } else {
      second.is_newest(source, spent, terms.home, receipt.day)
    }
}

// The rules for one line of a claim.
spec fn is_right(line: Line, terms: Terms, first: History, second: History) -> Bool {
  receipt = line.receipt
  spent = receipt.spent
  match line.outcome {
    :as_spent => line.claimed() == some(spent.units) and spent.currency == terms.home
    :converted(units, source, _) => line.claimed() == some(units)
      and is_best(source, receipt, terms, first, second)
      and is_worth(units, terms.home, spent, source.route)
    :no_rate(_) => line.claimed() is none
      and spent.currency != terms.home
      and not covers(first, receipt, terms)
      and not covers(second, receipt, terms)
    :too_large(source) => line.claimed() is none
      and is_best(source, receipt, terms, first, second)
      and is_too_large(terms.home, spent, source.route)
  }
}

// Whether nothing could change or replace these rates. That takes every day that would be preferred
// to theirs, and their own day too if its rates are live.
spec fn is_beyond_doubt(
  source: Source,
  receipt: Receipt,
  terms: Terms,
  first: History,
  second: History,
  today: DayNumber,
) -> Bool {
  is_from_first = covers(first, receipt, terms)
  every day in receipt.day - terms.max_gap..receipt.day + 1 {
    could_change = day > source.day or (day == source.day and source.provider.is_live)
    if is_from_first {
      not could_change or first.is_settled(day, today)
    } else {
      first.is_settled(day, today) and (not could_change or second.is_settled(day, today))
    }
  }
}

// Whether this reason for having no rate applies, and none before it does.
spec fn is_first_true_reason(
  why: WhyNoRate,
  receipt: Receipt,
  terms: Terms,
  first: History,
  second: History,
  today: DayNumber,
) -> Bool {
  oldest = receipt.day - terms.max_gap
  broke = any day in oldest..receipt.day + 1 { first.broke_on(day) or second.broke_on(day) }
  lacked_key = any day in oldest..receipt.day + 1 {
    first.lacked_key_on(day) or second.lacked_key_on(day)
  }

  match why {
    :provider_failed => broke
    :no_key => lacked_key and not broke
    :not_yet => receipt.day >= today - 1 and not broke and not lacked_key
    :unpublished => every day in oldest..receipt.day + 1 {
      first.is_settled(day, today) and second.is_settled(day, today)
    }
  }
}

// The rules for a line's status, and for the reason that's given if it isn't final.
spec fn has_right_status(
  line: Line,
  terms: Terms,
  first: History,
  second: History,
  today: DayNumber,
) -> Bool {
  match line.outcome {
    :as_spent => line.status() == :final
    :no_rate(why) => line.status() == :incomplete
      and is_first_true_reason(why, line.receipt, terms, first, second, today)
    :too_large(_) => line.status() == :incomplete
    :converted(_, source, _) => if is_beyond_doubt(
      source, line.receipt, terms, first, second, today,
    ) {
      line.status() == :final and line.doubt() is none
    } else {
      line.status() == :provisional and match line.doubt() {
        some(:too_recent) => line.receipt.day >= today - 1
        some(:unanswered) => first.has_failures() or second.has_failures()
        none => false
      }
    }
  }
}

// Uses the second provider only where the first has no rate that the receipt may use.
pub fn Statement.new(
  receipts: [Receipt],
  terms: Terms,
  first: History,
  second: History,
  today: DayNumber,
) -> Statement {
  proved require first.is_from(:frankfurter, today) and second.is_from(:currency_data, today)
  proved require every receipt in receipts { was_looked_up(receipt, terms, first, second, today) }

  claim result.terms == terms and result.lines.size == receipts.size
  claim every i, line in result.lines { line.receipt == receipts[i] }
  claim every line in result.lines { is_right(line, terms, first, second) }
  claim every line in result.lines { has_right_status(line, terms, first, second, today) }
  claim every i, line in result.lines { line == price(receipts[i], terms, first, second, today) }

  // Nobody is kept waiting. Unless a provider failed, a receipt from before yesterday is done with.
  claim if not first.has_failures() and not second.has_failures() {
    every line in result.lines {
      line.receipt.day >= today - 1 or line.status() != :provisional
    }
  }

  lines = receipts.map(receipt => price(receipt, terms, first, second, today))
  total = lines.sum(line => i128(line.claimed() else 0))
  Statement { terms, lines, total }
}

fn price(
  receipt: Receipt,
  terms: Terms,
  first: History,
  second: History,
  today: DayNumber,
) -> Line {
  proved require was_looked_up(receipt, terms, first, second, today)

  claim result.receipt == receipt
  claim is_right(result, terms, first, second)
  claim has_right_status(result, terms, first, second, today)

  spent = receipt.spent
  if spent.currency == terms.home { return Line { receipt, outcome: :as_spent } }

  (source, doubt) = choose(receipt, terms, first, second, today) else return Line {
    receipt,
    outcome: :no_rate(why_no_rate(receipt, terms, first, second, today)),
  }

  units = convert(spent, source.route, terms.home)
    else return Line { receipt, outcome: :too_large(source) }
  Line { receipt, outcome: :converted(units, source, doubt) }
}

// Returns a foreign receipt's rates, and why a later run might choose others.
fn choose(
  receipt: Receipt,
  terms: Terms,
  first: History,
  second: History,
  today: DayNumber,
) -> (Source, Doubt?)? {
  proved require was_looked_up(receipt, terms, first, second, today)

  spent = receipt.spent.currency
  if first.find(spent, terms.home, receipt.day, terms.max_gap) is some(source) {
    return (source, first.doubt_since(source.day, receipt.day, today))
  }

  // Any usable rate that the first provider comes up with would take this one's place.
  source = try second.find(spent, terms.home, receipt.day, terms.max_gap)
  doubt = first.doubt_about(receipt.day - terms.max_gap, receipt.day, today)
    else second.doubt_since(source.day, receipt.day, today)
  (source, doubt)
}

fn why_no_rate(
  receipt: Receipt,
  terms: Terms,
  first: History,
  second: History,
  today: DayNumber,
) -> WhyNoRate {
  proved require was_asked_about(first, receipt, terms, today)
  proved require was_asked_about(second, receipt, terms, today)

  claim is_first_true_reason(result, receipt, terms, first, second, today)

  (oldest, newest) = (receipt.day - terms.max_gap, receipt.day)
  if first.broke_during(oldest, newest) or second.broke_during(oldest, newest) {
    :provider_failed
  } else if first.lacked_key_during(oldest, newest) or second.lacked_key_during(oldest, newest) {
    :no_key
  } else if receipt.day >= today - 1 {
    :not_yet
  } else {
    :unpublished
  }
}

// Nobody is told that there's no rate when a provider has one, unless the request for it failed.
pub proof fn no_rate_is_overlooked(
  receipt: Receipt,
  terms: Terms,
  first: History,
  second: History,
  today: DayNumber,
  known: History,
  published: Published,
) {
  require was_looked_up(receipt, terms, first, second, today)
  require identical(known, first) or identical(known, second), known.is_part_of(published)

  claim if price(receipt, terms, first, second, today).outcome is :no_rate(_) {
    every day: DayNumber {
      if receipt.day - terms.max_gap <= day <= min(receipt.day, today)
          and not known.failed_on(day) {
        not History { ..known, sheets: published }.links(day, receipt.spent.currency, terms.home)
      }
    }
  }

  // There's no such exception for someone who's told that none is published.
  claim if price(receipt, terms, first, second, today).outcome is :no_rate(:unpublished) {
    not covers(History { ..known, sheets: published }, receipt, terms)
  }
}
