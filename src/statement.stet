// The finished expense claim: a line for each receipt, and their total.
part later_runs

import time { DayNumber }
import ./conversion { convert, is_too_large, is_worth }
import ./history { Doubt, History, Provider, Published, Source, has_rates, rate_in }
import ./markup { no_markup }
import ./money { Currency, Money }
import ./receipts { Receipt }

// A rate may be up to `max_gap` calendar days older than its receipt.
pub data Terms { home: Currency, max_gap: Size }

// Money to be valued in the home currency, at the rates of its receipt's day.
pub data Amount { day: DayNumber, money: Money }

// What an amount is worth, in the home currency's smallest units, or why that isn't known.
pub type Outcome =
  | unconverted(units: Int)  // The amount is already in the home currency.
  | converted(units: Int, source: Source, doubt: Doubt?)  // It's provisional if there's a doubt.
  | no_rate(WhyNoRate)
  | too_large(Source)

pub type WhyNoRate = provider_failed | no_key | not_yet | unpublished

pub fn Outcome.units(self) -> Int? {
  match self {
    :unconverted(units) | :converted(units, _, _) => units
    :no_rate(_) | :too_large(_) => none
  }
}

fn Outcome.doubt(self) -> Doubt? {
  if self is :converted(_, _, doubt) { doubt } else { none }
}

pub data Line { receipt: Receipt, cost: Outcome }

// What the line adds to the total, in the home currency's smallest units.
pub fn Line.claimed(self) -> Int? { @cost.units() }

// Why the line is provisional, if it is.
pub fn Line.doubt(self) -> Doubt? { @cost.doubt() }

pub type Status = final | provisional | incomplete

pub fn Line.status(self) -> Status {
  if @claimed() is none { :incomplete } else if @doubt() is none { :final } else { :provisional }
}

pub type Statement {
  pub readonly terms: Terms,
  pub readonly lines: List<Line>,
  pub readonly total: i128,
}
  claim @total == @lines.sum(line => line.claimed() else 0)

// The status of its worst line.
pub fn Statement.status(self) -> Status {
  claim (result == :incomplete) == @lines.any(line => line.claimed() is none)
  claim (result == :final)
    == @lines.all(line => line.claimed() is not none and line.doubt() is none)

  if @lines.any(line => line.status() == :incomplete) { return :incomplete }
  if @lines.any(line => line.status() == :provisional) { :provisional } else { :final }
}

// What the receipt really cost, which is its charge if it has one.
pub fn cost_of(receipt: Receipt) -> Amount {
  claim result.day == receipt.day
  claim if receipt.charged is some(charged) {
    result.money == charged
  } else {
    result.money == receipt.spent
  }

  Amount { day: receipt.day, money: receipt.charged else receipt.spent }
}

// Returns the amounts that a claim for these receipts has to value.
pub fn amounts_in(receipts: [Receipt]) -> List<Amount> { receipts.map(cost_of) }

// Whether `known` has rates that the amount may use.
spec fn covers(known: History, amount: Amount, terms: Terms) -> Bool {
  any day: DayNumber {
    amount.day - terms.max_gap <= day <= amount.day
      and known.links(day, amount.money.currency, terms.home)
  }
}

// Whether the amount needs rates, and `known` has none that it may use.
spec fn falls_through(amount: Amount, terms: Terms, known: History) -> Bool {
  amount.money.currency != terms.home and not covers(known, amount, terms)
}

// Returns the foreign amounts that `known` has no usable rate for.
pub fn gaps(amounts: [Amount], terms: Terms, known: History) -> List<Amount> {
  claim every amount: Amount {
    result.has(amount) == (amounts.has(amount) and falls_through(amount, terms, known))
  }

  amounts.filter(amount => is_gap(amount, terms, known))
}

fn is_gap(amount: Amount, terms: Terms, known: History) -> Bool {
  claim result == falls_through(amount, terms, known)

  amount.money.currency != terms.home
    and known.find(amount.money.currency, terms.home, amount.day, terms.max_gap) is none
}

// Whether the provider was asked about every day that the amount may use, and the rates for both
// of its currencies were kept.
pub spec fn was_asked_about(
  known: History,
  amount: Amount,
  terms: Terms,
  today: DayNumber,
) -> Bool {
  known.was_asked(amount.day - terms.max_gap, amount.day, today)
    and known.kept.has(amount.money.currency)
    and known.kept.has(terms.home)
}

// Whether the first provider was asked about the amount, and the second too if that left a gap.
spec fn was_looked_up(
  amount: Amount,
  terms: Terms,
  first: History,
  second: History,
  today: DayNumber,
) -> Bool {
  amount.money.currency == terms.home
    or (was_asked_about(first, amount, terms, today)
      and (covers(first, amount, terms) or was_asked_about(second, amount, terms, today)))
}

// Whether these are the rates for a foreign amount: the newest within the gap, from the first
// provider that has any.
spec fn is_best(
  source: Source,
  amount: Amount,
  terms: Terms,
  first: History,
  second: History,
) -> Bool {
  spent = amount.money.currency
  spent != terms.home
    and amount.day - terms.max_gap <= source.day <= amount.day
    and if covers(first, amount, terms) {
      first.is_newest(source, spent, terms.home, amount.day)
    } else {
      second.is_newest(source, spent, terms.home, amount.day)
    }
}

// The rules for valuing one amount.
spec fn is_right(
  outcome: Outcome,
  amount: Amount,
  terms: Terms,
  first: History,
  second: History,
) -> Bool {
  match outcome {
    :unconverted(units) => outcome.units() == some(units)
      and units == amount.money.units
      and amount.money.currency == terms.home
    :converted(units, source, _) => outcome.units() == some(units)
      and is_best(source, amount, terms, first, second)
      and is_worth(units, terms.home, amount.money, no_markup, source.route)
    :no_rate(_) => outcome.units() is none
      and amount.money.currency != terms.home
      and not covers(first, amount, terms)
      and not covers(second, amount, terms)
    :too_large(source) => outcome.units() is none
      and is_best(source, amount, terms, first, second)
      and is_too_large(terms.home, amount.money, no_markup, source.route)
  }
}

// Whether nothing could change or replace these rates. That takes every day that would be preferred
// to theirs, and their own day too if its rates are live.
spec fn is_beyond_doubt(
  source: Source,
  amount: Amount,
  terms: Terms,
  first: History,
  second: History,
  today: DayNumber,
) -> Bool {
  is_from_first = covers(first, amount, terms)
  every day in amount.day - terms.max_gap..amount.day + 1 {
    could_change = day > source.day or (day == source.day and source.provider.is_live)
    if is_from_first {
      not could_change or first.is_settled(day, today)
    } else {
      first.is_settled(day, today) and (not could_change or second.is_settled(day, today))
    }
  }
}

// Whether this reason for having no rate applies, and none before it does.
spec fn is_first_true_reason(
  why: WhyNoRate,
  amount: Amount,
  terms: Terms,
  first: History,
  second: History,
  today: DayNumber,
) -> Bool {
  oldest = amount.day - terms.max_gap
  broke = any day in oldest..amount.day + 1 { first.broke_on(day) or second.broke_on(day) }
  lacked_key = any day in oldest..amount.day + 1 {
    first.lacked_key_on(day) or second.lacked_key_on(day)
  }

  match why {
    :provider_failed => broke
    :no_key => lacked_key and not broke
    :not_yet => amount.day >= today - 1 and not broke and not lacked_key
    :unpublished => every day in oldest..amount.day + 1 {
      first.is_settled(day, today) and second.is_settled(day, today)
    }
  }
}

// The rules for whether an amount's value may change, and for the reason that's given if it may or
// there's none.
spec fn has_right_reason(
  outcome: Outcome,
  amount: Amount,
  terms: Terms,
  first: History,
  second: History,
  today: DayNumber,
) -> Bool {
  match outcome {
    :unconverted(_) | :too_large(_) => outcome.doubt() is none
    :no_rate(why) =>
      outcome.doubt() is none and is_first_true_reason(why, amount, terms, first, second, today)
    :converted(_, source, _) => if is_beyond_doubt(source, amount, terms, first, second, today) {
      outcome.doubt() is none
    } else {
      match outcome.doubt() {
        some(:too_recent) => amount.day >= today - 1
        some(:unanswered) => first.has_failures() or second.has_failures()
        none => false
      }
    }
  }
}

// The rules for what a line claims and its status, given its cost.
spec fn follows_from_outcomes(line: Line) -> Bool {
  line.claimed() == line.cost.units()
    and line.doubt() == line.cost.doubt()
    and (line.status() == :incomplete) == (line.claimed() is none)
    and (line.status() == :provisional) == (line.doubt() is not none)
}

// Uses the second provider only where the first has no rate that the receipt may use.
pub fn Statement.new(
  receipts: [Receipt],
  terms: Terms,
  first: History,
  second: History,
  today: DayNumber,
) -> Statement {
  proved require first.is_from(:frankfurter, today) and second.is_from(:currency_data, today)
  proved require every receipt in receipts {
    was_looked_up(cost_of(receipt), terms, first, second, today)
  }

  claim result.terms == terms and result.lines.size == receipts.size
  claim every i, line in result.lines { line.receipt == receipts[i] }
  claim every line in result.lines {
    is_right(line.cost, cost_of(line.receipt), terms, first, second)
      and has_right_reason(line.cost, cost_of(line.receipt), terms, first, second, today)
  }

  claim every line in result.lines { follows_from_outcomes(line) }
  claim every i, line in result.lines { line == line_for(receipts[i], terms, first, second, today) }

  // Nobody is kept waiting. Unless a provider failed, a receipt from before yesterday is done with.
  claim if not first.has_failures() and not second.has_failures() {
    every line in result.lines {
      line.receipt.day >= today - 1 or line.status() != :provisional
    }
  }

  lines = receipts.map(receipt => line_for(receipt, terms, first, second, today))
  total = lines.sum(line => i128(line.claimed() else 0))
  Statement { terms, lines, total }
}

fn line_for(
  receipt: Receipt,
  terms: Terms,
  first: History,
  second: History,
  today: DayNumber,
) -> Line {
  proved require was_looked_up(cost_of(receipt), terms, first, second, today)

  Line { receipt, cost: price(cost_of(receipt), terms, first, second, today) }
}

fn price(
  amount: Amount,
  terms: Terms,
  first: History,
  second: History,
  today: DayNumber,
) -> Outcome {
  proved require was_looked_up(amount, terms, first, second, today)

  claim is_right(result, amount, terms, first, second)
  claim has_right_reason(result, amount, terms, first, second, today)

  if amount.money.currency == terms.home { return :unconverted(amount.money.units) }

  (source, doubt) = choose(amount, terms, first, second, today)
    else return :no_rate(why_no_rate(amount, terms, first, second, today))
  units = convert(amount.money, source.route, terms.home) else return :too_large(source)
  :converted(units, source, doubt)
}

// Returns a foreign amount's rates, and why a later run might choose others.
fn choose(
  amount: Amount,
  terms: Terms,
  first: History,
  second: History,
  today: DayNumber,
) -> (Source, Doubt?)? {
  proved require was_looked_up(amount, terms, first, second, today)

  spent = amount.money.currency
  if first.find(spent, terms.home, amount.day, terms.max_gap) is some(source) {
    return (source, first.doubt_since(source.day, amount.day, today))
  }

  // Any usable rate that the first provider comes up with would take this one's place.
  source = try second.find(spent, terms.home, amount.day, terms.max_gap)
  doubt = first.doubt_about(amount.day - terms.max_gap, amount.day, today)
    else second.doubt_since(source.day, amount.day, today)
  (source, doubt)
}

fn why_no_rate(
  amount: Amount,
  terms: Terms,
  first: History,
  second: History,
  today: DayNumber,
) -> WhyNoRate {
  proved require was_asked_about(first, amount, terms, today)
  proved require was_asked_about(second, amount, terms, today)

  claim is_first_true_reason(result, amount, terms, first, second, today)

  (oldest, newest) = (amount.day - terms.max_gap, amount.day)
  if first.broke_during(oldest, newest) or second.broke_during(oldest, newest) {
    :provider_failed
  } else if first.lacked_key_during(oldest, newest) or second.lacked_key_during(oldest, newest) {
    :no_key
  } else if amount.day >= today - 1 {
    :not_yet
  } else {
    :unpublished
  }
}

// Nobody is told that there's no rate when a provider has one, unless the request for it failed.
pub proof fn no_rate_is_overlooked(
  amount: Amount,
  terms: Terms,
  first: History,
  second: History,
  today: DayNumber,
  known: History,
  published: Published,
) {
  require was_looked_up(amount, terms, first, second, today)
  require identical(known, first) or identical(known, second), known.is_part_of(published)

  claim if price(amount, terms, first, second, today) is :no_rate(_) {
    every day: DayNumber {
      if amount.day - terms.max_gap <= day <= min(amount.day, today) and not known.failed_on(day) {
        not History { ..known, sheets: published }.links(day, amount.money.currency, terms.home)
      }
    }
  }

  // There's no such exception for someone who's told that none is published.
  claim if price(amount, terms, first, second, today) is :no_rate(:unpublished) {
    not covers(History { ..known, sheets: published }, amount, terms)
  }
}
