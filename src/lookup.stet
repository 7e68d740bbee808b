// What a claim has to look up: the amounts in its receipts, and the gaps that a provider leaves.
import time { DayNumber }
import ./history { History }
import ./markup { Markup }
import ./receipts { Receipt }
import ./terms { Amount, Terms }

// What the receipt really cost, which is its charge if it has one.
pub fn cost_of(receipt: Receipt) -> Amount {
  claim result.day == receipt.day
  claim if receipt.charged is some(charged) {
    result.money == charged
  } else {
    result.money == receipt.spent
  }

  Amount { day: receipt.day, money: receipt.charged else receipt.spent }
}

pub fn own_amount(receipt: Receipt) -> Amount { Amount { day: receipt.day, money: receipt.spent } }

pub spec fn has_limit(receipt: Receipt, terms: Terms) -> Bool {
  receipt.charged is not none and terms.max_markup is not none
}

// Returns none if the receipt's line has no limit.
pub fn markup_for(receipt: Receipt, terms: Terms) -> Markup? {
  if receipt.charged is none { none } else { terms.max_markup }
}

// Returns the amounts that a claim for these receipts has to value.
pub fn amounts_in(receipts: [Receipt], terms: Terms) -> List<Amount> {
  claim every amount: Amount {
    result.has(amount) == any receipt in receipts {
      amount == cost_of(receipt) or (has_limit(receipt, terms) and amount == own_amount(receipt))
    }
  }

  // Without charges, these are just the receipts' own amounts, whatever the limit.
  claim if receipts.all(receipt => receipt.charged is none) { result == receipts.map(own_amount) }

  limited = receipts.filter(receipt => markup_for(receipt, terms) is not none)
  receipts.map(cost_of) + limited.map(own_amount)
}

// Whether `known` has rates that the amount may use.
pub spec fn covers(known: History, amount: Amount, terms: Terms) -> Bool {
  any day: DayNumber {
    amount.day - terms.max_gap <= day <= terms.newest_for(amount.day)
      and known.links(day, amount.money.currency, terms.home)
  }
}

// Whether the amount needs rates, and `known` has none that it may use.
spec fn falls_through(amount: Amount, terms: Terms, known: History) -> Bool {
  amount.money.currency != terms.home and not covers(known, amount, terms)
}

// Returns the foreign amounts that `known` has no rates for on any allowed day.
pub fn gaps(amounts: [Amount], terms: Terms, known: History) -> List<Amount> {
  claim every amount: Amount {
    result.has(amount) == (amounts.has(amount) and falls_through(amount, terms, known))
  }

  amounts.filter(amount => is_gap(amount, terms, known))
}

fn is_gap(amount: Amount, terms: Terms, known: History) -> Bool {
  claim result == falls_through(amount, terms, known)

  (oldest, newest) = terms.allowed_days(amount.day)
  amount.money.currency != terms.home
    and known.find(amount.money.currency, terms.home, oldest, newest) is none
}

// Whether the provider was asked about every day that the amount may use, and the rates for both
// of its currencies were kept.
pub spec fn was_asked_about(
  known: History,
  amount: Amount,
  terms: Terms,
  today: DayNumber,
) -> Bool {
  known.was_asked(amount.day - terms.max_gap, terms.newest_for(amount.day), today)
    and known.kept.has(amount.money.currency)
    and known.kept.has(terms.home)
}
