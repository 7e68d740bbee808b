// The finished expense claim: a line for each receipt, and their total.
import time { DayNumber }
import ./conversion { convert, is_worth }
import ./history { History, Source }
import ./money { Currency }
import ./receipts { Receipt }

// A rate may be up to `max_gap` calendar days older than its receipt.
pub data Terms { home: Currency, max_gap: Size }

pub type Outcome =
  | as_spent  // The receipt is already in the home currency.
  | converted(units: Int, source: Source)
  | no_rate
  | too_large(Source)

pub data Line { receipt: Receipt, outcome: Outcome }

// What the line adds to the total, in the home currency's smallest units.
pub fn Line.claimed(self) -> Int? {
  match @outcome {
    :as_spent => @receipt.spent.units
    :converted(units, _) => units
    :no_rate | :too_large(_) => none
  }
}

pub type Statement {
  pub readonly terms: Terms,
  pub readonly lines: List<Line>,
  pub readonly total: i128,
}
  claim @total == @lines.sum(line => line.claimed() else 0)

// How many receipts aren't in the total.
pub fn Statement.left_out(self) -> Int { @lines.count(line => line.claimed() is none) }

// Whether `known` has rates that the receipt may use.
spec fn covers(known: History, receipt: Receipt, terms: Terms) -> Bool {
  any day: DayNumber {
    receipt.day - terms.max_gap <= day <= receipt.day
      and known.links(day, receipt.spent.currency, terms.home)
  }
}

// Returns the foreign receipts that `known` has no usable rate for.
pub fn gaps(receipts: [Receipt], terms: Terms, known: History) -> List<Receipt> {
  receipts.filter(receipt => is_gap(receipt, terms, known))
}

fn is_gap(receipt: Receipt, terms: Terms, known: History) -> Bool {
  claim result == (receipt.spent.currency != terms.home and not covers(known, receipt, terms))

  receipt.spent.currency != terms.home
    and known.find(receipt.spent.currency, terms.home, receipt.day, terms.max_gap) is none
}

// The rules for one line of a claim.
spec fn is_right(line: Line, terms: Terms, first: History, second: History) -> Bool {
  receipt = line.receipt
  spent = receipt.spent
  match line.outcome {
    :as_spent => spent.currency == terms.home
    :converted(units, source) => spent.currency != terms.home
      and receipt.day - terms.max_gap <= source.day <= receipt.day
      and is_worth(units, terms.home, spent, source.route)
      and (first.backs(source, spent.currency, terms.home)
        or (second.backs(source, spent.currency, terms.home) and not covers(first, receipt, terms)))
    :no_rate => spent.currency != terms.home
      and not covers(first, receipt, terms)
      and not covers(second, receipt, terms)
    :too_large(_) => spent.currency != terms.home
  }
}

// Uses the second provider only where the first has no rate that the receipt may use.
pub fn Statement.new(
  receipts: [Receipt],
  terms: Terms,
  first: History,
  second: History,
) -> Statement {
  claim result.terms == terms and result.lines.size == receipts.size
  claim every i, line in result.lines { line.receipt == receipts[i] }
  claim every line in result.lines { is_right(line, terms, first, second) }

  lines = receipts.map(receipt => price(receipt, terms, first, second))
  total = lines.sum(line => i128(line.claimed() else 0))
  Statement { terms, lines, total }
}

fn price(receipt: Receipt, terms: Terms, first: History, second: History) -> Line {
  claim result.receipt == receipt
  claim is_right(result, terms, first, second)

  spent = receipt.spent
  if spent.currency == terms.home { return Line { receipt, outcome: :as_spent } }

  source = first.find(spent.currency, terms.home, receipt.day, terms.max_gap)
    else second.find(spent.currency, terms.home, receipt.day, terms.max_gap)
    else return Line { receipt, outcome: :no_rate }
  units = convert(spent, source.route, terms.home)
    else return Line { receipt, outcome: :too_large(source) }
  Line { receipt, outcome: :converted(units, source) }
}
