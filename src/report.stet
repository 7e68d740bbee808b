// Lays out a statement as text.
import decimal
import time
import unicode
import ./history { Source }
import ./money { Currency, Money }
import ./statement { Line, Statement }

pub fn text(made: Statement) -> Text {
  home = made.terms.home
  var rows: List<List<Text>> = [["Line", "Date", "Description", "Spent", "Claimed", "Source"]]
  for line in made.lines { rows.push(row(line, home)) }
  rows.push(["", "", "Total", "", "{decimal.text(made.total, home.places)} {home}"])

  var out = unicode.format_table(rows, [:right, :left, :left, :right, :right])
  if made.left_out() > 0 {
    out.add(
      "\nINCOMPLETE: the total leaves out {made.left_out().with_noun("receipt", "receipts")}.\n"
    )
  }

  out
}

fn row(line: Line, home: Currency) -> List<Text> {
  receipt = line.receipt
  claimed = if line.claimed() is some(units) { "{Money { units, currency: home }}" } else { "-" }
  source = match line.outcome {
    :as_spent => "no conversion"
    :converted(_, source) => describe(source)
    :no_rate => "no rate was found"
    :too_large(source) => "too large to convert by {describe(source)}"
  }

  date = time.Date.from_day_number(receipt.day)
  ["{receipt.line}", "{date}", receipt.description, "{receipt.spent}", claimed, source]
}

// Shows the quotes as the provider gave them, so that a reader can look them up.
fn describe(source: Source) -> Text {
  quotes = match source.route {
    :direct(quote) => "{quote}"
    :inverse(quote) => "{quote} (inverted)"
    :indirect(first, second) => "{first}, {second} (via {first.base})"
  }

  "{source.provider.title} {time.Date.from_day_number(source.day)}: {quotes}"
}
