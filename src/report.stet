// Lays out a statement as text.
import decimal
import time
import unicode
import ./history { Doubt, Source }
import ./line { Figure, Line }
import ./lookup { cost_of, own_amount }
import ./money { Currency }
import ./statement { Statement }
import ./terms { Amount }

pub fn text(made: Statement) -> Text {
  home = made.terms.home
  var rows: List<List<Text>> = [
    ["Line", "Date", "Description", "Spent", "Claimed", "Status", "Source"],
  ]
  for line in made.lines { rows.push(row(line, home)) }
  rows.push(["", "", "Total", "", money_text(made.total, home), made.status().name])

  var out = unicode.format_table(rows, [:right, :left, :left, :right, :right])
  remarks = remarks_on(made)
  if not remarks.is_empty() { out.add("\n{remarks.join("\n")}\n") }
  out
}

fn money_text(units: i128, home: Currency) -> Text { "{decimal.text(units, home.places)} {home}" }

fn remarks_on(made: Statement) -> List<Text> {
  var remarks = List<Text>()
  if made.terms.rates_until is some(last) {
    remarks.push("RATES: no day after {time.Date.from_day_number(last)} is used.")
  }

  left_out = made.lines.count(line => line.status() == :incomplete)
  if left_out > 0 {
    remarks.push("INCOMPLETE: the total leaves out {left_out.with_noun("receipt", "receipts")}.")
  }

  for doubt in Doubt.all {
    count = made.lines.count(line => line.doubt() == doubt)
    if count > 0 {
      remarks.push(
        "PROVISIONAL: {count.with_noun("amount", "amounts")} may change, {reason(doubt)}."
      )
    }
  }

  cut = made.lines.count(line => line.cut() > 0)
  if cut > 0 {
    lost = money_text(made.total_cut, made.terms.home)
    remarks.push("CUT: the limit takes {lost} off {cut.with_noun("charge", "charges")}.")
  }

  remarks
}

table reason(doubt: Doubt) -> Str {
  :too_recent => "since recent rates aren't settled. Run this again in a few days"
  :fault      => "since a request for rates failed. Run this again once it works"
}

fn row(line: Line, home: Currency) -> List<Text> {
  receipt = line.receipt
  claimed = if line.claimed() is some(units) { money_text(units, home) } else { "-" }
  date = time.Date.from_day_number(receipt.day)
  [
    "{receipt.line}",
    "{date}",
    receipt.description.replace("\t", " "),  // The table would show a tab as U+FFFD.
    "{receipt.spent}",
    claimed,
    line.status().name,
    explain(line, home),
  ]
}

fn explain(line: Line, home: Currency) -> Text {
  cost = origin(line.cost, cost_of(line.receipt), home)
  charged = line.receipt.charged else return cost
  if line.cost.units() is none { return "charged {charged}; {cost}" }
  charge = "charged {charged}{at_rates(line.cost)}"
  limit = line.limit else return charge
  units =
    limit.units() else return "charged {charged}; {origin(limit, own_amount(line.receipt), home)}"
  verdict = if line.cut() > 0 { "cut to" } else { "within" }
  "{charge}; {verdict} limit {money_text(units, home)}{at_rates(limit)}"
}

// Where the amount's value came from, or why it has none.
fn origin(figure: Figure, amount: Amount, home: Currency) -> Text {
  match figure {
    :unconverted(_) => "no conversion"
    :converted(_, source, _) => describe(source)
    :no_rate(:no_allowed_day) => "no rate, since --rates-until is earlier than --max-gap allows"
    :no_rate(:provider_failed) => "no rate, since a provider failed"
    :no_rate(:no_key) => "no rate without CURRENCY_DATA_KEY"
    :no_rate(:not_yet) => "no rate yet"
    :no_rate(:unpublished) => "no rate is published from {amount.money.currency} to {home}"
    :too_large(source) => "too large to convert by {describe(source)}"
  }
}

fn at_rates(figure: Figure) -> Text {
  if figure is :converted(_, source, _) { " at {describe(source)}" } else { "" }
}

// Shows the quotes as the provider gave them, so that a reader can look them up.
fn describe(source: Source) -> Text {
  quotes = match source.route {
    :direct(quote) => "{quote}"
    :inverse(quote) => "{quote} (inverted)"
    :indirect(first, second) => "{first}, {second} (via {first.base})"
  }

  "{source.provider.title} {time.Date.from_day_number(source.day)}: {quotes}"
}
