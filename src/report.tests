import ./fixtures { day, history_of, receipts_of }
import ./markup { Markup }
import ./money { currency }
import ./pricing { Pricer }
import ./receipts { Receipt }
import ./terms { Terms }

fn report_in(home: Str, spent: [Receipt], max_markup: Markup? = none) -> Text {
  first = history_of(:frankfurter, ["2026-12-04 JPY 160", "2026-12-04 USD 1.1"])
  second = history_of(:currency_data, ["2026-12-05 VND 25000"])
  terms = Terms { home: currency(home), max_gap: 4, max_markup }
  text(Statement(spent, Pricer { terms, first, second, today: day("2026-12-07") }))
}

test "each line shows where its figure came from" {
  spent = receipts_of([
    "2026-12-04 10 EUR",
    "2026-12-06 1600 JPY",
    "2026-12-05 250000 VND",
    "2026-12-05 -2.5 USD",
    "2026-12-05 40 MAD",
    "2026-12-05 90000000000000000 EUR",
  ])
  expect report_in("USD", spent).lines() == [
    "Line  Date        Description                     Spent    Claimed  Status       Source",
    "   2  2026-12-04                              10.00 EUR  11.00 USD  final        Frankfurter 2026-12-04: 1 EUR = 1.1 USD",
    "   3  2026-12-06                               1600 JPY  11.00 USD  provisional  Frankfurter 2026-12-04: 1 EUR = 160 JPY, 1 EUR = 1.1 USD (via EUR)",
    "   4  2026-12-05                             250000 VND  10.00 USD  final        Currency Data 2026-12-05: 1 USD = 25000 VND (inverted)",
    "   5  2026-12-05                              -2.50 USD  -2.50 USD  final        no conversion",
    "   6  2026-12-05                              40.00 MAD          -  incomplete   no rate is published from MAD to USD",
    "   7  2026-12-05               90000000000000000.00 EUR          -  incomplete   too large to convert by Frankfurter 2026-12-04: 1 EUR = 1.1 USD",
    "                  Total                                  29.50 USD  incomplete",
    "",
    "INCOMPLETE: the total leaves out 2 receipts.",
    "PROVISIONAL: 1 amount may change, since recent rates aren't settled. Run this again in a few days.",
  ]
}

test "a description can't add a line of its own, or control the terminal" {
  forged = Receipt { ..receipts_of(["2026-12-04 1 USD"])[0], description: "Tea\nTotal\u{1b}[2J" }
  expect report_in("USD", [forged]).contains("Tea\u{fffd}Total\u{fffd}[2J")
}

test "each tab in a description is one space" {
  tabbed = Receipt { ..receipts_of(["2026-12-04 1 USD"])[0], description: "Tea\t\tcake\tjam" }
  expect report_in("USD", [tabbed]).contains("Tea  cake jam")
}

// A printed row, from its claimed amount on, without padding.
fn figures_in(report: Str) -> List<Text> {
  rows = report.lines()[1..].filter(row => row.contains("2026-"))
  rows.map(row => row.words().list()[4..].join(" "))
}

test "a charge is shown with its rates, or with why it has none" {
  spent = receipts_of([
    "2026-12-04 40 MAD 4.12 USD",
    "2026-12-06 4 USD 1600 JPY",
    "2026-12-05 4 USD 40 MAD",
    "2026-12-05 4 USD 90000000000000000 EUR",
  ])
  expect figures_in(report_in("USD", spent)) == [
    "4.12 USD final charged 4.12 USD",
    "11.00 USD provisional charged 1600 JPY at Frankfurter 2026-12-04: 1 EUR = 160 JPY, 1 EUR = 1.1 USD (via EUR)",
    "- incomplete charged 40.00 MAD; no rate is published from MAD to USD",
    "- incomplete charged 90000000000000000.00 EUR; too large to convert by Frankfurter 2026-12-04: 1 EUR = 1.1 USD",
  ]
}

test "a line with a limit gives the first reason that it's incomplete, and the cut comes last" {
  spent = receipts_of([
    "2026-12-05 40 MAD 4 EUR",
    "2026-12-05 40 MAD 90000000000000000 EUR",
    "2026-12-05 80000000000000000 EUR 4 USD",
    "2026-12-05 90000000000000000 USD 4 USD",
    "2026-12-06 10 USD 20 EUR",
  ])
  report = report_in("USD", spent, Markup.read("10"))
  euro = "Frankfurter 2026-12-04: 1 EUR = 1.1 USD"
  expect figures_in(report) == [
    "- incomplete charged 4.00 EUR; no rate is published from MAD to USD",
    "- incomplete charged 90000000000000000.00 EUR; too large to convert by {euro}",
    "- incomplete charged 4.00 USD; too large to convert by {euro}",
    "4.00 USD final charged 4.00 USD; within limit 99000000000000000.00 USD",
    "11.00 USD provisional charged 20.00 EUR at {euro}; cut to limit 11.00 USD",
  ]
  expect report.lines().last_items(3) == [
    "INCOMPLETE: the total leaves out 3 receipts.",
    "PROVISIONAL: 1 amount may change, since recent rates aren't settled. Run this again in a few days.",
    "CUT: the limit takes 11.00 USD off 1 charge.",
  ]
}

test "what's cut can be larger than any line" {
  spent = receipts_of(["2026-12-05 0.01 USD 92233720368547758.07 USD"; 2])
  expect report_in("USD", spent, Markup.read("0"))
    .ends_with("CUT: the limit takes 184467440737095516.12 USD off 2 charges.\n")
}
