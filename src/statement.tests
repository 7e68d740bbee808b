import ./conversion { Units }
import ./fixtures { day, history_of, receipts_of }
import ./history { Doubt, Provider, Unanswered }
import ./line { WhyNoRate }
import ./markup { Markup }
import ./money { currency }
import ./plan { Span }

fn pounds() -> Terms { Terms { home: currency("GBP"), max_gap: 4 } }

fn in_pounds(lines: [Str]) -> Statement {
  first = history_of(:frankfurter, ["2026-12-04 JPY 160", "2026-12-04 GBP 0.8"])
  second = history_of(:currency_data, [
    "2026-12-05 JPY 150",
    "2026-12-05 GBP 0.9",
    "2026-12-05 VND 25000",
    "2026-12-05 XAU 0.0004",
    "2026-12-04 MAD 10",
  ])
  pricer = Pricer { terms: pounds(), first, second, today: day("2027-01-06") }
  Statement(receipts_of(lines), pricer)
}

fn line_of(receipt: Str, pricer: Pricer) -> Line {
  Statement(receipts_of([receipt]), pricer).lines[0]
}

fn provider_of(line: Line) -> Provider? {
  :converted(_, source, _) = line.cost else return none
  source.provider
}

test "the second provider only fills gaps, even if its rate is newer" {
  made = in_pounds(["2026-12-05 1000 JPY", "2026-12-05 250000 VND", "2026-12-09 1000 JPY"])
  expect made.lines.filter_map(provider_of) == [:frankfurter, :currency_data, :currency_data]
  expect made.lines.filter_map(line => line.claimed()) == [500, 900, 600]
}

test "a leg from each provider isn't a rate" {
  made = in_pounds(["2026-12-04 100 MAD", "2026-12-04 7 GBP"])
  expect made.lines.map(line => line.cost) == [:no_rate(:unpublished), :unconverted(700)]
  expect made.total == 700
}

test "the total adds the rounded lines" {
  // Each is exactly half a penny.
  expect in_pounds(["2026-12-04 1 JPY", "2026-12-04 1 JPY", "2026-12-04 1 JPY"]).total == 3
}

test "a total can be larger than any line, and a line that's too large is left out" {
  largest = "2026-12-05 92233720368547758.07 GBP"
  made = in_pounds([largest, largest, "2026-12-05 9000000000000000 XAU"])
  expect made.total == i128(Int.max_value()) * 2
  expect made.lines[2].cost is :too_large(_)
}

// Both providers have rates for the 4th alone, and the request for the day in `failed` failed.
fn doubt_on(receipt: Str, today: Str, failed: (Provider, Str)? = none) -> Doubt? {
  var first = history_of(:frankfurter, ["2026-12-04 GBP 0.8"])
  var second = history_of(:currency_data, ["2026-12-04 GBP 0.9", "2026-12-04 VND 25000"])
  if failed is some((provider, date)) {
    edit known = if provider == :frankfurter { first } else { second }
    known.unanswered.push(Unanswered {
      span: Span { first: day(date), last: day(date) },
      reason: :failed(""),
    })
  }

  line = line_of(receipt, Pricer { terms: pounds(), first, second, today: day(today) })
  expect line.claimed() is not none
  line.doubt()
}

test "an older rate is provisional until the day after the receipt's has ended" {
  expect doubt_on("2026-12-07 1 EUR", each("2026-12-06", "2026-12-07", "2026-12-08")) == :too_recent
  expect doubt_on("2026-12-07 1 EUR", "2026-12-09") is none
}

test "a rate of the receipt's own day is final at once, unless it's live" {
  expect doubt_on("2026-12-04 1 EUR", "2026-12-04") is none
  expect doubt_on("2026-12-04 1 VND", "2026-12-04") == :too_recent
  expect doubt_on("2026-12-04 1 VND", "2026-12-06") is none
}

test "a failed request matters only if it could have given a better rate" {
  today = "2027-01-06"
  expect doubt_on("2026-12-06 1 EUR", today, (:frankfurter, "2026-12-05")) == :fault
  expect doubt_on("2026-12-06 1 EUR", today, (:frankfurter, each("2026-12-03", "2026-12-07")))
    is none
  expect doubt_on("2026-12-06 1 VND", today, (:frankfurter, "2026-12-02")) == :fault
  expect doubt_on("2026-12-06 1 VND", today, (:frankfurter, "2026-12-01")) is none
  expect doubt_on("2026-12-06 1 VND", today, (:currency_data, "2026-12-06")) == :fault
}

// ## Limits

fn limited(percent: Str) -> Terms { Terms { ..pounds(), max_markup: Markup.read(percent) } }

// Frankfurter has the dollar on the 4th and the yen on the 6th too, and Currency Data has the dong
// on the 5th. The day in `missing` is missing at that provider.
fn line_with_limit(
  receipt: Str,
  percent: Str,
  today: Str = "2027-01-06",
  missing: (Provider, Str)? = none,
) -> Line {
  var first = history_of(:frankfurter, [
    "2026-12-04 JPY 160",
    "2026-12-04 USD 1.25",
    "2026-12-04 GBP 0.8",
    "2026-12-06 JPY 160",
    "2026-12-06 GBP 0.8",
  ])
  var second = history_of(:currency_data, ["2026-12-05 VND 25000", "2026-12-05 GBP 0.64"])
  if missing is some((provider, date)) {
    edit known = if provider == :frankfurter { first } else { second }
    known.missing.push(day(date))
  }

  line_of(receipt, Pricer { terms: limited(percent), first, second, today: day(today) })
}

// What's claimed, and what's cut.
fn settled(receipt: Str) -> (Units, i128)? {
  line = line_with_limit("2026-12-05 {receipt}", "3")
  (try line.claimed(), line.cut())
}

test settled {
  "16000 JPY 70 GBP"               => (7_000, 0)
  "16000 JPY 82.40 GBP"            => (8_240, 0)
  "16000 JPY 82.41 GBP"            => (8_240, 1)
  "-16000 JPY -77.60 GBP"          => (-7_760, 0)
  "-16000 JPY -77.59 GBP"          => (-7_760, 1)
  "450000 VND 20 USD"              => (1_187, 93)
  "1 VND 0.01 GBP"                 => (0, 1)
  "10 MAD 1 GBP"                   => none
  "1 GBP 10 MAD"                   => none
  "92233720368547758.07 GBP 1 GBP" => (100, 0)
}

test "a line with no charge has no limit" {
  line = line_with_limit("2026-12-05 16000 JPY", "3")
  expect line.limit is none and line.claimed() == 8_000
}

test "either conversion makes a line provisional, and a failed request is the first cause" {
  // The missing day could replace the dollar's rate, but not the yen's.
  (amounts, doubt) = each(
    ("1 JPY 1 GBP", Doubt.too_recent),
    ("1 GBP 1 JPY", Doubt.too_recent),
    ("1 USD 1 JPY", Doubt.fault),
    ("1 JPY 1 USD", Doubt.fault),
  )
  line = line_with_limit("2026-12-07 {amounts}", "3", "2026-12-08", (:frankfurter, "2026-12-05"))
  expect line.status() == :provisional and line.doubt() == doubt
}

test "a conversion with both causes is counted as it is with no charge" {
  amounts = each("1 VND", "1 VND 1 GBP", "1 GBP 1 VND")
  line = line_with_limit("2026-12-07 {amounts}", "3", "2026-12-08", (:currency_data, "2026-12-06"))
  expect line.doubt() == :too_recent
}

test "an incomplete line isn't provisional too" {
  line = line_with_limit("2026-12-07 {each("1 USD 1 MAD", "1 MAD 1 USD")}", "3", "2026-12-08")
  expect line.status() == :incomplete and line.doubt() is none and line.cut() == 0
}

test "a limit never takes a line below what it would claim with no charge" (
  units: i32,
  charge: u16,
  markup: Markup,
) {
  spent = "2026-12-05 {units} {each("GBP", "JPY", "USD", "VND")}"
  plain = line_with_limit(spent, "0").claimed() else panic("there's a rate")
  line = line_with_limit("{spent} {Int(units).sign() * (Int(charge) + 1)} USD", "{markup}")
  claimed = line.claimed() else panic("there are rates")
  expect line.cut() == 0 or claimed >= plain
  expect (units >= 0 or claimed <= 0) and (units <= 0 or claimed >= 0)
}

// ## A last day for rates

// It's Thursday the 10th. Frankfurter has the euro on Friday, Tuesday and Wednesday, and Currency
// Data has it and the dong on Sunday. The day in `missing` is missing at Frankfurter.
fn line_until(receipt: Str, last: Str, max_gap: Size = 4, missing: Str? = none) -> Line {
  var first =
    history_of(:frankfurter, ["2026-12-04 GBP 0.4", "2026-12-08 GBP 0.8", "2026-12-09 GBP 0.9"])
  if missing is some(date) { first.missing.push(day(date)) }
  second =
    history_of(:currency_data, ["2026-12-06 GBP 0.6", "2026-12-06 EUR 1", "2026-12-06 VND 25000"])
  terms = Terms { ..limited("0"), max_gap, rates_until: day(last) }
  line_of(receipt, Pricer { terms, first, second, today: day("2026-12-10") })
}

// The pence that are claimed for a euro, which tell whose rate was used.
fn euro_until(date: Str, last: Str, max_gap: Size) -> (Units?, Status) {
  line = line_until("{date} 1 EUR", last, max_gap)
  (line.claimed(), line.status())
}

test euro_until {
  "2026-12-10", "2026-12-08", 4 => (80, :final)
  "2026-12-10", "2026-12-09", 4 => (90, :final)
  "2026-12-11", "2026-12-10", 4 => (90, :provisional)
  "2026-12-10", "9999-12-31", 4 => (90, :provisional)
  "2026-12-08", "2026-12-09", 4 => (80, :final)

  // The gap counts from the receipt's own date.
  "2026-12-08", "2026-12-06", 4 => (40, :final)
  "2026-12-09", "2026-12-06", 4 => (60, :final)
  "2026-12-10", "2026-12-06", 4 => (60, :final)
  "2026-12-11", "2026-12-06", 4 => (none, :incomplete)
  "2026-12-11", "2026-12-06", 7 => (40, :final)
}

test "a charge and its limit both stop at the last day" {
  line = line_until("2026-12-10 1 EUR 2 EUR", "2026-12-08")
  expect line.claimed() == 80 and line.cut() == 80 and line.status() == :final
}

test "the last day is only blamed if it leaves a receipt no day to use" {
  (date, last, max_gap, why) = each(
    ("2026-12-11", "2026-12-06", 4, WhyNoRate.no_allowed_day),
    ("2026-12-11", "2026-12-10", 0, WhyNoRate.no_allowed_day),
    ("2026-12-10", "0000-01-01", 4, WhyNoRate.no_allowed_day),
    ("2026-12-10", "2026-12-06", 4, WhyNoRate.unpublished),
    ("2026-12-10", "2026-12-09", 4, WhyNoRate.not_yet),
  )
  expect line_until("{date} 1 MAD", last, max_gap).cost == :no_rate(why)
  expect line_until("{date} 1 GBP", last, max_gap).cost == :unconverted(100)
}

test "a missing day only matters if it's within the gap and not after the last day" {
  (missing, status) = each(
    ("2026-12-03", Status.final),
    ("2026-12-04", Status.provisional),
    ("2026-12-07", Status.final),
  )
  expect line_until("2026-12-08 1 VND", "2026-12-06", 4, missing).status() == status
}
