import ./fixtures { day, history_of }

// The 4th is a Friday. The pound is missing on Monday, and the yen on Tuesday.
fn found(spent: Str, home: Str, date: Str, max_gap: Size) -> Text? {
  known = history_of(:frankfurter, [
    "2026-12-08 GBP 0.85",
    "2026-12-04 JPY 163",
    "2026-12-04 GBP 0.83",
    "2026-12-07 JPY 164",
  ])
  source = try known.find(currency(spent), currency(home), day(date) - max_gap, day(date))
  route = match source.route {
    :direct(quote) => "times {quote.rate}"
    :inverse(quote) => "over {quote.rate}"
    :indirect(first, second) => "over {first.rate} times {second.rate}"
  }

  "{time.Date.from_day_number(source.day)} {route}"
}

test "a day without quotes takes the newest before it, within the gap" {
  expect found("EUR", "JPY", "2026-12-07", 4) == "2026-12-07 times 164"
  expect found("JPY", "EUR", "2026-12-06", 2) == "2026-12-04 over 163"
  expect found("JPY", "EUR", "2026-12-06", 1) is none
  expect found("JPY", "EUR", "2026-12-03", 1 << 56) is none
  expect found("VND", "EUR", "2026-12-04", 4) is none
}

test "both legs come from one day, even if each has a newer rate of its own" {
  expect found("JPY", "GBP", "2026-12-08", 4) == "2026-12-04 over 163 times 0.83"
  expect found("JPY", "GBP", "2026-12-08", 3) is none
}

test "each provider's first day" {
  expect Provider.frankfurter.first_day == day("1999-01-04")
  expect Provider.currency_data.first_day == day("1999-01-01")
}
