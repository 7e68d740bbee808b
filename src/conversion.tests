import ./money { currency }

fn reread(text: Str) -> Text? { "{try Rate.read(text)}" }

test reread {
  "163.20"              => "163.2"
  "25400"               => "25400"
  "1.4689e-5"           => "0.000014689"
  "0.30000000000000004" => "0.30000000000000004"
  "0"                   => none
  "-1.2"                => none
  "1e-19"               => none
  "1e19"                => none
  "NaN"                 => none
}

fn quote(base: Str, rate: Str, counter: Str) -> Quote {
  Quote {
    base: currency(base),
    counter: currency(counter),
    rate: Rate.read(rate) else panic("that's a rate"),
  }
}

fn converted(amount: Str, code: Str, route: Route, home: Str) -> Text? {
  spent = Money.read(amount, currency(code)) else panic("that's an amount")
  "{Money { units: try convert(spent, route, currency(home)), currency: currency(home) }}"
}

test "a rate is used in either direction, between currencies with different places" {
  yen = quote("EUR", "163.2", "JPY")
  expect converted("10.00", "EUR", :direct(yen), "JPY") == "1632 JPY"
  expect converted("18500", "JPY", :inverse(yen), "EUR") == "113.36 EUR"
  expect converted("1.000", "KWD", :inverse(quote("USD", "0.3075", "KWD")), "USD") == "3.25 USD"
}

test "an indirect conversion isn't rounded in the third currency" {
  // 1 JPY is 0.0061 EUR. Rounded to a cent, that would make 270 VND.
  route = Route.indirect(quote("EUR", "163.2", "JPY"), quote("EUR", "27000", "VND"))
  expect converted("1", "JPY", route, "VND") == "165 VND"
}

test "a tie goes away from zero, so a refund cancels its expense" {
  route = Route.direct(quote("EUR", "0.5", "GBP"))
  expect converted("0.05", "EUR", route, "GBP") == "0.03 GBP"
  expect converted("-0.05", "EUR", route, "GBP") == "-0.03 GBP"
}

test "only the result has to fit" {
  largest = "92233720368547758.07"
  long = "9.223372036854775807"
  route = Route.indirect(quote("EUR", long, "USD"), quote("EUR", long, "GBP"))
  expect converted(largest, "USD", route, "GBP") == "{largest} GBP"
  expect converted(largest, "EUR", :direct(quote("EUR", "1.01", "USD")), "USD") is none
}

fn percent(text: Str) -> Markup { Markup.read(text) else panic("that's a percentage") }

test "a markup is added before the one rounding" {
  // 18501 JPY is 92.505 GBP. If that were rounded first, 3% more would be 95.29.
  route = Route.indirect(quote("EUR", "160", "JPY"), quote("EUR", "0.8", "GBP"))
  (yen, pence) = each((18_501, 9_528), (-18_501, -8_973), (0, 0))
  spent = Money { units: yen, currency: currency("JPY") }
  expect convert(spent, route, currency("GBP"), percent("3")) == pence
}

fn marked_up(units: Int, markup: Str) -> i128 { mark_up(units, percent(markup)) }

test marked_up {
  10_000, "2.5"          => 10_250
  -10_000, "2.5"         => -9_750
  20, "2.5"              => 21
  -20, "2.5"             => -20
  -20, "2.51"            => -19
  -10_000, "100"         => 0
  Int.min_value(), "0"   => -9_223_372_036_854_775_808
  Int.max_value(), "100" => 18_446_744_073_709_551_614
}

test "a markup is the same at a rate of 1 as with no conversion" (units: Int, markup: Markup) {
  spent = Money { units, currency: currency("EUR") }
  expect convert(spent, :direct(quote("EUR", "1", "GBP")), currency("GBP"), markup)
    == Int.of(mark_up(units, markup))
}
