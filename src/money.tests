fn reread(amount: Str, code: Str) -> Text? { "{try Money.read(amount, currency(code))}" }

test reread {
  "12.5", "eur"                 => "12.50 EUR"
  "-0.05", "USD"                => "-0.05 USD"
  "1800", "JPY"                 => "1800 JPY"
  "250000", "VND"               => "250000 VND"
  "1.234", "KWD"                => "1.234 KWD"
  "60.000", "IDR"               => none
  "1.5", "JPY"                  => none
  "1,50", "EUR"                 => none
  "1.2E+7", "EUR"               => none
  "", "EUR"                     => none
  "92233720368547758.08", "EUR" => none
}

test "a currency is three letters" {
  expect Currency.read(each("", "EU", "EURO", "€", "E1R")) is none
}
