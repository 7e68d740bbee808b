// Currencies, and exact amounts of them.
import decimal
import messages

// An ISO 4217 code in capitals, and how many decimal places its amounts have.
pub type Currency { pub readonly code: Text, pub readonly places: decimal.Places }

pub Currency is Shown, FromText {
  misfit = "has to be three letters, like GBP"

  fn text(self) -> Text { @code }

  fn read(text: Str) -> Currency? {
    if not messages.is_currency_code(text) { return none }
    code = text.upper_ascii()
    Currency { code, places: messages.decimal_places(code) }
  }
}

// For a code that's written in the source.
pub fn currency(code: Str) -> Currency {
  Currency.read(code) else panic("a currency's code is three letters")
}

// `units` counts the currency's smallest unit, such as cents. A refund is negative.
pub data Money { units: Int, currency: Currency }

pub Money is Shown {
  fn text(self) -> Text { "{decimal.text(@units, @currency.places)} {@currency}" }
}

pub fn Money.read(text: Str, currency: Currency) -> Money? {
  Money { units: try read_number(text, currency.places), currency }
}

// Returns a count of the last decimal place. It's none if there are more places, even if they're
// zeros, since "60.000" is how many people write sixty thousand.
pub fn read_number(text: Str, places: decimal.Places) -> Int? {
  // A spreadsheet writes an exponent when it has dropped some of a number's digits.
  if text.has('e') or text.has('E') { return none }
  decimal.read_entered(text, places)
}
