// Converts an amount at quoted rates. The arithmetic is exact, and only its result is rounded.
import big
import decimal
import ./markup { Markup, no_markup, points_per_whole }
import ./money { Currency, Money }

// A positive number, with the digits that its provider gave: `units` / 10 ^ `places`.
pub data Rate { units: RateUnits, places: decimal.Places }
pub type RateUnits = Int where it >= 1

pub Rate is Shown {
  fn text(self) -> Text { decimal.text(@units, @places) }
}

// Returns none unless this is a positive number that a Rate can hold without rounding.
pub fn Rate.read(text: Str) -> Rate? {
  claim if result is some(rate) { decimal.read(text, rate.places) == some(rate.units) }

  for places in 0..=18 {
    if decimal.read(text, places) is some(units) {
      return Rate { units: try RateUnits.of(units), places }
    }
  }

  none
}

// One `base` buys `rate` of `counter`.
pub data Quote { base: Currency, counter: Currency, rate: Rate }

pub Quote is Shown {
  fn text(self) -> Text { "1 {@base} = {@rate} {@counter}" }
}

// How quotes lead from the currency that was spent to the home currency.
pub type Route =
  | direct(Quote)                        // The spent currency is the quote's base.
  | inverse(Quote)                       // The home currency is the quote's base.
  | indirect(spent: Quote, home: Quote)  // A third currency is the base of both.

spec fn ten_to(places: Int) -> Int { 10.power(places) }

// Whether `rounded` is the whole number nearest to the fraction, with a tie going away from zero.
spec fn is_nearest(rounded: Int, numerator: Int, denominator: Int) -> Bool {
  excess = 2 * (rounded * denominator - numerator)
  if numerator >= 0 {
    -denominator < excess <= denominator
  } else {
    -denominator <= excess < denominator
  }
}

// Whether `units` of `home` is what `spent` is worth by this route with the markup, to the nearest
// unit. Rates are positive, so it's all the same whether that's added before them or after.
pub spec fn is_worth(
  units: Int,
  home: Currency,
  spent: Money,
  markup: Markup,
  route: Route,
) -> Bool {
  top = markup.exactly_on(spent.units) * ten_to(home.places)
  bottom = 10_000 * ten_to(spent.currency.places)
  match route {
    :direct(quote) => is_nearest(units, top * quote.rate.units, bottom * ten_to(quote.rate.places))
    :inverse(quote) => is_nearest(units, top * ten_to(quote.rate.places), bottom * quote.rate.units)
    :indirect(first, second) => is_nearest(
      units,
      top * ten_to(first.rate.places) * second.rate.units,
      bottom * first.rate.units * ten_to(second.rate.places),
    )
  }
}

// Whether what `spent` is worth by this route is too large for an Int.
pub spec fn is_too_large(home: Currency, spent: Money, markup: Markup, route: Route) -> Bool {
  every units in Int.min_value()..=Int.max_value() {
    not is_worth(units, home, spent, markup, route)
  }
}

// Returns the amount in the smallest units of `home`, or none if that doesn't fit in an Int.
pub fn convert(spent: Money, route: Route, home: Currency, markup: Markup = no_markup) -> Int? {
  claim if result is some(units) { is_worth(units, home, spent, markup, route) }
  claim if result is none { is_too_large(home, spent, markup, route) }

  // An expense never turns into a refund, nor a refund into an expense.
  claim if result is some(units) {
    (spent.units > 0 or units <= 0) and (spent.units < 0 or units >= 0)
  }

  top = big.Integer.from_i128(markup.add_to(spent.units)).mul_int(scale(home.places))
  bottom = big.Integer.from_i128(i128(scale(spent.currency.places)) * points_per_whole)
  prove top.value() == markup.exactly_on(spent.units) * ten_to(home.places)
  prove bottom.value() == 10_000 * ten_to(spent.currency.places)
  match route {
    :direct(quote) =>
      nearest(top.mul_int(quote.rate.units), bottom.mul_int(scale(quote.rate.places)))
    :inverse(quote) =>
      nearest(top.mul_int(scale(quote.rate.places)), bottom.mul_int(quote.rate.units))
    :indirect(first, second) => nearest(
      top.mul_int(scale(first.rate.places)).mul_int(second.rate.units),
      bottom.mul_int(first.rate.units).mul_int(scale(second.rate.places)),
    )
  }
}

// A markup never lowers what an amount is worth, even a refund, and however the two are rounded.
pub proof fn markup_never_lowers(
  plain: Int,
  marked_up: Int,
  home: Currency,
  spent: Money,
  markup: Markup,
  route: Route,
) {
  require is_worth(plain, home, spent, no_markup, route)
  require is_worth(marked_up, home, spent, markup, route)

  claim marked_up >= plain

  spec low = no_markup.exactly_on(spent.units) * ten_to(home.places)
  spec high = markup.exactly_on(spent.units) * ten_to(home.places)
  spec bottom = 10_000 * ten_to(spent.currency.places)
  match route {
    :direct(quote) => rounding_keeps_order(
      plain,
      marked_up,
      low * quote.rate.units,
      high * quote.rate.units,
      bottom * ten_to(quote.rate.places),
    )
    :inverse(quote) => rounding_keeps_order(
      plain,
      marked_up,
      low * ten_to(quote.rate.places),
      high * ten_to(quote.rate.places),
      bottom * quote.rate.units,
    )
    :indirect(first, second) => rounding_keeps_order(
      plain,
      marked_up,
      low * ten_to(first.rate.places) * second.rate.units,
      high * ten_to(first.rate.places) * second.rate.units,
      bottom * first.rate.units * ten_to(second.rate.places),
    )
  }
}

proof fn rounding_keeps_order(lower: Int, higher: Int, low: Int, high: Int, denominator: Int) {
  require low <= high, is_nearest(lower, low, denominator), is_nearest(higher, high, denominator)

  claim lower <= higher
}

// Whether `marked_up` is `units` with the markup, to the nearest unit.
pub spec fn is_marked_up(marked_up: Int, units: Int, markup: Markup) -> Bool {
  is_nearest(marked_up, markup.exactly_on(units), 10_000)
}

// A markup can double an amount, so this goes twice as high as an Int.
pub type Units = i128 where -(1 << 63) <= it < 1 << 64

// For an amount that's already in the home currency.
pub fn mark_up(units: Int, markup: Markup) -> Units {
  claim is_marked_up(result, units, markup)
  claim result >= units and (markup != no_markup or result == units)

  half = units.sign() * points_per_whole / 2
  (markup.add_to(units) + half) / points_per_whole
}

fn nearest(top: big.Integer, bottom: big.Integer) -> Int? {
  proved require bottom.value() > 0
  claim if result is none {
    every rounded in Int.min_value()..=Int.max_value() {
      not is_nearest(rounded, top.value(), bottom.value())
    }
  }

  claim if result is some(rounded) { is_nearest(rounded, top.value(), bottom.value()) }
  claim if result is some(rounded) {
    (top.value() > 0 or rounded <= 0) and (top.value() < 0 or rounded >= 0)
  }

  (top.div_rounded(bottom, :half_up) else panic("the divisor is positive")).to_int()
}

fn scale(places: decimal.Places) -> Int {
  claim result == ten_to(places)

  10.pow(places)
}
