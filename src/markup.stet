// The percentage that a limit adds to an amount's value.
import decimal
import ./money

// A basis point is a hundredth of a percent.
pub const points_per_whole = 10_000
pub type BasisPoints = Int where 0 <= it <= points_per_whole
pub data Markup { points: BasisPoints }

pub const no_markup = Markup { points: 0 }

pub Markup is Shown, FromText {
  misfit = "has to be a number from 0 to 100, with at most two decimal places"

  fn text(self) -> Text { decimal.text(@points, 2) }

  fn read(text: Str) -> Markup? {
    Markup { points: try BasisPoints.of(try money.read_number(text, 2)) }
  }
}

// The amount plus this percentage of its size, in ten-thousandths of a unit. So a refund shrinks.
pub spec fn Markup.exactly_on(self, units: Int) -> Int { units * 10_000 + units.abs() * @points }

pub fn Markup.add_to(self, units: Int) -> i128 {
  claim result == @exactly_on(units)

  // It never takes anything off, nor turns a refund into an expense.
  claim result >= units * 10_000 and (units > 0 or result <= 0)

  i128(units) * (points_per_whole + units.sign() * @points)
}
