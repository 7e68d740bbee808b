// The terms of a claim, and the days whose rates they allow.
import time { DayNumber }
import ./markup { Markup }
import ./money { Currency, Money }

// A rate may be up to `max_gap` calendar days older than its receipt. A charge may be up to
// `max_markup` over its receipt's value, and has no limit if that's none. No rate may be from after
// `rates_until`.
pub data Terms {
  home: Currency,
  max_gap: Size,
  max_markup: Markup? = none,
  rates_until: DayNumber? = none,
}

// Returns the oldest and the newest day whose rates a receipt dated `date` may use. The gap counts
// from `date` itself, so a receipt from long after `rates_until` has none: its oldest is after its
// newest.
pub fn Terms.allowed_days(self, date: DayNumber) -> (Int, DayNumber) {
  (date - @max_gap, @newest_for(date))
}

// The newest day whose rates may be used on `day`.
pub fn Terms.newest_for(self, day: DayNumber) -> DayNumber {
  claim result == if @rates_until is some(last) and day > last { last } else { day }

  min(day, @rates_until else day)
}

// Money to be valued in the home currency, at the rates of its receipt's day.
pub data Amount { day: DayNumber, money: Money }
