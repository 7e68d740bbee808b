// The days on which the European Central Bank publishes its rates.
import time { DayNumber }

pub fn is_open(day: DayNumber) -> Bool {
  date = time.Date.from_day_number(day)
  is_good_friday_or_easter_monday = day - easter_sunday(date.year) is -2 | 1
  date.weekday() <= 5
    and not is_good_friday_or_easter_monday
    and not is_fixed_holiday(date.year, date.month, date.day)
}

table is_fixed_holiday(year: Int, month: Int, day: Int) -> Bool {
  _            | 1  | 1        => true
  _            | 5  | 1        => true
  _            | 12 | 25 or 26 => true
  1999 or 2001 | 12 | 31       => true
  _            | _  | _        => false
}

// Returns the day number of the Western Easter, by Lichtenberg's formula.
fn easter_sunday(year: time.Year) -> Int {
  century = year / 100
  moon_shift = 15 + (3 * century + 3) / 4 - (8 * century + 13) / 25
  lunar_year = year % 19
  moon = (19 * lunar_year + moon_shift) % 30
  equinox = time.Date { year, month: 3, day: 21 }
  to_full_moon = moon - (moon + lunar_year / 11) / 29

  // It's the first Sunday after that full moon.
  equinox.day_number() + to_full_moon + 7 - (equinox.weekday() + to_full_moon) % 7
}
