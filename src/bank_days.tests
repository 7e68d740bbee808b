import ./fixtures { day }

test "Easter falls on its known dates, including the earliest, the latest and the exceptions" {
  sunday = day(
    each(
      "1999-04-04",
      "2000-04-23",
      "2008-03-23",
      "2011-04-24",
      "2024-03-31",
      "2025-04-20",
      "2038-04-25",
      "2049-04-18",
      "2076-04-19",
      "2100-03-28",
      "2285-03-22",
    )
  )
  expect easter_sunday(time.Date.from_day_number(sunday).year) == sunday
}

fn closed_weekdays(year: Int) -> Text {
  first = time.Date.from_day_number(day("{year}-01-01"))
  last = time.Date.from_day_number(day("{year}-12-31"))
  first.through(last)
    .filter(date => date.weekday() <= 5 and not is_open(date.day_number()))
    .map(date => "{date.month}/{date.day}")
    .join(" ")
}

test "the bank is open on every weekday but its holidays, which don't move off a weekend" {
  expect closed_weekdays(1999) == "1/1 4/2 4/5 12/31"
  expect closed_weekdays(2001) == "1/1 4/13 4/16 5/1 12/25 12/26 12/31"
  expect closed_weekdays(2002) == "1/1 3/29 4/1 5/1 12/25 12/26"
  expect closed_weekdays(2022) == "4/15 4/18 12/26"
  expect closed_weekdays(2026) == "1/1 4/3 4/6 5/1 12/25"
}

test "the bank is closed on every weekend" {
  for saturday in day("1999-01-02")..day("2100-01-01") by 7 {
    expect not is_open(saturday) and not is_open(saturday + 1)
  }
}
