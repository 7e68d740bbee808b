// Helpers that several modules' tests share.
import time
import ./conversion { Rate }
import ./history { History, Provider }
import ./money { Money, currency }
import ./receipts { Receipt }

pub fn day(date: Str) -> time.DayNumber {
  (time.Date.parse(date) else panic("that's a date")).day_number()
}

// Each rate is written like "2026-12-04 JPY 163.2".
pub fn history_of(provider: Provider, rates: [Str]) -> History {
  var known = History.new(provider)
  for line in rates {
    words = line.words().list()
    edit on_day = known.usable.get_or_insert(day(words[0]), Map())
    on_day[currency(words[1])] = Rate.read(words[2]) else panic("that's a rate")
  }

  known
}

// Each receipt is written like "2026-12-05 18500 JPY", and may go on with a charge, as in
// "98.71 GBP". They're numbered as if below a header.
pub fn receipts_of(lines: [Str]) -> List<Receipt> {
  List.filled_by(lines.size, i => {
    words = lines[i].words().list()
    spent = money_of(words[1], words[2])
    charged: Money? = if words.size > 3 { money_of(words[3], words[4]) } else { none }
    Receipt { line: i + 2, day: day(words[0]), spent, charged, description: "" }
  })
}

fn money_of(amount: Str, code: Str) -> Money {
  Money.read(amount, currency(code)) else panic("that's an amount")
}
