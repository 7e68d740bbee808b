// Reads the rates in a provider's reply.
import error
import json { Json }
import time { DayNumber }
import ./conversion { Rate }
import ./history { Published, Sheet, has_rates, rate_in }
import ./money { Currency }
import ./plan { Span }

pub type Table = Map<time.Date, Day>

// Some servers write an empty object as `[]`.
pub type Day = named(NamedRates) | empty(EmptyList)
pub Day is Json { tag = :untagged }
pub type EmptyList = List<json.RawJson> where it.is_empty(), "must be an object or []"

// They stay as they were written, since a float would round them.
pub type NamedRates = Map<Text, json.RawJson>

// The rates of a currency are named by its code, after `prefix`.
pub data Reply { rates: Table, prefix: Text = "" }

fn Reply.named_on(self, day: DayNumber) -> read NamedRates? {
  some(:named(named)) = @rates.get(time.Date.from_day_number(day)) else return none
  named
}

// The currency that a reply's name stands for, if any.
fn Reply.currency_named(self, name: Str) -> Currency? {
  Currency.read(try name.strip_prefix(@prefix))
}

// Whether the reply gives this rate.
spec fn Reply.lists(self, day: DayNumber, counter: Currency, rate: Rate) -> Bool {
  @named_on(day) is some(named) and any name, written in named {
    @currency_named(name) == some(counter) and Rate.read(written.text()) == some(rate)
  }
}

// Whether the reply has two rates for one of these currencies, or something that's neither a rate
// nor a null.
spec fn Reply.is_garbled_on(self, day: DayNumber, wanted: Set<Currency>) -> Bool {
  @named_on(day) is some(named) and any name, written in named {
    @currency_named(name) is some(counter)
      and wanted.has(counter)
      and if Rate.read(written.text()) is none {
        written.text() != "null"
      } else {
        any other, text in named {
          other != name
            and @currency_named(other) == some(counter)
            and Rate.read(text.text()) is not none
        }
      }
  }
}

// Whether the reply gives all that's published for the days of `span`, and nothing else for them.
pub spec fn Reply.is_true(self, span: Span, published: Published) -> Bool {
  every day: DayNumber {
    every counter: Currency {
      every rate: Rate {
        if span.has(day) {
          @lists(day, counter, rate) == (rate_in(published, day, counter) == some(rate))
        }
      }
    }
  }
}

// Whether `sheets` has just the published rates for these days and currencies.
pub spec fn is_excerpt(
  sheets: Map<DayNumber, Sheet>,
  published: Published,
  span: Span,
  wanted: Set<Currency>,
) -> Bool {
  (every day, _ in sheets { span.has(day) }) and every day: DayNumber {
    every counter: Currency {
      is_wanted = span.has(day) and wanted.has(counter)
      rate_in(sheets, day, counter)
        == if is_wanted { rate_in(published, day, counter) } else { none }
    }
  }
}

// A reply may have other days too, as Frankfurter adds the last working day before a span that
// starts on a holiday.
pub fn read_sheets(reply: Reply, span: Span, wanted: Set<Currency>) -> Map<DayNumber, Sheet> {
  claim every published: Published {
    if succeeds and reply.is_true(span, published) { is_excerpt(result, published, span, wanted) }
  }

  claim fails == any day in span.first..span.last + 1 { reply.is_garbled_on(day, wanted) }

  var sheets = Map<DayNumber, Sheet>()
  for day in span.first..span.last + 1 {
    invariant every done, _ in sheets { span.first <= done < day }
    invariant every done in span.first..day { not reply.is_garbled_on(done, wanted) }
    invariant every published: Published {
      if reply.is_true(span, published) {
        every done in span.first..day {
          every counter: Currency {
            rate_in(sheets, done, counter)
              == if wanted.has(counter) { rate_in(published, done, counter) } else { none }
          }
        }
      }
    }

    sheet = read_sheet(reply, day, wanted)
    if not sheet.is_empty() { sheets[day] = sheet }
  }

  sheets
}

fn read_sheet(reply: Reply, day: DayNumber, wanted: Set<Currency>) -> Sheet {
  claim fails == reply.is_garbled_on(day, wanted)
  claim if succeeds {
    every counter, rate in result { wanted.has(counter) and reply.lists(day, counter, rate) }
  }

  claim if succeeds {
    every counter in wanted {
      every rate: Rate { not reply.lists(day, counter, rate) or result.has(counter) }
    }
  }

  date = time.Date.from_day_number(day)
  var sheet: Sheet = Map()
  named = reply.named_on(day) else return sheet
  for name, written in named {
    invariant every done, text in named {
      if not _rest.has(done)
          and reply.currency_named(done) is some(counter)
          and wanted.has(counter) {
        Rate.read(text.text()) is none or sheet.has(counter)
      }
    }

    invariant every counter, rate in sheet {
      wanted.has(counter) and any done, text in named {
        not _rest.has(done)
          and reply.currency_named(done) == some(counter)
          and Rate.read(text.text()) == some(rate)
      }
    }

    invariant every done, text in named {
      if not _rest.has(done)
          and reply.currency_named(done) is some(counter)
          and wanted.has(counter) {
        if Rate.read(text.text()) is none {
          text.text() == "null"
        } else {
          every other, more in named {
            _rest.has(other)
              or other == done
              or reply.currency_named(other) != some(counter)
              or Rate.read(more.text()) is none
          }
        }
      }
    }

    counter = reply.currency_named(name) else continue
    if not wanted.has(counter) { continue }
    if Rate.read(written.text()) is some(rate) {
      // JSON's reader refuses a repeated name, but not GBP beside gbp.
      if sheet.has(counter) {
        fail error.other("it has two rates for {counter.code} on {date}")
      }

      sheet[counter] = rate
    } else if written.text() != "null" {
      fail error.other("its rate for {counter.code} on {date} isn't a usable number")
    }
  }

  sheet
}

// Whether these are just the days of `span` for which nothing is published.
pub spec fn are_blank_days(days: [DayNumber], published: Published, span: Span) -> Bool {
  every day: DayNumber {
    days.has(day) == (span.has(day) and not has_rates(published, day))
  }
}

pub fn Reply.blank_days(self, span: Span) -> List<DayNumber> {
  claim every published: Published {
    if @is_true(span, published) { are_blank_days(result, published, span) }
  }

  var days = List<DayNumber>()
  for day in span.first..span.last + 1 {
    invariant every published: Published {
      if @is_true(span, published) {
        every done: DayNumber {
          days.has(done) == (span.first <= done < day and not has_rates(published, done))
        }
      }
    }

    if not @has_rates_on(day) { days.push(day) }
  }

  days
}

// Whether the day has a rate for any currency, wanted or not.
fn Reply.has_rates_on(self, day: DayNumber) -> Bool {
  claim result == any counter: Currency {
    any rate: Rate { @lists(day, counter, rate) }
  }

  named = @named_on(day) else return false
  named.any(
    (name, written) => @currency_named(name) is not none and Rate.read(written.text()) is not none
  )
}
