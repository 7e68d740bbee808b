// Reads the rates in a provider's reply.
import error
import json { Json }
import time { DayNumber }
import ./conversion { Rate }
import ./history { Entry, Published, Sheet, entry_in, has_rates }
import ./money { Currency }
import ./plan { Span }

pub type Table = Map<time.Date, Day>

// Some servers write an empty object as `[]`.
pub type Day = named(NamedRates) | empty(EmptyList)
pub Day is Json { tag = :untagged }
pub type EmptyList = List<json.RawJson> where it.is_empty(), "must be an object or []"

// They stay as they were written, since a float would round them.
pub type NamedRates = Map<Text, json.RawJson>

// The rates of a currency are named by its code, after `prefix`.
pub data Reply { rates: Table, prefix: Text = "" }

fn Reply.named_on(self, day: DayNumber) -> read NamedRates? {
  some(:named(named)) = @rates.get(time.Date.from_day_number(day)) else return none
  named
}

// The currency that a reply's name stands for, if any.
fn Reply.currency_named(self, name: Str) -> Currency? {
  Currency.read(try name.strip_prefix(@prefix))
}

// Returns none for a null, which means that there's no quote.
fn read_entry(written: json.RawJson) -> Entry? {
  if Rate.read(written.text()) is some(rate) { return :usable(rate) }
  if written.text() == "null" { none } else { :unusable }
}

// Whether the reply gives this entry.
spec fn Reply.lists(self, day: DayNumber, counter: Currency, entry: Entry) -> Bool {
  @named_on(day) is some(named) and any name, written in named {
    @currency_named(name) == some(counter) and read_entry(written) == some(entry)
  }
}

// Whether the reply has two rates, usable or not, for one of these currencies.
spec fn Reply.repeats_a_rate_on(self, day: DayNumber, wanted: Set<Currency>) -> Bool {
  @named_on(day) is some(named) and any name, written in named {
    @currency_named(name) is some(counter)
      and wanted.has(counter)
      and read_entry(written) is not none
      and any other, text in named {
        other != name and @currency_named(other) == some(counter) and read_entry(text) is not none
      }
  }
}

// Whether the reply gives all that's published for the days of `span`, and nothing else for them.
pub spec fn Reply.is_true(self, span: Span, published: Published) -> Bool {
  every day: DayNumber {
    every counter: Currency {
      every entry: Entry {
        if span.has(day) {
          @lists(day, counter, entry) == (entry_in(published, day, counter) == some(entry))
        }
      }
    }
  }
}

// Whether `sheets` has just the published rates for these days and currencies.
pub spec fn is_excerpt(
  sheets: Map<DayNumber, Sheet>,
  published: Published,
  span: Span,
  wanted: Set<Currency>,
) -> Bool {
  (every day, _ in sheets { span.has(day) }) and every day: DayNumber {
    every counter: Currency {
      is_wanted = span.has(day) and wanted.has(counter)
      entry_in(sheets, day, counter)
        == if is_wanted { entry_in(published, day, counter) } else { none }
    }
  }
}

// A reply may have other days too, as Frankfurter adds the last working day before a span that
// starts on a holiday.
pub fn read_sheets(reply: Reply, span: Span, wanted: Set<Currency>) -> Map<DayNumber, Sheet> {
  claim every published: Published {
    if succeeds and reply.is_true(span, published) { is_excerpt(result, published, span, wanted) }
  }

  claim fails == any day in span.first..span.last + 1 { reply.repeats_a_rate_on(day, wanted) }

  var sheets = Map<DayNumber, Sheet>()
  for day in span.first..span.last + 1 {
    invariant every done, _ in sheets { span.first <= done < day }
    invariant every done in span.first..day { not reply.repeats_a_rate_on(done, wanted) }
    invariant every published: Published {
      if reply.is_true(span, published) {
        every done in span.first..day {
          every counter: Currency {
            entry_in(sheets, done, counter)
              == if wanted.has(counter) { entry_in(published, done, counter) } else { none }
          }
        }
      }
    }

    sheet = read_sheet(reply, day, wanted)
    if not sheet.is_empty() { sheets[day] = sheet }
  }

  sheets
}

fn read_sheet(reply: Reply, day: DayNumber, wanted: Set<Currency>) -> Sheet {
  claim fails == reply.repeats_a_rate_on(day, wanted)
  claim if succeeds {
    every counter, entry in result { wanted.has(counter) and reply.lists(day, counter, entry) }
  }

  claim if succeeds {
    every counter in wanted {
      every entry: Entry { not reply.lists(day, counter, entry) or result.has(counter) }
    }
  }

  date = time.Date.from_day_number(day)
  var sheet: Sheet = Map()
  named = reply.named_on(day) else return sheet
  for name, written in named {
    invariant every done, text in named {
      if not _rest.has(done)
          and reply.currency_named(done) is some(counter)
          and wanted.has(counter) {
        read_entry(text) is none or sheet.has(counter)
      }
    }

    invariant every counter, entry in sheet {
      wanted.has(counter) and any done, text in named {
        not _rest.has(done)
          and reply.currency_named(done) == some(counter)
          and read_entry(text) == some(entry)
      }
    }

    invariant every done, text in named {
      if not _rest.has(done)
          and reply.currency_named(done) is some(counter)
          and wanted.has(counter) {
        read_entry(text) is none or every other, more in named {
          _rest.has(other)
            or other == done
            or reply.currency_named(other) != some(counter)
            or read_entry(more) is none
        }
      }
    }

    counter = reply.currency_named(name) else continue
    if not wanted.has(counter) { continue }
    entry = read_entry(written) else continue

    // JSON's reader refuses a repeated name, but not GBP beside gbp.
    if sheet.has(counter) {
      fail error.other("it has two rates for {counter.code} on {date}")
    }

    sheet[counter] = entry
  }

  sheet
}

// Whether these are just the days of `span` for which no usable rate is published.
pub spec fn are_blank_days(days: [DayNumber], published: Published, span: Span) -> Bool {
  every day: DayNumber {
    days.has(day) == (span.has(day) and not has_rates(published, day))
  }
}

pub fn Reply.blank_days(self, span: Span) -> List<DayNumber> {
  claim every published: Published {
    if @is_true(span, published) { are_blank_days(result, published, span) }
  }

  var days = List<DayNumber>()
  for day in span.first..span.last + 1 {
    invariant every published: Published {
      if @is_true(span, published) {
        every done: DayNumber {
          days.has(done) == (span.first <= done < day and not has_rates(published, done))
        }
      }
    }

    if not @has_rates_on(day) { days.push(day) }
  }

  days
}

// Whether the day has a usable rate for any currency, wanted or not.
fn Reply.has_rates_on(self, day: DayNumber) -> Bool {
  claim result == any counter: Currency {
    any rate: Rate { @lists(day, counter, :usable(rate)) }
  }

  named = @named_on(day) else return false
  named.any(
    (name, written) => @currency_named(name) is not none and read_entry(written) is some(:usable(_))
  )
}
