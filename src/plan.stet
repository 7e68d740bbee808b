// Gathers the receipts' dates into as few range requests as possible.
import time { DayNumber }

// Both ends are included.
pub data Span { first: DayNumber, last: DayNumber }

pub fn Span.has(self, day: Int) -> Bool { @first <= day <= @last }

pub Span is Shown {
  fn text(self) -> Text {
    "{time.Date.from_day_number(@first)} to {time.Date.from_day_number(@last)}"
  }
}

// Whether a receipt on one of `dates` could use a rate from `day`.
pub spec fn is_needed(day: Int, dates: [DayNumber], max_gap: Int) -> Bool {
  any date in dates { date - max_gap <= day <= date }
}

// Returns the spans to ask a provider for. It has rates for the days in `available`, and gives at
// most `max_days` of them in one request.
pub fn requests(dates: [DayNumber], max_gap: Size, available: Span, max_days: Size) -> List<Span> {
  require max_days >= 1

  // Every day that a receipt could use is asked for.
  claim every day in available.first..=available.last {
    if is_needed(day, dates, max_gap) {
      any span in result { span.first <= day <= span.last }
    }
  }

  claim every span in result {
    available.first <= span.first <= span.last <= available.last
      and span.last - span.first < max_days
  }

  // No plan is shorter. Each request starts on a needed day, and those days are so far apart that
  // no request could cover two of them.
  claim every span in result { is_needed(span.first, dates, max_gap) }
  claim every i in 1..result.size { result[i].first - result[i - 1].first >= max_days }

  distinct = Set.of(dates).keys()
  var spans = List<Span>()
  for day in available.first..available.last + 1 {
    if not distinct.any(date => date - max_gap <= day <= date) { continue }
    if spans.last() is some(latest) and day - latest.first < max_days {
      spans[spans.size - 1].last = day
    } else {
      spans.push(Span { first: day, last: day })
    }
  }

  spans
}
