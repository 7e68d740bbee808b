// Gathers the receipts' dates into as few range requests as possible.
import time { DayNumber }

// Both ends are included.
pub data Span { first: DayNumber, last: DayNumber }

pub fn Span.has(self, day: Int) -> Bool { @first <= day <= @last }

pub fn Span.overlaps(self, first: Int, last: Int) -> Bool { max(first, @first) <= min(last, @last) }

pub Span is Shown {
  fn text(self) -> Text {
    "{time.Date.from_day_number(@first)} to {time.Date.from_day_number(@last)}"
  }
}

// Whether a receipt on one of `dates` could use a rate from `day`.
pub spec fn is_needed(day: Int, dates: [DayNumber], max_gap: Int) -> Bool {
  any date in dates { date - max_gap <= day <= date }
}

// Whether these requests are allowed, and cover every day that a receipt could use.
pub spec fn is_enough(
  spans: [Span],
  dates: [DayNumber],
  max_gap: Int,
  available: Span,
  max_days: Int,
) -> Bool {
  (every span in spans { span.last - span.first < max_days })
    and every day in available.first..=available.last {
      if is_needed(day, dates, max_gap) {
        any span in spans { span.first <= day <= span.last }
      }
    }
}

// Returns the spans to ask a provider for. It has rates for the days in `available`, and gives at
// most `max_days` of them in one request.
pub fn requests(dates: [DayNumber], max_gap: Size, available: Span, max_days: Size) -> List<Span> {
  require max_days >= 1

  claim is_enough(result, dates, max_gap, available, max_days)
  claim every span in result { available.first <= span.first <= span.last <= available.last }
  claim every span in result {
    is_needed(span.first, dates, max_gap) and is_needed(span.last, dates, max_gap)
  }

  claim every i in 1..result.size { result[i].first - result[i - 1].first >= max_days }

  // No plan is shorter.
  claim every other: List<Span> {
    if is_enough(other, dates, max_gap, available, max_days) { result.size <= other.size }
  } by {
    far_apart_days_take_a_request_each(result, other, max_days)
  }

  distinct = Set.of(dates).keys()
  var spans = List<Span>()
  for day in available.first..available.last + 1 {
    if not distinct.any(date => date - max_gap <= day <= date) { continue }
    if spans.last() is some(latest) and day - latest.first < max_days {
      spans[spans.size - 1].last = day
    } else {
      spans.push(Span { first: day, last: day })
    }
  }

  spans
}

// Each of `spans` starts on a day that's too far from the others for any request to cover two.
proof fn far_apart_days_take_a_request_each(spans: [Span], other: [Span], max_days: Int) {
  require max_days >= 1
  require every i in 1..spans.size { spans[i].first - spans[i - 1].first >= max_days }
  require every span in other { span.last - span.first < max_days }
  require every span in spans {
    any request in other { request.first <= span.first <= request.last }
  }

  claim spans.size <= other.size

  latest = spans.last() else return
  at = other.find_where(request => request.first <= latest.first <= request.last) else return
  far_apart_days_take_a_request_each(spans[..spans.size - 1], other.without(at), max_days)
}
