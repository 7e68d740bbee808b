// What both providers' clients share: making the planned requests, and gathering their rates.
import error
import tasks
import time { DayNumber }
import web
import ./history { History, Provider, Published, Sheet, Unanswered, WhyUnanswered }
import ./lookup { was_asked_about }
import ./money { Currency }
import ./plan { Span }
import ./replies { Reply, are_blank_days, is_excerpt, read_sheets }
import ./terms { Amount, Terms }

// Asking for rates changes nothing, so a request that fails can simply be made again.
pub fn client(url: Url) -> web.Client {
  retry = web.Retry { max_attempts: 3, statuses: [429, 500, 502, 503, 504] }
  web.Client { site: web.site(url), timeout: 15s, retry }
}

const max_requests_at_once = 4

// The request wasn't sent, since the provider needs a key and there's none.
pub data NoKey {}

// Gets the rates that these amounts could use, by calling `ask` for at most `max_days` at a time.
// A request that fails is recorded in the result, and doesn't stop the others.
pub fn history_for(
  provider: Provider,
  max_days: Size,
  needing: [Amount],
  terms: Terms,
  today: DayNumber,
  ask: concurrent fn(Span) -> Reply fails error.Error | NoKey,
) -> History {
  claim result.is_from(provider, today)
  claim every amount in needing {
    amount.money.currency == terms.home or was_asked_about(result, amount, terms, today)
  }

  // The requests are those of the shortest plan, and there's just one call for each.
  spec planned = plan_for(provider, max_days, needing, terms, today)
  claim before request(span, _) { planned.has(span) }
  claim if succeeds { request.calls.size == planned.size }

  // No provider is asked about a day after the last one for rates.
  claim before request(span, _) {
    if terms.rates_until is some(last) { span.last <= last } else { true }
  }

  // If the provider tells the truth, nothing that was asked for is lost, changed or made up.
  claim every published: Published {
    if every request(span, _) returned reply { reply.is_true(span, published) } {
      result.is_part_of(published) and result.knows_what_is_missing(published, today)
    }
  }

  wanted = currencies_for(needing, terms)
  spans = plan_for(provider, max_days, needing, terms, today)
  attempts =
    tasks.map(spans, max_tasks: max_requests_at_once, span => attempt_for(span, wanted, ask))
  prove every i, span in spans { attempts[i].span == span }
  prove every published: Published {
    if every request(span, _) returned reply { reply.is_true(span, published) } {
      every attempt in attempts { attempt.is_part_of(published, wanted) }
    }
  }

  known = gather(provider, wanted, attempts, today)

  // Every planned request is on record, whether or not it was answered.
  prove every span in spans { records(known, span) }

  known
}

fn currencies_for(needing: [Amount], terms: Terms) -> Set<Currency> {
  claim result.has(terms.home) and every amount in needing { result.has(amount.money.currency) }

  var wanted = Set.of(needing.map(amount => amount.money.currency))
  wanted.add(terms.home)
  wanted
}

fn plan_for(
  provider: Provider,
  max_days: Size,
  needing: [Amount],
  terms: Terms,
  today: DayNumber,
) -> List<Span> {
  claim every amount in needing {
    newest = terms.newest_for(min(amount.day, today))
    every day in max(amount.day - terms.max_gap, provider.first_day)..newest + 1 {
      amount.money.currency == terms.home or any span in result { span.first <= day <= span.last }
    }
  }

  claim every span in result {
    provider.first_day <= span.first and span.last <= today and span.last - span.first < max_days
  }

  // Each request begins and ends on a day that a foreign amount could use, and no plan is shorter.
  spec dates =
    needing.filter(amount => amount.money.currency != terms.home).map(amount => amount.day)
  claim every span in result {
    plan.is_needed(span.first, dates, terms.max_gap)
      and plan.is_needed(span.last, dates, terms.max_gap)
  }

  claim every other: List<Span> {
    if plan.is_enough(
      other,
      dates,
      terms.max_gap,
      Span { first: provider.first_day, last: terms.newest_for(today) },
      max_days,
    ) {
      result.size <= other.size
    }
  }

  foreign = needing.filter(amount => amount.money.currency != terms.home)
  available = Span { first: provider.first_day, last: terms.newest_for(today) }
  plan.requests(foreign.map(amount => amount.day), terms.max_gap, available, max_days)
}

// A planned request, and what came of it.
data Attempt { span: Span, outcome: Outcome }

type Outcome =
  | answered(sheets: Map<DayNumber, Sheet>, blank_days: List<DayNumber>)
  | unanswered(WhyUnanswered)

spec fn Attempt.is_part_of(self, published: Published, wanted: Set<Currency>) -> Bool {
  :answered(sheets, blank_days) = @outcome else return true
  is_excerpt(sheets, published, @span, wanted) and are_blank_days(blank_days, published, @span)
}

fn attempt_for(
  span: Span,
  wanted: Set<Currency>,
  ask: concurrent fn(Span) -> Reply fails error.Error | NoKey,
) -> Attempt {
  claim result.span == span
  claim request.calls.size == 1
  claim if result.outcome is :answered(_, _) {
    any request(asked, _) returned reply {
      asked == span and every published: Published {
        if reply.is_true(span, published) { result.is_part_of(published, wanted) }
      }
    }
  }

  outcome = {
    reply = request(span, ask)
    Outcome.answered(read_sheets(reply, span, wanted), reply.blank_days(span))
  } catch e {
    Outcome.unanswered(match e {
      error.Error(failure) => :failed(failure.operator_message())
      NoKey(_) => :unsent
    })
  }

  Attempt { span, outcome }
}

// Every request is made here, since a claim can't name the calls of a parameter.
fn request(span: Span, ask: concurrent fn(Span) -> Reply fails error.Error | NoKey) -> Reply {
  ask(span)
}

// Puts the attempts together, whether they were answered or not.
fn gather(
  provider: Provider,
  wanted: Set<Currency>,
  take attempts: List<Attempt>,
  today: DayNumber,
) -> History {
  claim result.provider == provider and result.base == History.new(provider).base
  claim every span in result.answered {
    any attempt in old attempts { attempt.span == span }
  }

  claim every currency in wanted { result.kept.has(currency) }
  claim every attempt in old attempts { records(result, attempt.span) }
  claim every published: Published {
    if every attempt in old attempts { attempt.is_part_of(published, wanted) } {
      result.is_part_of(published) and result.knows_what_is_missing(published, today)
    }
  }

  var known = History.new(provider)
  known.kept = proof_only(wanted.keys())
  for at, attempt in take attempts {
    invariant every span in known.answered {
      any done in old attempts { done.span == span }
    }

    invariant every done in (old attempts)[..at] { records(known, done.span) }

    // True replies keep the history true, one at a time.
    invariant every published: Published {
      if every done in old attempts { done.is_part_of(published, wanted) } {
        known.is_part_of(published) and known.knows_what_is_missing(published, today)
      }
    }

    span = attempt.span
    match take attempt.outcome {
      :answered(sheets, blank_days) => add_reply(edit known, span, sheets, blank_days, today)
      :unanswered(reason) => known.unanswered.push(Unanswered { span, reason })
    }
  }

  known
}

fn add_reply(
  edit known: History,
  span: Span,
  sheets: Map<DayNumber, Sheet>,
  blank_days: [DayNumber],
  today: DayNumber,
) {
  claim every published: Published {
    every wanted: Set<Currency> {
      if known.kept == wanted.keys()
          and (old known).is_part_of(published)
          and is_excerpt(sheets, published, span, wanted) {
        known.is_part_of(published)
      }
    }
  }

  claim every published: Published {
    if (old known).knows_what_is_missing(published, today)
        and are_blank_days(blank_days, published, span) {
      known.knows_what_is_missing(published, today)
    }
  }

  known.add_sheets(sheets)
  known.missing += blank_days.filter(day => day < today - 1 and known.provider.is_due(day))
  known.answered = proof_only(known.answered + [span])
  prove every day: DayNumber {
    known.answered_on(day) == ((old known).answered_on(day) or span.has(day))
  }

  prove every day: DayNumber {
    known.missing.has(day)
      == ((old known).missing.has(day)
        or (blank_days.has(day) and day < today - 1 and known.provider.is_due(day)))
  }
}

spec fn records(known: History, span: Span) -> Bool {
  known.answered.has(span) or any other in known.unanswered { other.span == span }
}
