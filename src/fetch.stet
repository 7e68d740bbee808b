// What both providers' clients share: making the planned requests, and reading their rates.
import error
import json
import tasks
import time { DayNumber }
import web
import ./conversion { Rate }
import ./history { History, Provider, Sheet, Unanswered }
import ./money { Currency }
import ./plan { Span }
import ./receipts { Receipt }
import ./statement { Terms, was_asked_about }

// Asking for rates changes nothing, so a request that fails can simply be made again.
pub fn client(url: Url) -> web.Client {
  retry = web.Retry { max_attempts: 3, statuses: [429, 500, 502, 503, 504] }
  web.Client { site: web.site(url), timeout: 15s, retry }
}

// Each date's rates by name. They stay as they were written, since a float would round them.
pub type Table = Map<time.Date, Map<Text, json.RawJson>>

// The rates of a currency are named by its code, after `prefix`.
pub data Reply { rates: Table, prefix: Text = "" }

const max_requests_at_once = 4

// Gets the rates that these receipts could use, by calling `ask` for at most `max_days` at a time.
// A request that fails is recorded in the result, and doesn't stop the others.
pub fn history_for(
  provider: Provider,
  max_days: Size,
  needing: [Receipt],
  terms: Terms,
  today: DayNumber,
  ask: concurrent fn(Span) -> Reply fails error.Error,
) -> History {
  claim result.provider == provider
  claim every receipt in needing {
    receipt.spent.currency == terms.home or was_asked_about(result, receipt, terms, today)
  }

  foreign = needing.filter(receipt => receipt.spent.currency != terms.home)
  var wanted = Set.of(foreign.map(receipt => receipt.spent.currency))
  wanted.add(terms.home)

  available = Span { first: provider.first_day, last: today }
  spans = plan.requests(foreign.map(receipt => receipt.day), terms.max_gap, available, max_days)
  answers = tasks.map(spans, max_tasks: max_requests_at_once, span => answer_for(span, wanted, ask))
  prove every i, span in spans { answers[i].span == span }
  gather(provider, wanted, answers)
}

data Answer { span: Span, outcome: Outcome }
type Outcome = sheets(Map<DayNumber, Sheet>) | failed(Text)

fn answer_for(
  span: Span,
  wanted: Set<Currency>,
  ask: concurrent fn(Span) -> Reply fails error.Error,
) -> Answer {
  claim result.span == span

  outcome = Outcome.sheets(read_sheets(ask(span), span, wanted)) catch e {
    Outcome.failed(e.operator_message())
  }

  Answer { span, outcome }
}

fn gather(provider: Provider, wanted: Set<Currency>, take answers: List<Answer>) -> History {
  claim result.provider == provider
  claim every currency in wanted { result.kept.has(currency) }
  claim every answer in old answers { records(result, answer.span) }

  var known = History.new(provider)
  known.kept = proof_only(wanted.keys())
  for at, answer in take answers {
    invariant known.provider == provider and known.kept == wanted.keys()
    invariant every done in (old answers)[..at] { records(known, done.span) }

    span = answer.span
    match take answer.outcome {
      :sheets(sheets) => {
        for day, sheet in sheets { known.sheets[day] = sheet }
        known.answered = proof_only(known.answered + [span])
      }
      :failed(reason) => known.unanswered.push(Unanswered { span, reason })
    }
  }

  known
}

spec fn records(known: History, span: Span) -> Bool {
  known.answered.has(span) or any request in known.unanswered { request.span == span }
}

fn read_sheets(reply: Reply, span: Span, wanted: Set<Currency>) -> Map<DayNumber, Sheet> {
  var sheets = Map<DayNumber, Sheet>()
  for date, rates in reply.rates {
    // Frankfurter adds the last working day before a span that starts on a holiday.
    if not span.has(date.day_number()) { continue }

    var sheet: Sheet = Map()
    for name, written in rates {
      code = name.strip_prefix(reply.prefix) else continue
      counter = Currency.read(code) else continue
      if not wanted.has(counter) or written.text() == "null" { continue }
      sheet[counter] = Rate.read(written.text())
        else fail error.other("its rate for {counter.code} on {date} isn't a usable number")
    }

    sheets[date.day_number()] = sheet
  }

  sheets
}
