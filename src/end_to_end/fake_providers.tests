// Fakes of both providers, for the tests that run the whole command. They publish rates as the
// simulated days pass, until a test sets a reply of its own.
import json
import time
import server/scenarios { Behavior, FakeResponse, PeerRequest, Peers, set_peer_behavior }
import /src/history { Provider }

pub const good_key = "placeholder-key"

// `asked` has a line for each request that was answered with the usual rates.
pub shared type Providers { pub asked: List<Text> = [] }

pub Providers is Peers {
  fn respond(edit self, request: PeerRequest) -> FakeResponse {
    match (request.peer, request.route) {
      ("frankfurter", ["GET", span]) => {
        expect not request.header_text.contains(good_key)
        (first, some(last)) = span.cut_text("..") else return FakeResponse { status: 404 }
        @asked.push("frankfurter {span}")
        FakeResponse { body: frankfurter_reply(date_of(first), date_of(last), request.at) }
      }
      ("currency-data", ["GET", "timeframe"]) => {
        if request.header("apikey") != good_key { return FakeResponse { status: 401 } }
        first = date_of(request.query["start_date"])
        last = date_of(request.query["end_date"])
        @asked.push("currency-data {first}..{last}")
        FakeResponse { body: currency_data_reply(first, last, request.at) }
      }
      else => FakeResponse { status: 404 }
    }
  }
}

pub fn date_of(text: Str) -> time.Date { time.Date.parse(text) else panic("that's a date") }

// On each weekday, from 15:00, a euro buys 0.8 GBP, and 100 JPY plus the day of the month.
fn frankfurter_reply(first: time.Date, last: time.Date, now: Moment) -> Text {
  expect time.days_between(first, last) < 90 and last <= time.date(now)

  // As the real service does, this starts on Friday if it's asked to start on a weekend.
  start = first.plus_days(min(5 - first.weekday(), 0)) else panic("that's a date")
  dates = working_days(:frankfurter, start, last).filter(date => date.start_of_day() + 15h <= now)
  reply_with(:frankfurter, dates.map(date => "{date} GBP 0.8 JPY {100 + date.day}"), amount: "1.0")
}

// On every day, a dollar buys 0.75 GBP, 0.9 EUR, 150 JPY, and 25,000 VND plus the day of the month.
fn currency_data_reply(first: time.Date, last: time.Date, now: Moment) -> Text {
  expect time.days_between(first, last) < 365 and last <= time.date(now)

  dates = first.through(last)
  rates = dates.map(date => "{date} GBP 0.75 EUR 0.9 JPY 150 VND {25_000 + date.day}")
  reply_with(:currency_data, rates)
}

fn working_days(provider: Provider, first: time.Date, last: time.Date) -> List<time.Date> {
  first.through(last).filter(date => provider == :currency_data or date.weekday() <= 5)
}

// ## Setting a reply

// From now on, the provider sends just these rates, whichever days it's asked about. Each line adds
// to those before it, or replaces what they gave, and has one of these forms:
//
//     2026-12-03 GBP 0.8 JPY null      Each code is followed by the JSON that's sent for it.
//     2026-11-30..2026-12-03 GBP 0.8   A range stands for the provider's working days in it.
//     2026-12-03 []                    This list or object is sent as the whole day.
//     2026-12-03 none                  The day is left out.
pub fn set_rates(provider: Provider, lines: [Text]) {
  set_reply(provider, reply_with(provider, lines))
}

// This is for a reply that has something else wrong with it than its rates.
pub fn set_reply(provider: Provider, body: Str, status: Int = 200) {
  peer = provider.name.replace("_", "-")
  set_peer_behavior(peer, Behavior { response: :status(status), body })
}

// A range of days for `set_rates`, and the last of them.
pub const autumn = "2026-10-01..{thursday}"
pub const thursday = "2026-12-10"

// A line for `set_rates`, with the same rates all autumn.
pub table steady(provider: Provider) -> Text {
  :frankfurter   => "{autumn} JPY 160 USD 1.25 GBP 0.8"
  :currency_data => "{autumn} VND 25000 LAK 21000 GBP 0.64"
}

// How a claim shows those rates for 2026-12-03, a week before that.
pub const yen_rates = "Frankfurter 2026-12-03: 1 EUR = 160 JPY, 1 EUR = 0.8 GBP (via EUR)"
pub const dollar_rates = "Frankfurter 2026-12-03: 1 EUR = 1.25 USD, 1 EUR = 0.8 GBP (via EUR)"
pub const dong_rates = "Currency Data 2026-12-03: 1 USD = 25000 VND, 1 USD = 0.64 GBP (via USD)"

// ## The providers' JSON

// `lines` are as for `set_rates`. `amount` is the JSON for Frankfurter's field of that name.
pub fn reply_with(provider: Provider, lines: [Text], amount: Str? = none) -> Text {
  var reply: Members = Map()
  if amount is some(sent) { reply["amount"] = sent }
  match provider {
    :frankfurter => {
      reply["base"] = `"EUR"`
      reply["rates"] = days_in(provider, lines, prefix: "")
    }
    :currency_data => {
      reply["success"] = "true"
      reply["source"] = `"USD"`
      reply["quotes"] = days_in(provider, lines, prefix: "USD")
    }
  }

  object(reply)
}

fn days_in(provider: Provider, lines: [Text], prefix: Str) -> Text {
  var days: Members = Map(), rates = Map<time.Date, Members>()
  for line in lines {
    (dates, some(sent)) = line.cut(' ') else panic("a line has more than its dates")
    for date in dates_in(provider, dates) {
      if sent == "none" {
        _ = days.swap_remove("{date}")
      } else if sent.starts_with("[") or sent.starts_with("\{") {
        days["{date}"] = sent
      } else {
        edit named = rates.get_or_insert(date, Map())
        for pair in sent.words().list().chunks(2) { named["{prefix}{pair[0]}"] = pair[1] }
        days["{date}"] = object(named)
      }
    }
  }

  object(days)
}

fn dates_in(provider: Provider, dates: Str) -> List<time.Date> {
  (first, some(last)) = dates.cut_text("..") else return [date_of(dates)]
  working_days(provider, date_of(first), date_of(last))
}

// Each value is JSON already, and is sent as it's written. `json.encode` would turn `[ ]` into
// `[]`.
type Members = Map<Text, Text>

fn object(members: Members) -> Text {
  "\{{members.map((name, value) => "{json.quote(name)}:{value}").join(",")}\}"
}

test "each line of rates changes what the lines before it gave" {
  lines: [Text] = [
    "2026-12-03..2026-12-08 GBP 0.8",
    "2026-12-03 GBP null JPY 1e2",
    "2026-12-04 [ ]",
    "2026-12-08 none",
  ]
  expect reply_with(:frankfurter, lines)
    == `{"base":"EUR","rates":{"2026-12-03":{"GBP":null,"JPY":1e2},"2026-12-04":[ ],"2026-12-07":{"GBP":0.8}}}`
  expect reply_with(:currency_data, ["2026-12-05..2026-12-05 GBP 0.6"])
    == `{"success":true,"source":"USD","quotes":{"2026-12-05":{"USDGBP":0.6}}}`
}
