// The first provider, which serves the European Central Bank's rates for each working day.
import error
import json { Json }
import settings
import time { DayNumber }
import web
import ./conversion { Rate }
import ./fetch
import ./history { History, Provider }
import ./plan { Span }
import ./replies
import ./terms { Amount, Terms }

// For a longer span, some versions of the service give weekly figures in place of daily ones.
const max_days = 90

pub type Frankfurter { api: web.Client }

pub fn configured() -> Frankfurter {
  url: Url = settings.url("FRANKFURTER_URL") else "https://api.frankfurter.dev/v1"
  Frankfurter { api: fetch.client(url) }
}

pub fn Frankfurter.history_for(self, needing: [Amount], terms: Terms, today: DayNumber) -> History {
  fetch.history_for(:frankfurter, max_days, needing, terms, today, span => @ask(span))
}

// The rates say what `amount` of `base` buys. The amount is 1 if it's left out.
data Series is Json { amount: json.RawJson?, base: Text, rates: replies.Table }

// This asks for the bank's own figures, since the service would round them for any other base. It
// names no currencies, so that one which the service doesn't know can't make the request fail.
fn Frankfurter.ask(self, span: Span) -> replies.Reply {
  first = time.Date.from_day_number(span.first)
  last = time.Date.from_day_number(span.last)
  series = @api.get_json<Series>("/{first}..{last}")
  if series.base != Provider.frankfurter.base_code {
    fail error.other("its rates are for another base currency")
  }

  if series.amount is some(amount) and Rate.read(amount.text()) != Rate { units: 1, places: 0 } {
    fail error.other("its rates aren't for 1 {Provider.frankfurter.base_code}")
  }

  replies.Reply { rates: series.rates }
}
