// The second provider, APILayer's Currency Data, which has more currencies but needs a key.
import error
import json { Json }
import settings
import time { DayNumber }
import web
import ./fetch
import ./history { History, Provider }
import ./plan { Span }
import ./replies
import ./terms { Amount, Terms }

// The longest span that the service allows.
const max_days = 365

// `api` is none if there's no key, which only matters if the first provider leaves a gap.
pub type CurrencyData { api: web.Client? }

pub fn configured() -> CurrencyData {
  url: Url = settings.url("CURRENCY_DATA_URL") else "https://api.apilayer.com/currency_data"
  if not settings.has("CURRENCY_DATA_KEY") { return CurrencyData { api: none } }
  auth = web.header_from_env("apikey", "CURRENCY_DATA_KEY", url)
  CurrencyData { api: web.Client { ..fetch.client(url), auth } }
}

pub fn CurrencyData.history_for(
  self,
  needing: [Amount],
  terms: Terms,
  today: DayNumber,
) -> History {
  fetch.history_for(:currency_data, max_days, needing, terms, today, span => @ask(span))
}

// The service sends a refusal with status 200 too.
data Timeframe is Json { success: Bool, quotes: replies.Table?, source: Text?, error: Refusal? }

// Its words are left unread, since they may quote the key in any form. The program can't look for
// it there, as its limits only let it send the key.
data Refusal { code: Int }

table meaning_of(code: Int) -> LogLine? {
  101  => "the key isn't valid"
  102  => "the account isn't active"
  104  => "the account is over its quota"
  105  => "the account's plan doesn't cover this request"
  else => none
}

fn Refusal.message(self) -> LogLine {
  meaning = meaning_of(@code) else return "it refused with code {@code}"
  "it refused with code {@code}: {meaning}"
}

fn CurrencyData.ask(self, span: Span) -> replies.Reply {
  api = @api else fail fetch.NoKey {}
  first = time.Date.from_day_number(span.first)
  last = time.Date.from_day_number(span.last)
  base = Provider.currency_data.base_code
  reply = api.get_json<Timeframe>("/timeframe?start_date={first}&end_date={last}&source={base}")

  if reply.error is some(refusal) { fail error.other(refusal.message()) }
  if not reply.success { fail error.other("it refused, and gave no reason") }
  if reply.source != base { fail error.other("its rates are for another base currency") }
  rates = reply.quotes else fail error.other("its reply has no quotes")

  // A rate is named by both currencies, as in USDGBP.
  replies.Reply { rates, prefix: base }
}
