// The rates that one provider gave, and the search among them for a receipt's.
import time { DayNumber }
import ./conversion { Quote, Rate, Route }
import ./money { Currency, currency }
import ./plan { Span }

// A provider quotes everything against its base currency. Both began in January 1999.
pub table Provider | title: Str      | base_code: Str | first_day: DayNumber {
  frankfurter      | "Frankfurter"   | "EUR"          | 10_595
  currency_data    | "Currency Data" | "USD"          | 10_592
}

// One day's rates: how much of each currency one unit of the base buys.
pub type Sheet = Map<Currency, Rate>

// A request that failed, so that nothing is known of its days.
pub data Unanswered { span: Span, reason: Text }

pub data History {
  provider: Provider,
  base: Currency,
  sheets: Map<DayNumber, Sheet>,
  unanswered: List<Unanswered> = [],
}

pub fn History.new(provider: Provider) -> History {
  History { provider, base: currency(provider.base_code), sheets: Map() }
}

// Where a converted amount came from.
pub data Source { provider: Provider, day: DayNumber, route: Route }

// Whether the provider gave this quote for this day.
spec fn History.gave(self, quote: Quote, day: DayNumber) -> Bool {
  quote.base == @base
    and @sheets.get(day) is some(sheet)
    and sheet.get(quote.counter) == some(quote.rate)
}

// Whether the source names this provider, all of its quotes are this provider's for the day that it
// names, and they lead from `spent` to `home`.
pub spec fn History.backs(self, source: Source, spent: Currency, home: Currency) -> Bool {
  source.provider == @provider and match source.route {
    :direct(quote) => @gave(quote, source.day) and quote.base == spent and quote.counter == home
    :inverse(quote) => @gave(quote, source.day) and quote.counter == spent and quote.base == home
    :indirect(first, second) => @gave(first, source.day)
      and first.counter == spent
      and @gave(second, source.day)
      and second.counter == home
  }
}

// Whether this day's rates are enough to convert between two different currencies.
pub spec fn History.links(self, day: DayNumber, spent: Currency, home: Currency) -> Bool {
  day >= @provider.first_day
    and @sheets.get(day) is some(sheet)
    and (spent == @base or sheet.has(spent))
    and (home == @base or sheet.has(home))
}

// Returns the newest rates that a receipt dated `date` may use.
pub fn History.find(
  self,
  spent: Currency,
  home: Currency,
  date: DayNumber,
  max_gap: Size,
) -> Source? {
  require spent != home

  claim if result is some(source) { date - max_gap <= source.day <= date }
  claim if result is some(source) { @backs(source, spent, home) }

  // No usable day is missed, and none is newer than the one that's chosen.
  claim every day: DayNumber {
    if date - max_gap <= day <= date and @links(day, spent, home) {
      result is some(source) and source.day >= day
    }
  }

  for day in reverse max(date - max_gap, @provider.first_day)..date + 1 {
    sheet = @sheets.get(day) else continue
    if route_in(sheet, @base, spent, home) is some(route) {
      return Source { provider: @provider, day, route }
    }
  }

  none
}

// This sees just one sheet, so it can't mix days or providers.
fn route_in(sheet: Sheet, base: Currency, spent: Currency, home: Currency) -> Route? {
  if spent == base { return :direct(try quote_in(sheet, base, home)) }
  if home == base { return :inverse(try quote_in(sheet, base, spent)) }
  :indirect(try quote_in(sheet, base, spent), try quote_in(sheet, base, home))
}

fn quote_in(sheet: Sheet, base: Currency, counter: Currency) -> Quote? {
  Quote { base, counter, rate: try sheet.get(counter) }
}
