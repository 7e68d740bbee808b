// The rates that one provider gave, and the search among them for a receipt's.
//
// A day can go wrong in four ways, each of which is called a fault:
// - Its request *failed*.
// - Its request is *unsent*, since the provider needs a key and there's none.
// - The day is *missing*: it's due and before yesterday, and the reply has no usable rate for it.
// - One of its rates is *unusable*, which only matters to the conversions that need that currency.
//
// A request that failed or is unsent is *unanswered*. The *provider failed* on a day that has any
// fault but an unsent request.
import time { DayNumber }
import ./bank_days
import ./conversion { Quote, Rate, Route }
import ./money { Currency, currency }
import ./plan { Span }

// A provider quotes everything against its base currency, and both began in January 1999. A live
// provider's rate for a day keeps moving until that day ends, while the other's is published once.
pub table Provider | title: Str      | base_code: Str | first_day: DayNumber | is_live: Bool {
  frankfurter      | "Frankfurter"   | "EUR"          | 10_595               | false
  currency_data    | "Currency Data" | "USD"          | 10_592               | true
}

// Whether the provider is meant to publish rates for this day.
pub fn Provider.is_due(self, day: DayNumber) -> Bool {
  day >= @first_day and match self {
    :frankfurter => bank_days.is_open(day)
    :currency_data => true
  }
}

// What a provider sends for one day: how much of each currency one unit of the base buys.
pub type Sheet = Map<Currency, Entry>

// What was sent as a rate is unusable if it isn't a positive number that a Rate can hold.
pub type Entry = usable(Rate) | unusable

// Nothing is known of this request's days.
pub data Unanswered { span: Span, reason: WhyUnanswered }
pub type WhyUnanswered = failed(Text) | unsent

pub data History {
  provider: Provider,
  base: Currency,

  // Each rate that was kept is in just one of these. The unusable ones are listed by currency, so
  // that a conversion can rule them out without visiting each of its allowed days.
  usable: Map<DayNumber, Rates> = Map(),
  unusable: Map<Currency, List<DayNumber>> = Map(),

  unanswered: List<Unanswered> = [],
  missing: List<DayNumber> = [],

  // The requests that were answered, and the currencies whose rates were kept from them. Outside
  // these, a rate that isn't here may well exist.
  answered: ProofOnly<List<Span>> = proof_only([]),
  kept: ProofOnly<List<Currency>> = proof_only([]),
}

// One day's usable rates.
pub type Rates = Map<Currency, Rate>

pub fn History.new(provider: Provider) -> History {
  History { provider, base: currency(provider.base_code) }
}

pub spec fn History.rate_on(self, day: DayNumber, counter: Currency) -> Rate? {
  (try @usable.get(day)).get(counter)
}

pub spec fn History.lists_as_unusable(self, day: Int, counter: Currency) -> Bool {
  @unusable.get(counter) is some(days) and any each in days { each == day }
}

pub fn History.add_sheets(edit self, sheets: Map<DayNumber, Sheet>) {
  claim every day: DayNumber {
    every counter: Currency {
      @has_added(entry_in(sheets, day, counter), old self, day, counter)
    }
  }

  for day, sheet in sheets {
    invariant every done: DayNumber {
      every counter: Currency {
        entry = if _rest.has(done) { none } else { entry_in(sheets, done, counter) }
        @has_added(entry, old self, done, counter)
      }
    }

    @add_sheet(day, sheet)
  }
}

fn History.add_sheet(edit self, day: DayNumber, sheet: Sheet) {
  claim every other: DayNumber {
    every counter: Currency {
      @has_added(if other == day { sheet.get(counter) } else { none }, old self, other, counter)
    }
  }

  for counter, entry in sheet {
    invariant every other: DayNumber {
      every done: Currency {
        is_added = other == day and not _rest.has(done)
        @has_added(if is_added { sheet.get(done) } else { none }, old self, other, done)
      }
    }

    match entry {
      :usable(rate) => @usable.get_or_insert(day, Map())[counter] = rate
      :unusable => @unusable.get_or_insert(counter, []).push(day)
    }
  }
}

// Whether, for this day and currency, this is `before` with the entry added.
pub spec fn History.has_added(
  self,
  entry: Entry?,
  before: History,
  day: DayNumber,
  counter: Currency,
) -> Bool {
  @rate_on(day, counter) == (rate_in(entry) else before.rate_on(day, counter))
    and @lists_as_unusable(day, counter)
      == (entry == some(:unusable) or before.lists_as_unusable(day, counter))
}

pub spec fn rate_in(entry: Entry?) -> Rate? {
  if entry is some(:usable(rate)) { rate } else { none }
}

// All that a provider has published by some time, for every day and currency.
pub type Published = Map<DayNumber, Sheet>

pub spec fn entry_in(sheets: Map<DayNumber, Sheet>, day: DayNumber, counter: Currency) -> Entry? {
  (try sheets.get(day)).get(counter)
}

pub spec fn has_rates(published: Published, day: DayNumber) -> Bool {
  any counter: Currency { entry_in(published, day, counter) is some(:usable(_)) }
}

// Whether this has just the published rates for the answered days and the kept currencies.
pub spec fn History.is_part_of(self, published: Published) -> Bool {
  every day: DayNumber {
    every counter: Currency {
      is_kept = @answered_on(day) and @kept.has(counter)
      entry = if is_kept { entry_in(published, day, counter) } else { none }
      @rate_on(day, counter) == rate_in(entry)
        and @lists_as_unusable(day, counter) == (entry == some(:unusable))
    }
  }
}

// Whether the missing days are just the answered ones that are overdue, with no usable rate.
pub spec fn History.knows_what_is_missing(self, published: Published, today: DayNumber) -> Bool {
  every day: DayNumber {
    @missing.has(day)
      == (@answered_on(day)
        and day < today - 1
        and @provider.is_due(day)
        and not has_rates(published, day))
  }
}

// Where a converted amount came from.
pub data Source { provider: Provider, day: DayNumber, route: Route }

// Whether the provider gave this quote for this day.
spec fn History.gave(self, quote: Quote, day: DayNumber) -> Bool {
  quote.base == @base and @rate_on(day, quote.counter) == some(quote.rate)
}

// Whether the source names this provider, all of its quotes are this provider's for the day that it
// names, and they lead from `spent` to `home`.
pub spec fn History.backs(self, source: Source, spent: Currency, home: Currency) -> Bool {
  source.provider == @provider and match source.route {
    :direct(quote) => @gave(quote, source.day) and quote.base == spent and quote.counter == home
    :inverse(quote) => @gave(quote, source.day) and quote.counter == spent and quote.base == home
    :indirect(first, second) => @gave(first, source.day)
      and first.counter == spent
      and @gave(second, source.day)
      and second.counter == home
      and spent != @base
      and home != @base
  }
}

// Whether this day's rates are enough to convert between two different currencies.
pub spec fn History.links(self, day: DayNumber, spent: Currency, home: Currency) -> Bool {
  day >= @provider.first_day
    and @usable.get(day) is some(rates)
    and (spent == @base or rates.has(spent))
    and (home == @base or rates.has(home))
}

// Whether these are the provider's newest rates for the two currencies, up to `date`.
pub spec fn History.is_newest(
  self,
  source: Source,
  spent: Currency,
  home: Currency,
  date: DayNumber,
) -> Bool {
  @backs(source, spent, home) and @links(source.day, spent, home) and every day: DayNumber {
    if source.day < day <= date { not @links(day, spent, home) }
  }
}

// Returns the newest rates among the days from `oldest` to `newest`.
pub fn History.find(
  self,
  spent: Currency,
  home: Currency,
  oldest: Int,
  newest: DayNumber,
) -> Source? {
  require spent != home

  claim if result is some(source) { oldest <= source.day <= newest }
  claim if result is some(source) {
    @backs(source, spent, home) and @links(source.day, spent, home)
  }

  // No day that has the rates is overlooked, and none is newer than the one that's chosen.
  claim every day: DayNumber {
    if oldest <= day <= newest and @links(day, spent, home) {
      result is some(source) and source.day >= day
    }
  }

  for day in reverse max(oldest, @provider.first_day)..newest + 1 {
    rates = @usable.get(day) else continue
    if route_in(rates, @base, spent, home) is some(route) {
      return Source { provider: @provider, day, route }
    }
  }

  none
}

// This sees just one day's rates, so it can't mix days or providers.
fn route_in(rates: Rates, base: Currency, spent: Currency, home: Currency) -> Route? {
  if spent == base { return :direct(try quote_in(rates, base, home)) }
  if home == base { return :inverse(try quote_in(rates, base, spent)) }
  :indirect(try quote_in(rates, base, spent), try quote_in(rates, base, home))
}

fn quote_in(rates: Rates, base: Currency, counter: Currency) -> Quote? {
  Quote { base, counter, rate: try rates.get(counter) }
}

// Why a later run might find other rates.
pub type Doubt = too_recent | fault

// Whether a later run would get the same rates between these currencies for this day, or again get
// none. A day is only over once the next one has ended in UTC, since providers publish some hours
// late.
pub spec fn History.is_settled(
  self,
  day: Int,
  spent: Currency,
  home: Currency,
  today: DayNumber,
) -> Bool {
  day < today - 1
    and not @unanswered_on(day)
    and not @is_missing_on(day)
    and not @is_unusable_on(day, spent, home)
    and (day < @provider.first_day or @answered_on(day))
}

pub spec fn History.answered_on(self, day: Int) -> Bool {
  any span in @answered { span.first <= day <= span.last }
}

pub spec fn History.unanswered_on(self, day: Int) -> Bool {
  any request in @unanswered { request.span.first <= day <= request.span.last }
}

spec fn History.request_failed_on(self, day: Int) -> Bool {
  any request in @unanswered {
    request.reason is :failed(_) and request.span.first <= day <= request.span.last
  }
}

pub spec fn History.unsent_on(self, day: Int) -> Bool {
  any request in @unanswered {
    request.reason is :unsent and request.span.first <= day <= request.span.last
  }
}

pub spec fn History.is_missing_on(self, day: Int) -> Bool {
  any absent in @missing { absent == day }
}

// Whether a rate that the conversion would need from this day is unusable. It needs none for the
// base.
pub spec fn History.is_unusable_on(self, day: Int, spent: Currency, home: Currency) -> Bool {
  (spent != @base and @lists_as_unusable(day, spent))
    or (home != @base and @lists_as_unusable(day, home))
}

pub spec fn History.provider_failed_on(self, day: Int, spent: Currency, home: Currency) -> Bool {
  @request_failed_on(day) or @is_missing_on(day) or @is_unusable_on(day, spent, home)
}

// Whether any day at all has a fault, for a conversion between these currencies.
pub spec fn History.has_faults(self, spent: Currency, home: Currency) -> Bool {
  not @unanswered.is_empty()
    or not @missing.is_empty()
    or any day: Int { @is_unusable_on(day, spent, home) }
}

// Whether a request was planned for each day from `first` to `last` that could have rates by now.
pub spec fn History.was_asked(self, first: Int, last: Int, today: DayNumber) -> Bool {
  every day in first..last + 1 {
    if @provider.first_day <= day <= today { @answered_on(day) or @unanswered_on(day) }
  }
}

// Whether this is from that provider, in a run that was made on `today`.
pub spec fn History.is_from(self, provider: Provider, today: DayNumber) -> Bool {
  @provider == provider
    and @base == currency(provider.base_code)
    and every span in @answered { provider.first_day <= span.first and span.last <= today }
}

// Whether one of these days was in a request that failed, is missing, or has an unusable rate that
// the conversion needs.
pub fn History.provider_failed_during(
  self,
  spent: Currency,
  home: Currency,
  first: Int,
  last: Int,
) -> Bool {
  claim result == any day in first..last + 1 { @provider_failed_on(day, spent, home) }

  // This names such a day, for a request that overlaps these.
  prove every request in @unanswered {
    if request.reason is :failed(_) and request.span.overlaps(first, last) {
      @provider_failed_on(max(first, request.span.first), spent, home)
    }
  }

  @missing.any(day => first <= day <= last)
    or @unanswered.any(
      request => request.reason is :failed(_) and request.span.overlaps(first, last)
    )
    or @unusable_during(spent, first, last)
    or @unusable_during(home, first, last)
}

fn History.unusable_during(self, counter: Currency, first: Int, last: Int) -> Bool {
  claim result
    == any day in first..last + 1 { counter != @base and @lists_as_unusable(day, counter) }

  @unusable.get(counter) is some(days)
    and counter != @base
    and days.any(day => first <= day <= last)
}

// Whether one of these days would have been asked about, had there been a key.
pub fn History.unsent_during(self, first: Int, last: Int) -> Bool {
  claim result == any day in first..last + 1 { @unsent_on(day) }

  prove every request in @unanswered {
    if request.reason is :unsent and request.span.overlaps(first, last) {
      @unsent_on(max(first, request.span.first))
    }
  }

  @unanswered.any(request => request.reason is :unsent and request.span.overlaps(first, last))
}

// Returns why the days from `first` to `last` aren't all settled, or none if they are.
pub fn History.doubt_about(
  self,
  spent: Currency,
  home: Currency,
  first: Int,
  last: Int,
  today: DayNumber,
) -> Doubt? {
  proved require @was_asked(first, last, today)

  claim (result is none) == every day in first..last + 1 { @is_settled(day, spent, home, today) }
  claim if result == some(:too_recent) { last >= today - 1 }
  claim if result == some(:fault) { @has_faults(spent, home) }

  if first > last { return none }
  if @provider_failed_during(spent, home, first, last) or @unsent_during(first, last) {
    return :fault
  }

  if last >= today - 1 { :too_recent } else { none }
}

// Returns why the rates of `day` might not stay this provider's best for a receipt dated `date`.
pub fn History.doubt_since(
  self,
  spent: Currency,
  home: Currency,
  day: DayNumber,
  date: DayNumber,
  today: DayNumber,
) -> Doubt? {
  proved require @was_asked(day, date, today)

  @doubt_about(spent, home, if @provider.is_live { day } else { day + 1 }, date, today)
}
