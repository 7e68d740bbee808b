#!/usr/bin/env python3
# Runs the built program against fake providers over real sockets, and compares what it prints and
# what it asks for with a plain model in exact fractions.
#
# Each trial makes up a file, options and rates, with random holes in the providers' days and
# currencies. There are three trials of 100,000 receipts from ten years, a few of 2,000 and some
# 1,400 of a dozen or fewer. Together they have to meet each case in `wanted_cases`.
import collections
import dataclasses
import datetime
import functools
import http.server
import json
import os
import random
import re
import subprocess
import threading
from decimal import Decimal
from fractions import Fraction

RECEIPTS = int(os.environ.get("RECEIPTS", 100_000))
PLACES = {"EUR": 2, "USD": 2, "GBP": 2, "JPY": 0, "KWD": 3, "VND": 0}
rng = random.Random(1)


def utc_date():
    return datetime.datetime.now(datetime.timezone.utc).date()


# A day is a count from today, so yesterday is -1. Only weekends and holidays vary with the date.
today = utc_date()


def date_of(day):
    return today + datetime.timedelta(days=day)


def day_of(text):
    return (datetime.date.fromisoformat(text) - today).days


# Defines a record that's built by its fields' names, and never equals one of another class.
record = dataclasses.dataclass(frozen=True, kw_only=True)


@record
class Trial:
    """What one run's file, options and rates are made up from."""

    count: int  # how many receipts there are
    days: int  # they're dated from this many days ago until tomorrow
    home: str  # --to
    gap: int  # --max-gap
    markup: str | None = None  # --max-markup
    until: int | None = None  # --rates-until
    has_key: bool = True
    charged: float = 0  # the share of the receipts that have a charge
    unusable: float = 0  # the share of the rates that are unusable
    outages: int = 0  # each provider fails the requests for up to this many days


# `charge` is None, or else units and a code.
Receipt = collections.namedtuple("Receipt", "day units code charge")


# ## The fake providers


@functools.cache
def easter(year):
    """By Gauss's method, which isn't the program's. Its constants hold from 1900 to 2099."""
    moon = (19 * (year % 19) + 24) % 30
    sunday = (2 * (year % 4) + 4 * (year % 7) + 6 * moon + 5) % 7
    is_week_late = moon >= 28 and sunday == 6
    return datetime.date(year, 3, 22) + datetime.timedelta(days=moon + sunday - 7 * is_week_late)


def is_bank_open(date):
    return not (
        date.isoweekday() in (6, 7)
        or (date.month, date.day) in [(1, 1), (5, 1), (12, 25), (12, 26)]
        or (date - easter(date.year)).days in (-2, 1)
        or str(date) in ("1999-12-31", "2001-12-31")
    )


UNUSABLE = [0, -160, 1.0324567890123456e-05, 1e19, "0.8", True, [1]]


class Provider:
    def __init__(self, name, base, codes, max_days, is_live, is_due):
        self.name, self.base, self.codes, self.max_days = name, base, codes, max_days
        self.is_live, self.is_due = is_live, is_due

    def __repr__(self):
        return self.name

    def publish(self, days, outages):
        """Makes up rates for most of these days. A request fails if it includes one of the outages."""

        def rate():
            return rng.randrange(1, 10**7) / 10 ** rng.randrange(1, 9)

        loss, works_holidays = rng.choice([0, 0.05, 0.3]), rng.random() < 0.3
        self.sheets, self.blanks, self.outages = {}, {}, outages
        for day in days:
            sheet = {code: rate() for code in self.codes if rng.random() < 0.7}
            is_out = rng.random() >= loss and (works_holidays or self.is_due(date_of(day)))
            self.sheets[day] = sheet if is_out else {}

            # How the day is sent if it has no rates. None leaves it out.
            self.blanks[day] = rng.choice([None, {}, [], dict.fromkeys(self.codes)])

    def make_unusable(self, share):
        """Has this share of the rates sent as unusable, on any kind of day, and even for the base."""
        self.unusable = collections.defaultdict(dict)
        for day, sheet in self.sheets.items() if share else []:
            for code in [*self.codes, self.base]:
                if rng.random() < share:
                    sheet.pop(code, None)
                    self.unusable[day][code] = rng.choice(UNUSABLE)

    def is_unusable(self, day, code):
        """A conversion needs no rate for the base."""
        return code != self.base and code in self.unusable[day]

    def forget_requests(self):
        self.asked, self.failed, self.missing, self.failed_days = [], [], [], set()

    def answer(self, first, last, prefix):
        """Returns the rates by date, or None if the request is to fail."""
        first, last = day_of(first), day_of(last)
        self.asked.append((first, last))
        if any(first <= day <= last for day in self.outages):
            self.failed.append((first, last))
            self.failed_days.update(range(first, last + 1))
            return None

        # A missing day counts as one whose request failed.
        for day in range(first, last + 1):
            if day < -1 and self.is_due(date_of(day)) and not self.sheets[day]:
                self.missing.append(day)
                self.failed_days.add(day)

        # The day before is sent too, and has to be ignored.
        return {
            str(date_of(day)): sent and {prefix + code: rate for code, rate in sent.items()}
            for day in range(first - 1, last + 1)
            if (sent := {**self.sheets.get(day, {}), **self.unusable[day]} or self.blanks.get(day)) is not None
        }


# No receipt is in CHF.
FIRST = Provider("Frankfurter", "EUR", ["USD", "GBP", "JPY", "CHF"], 90, is_live=False, is_due=is_bank_open)
SECOND = Provider("Currency Data", "USD", ["EUR", "GBP", "JPY", "KWD", "VND", "CHF"], 365, is_live=True, is_due=lambda _: True)


class Handler(http.server.BaseHTTPRequestHandler):
    # A request may only name its dates, and only the second provider gets the key.
    def do_GET(self):
        date = r"(\d{4}-\d\d-\d\d)"
        if span := re.fullmatch(rf"/second/timeframe\?start_date={date}&end_date={date}&source=USD", self.path):
            assert self.headers["apikey"] == "placeholder-key"
            quotes = SECOND.answer(*span.groups(), "USD")
            status, reply = 200, {"success": quotes is not None, "source": "USD", "quotes": quotes}
        else:
            assert "placeholder-key" not in str(self.headers)
            rates = FIRST.answer(*re.fullmatch(rf"/first/{date}\.\.{date}", self.path).groups(), "")
            status, reply = 404 if rates is None else 200, {"amount": 1.0, "base": "EUR", "rates": rates}
        body = json.dumps(reply).encode()
        self.send_response(status)
        self.send_header("Content-Length", str(len(body)))
        self.end_headers()
        self.wfile.write(body)

    def log_message(self, *_):
        pass


# ## The model


def amount(units, code):
    whole, part = divmod(abs(units), 10 ** PLACES[code])
    return "-" * (units < 0) + str(whole) + (f".{part:0{PLACES[code]}}" if PLACES[code] else "") + f" {code}"


def quotes_text(base, sheet, code, home):
    def quote(counter):
        return f"1 {base} = {Decimal(str(sheet[counter])).normalize():f} {counter}"

    if code == base:
        return quote(home)
    if home == base:
        return f"{quote(code)} (inverted)"
    return f"{quote(code)}, {quote(home)} (via {base})"


FAILED, RECENT = "a request for rates failed", "recent rates aren't settled"
TOO_EARLY = "no rate, since --rates-until is earlier than --max-gap allows"

# An amount to be valued on a day, with a percentage to add.
Conversion = collections.namedtuple("Conversion", "day units code percent")

# `doubts` has the reasons why a later run could give another figure, and `cause` is the one that's counted.
# `passed_over` has the provider and day of each unusable rate that it would have preferred.
Figure = collections.namedtuple(
    "Figure", "conversion source units provider doubts cause passed_over", defaults=[None, None, (), None, ()]
)
Line = collections.namedtuple("Line", "receipt figures source claimed cause cut", defaults=[None, None, 0])


def first_cause(causes):
    return FAILED if FAILED in causes else RECENT if RECENT in causes else None


@functools.cache
def with_markup(percent, is_refund):
    """The percentage is of the size, so it takes a refund toward zero."""
    return 1 + Fraction(percent) / (-100 if is_refund else 100)


def rounded(exact, percent):
    marked_up = exact * with_markup(percent, exact < 0)
    size = (2 * abs(marked_up.numerator) + marked_up.denominator) // (2 * marked_up.denominator)
    return size if marked_up.numerator > 0 else -size


@functools.cache
def worth_of_unit(code, rate, home, home_rate):
    """In the smallest units of both currencies."""
    return Fraction(1, 10 ** PLACES[code]) / Fraction(str(rate)) * Fraction(str(home_rate)) * 10 ** PLACES[home]


def as_if_dated(date, until):
    return until if until is not None and date > until else date


def allowed_days(date, trial):
    """Those of the date that it's converted at, newest first, but for any too old for the receipt itself."""
    as_if = as_if_dated(date, trial.until)
    return [day for day in range(as_if, as_if - trial.gap - 1, -1) if date - day <= trial.gap]


def value(conversion, trial):
    """Tries each provider's days in the order of preference, and notes any that could yet differ."""
    date, units, code, percent = conversion
    home = trial.home
    if code == home:
        return Figure(conversion, "no conversion", rounded(units, percent))
    days = allowed_days(date, trial)
    if not days:
        return Figure(conversion, TOO_EARLY)
    doubts, passed_over = set(), []
    for provider in (FIRST, SECOND) if trial.has_key else (FIRST,):
        earlier_cause = first_cause(doubts)
        for day in days:
            sheet = {**provider.sheets.get(day, {}), provider.base: 1}
            is_unusable = provider.is_unusable(day, code) or provider.is_unusable(day, home)
            has_rates = code in sheet and home in sheet and day not in provider.failed_days
            if is_unusable:
                passed_over.append((provider, day))
            if day in provider.failed_days or is_unusable:
                doubts.add(FAILED)
            if day >= -1 and (provider.is_live or not has_rates):
                doubts.add(RECENT)
            if has_rates:
                exact = worth_of_unit(code, sheet[code], home, sheet[home]) * units
                source = f"{provider.name} {date_of(day)}: {quotes_text(provider.base, sheet, code, home)}"
                cause = earlier_cause or first_cause(doubts)
                return Figure(conversion, source, rounded(exact, percent), provider, doubts, cause, passed_over)
    return Figure(conversion, why_no_rate(conversion, doubts, trial), passed_over=passed_over)


def why_no_rate(conversion, doubts, trial):
    if FAILED in doubts:
        return "no rate, since a provider failed"
    if not trial.has_key and conversion.day - trial.gap <= 0:
        return "no rate without CURRENCY_DATA_KEY"
    if as_if_dated(conversion.day, trial.until) >= -1:
        return "no rate yet"
    return f"no rate is published from {conversion.code} to {trial.home}"


def conversions_for(receipt, markup):
    """The charge's comes before the limit's."""
    day, units, code, charge = receipt
    if charge is None:
        return [Conversion(day, units, code, 0)]
    return [Conversion(day, *charge, 0)] + ([] if markup is None else [Conversion(day, units, code, markup)])


def line_for(receipt, trial):
    figures = [value(conversion, trial) for conversion in conversions_for(receipt, trial.markup)]
    cost, *limits = figures
    if receipt.charge is None:
        return Line(receipt, figures, cost.source, cost.units, cost.cause)

    source = f"charged {amount(*receipt.charge)}"
    for figure in figures:
        if figure.units is None:
            return Line(receipt, figures, f"{source}; {figure.source}")

    def rates(figure):
        return f" at {figure.source}" if figure.provider else ""

    source += rates(cost)
    for limit in limits:
        verdict = "cut to" if cost.units > limit.units else "within"
        source += f"; {verdict} limit {amount(limit.units, trial.home)}{rates(limit)}"
    claimed = min(figure.units for figure in figures)
    cause = first_cause([figure.cause for figure in figures])
    return Line(receipt, figures, source, claimed, cause, cut=cost.units - claimed)


def status_of(line):
    return "incomplete" if line.claimed is None else "provisional" if line.cause else "final"


def worst_status(lines):
    return max(map(status_of, lines), key=["final", "provisional", "incomplete"].index)


def conversions_by_provider(lines, home):
    """Those that each has to be asked about."""
    foreign = [figure for line in lines for figure in line.figures if figure.conversion.code != home]
    gaps = [figure for figure in foreign if figure.provider is not FIRST]
    return {FIRST: [figure.conversion for figure in foreign], SECOND: [figure.conversion for figure in gaps]}


# ## Comparing a run with the model


def check_run(run, lines, trial):
    printed = [" ".join(row.split()) for row in run.stdout.splitlines()]
    check_table(printed, lines, trial.home)
    check_remarks(printed[len(lines) + 2 :], lines, trial)
    assert run.returncode == {"final": 0, "incomplete": 1, "provisional": 3}[worst_status(lines)], run.returncode
    if trial.until is not None:
        check_last_day(run, trial.until)

    # With no key nothing is sent, and the warnings have to name what would have been.
    if not trial.has_key:
        assert not SECOND.asked, SECOND.asked
        unsent = re.findall(r"for (\S+) to (\S+): CURRENCY_DATA_KEY isn't set", run.stderr)
        SECOND.asked = SECOND.failed = [(day_of(first), day_of(last)) for first, last in unsent]

    needing = conversions_by_provider(lines, trial.home)
    check_warnings(run.stderr.splitlines(), needing, trial.home)
    for provider, conversions in needing.items():
        check_requests(provider, conversions, trial)


def check_table(printed, lines, home):
    for number, line in enumerate(lines, 2):
        day, units, code, _ = line.receipt
        claimed = "-" if line.claimed is None else amount(line.claimed, home)
        expected = f"{number} {date_of(day)} {amount(units, code)} {claimed} {status_of(line)} {line.source}"
        assert printed[number - 1] == expected, (printed[number - 1], expected)

    total = sum(line.claimed or 0 for line in lines)
    last_row = printed[len(lines) + 1]
    assert last_row == f"Total {amount(total, home)} {worst_status(lines)}", last_row


def check_last_day(run, until):
    """Whatever the model says, nothing reaches past the last day, and an old one keeps nobody waiting."""
    used = re.findall(r"(?:Frankfurter|Currency Data) (\S+):", run.stdout)
    assert all(day_of(date) <= until for date in set(used)), until
    assert all(last <= until for _, last in FIRST.asked + SECOND.asked), until
    has_faults = FIRST.failed_days or SECOND.failed_days or "usable number" in run.stderr
    assert until >= -1 or has_faults or "provisional" not in run.stdout, until


def check_requests(provider, conversions, trial):
    dates = {conversion.day for conversion in conversions}
    needed = {day for date in dates for day in allowed_days(date, trial) if day <= 0}
    asked = [day for first, last in provider.asked for day in range(first, last + 1)]
    assert needed <= set(asked) and len(asked) == len(set(asked)), (provider.name, provider.asked)
    for first, last in provider.asked:
        assert first in needed and last in needed and last - first < provider.max_days, (provider.name, first, last)

    # The program plans from the oldest day, and this counts from the newest.
    fewest = 0
    while needed:
        newest, fewest = max(needed), fewest + 1
        needed = {day for day in needed if day <= newest - provider.max_days}
    assert len(provider.asked) == fewest, (provider.name, provider.asked, fewest)


def check_remarks(remarks, lines, trial):
    def counted(count, noun):
        return f"{count:,} {noun}{'s' * (count != 1)}"

    expected = [] if trial.until is None else [f"RATES: no day after {date_of(trial.until)} is used."]
    if count := sum(line.claimed is None for line in lines):
        expected.append(f"INCOMPLETE: the total leaves out {counted(count, 'receipt')}.")
    for cause, when in [(RECENT, "in a few days"), (FAILED, "once it works")]:
        if count := sum(line.cause == cause for line in lines):
            expected.append(f"PROVISIONAL: {counted(count, 'amount')} may change, since {cause}. Run this again {when}.")
    if cuts := [line.cut for line in lines if line.cut]:
        expected.append(f"CUT: the limit takes {amount(sum(cuts), trial.home)} off {counted(len(cuts), 'charge')}.")
    assert list(filter(None, remarks)) == expected, (remarks, expected)


def check_warnings(warnings, needing, home):
    """They name each request that failed, each day that's missing and each unusable rate for a needed currency, once."""
    named = []
    for warning in warnings:
        name, code, days = re.match(r"expenses: (.*?) gave no (?:rates|(\w+) rate) for (.*?): ", warning).groups()
        named += [(name, code, each) for each in days.split(", ")]

    expected = []
    for provider in (FIRST, SECOND):
        expected += [(provider.name, None, f"{date_of(first)} to {date_of(last)}") for first, last in sorted(provider.failed)]
        expected += [(provider.name, None, str(date_of(day))) for day in sorted(provider.missing)]
        answered = [day for first, last in sorted(set(provider.asked) - set(provider.failed)) for day in range(first, last + 1)]
        for code in sorted({home} | {conversion.code for conversion in needing[provider]}):
            expected += [(provider.name, code, str(date_of(day))) for day in answered if provider.is_unusable(day, code)]
    assert named == expected, warnings


# ## The cases that the trials have to meet
# A provider is None for a figure that has no rate, or needs none.


@record
class ClaimStatus:
    status: str


@record
class Uncharged:
    provider: Provider | None
    doubts: int
    is_recent: bool


@record
class NoRate:
    reason: str


@record
class LimitSources:
    charge: Provider | None
    limit: Provider | None


@record
class LimitStatus:
    status: str
    is_cut: bool


@record
class JustAtLimit:
    pass


@record
class AfterLastDay:
    provider: Provider | None
    cause: str | None


@record
class UnusableRate:
    provider: Provider
    is_due: bool
    is_recent: bool


def cases_in(lines, trial):
    yield ClaimStatus(status=worst_status(lines))
    for line in lines:
        receipt, cost = line.receipt, line.figures[0]
        for figure in line.figures:
            if as_if_dated(receipt.day, trial.until) != receipt.day:
                yield AfterLastDay(provider=figure.provider, cause=figure.cause)
            for provider, day in figure.passed_over:
                yield UnusableRate(provider=provider, is_due=provider.is_due(date_of(day)), is_recent=day >= -1)

        if receipt.charge is None:
            yield Uncharged(provider=cost.provider, doubts=len(cost.doubts), is_recent=receipt.day >= -1)
            if line.claimed is None:
                yield NoRate(reason=line.source.split(" from ")[0])
        elif trial.markup is not None and line.claimed is not None:
            limit = line.figures[1]
            yield LimitSources(charge=cost.provider, limit=limit.provider)
            yield LimitStatus(status=status_of(line), is_cut=line.cut > 0)
            if cost.units == limit.units:
                yield JustAtLimit()


def wanted_cases():
    for status in ("final", "provisional", "incomplete"):
        yield ClaimStatus(status=status)

    yield NoRate(reason=TOO_EARLY)
    yield NoRate(reason="no rate, since a provider failed")
    yield NoRate(reason="no rate without CURRENCY_DATA_KEY")
    yield NoRate(reason="no rate yet")
    yield NoRate(reason="no rate is published")

    yield Uncharged(provider=FIRST, doubts=0, is_recent=True)
    yield Uncharged(provider=SECOND, doubts=2, is_recent=True)
    for provider in (FIRST, SECOND):
        yield Uncharged(provider=provider, doubts=0, is_recent=False)
        yield Uncharged(provider=provider, doubts=1, is_recent=False)
        yield Uncharged(provider=provider, doubts=1, is_recent=True)
        for cause in (None, FAILED, RECENT):
            yield AfterLastDay(provider=provider, cause=cause)

    yield JustAtLimit()
    for charge in (None, FIRST, SECOND):
        for limit in (None, FIRST, SECOND):
            yield LimitSources(charge=charge, limit=limit)
    for status in ("final", "provisional"):
        for is_cut in (False, True):
            yield LimitStatus(status=status, is_cut=is_cut)

    yield UnusableRate(provider=FIRST, is_due=True, is_recent=False)
    yield UnusableRate(provider=FIRST, is_due=False, is_recent=False)
    yield UnusableRate(provider=SECOND, is_due=True, is_recent=False)
    yield UnusableRate(provider=SECOND, is_due=True, is_recent=True)


# ## The trials


def draw_rates(trial):
    past = range(-trial.days - trial.gap, 1)
    for provider in (FIRST, SECOND):
        provider.publish(past, outages=rng.sample(past, rng.randint(0, trial.outages)))
    for provider in (FIRST, SECOND):
        provider.make_unusable(trial.unusable)


def draw_receipt(trial):
    day, code = rng.randint(-trial.days, 1), rng.choice(list(PLACES))
    units = rng.randrange(-10**4, 10**6)
    if rng.random() >= trial.charged:
        return Receipt(day, units, code, charge=None)

    # Many charges are in the receipt's own currency and within a unit of its limit.
    units = rng.choice([units, units, -units, rng.randint(-20, 20)])
    sign = (units > 0) - (units < 0)
    near = abs(rounded(units, trial.markup or 0)) + rng.randint(-1, 1)
    size, card = rng.choice([(near, code), (rng.randrange(10**6), rng.choice([trial.home, *PLACES]))])
    return Receipt(day, units, code, charge=(sign * max(size, 1), card))


def write_receipts(receipts):
    with open("receipts.csv", "w") as file:
        has_charges = any(receipt.charge for receipt in receipts)
        file.write("date,amount,currency" + ",charged" * has_charges + "\n")
        for day, units, code, charge in receipts:
            cell = f",{amount(*charge) if charge else ''}" * has_charges
            file.write(f"{date_of(day)},{amount(units, code).replace(' ', ',')}{cell}\n")


def run_program(receipts, trial, url):
    global today
    while True:
        today = utc_date()
        FIRST.forget_requests()
        SECOND.forget_requests()
        write_receipts(receipts)
        command = [os.environ["PROGRAM"], "receipts.csv", "--to", trial.home, "--max-gap", str(trial.gap)]
        command += [] if trial.markup is None else ["--max-markup", trial.markup]
        command += [] if trial.until is None else ["--rates-until", str(date_of(trial.until))]
        env = {
            **os.environ,
            "FRANKFURTER_URL": f"{url}/first",
            "CURRENCY_DATA_URL": f"{url}/second",
            "CURRENCY_DATA_KEY": "placeholder-key" if trial.has_key else "",
        }
        run = subprocess.run(command, env=env, capture_output=True, text=True, timeout=100)

        # If midnight has passed, there's no telling which day the program saw.
        if utc_date() == today:
            return run


def small_trials(*, with_key, without_key, days, gap, charged=[0], markup=[None], until_share=0, unusable=[0]):
    """With few receipts, a request too many or too few shows. Each list has the choices for that field."""
    for has_key in [True] * with_key + [False] * without_key:
        period = rng.choice(days)
        yield Trial(
            count=rng.randint(1, 12),
            days=period,
            home=rng.choice(list(PLACES)),
            gap=rng.choice(gap),
            markup=rng.choice(markup),
            until=rng.randint(-period, 2) if rng.random() < until_share else None,
            has_key=has_key,
            charged=rng.choice(charged),
            unusable=rng.choice(unusable),
            outages=rng.choice([0, 0, 2]),
        )


def trials():
    ten_years = functools.partial(Trial, days=3650)

    # Receipts with no charges.
    yield ten_years(count=RECEIPTS, home="GBP", gap=4)
    for home, gap in [("EUR", 0), ("USD", 1), ("JPY", 2), ("KWD", 100)]:
        for outages in (0, 8):
            yield ten_years(count=2_000, home=home, gap=gap, outages=outages)
    yield from small_trials(with_key=300, without_key=100, days=[3, 8, 200, 1000], gap=[0, 1, 2, 4, 30, 120])

    # Charges, with and without a limit.
    yield ten_years(count=RECEIPTS, home="GBP", gap=4, charged=0.8, markup="2.5")
    for home, gap, markup in [("EUR", 0, "0"), ("USD", 1, "100"), ("JPY", 2, "33.33"), ("KWD", 100, None)]:
        for outages in (0, 8):
            yield ten_years(count=2_000, home=home, gap=gap, outages=outages, charged=0.8, markup=markup)
    yield from small_trials(
        with_key=300,
        without_key=100,
        days=[3, 8, 200, 1000],
        gap=[0, 1, 2, 4, 30, 120],
        charged=[0, 0.5, 1, 1],
        markup=[None, None, "0", "0.01", "2.5", "50", "100"],
    )

    # A last day for rates.
    yield ten_years(count=2_000, home="GBP", gap=100, outages=8, charged=0.5, markup="2.5", until=-1000)
    yield from small_trials(
        with_key=200,
        without_key=50,
        days=[3, 8, 8, 200],
        gap=[0, 1, 2, 4, 4, 30, 120],
        charged=[0, 0.5, 1],
        markup=[None, "2.5"],
        until_share=1,
    )

    # A last day around today, which those above rarely have a receipt after.
    yield from small_trials(with_key=50, without_key=0, days=[1], gap=[4, 30], until_share=1)

    # Unusable rates.
    yield ten_years(count=RECEIPTS, home="GBP", gap=4, charged=0.5, markup="2.5", unusable=0.1)
    yield from small_trials(
        with_key=250,
        without_key=50,
        days=[3, 8, 8, 200],
        gap=[0, 1, 2, 4, 4, 30],
        charged=[0, 0.5, 1],
        markup=[None, "2.5"],
        until_share=1 / 3,
        unusable=[0.03, 0.1, 0.5],
    )


def main():
    server = http.server.ThreadingHTTPServer(("127.0.0.1", int(os.environ["PORT"])), Handler)
    threading.Thread(target=server.serve_forever, daemon=True).start()

    unmet = set(wanted_cases())
    for trial in trials():
        draw_rates(trial)
        receipts = [draw_receipt(trial) for _ in range(trial.count)]
        run = run_program(receipts, trial, url=f"http://127.0.0.1:{server.server_port}")
        lines = [line_for(receipt, trial) for receipt in receipts]
        check_run(run, lines, trial)
        unmet.difference_update(cases_in(lines, trial))
    assert not unmet, unmet


main()
