#!/usr/bin/env python3
# Runs the built program over real sockets, and compares what it prints and what it asks for with a
# plain model in exact fractions. There's one run of 100,000 receipts from ten years, and many small
# ones around today. The providers' days and currencies have random holes, and some requests fail.
# All of them are made again with charges, with and without a limit, and then with a last day for rates.
# In the last ones, some rates are unusable.
import collections
import datetime
import functools
import http.server
import json
import os
import random
import re
import subprocess
import threading
from decimal import Decimal
from fractions import Fraction

RECEIPTS = int(os.environ.get("RECEIPTS", 100_000))
PLACES = {"EUR": 2, "USD": 2, "GBP": 2, "JPY": 0, "KWD": 3, "VND": 0}
rng = random.Random(1)


def utc_date():
    return datetime.datetime.now(datetime.timezone.utc).date()


# A day is a count from today, so yesterday is -1. Only weekends and holidays vary with the date.
today = utc_date()


def date_of(day):
    return today + datetime.timedelta(days=day)


def day_of(text):
    return (datetime.date.fromisoformat(text) - today).days


@functools.cache
def easter(year):
    """By Gauss's method, which isn't the program's. Its constants hold from 1900 to 2099."""
    moon = (19 * (year % 19) + 24) % 30
    sunday = (2 * (year % 4) + 4 * (year % 7) + 6 * moon + 5) % 7
    is_week_late = moon >= 28 and sunday == 6
    return datetime.date(year, 3, 22) + datetime.timedelta(days=moon + sunday - 7 * is_week_late)


def is_bank_open(date):
    return not (
        date.isoweekday() in (6, 7)
        or (date.month, date.day) in [(1, 1), (5, 1), (12, 25), (12, 26)]
        or (date - easter(date.year)).days in (-2, 1)
        or str(date) in ("1999-12-31", "2001-12-31")
    )


UNUSABLE = [0, -160, 1.0324567890123456e-05, 1e19, "0.8", True, [1]]


class Provider:
    def __init__(self, name, base, codes, max_days, is_live, is_due):
        self.name, self.base, self.codes, self.max_days = name, base, codes, max_days
        self.is_live, self.is_due = is_live, is_due

    def publish(self, days, outages):
        """Makes up rates for most of these days. A request fails if it includes one of the outages."""

        def rate():
            return rng.randrange(1, 10**7) / 10 ** rng.randrange(1, 9)

        loss, works_holidays = rng.choice([0, 0.05, 0.3]), rng.random() < 0.3
        self.sheets, self.blanks, self.outages = {}, {}, outages
        for day in days:
            sheet = {code: rate() for code in self.codes if rng.random() < 0.7}
            is_out = rng.random() >= loss and (works_holidays or self.is_due(date_of(day)))
            self.sheets[day] = sheet if is_out else {}

            # How the day is sent if it has no rates. None leaves it out.
            self.blanks[day] = rng.choice([None, {}, [], dict.fromkeys(self.codes)])

    def make_unusable(self, share):
        """Has this share of the rates sent as unusable, on any kind of day, and even for the base."""
        self.unusable = collections.defaultdict(dict)
        for day, sheet in self.sheets.items() if share else []:
            for code in [*self.codes, self.base]:
                if rng.random() < share:
                    sheet.pop(code, None)
                    self.unusable[day][code] = rng.choice(UNUSABLE)

    def is_unusable(self, day, code):
        """A conversion needs no rate for the base."""
        return code != self.base and code in self.unusable[day]

    def forget_requests(self):
        self.asked, self.failed, self.missing, self.failed_days = [], [], [], set()

    def answer(self, first, last, prefix):
        """Returns the rates by date, or None if the request is to fail."""
        first, last = day_of(first), day_of(last)
        self.asked.append((first, last))
        if any(first <= day <= last for day in self.outages):
            self.failed.append((first, last))
            self.failed_days.update(range(first, last + 1))
            return None

        # A missing day counts as one whose request failed.
        for day in range(first, last + 1):
            if day < -1 and self.is_due(date_of(day)) and not self.sheets[day]:
                self.missing.append(day)
                self.failed_days.add(day)

        # The day before is sent too, and has to be ignored.
        return {
            str(date_of(day)): sent and {prefix + code: rate for code, rate in sent.items()}
            for day in range(first - 1, last + 1)
            if (sent := {**self.sheets.get(day, {}), **self.unusable[day]} or self.blanks.get(day)) is not None
        }


# No receipt is in CHF.
FIRST = Provider("Frankfurter", "EUR", ["USD", "GBP", "JPY", "CHF"], 90, is_live=False, is_due=is_bank_open)
SECOND = Provider("Currency Data", "USD", ["EUR", "GBP", "JPY", "KWD", "VND", "CHF"], 365, is_live=True, is_due=lambda _: True)


class Handler(http.server.BaseHTTPRequestHandler):
    # A request may only name its dates, and only the second provider gets the key.
    def do_GET(self):
        date = r"(\d{4}-\d\d-\d\d)"
        if span := re.fullmatch(rf"/second/timeframe\?start_date={date}&end_date={date}&source=USD", self.path):
            assert self.headers["apikey"] == "placeholder-key"
            quotes = SECOND.answer(*span.groups(), "USD")
            status, reply = 200, {"success": quotes is not None, "source": "USD", "quotes": quotes}
        else:
            assert "placeholder-key" not in str(self.headers)
            rates = FIRST.answer(*re.fullmatch(rf"/first/{date}\.\.{date}", self.path).groups(), "")
            status, reply = 404 if rates is None else 200, {"amount": 1.0, "base": "EUR", "rates": rates}
        body = json.dumps(reply).encode()
        self.send_response(status)
        self.send_header("Content-Length", str(len(body)))
        self.end_headers()
        self.wfile.write(body)

    def log_message(self, *_):
        pass


def amount(units, code):
    whole, part = divmod(abs(units), 10 ** PLACES[code])
    return "-" * (units < 0) + str(whole) + (f".{part:0{PLACES[code]}}" if PLACES[code] else "") + f" {code}"


def quotes_text(base, sheet, code, home):
    def quote(counter):
        return f"1 {base} = {Decimal(str(sheet[counter])).normalize():f} {counter}"

    if code == base:
        return quote(home)
    if home == base:
        return f"{quote(code)} (inverted)"
    return f"{quote(code)}, {quote(home)} (via {base})"


FAILED, RECENT = "a request for rates failed", "recent rates aren't settled"
TOO_EARLY = "no rate, since --rates-until is earlier than --max-gap allows"

# `doubts` has the reasons why a later run could give another figure, and `cause` is the one that's counted.
Figure = collections.namedtuple("Figure", "units provider source doubts cause", defaults=[set(), None])
Line = collections.namedtuple("Line", "claimed source cause cut", defaults=[None, 0])


def first_cause(causes):
    return FAILED if FAILED in causes else RECENT if RECENT in causes else None


@functools.cache
def with_markup(percent, is_refund):
    """The percentage is of the size, so it takes a refund toward zero."""
    return 1 + Fraction(percent) / (-100 if is_refund else 100)


def rounded(exact, percent):
    marked_up = exact * with_markup(percent, exact < 0)
    size = (2 * abs(marked_up.numerator) + marked_up.denominator) // (2 * marked_up.denominator)
    return size if marked_up.numerator > 0 else -size


@functools.cache
def worth_of_unit(code, rate, home, home_rate):
    """In the smallest units of both currencies."""
    return Fraction(1, 10 ** PLACES[code]) / Fraction(str(rate)) * Fraction(str(home_rate)) * 10 ** PLACES[home]


def as_if_dated(date, until):
    return until if until is not None and date > until else date


def allowed_days(date, gap, until):
    """Those of the date that it's converted at, newest first, but for any too old for the receipt itself."""
    as_if = as_if_dated(date, until)
    return [day for day in range(as_if, as_if - gap - 1, -1) if date - day <= gap]


def value(date, units, code, percent, home, gap, has_key, until):
    """Tries each provider's days in the order of preference, and notes any that could yet differ."""
    if code == home:
        return Figure(rounded(units, percent), None, "no conversion")
    days = allowed_days(date, gap, until)
    if not days:
        return Figure(None, None, TOO_EARLY)
    doubts = set()
    for provider in (FIRST, SECOND) if has_key else (FIRST,):
        earlier_cause = first_cause(doubts)
        for day in days:
            sheet = {**provider.sheets.get(day, {}), provider.base: 1}
            is_unusable = provider.is_unusable(day, code) or provider.is_unusable(day, home)
            has_rates = code in sheet and home in sheet and day not in provider.failed_days
            if is_unusable:
                seen.add(("unusable", provider, provider.is_due(date_of(day)), day >= -1))
            if day in provider.failed_days or is_unusable:
                doubts.add(FAILED)
            if day >= -1 and (provider.is_live or not has_rates):
                doubts.add(RECENT)
            if has_rates:
                exact = worth_of_unit(code, sheet[code], home, sheet[home]) * units
                source = f"{provider.name} {date_of(day)}: {quotes_text(provider.base, sheet, code, home)}"
                return Figure(rounded(exact, percent), provider, source, doubts, earlier_cause or first_cause(doubts))
    if FAILED in doubts:
        return Figure(None, None, "no rate, since a provider failed")
    if not has_key and date - gap <= 0:
        return Figure(None, None, "no rate without CURRENCY_DATA_KEY")
    if as_if_dated(date, until) >= -1:
        return Figure(None, None, "no rate yet")
    return Figure(None, None, f"no rate is published from {code} to {home}")


def conversions_for(receipt, markup):
    """Gives the date, units, currency and percentage of each figure, with the charge's first."""
    day, units, code, charge = receipt
    if charge is None:
        return [(day, units, code, 0)]
    return [(day, *charge, 0)] + ([] if markup is None else [(day, units, code, markup)])


def line_of(charge, figures, home):
    cost, *limits = figures
    if charge is None:
        return Line(cost.units, cost.source, cost.cause)

    source = f"charged {amount(*charge)}"
    for figure in figures:
        if figure.units is None:
            return Line(None, f"{source}; {figure.source}")

    def rates(figure):
        return f" at {figure.source}" if figure.provider else ""

    source += rates(cost)
    for limit in limits:
        source += f"; {'cut to' if cost.units > limit.units else 'within'} limit {amount(limit.units, home)}{rates(limit)}"
    claimed = min(figure.units for figure in figures)
    return Line(claimed, source, first_cause([figure.cause for figure in figures]), cost.units - claimed)


def status_of(line):
    return "incomplete" if line.claimed is None else "provisional" if line.cause else "final"


def check_requests(provider, dates, gap, until):
    needed = {day for date in set(dates) for day in allowed_days(date, gap, until) if day <= 0}
    asked = [day for first, last in provider.asked for day in range(first, last + 1)]
    assert needed <= set(asked) and len(asked) == len(set(asked)), (provider.name, provider.asked)
    for first, last in provider.asked:
        assert first in needed and last in needed and last - first < provider.max_days, (provider.name, first, last)

    # The program plans from the oldest day, and this counts from the newest.
    fewest = 0
    while needed:
        newest, fewest = max(needed), fewest + 1
        needed = {day for day in needed if day <= newest - provider.max_days}
    assert len(provider.asked) == fewest, (provider.name, provider.asked, fewest)


def check_remarks(remarks, lines, home, until):
    def counted(count, noun):
        return f"{count:,} {noun}{'s' * (count != 1)}"

    expected = [] if until is None else [f"RATES: no day after {date_of(until)} is used."]
    if count := sum(line.claimed is None for line in lines):
        expected.append(f"INCOMPLETE: the total leaves out {counted(count, 'receipt')}.")
    for cause, when in [(RECENT, "in a few days"), (FAILED, "once it works")]:
        if count := sum(line.cause == cause for line in lines):
            expected.append(f"PROVISIONAL: {counted(count, 'amount')} may change, since {cause}. Run this again {when}.")
    if cuts := [line.cut for line in lines if line.cut]:
        expected.append(f"CUT: the limit takes {amount(sum(cuts), home)} off {counted(len(cuts), 'charge')}.")
    assert list(filter(None, remarks)) == expected, (remarks, expected)


def check_warnings(warnings, needed):
    """They name each request that failed, each day that's missing and each unusable rate for a needed currency, once."""
    named = []
    for warning in warnings:
        name, code, days = re.match(r"expenses: (.*?) gave no (?:rates|(\w+) rate) for (.*?): ", warning).groups()
        named += [(name, code, each) for each in days.split(", ")]

    expected = []
    for provider in (FIRST, SECOND):
        expected += [(provider.name, None, f"{date_of(first)} to {date_of(last)}") for first, last in sorted(provider.failed)]
        expected += [(provider.name, None, str(date_of(day))) for day in sorted(provider.missing)]
        answered = [day for first, last in sorted(set(provider.asked) - set(provider.failed)) for day in range(first, last + 1)]
        for code in sorted(needed[provider]):
            expected += [(provider.name, code, str(date_of(day))) for day in answered if provider.is_unusable(day, code)]
    assert named == expected, warnings


def run_program(receipts, home, gap, has_key, markup, until):
    global today
    while True:
        today = utc_date()
        FIRST.forget_requests()
        SECOND.forget_requests()
        with open("receipts.csv", "w") as file:
            has_charges = any(charge for *_, charge in receipts)
            file.write("date,amount,currency" + ",charged" * has_charges + "\n")
            for day, units, code, charge in receipts:
                cell = f",{amount(*charge) if charge else ''}" * has_charges
                file.write(f"{date_of(day)},{amount(units, code).replace(' ', ',')}{cell}\n")
        command = [os.environ["PROGRAM"], "receipts.csv", "--to", home, "--max-gap", str(gap)]
        command += [] if markup is None else ["--max-markup", markup]
        command += [] if until is None else ["--rates-until", str(date_of(until))]
        env = {**os.environ, **settings, "CURRENCY_DATA_KEY": "placeholder-key" if has_key else ""}
        run = subprocess.run(command, env=env, capture_output=True, text=True, timeout=100)

        # If midnight has passed, there's no telling which day the program saw.
        if utc_date() == today:
            return run


seen = set()


def draw_receipt(days, home, charged, markup):
    day, code = rng.randint(-days, 1), rng.choice(list(PLACES))
    units = rng.randrange(-10**4, 10**6)
    if rng.random() >= charged:
        return day, units, code, None

    # Many charges are in the receipt's own currency and within a unit of its limit.
    units = rng.choice([units, units, -units, rng.randint(-20, 20)])
    sign = (units > 0) - (units < 0)
    near = abs(rounded(units, markup or 0)) + rng.randint(-1, 1)
    size, card = rng.choice([(near, code), (rng.randrange(10**6), rng.choice([home, *PLACES]))])
    return day, units, code, (sign * max(size, 1), card)


def check(count, days, home, gap, outages=0, has_key=True, charged=0, markup=None, until=None, unusable=0):
    """Claims for `count` receipts from the last `days` days or tomorrow. `charged` is the share with a charge."""
    past = range(-days - gap, 1)
    FIRST.publish(past, rng.sample(past, rng.randint(0, outages)))
    SECOND.publish(past, rng.sample(past, rng.randint(0, outages)))
    FIRST.make_unusable(unusable)
    SECOND.make_unusable(unusable)
    receipts = [draw_receipt(days, home, charged, markup) for _ in range(count)]
    run = run_program(receipts, home, gap, has_key, markup, until)

    printed = [" ".join(line.split()) for line in run.stdout.splitlines()]
    lines, foreign = [], []
    for number, receipt in enumerate(receipts, 2):
        day, units, code, charge = receipt
        conversions = conversions_for(receipt, markup)
        figures = [value(*conversion, home, gap, has_key, until) for conversion in conversions]
        foreign += [(day, of, figure) for (_, _, of, _), figure in zip(conversions, figures) if of != home]
        line = line_of(charge, figures, home)
        lines.append(line)

        claimed = "-" if line.claimed is None else amount(line.claimed, home)
        expected = f"{number} {date_of(day)} {amount(units, code)} {claimed} {status_of(line)} {line.source}"
        assert printed[number - 1] == expected, (printed[number - 1], expected)
        if as_if_dated(day, until) != day:
            seen.update(("after the last day", figure.provider, figure.cause) for figure in figures)
        if charge is None:
            seen.add((figures[0].provider, len(figures[0].doubts), day >= -1))
            if line.claimed is None:
                seen.add(line.source.split(" from ")[0])
        elif markup is not None and line.claimed is not None:
            cost, limit = figures
            seen.update([(cost.provider, limit.provider), (status_of(line), line.cut > 0)])
            if cost.units == limit.units:
                seen.add("at the limit")

    status = max(map(status_of, lines), key=["final", "provisional", "incomplete"].index)
    total = sum(line.claimed or 0 for line in lines)
    assert printed[count + 1] == f"Total {amount(total, home)} {status}", printed[count + 1]
    assert run.returncode == {"final": 0, "incomplete": 1, "provisional": 3}[status], run.returncode
    seen.add(status)
    check_remarks(printed[count + 2 :], lines, home, until)

    # Whatever the model says, nothing reaches past the last day, and an old one keeps nobody waiting.
    if until is not None:
        used = re.findall(r"(?:Frankfurter|Currency Data) (\S+):", run.stdout)
        assert all(day_of(date) <= until for date in set(used)), until
        assert all(last <= until for _, last in FIRST.asked + SECOND.asked), until
        has_failures = FIRST.failed_days or SECOND.failed_days or "usable number" in run.stderr
        assert until >= -1 or has_failures or "provisional" not in run.stdout, until

    # With no key nothing is sent, and the warnings have to name what would have been.
    if not has_key:
        assert not SECOND.asked, SECOND.asked
        unsent = re.findall(r"for (\S+) to (\S+): CURRENCY_DATA_KEY isn't set", run.stderr)
        SECOND.asked = SECOND.failed = [(day_of(first), day_of(last)) for first, last in unsent]

    asked_for = {FIRST: foreign, SECOND: [(day, of, figure) for day, of, figure in foreign if figure.provider is not FIRST]}
    needed = {provider: {home} | {of for _, of, _ in conversions} for provider, conversions in asked_for.items()}
    check_warnings(run.stderr.splitlines(), needed)
    for provider, conversions in asked_for.items():
        check_requests(provider, [day for day, _, _ in conversions], gap, until)


server = http.server.ThreadingHTTPServer(("127.0.0.1", int(os.environ["PORT"])), Handler)
threading.Thread(target=server.serve_forever, daemon=True).start()
url = f"http://127.0.0.1:{server.server_port}"
settings = {
    "FRANKFURTER_URL": f"{url}/first",
    "CURRENCY_DATA_URL": f"{url}/second",
}

check(RECEIPTS, 3650, "GBP", 4)
for home, gap in [("EUR", 0), ("USD", 1), ("JPY", 2), ("KWD", 100)]:
    check(2_000, 3650, home, gap)
    check(2_000, 3650, home, gap, outages=8)

# With few receipts, a request too many or too few shows. Those of the last days may be provisional.
for has_key in [True] * 300 + [False] * 100:
    count, days = rng.randint(1, 12), rng.choice([3, 8, 200, 1000])
    home, gap = rng.choice(list(PLACES)), rng.choice([0, 1, 2, 4, 30, 120])
    check(count, days, home, gap, outages=rng.choice([0, 0, 2]), has_key=has_key)

check(RECEIPTS, 3650, "GBP", 4, charged=0.8, markup="2.5")
for home, gap, markup in [("EUR", 0, "0"), ("USD", 1, "100"), ("JPY", 2, "33.33"), ("KWD", 100, None)]:
    check(2_000, 3650, home, gap, charged=0.8, markup=markup)
    check(2_000, 3650, home, gap, outages=8, charged=0.8, markup=markup)

for has_key in [True] * 300 + [False] * 100:
    count, days = rng.randint(1, 12), rng.choice([3, 8, 200, 1000])
    home, gap = rng.choice(list(PLACES)), rng.choice([0, 1, 2, 4, 30, 120])
    charged, markup = rng.choice([0, 0.5, 1, 1]), rng.choice([None, None, "0", "0.01", "2.5", "50", "100"])
    check(count, days, home, gap, rng.choice([0, 0, 2]), has_key, charged, markup)

check(2_000, 3650, "GBP", 100, outages=8, charged=0.5, markup="2.5", until=-1000)
for has_key in [True] * 200 + [False] * 50:
    count, days = rng.randint(1, 12), rng.choice([3, 8, 8, 200])
    home, gap = rng.choice(list(PLACES)), rng.choice([0, 1, 2, 4, 4, 30, 120])
    charged, markup = rng.choice([0, 0.5, 1]), rng.choice([None, "2.5"])
    check(count, days, home, gap, rng.choice([0, 0, 2]), has_key, charged, markup, until=rng.randint(-days, 2))

check(RECEIPTS, 3650, "GBP", 4, charged=0.5, markup="2.5", unusable=0.1)
for has_key in [True] * 250 + [False] * 50:
    count, days = rng.randint(1, 12), rng.choice([3, 8, 8, 200])
    home, gap = rng.choice(list(PLACES)), rng.choice([0, 1, 2, 4, 4, 30])
    charged, markup = rng.choice([0, 0.5, 1]), rng.choice([None, "2.5"])
    until, unusable = rng.choice([None, None, rng.randint(-days, 2)]), rng.choice([0.03, 0.1, 0.5])
    check(count, days, home, gap, rng.choice([0, 0, 2]), has_key, charged, markup, until, unusable)

# The runs have to have met each status and reason, and each provider's rates with and without each doubt.
wanted = {"final", "provisional", "incomplete", (FIRST, 0, True), (SECOND, 2, True)}
wanted |= {"no rate, since a provider failed", "no rate without CURRENCY_DATA_KEY", "no rate yet", "no rate is published"}
for provider in (FIRST, SECOND):
    wanted |= {(provider, 0, False), (provider, 1, False), (provider, 1, True)}

# So do those with a limit, for each pair of sources, and each status with and without a cut.
wanted |= {(cost, limit) for cost in (None, FIRST, SECOND) for limit in (None, FIRST, SECOND)}
wanted |= {"at the limit"} | {(status, is_cut) for status in ("final", "provisional") for is_cut in (False, True)}

# And so do the receipts from after a last day, for each provider and cause.
wanted |= {TOO_EARLY}
wanted |= {("after the last day", provider, cause) for provider in (FIRST, SECOND) for cause in (None, FAILED, RECENT)}

# Conversions have to have met unusable rates on old and recent days, and on one when the bank is closed.
wanted |= {("unusable", FIRST, True, False), ("unusable", FIRST, False, False)}
wanted |= {("unusable", SECOND, True, False), ("unusable", SECOND, True, True)}
assert wanted <= seen, wanted - seen
