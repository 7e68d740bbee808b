#!/usr/bin/env python3
# Runs the built program over real sockets, and compares what it prints and what it asks for with a
# plain model in exact fractions. There's one run of 100,000 receipts from ten years, and many small
# ones around today. The providers' days and currencies have random holes, and some requests fail.
import collections
import datetime
import functools
import http.server
import json
import math
import os
import random
import re
import subprocess
import threading
from decimal import Decimal
from fractions import Fraction

RECEIPTS = int(os.environ.get("RECEIPTS", 100_000))
PLACES = {"EUR": 2, "USD": 2, "GBP": 2, "JPY": 0, "KWD": 3, "VND": 0}
rng = random.Random(1)


def utc_date():
    return datetime.datetime.now(datetime.timezone.utc).date()


# A day is a count from today, so yesterday is -1. Only weekends and holidays vary with the date.
today = utc_date()


def date_of(day):
    return today + datetime.timedelta(days=day)


def day_of(text):
    return (datetime.date.fromisoformat(text) - today).days


@functools.cache
def easter(year):
    """By Gauss's method, which isn't the program's. Its constants hold from 1900 to 2099."""
    moon = (19 * (year % 19) + 24) % 30
    sunday = (2 * (year % 4) + 4 * (year % 7) + 6 * moon + 5) % 7
    is_week_late = moon >= 28 and sunday == 6
    return datetime.date(year, 3, 22) + datetime.timedelta(days=moon + sunday - 7 * is_week_late)


def is_bank_open(date):
    return not (
        date.isoweekday() in (6, 7)
        or (date.month, date.day) in [(1, 1), (5, 1), (12, 25), (12, 26)]
        or (date - easter(date.year)).days in (-2, 1)
        or str(date) in ("1999-12-31", "2001-12-31")
    )


class Provider:
    def __init__(self, name, base, codes, max_days, is_live, is_due):
        self.name, self.base, self.codes, self.max_days = name, base, codes, max_days
        self.is_live, self.is_due = is_live, is_due

    def publish(self, days, outages):
        """Makes up rates for most of these days. A request fails if it includes one of the outages."""

        def rate():
            return rng.randrange(1, 10**7) / 10 ** rng.randrange(1, 9)

        loss, works_holidays = rng.choice([0, 0.05, 0.3]), rng.random() < 0.3
        self.sheets, self.blanks, self.outages = {}, {}, outages
        for day in days:
            sheet = {code: rate() for code in self.codes if rng.random() < 0.7}
            is_out = rng.random() >= loss and (works_holidays or self.is_due(date_of(day)))
            self.sheets[day] = sheet if is_out else {}

            # How the day is sent if it has no rates. None leaves it out.
            self.blanks[day] = rng.choice([None, {}, [], dict.fromkeys(self.codes)])

    def forget_requests(self):
        self.asked, self.failed, self.missing, self.failed_days = [], [], [], set()

    def answer(self, first, last, prefix):
        """Returns the rates by date, or None if the request is to fail."""
        first, last = day_of(first), day_of(last)
        self.asked.append((first, last))
        if any(first <= day <= last for day in self.outages):
            self.failed.append((first, last))
            self.failed_days.update(range(first, last + 1))
            return None

        # A missing day counts as one whose request failed.
        for day in range(first, last + 1):
            if day < -1 and self.is_due(date_of(day)) and not self.sheets[day]:
                self.missing.append(day)
                self.failed_days.add(day)

        # The day before is sent too, and has to be ignored.
        return {
            str(date_of(day)): sent and {prefix + code: rate for code, rate in sent.items()}
            for day in range(first - 1, last + 1)
            if (sent := self.sheets.get(day) or self.blanks.get(day)) is not None
        }


# No receipt is in CHF.
FIRST = Provider("Frankfurter", "EUR", ["USD", "GBP", "JPY", "CHF"], 90, is_live=False, is_due=is_bank_open)
SECOND = Provider("Currency Data", "USD", ["EUR", "GBP", "JPY", "KWD", "VND", "CHF"], 365, is_live=True, is_due=lambda _: True)


class Handler(http.server.BaseHTTPRequestHandler):
    # A request may only name its dates, and only the second provider gets the key.
    def do_GET(self):
        date = r"(\d{4}-\d\d-\d\d)"
        if span := re.fullmatch(rf"/second/timeframe\?start_date={date}&end_date={date}&source=USD", self.path):
            assert self.headers["apikey"] == "placeholder-key"
            quotes = SECOND.answer(*span.groups(), "USD")
            status, reply = 200, {"success": quotes is not None, "source": "USD", "quotes": quotes}
        else:
            assert "placeholder-key" not in str(self.headers)
            rates = FIRST.answer(*re.fullmatch(rf"/first/{date}\.\.{date}", self.path).groups(), "")
            status, reply = 404 if rates is None else 200, {"amount": 1.0, "base": "EUR", "rates": rates}
        body = json.dumps(reply).encode()
        self.send_response(status)
        self.send_header("Content-Length", str(len(body)))
        self.end_headers()
        self.wfile.write(body)

    def log_message(self, *_):
        pass


def amount(units, code):
    whole, part = divmod(abs(units), 10 ** PLACES[code])
    return "-" * (units < 0) + str(whole) + (f".{part:0{PLACES[code]}}" if PLACES[code] else "") + f" {code}"


def quotes_text(base, sheet, code, home):
    def quote(counter):
        return f"1 {base} = {Decimal(str(sheet[counter])).normalize():f} {counter}"

    if code == base:
        return quote(home)
    if home == base:
        return f"{quote(code)} (inverted)"
    return f"{quote(code)}, {quote(home)} (via {base})"


# `doubts` has the reasons why a later run could give another figure.
Line = collections.namedtuple("Line", "claimed provider source doubts")


def model(date, units, code, home, gap, has_key):
    """Tries each provider's days in the order of preference, and notes any that could yet differ."""
    if code == home:
        return Line(units, None, "no conversion", set())
    doubts = set()
    for provider in (FIRST, SECOND) if has_key else (FIRST,):
        for day in range(date, date - gap - 1, -1):
            sheet = {**provider.sheets.get(day, {}), provider.base: 1}
            is_usable = code in sheet and home in sheet and day not in provider.failed_days
            if day in provider.failed_days:
                doubts.add("a request for rates failed")
            if day >= -1 and (provider.is_live or not is_usable):
                doubts.add("recent rates aren't settled")
            if is_usable:
                spent = Fraction(abs(units), 10 ** PLACES[code])
                exact = spent / Fraction(str(sheet[code])) * Fraction(str(sheet[home])) * 10 ** PLACES[home]
                rounded = math.floor(exact + Fraction(1, 2))
                source = f"{provider.name} {date_of(day)}: {quotes_text(provider.base, sheet, code, home)}"
                return Line(rounded if units > 0 else -rounded, provider, source, doubts)
    if "a request for rates failed" in doubts:
        return Line(None, None, "no rate, since a provider failed", set())
    if not has_key and date - gap <= 0:
        return Line(None, None, "no rate without CURRENCY_DATA_KEY", set())
    return Line(None, None, "no rate yet" if date >= -1 else f"no rate is published from {code} to {home}", set())


def status_of(line):
    return "incomplete" if line.claimed is None else "provisional" if line.doubts else "final"


def check_requests(provider, dates, gap):
    needed = {day for date in set(dates) for day in range(date - gap, min(date, 0) + 1)}
    asked = [day for first, last in provider.asked for day in range(first, last + 1)]
    assert needed <= set(asked) and len(asked) == len(set(asked)), (provider.name, provider.asked)
    for first, last in provider.asked:
        assert first in needed and last in needed and last - first < provider.max_days, (provider.name, first, last)

    # The program plans from the oldest day, and this counts from the newest.
    fewest = 0
    while needed:
        newest, fewest = max(needed), fewest + 1
        needed = {day for day in needed if day <= newest - provider.max_days}
    assert len(provider.asked) == fewest, (provider.name, provider.asked, fewest)


def check_remarks(remarks, lines):
    statuses = collections.Counter(map(status_of, lines))
    counts = collections.Counter()
    for remark in filter(None, remarks):
        if found := re.fullmatch(r"INCOMPLETE: the total leaves out ([\d,]+) receipts?\.", remark):
            counts["incomplete"] += int(found[1].replace(",", ""))
        else:
            found = re.fullmatch(r"PROVISIONAL: ([\d,]+) amounts? may change, since (.*?)\. Run this .*", remark)
            count = int(found[1].replace(",", ""))
            assert count <= sum(found[2] in line.doubts for line in lines), remark
            counts["provisional"] += count
    assert all(counts[status] == statuses[status] for status in ("incomplete", "provisional")), remarks


def check_warnings(warnings):
    """They name each request that failed and each day that's missing, once."""
    named = []
    for warning in warnings:
        name, days = re.match(r"expenses: (.*?) gave no rates for (.*?): ", warning).groups()
        named += [(name, each) for each in days.split(", ")]

    expected = []
    for provider in (FIRST, SECOND):
        expected += [(provider.name, f"{date_of(first)} to {date_of(last)}") for first, last in sorted(provider.failed)]
        expected += [(provider.name, str(date_of(day))) for day in sorted(provider.missing)]
    assert named == expected, warnings


def run_program(receipts, home, gap, has_key):
    global today
    while True:
        today = utc_date()
        FIRST.forget_requests()
        SECOND.forget_requests()
        with open("receipts.csv", "w") as file:
            file.write("date,amount,currency\n")
            file.writelines(f"{date_of(day)},{amount(units, code).replace(' ', ',')}\n" for day, units, code in receipts)
        command = [os.environ["PROGRAM"], "receipts.csv", "--to", home, "--max-gap", str(gap)]
        env = {**os.environ, **settings, "CURRENCY_DATA_KEY": "placeholder-key" if has_key else ""}
        run = subprocess.run(command, env=env, capture_output=True, text=True, timeout=100)

        # If midnight has passed, there's no telling which day the program saw.
        if utc_date() == today:
            return run


seen = set()


def check(count, days, home, gap, outages=0, has_key=True):
    """Claims for `count` receipts from the last `days` days or tomorrow."""
    past = range(-days - gap, 1)
    FIRST.publish(past, rng.sample(past, rng.randint(0, outages)))
    SECOND.publish(past, rng.sample(past, rng.randint(0, outages)))
    receipts = [(rng.randint(-days, 1), rng.randrange(-10**4, 10**6), rng.choice(list(PLACES))) for _ in range(count)]
    run = run_program(receipts, home, gap, has_key)

    printed = [" ".join(line.split()) for line in run.stdout.splitlines()]
    lines = [model(*receipt, home, gap, has_key) for receipt in receipts]
    for number, ((day, units, code), line) in enumerate(zip(receipts, lines), 2):
        claimed = "-" if line.claimed is None else amount(line.claimed, home)
        expected = f"{number} {date_of(day)} {amount(units, code)} {claimed} {status_of(line)} {line.source}"
        assert printed[number - 1] == expected, (printed[number - 1], expected)
        seen.add((line.provider, len(line.doubts), day >= -1))
        if line.claimed is None:
            seen.add(line.source.split(" from ")[0])

    status = max(map(status_of, lines), key=["final", "provisional", "incomplete"].index)
    total = sum(line.claimed or 0 for line in lines)
    assert printed[count + 1] == f"Total {amount(total, home)} {status}", printed[count + 1]
    assert run.returncode == {"final": 0, "incomplete": 1, "provisional": 3}[status], run.returncode
    seen.add(status)
    check_remarks(printed[count + 2 :], lines)

    # With no key nothing is sent, and the warnings have to name what would have been.
    if not has_key:
        assert not SECOND.asked, SECOND.asked
        unsent = re.findall(r"for (\S+) to (\S+): CURRENCY_DATA_KEY isn't set", run.stderr)
        SECOND.asked = SECOND.failed = [(day_of(first), day_of(last)) for first, last in unsent]
    check_warnings(run.stderr.splitlines())

    foreign = [(day, line) for (day, _, code), line in zip(receipts, lines) if code != home]
    check_requests(FIRST, [day for day, _ in foreign], gap)
    check_requests(SECOND, [day for day, line in foreign if line.provider is not FIRST], gap)


server = http.server.ThreadingHTTPServer(("127.0.0.1", int(os.environ["PORT"])), Handler)
threading.Thread(target=server.serve_forever, daemon=True).start()
url = f"http://127.0.0.1:{server.server_port}"
settings = {
    "FRANKFURTER_URL": f"{url}/first",
    "CURRENCY_DATA_URL": f"{url}/second",
}

check(RECEIPTS, 3650, "GBP", 4)
for home, gap in [("EUR", 0), ("USD", 1), ("JPY", 2), ("KWD", 100)]:
    check(2_000, 3650, home, gap)
    check(2_000, 3650, home, gap, outages=8)

# With few receipts, a request too many or too few shows. Those of the last days may be provisional.
for has_key in [True] * 300 + [False] * 100:
    count, days = rng.randint(1, 12), rng.choice([3, 8, 200, 1000])
    home, gap = rng.choice(list(PLACES)), rng.choice([0, 1, 2, 4, 30, 120])
    check(count, days, home, gap, outages=rng.choice([0, 0, 2]), has_key=has_key)

# The runs have to have met each status and reason, and each provider's rates with and without each doubt.
wanted = {"final", "provisional", "incomplete", (FIRST, 0, True), (SECOND, 2, True)}
wanted |= {"no rate, since a provider failed", "no rate without CURRENCY_DATA_KEY", "no rate yet", "no rate is published"}
for provider in (FIRST, SECOND):
    wanted |= {(provider, 0, False), (provider, 1, False), (provider, 1, True)}
assert wanted <= seen, wanted - seen
