#!/usr/bin/env python3
# Runs the built program on 100,000 receipts from ten years, over real sockets, and compares every
# line with a plain model in exact fractions. The providers' days and currencies have random holes.
import datetime
import http.server
import json
import math
import os
import random
import subprocess
import threading
import urllib.parse
from fractions import Fraction

RECEIPTS = int(os.environ.get("RECEIPTS", 100_000))
PLACES = {"EUR": 2, "USD": 2, "GBP": 2, "JPY": 0, "KWD": 3, "VND": 0}
DAY = datetime.timedelta(days=1)
DAYS = [datetime.date(2015, 1, 1) + DAY * i for i in range(3650)]
rng = random.Random(1)


def sheets(days, codes):
    def rate():
        return rng.randrange(1, 10**7) / 10 ** rng.randrange(1, 9)

    return {day: {code: rate() for code in codes if rng.random() < 0.7} for day in days}


# Each provider's name, base, rates and longest request, in the order of preference.
FIRST = ("Frankfurter", "EUR", sheets([d for d in DAYS if d.weekday() < 5], ["USD", "GBP", "JPY"]), 90)
SECOND = ("Currency Data", "USD", sheets(DAYS, ["EUR", "GBP", "JPY", "KWD", "VND"]), 365)
asked = []


class Providers(http.server.BaseHTTPRequestHandler):
    def do_GET(self):
        url = urllib.parse.urlparse(self.path)
        if url.path == "/second/timeframe":
            assert self.headers["apikey"] == "placeholder-key"
            query = dict(urllib.parse.parse_qsl(url.query))
            quotes = self.rates(SECOND, "USD", query["start_date"], query["end_date"])
            reply = {"success": True, "source": "USD", "quotes": quotes}
        else:
            reply = {"base": "EUR", "rates": self.rates(FIRST, "", *url.path.removeprefix("/first/").split(".."))}
        body = json.dumps(reply).encode()
        self.send_response(200)
        self.send_header("Content-Length", str(len(body)))
        self.end_headers()
        self.wfile.write(body)

    def rates(self, provider, prefix, first, last):
        name, _, by_day, max_days = provider
        first, last = map(datetime.date.fromisoformat, (first, last))
        assert (last - first).days < max_days
        asked.append(name)
        return {
            str(day): {prefix + code: rate for code, rate in sheet.items()}
            for day, sheet in by_day.items()
            if first <= day <= last
        }

    def log_message(self, *_):
        pass


def amount(units, code):
    whole, part = divmod(abs(units), 10 ** PLACES[code])
    return "-" * (units < 0) + str(whole) + (f".{part:0{PLACES[code]}}" if PLACES[code] else "")


def model(date, units, code, home, gap):
    """Returns the claimed units, or None, and the start of the line's source."""
    if code == home:
        return units, "no conversion"
    for name, base, by_day, _ in (FIRST, SECOND):
        for day in (date - DAY * age for age in range(gap + 1)):
            sheet = {**by_day.get(day, {}), base: 1}
            if code in sheet and home in sheet:
                spent = Fraction(abs(units), 10 ** PLACES[code])
                exact = spent / Fraction(str(sheet[code])) * Fraction(str(sheet[home])) * 10 ** PLACES[home]
                rounded = math.floor(exact + Fraction(1, 2))
                return (rounded if units > 0 else -rounded), f"{name} {day}:"
    return None, "no rate was found"


def check(count, home, gap):
    receipts = [(rng.choice(DAYS), rng.randrange(-10**4, 10**6), rng.choice(list(PLACES))) for _ in range(count)]
    with open("receipts.csv", "w") as file:
        file.write("date,amount,currency\n")
        file.writelines(f"{date},{amount(units, code)},{code}\n" for date, units, code in receipts)

    asked.clear()
    command = [os.environ["PROGRAM"], "receipts.csv", "--to", home, "--max-gap", str(gap)]
    run = subprocess.run(command, env={**os.environ, **settings}, capture_output=True, text=True, timeout=100)
    assert run.stderr == "", run.stderr
    lines = [" ".join(line.split()) for line in run.stdout.splitlines()]

    total, status = 0, "final"
    for number, (date, units, code) in enumerate(receipts, 2):
        claimed, source = model(date, units, code, home, gap)
        if claimed is None:
            figure, status = "- incomplete", "incomplete"
        else:
            figure, total = f"{amount(claimed, home)} {home} final", total + claimed
        expected = f"{number} {date} {amount(units, code)} {code} {figure} {source}"
        assert lines[number - 1].startswith(expected), (lines[number - 1], expected)

    assert lines[count + 1] == f"Total {amount(total, home)} {home} {status}", lines[count + 1]
    assert run.returncode == {"final": 0, "incomplete": 1}[status], run.returncode
    for name, _, _, max_days in (FIRST, SECOND):
        assert asked.count(name) <= math.ceil((len(DAYS) + gap) / max_days), asked


server = http.server.ThreadingHTTPServer(("127.0.0.1", int(os.environ["PORT"])), Providers)
threading.Thread(target=server.serve_forever, daemon=True).start()
url = f"http://127.0.0.1:{server.server_port}"
settings = {
    "FRANKFURTER_URL": f"{url}/first",
    "CURRENCY_DATA_URL": f"{url}/second",
    "CURRENCY_DATA_KEY": "placeholder-key",
}

check(RECEIPTS, "GBP", 4)
for home, gap in [("EUR", 0), ("USD", 1), ("JPY", 2), ("KWD", 100)]:
    check(2_000, home, gap)
