// Which lines an unusable rate affects, and which it leaves alone.
import server/scenarios { Peers }
import /src/history { Provider }
import /src/main { with_providers }
import ./fake_providers {
  Providers, autumn, dollar_rates, good_key, set_rates, steady, thursday, yen_rates,
}
import ./runs { file_of, reason_in, requests_since, row_in, run_claim, with_charges }

with scenarios
with Peers = Providers {}

const failed_request_remark = "since a request for rates failed. Run this again once it works.\n"

test "an unusable rate for the kip doesn't lose the receipts in dong" {
  (date, sent, kip, total, exit_code) = each(
    (some("2026-11-01"), "0", "6.40 GBP final Currency Data 2026-11-20:", "29.44 GBP final", 0),
    (
      some("2026-11-20"),
      "0",
      "6.40 GBP provisional Currency Data 2026-11-19:",
      "29.44 GBP provisional",
      3,
    ),
    (
      none,
      "1.0324567890123456e-05",
      "- incomplete no rate, since a provider failed",
      "23.04 GBP incomplete",
      1,
    ),
  )
  with_providers(today: thursday, () => {
    set_rates(:frankfurter, [steady(:frankfurter)])
    set_rates(:currency_data, [steady(:currency_data), "{date else autumn} LAK {sent}"])
    start = scenarios.checkpoint()
    file = file_of(["2026-10-20,450000,VND", "2026-11-20,210000,LAK", "2026-12-03,450000,VND"])
    run = run_claim(file, key: good_key)
    expect row_in(run, 1).contains("11.52 GBP final Currency Data 2026-10-20:")
    expect row_in(run, 2).contains(kip)
    expect row_in(run, 3).contains("11.52 GBP final Currency Data 2026-12-03:")
    expect row_in(run, 4) == total and run.exit_code == exit_code
    expect run.stdout.ends_with(failed_request_remark) == (exit_code == 3)
    expect run.stderr.starts_with(
      "expenses: Currency Data gave no LAK rate for {date else "2026-10-16"}"
    )
    expect requests_since(start) == [
      "/2026-10-16..2026-12-03",
      "/timeframe?start_date=2026-10-16&end_date=2026-12-03&source=USD",
    ]
  })
}

test "an unusable rate's day is missing for just the conversions that need its currency" {
  (code, sent, dollar_status, dollar_date) =
    each(("JPY", "-160", "final", "2026-12-03"), ("GBP", "0", "provisional", "2026-12-02"))
  with_providers(today: thursday, () => {
    set_rates(:frankfurter, [steady(:frankfurter), "2026-12-03 {code} {sent}"])
    start = scenarios.checkpoint()
    run = run_claim(file_of(["2026-12-03,16000,JPY", "2026-12-03,125,USD"]), key: good_key)
    expect row_in(run, 1)
      == "2026-12-03 16000 JPY 80.00 GBP provisional {yen_rates.replace("12-03", "12-02")}"
    expect row_in(run, 2)
      == "2026-12-03 125.00 USD 80.00 GBP {dollar_status} {dollar_rates.replace("2026-12-03", dollar_date)}"
    expect run.exit_code == 3 and run.stdout.ends_with(failed_request_remark)
    expect run.stderr
      == "expenses: Frankfurter gave no {code} rate for 2026-12-03: what it sent isn't a usable number\n"
    expect requests_since(start) == ["/2026-11-29..2026-12-03"]
  })
}

test "a due day whose only rate is unusable is missing for everyone" {
  with_providers(() => {
    set_rates(:frankfurter, ["2027-02-10 GBP {each("0", `"high"`)}"])
    run = run_claim(file_of(["2027-02-10,1,EUR"]), "--to GBP --max-gap 0")
    expect reason_in(run) == "no rate, since a provider failed"
    expect run.stderr.lines()[..2] == [
      "expenses: Frankfurter gave no rates for 2027-02-10: they're due, but missing",
      "expenses: Frankfurter gave no GBP rate for 2027-02-10: what it sent isn't a usable number",
    ]

    other = run_claim(file_of(["2027-02-10,1,EUR"]), "--to JPY --max-gap 0")
    expect reason_in(other) == "no rate, since a provider failed"
    expect not other.stderr.contains("GBP")
  })
}

test "an unusable rate counts on a weekend or a recent day, since it would be used if corrected" {
  with_providers(() => {
    (friday, date) = each(("2026-12-04", "2026-12-05"), ("2027-02-26", "2027-03-01"))
    set_rates(:frankfurter, ["{friday} GBP 0.8", "{date} GBP 0"])
    run = run_claim(file_of(["{date},100,EUR"]))
    expect row_in(run, 1).contains("80.00 GBP provisional Frankfurter {friday}")
    expect run.stdout.ends_with(failed_request_remark)
  })
}

test "an unusable rate that no conversion would ask that provider for changes nothing" {
  (provider, code) = each(
    (Provider.frankfurter, "EUR"),
    (Provider.frankfurter, "CHF"),
    (Provider.currency_data, "USD"),
    (Provider.currency_data, "JPY"),
  )
  with_providers(today: thursday, () => {
    other: Provider = if provider == :frankfurter { :currency_data } else { :frankfurter }
    set_rates(provider, [steady(provider), "{autumn} {code} 0"])
    set_rates(other, [steady(other)])
    file = file_of(["2026-12-03,1,EUR", "2026-12-03,1,JPY", "2026-12-03,1,VND"])
    run = run_claim(file, "--to USD", key: good_key)
    expect run.exit_code == 0 and run.stderr == ""
  })
}

test "an unusable rate for a charged receipt's own currency gets no warning, if there's no limit" {
  with_providers(() => {
    set_rates(:frankfurter, ["2026-12-03 JPY 0 USD 1.25 GBP 0.8"])
    file = file_of(["2026-12-03,2300,JPY,,18.00 USD"], with_charges)
    run = run_claim(file, "--to GBP --max-gap 0", key: good_key)
    expect run.exit_code == 0 and run.stderr == ""
  })
}

test "Currency Data stands in provisionally while Frankfurter's rate is unusable" {
  with_providers(today: thursday, () => {
    set_rates(:frankfurter, [steady(:frankfurter), "{autumn} USD 0"])
    set_rates(:currency_data, [steady(:currency_data)])
    run = run_claim(file_of(["2026-12-01,125,USD"]), key: good_key)
    expect row_in(run, 1).contains("80.00 GBP provisional Currency Data 2026-12-01")
    expect run.stderr.lines() == [
      "expenses: Frankfurter gave no USD rate for 2026-11-27, 2026-11-30: what it sent isn't a usable number",
      "expenses: Frankfurter gave no USD rate for 2026-12-01: what it sent isn't a usable number",
    ]
  })
}

type Code = jpy | usd | gbp | vnd | lak | eur
type DayOfDecember = Int where 3 <= it <= 10

table Junk | text: Str {
  zero     | "0"
  negative | "-1.5"
  too_fine | "1.0324567890123456e-05"
  too_big  | "1e19"
  words    | `"closed"`
  list     | "[1]"
}

// The rate is unusable on every day if `day` is none.
data Slip { provider: Provider, code: Code, day: DayOfDecember?, junk: Junk }
type FewSlips = List<Slip> where it.size <= 4

fn Slip.currency(self) -> Text { @code.name.upper_ascii() }

fn Slip.line(self) -> Text {
  dates = @day.map(number => "2026-12-{number.zero_pad(2)}") else autumn
  "{dates} {@currency()} {@junk.text}"
}

test "an unusable rate harms only lines that need it, and correcting it changes no final line" (
  slips: FewSlips,
  day: DayOfDecember,
) {
  with_providers(today: thursday, () => {
    for provider in Provider.all {
      own = slips.filter(slip => slip.provider == provider)
      set_rates(provider, [steady(provider)] + own.map(slip => slip.line()))
    }

    codes: [Str] = ["JPY", "USD", "VND", "LAK", "EUR"]
    rows = codes.map(code => "2026-12-{day.zero_pad(2)},1000,{code}")
    run = run_claim(file_of(rows), key: good_key)
    for provider in Provider.all { set_rates(provider, [steady(provider)]) }
    corrected = run_claim(file_of(rows), key: good_key)

    for at, code in codes {
      figure = row_in(run, at + 1)
      needs_slip = slips.any(
        slip => slip.currency() != slip.provider.base_code and [code, "GBP"].has(slip.currency())
      )
      if figure.contains(" final ") or not needs_slip { expect figure == row_in(corrected, at + 1) }
    }
  })
}
