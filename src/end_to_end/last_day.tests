// The last day for rates, which `--rates-until` names.
import server/scenarios { CommandResult, Peers }
import /src/main { with_providers }
import ./fake_providers {
  Providers, dollar_rates, dong_rates, good_key, set_rates, steady, thursday,
}
import ./runs { file_of, reason_in, requests_since, row_in, run_claim, with_charges }

with scenarios
with Peers = Providers {}

test "the last day is the first remark, and changes no line that needs no conversion" {
  with_providers(() => {
    rows: [Text] = [
      "2024-03-04,35,GBP,Train,",
      "2024-03-06,18500,JPY,Hotel,98.71 GBP",
      "2024-03-07,12.50,GBP,Taxi,",
    ]
    run = run_claim(file_of(rows, with_charges), "--to GBP --rates-until 2024-03-05", key: good_key)
    expect run.stdout.lines() == [
      "Line  Date        Description      Spent     Claimed  Status  Source",
      "   2  2024-03-04  Train        35.00 GBP   35.00 GBP  final   no conversion",
      "   3  2024-03-06  Hotel        18500 JPY   98.71 GBP  final   charged 98.71 GBP",
      "   4  2024-03-07  Taxi         12.50 GBP   12.50 GBP  final   no conversion",
      "                  Total                   146.21 GBP  final",
      "",
      "RATES: no day after 2024-03-05 is used.",
    ]
    expect run.exit_code == 0 and run.stderr == ""

    mixed =
      file_of(["1998-06-01,150,CHF,Hotel,", "2024-03-06,100,GBP,Dinner,110 GBP"], with_charges)
    cut = run_claim(mixed, "--to GBP --max-markup 3 --rates-until 2024-03-05", key: good_key)
    expect cut.stdout.lines() == [
      "Line  Date        Description       Spent     Claimed  Status      Source",
      "   2  1998-06-01  Hotel        150.00 CHF           -  incomplete  no rate is published from CHF to GBP",
      "   3  2024-03-06  Dinner       100.00 GBP  103.00 GBP  final       charged 110.00 GBP; cut to limit 103.00 GBP",
      "                  Total                    103.00 GBP  incomplete",
      "",
      "RATES: no day after 2024-03-05 is used.",
      "INCOMPLETE: the total leaves out 1 receipt.",
      "CUT: the limit takes 7.00 GBP off 1 charge.",
    ]
    expect cut.exit_code == 1 and cut.stderr == "" and Peers.asked.is_empty()
  })
}

test "a last day that's more than the gap before a receipt only leaves out a foreign one" {
  with_providers(() => {
    file = "date,amount,currency,description\n2024-03-10,16000,JPY,Taxi\n2024-03-10,4,GBP,Bus\n"
    run = run_claim(file, "--to GBP --rates-until 2024-03-05")
    expect run.stdout.lines() == [
      "Line  Date        Description      Spent   Claimed  Status      Source",
      "   2  2024-03-10  Taxi         16000 JPY         -  incomplete  no rate, since --rates-until is earlier than --max-gap allows",
      "   3  2024-03-10  Bus           4.00 GBP  4.00 GBP  final       no conversion",
      "                  Total                   4.00 GBP  incomplete",
      "",
      "RATES: no day after 2024-03-05 is used.",
      "INCOMPLETE: the total leaves out 1 receipt.",
    ]
    expect run.exit_code == 1 and run.stderr == "" and Peers.asked.is_empty()
  })
}

test "a last day in the future only adds its remark" {
  with_providers(() => {
    file = file_of(["2024-03-04,5,EUR,Coffee,"], with_charges)
    run = run_claim(file, "--to EUR --rates-until 2099-12-31")
    expect run.stdout.lines() == [
      "Line  Date        Description     Spent   Claimed  Status  Source",
      "   2  2024-03-04  Coffee       5.00 EUR  5.00 EUR  final   no conversion",
      "                  Total                  5.00 EUR  final",
      "",
      "RATES: no day after 2099-12-31 is used.",
    ]
    expect run.exit_code == 0

    foreign = file_of(["2027-02-10,250100,VND", "2027-03-02,5,JPY"])
    plain = run_claim(foreign, key: good_key)
    asked = Peers.asked
    stdout = plain.stdout.replace("\n\n", "\n\nRATES: no day after 9999-12-31 is used.\n")
    expect run_claim(foreign, "--to GBP --rates-until 9999-12-31", key: good_key)
      == CommandResult { ..plain, stdout }
    expect Peers.asked[asked.size..] == asked
  })
}

test "a last day that isn't a real date, written like a receipt's, stops the run" {
  with_providers(() => {
    date = each("2023-02-29", "2026-12-8", "20261208", "08/12/2026", "2026-12-08T00:00:00Z", "")
    run = run_claim(file_of(["2026-12-03,5,EUR"]), "--to GBP --rates-until={date}")
    expect run.exit_code == 2 and run.stdout == "" and run.stderr.contains("--rates-until")
    expect Peers.asked.is_empty()
  })
}

// The yen and the dong were steady until they moved on Wednesday, and Frankfurter has yet to
// publish Thursday's rates.
const euro_moves: List<Text> = [steady(:frankfurter), "2026-12-09 JPY 200", "{thursday} none"]
const dollar_moves: List<Text> = [steady(:currency_data), "2026-12-09..{thursday} VND 20000"]

test "today's receipt is final at once at the last day's rate" {
  with_providers(today: thursday, () => {
    set_rates(:frankfurter, euro_moves)
    file = file_of(["2026-12-10,16000,JPY"])
    waiting = run_claim(file, key: good_key)
    expect waiting.exit_code == 3 and row_in(waiting, 1).contains("64.00 GBP provisional")

    start = scenarios.checkpoint()
    tuesday = run_claim(file, "--to GBP --rates-until 2026-12-08", key: good_key)
    expect row_in(tuesday, 1)
      == "2026-12-10 16000 JPY 80.00 GBP final Frankfurter 2026-12-08: 1 EUR = 160 JPY, 1 EUR = 0.8 GBP (via EUR)"
    expect tuesday.exit_code == 0 and requests_since(start) == ["/2026-12-06..2026-12-08"]

    wednesday = run_claim(file, "--to GBP --rates-until 2026-12-09", key: good_key)
    expect wednesday.exit_code == 0 and row_in(wednesday, 1).contains("64.00 GBP final")
  })
}

test "a charge and its limit both use the last day, and neither provider is asked past it" {
  with_providers(today: thursday, () => {
    set_rates(:frankfurter, euro_moves)
    set_rates(:currency_data, dollar_moves)
    start = scenarios.checkpoint()
    file = file_of(["2026-12-09,450000,VND,,18.00 USD"], with_charges)
    run = run_claim(file, "--to GBP --max-markup 3 --rates-until 2026-12-08", key: good_key)
    source = "charged 18.00 USD at {dollar_rates}; within limit 11.87 GBP at {dong_rates}"
    expect row_in(run, 1)
      == "2026-12-09 450000 VND 11.52 GBP final {source.replace("2026-12-03", "2026-12-08")}"
    expect run.exit_code == 0
      and requests_since(start) == [
        "/2026-12-05..2026-12-08",
        "/timeframe?start_date=2026-12-05&end_date=2026-12-08&source=USD",
      ]
  })
}

test "a last day that's a Sunday gives Friday's rate, and an earlier receipt keeps its own" {
  with_providers(today: thursday, () => {
    set_rates(:frankfurter, euro_moves)
    start = scenarios.checkpoint()
    file = file_of(["2026-12-03,16000,JPY", "2026-12-07,16000,JPY"])
    run = run_claim(file, "--to GBP --rates-until 2026-12-06", key: good_key)
    expect row_in(run, 1).contains("final Frankfurter 2026-12-03: ")
    expect row_in(run, 2).contains("final Frankfurter 2026-12-04: ")
    expect row_in(run, 3) == "160.00 GBP final"
    expect run.exit_code == 0 and requests_since(start) == ["/2026-11-29..2026-12-06"]
  })
}

test "a line is still provisional while the last day is missing" {
  with_providers(today: thursday, () => {
    set_rates(:frankfurter, euro_moves + ["2026-12-08 none"])
    file = file_of(["2026-12-10,16000,JPY"])
    run = run_claim(file, "--to GBP --rates-until 2026-12-08", key: good_key)
    expect row_in(run, 1).contains("80.00 GBP provisional Frankfurter 2026-12-07: ")
    expect run.exit_code == 3
      and run.stdout.lines().last_items(2) == [
        "RATES: no day after 2026-12-08 is used.",
        "PROVISIONAL: 1 amount may change, since a request for rates failed. Run this again once it works.",
      ]
  })
}

test "a last day never gives a receipt a rate that's older than the gap" {
  with_providers(today: thursday, () => {
    set_rates(:frankfurter, euro_moves)
    set_rates(:currency_data, dollar_moves)
    file = file_of(["2026-12-10,16000,JPY"])
    start = scenarios.checkpoint()
    run = run_claim(file, "--to GBP --rates-until 2026-12-04", key: good_key)
    expect reason_in(run) == "no rate, since --rates-until is earlier than --max-gap allows"
    expect run.stderr == "" and requests_since(start).is_empty()

    // Sunday is within the gap, but Friday's rate isn't.
    sunday = run_claim(file, "--to GBP --rates-until 2026-12-06", key: good_key)
    expect reason_in(sunday) == "no rate is published from JPY to GBP"

    wider = run_claim(file, "--to GBP --rates-until 2026-12-04 --max-gap 6", key: good_key)
    expect wider.exit_code == 0 and row_in(wider, 1).contains("final Frankfurter 2026-12-04: ")
  })
}
