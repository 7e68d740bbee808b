// The column `charged`, and the limit that `--max-markup` puts on it.
import server/scenarios { CommandResult, Peers }
import /src/history { Provider }
import /src/main { with_providers }
import ./fake_providers {
  Providers, dollar_rates, dong_rates, good_key, set_rates, steady, yen_rates,
}
import ./runs { file_of, reason_in, row_in, run_claim, with_charges }

with scenarios
with Peers = Providers {}

// ## Charges

test "a charge in the home currency is claimed as it is, with no request" {
  with_providers(() => {
    rows: [Text] = [
      "2024-03-04,18500,JPY,Hotel,98.71 GBP",
      "2024-03-05,450000,VND,Dinner, 14.2 gbp ",
      "2024-03-06,35,GBP,Train,",
      "2024-03-08,-18500,JPY,Refund,-92.05 GBP",
    ]
    run = run_claim(file_of(rows, with_charges), key: good_key)
    expect run.stdout.lines() == [
      "Line  Date        Description       Spent     Claimed  Status  Source",
      "   2  2024-03-04  Hotel         18500 JPY   98.71 GBP  final   charged 98.71 GBP",
      "   3  2024-03-05  Dinner       450000 VND   14.20 GBP  final   charged 14.20 GBP",
      "   4  2024-03-06  Train         35.00 GBP   35.00 GBP  final   no conversion",
      "   5  2024-03-08  Refund       -18500 JPY  -92.05 GBP  final   charged -92.05 GBP",
      "                  Total                     55.86 GBP  final",
    ]
    expect run.exit_code == 0 and run.stderr == ""

    hotel = run_claim(file_of(["2026-12-03,18501,JPY,,98.71 GBP"], with_charges), key: good_key)
    expect row_in(hotel, 1) == "2026-12-03 18501 JPY 98.71 GBP final charged 98.71 GBP"
    expect Peers.asked.is_empty()
  })
}

test "a charge in another currency is converted, and the receipt's own needs no rate" {
  with_providers(() => {
    set_rates(:frankfurter, [steady(:frankfurter)])
    start = scenarios.checkpoint()
    run = run_claim(file_of(["2026-12-03,450000,VND,,18.00 USD"], with_charges), key: good_key)
    expect row_in(run, 1)
      == "2026-12-03 450000 VND 11.52 GBP final charged 18.00 USD at {dollar_rates}"
    expect run.exit_code == 0 and start.outgoing_calls("GET").size == 1
  })
}

test "a bare number or a charge of the other sign is listed as a mistake" {
  with_providers(() => {
    bare = file_of(["2024-03-04,35,GBP,Train,36.05"], with_charges)
    expect run_claim(bare, key: good_key) == CommandResult {
      exit_code: 2,
      stderr: "expenses: line 2: what was charged has to be an amount, one space and a currency, like 98.71 GBP\n",
    }

    rows: [Text] = ["2024-03-04,35,GBP,Train,36.05 GBP", "2024-03-08,-35,GBP,Refund,34.00 GBP"]
    expect run_claim(file_of(rows, with_charges), key: good_key) == CommandResult {
      exit_code: 2,
      stderr: "expenses: line 3: what was charged and the amount have to be both positive, both negative or both zero\n",
    }
  })
}

// ## The limit

test "a charge over its limit is cut, and so is a refund that falls short" {
  with_providers(() => {
    rows: [Text] = [
      "2024-03-04,100,GBP,Equal,102.50 GBP",
      "2024-03-04,100,GBP,Over,110 GBP",
      "2024-03-04,0.20,GBP,Half,0.25 GBP",
      "2024-03-05,-100,GBP,Short refund,-90 GBP",
      "2024-03-05,-100,GBP,Fair refund,-99 GBP",
      "2024-03-06,40,GBP,Cash,",
    ]
    run = run_claim(file_of(rows, with_charges), "--to GBP --max-markup 2.5", key: good_key)
    expect run.stdout.lines() == [
      "Line  Date        Description         Spent     Claimed  Status  Source",
      "   2  2024-03-04  Equal          100.00 GBP  102.50 GBP  final   charged 102.50 GBP; within limit 102.50 GBP",
      "   3  2024-03-04  Over           100.00 GBP  102.50 GBP  final   charged 110.00 GBP; cut to limit 102.50 GBP",
      "   4  2024-03-04  Half             0.20 GBP    0.21 GBP  final   charged 0.25 GBP; cut to limit 0.21 GBP",
      "   5  2024-03-05  Short refund  -100.00 GBP  -97.50 GBP  final   charged -90.00 GBP; cut to limit -97.50 GBP",
      "   6  2024-03-05  Fair refund   -100.00 GBP  -99.00 GBP  final   charged -99.00 GBP; within limit -97.50 GBP",
      "   7  2024-03-06  Cash            40.00 GBP   40.00 GBP  final   no conversion",
      "                  Total                       48.71 GBP  final",
      "",
      "CUT: the limit takes 15.04 GBP off 3 charges.",
    ]
    expect run.exit_code == 0 and run.stderr == "" and Peers.asked.is_empty()
  })
}

test "the largest markup doubles an expense's limit, and takes a refund's to zero" {
  with_providers(() => {
    rows: [Text] = [
      "2024-03-04,10,GBP,Taxi,25 GBP",
      "2024-03-05,-10,GBP,Refund,-4 GBP",
      "2024-03-06,0,GBP,Free bus,0 GBP",
    ]
    run = run_claim(file_of(rows, with_charges), "--to GBP --max-markup 100", key: good_key)
    expect run.stdout.lines() == [
      "Line  Date        Description       Spent    Claimed  Status  Source",
      "   2  2024-03-04  Taxi          10.00 GBP  20.00 GBP  final   charged 25.00 GBP; cut to limit 20.00 GBP",
      "   3  2024-03-05  Refund       -10.00 GBP  -4.00 GBP  final   charged -4.00 GBP; within limit 0.00 GBP",
      "   4  2024-03-06  Free bus       0.00 GBP   0.00 GBP  final   charged 0.00 GBP; within limit 0.00 GBP",
      "                  Total                    16.00 GBP  final",
      "",
      "CUT: the limit takes 5.00 GBP off 1 charge.",
    ]
    expect run.exit_code == 0 and run.stderr == ""
  })
}

test "a line is incomplete if its charge or its limit has no rate" {
  with_providers(() => {
    rows: [Text] = [
      "1998-06-01,150,CHF,Hotel,61.00 GBP",
      "1998-06-02,9000,JPY,Dinner,65.00 USD",
      "1998-06-03,10,GBP,Taxi,10.30 GBP",
    ]
    run = run_claim(file_of(rows, with_charges), "--to GBP --max-markup 0", key: good_key)
    expect run.stdout.lines() == [
      "Line  Date        Description       Spent    Claimed  Status      Source",
      "   2  1998-06-01  Hotel        150.00 CHF          -  incomplete  charged 61.00 GBP; no rate is published from CHF to GBP",
      "   3  1998-06-02  Dinner         9000 JPY          -  incomplete  charged 65.00 USD; no rate is published from USD to GBP",
      "   4  1998-06-03  Taxi          10.00 GBP  10.00 GBP  final       charged 10.30 GBP; cut to limit 10.00 GBP",
      "                  Total                    10.00 GBP  incomplete",
      "",
      "INCOMPLETE: the total leaves out 2 receipts.",
      "CUT: the limit takes 0.30 GBP off 1 charge.",
    ]
    expect run.exit_code == 1 and run.stderr == "" and Peers.asked.is_empty()
  })
}

test "a limit is rounded once, and takes one request" {
  with_providers(() => {
    set_rates(:frankfurter, [steady(:frankfurter)])
    start = scenarios.checkpoint()
    file = file_of(["2026-12-03,18501,JPY,,98.71 GBP"], with_charges)
    run = run_claim(file, "--to GBP --max-markup 3", key: good_key)
    expect row_in(run, 1)
      == "2026-12-03 18501 JPY 95.28 GBP final charged 98.71 GBP; cut to limit 95.28 GBP at {yen_rates}"
    expect run.stdout.ends_with("final\n\nCUT: the limit takes 3.43 GBP off 1 charge.\n")
    expect run.exit_code == 0 and start.outgoing_calls("GET").size == 1
  })
}

test "a charge and its limit each choose their own provider" {
  with_providers(() => {
    for provider in Provider.all { set_rates(provider, [steady(provider)]) }
    file = file_of(["2026-12-03,450000,VND,,18.00 USD"], with_charges)
    start = scenarios.checkpoint()
    run = run_claim(file, "--to GBP --max-markup 3", key: good_key)
    expect row_in(run, 1)
      == "2026-12-03 450000 VND 11.52 GBP final charged 18.00 USD at {dollar_rates}; within limit 11.87 GBP at {dong_rates}"
    expect run.exit_code == 0
    expect start.outgoing_calls("GET").size == 2
      and start.outgoing_calls("GET /timeframe").size == 1

    keyless = run_claim(file, "--to GBP --max-markup 3")
    expect reason_in(keyless) == "charged 18.00 USD; no rate without CURRENCY_DATA_KEY"
  })
}

test "a charge that's within a provisional limit is provisional" {
  with_providers(() => {
    set_rates(:frankfurter, [steady(:frankfurter), "2026-12-03 none"])
    file = file_of(["2026-12-03,18501,JPY,,90.00 GBP"], with_charges)
    run = run_claim(file, "--to GBP --max-markup 3", key: good_key)
    expect row_in(run, 1).starts_with(
      "2026-12-03 18501 JPY 90.00 GBP provisional charged 90.00 GBP; within limit 95.28 GBP at Frankfurter 2026-12-02: "
    )
    expect run.exit_code == 3
  })
}

test "a limit changes nothing for a file with no charges" {
  with_providers(() => {
    rows: [Text] = [
      "2026-06-01,1,EUR", "2027-02-10,250100,VND", "2027-03-01,5,JPY", "2027-03-01,5,GBP",
    ]
    plain = run_claim(file_of(rows), key: good_key)
    asked = Peers.asked
    file = file_of(rows.map(row => "{row},,"), with_charges)
    expect run_claim(file, "--to GBP --max-markup 3", key: good_key) == plain
    expect Peers.asked[asked.size..].sorted() == asked.sorted()
  })
}

test "a limit that isn't a percentage stops the run before any request" {
  with_providers(() => {
    percent = each("-1", "100.01", "2.505", "3%", "")
    file = file_of(["2026-12-03,18501,JPY,,98.71 GBP"], with_charges)
    run = run_claim(file, "--to GBP --max-markup={percent}", key: good_key)
    expect run.exit_code == 2 and run.stdout == "" and run.stderr.contains("from 0 to 100")
    expect Peers.asked.is_empty()
  })
}
