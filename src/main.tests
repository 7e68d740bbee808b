// These tests run the real main against fake providers, on a simulated network and clock. So do
// those in end_to_end/, which has a file for each subject.
import server/scenarios { CommandResult, Peers, peer_address, run_command }
import ./end_to_end/fake_providers { Providers, date_of }
import ./end_to_end/runs { file_of, run_claim }

with scenarios
with Peers = Providers {}

// The scene begins at 09:00 UTC, and by default on a Monday.
pub fn with_providers(today: Str = "2027-03-01", scene: fn()) {
  settings: [Str] = [
    "FRANKFURTER_URL={peer_address("frankfurter")}",
    "CURRENCY_DATA_URL={peer_address("currency-data")}",
  ]
  scenarios.run(main, autostart: false, settings: settings, () => {
    start = time.date(Moment.from_ms(scenarios.checkpoint().at))
    scenarios.move_clock(date_of(today).start_of_day() - start.start_of_day())
    scene()
  })
}

// ## A whole claim

test "README.md's first claim needs no key and no request" {
  with_providers(() => {
    file = """
      date,amount,currency,description,charged
      2026-12-03,18500,JPY,Hotel,98.71 GBP
      2026-12-04,450000,VND,Dinner,14.20 GBP
      2026-12-06,35,GBP,Train home,
      """
    run = run_claim(file)
    expect run.stdout.lines() == [
      "Line  Date        Description       Spent     Claimed  Status  Source",
      "   2  2026-12-03  Hotel         18500 JPY   98.71 GBP  final   charged 98.71 GBP",
      "   3  2026-12-04  Dinner       450000 VND   14.20 GBP  final   charged 14.20 GBP",
      "   4  2026-12-06  Train home    35.00 GBP   35.00 GBP  final   no conversion",
      "                  Total                    147.91 GBP  final",
    ]
    expect run.exit_code == 0 and run.stderr == "" and Peers.asked.is_empty()
  })
}

test "a trip takes one request, and a receipt in the home currency takes none" {
  with_providers(() => {
    scenarios.write_file(
      "trip.csv",
      """
        date,amount,currency,description
        2027-02-10,2200,JPY,Lunch
        2027-02-07,10500,JPY,Hotel
        2027-01-25,12.50,EUR,Taxi
        2026-01-05,3,GBP,Bus
        """,
    )
    run = run_command("trip.csv --to gbp")
    expect run.stdout.lines() == [
      "Line  Date        Description      Spent     Claimed  Status  Source",
      "   2  2027-02-10  Lunch         2200 JPY   16.00 GBP  final   Frankfurter 2027-02-10: 1 EUR = 110 JPY, 1 EUR = 0.8 GBP (via EUR)",
      "   3  2027-02-07  Hotel        10500 JPY   80.00 GBP  final   Frankfurter 2027-02-05: 1 EUR = 105 JPY, 1 EUR = 0.8 GBP (via EUR)",
      "   4  2027-01-25  Taxi         12.50 EUR   10.00 GBP  final   Frankfurter 2027-01-25: 1 EUR = 0.8 GBP",
      "   5  2026-01-05  Bus           3.00 GBP    3.00 GBP  final   no conversion",
      "                  Total                   109.00 GBP  final",
    ]
    expect run.exit_code == 0 and run.stderr == ""
    expect Peers.asked == ["frankfurter 2027-01-21..2027-02-10"]
  })
}

test "a file with no receipts makes a final claim for nothing" {
  with_providers(() => {
    run = run_claim(file_of([]), "--to JPY")
    expect run.stdout.lines() == [
      "Line  Date  Description  Spent  Claimed  Status  Source",
      "            Total                 0 JPY  final",
    ]
    expect run.exit_code == 0 and run.stderr == ""
  })
}

test "a total may be too large for 64 bits" {
  with_providers(() => {
    run = run_claim(file_of(["2024-03-04,92233720368547758.07,GBP"; 2]))
    expect run.stdout.lines() == [
      "Line  Date        Description                     Spent                    Claimed  Status  Source",
      "   2  2024-03-04               92233720368547758.07 GBP   92233720368547758.07 GBP  final   no conversion",
      "   3  2024-03-04               92233720368547758.07 GBP   92233720368547758.07 GBP  final   no conversion",
      "                  Total                                  184467440737095516.14 GBP  final",
    ]
    expect run.exit_code == 0 and run.stderr == ""
  })
}

// ## The command line

test "the help explains the column and the options" {
  with_providers(() => {
    help = run_command("--help").stdout
    expect help.contains("98.71 GBP") and help.contains("--max-markup PERCENT")
    expect help.contains("--rates-until DATE")
  })
}

test "a mistake in the file or the options stops the run before any request" {
  with_providers(() => {
    expect run_claim(file_of(["2027-02-10,1,EUR", "2028-02-10,1,EUR"]))
      == CommandResult { exit_code: 2, stderr: "expenses: line 3: 2028-02-10 is in the future\n" }
    options = each("", "--to pounds", "--to GBP --max-gap -1")
    expect run_claim(file_of(["2027-02-10,1,EUR"]), options).exit_code == 2
    expect run_command("missing.csv --to GBP").exit_code == 2
    expect Peers.asked.is_empty()
  })
}
