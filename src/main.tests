// These tests run the real main against fake providers, on a simulated network and clock.
import json
import server/scenarios { CommandResult, Peers, peer_address, run_command, set_peer }
import ./fake_providers {
  Providers, autumn, date_of, dollar_rates, dong_rates, good_key, reply_with, set_rates, set_reply,
  steady, yen_rates,
}
import ./history { Provider }

with scenarios
with Peers = Providers {}

// ## Running the tool

// The scene begins at 09:00 UTC, and by default on a Monday.
fn with_providers(today: Str = "2027-03-01", scene: fn()) {
  settings: [Str] = [
    "FRANKFURTER_URL={peer_address("frankfurter")}",
    "CURRENCY_DATA_URL={peer_address("currency-data")}",
  ]
  scenarios.run(main, autostart: false, settings: settings, () => {
    start = time.date(Moment.from_ms(scenarios.checkpoint().at))
    scenarios.move_clock(date_of(today).start_of_day() - start.start_of_day())
    scene()
  })
}

const with_charges = "date,amount,currency,description,charged"

fn file_of(rows: [Text], header: Str = "date,amount,currency") -> Text {
  "{header}\n{rows.map(row => "{row}\n").join("")}"
}

// Runs the command with this file on its standard input. `key` is Currency Data's.
fn run_claim(file: Str, options: Str = "--to GBP", key: Str? = none) -> CommandResult {
  setting = if key is some(given) { "CURRENCY_DATA_KEY={given} " } else { "" }
  run_command("{setting}- {options}", input: file)
}

// ## Looking at a run

// A printed row, without its line number or padding. The first receipt's is row 1.
fn row_in(run: CommandResult, row: Size) -> Text {
  run.stdout.lines()[row].words().list()[1..].join(" ")
}

// The reason that's given in a claim whose one receipt has no rate.
fn reason_in(run: CommandResult) -> Text {
  expect run.exit_code == 1
    and run.stdout.ends_with("INCOMPLETE: the total leaves out 1 receipt.\n")
  row_in(run, 1).cut_text(" - incomplete ").1 else panic("the line is incomplete")
}

fn requests_since(start: scenarios.Checkpoint) -> List<Text> {
  start.outgoing_calls("GET").map(call => call.text.words().list()[1])
}

// Claims the files in turn, two a day: one before Frankfurter publishes, and one after. The row has
// to become final, and never change after that.
fn expect_final_row_stays(files: [Text], row: Size, options: Str = "--to GBP") {
  var final: Text? = none
  for at, file in files {
    printed = row_in(run_claim(file, options, key: good_key), row)
    if final is some(earlier) { expect printed == earlier }
    if printed.contains(" final ") { final = printed }
    scenarios.wait(if at % 2 == 0 { 7h } else { 17h })
  }

  expect final is not none
}

// ## Tests

test "a trip takes one request, and a receipt in the home currency takes none" {
  with_providers(() => {
    scenarios.write_file(
      "trip.csv",
      """
        date,amount,currency,description
        2027-02-10,2200,JPY,Lunch
        2027-02-07,10500,JPY,Hotel
        2027-01-25,12.50,EUR,Taxi
        2026-01-05,3,GBP,Bus
        """,
    )
    run = run_command("trip.csv --to gbp")
    expect run.stdout.lines() == [
      "Line  Date        Description      Spent     Claimed  Status  Source",
      "   2  2027-02-10  Lunch         2200 JPY   16.00 GBP  final   Frankfurter 2027-02-10: 1 EUR = 110 JPY, 1 EUR = 0.8 GBP (via EUR)",
      "   3  2027-02-07  Hotel        10500 JPY   80.00 GBP  final   Frankfurter 2027-02-05: 1 EUR = 105 JPY, 1 EUR = 0.8 GBP (via EUR)",
      "   4  2027-01-25  Taxi         12.50 EUR   10.00 GBP  final   Frankfurter 2027-01-25: 1 EUR = 0.8 GBP",
      "   5  2026-01-05  Bus           3.00 GBP    3.00 GBP  final   no conversion",
      "                  Total                   109.00 GBP  final",
    ]
    expect run.exit_code == 0 and run.stderr == ""
    expect Peers.asked == ["frankfurter 2027-01-21..2027-02-10"]
  })
}

test "a rate from before the gap isn't used, even if the provider sends it" {
  with_providers(() => {
    run = run_claim(file_of(["2027-02-07,1,EUR"]), "--to JPY --max-gap 1")
    expect run.exit_code == 1 and run.stdout.contains("no rate without CURRENCY_DATA_KEY")
  })
}

test "a provider that fails is reported, and no figure is made up" {
  with_providers(() => {
    set_peer("frankfurter", each(:down, :stall, :drop, :status(404), :status(503)))
    run = run_claim(file_of(["2027-02-10,1,EUR"]))
    expect run.exit_code == 1 and run.stdout.contains("INCOMPLETE")
    expect run.stderr.starts_with(
      "expenses: Frankfurter gave no rates for 2027-02-06 to 2027-02-10: "
    )
    expect run.stderr.lines()[1..] == [
      "expenses: Currency Data gave no rates for 2027-02-06 to 2027-02-10: CURRENCY_DATA_KEY isn't set",
    ]
  })
}

test "a reply that makes no sense counts as a failure" {
  with_providers(() => {
    body = each(
      "<html>",
      `{"base":"EUR"}`,
      `{"base":"USD","rates":{"2027-02-10":{"GBP":0.8}}}`,
      `{"base":"EUR","rates":{"2027-02-10":{"GBP":0.8},"2027-02-09":[0.8]}}`,
      `{"base":"EUR","rates":{"2027-02-10":{"GBP":0.8`,
    )
    set_reply(:frankfurter, body)
    run = run_claim(file_of(["2027-02-10,1,EUR"]))
    expect run.exit_code == 1 and run.stderr.contains("Frankfurter gave no rates")
  })
}

test "Frankfurter's rates are only used if they're for one euro" {
  with_providers(() => {
    (amount, is_one) = each(
      ("1", true),
      ("1.0", true),
      ("100", false),
      ("0.1", false),
      ("-1", false),
      ("null", false),
      ("1.0000000000000000001", false),
    )
    set_reply(:frankfurter, reply_with(:frankfurter, ["2026-12-03 GBP 84.0"], amount))
    run = run_claim(file_of(["2026-12-03,100,EUR"]))
    expect run.stdout.contains("8400.00 GBP") == is_one
    expect run.stderr.contains("its rates aren't for 1 EUR") == not is_one
    expect run.exit_code == if is_one { 0 } else { 1 }
  })
}

test "a null is a day without a quote, and other currencies' rates don't matter" {
  with_providers(() => {
    set_rates(:frankfurter, ["2027-02-10 GBP null", "2027-02-09 GBP 0.5 ZWL 0"])
    expect run_claim(file_of(["2027-02-10,1,EUR"])).stdout.contains("2027-02-09: 1 EUR = 0.5 GBP")
  })
}

test "a mistake in the file or the options stops the run before any request" {
  with_providers(() => {
    expect run_claim(file_of(["2027-02-10,1,EUR", "2028-02-10,1,EUR"]))
      == CommandResult { exit_code: 2, stderr: "expenses: line 3: 2028-02-10 is in the future\n" }
    options = each("", "--to pounds", "--to GBP --max-gap -1")
    expect run_claim(file_of(["2027-02-10,1,EUR"]), options).exit_code == 2
    expect run_command("missing.csv --to GBP").exit_code == 2
    expect Peers.asked.is_empty()
  })
}

test "the second provider is asked only about the gaps" {
  with_providers(() => {
    expect run_claim(file_of(["2027-02-07,1,EUR"]), key: good_key).exit_code == 0
    expect Peers.asked == ["frankfurter 2027-02-03..2027-02-07"]

    file = file_of(["2026-06-01,1,EUR", "2027-02-10,250100,VND", "2026-11-01,1,VND"])
    run = run_claim(file, key: good_key)
    expect run.exit_code == 0 and run.stderr == ""
    expect run.stdout.contains("7.50 GBP")
    expect run.stdout.contains("Currency Data 2027-02-10: 1 USD = 25010 VND, 1 USD = 0.75 GBP")
    expect Peers.asked[1..].sorted() == [
      "currency-data 2026-10-28..2027-02-10",
      "frankfurter 2026-05-28..2026-06-01",
      "frankfurter 2026-10-28..2026-11-01",
      "frankfurter 2027-02-06..2027-02-10",
    ]
  })
}

test "the second provider's refusal is passed on, and the other lines still convert" {
  with_providers(() => {
    (body, reason) = each(
      (
        `{"success":false,"error":{"code":104,"info":"Over quota"}}`,
        "104: the account is over its quota\n",
      ),
      (`{"success":false,"error":{"code":999,"info":"Try later"}}`, "it refused with code 999\n"),
      (`{"success":false}`, "gave no reason"),
      (`{"success":true,"source":"USD"}`, "has no quotes"),
      (`{"success":true,"source":"EUR","quotes":{}}`, "another base"),
    )
    set_reply(:currency_data, body)
    run = run_claim(file_of(["2027-02-10,10,EUR", "2027-02-10,1,VND"]), key: good_key)
    expect run.exit_code == 1 and run.stderr.contains(reason)
    expect run.stdout.contains("8.00 GBP") and run.stdout.contains("leaves out 1 receipt.")
  })
}

test "a wrong key is reported, but not shown" {
  with_providers(() => {
    run = run_claim(file_of(["2027-02-10,1,VND"]), key: "mistyped")
    expect run.exit_code == 1 and run.stderr.contains("401") and not run.stderr.contains("mistyped")
  })
}

test "this morning's receipt is provisional until today's rate is published" {
  with_providers(() => {
    morning = run_claim(file_of(["2027-03-01,1,EUR"]), "--to JPY")
    expect morning.exit_code == 3
    expect morning.stdout.contains("126 JPY  provisional  Frankfurter 2027-02-26")

    scenarios.wait(7h)
    evening = run_claim(file_of(["2027-03-01,1,EUR"]), "--to JPY")
    expect evening.exit_code == 0
    expect evening.stdout.contains("101 JPY  final   Frankfurter 2027-03-01")
  })
}

test "while the first provider is down, the second stands in provisionally" {
  with_providers(() => {
    set_peer("frankfurter", :status(503))
    run = run_claim(file_of(["2027-02-10,9,EUR"]), key: good_key)
    expect run.exit_code == 3 and run.stdout.contains("7.50 GBP  provisional  Currency Data")
    expect run.stdout.contains("since a request for rates failed")
  })
}

test "whatever fails, a line that's called final is the one that a good day gives" {
  with_providers(() => {
    // Frankfurter's first request ends on February 6, so two receipts depend on both requests.
    file = file_of([
      "2026-11-13,10,EUR", "2027-02-08,1000,JPY", "2027-02-07,5,EUR", "2027-01-05,90000,VND",
    ])
    good = run_claim(file, key: good_key)
    expect good.exit_code == 0

    set_peer("frankfurter", :flaky(60))
    set_peer("currency-data", :flaky(60))
    run = simulate(() => run_claim(file, key: good_key))
    good_lines = good.stdout.lines().map(line => line.words().list().join(" "))
    for line in run.stdout.lines() {
      if line.contains("final") { expect good_lines.has(line.words().list().join(" ")) }
    }

    if run.exit_code == 0 { expect run.stdout == good.stdout }
  })
}

test "a final line stays in a later run, whose file has other gaps" {
  with_providers(() => {
    date = each("2027-02-26", "2027-02-27", "2027-02-28", "2027-03-01", "2027-03-02")
    row = "{date},1000,{each("JPY", "VND")}"

    // Each file asks the second provider about other days and currencies, or about none.
    others = ["2027-02-20,1,VND", "2027-02-20,1,EUR", "2026-01-05,1,USD", "2027-02-25,1,GBP"]
    files = others.flat_map(other => List.filled(2, file_of([other, row])))
    expect_final_row_stays(files, row: 2)
  })
}

test "a request is tried three times, and no more" {
  with_providers(() => {
    set_peer("frankfurter", :status(each(429, 500, 502, 503, 504)))
    start = scenarios.checkpoint()
    expect run_claim(file_of(["2027-02-10,1,EUR"])).exit_code == 1
    expect start.outgoing_calls("GET").size == 3
  })
}

test "no provider is asked about days before its rates begin" {
  with_providers(() => {
    file = file_of(["1998-12-31,1,EUR", "1999-01-02,9,EUR", "1999-01-04,10,EUR"])
    run = run_claim(file, key: good_key)
    expect row_in(run, 1) == "1998-12-31 1.00 EUR - incomplete no rate is published from EUR to GBP"
    expect row_in(run, 2).starts_with("1999-01-02 9.00 EUR 7.50 GBP final Currency Data 1999-01-02")
    expect row_in(run, 3).starts_with("1999-01-04 10.00 EUR 8.00 GBP final Frankfurter 1999-01-04")
    expect Peers.asked
      == ["frankfurter 1999-01-04..1999-01-04", "currency-data 1999-01-01..1999-01-02"]
  })
}

test "a reply that gives two rates for one currency and day counts as a failure" {
  with_providers(() => {
    body = each(
      `{"base":"EUR","rates":{"2027-02-10":{"GBP":0.8,"GBP":8}}}`,
      `{"base":"EUR","rates":{"2027-02-10":{"GBP":0.8},"2027-02-10":{"GBP":8}}}`,
      `{"base":"EUR","rates":{"2027-02-10":{"GBP":0.8,"gbp":8}}}`,
      `{"base":"EUR","rates":{"2027-02-10":{"GBP":0.8,"gbp":0}}}`,
      `{"base":"EUR","rates":{"2027-02-10":{"GBP":0,"gbp":0.8}}}`,
    )
    set_reply(:frankfurter, body)
    run = run_claim(file_of(["2027-02-10,1,EUR"]))
    expect run.exit_code == 1
      and run.stderr.contains("Frankfurter gave no rates for 2027-02-06 to 2027-02-10: ")
  })
}

test "ditto marks don't hide a receipt in the description above it" {
  with_providers(() => {
    file = """
      date,amount,currency,description
      2026-12-01,100,EUR,Taxi
      2026-12-02,200,EUR,"
      2026-12-03,300,EUR,"
      """
    run = run_claim(file)
    expect run.exit_code == 2 and run.stdout == ""
    expect run.stderr
      == "expenses: line 3: a cell has a line break. Keep each row on one line, and write out the words in place of a ditto mark (\")\n"
  })
}

test "a line break in a cell is a mistake, under the line where its row begins" {
  with_providers(() => {
    (file, line) = each(
      (
        "date,amount,project,description,currency\n2026-12-01,50,Berlin,Taxi,GBP\n"
          + "2026-12-02,16000,\",Train,JPY\n2026-12-03,100,\",\"Hotel\ntwo nights\",GBP\n",
        3,
      ),
      (
        "date,description,amount,currency,project\n2026-12-01,Taxi,50,GBP,Berlin\n"
          + "2026-12-02,\"Hotel\ntwo nights\",100,GBP,\"\n2026-12-03,Train,200,GBP,\"\n",
        3,
      ),
      ("date,amount,currency,description\n2026-12-02,100,GBP,\"\n,200,GBP,\"\n", 2),
      (
        "date,amount,currency,description,note\r\n2026-12-01,50,GBP,Taxi,\r\n\r\n"
          + "2026-12-02,100,GBP,Hotel,\"Paid at\r\nthe desk\"\r\n",
        4,
      ),
      ("date,amount,currency,description\n2026-12-01,50,EUR,\n2026-12-02,9,EUR,\"Tea\rcake\"", 3),
    )
    run = run_claim(file)
    expect run.exit_code == 2 and run.stdout == "" and Peers.asked.is_empty()
    expect run.stderr.starts_with("expenses: line {line}: ") and run.stderr.lines().size == 1
  })
}

test "a spreadsheet's export is claimed, with its blank rows counted in the line numbers" {
  with_providers(() => {
    file = "\u{feff}Description, Currency ,AMOUNT,Date\r\n"
      + "\"Hotel, two nights\",kwd, 61.5 ,2024-03-04\r\n,,,\r\n\r\n"
      + "Tip,KWD,+0.125,2024-03-05\r\nRefund,KWD,-2,2024-03-01\r\n"
    run = run_claim(file, "--to kwd")
    expect run.stdout.lines() == [
      "Line  Date        Description             Spent     Claimed  Status  Source",
      "   2  2024-03-04  Hotel, two nights  61.500 KWD  61.500 KWD  final   no conversion",
      "   5  2024-03-05  Tip                 0.125 KWD   0.125 KWD  final   no conversion",
      "   6  2024-03-01  Refund             -2.000 KWD  -2.000 KWD  final   no conversion",
      "                  Total                          59.625 KWD  final",
    ]
    expect run.exit_code == 0 and run.stderr == ""
  })
}

test "a file with no receipts makes a final claim for nothing" {
  with_providers(() => {
    run = run_claim(file_of([]), "--to JPY")
    expect run.stdout.lines() == [
      "Line  Date  Description  Spent  Claimed  Status  Source",
      "            Total                 0 JPY  final",
    ]
    expect run.exit_code == 0 and run.stderr == ""
  })
}

test "the mistakes before and after a line break are listed too, in order" {
  with_providers(() => {
    file = """
      date,amount,currency,description
      2024-02-30,5,GBP,Tea
      2024-03-04,5,GBP,"Tea
      cake"
      2024-03-05,1200.00,JPY,Lunch
      """
    run = run_claim(file)
    expect run.stderr.lines() == [
      "expenses: line 2: the date has to be a real one, written like 2026-12-31",
      "expenses: line 3: a cell has a line break. Keep each row on one line, and write out the words in place of a ditto mark (\")",
      "expenses: line 5: the amount has to be a plain number with at most 18 digits and 0 decimal places",
    ]
    expect run.exit_code == 2 and run.stdout == ""
  })
}

test "a column that's there twice is a mistake in the header" {
  with_providers(() => {
    run = run_claim("date,amount,currency,Amount\n2024-03-04,5,GBP,6\n")
    expect run.exit_code == 2 and run.stdout == "" and run.stderr.starts_with("expenses: line 1: ")
  })
}

test "a total may be too large for 64 bits" {
  with_providers(() => {
    run = run_claim(file_of(["2024-03-04,92233720368547758.07,GBP"; 2]))
    expect run.stdout.lines() == [
      "Line  Date        Description                     Spent                    Claimed  Status  Source",
      "   2  2024-03-04               92233720368547758.07 GBP   92233720368547758.07 GBP  final   no conversion",
      "   3  2024-03-04               92233720368547758.07 GBP   92233720368547758.07 GBP  final   no conversion",
      "                  Total                                  184467440737095516.14 GBP  final",
    ]
    expect run.exit_code == 0 and run.stderr == ""
  })
}

// ## Missing days

test "an older rate is provisional while a newer day is due and missing" {
  with_providers(() => {
    set_rates(:frankfurter, ["2026-11-30..2026-12-01 GBP 0.8"])
    start = scenarios.checkpoint()
    early = run_claim(file_of(["2026-12-03,100,EUR"]), key: good_key)
    expect early.exit_code == 3 and row_in(early, 1).contains("80.00 GBP provisional")
    expect early.stderr
      == "expenses: Frankfurter gave no rates for 2026-12-02, 2026-12-03: they're due, but missing\n"
    expect start.outgoing_calls("GET").size == 1

    set_rates(:frankfurter, ["2026-11-30..2026-12-01 GBP 0.8", "2026-12-03 GBP 0.9"])
    late = run_claim(file_of(["2026-12-03,100,EUR"]), key: good_key)
    expect late.exit_code == 0 and row_in(late, 1).contains("90.00 GBP final")
    expect late.stderr
      == "expenses: Frankfurter gave no rates for 2026-12-02: they're due, but missing\n"
  })
}

test "Easter's closing leaves no day missing" {
  with_providers(() => {
    set_rates(:frankfurter, ["2026-04-02 GBP 0.8"])
    run = run_claim(file_of(["2026-04-06,100,EUR"]))
    expect row_in(run, 1).contains("80.00 GBP final")
    expect run.exit_code == 0 and run.stderr == ""
  })
}

test "a day is missing unless it has a rate, which may be for any currency" {
  with_providers(() => {
    (rates, is_missing) = each(
      ("\{\}", true),
      ("GBP null CHF null", true),
      (`CHF 0 SEK "closed" count 30`, true),
      ("GBP null CHF 0.9", false),
    )
    set_rates(:frankfurter, ["2026-12-02 GBP 0.8", "2026-12-03 {rates}"])
    run = run_claim(file_of(["2026-12-03,100,EUR", "2026-12-02,100,EUR"]))
    expect run.exit_code == if is_missing { 3 } else { 0 }
    expect run.stderr.contains("2026-12-03") == is_missing
    expect row_in(run, 2).contains("80.00 GBP final")
  })
}

test "a day isn't missing until it's before yesterday" {
  with_providers(() => {
    set_rates(:frankfurter, ["2027-02-26 GBP 0.8"])
    for is_missing in [false, false, true] {
      run = run_claim(file_of(["2027-03-01,100,EUR"]), "--to GBP --max-gap 3")
      expect run.exit_code == 3 and run.stderr.contains("2027-03-01") == is_missing
      scenarios.wait(24h)
    }
  })
}

test "a day sent as [] has no rates, and the reply's other days are used" {
  with_providers(() => {
    set_rates(:currency_data, ["2026-11-29..2026-12-03 VND 25000 EUR 0.9", "2026-12-02 []"])

    // Frankfurter might yet have the dong on a day that it has sent no rates for.
    (wednesday, status) =
      each(("GBP 0.8", "final"), ("[ ]", "provisional"), ("none", "provisional"))
    set_rates(:frankfurter, ["2026-11-30..2026-12-03 GBP 0.8", "2026-12-02 {wednesday}"])

    run = run_claim(file_of(["2026-12-03,250000,VND"]), "--to EUR", key: good_key)
    expect row_in(run, 1).contains("9.00 EUR {status} Currency Data 2026-12-03")
    expect run.stderr.contains("Currency Data gave no rates for 2026-12-02: they're due")
  })
}

// ## Split amounts

const amount_then_description = "date,currency,amount,description"

test "an amount that a thousands comma may have split is a mistake" {
  with_providers(() => {
    problem = "a comma may have split the amount. Remove it, or add a word to the description"
    expect run_claim(file_of(["2024-03-04,EUR,1,250.00"], amount_then_description), "--to EUR")
      == CommandResult { exit_code: 2, stderr: "expenses: line 2: {problem}\n" }

    rows: [Text] = ["2024-03-04,JPY,900,Lunch", "2024-03-05,JPY,-18,500"]
    expect run_claim(file_of(rows, amount_then_description), "--to JPY")
      == CommandResult { exit_code: 2, stderr: "expenses: line 3: {problem}\n" }
  })
}

test "other numbers can be descriptions, and a repeated row is a second expense" {
  with_providers(() => {
    rows: [Text] = [
      "2024-03-04,EUR,12.00,101",
      "2024-03-04,EUR,3,101 bus",
      "2024-03-04,EUR,3,101 bus",
      "2024-03-05,EUR,40,4711",
    ]
    run = run_claim(file_of(rows, amount_then_description), "--to EUR")
    expect run.stdout.lines() == [
      "Line  Date        Description      Spent    Claimed  Status  Source",
      "   2  2024-03-04  101          12.00 EUR  12.00 EUR  final   no conversion",
      "   3  2024-03-04  101 bus       3.00 EUR   3.00 EUR  final   no conversion",
      "   4  2024-03-04  101 bus       3.00 EUR   3.00 EUR  final   no conversion",
      "   5  2024-03-05  4711         40.00 EUR  40.00 EUR  final   no conversion",
      "                  Total                   58.00 EUR  final",
    ]
    expect run.exit_code == 0 and run.stderr == ""
  })
}

// ## The key

test "a refusal that quotes the key is reported with its code, and without the key" {
  with_providers(() => {
    body = `{"success":false,"error":{"code":101,"info":"KEY is not a valid key"}}`
    set_reply(:currency_data, body.replace("KEY", good_key))
    run = run_claim(file_of(["2026-12-03,250000,VND"]), "--to EUR", key: good_key)
    expect run.exit_code == 1 and run.stderr.contains("it refused with code 101")
    expect row_in(run, 1).ends_with("incomplete no rate, since a provider failed")
    expect not run.stderr.contains(good_key) and not run.stdout.contains(good_key)
  })
}

// The key could come back in part, or encoded, so it isn't enough to look for it in the output.
test "what's printed doesn't depend on any free text in a reply" (echo: Text) {
  with_providers(() => {
    (status, body) = each(
      (200, `{"success":false,"error":{"code":101,"type":ECHO,"info":ECHO}}`),
      (200, `{"success":false,"error":{"code":999,"info":ECHO}}`),
      (401, `{"success":false,"message":ECHO,"error":{"code":101,"info":ECHO}}`),
      (302, `ECHO`),
      (200, `{"success":false,"error":{"code":ECHO}}`),
      (200, `{"success":true,"source":ECHO,ECHO:1}`),
      (200, `{"success":true,"source":"USD","quotes":{ECHO:{}}}`),
      (200, `{"success":true,"source":"USD","quotes":{"2026-12-03":[ECHO]}}`),
      (200, `{"success":true,"source":"USD","quotes":{"2026-12-03":{ECHO:1,ECHO:2}}}`),
      (200, `{"success":true,"source":"USD","quotes":{"2026-12-03":{"USDVND":ECHO}}}`),
    )
    expect run_answered_by(status, body, "{good_key}{echo}") == run_answered_by(status, body, "-")
  })
}

fn run_answered_by(status: Int, body: Str, echo: Str) -> CommandResult {
  set_reply(:currency_data, body.replace("ECHO", json.quote(echo)), status)
  run_claim(file_of(["2026-12-03,250000,VND"]), key: good_key)
}

// ## Why there's no rate

test "the key is blamed only if Currency Data would have been asked, and nothing failed" {
  with_providers(() => {
    file = file_of([each("2026-12-03,250000,VND", "2027-03-02,1,VND")])
    expect reason_in(run_claim(file, "--to EUR")) == "no rate without CURRENCY_DATA_KEY"

    set_rates(:frankfurter, ["2026-12-03 GBP 0.8"])
    expect reason_in(run_claim(file_of(["2026-12-03,1,VND"]))) == "no rate, since a provider failed"

    set_peer("frankfurter", :down)
    expect reason_in(run_claim(file_of(["2026-12-03,1,VND"]))) == "no rate, since a provider failed"
  })
}

test "a rate may yet come for a receipt from yesterday or later" {
  with_providers(() => {
    tomorrow = file_of(["2027-03-02,250000,VND"])
    expect reason_in(run_claim(tomorrow, "--to EUR --max-gap 0")) == "no rate yet"
    expect reason_in(run_claim(tomorrow, "--to EUR --max-gap 0", key: good_key)) == "no rate yet"
    expect reason_in(run_claim(file_of(["2027-02-28,1,MAD"]), key: good_key)) == "no rate yet"
    expect reason_in(run_claim(file_of(["2027-02-27,1,MAD"]), key: good_key))
      == "no rate is published from MAD to GBP"
  })
}

test "a key wouldn't help a receipt from before the providers began" {
  with_providers(() => {
    run = run_claim(file_of(["1998-06-01,100,USD", "2024-03-04,5,EUR"]), "--to EUR")
    expect run.stdout.lines() == [
      "Line  Date        Description       Spent   Claimed  Status      Source",
      "   2  1998-06-01               100.00 USD         -  incomplete  no rate is published from USD to EUR",
      "   3  2024-03-04                 5.00 EUR  5.00 EUR  final       no conversion",
      "                  Total                    5.00 EUR  incomplete",
      "",
      "INCOMPLETE: the total leaves out 1 receipt.",
    ]
    expect run.exit_code == 1 and run.stderr == ""
  })
}

// ## Charges

test "a charge in the home currency is claimed as it is, with no request" {
  with_providers(() => {
    rows: [Text] = [
      "2024-03-04,18500,JPY,Hotel,98.71 GBP",
      "2024-03-05,450000,VND,Dinner, 14.2 gbp ",
      "2024-03-06,35,GBP,Train,",
      "2024-03-08,-18500,JPY,Refund,-92.05 GBP",
    ]
    run = run_claim(file_of(rows, with_charges), key: good_key)
    expect run.stdout.lines() == [
      "Line  Date        Description       Spent     Claimed  Status  Source",
      "   2  2024-03-04  Hotel         18500 JPY   98.71 GBP  final   charged 98.71 GBP",
      "   3  2024-03-05  Dinner       450000 VND   14.20 GBP  final   charged 14.20 GBP",
      "   4  2024-03-06  Train         35.00 GBP   35.00 GBP  final   no conversion",
      "   5  2024-03-08  Refund       -18500 JPY  -92.05 GBP  final   charged -92.05 GBP",
      "                  Total                     55.86 GBP  final",
    ]
    expect run.exit_code == 0 and run.stderr == ""

    hotel = run_claim(file_of(["2026-12-03,18501,JPY,,98.71 GBP"], with_charges), key: good_key)
    expect row_in(hotel, 1) == "2026-12-03 18501 JPY 98.71 GBP final charged 98.71 GBP"
    expect Peers.asked.is_empty()
  })
}

test "a charge in another currency is converted, and the receipt's own needs no rate" {
  with_providers(() => {
    set_rates(:frankfurter, [steady(:frankfurter)])
    start = scenarios.checkpoint()
    run = run_claim(file_of(["2026-12-03,450000,VND,,18.00 USD"], with_charges), key: good_key)
    expect row_in(run, 1)
      == "2026-12-03 450000 VND 11.52 GBP final charged 18.00 USD at {dollar_rates}"
    expect run.exit_code == 0 and start.outgoing_calls("GET").size == 1
  })
}

test "an unusable rate for a charged receipt's own currency gets no warning, if there's no limit" {
  with_providers(() => {
    set_rates(:frankfurter, ["2026-12-03 JPY 0 USD 1.25 GBP 0.8"])
    file = file_of(["2026-12-03,2300,JPY,,18.00 USD"], with_charges)
    run = run_claim(file, "--to GBP --max-gap 0", key: good_key)
    expect run.exit_code == 0 and run.stderr == ""
  })
}

test "a bare number or a charge of the other sign is listed as a mistake" {
  with_providers(() => {
    bare = file_of(["2024-03-04,35,GBP,Train,36.05"], with_charges)
    expect run_claim(bare, key: good_key) == CommandResult {
      exit_code: 2,
      stderr: "expenses: line 2: what was charged has to be an amount, one space and a currency, like 98.71 GBP\n",
    }

    rows: [Text] = ["2024-03-04,35,GBP,Train,36.05 GBP", "2024-03-08,-35,GBP,Refund,34.00 GBP"]
    expect run_claim(file_of(rows, with_charges), key: good_key) == CommandResult {
      exit_code: 2,
      stderr: "expenses: line 3: what was charged and the amount have to be both positive, both negative or both zero\n",
    }
  })
}

// ## The limit

test "a charge over its limit is cut, and so is a refund that falls short" {
  with_providers(() => {
    rows: [Text] = [
      "2024-03-04,100,GBP,Equal,102.50 GBP",
      "2024-03-04,100,GBP,Over,110 GBP",
      "2024-03-04,0.20,GBP,Half,0.25 GBP",
      "2024-03-05,-100,GBP,Short refund,-90 GBP",
      "2024-03-05,-100,GBP,Fair refund,-99 GBP",
      "2024-03-06,40,GBP,Cash,",
    ]
    run = run_claim(file_of(rows, with_charges), "--to GBP --max-markup 2.5", key: good_key)
    expect run.stdout.lines() == [
      "Line  Date        Description         Spent     Claimed  Status  Source",
      "   2  2024-03-04  Equal          100.00 GBP  102.50 GBP  final   charged 102.50 GBP; within limit 102.50 GBP",
      "   3  2024-03-04  Over           100.00 GBP  102.50 GBP  final   charged 110.00 GBP; cut to limit 102.50 GBP",
      "   4  2024-03-04  Half             0.20 GBP    0.21 GBP  final   charged 0.25 GBP; cut to limit 0.21 GBP",
      "   5  2024-03-05  Short refund  -100.00 GBP  -97.50 GBP  final   charged -90.00 GBP; cut to limit -97.50 GBP",
      "   6  2024-03-05  Fair refund   -100.00 GBP  -99.00 GBP  final   charged -99.00 GBP; within limit -97.50 GBP",
      "   7  2024-03-06  Cash            40.00 GBP   40.00 GBP  final   no conversion",
      "                  Total                       48.71 GBP  final",
      "",
      "CUT: the limit takes 15.04 GBP off 3 charges.",
    ]
    expect run.exit_code == 0 and run.stderr == "" and Peers.asked.is_empty()
  })
}

test "the largest markup doubles an expense's limit, and takes a refund's to zero" {
  with_providers(() => {
    rows: [Text] = [
      "2024-03-04,10,GBP,Taxi,25 GBP",
      "2024-03-05,-10,GBP,Refund,-4 GBP",
      "2024-03-06,0,GBP,Free bus,0 GBP",
    ]
    run = run_claim(file_of(rows, with_charges), "--to GBP --max-markup 100", key: good_key)
    expect run.stdout.lines() == [
      "Line  Date        Description       Spent    Claimed  Status  Source",
      "   2  2024-03-04  Taxi          10.00 GBP  20.00 GBP  final   charged 25.00 GBP; cut to limit 20.00 GBP",
      "   3  2024-03-05  Refund       -10.00 GBP  -4.00 GBP  final   charged -4.00 GBP; within limit 0.00 GBP",
      "   4  2024-03-06  Free bus       0.00 GBP   0.00 GBP  final   charged 0.00 GBP; within limit 0.00 GBP",
      "                  Total                    16.00 GBP  final",
      "",
      "CUT: the limit takes 5.00 GBP off 1 charge.",
    ]
    expect run.exit_code == 0 and run.stderr == ""
  })
}

test "a line is incomplete if its charge or its limit has no rate" {
  with_providers(() => {
    rows: [Text] = [
      "1998-06-01,150,CHF,Hotel,61.00 GBP",
      "1998-06-02,9000,JPY,Dinner,65.00 USD",
      "1998-06-03,10,GBP,Taxi,10.30 GBP",
    ]
    run = run_claim(file_of(rows, with_charges), "--to GBP --max-markup 0", key: good_key)
    expect run.stdout.lines() == [
      "Line  Date        Description       Spent    Claimed  Status      Source",
      "   2  1998-06-01  Hotel        150.00 CHF          -  incomplete  charged 61.00 GBP; no rate is published from CHF to GBP",
      "   3  1998-06-02  Dinner         9000 JPY          -  incomplete  charged 65.00 USD; no rate is published from USD to GBP",
      "   4  1998-06-03  Taxi          10.00 GBP  10.00 GBP  final       charged 10.30 GBP; cut to limit 10.00 GBP",
      "                  Total                    10.00 GBP  incomplete",
      "",
      "INCOMPLETE: the total leaves out 2 receipts.",
      "CUT: the limit takes 0.30 GBP off 1 charge.",
    ]
    expect run.exit_code == 1 and run.stderr == "" and Peers.asked.is_empty()
  })
}

test "a limit is rounded once, and takes one request" {
  with_providers(() => {
    set_rates(:frankfurter, [steady(:frankfurter)])
    start = scenarios.checkpoint()
    file = file_of(["2026-12-03,18501,JPY,,98.71 GBP"], with_charges)
    run = run_claim(file, "--to GBP --max-markup 3", key: good_key)
    expect row_in(run, 1)
      == "2026-12-03 18501 JPY 95.28 GBP final charged 98.71 GBP; cut to limit 95.28 GBP at {yen_rates}"
    expect run.stdout.ends_with("final\n\nCUT: the limit takes 3.43 GBP off 1 charge.\n")
    expect run.exit_code == 0 and start.outgoing_calls("GET").size == 1
  })
}

test "a charge and its limit each choose their own provider" {
  with_providers(() => {
    for provider in Provider.all { set_rates(provider, [steady(provider)]) }
    file = file_of(["2026-12-03,450000,VND,,18.00 USD"], with_charges)
    start = scenarios.checkpoint()
    run = run_claim(file, "--to GBP --max-markup 3", key: good_key)
    expect row_in(run, 1)
      == "2026-12-03 450000 VND 11.52 GBP final charged 18.00 USD at {dollar_rates}; within limit 11.87 GBP at {dong_rates}"
    expect run.exit_code == 0
    expect start.outgoing_calls("GET").size == 2
      and start.outgoing_calls("GET /timeframe").size == 1

    keyless = run_claim(file, "--to GBP --max-markup 3")
    expect reason_in(keyless) == "charged 18.00 USD; no rate without CURRENCY_DATA_KEY"
  })
}

test "a charge that's within a provisional limit is provisional" {
  with_providers(() => {
    set_rates(:frankfurter, [steady(:frankfurter), "2026-12-03 none"])
    file = file_of(["2026-12-03,18501,JPY,,90.00 GBP"], with_charges)
    run = run_claim(file, "--to GBP --max-markup 3", key: good_key)
    expect row_in(run, 1).starts_with(
      "2026-12-03 18501 JPY 90.00 GBP provisional charged 90.00 GBP; within limit 95.28 GBP at Frankfurter 2026-12-02: "
    )
    expect run.exit_code == 3
  })
}

test "a limit changes nothing for a file with no charges" {
  with_providers(() => {
    rows: [Text] = [
      "2026-06-01,1,EUR", "2027-02-10,250100,VND", "2027-03-01,5,JPY", "2027-03-01,5,GBP",
    ]
    plain = run_claim(file_of(rows), key: good_key)
    asked = Peers.asked
    file = file_of(rows.map(row => "{row},,"), with_charges)
    expect run_claim(file, "--to GBP --max-markup 3", key: good_key) == plain
    expect Peers.asked[asked.size..].sorted() == asked.sorted()
  })
}

test "a limit that isn't a percentage stops the run before any request" {
  with_providers(() => {
    percent = each("-1", "100.01", "2.505", "3%", "")
    file = file_of(["2026-12-03,18501,JPY,,98.71 GBP"], with_charges)
    run = run_claim(file, "--to GBP --max-markup={percent}", key: good_key)
    expect run.exit_code == 2 and run.stdout == "" and run.stderr.contains("from 0 to 100")
    expect Peers.asked.is_empty()
  })
}

test "the help explains the column and the options" {
  with_providers(() => {
    help = run_command("--help").stdout
    expect help.contains("98.71 GBP") and help.contains("--max-markup PERCENT")
    expect help.contains("--rates-until DATE")
  })
}

test "a final charged line stays in a later run" {
  with_providers(() => {
    amounts = each("1000,JPY,,90000 VND", "90000,VND,,1000 JPY", "1000,JPY,,1 GBP")
    row = "{each("2027-02-28", "2027-03-01")},{amounts}"
    files = List.filled(5, file_of([row], with_charges))
    expect_final_row_stays(files, row: 1, options: "--to GBP --max-markup 3")
  })
}

// ## A last day for rates

test "the last day is the first remark, and changes no line that needs no conversion" {
  with_providers(() => {
    rows: [Text] = [
      "2024-03-04,35,GBP,Train,",
      "2024-03-06,18500,JPY,Hotel,98.71 GBP",
      "2024-03-07,12.50,GBP,Taxi,",
    ]
    run = run_claim(file_of(rows, with_charges), "--to GBP --rates-until 2024-03-05", key: good_key)
    expect run.stdout.lines() == [
      "Line  Date        Description      Spent     Claimed  Status  Source",
      "   2  2024-03-04  Train        35.00 GBP   35.00 GBP  final   no conversion",
      "   3  2024-03-06  Hotel        18500 JPY   98.71 GBP  final   charged 98.71 GBP",
      "   4  2024-03-07  Taxi         12.50 GBP   12.50 GBP  final   no conversion",
      "                  Total                   146.21 GBP  final",
      "",
      "RATES: no day after 2024-03-05 is used.",
    ]
    expect run.exit_code == 0 and run.stderr == ""

    mixed =
      file_of(["1998-06-01,150,CHF,Hotel,", "2024-03-06,100,GBP,Dinner,110 GBP"], with_charges)
    cut = run_claim(mixed, "--to GBP --max-markup 3 --rates-until 2024-03-05", key: good_key)
    expect cut.stdout.lines() == [
      "Line  Date        Description       Spent     Claimed  Status      Source",
      "   2  1998-06-01  Hotel        150.00 CHF           -  incomplete  no rate is published from CHF to GBP",
      "   3  2024-03-06  Dinner       100.00 GBP  103.00 GBP  final       charged 110.00 GBP; cut to limit 103.00 GBP",
      "                  Total                    103.00 GBP  incomplete",
      "",
      "RATES: no day after 2024-03-05 is used.",
      "INCOMPLETE: the total leaves out 1 receipt.",
      "CUT: the limit takes 7.00 GBP off 1 charge.",
    ]
    expect cut.exit_code == 1 and cut.stderr == "" and Peers.asked.is_empty()
  })
}

test "a last day that's more than the gap before a receipt only leaves out a foreign one" {
  with_providers(() => {
    file = "date,amount,currency,description\n2024-03-10,16000,JPY,Taxi\n2024-03-10,4,GBP,Bus\n"
    run = run_claim(file, "--to GBP --rates-until 2024-03-05")
    expect run.stdout.lines() == [
      "Line  Date        Description      Spent   Claimed  Status      Source",
      "   2  2024-03-10  Taxi         16000 JPY         -  incomplete  no rate, since --rates-until is earlier than --max-gap allows",
      "   3  2024-03-10  Bus           4.00 GBP  4.00 GBP  final       no conversion",
      "                  Total                   4.00 GBP  incomplete",
      "",
      "RATES: no day after 2024-03-05 is used.",
      "INCOMPLETE: the total leaves out 1 receipt.",
    ]
    expect run.exit_code == 1 and run.stderr == "" and Peers.asked.is_empty()
  })
}

test "a last day in the future only adds its remark" {
  with_providers(() => {
    file = file_of(["2024-03-04,5,EUR,Coffee,"], with_charges)
    run = run_claim(file, "--to EUR --rates-until 2099-12-31")
    expect run.stdout.lines() == [
      "Line  Date        Description     Spent   Claimed  Status  Source",
      "   2  2024-03-04  Coffee       5.00 EUR  5.00 EUR  final   no conversion",
      "                  Total                  5.00 EUR  final",
      "",
      "RATES: no day after 2099-12-31 is used.",
    ]
    expect run.exit_code == 0

    foreign = file_of(["2027-02-10,250100,VND", "2027-03-02,5,JPY"])
    plain = run_claim(foreign, key: good_key)
    asked = Peers.asked
    stdout = plain.stdout.replace("\n\n", "\n\nRATES: no day after 9999-12-31 is used.\n")
    expect run_claim(foreign, "--to GBP --rates-until 9999-12-31", key: good_key)
      == CommandResult { ..plain, stdout }
    expect Peers.asked[asked.size..] == asked
  })
}

test "a last day that isn't a real date, written like a receipt's, stops the run" {
  with_providers(() => {
    date = each("2023-02-29", "2026-12-8", "20261208", "08/12/2026", "2026-12-08T00:00:00Z", "")
    run = run_claim(file_of(["2026-12-03,5,EUR"]), "--to GBP --rates-until={date}")
    expect run.exit_code == 2 and run.stdout == "" and run.stderr.contains("--rates-until")
    expect Peers.asked.is_empty()
  })
}

// The yen and the dong were steady until they moved on Wednesday, and Frankfurter has yet to
// publish Thursday's rates.
const thursday = "2026-12-10"
const euro_moves: List<Text> = [steady(:frankfurter), "2026-12-09 JPY 200", "{thursday} none"]
const dollar_moves: List<Text> = [steady(:currency_data), "2026-12-09..{thursday} VND 20000"]

test "today's receipt is final at once at the last day's rate" {
  with_providers(today: thursday, () => {
    set_rates(:frankfurter, euro_moves)
    file = file_of(["2026-12-10,16000,JPY"])
    waiting = run_claim(file, key: good_key)
    expect waiting.exit_code == 3 and row_in(waiting, 1).contains("64.00 GBP provisional")

    start = scenarios.checkpoint()
    tuesday = run_claim(file, "--to GBP --rates-until 2026-12-08", key: good_key)
    expect row_in(tuesday, 1)
      == "2026-12-10 16000 JPY 80.00 GBP final Frankfurter 2026-12-08: 1 EUR = 160 JPY, 1 EUR = 0.8 GBP (via EUR)"
    expect tuesday.exit_code == 0 and requests_since(start) == ["/2026-12-06..2026-12-08"]

    wednesday = run_claim(file, "--to GBP --rates-until 2026-12-09", key: good_key)
    expect wednesday.exit_code == 0 and row_in(wednesday, 1).contains("64.00 GBP final")
  })
}

test "a charge and its limit both use the last day, and neither provider is asked past it" {
  with_providers(today: thursday, () => {
    set_rates(:frankfurter, euro_moves)
    set_rates(:currency_data, dollar_moves)
    start = scenarios.checkpoint()
    file = file_of(["2026-12-09,450000,VND,,18.00 USD"], with_charges)
    run = run_claim(file, "--to GBP --max-markup 3 --rates-until 2026-12-08", key: good_key)
    source = "charged 18.00 USD at {dollar_rates}; within limit 11.87 GBP at {dong_rates}"
    expect row_in(run, 1)
      == "2026-12-09 450000 VND 11.52 GBP final {source.replace("2026-12-03", "2026-12-08")}"
    expect run.exit_code == 0
      and requests_since(start) == [
        "/2026-12-05..2026-12-08",
        "/timeframe?start_date=2026-12-05&end_date=2026-12-08&source=USD",
      ]
  })
}

test "a last day that's a Sunday gives Friday's rate, and an earlier receipt keeps its own" {
  with_providers(today: thursday, () => {
    set_rates(:frankfurter, euro_moves)
    start = scenarios.checkpoint()
    file = file_of(["2026-12-03,16000,JPY", "2026-12-07,16000,JPY"])
    run = run_claim(file, "--to GBP --rates-until 2026-12-06", key: good_key)
    expect row_in(run, 1).contains("final Frankfurter 2026-12-03: ")
    expect row_in(run, 2).contains("final Frankfurter 2026-12-04: ")
    expect row_in(run, 3) == "160.00 GBP final"
    expect run.exit_code == 0 and requests_since(start) == ["/2026-11-29..2026-12-06"]
  })
}

test "a line is still provisional while the last day is missing" {
  with_providers(today: thursday, () => {
    set_rates(:frankfurter, euro_moves + ["2026-12-08 none"])
    file = file_of(["2026-12-10,16000,JPY"])
    run = run_claim(file, "--to GBP --rates-until 2026-12-08", key: good_key)
    expect row_in(run, 1).contains("80.00 GBP provisional Frankfurter 2026-12-07: ")
    expect run.exit_code == 3
      and run.stdout.lines().last_items(2) == [
        "RATES: no day after 2026-12-08 is used.",
        "PROVISIONAL: 1 amount may change, since a request for rates failed. Run this again once it works.",
      ]
  })
}

test "a last day never gives a receipt a rate that's older than the gap" {
  with_providers(today: thursday, () => {
    set_rates(:frankfurter, euro_moves)
    set_rates(:currency_data, dollar_moves)
    file = file_of(["2026-12-10,16000,JPY"])
    start = scenarios.checkpoint()
    run = run_claim(file, "--to GBP --rates-until 2026-12-04", key: good_key)
    expect reason_in(run) == "no rate, since --rates-until is earlier than --max-gap allows"
    expect run.stderr == "" and requests_since(start).is_empty()

    // Sunday is within the gap, but Friday's rate isn't.
    sunday = run_claim(file, "--to GBP --rates-until 2026-12-06", key: good_key)
    expect reason_in(sunday) == "no rate is published from JPY to GBP"

    wider = run_claim(file, "--to GBP --rates-until 2026-12-04 --max-gap 6", key: good_key)
    expect wider.exit_code == 0 and row_in(wider, 1).contains("final Frankfurter 2026-12-04: ")
  })
}

// ## The columns' names

test "an invisible space doesn't hide the column of charges" {
  with_providers(() => {
    file = "date,amount,currency,description,charged\u{a0}\n2026-12-03,100,EUR,Hotel,90 GBP\n"
    run = run_claim(file)
    expect row_in(run, 1) == "2026-12-03 Hotel 100.00 EUR 90.00 GBP final charged 90.00 GBP"
    expect run.exit_code == 0 and run.stderr == ""
  })
}

test "a misnamed column of charges is named on standard error" {
  with_providers(() => {
    name = each("card_charge", "charge")
    file = "date,amount,currency,description,{name}\n2026-12-03,100,GBP,Hotel,103 GBP\n"
    run = run_claim(file)
    expect run.stdout.lines() == [
      "Line  Date        Description       Spent     Claimed  Status  Source",
      "   2  2026-12-03  Hotel        100.00 GBP  100.00 GBP  final   no conversion",
      "                  Total                    100.00 GBP  final",
    ]
    expect run.exit_code == 0 and run.stderr == "expenses: the column \"{name}\" is ignored\n"
  })
}

table Padding | text: Str  | is_space: Bool {
  bare        | ""         | true
  space       | " "        | true
  no_break    | "\u{a0}"   | true
  zero_width  | "\u{200b}" | true
  em_space    | "\u{2003}" | false
  joiner      | "\u{2060}" | false
}

table Word | text: Str {
  charged  | "Charged"
  charge   | "charge"
  vat      | "VAT %"
  split    | "char\u{200b}ged"
  nameless | ""
}

data Heading { before: [Padding; 2], word: Word, after: [Padding; 2] }
type FewHeadings = List<Heading> where it.size <= 4

fn padding_text(padding: [Padding]) -> Text { padding.map(part => part.text).join("") }

fn Heading.typed(self) -> Text { "{padding_text(@before)}{@word.text}{padding_text(@after)}" }

// What's left once the spaces at either end are gone.
fn Heading.name(self) -> Text {
  first = @before.find_where(part => not part.is_space) else 2
  last = @after.find_last_where(part => not part.is_space) else -1
  "{padding_text(@before[first..])}{@word.text}{padding_text(@after[..last + 1])}"
}

test "in any claim, each column that has a name is either read or named" (headings: FewHeadings) {
  with_providers(() => {
    // The claim is final, provisional or incomplete, and no request fails.
    receipt = each("2026-12-03,100,EUR", "2027-03-01,100,EUR", "1998-06-01,100,EUR")
    header = "\u{200b}date, amount\u{a0},currency{headings.map(h => ",{h.typed()}").join("")}"
    run = run_claim("{header}\n{receipt}{",90 GBP".repeat(headings.size)}")

    read = headings.filter(heading => heading.name() == "Charged")
    if read.size > 1 {
      expect run.exit_code == 2 and not run.stderr.contains("ignored")
      return
    }

    ignored = headings.filter(heading => heading.word != :nameless and not read.has(heading))
    stderr = ignored.map(heading => "expenses: the column \"{heading.name()}\" is ignored\n")
    charge = if read.is_empty() { "" } else { "90 GBP" }
    plain = run_claim(file_of(["{receipt},,{charge}"], with_charges), key: good_key)
    expect run == CommandResult { ..plain, stderr: stderr.join("") }
  })
}

// ## Descriptions

test "a tab in a description is printed as a space" {
  with_providers(() => {
    file = "date,amount,currency,\u{200b}description,charged\u{a0}\n"
      + "2026-12-03,100,EUR,\"Hotel,\ttwo nights\",90 GBP\n2026-12-04,120,GBP,\"24\"\" screen\",\n"
    run = run_claim(file)
    expect run.stdout.lines() == [
      "Line  Date        Description             Spent     Claimed  Status  Source",
      "   2  2026-12-03  Hotel, two nights  100.00 EUR   90.00 GBP  final   charged 90.00 GBP",
      "   3  2026-12-04  24\" screen         120.00 GBP  120.00 GBP  final   no conversion",
      "                  Total                          210.00 GBP  final",
    ]
    expect run.exit_code == 0 and run.stderr == ""
  })
}

test "a control character is printed as U+FFFD, and a repeated ignored column is named twice" {
  with_providers(() => {
    file = "date,amount,currency,description,VAT,VAT,\n2024-03-04,3.2,EUR,Café\u{1b}[2J,20%,0.53,\n"
    run = run_claim(file, "--to EUR")
    expect run.stdout.lines() == [
      "Line  Date        Description     Spent   Claimed  Status  Source",
      "   2  2024-03-04  Café\u{fffd}[2J     3.20 EUR  3.20 EUR  final   no conversion",
      "                  Total                  3.20 EUR  final",
    ]
    expect run.exit_code == 0
    expect run.stderr == "expenses: the column \"VAT\" is ignored\n".repeat(2)
  })
}

// ## Unusable rates

const failed_request_remark = "since a request for rates failed. Run this again once it works.\n"

test "an unusable rate for the kip doesn't lose the receipts in dong" {
  (date, sent, kip, total, exit_code) = each(
    (some("2026-11-01"), "0", "6.40 GBP final Currency Data 2026-11-20:", "29.44 GBP final", 0),
    (
      some("2026-11-20"),
      "0",
      "6.40 GBP provisional Currency Data 2026-11-19:",
      "29.44 GBP provisional",
      3,
    ),
    (
      none,
      "1.0324567890123456e-05",
      "- incomplete no rate, since a provider failed",
      "23.04 GBP incomplete",
      1,
    ),
  )
  with_providers(today: thursday, () => {
    set_rates(:frankfurter, [steady(:frankfurter)])
    set_rates(:currency_data, [steady(:currency_data), "{date else autumn} LAK {sent}"])
    start = scenarios.checkpoint()
    file = file_of(["2026-10-20,450000,VND", "2026-11-20,210000,LAK", "2026-12-03,450000,VND"])
    run = run_claim(file, key: good_key)
    expect row_in(run, 1).contains("11.52 GBP final Currency Data 2026-10-20:")
    expect row_in(run, 2).contains(kip)
    expect row_in(run, 3).contains("11.52 GBP final Currency Data 2026-12-03:")
    expect row_in(run, 4) == total and run.exit_code == exit_code
    expect run.stdout.ends_with(failed_request_remark) == (exit_code == 3)
    expect run.stderr.starts_with(
      "expenses: Currency Data gave no LAK rate for {date else "2026-10-16"}"
    )
    expect requests_since(start) == [
      "/2026-10-16..2026-12-03",
      "/timeframe?start_date=2026-10-16&end_date=2026-12-03&source=USD",
    ]
  })
}

test "an unusable rate's day is missing for just the conversions that need its currency" {
  (code, sent, dollar_status, dollar_date) =
    each(("JPY", "-160", "final", "2026-12-03"), ("GBP", "0", "provisional", "2026-12-02"))
  with_providers(today: thursday, () => {
    set_rates(:frankfurter, [steady(:frankfurter), "2026-12-03 {code} {sent}"])
    start = scenarios.checkpoint()
    run = run_claim(file_of(["2026-12-03,16000,JPY", "2026-12-03,125,USD"]), key: good_key)
    expect row_in(run, 1)
      == "2026-12-03 16000 JPY 80.00 GBP provisional {yen_rates.replace("12-03", "12-02")}"
    expect row_in(run, 2)
      == "2026-12-03 125.00 USD 80.00 GBP {dollar_status} {dollar_rates.replace("2026-12-03", dollar_date)}"
    expect run.exit_code == 3 and run.stdout.ends_with(failed_request_remark)
    expect run.stderr
      == "expenses: Frankfurter gave no {code} rate for 2026-12-03: what it sent isn't a usable number\n"
    expect requests_since(start) == ["/2026-11-29..2026-12-03"]
  })
}

test "a due day whose only rate is unusable is missing for everyone" {
  with_providers(() => {
    set_rates(:frankfurter, ["2027-02-10 GBP {each("0", `"high"`)}"])
    run = run_claim(file_of(["2027-02-10,1,EUR"]), "--to GBP --max-gap 0")
    expect reason_in(run) == "no rate, since a provider failed"
    expect run.stderr.lines()[..2] == [
      "expenses: Frankfurter gave no rates for 2027-02-10: they're due, but missing",
      "expenses: Frankfurter gave no GBP rate for 2027-02-10: what it sent isn't a usable number",
    ]

    other = run_claim(file_of(["2027-02-10,1,EUR"]), "--to JPY --max-gap 0")
    expect reason_in(other) == "no rate, since a provider failed"
    expect not other.stderr.contains("GBP")
  })
}

test "an unusable rate counts on a weekend or a recent day, since it would be used if corrected" {
  with_providers(() => {
    (friday, date) = each(("2026-12-04", "2026-12-05"), ("2027-02-26", "2027-03-01"))
    set_rates(:frankfurter, ["{friday} GBP 0.8", "{date} GBP 0"])
    run = run_claim(file_of(["{date},100,EUR"]))
    expect row_in(run, 1).contains("80.00 GBP provisional Frankfurter {friday}")
    expect run.stdout.ends_with(failed_request_remark)
  })
}

test "an unusable rate that no conversion would ask that provider for changes nothing" {
  (provider, code) = each(
    (Provider.frankfurter, "EUR"),
    (Provider.frankfurter, "CHF"),
    (Provider.currency_data, "USD"),
    (Provider.currency_data, "JPY"),
  )
  with_providers(today: thursday, () => {
    other: Provider = if provider == :frankfurter { :currency_data } else { :frankfurter }
    set_rates(provider, [steady(provider), "{autumn} {code} 0"])
    set_rates(other, [steady(other)])
    file = file_of(["2026-12-03,1,EUR", "2026-12-03,1,JPY", "2026-12-03,1,VND"])
    run = run_claim(file, "--to USD", key: good_key)
    expect run.exit_code == 0 and run.stderr == ""
  })
}

test "Currency Data stands in provisionally while Frankfurter's rate is unusable" {
  with_providers(today: thursday, () => {
    set_rates(:frankfurter, [steady(:frankfurter), "{autumn} USD 0"])
    set_rates(:currency_data, [steady(:currency_data)])
    run = run_claim(file_of(["2026-12-01,125,USD"]), key: good_key)
    expect row_in(run, 1).contains("80.00 GBP provisional Currency Data 2026-12-01")
    expect run.stderr.lines() == [
      "expenses: Frankfurter gave no USD rate for 2026-11-27, 2026-11-30: what it sent isn't a usable number",
      "expenses: Frankfurter gave no USD rate for 2026-12-01: what it sent isn't a usable number",
    ]
  })
}

type Code = jpy | usd | gbp | vnd | lak | eur
type DayOfDecember = Int where 3 <= it <= 10

table Junk | text: Str {
  zero     | "0"
  negative | "-1.5"
  too_fine | "1.0324567890123456e-05"
  too_big  | "1e19"
  words    | `"closed"`
  list     | "[1]"
}

// The rate is unusable on every day if `day` is none.
data Slip { provider: Provider, code: Code, day: DayOfDecember?, junk: Junk }
type FewSlips = List<Slip> where it.size <= 4

fn Slip.currency(self) -> Text { @code.name.upper_ascii() }

fn Slip.line(self) -> Text {
  dates = @day.map(number => "2026-12-{number.zero_pad(2)}") else autumn
  "{dates} {@currency()} {@junk.text}"
}

test "an unusable rate harms only lines that need it, and correcting it changes no final line" (
  slips: FewSlips,
  day: DayOfDecember,
) {
  with_providers(today: thursday, () => {
    for provider in Provider.all {
      own = slips.filter(slip => slip.provider == provider)
      set_rates(provider, [steady(provider)] + own.map(slip => slip.line()))
    }

    codes: [Str] = ["JPY", "USD", "VND", "LAK", "EUR"]
    rows = codes.map(code => "2026-12-{day.zero_pad(2)},1000,{code}")
    run = run_claim(file_of(rows), key: good_key)
    for provider in Provider.all { set_rates(provider, [steady(provider)]) }
    corrected = run_claim(file_of(rows), key: good_key)

    for at, code in codes {
      figure = row_in(run, at + 1)
      needs_slip = slips.any(
        slip => slip.currency() != slip.provider.base_code and [code, "GBP"].has(slip.currency())
      )
      if figure.contains(" final ") or not needs_slip { expect figure == row_in(corrected, at + 1) }
    }
  })
}
