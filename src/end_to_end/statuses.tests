// When a line is final, provisional or incomplete.
import server/scenarios { Peers, set_peer }
import /src/main { with_providers }
import ./fake_providers { Providers, good_key, set_rates }
import ./runs { file_of, reason_in, row_in, run_claim, with_charges }

with scenarios
with Peers = Providers {}

// ## Provisional lines

test "this morning's receipt is provisional until today's rate is published" {
  with_providers(() => {
    morning = run_claim(file_of(["2027-03-01,1,EUR"]), "--to JPY")
    expect morning.exit_code == 3
    expect morning.stdout.contains("126 JPY  provisional  Frankfurter 2027-02-26")

    scenarios.wait(7h)
    evening = run_claim(file_of(["2027-03-01,1,EUR"]), "--to JPY")
    expect evening.exit_code == 0
    expect evening.stdout.contains("101 JPY  final   Frankfurter 2027-03-01")
  })
}

test "while the first provider is down, the second stands in provisionally" {
  with_providers(() => {
    set_peer("frankfurter", :status(503))
    run = run_claim(file_of(["2027-02-10,9,EUR"]), key: good_key)
    expect run.exit_code == 3 and run.stdout.contains("7.50 GBP  provisional  Currency Data")
    expect run.stdout.contains("since a request for rates failed")
  })
}

// ## Final lines

test "whatever fails, a line that's called final is the one that a good day gives" {
  with_providers(() => {
    // Frankfurter's first request ends on February 6, so two receipts depend on both requests.
    file = file_of([
      "2026-11-13,10,EUR", "2027-02-08,1000,JPY", "2027-02-07,5,EUR", "2027-01-05,90000,VND",
    ])
    good = run_claim(file, key: good_key)
    expect good.exit_code == 0

    set_peer("frankfurter", :flaky(60))
    set_peer("currency-data", :flaky(60))
    run = simulate(() => run_claim(file, key: good_key))
    good_lines = good.stdout.lines().map(line => line.words().list().join(" "))
    for line in run.stdout.lines() {
      if line.contains("final") { expect good_lines.has(line.words().list().join(" ")) }
    }

    if run.exit_code == 0 { expect run.stdout == good.stdout }
  })
}

// Claims the files in turn, two a day: one before Frankfurter publishes, and one after. The row has
// to become final, and never change after that.
fn expect_final_row_stays(files: [Text], row: Size, options: Str = "--to GBP") {
  var final: Text? = none
  for at, file in files {
    printed = row_in(run_claim(file, options, key: good_key), row)
    if final is some(earlier) { expect printed == earlier }
    if printed.contains(" final ") { final = printed }
    scenarios.wait(if at % 2 == 0 { 7h } else { 17h })
  }

  expect final is not none
}

test "a final line stays in a later run, whose file has other gaps" {
  with_providers(() => {
    date = each("2027-02-26", "2027-02-27", "2027-02-28", "2027-03-01", "2027-03-02")
    row = "{date},1000,{each("JPY", "VND")}"

    // Each file asks the second provider about other days and currencies, or about none.
    others = ["2027-02-20,1,VND", "2027-02-20,1,EUR", "2026-01-05,1,USD", "2027-02-25,1,GBP"]
    files = others.flat_map(other => List.filled(2, file_of([other, row])))
    expect_final_row_stays(files, row: 2)
  })
}

test "a final charged line stays in a later run" {
  with_providers(() => {
    amounts = each("1000,JPY,,90000 VND", "90000,VND,,1000 JPY", "1000,JPY,,1 GBP")
    row = "{each("2027-02-28", "2027-03-01")},{amounts}"
    files = List.filled(5, file_of([row], with_charges))
    expect_final_row_stays(files, row: 1, options: "--to GBP --max-markup 3")
  })
}

// ## Missing days

test "an older rate is provisional while a newer day is due and missing" {
  with_providers(() => {
    set_rates(:frankfurter, ["2026-11-30..2026-12-01 GBP 0.8"])
    start = scenarios.checkpoint()
    early = run_claim(file_of(["2026-12-03,100,EUR"]), key: good_key)
    expect early.exit_code == 3 and row_in(early, 1).contains("80.00 GBP provisional")
    expect early.stderr
      == "expenses: Frankfurter gave no rates for 2026-12-02, 2026-12-03: they're due, but missing\n"
    expect start.outgoing_calls("GET").size == 1

    set_rates(:frankfurter, ["2026-11-30..2026-12-01 GBP 0.8", "2026-12-03 GBP 0.9"])
    late = run_claim(file_of(["2026-12-03,100,EUR"]), key: good_key)
    expect late.exit_code == 0 and row_in(late, 1).contains("90.00 GBP final")
    expect late.stderr
      == "expenses: Frankfurter gave no rates for 2026-12-02: they're due, but missing\n"
  })
}

test "Easter's closing leaves no day missing" {
  with_providers(() => {
    set_rates(:frankfurter, ["2026-04-02 GBP 0.8"])
    run = run_claim(file_of(["2026-04-06,100,EUR"]))
    expect row_in(run, 1).contains("80.00 GBP final")
    expect run.exit_code == 0 and run.stderr == ""
  })
}

test "a day is missing unless it has a rate, which may be for any currency" {
  with_providers(() => {
    (rates, is_missing) = each(
      ("\{\}", true),
      ("GBP null CHF null", true),
      (`CHF 0 SEK "closed" count 30`, true),
      ("GBP null CHF 0.9", false),
    )
    set_rates(:frankfurter, ["2026-12-02 GBP 0.8", "2026-12-03 {rates}"])
    run = run_claim(file_of(["2026-12-03,100,EUR", "2026-12-02,100,EUR"]))
    expect run.exit_code == if is_missing { 3 } else { 0 }
    expect run.stderr.contains("2026-12-03") == is_missing
    expect row_in(run, 2).contains("80.00 GBP final")
  })
}

test "a day isn't missing until it's before yesterday" {
  with_providers(() => {
    set_rates(:frankfurter, ["2027-02-26 GBP 0.8"])
    for is_missing in [false, false, true] {
      run = run_claim(file_of(["2027-03-01,100,EUR"]), "--to GBP --max-gap 3")
      expect run.exit_code == 3 and run.stderr.contains("2027-03-01") == is_missing
      scenarios.wait(24h)
    }
  })
}

test "a day sent as [] has no rates, and the reply's other days are used" {
  with_providers(() => {
    set_rates(:currency_data, ["2026-11-29..2026-12-03 VND 25000 EUR 0.9", "2026-12-02 []"])

    // Frankfurter might yet have the dong on a day that it has sent no rates for.
    (wednesday, status) =
      each(("GBP 0.8", "final"), ("[ ]", "provisional"), ("none", "provisional"))
    set_rates(:frankfurter, ["2026-11-30..2026-12-03 GBP 0.8", "2026-12-02 {wednesday}"])

    run = run_claim(file_of(["2026-12-03,250000,VND"]), "--to EUR", key: good_key)
    expect row_in(run, 1).contains("9.00 EUR {status} Currency Data 2026-12-03")
    expect run.stderr.contains("Currency Data gave no rates for 2026-12-02: they're due")
  })
}

// ## Why there's no rate

test "the key is blamed only if Currency Data would have been asked, and nothing failed" {
  with_providers(() => {
    file = file_of([each("2026-12-03,250000,VND", "2027-03-02,1,VND")])
    expect reason_in(run_claim(file, "--to EUR")) == "no rate without CURRENCY_DATA_KEY"

    set_rates(:frankfurter, ["2026-12-03 GBP 0.8"])
    expect reason_in(run_claim(file_of(["2026-12-03,1,VND"]))) == "no rate, since a provider failed"

    set_peer("frankfurter", :down)
    expect reason_in(run_claim(file_of(["2026-12-03,1,VND"]))) == "no rate, since a provider failed"
  })
}

test "a rate may yet come for a receipt from yesterday or later" {
  with_providers(() => {
    tomorrow = file_of(["2027-03-02,250000,VND"])
    expect reason_in(run_claim(tomorrow, "--to EUR --max-gap 0")) == "no rate yet"
    expect reason_in(run_claim(tomorrow, "--to EUR --max-gap 0", key: good_key)) == "no rate yet"
    expect reason_in(run_claim(file_of(["2027-02-28,1,MAD"]), key: good_key)) == "no rate yet"
    expect reason_in(run_claim(file_of(["2027-02-27,1,MAD"]), key: good_key))
      == "no rate is published from MAD to GBP"
  })
}

test "a key wouldn't help a receipt from before the providers began" {
  with_providers(() => {
    run = run_claim(file_of(["1998-06-01,100,USD", "2024-03-04,5,EUR"]), "--to EUR")
    expect run.stdout.lines() == [
      "Line  Date        Description       Spent   Claimed  Status      Source",
      "   2  1998-06-01               100.00 USD         -  incomplete  no rate is published from USD to EUR",
      "   3  2024-03-04                 5.00 EUR  5.00 EUR  final       no conversion",
      "                  Total                    5.00 EUR  incomplete",
      "",
      "INCOMPLETE: the total leaves out 1 receipt.",
    ]
    expect run.exit_code == 1 and run.stderr == ""
  })
}
