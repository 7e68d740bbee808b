// What the providers are asked, and what comes of a failure or an odd reply.
import json
import server/scenarios { CommandResult, Peers, set_peer }
import /src/main { with_providers }
import ./fake_providers { Providers, good_key, reply_with, set_rates, set_reply }
import ./runs { file_of, row_in, run_claim }

with scenarios
with Peers = Providers {}

// ## What's asked

test "the second provider is asked only about the gaps" {
  with_providers(() => {
    expect run_claim(file_of(["2027-02-07,1,EUR"]), key: good_key).exit_code == 0
    expect Peers.asked == ["frankfurter 2027-02-03..2027-02-07"]

    file = file_of(["2026-06-01,1,EUR", "2027-02-10,250100,VND", "2026-11-01,1,VND"])
    run = run_claim(file, key: good_key)
    expect run.exit_code == 0 and run.stderr == ""
    expect run.stdout.contains("7.50 GBP")
    expect run.stdout.contains("Currency Data 2027-02-10: 1 USD = 25010 VND, 1 USD = 0.75 GBP")
    expect Peers.asked[1..].sorted() == [
      "currency-data 2026-10-28..2027-02-10",
      "frankfurter 2026-05-28..2026-06-01",
      "frankfurter 2026-10-28..2026-11-01",
      "frankfurter 2027-02-06..2027-02-10",
    ]
  })
}

test "no provider is asked about days before its rates begin" {
  with_providers(() => {
    file = file_of(["1998-12-31,1,EUR", "1999-01-02,9,EUR", "1999-01-04,10,EUR"])
    run = run_claim(file, key: good_key)
    expect row_in(run, 1) == "1998-12-31 1.00 EUR - incomplete no rate is published from EUR to GBP"
    expect row_in(run, 2).starts_with("1999-01-02 9.00 EUR 7.50 GBP final Currency Data 1999-01-02")
    expect row_in(run, 3).starts_with("1999-01-04 10.00 EUR 8.00 GBP final Frankfurter 1999-01-04")
    expect Peers.asked
      == ["frankfurter 1999-01-04..1999-01-04", "currency-data 1999-01-01..1999-01-02"]
  })
}

test "a request is tried three times, and no more" {
  with_providers(() => {
    set_peer("frankfurter", :status(each(429, 500, 502, 503, 504)))
    start = scenarios.checkpoint()
    expect run_claim(file_of(["2027-02-10,1,EUR"])).exit_code == 1
    expect start.outgoing_calls("GET").size == 3
  })
}

// ## Replies

test "a rate from before the gap isn't used, even if the provider sends it" {
  with_providers(() => {
    run = run_claim(file_of(["2027-02-07,1,EUR"]), "--to JPY --max-gap 1")
    expect run.exit_code == 1 and run.stdout.contains("no rate without CURRENCY_DATA_KEY")
  })
}

test "a null is a day without a quote, and other currencies' rates don't matter" {
  with_providers(() => {
    set_rates(:frankfurter, ["2027-02-10 GBP null", "2027-02-09 GBP 0.5 ZWL 0"])
    expect run_claim(file_of(["2027-02-10,1,EUR"])).stdout.contains("2027-02-09: 1 EUR = 0.5 GBP")
  })
}

test "Frankfurter's rates are only used if they're for one euro" {
  with_providers(() => {
    (amount, is_one) = each(
      ("1", true),
      ("1.0", true),
      ("100", false),
      ("0.1", false),
      ("-1", false),
      ("null", false),
      ("1.0000000000000000001", false),
    )
    set_reply(:frankfurter, reply_with(:frankfurter, ["2026-12-03 GBP 84.0"], amount))
    run = run_claim(file_of(["2026-12-03,100,EUR"]))
    expect run.stdout.contains("8400.00 GBP") == is_one
    expect run.stderr.contains("its rates aren't for 1 EUR") == not is_one
    expect run.exit_code == if is_one { 0 } else { 1 }
  })
}

test "a reply that makes no sense counts as a failure" {
  with_providers(() => {
    body = each(
      "<html>",
      `{"base":"EUR"}`,
      `{"base":"USD","rates":{"2027-02-10":{"GBP":0.8}}}`,
      `{"base":"EUR","rates":{"2027-02-10":{"GBP":0.8},"2027-02-09":[0.8]}}`,
      `{"base":"EUR","rates":{"2027-02-10":{"GBP":0.8`,
    )
    set_reply(:frankfurter, body)
    run = run_claim(file_of(["2027-02-10,1,EUR"]))
    expect run.exit_code == 1 and run.stderr.contains("Frankfurter gave no rates")
  })
}

test "a reply that gives two rates for one currency and day counts as a failure" {
  with_providers(() => {
    body = each(
      `{"base":"EUR","rates":{"2027-02-10":{"GBP":0.8,"GBP":8}}}`,
      `{"base":"EUR","rates":{"2027-02-10":{"GBP":0.8},"2027-02-10":{"GBP":8}}}`,
      `{"base":"EUR","rates":{"2027-02-10":{"GBP":0.8,"gbp":8}}}`,
      `{"base":"EUR","rates":{"2027-02-10":{"GBP":0.8,"gbp":0}}}`,
      `{"base":"EUR","rates":{"2027-02-10":{"GBP":0,"gbp":0.8}}}`,
    )
    set_reply(:frankfurter, body)
    run = run_claim(file_of(["2027-02-10,1,EUR"]))
    expect run.exit_code == 1
      and run.stderr.contains("Frankfurter gave no rates for 2027-02-06 to 2027-02-10: ")
  })
}

// ## Failures

test "a provider that fails is reported, and no figure is made up" {
  with_providers(() => {
    set_peer("frankfurter", each(:down, :stall, :drop, :status(404), :status(503)))
    run = run_claim(file_of(["2027-02-10,1,EUR"]))
    expect run.exit_code == 1 and run.stdout.contains("INCOMPLETE")
    expect run.stderr.starts_with(
      "expenses: Frankfurter gave no rates for 2027-02-06 to 2027-02-10: "
    )
    expect run.stderr.lines()[1..] == [
      "expenses: Currency Data gave no rates for 2027-02-06 to 2027-02-10: CURRENCY_DATA_KEY isn't set",
    ]
  })
}

test "the second provider's refusal is passed on, and the other lines still convert" {
  with_providers(() => {
    (body, reason) = each(
      (
        `{"success":false,"error":{"code":104,"info":"Over quota"}}`,
        "104: the account is over its quota\n",
      ),
      (`{"success":false,"error":{"code":999,"info":"Try later"}}`, "it refused with code 999\n"),
      (`{"success":false}`, "gave no reason"),
      (`{"success":true,"source":"USD"}`, "has no quotes"),
      (`{"success":true,"source":"EUR","quotes":{}}`, "another base"),
    )
    set_reply(:currency_data, body)
    run = run_claim(file_of(["2027-02-10,10,EUR", "2027-02-10,1,VND"]), key: good_key)
    expect run.exit_code == 1 and run.stderr.contains(reason)
    expect run.stdout.contains("8.00 GBP") and run.stdout.contains("leaves out 1 receipt.")
  })
}

// ## The key

test "a wrong key is reported, but not shown" {
  with_providers(() => {
    run = run_claim(file_of(["2027-02-10,1,VND"]), key: "mistyped")
    expect run.exit_code == 1 and run.stderr.contains("401") and not run.stderr.contains("mistyped")
  })
}

test "a refusal that quotes the key is reported with its code, and without the key" {
  with_providers(() => {
    body = `{"success":false,"error":{"code":101,"info":"KEY is not a valid key"}}`
    set_reply(:currency_data, body.replace("KEY", good_key))
    run = run_claim(file_of(["2026-12-03,250000,VND"]), "--to EUR", key: good_key)
    expect run.exit_code == 1 and run.stderr.contains("it refused with code 101")
    expect row_in(run, 1).ends_with("incomplete no rate, since a provider failed")
    expect not run.stderr.contains(good_key) and not run.stdout.contains(good_key)
  })
}

fn run_answered_by(status: Int, body: Str, echo: Str) -> CommandResult {
  set_reply(:currency_data, body.replace("ECHO", json.quote(echo)), status)
  run_claim(file_of(["2026-12-03,250000,VND"]), key: good_key)
}

// The key could come back in part, or encoded, so it isn't enough to look for it in the output.
test "what's printed doesn't depend on any free text in a reply" (echo: Text) {
  with_providers(() => {
    (status, body) = each(
      (200, `{"success":false,"error":{"code":101,"type":ECHO,"info":ECHO}}`),
      (200, `{"success":false,"error":{"code":999,"info":ECHO}}`),
      (401, `{"success":false,"message":ECHO,"error":{"code":101,"info":ECHO}}`),
      (302, `ECHO`),
      (200, `{"success":false,"error":{"code":ECHO}}`),
      (200, `{"success":true,"source":ECHO,ECHO:1}`),
      (200, `{"success":true,"source":"USD","quotes":{ECHO:{}}}`),
      (200, `{"success":true,"source":"USD","quotes":{"2026-12-03":[ECHO]}}`),
      (200, `{"success":true,"source":"USD","quotes":{"2026-12-03":{ECHO:1,ECHO:2}}}`),
      (200, `{"success":true,"source":"USD","quotes":{"2026-12-03":{"USDVND":ECHO}}}`),
    )
    expect run_answered_by(status, body, "{good_key}{echo}") == run_answered_by(status, body, "-")
  })
}
