// The file of receipts: its layout, its columns and its mistakes.
import server/scenarios { CommandResult, Peers }
import /src/main { with_providers }
import ./fake_providers { Providers, good_key }
import ./runs { file_of, row_in, run_claim, with_charges }

with scenarios
with Peers = Providers {}

// ## Columns

test "a spreadsheet's export is claimed, with its blank rows counted in the line numbers" {
  with_providers(() => {
    file = "\u{feff}Description, Currency ,AMOUNT,Date\r\n"
      + "\"Hotel, two nights\",kwd, 61.5 ,2024-03-04\r\n,,,\r\n\r\n"
      + "Tip,KWD,+0.125,2024-03-05\r\nRefund,KWD,-2,2024-03-01\r\n"
    run = run_claim(file, "--to kwd")
    expect run.stdout.lines() == [
      "Line  Date        Description             Spent     Claimed  Status  Source",
      "   2  2024-03-04  Hotel, two nights  61.500 KWD  61.500 KWD  final   no conversion",
      "   5  2024-03-05  Tip                 0.125 KWD   0.125 KWD  final   no conversion",
      "   6  2024-03-01  Refund             -2.000 KWD  -2.000 KWD  final   no conversion",
      "                  Total                          59.625 KWD  final",
    ]
    expect run.exit_code == 0 and run.stderr == ""
  })
}

test "a column that's there twice is a mistake in the header" {
  with_providers(() => {
    run = run_claim("date,amount,currency,Amount\n2024-03-04,5,GBP,6\n")
    expect run.exit_code == 2 and run.stdout == "" and run.stderr.starts_with("expenses: line 1: ")
  })
}

test "an invisible space doesn't hide the column of charges" {
  with_providers(() => {
    file = "date,amount,currency,description,charged\u{a0}\n2026-12-03,100,EUR,Hotel,90 GBP\n"
    run = run_claim(file)
    expect row_in(run, 1) == "2026-12-03 Hotel 100.00 EUR 90.00 GBP final charged 90.00 GBP"
    expect run.exit_code == 0 and run.stderr == ""
  })
}

test "a misnamed column of charges is named on standard error" {
  with_providers(() => {
    name = each("card_charge", "charge")
    file = "date,amount,currency,description,{name}\n2026-12-03,100,GBP,Hotel,103 GBP\n"
    run = run_claim(file)
    expect run.stdout.lines() == [
      "Line  Date        Description       Spent     Claimed  Status  Source",
      "   2  2026-12-03  Hotel        100.00 GBP  100.00 GBP  final   no conversion",
      "                  Total                    100.00 GBP  final",
    ]
    expect run.exit_code == 0 and run.stderr == "expenses: the column \"{name}\" is ignored\n"
  })
}

table Padding | text: Str  | is_space: Bool {
  bare        | ""         | true
  space       | " "        | true
  no_break    | "\u{a0}"   | true
  zero_width  | "\u{200b}" | true
  em_space    | "\u{2003}" | false
  joiner      | "\u{2060}" | false
}

table Word | text: Str {
  charged  | "Charged"
  charge   | "charge"
  vat      | "VAT %"
  split    | "char\u{200b}ged"
  nameless | ""
}

data Heading { before: [Padding; 2], word: Word, after: [Padding; 2] }
type FewHeadings = List<Heading> where it.size <= 4

fn padding_text(padding: [Padding]) -> Text { padding.map(part => part.text).join("") }

fn Heading.typed(self) -> Text { "{padding_text(@before)}{@word.text}{padding_text(@after)}" }

// What's left once the spaces at either end are gone.
fn Heading.name(self) -> Text {
  first = @before.find_where(part => not part.is_space) else 2
  last = @after.find_last_where(part => not part.is_space) else -1
  "{padding_text(@before[first..])}{@word.text}{padding_text(@after[..last + 1])}"
}

test "in any claim, each column that has a name is either read or named" (headings: FewHeadings) {
  with_providers(() => {
    // The claim is final, provisional or incomplete, and no request fails.
    receipt = each("2026-12-03,100,EUR", "2027-03-01,100,EUR", "1998-06-01,100,EUR")
    header = "\u{200b}date, amount\u{a0},currency{headings.map(h => ",{h.typed()}").join("")}"
    run = run_claim("{header}\n{receipt}{",90 GBP".repeat(headings.size)}")

    read = headings.filter(heading => heading.name() == "Charged")
    if read.size > 1 {
      expect run.exit_code == 2 and not run.stderr.contains("ignored")
      return
    }

    ignored = headings.filter(heading => heading.word != :nameless and not read.has(heading))
    stderr = ignored.map(heading => "expenses: the column \"{heading.name()}\" is ignored\n")
    charge = if read.is_empty() { "" } else { "90 GBP" }
    plain = run_claim(file_of(["{receipt},,{charge}"], with_charges), key: good_key)
    expect run == CommandResult { ..plain, stderr: stderr.join("") }
  })
}

// ## Line breaks

test "ditto marks don't hide a receipt in the description above it" {
  with_providers(() => {
    file = """
      date,amount,currency,description
      2026-12-01,100,EUR,Taxi
      2026-12-02,200,EUR,"
      2026-12-03,300,EUR,"
      """
    run = run_claim(file)
    expect run.exit_code == 2 and run.stdout == ""
    expect run.stderr
      == "expenses: line 3: a cell has a line break. Keep each row on one line, and write out the words in place of a ditto mark (\")\n"
  })
}

test "a line break in a cell is a mistake, under the line where its row begins" {
  with_providers(() => {
    (file, line) = each(
      (
        "date,amount,project,description,currency\n2026-12-01,50,Berlin,Taxi,GBP\n"
          + "2026-12-02,16000,\",Train,JPY\n2026-12-03,100,\",\"Hotel\ntwo nights\",GBP\n",
        3,
      ),
      (
        "date,description,amount,currency,project\n2026-12-01,Taxi,50,GBP,Berlin\n"
          + "2026-12-02,\"Hotel\ntwo nights\",100,GBP,\"\n2026-12-03,Train,200,GBP,\"\n",
        3,
      ),
      ("date,amount,currency,description\n2026-12-02,100,GBP,\"\n,200,GBP,\"\n", 2),
      (
        "date,amount,currency,description,note\r\n2026-12-01,50,GBP,Taxi,\r\n\r\n"
          + "2026-12-02,100,GBP,Hotel,\"Paid at\r\nthe desk\"\r\n",
        4,
      ),
      ("date,amount,currency,description\n2026-12-01,50,EUR,\n2026-12-02,9,EUR,\"Tea\rcake\"", 3),
    )
    run = run_claim(file)
    expect run.exit_code == 2 and run.stdout == "" and Peers.asked.is_empty()
    expect run.stderr.starts_with("expenses: line {line}: ") and run.stderr.lines().size == 1
  })
}

test "the mistakes before and after a line break are listed too, in order" {
  with_providers(() => {
    file = """
      date,amount,currency,description
      2024-02-30,5,GBP,Tea
      2024-03-04,5,GBP,"Tea
      cake"
      2024-03-05,1200.00,JPY,Lunch
      """
    run = run_claim(file)
    expect run.stderr.lines() == [
      "expenses: line 2: the date has to be a real one, written like 2026-12-31",
      "expenses: line 3: a cell has a line break. Keep each row on one line, and write out the words in place of a ditto mark (\")",
      "expenses: line 5: the amount has to be a plain number with at most 18 digits and 0 decimal places",
    ]
    expect run.exit_code == 2 and run.stdout == ""
  })
}

// ## Split amounts

const amount_then_description = "date,currency,amount,description"

test "an amount that a thousands comma may have split is a mistake" {
  with_providers(() => {
    problem = "a comma may have split the amount. Remove it, or add a word to the description"
    expect run_claim(file_of(["2024-03-04,EUR,1,250.00"], amount_then_description), "--to EUR")
      == CommandResult { exit_code: 2, stderr: "expenses: line 2: {problem}\n" }

    rows: [Text] = ["2024-03-04,JPY,900,Lunch", "2024-03-05,JPY,-18,500"]
    expect run_claim(file_of(rows, amount_then_description), "--to JPY")
      == CommandResult { exit_code: 2, stderr: "expenses: line 3: {problem}\n" }
  })
}

test "other numbers can be descriptions, and a repeated row is a second expense" {
  with_providers(() => {
    rows: [Text] = [
      "2024-03-04,EUR,12.00,101",
      "2024-03-04,EUR,3,101 bus",
      "2024-03-04,EUR,3,101 bus",
      "2024-03-05,EUR,40,4711",
    ]
    run = run_claim(file_of(rows, amount_then_description), "--to EUR")
    expect run.stdout.lines() == [
      "Line  Date        Description      Spent    Claimed  Status  Source",
      "   2  2024-03-04  101          12.00 EUR  12.00 EUR  final   no conversion",
      "   3  2024-03-04  101 bus       3.00 EUR   3.00 EUR  final   no conversion",
      "   4  2024-03-04  101 bus       3.00 EUR   3.00 EUR  final   no conversion",
      "   5  2024-03-05  4711         40.00 EUR  40.00 EUR  final   no conversion",
      "                  Total                   58.00 EUR  final",
    ]
    expect run.exit_code == 0 and run.stderr == ""
  })
}

// ## Descriptions

test "a tab in a description is printed as a space" {
  with_providers(() => {
    file = "date,amount,currency,\u{200b}description,charged\u{a0}\n"
      + "2026-12-03,100,EUR,\"Hotel,\ttwo nights\",90 GBP\n2026-12-04,120,GBP,\"24\"\" screen\",\n"
    run = run_claim(file)
    expect run.stdout.lines() == [
      "Line  Date        Description             Spent     Claimed  Status  Source",
      "   2  2026-12-03  Hotel, two nights  100.00 EUR   90.00 GBP  final   charged 90.00 GBP",
      "   3  2026-12-04  24\" screen         120.00 GBP  120.00 GBP  final   no conversion",
      "                  Total                          210.00 GBP  final",
    ]
    expect run.exit_code == 0 and run.stderr == ""
  })
}

test "a control character is printed as U+FFFD, and a repeated ignored column is named twice" {
  with_providers(() => {
    file = "date,amount,currency,description,VAT,VAT,\n2024-03-04,3.2,EUR,Café\u{1b}[2J,20%,0.53,\n"
    run = run_claim(file, "--to EUR")
    expect run.stdout.lines() == [
      "Line  Date        Description     Spent   Claimed  Status  Source",
      "   2  2024-03-04  Café\u{fffd}[2J     3.20 EUR  3.20 EUR  final   no conversion",
      "                  Total                  3.20 EUR  final",
    ]
    expect run.exit_code == 0
    expect run.stderr == "expenses: the column \"VAT\" is ignored\n".repeat(2)
  })
}
