// Helpers to make a claim with the whole command, and to look at what came of it.
import server/scenarios { CommandResult, run_command }

pub const with_charges = "date,amount,currency,description,charged"

pub fn file_of(rows: [Text], header: Str = "date,amount,currency") -> Text {
  "{header}\n{rows.map(row => "{row}\n").join("")}"
}

// Runs the command with this file on its standard input. `key` is Currency Data's.
pub fn run_claim(file: Str, options: Str = "--to GBP", key: Str? = none) -> CommandResult {
  setting = if key is some(given) { "CURRENCY_DATA_KEY={given} " } else { "" }
  run_command("{setting}- {options}", input: file)
}

// A printed row, without its line number or padding. The first receipt's is row 1.
pub fn row_in(run: CommandResult, row: Size) -> Text {
  run.stdout.lines()[row].words().list()[1..].join(" ")
}

// The reason that's given in a claim whose one receipt has no rate.
pub fn reason_in(run: CommandResult) -> Text {
  expect run.exit_code == 1
    and run.stdout.ends_with("INCOMPLETE: the total leaves out 1 receipt.\n")
  row_in(run, 1).cut_text(" - incomplete ").1 else panic("the line is incomplete")
}

pub fn requests_since(start: scenarios.Checkpoint) -> List<Text> {
  start.outgoing_calls("GET").map(call => call.text.words().list()[1])
}
