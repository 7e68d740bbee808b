// Reads the file of receipts.
import csv
import time
import ./money { Currency, Money }

// `line` is where the receipt starts in its file.
pub data Receipt { line: Int, day: time.DayNumber, spent: Money, description: Text }

pub data Mistake { line: Int, problem: Text }

// Every mistake that was found, so that they can all be corrected at once.
pub data InvalidFile { mistakes: List<Mistake> }

const required_columns: [Str] = ["date", "amount", "currency"]

// Reads CSV that has a header row. `today` is in UTC.
pub fn read_all(file: [u8], today: time.DayNumber) -> List<Receipt> {
  // A byte in another encoding can only spoil a description, since the other cells have to be
  // ASCII.
  text = file.utf8_lossy()
  var receipts = List<Receipt>(), mistakes = List<Mistake>()
  {
    var rows = csv.named_reader(text, ',')
    check_for_hidden_receipt(rows.names, rows.line, expected: 0) catch mistake {
      mistakes.push(mistake)
    }

    rows.rename_columns(name => name.trim().lower_ascii())
    for column in required_columns {
      if not rows.names.any(name => name == column) {
        mistakes.push(Mistake { line: 1, problem: "the header has no column named {column}" })
      }
    }

    has_columns = mistakes.is_empty()
    while has_columns and rows.next() {
      if rows.row.all(cell => cell.is_blank()) { continue }
      receipts.push(read_row(rows, today) catch mistake {
        mistakes.push(mistake)
        continue
      })
    }
  } catch e {
    mistakes.push(Mistake { line: e.line, problem: "{e.kind.message()}" })
  }

  if not mistakes.is_empty() { fail InvalidFile { mistakes } }
  receipts
}

fn read_row(row: csv.Reader, today: time.DayNumber) -> Receipt {
  check_for_hidden_receipt(row.row, row.line, expected: 1)

  line = row.line
  date = time.Date.parse(required_cell(row, "date"))
    else fail Mistake { line, problem: "the date has to be a real one, written like 2026-12-31" }

  // East of Greenwich it may already be tomorrow.
  if date.day_number() > today + 1 { fail Mistake { line, problem: "{date} is in the future" } }

  currency = Currency.read(required_cell(row, "currency"))
    else fail Mistake { line, problem: "the currency has to be three letters, like USD" }
  spent = Money.read(required_cell(row, "amount"), currency) else fail Mistake {
    line,
    problem: "the amount has to be a plain number with at most 18 digits and {currency.places} decimal places",
  }

  description = (row.get("description") else "").trim()
  Receipt { line, day: date.day_number(), spent, description }
}

fn required_cell(row: csv.Reader, column: Str) -> Str {
  (row.get(column) else panic("the header was checked for this column")).trim()
}

// A cell that begins with a quotation mark runs on to the next one, even on a later line. So two
// ditto marks are valid CSV, and make one row of several receipts.
fn check_for_hidden_receipt(cells: [Text], line: Int, expected: Size) {
  if not cells.any(cell => cell.has('\n')) { return }

  var found = 0
  for offset, text in cells.join(",").lines() {
    if looks_like_receipt(text) { found += 1 }
    if found > expected {
      problem = "a quotation mark joins this line to the receipt on line {line + offset}"
      fail Mistake { line, problem }
    }
  }
}

// The order doesn't matter, since a comma in a description moves the cells after it.
fn looks_like_receipt(line: Str) -> Bool {
  cells = line.split(',').map(cell => cell.trim())
  cells.any(cell => time.Date.parse(cell) is not none)
    and cells.any(cell => cell.to_float() is not none)
    and cells.any(cell => Currency.read(cell) is not none)
}
