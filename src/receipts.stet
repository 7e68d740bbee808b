// Reads the file of receipts.
import csv
import time
import unicode
import ./money { Currency, Money }

pub data Receipt {
  line: Int,  // its line in the file
  day: time.DayNumber,
  spent: Money,
  charged: Money?,  // what it really cost, as on a card statement
  description: Text,
}

// `ignored_columns` has the name of each column that has one and wasn't read, as it was written.
pub data Contents { receipts: List<Receipt>, ignored_columns: List<Text> }

pub data Mistake { line: Int, problem: Text }

// Every mistake that was found, so that they can all be corrected at once.
pub data InvalidFile { mistakes: List<Mistake> }

const required_columns: [Str] = ["date", "amount", "currency"]
const optional_columns: [Str] = ["description", "charged"]

// `names` has the columns' names, trimmed and in lower case. `csv.named_reader` would keep these,
// but it refuses a blank row of another width, and a repeated name even in columns that aren't
// read.
data Header { names: List<Text>, ignored: List<Text> }

// Reads CSV that has a header row. `today` is in UTC.
pub fn read_all(file: [u8], today: time.DayNumber) -> Contents {
  // A byte in another encoding can only spoil a description, since the other cells have to be
  // ASCII.
  text = file.utf8_lossy()
  var rows = csv.reader(text, ','), receipts = List<Receipt>(), mistakes = List<Mistake>()
  header = read_header(edit rows, edit mistakes)
  while next_row(edit rows, :receipt, edit mistakes) {
    receipts.push(read_row(rows, header, today) catch mistake {
      mistakes.push(mistake)
      continue
    })
  }

  if not mistakes.is_empty() { fail InvalidFile { mistakes } }
  Contents { receipts, ignored_columns: header.ignored }
}

fn csv_mistake(line: Int, kind: csv.ErrorKind) -> Mistake {
  Mistake { line, problem: "{kind.message()}" }
}

type RowKind = header | receipt

// Moves to the next row that can be read as `kind`, and returns false if the file ends first. If
// the CSV itself breaks, this fails with all the mistakes so far.
//
// A line break in a cell is a mistake in any row, even a blank one. A cell that begins with a
// quotation mark runs on to the next one, even on a later line. So two ditto marks are valid CSV,
// and can't always be told from a cell that's meant to have two lines.
fn next_row(edit rows: csv.Reader, kind: RowKind, edit mistakes: List<Mistake>) -> Bool {
  loop {
    is_there = rows.next() catch e {
      // A ditto mark can run on to a later line's quotation mark, and break the CSV there.
      if e.line > rows.line { mistakes.push(line_break_mistake(rows.line)) }
      fail InvalidFile { mistakes: mistakes + [csv_mistake(e.line, e.kind)] }
    }

    if not is_there { return false }
    if rows.row.any(cell => cell.has('\n') or cell.has('\r')) {
      mistakes.push(line_break_mistake(rows.line))

      // There's no telling which receipt each cell belongs to. But a header is still read, so that
      // the mistakes below it are listed too.
      if kind == :receipt { continue }
    }

    if not rows.row.all(cell => cell.is_blank()) { return true }
  }
}

fn line_break_mistake(line: Int) -> Mistake {
  problem = "a cell has a line break. Keep each row on one line, and write out the words in place "
    + "of a ditto mark (\")"
  Mistake { line, problem }
}

// Fails with all the mistakes so far if no row could be read by this header.
fn read_header(edit rows: csv.Reader, edit mistakes: List<Mistake>) -> Header {
  is_there = next_row(edit rows, :header, edit mistakes)
  (cells, line) = if is_there { (rows.row, rows.line) } else { (List<Text>(), 1) }
  written = cells.map(name_in)
  names = written.map(name => name.lower_ascii())

  in_names = mistakes_in_names(names, line)
  if not in_names.is_empty() { fail InvalidFile { mistakes: mistakes + in_names } }

  ignored = written.filter(name => not name.is_blank() and not is_read(name.lower_ascii()))
  Header { names, ignored }
}

fn mistakes_in_names(names: [Text], line: Int) -> List<Mistake> {
  var mistakes = List<Mistake>()
  for column in required_columns {
    if not names.any(name => name == column) {
      mistakes.push(Mistake { line, problem: "the header has no column named {column}" })
    }
  }

  used = names.filter(name => is_read(name))
  if Set.of(used).size < used.size { mistakes.push(csv_mistake(line, :duplicate_column)) }
  mistakes
}

// What `trim` removes, and the no-break and zero-width spaces, which nobody can see are different.
const spaces: [Char] = [' ', '\t', '\n', '\u{c}', '\r', '\u{a0}', '\u{200b}']

fn name_in(cell: Str) -> Text { unicode.trim_where(cell, char => spaces.has(char)) }

fn is_read(name: Str) -> Bool { required_columns.has(name) or optional_columns.has(name) }

fn read_row(rows: csv.Reader, header: Header, today: time.DayNumber) -> Receipt {
  cells = rows.row
  line = rows.line
  if cells.size != header.names.size { fail csv_mistake(line, :wrong_cell_count) }

  date = time.Date.parse(header.required_cell(cells, "date"))
    else fail Mistake { line, problem: "the date has to be a real one, written like 2026-12-31" }

  // East of Greenwich it may already be tomorrow.
  if date.day_number() > today + 1 { fail Mistake { line, problem: "{date} is in the future" } }

  currency = Currency.read(header.required_cell(cells, "currency"))
    else fail Mistake { line, problem: "the currency has to be three letters, like USD" }
  check_for_split_amount(cells, header, line)
  spent = Money.read(header.required_cell(cells, "amount"), currency)
    else fail Mistake { line, problem: "the amount {amount_rule(currency)}" }

  charged = read_charge(header.cell(cells, "charged") else "", spent, line)
  description = header.cell(cells, "description") else ""
  Receipt { line, day: date.day_number(), spent, charged, description }
}

// Reads a cell such as "98.71 GBP". An empty one means that there's no charge.
fn read_charge(cell: Str, spent: Money, line: Int) -> Money? {
  // An expense is never claimed as a refund, nor a refund as an expense.
  claim if succeeds and result is some(charged) {
    (charged.units > 0) == (spent.units > 0) and (charged.units < 0) == (spent.units < 0)
  }

  if cell.is_empty() { return none }
  (amount, code) = cell.cut(' ')
  currency = Currency.read(code else "") else fail Mistake {
    line,
    problem: "what was charged has to be an amount, one space and a currency, like 98.71 GBP",
  }

  charged = Money.read(amount, currency)
    else fail Mistake { line, problem: "what was charged {amount_rule(currency)}" }
  if charged.units.sign() != spent.units.sign() {
    problem = "what was charged and the amount have to be both positive, both negative or both zero"
    fail Mistake { line, problem }
  }

  charged
}

fn amount_rule(currency: Currency) -> Text {
  "has to be a plain number with at most 18 digits and {currency.places} decimal places"
}

// Returns none if the file has no such column.
fn Header.cell(self, cells: [Text], column: Str) -> Str? {
  cells[try @names.find_where(name => name == column)].trim()
}

fn Header.required_cell(self, cells: [Text], column: Str) -> Str {
  @cell(cells, column) else panic("the header was checked for this column")
}

// If a row leaves off its description, then 1,250.00 fills that cell too, and the width is right.
fn check_for_split_amount(cells: [Text], header: Header, line: Int) {
  for at in 1..cells.size {
    if header.names[at - 1] == "amount"
        and header.names[at] == "description"
        and could_be_one_number(cells[at - 1].trim(), cells[at].trim()) {
      problem = "a comma may have split the amount. Remove it, or add a word to the description"
      fail Mistake { line, problem }
    }
  }
}

fn could_be_one_number(before_comma: Str, after_comma: Str) -> Bool {
  thousands = before_comma.strip_prefix("-") else before_comma.trim_prefix("+")
  (group, places) = after_comma.cut('.')
  is_digits(thousands)
    and thousands.size <= 3
    and is_digits(group)
    and group.size == 3
    and if places is some(digits) { is_digits(digits) } else { true }
}

fn is_digits(text: Str) -> Bool {
  not text.is_empty() and text.bytes.all(byte => byte.is_digit())
}
