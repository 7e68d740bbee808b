import decimal
import ./fixtures { day }

fn receipts_in(file: [u8]) -> List<Receipt> { read_all(file, day("2027-01-06")).receipts }

// Returns a line for each receipt, or else for each mistake.
fn summary(text: Str) -> List<Text> {
  receipts = receipts_in(text) catch e {
    return e.mistakes.map(mistake => "{mistake.line}: {mistake.problem}")
  }

  receipts.map(r => "{r.line} {time.Date.from_day_number(r.day)} {r.spent} {r.description}")
}

test "a spreadsheet's export is read, whatever the order and case of its columns" {
  text = "\u{feff}Description, Currency ,Amount,Date,Project\r\n"
    + "\"Hotel, two nights\",jpy, 18500 ,2026-12-05,X\r\n"
    + ",,,,\r\n"
    + "Refund,USD,-4.5,2026-12-01,X\r\n"
  expect summary(text)
    == ["2 2026-12-05 18500 JPY Hotel, two nights", "4 2026-12-01 -4.50 USD Refund"]
}

test "descriptions and receipts are optional, but the other columns aren't" {
  expect summary("date,amount,currency\n2026-12-01,1,EUR") == ["2 2026-12-01 1.00 EUR "]
  expect summary("date,amount,currency\n").is_empty()
  expect summary("date,cost,currency\n2026-12-01,1,EUR")
    == ["1: the header has no column named amount"]
  expect summary("").size == 3
}

test "blank rows and other columns are ignored" {
  (text, line) = each(
    ("date,amount,currency\n2026-12-01,1,EUR\n ", 2),
    ("date,amount,currency\n,\n2026-12-01,1,EUR", 3),
    (",,\ndate,amount,currency\n2026-12-01,1,EUR", 3),
    ("date,amount,currency,VAT,VAT\n2026-12-01,1,EUR,20%,0.17", 2),
    ("date,amount,currency, , \n2026-12-01,1,EUR,,", 2),
  )
  expect summary(text) == ["{line} 2026-12-01 1.00 EUR "]
}

test "a mistake in the header is reported with the header's line" {
  expect summary("\n\ndate,cost,currency") == ["3: the header has no column named amount"]
}

test "a column that's read can't be there twice" {
  name = each("date", "Amount", " currency", "DESCRIPTION", "\t\u{200b}date\u{a0} ")
  expect summary("date,amount,currency,description,{name}\n2026-12-01,1,EUR,Taxi,2")
    == ["1: {csv.ErrorKind.duplicate_column.message()}"]
}

test "a receipt has to have a cell for each column" {
  row = each("2026-12-01,EUR,1", "2026-12-01,EUR,1,250.00,", "Total")
  expect summary("date,currency,amount,note\n{row}")
    == ["2: {csv.ErrorKind.wrong_cell_count.message()}"]
}

test "every mistake is reported with its line" {
  text = """
    date,amount,currency
    2026-02-30,1,EUR
    2027-01-07,1,EUR
    2027-01-08,1,EUR
    2026-12-01,1,EURO
    2026-12-01,1.500,JPY
    2026-12-01,1,50,EUR
    """
  expect summary(text) == [
    "2: the date has to be a real one, written like 2026-12-31",
    "4: 2027-01-08 is in the future",
    "5: the currency has to be three letters, like USD",
    "6: the amount has to be a plain number with at most 18 digits and 0 decimal places",
    "7: {csv.ErrorKind.wrong_cell_count.message()}",
  ]
}

test "a receipt between two quotation marks is a mistake, wherever they are" {
  (text, line) = each(
    ("description,date,amount,currency\n\",2026-12-01,1,EUR\n\",2026-12-02,2,EUR", 2),
    ("date,description,amount,currency\r\n2026-12-01,\",1,EUR\r\n2026-12-02,\",2,EUR", 2),
    ("date,amount,currency,note\n2026-12-01,1,EUR,\"Inn\n2026-12-02, -2.5, usd,Pizza 12\"", 2),
    ("date,amount,currency,\"note\n\n2026-12-02,2,EUR,Pizza 12\"", 1),
    ("date,amount,currency,\"\n\n2026-12-02,2,EUR,\"", 1),
  )
  expect summary(text) == [line_break_on(line)]
}

fn line_break_on(line: Int) -> Text { "{line}: {line_break_mistake(line).problem}" }

test "a line break in any row is listed with the other mistakes" {
  cell = "\"{each("\n", "\r\n")}\""
  text = "{cell}\ndate,amount,currency,{cell}\n{cell},\n2026-12-01,1,EUR,{cell}\n2026-12-01,1,E,"
  expect summary(text)
    == [1, 3, 5, 7].map(line_break_on) + ["9: the currency has to be three letters, like USD"]
  expect summary("date,amount,currency,\"\r\"\n\"\r\"") == [1, 2].map(line_break_on)
}

test "a line break is listed before the header's own mistakes, which end the list" {
  expect summary("\"\n\"\ndate,amount,\"cur\nrency\"\n\"\n\"")
    == [line_break_on(1), line_break_on(3), "3: the header has no column named currency"]
}

test "a ditto mark that breaks the CSV further down is blamed on its own line too" {
  start = "date,amount,currency,description\n\n2026-12-01,1,EUR,\"\n2026-12-02,2,EUR,Taxi\n"
  expect summary("{start}2026-12-03,3,EUR,\"Tea, cake\"")
    == [line_break_on(3), "5: {csv.ErrorKind.text_after_quote.message()}"]
  expect summary(start) == ["3: {csv.ErrorKind.unclosed_quote.message()}"]
}

test "a byte that isn't UTF-8 only spoils its own description" {
  file = concat(["date,amount,currency,description\n2026-12-01,1,EUR,caf", [0xe9]])
  expect receipts_in(file).map(receipt => receipt.description) == ["caf\u{fffd}"]
}

test "any rows are read or refused, without a panic" (rows: Text) {
  _ = summary("date,amount,currency\n{rows}")
}

// ## Generated files

type Column = date | amount | currency | description | note

// Columns are written in the order of their ranks.
fn columns_by(ranks: [u8; 5]) -> List<Column> { Column.all.sorted_by(column => ranks[Int(column)]) }

type DaysAgo = Int where 0 <= it <= 400
data Entry { days_ago: DaysAgo, units: i32, is_yen: Bool, description: Remark, note: Remark }

// What people write in a free cell.
table Remark | words: Str {
  empty      | ""
  plain      | "Taxi"
  ditto      | `"`
  opening    | `"Grand Hotel`
  inches     | `Pizza 12"`
  quoted     | `"Tea, cake"`
  stay       | "\"Hotel\n2026-12-01, Rio\n2, spa\""
}

fn Entry.day(self) -> time.DayNumber { day("2027-01-06") - @days_ago }

fn Entry.spent(self) -> Money {
  Money { units: @units, currency: money.currency(if @is_yen { "JPY" } else { "EUR" }) }
}

fn Entry.cell(self, column: Column) -> Text {
  match column {
    :date => "{time.Date.from_day_number(@day())}"
    :amount => decimal.text(@units, @spent().currency.places)
    :currency => @spent().currency.code
    :description => @description.words
    :note => @note.words
  }
}

fn expect_receipts(receipts: [Receipt], entries: [Entry]) {
  expect receipts.map(receipt => (receipt.day, receipt.spent))
    == entries.map(entry => (entry.day(), entry.spent()))
}

// A long file would nearly always have a quotation mark that gets it refused.
type FewEntries = List<Entry> where it.size <= 3

test "a file that's typed by hand gives just the receipts that were typed, or is refused" (
  entries: FewEntries,
  ranks: [u8; 5],
  note_heading: Remark,
) {
  left_out = each(Column.description, Column.note)
  columns = columns_by(ranks).filter(column => column != left_out)
  header = columns.map(column => if column == :note { note_heading.words } else { column.name })
  var file = header.join(",")
  for entry in entries {
    file.add("\n{columns.map(column => entry.cell(column)).join(",")}")
  }

  receipts = receipts_in(file) catch _ { return }
  expect_receipts(receipts, entries)
}

fn Entry.is_on_one_line(self) -> Bool { @description != :stay and @note != :stay }

fn quoted_file(entries: [Entry], columns: [Column]) -> Text {
  var file = csv.Writer.for_programs(',')
  file.write_row(columns.map(column => "{column.name}"))
  for entry in entries { file.write_row(columns.map(column => entry.cell(column))) }
  file.take_text()
}

test "a file that's quoted properly gives all of its receipts and descriptions" (
  drawn: List<Entry>,
  ranks: [u8; 5],
) {
  entries = drawn.filter(entry => entry.is_on_one_line())
  receipts = receipts_in(quoted_file(entries, columns_by(ranks)))
  expect_receipts(receipts, entries)
  for at, entry in entries { expect receipts[at].description == entry.description.words }
}

test "each receipt that takes several lines is listed, however well it's quoted" (
  entries: List<Entry>,
  ranks: [u8; 5],
) {
  var expected = List<Text>(), line = 2
  for entry in entries {
    if not entry.is_on_one_line() { expected.push(line_break_on(line)) }
    line += 1 + entry.description.words.count("\n") + entry.note.words.count("\n")
  }

  if expected.is_empty() { return }
  expect summary(quoted_file(entries, columns_by(ranks))) == expected
}

// A receipt may lack its date, and the line below it may be a remark alone.
data TypedRow { entry: Entry, has_date: Bool, below: Remark? }
type FewRows = List<TypedRow> where it.size <= 3

test "if a file is read, each line below its header is a blank row or just one receipt" (
  rows: FewRows,
  ranks: [u8; 5],
) {
  columns = columns_by(ranks)
  header = columns.map(column => column.name).join(",")
  var typed: List<Text> = [header]
  for row in rows {
    cells = columns.map(column => if column == :date and not row.has_date {
      ""
    } else {
      row.entry.cell(column)
    })

    typed.push(cells.join(","))
    if row.below is some(remark) { typed.push(remark.words) }
  }

  file = typed.join(each("\n", "\r\n"))
  receipts = receipts_in(file) catch _ { return }

  // Each line has to mean what it would if it were the only one.
  var expected = List<Receipt>()
  for at, line in file.replace("\r\n", "\n").replace("\r", "\n").lines() {
    if at == 0 or line.is_blank() { continue }
    alone = receipts_in("{header}\n{line}") catch _ { List<Receipt>() }
    expect alone.size == 1
    expected.push(Receipt { ..alone[0], line: at + 1 })
  }

  expect receipts == expected
}

table Filler | words: Str {
  empty      | ""
  spaces     | " \t"
  upper      | "VAT"
  lower      | "vat"
}

type Width = Int where 1 <= it <= 8

// What a file may have besides its receipts.
type Extra =
  | blank_row(at: u8, width: Width, has_spaces: Bool)
  | column(at: u8, heading: Filler, cell: Filler)

test "blank rows and other columns change nothing but the line numbers" (
  entries: FewEntries,
  ranks: [u8; 5],
  extras: List<Extra>,
) {
  columns = columns_by(ranks).filter(column => column is :date | :amount | :currency)
  var rows: List<List<Text>> = [columns.map(column => "{column.name}")]
  for entry in entries { rows.push(columns.map(column => entry.cell(column))) }

  for extra in extras {
    :column(at, heading, cell) = extra else continue
    place = Int(at) % (rows[0].size + 1)
    for i in 0..rows.size {
      rows[i].insert(place, if i == 0 { heading.words } else { cell.words })
    }
  }

  for extra in extras {
    :blank_row(at, width, has_spaces) = extra else continue
    blank: Text = if has_spaces { " " } else { "" }
    rows.insert(Int(at) % (rows.size + 1), List.filled(width, blank))
  }

  receipts = receipts_in(rows.map(row => row.join(",")).join("\n"))
  expect_receipts(receipts, entries)
  for at, entry in entries {
    expect columns.all(column => rows[receipts[at].line - 1].has(entry.cell(column)))
  }
}

// ## Amounts with commas

type Thousands = Int where 1 <= it <= 999
type Group = Int where 0 <= it <= 999

test "an amount that's typed with a comma never runs on into the description" (
  thousands: Thousands,
  group: Group,
  ranks: [u8; 5],
) {
  typed =
    "{each("", "-", "+")}{thousands},{each("", " ")}{group.zero_pad(3)}{each("", ".5", ".00")}"
  entry = Entry { days_ago: 0, units: 0, is_yen: false, description: :empty, note: :plain }
  columns = columns_by(ranks).filter(column => column != :description)
  header = columns.map(column => if column == :amount { "amount,description" } else { column.name })
  row = columns.map(column => if column == :amount { typed } else { entry.cell(column) })

  found = summary("{header.join(",")}\n{row.join(",")}")
  expect found.size == 1 and found[0].starts_with("2: a comma may have split the amount")
}

test "no other amount and description are suspected, in any order of columns" (ranks: [u8; 5]) {
  (amount, could_begin) =
    each(("7", true), ("-123", true), ("1234", false), ("1.5", false), ("12.", false))
  (description, could_end) = each(
    ("250", true),
    ("250.125", true),
    ("25", false),
    ("2500", false),
    ("2.5", false),
    ("-25", false),
    ("-250", false),
    ("250.", false),
    ("250.5 km", false),
    ("250.0.1", false),
  )
  columns = columns_by(ranks)
  header = columns.map(column => column.name).join(",")
  row = columns.map(column => match column {
    :date => "2026-12-01"
    :amount => amount
    :currency => "EUR"
    :description => description
    :note => "250"
  })

  is_suspect = could_begin and could_end and header.contains("amount,description")
  expect summary("{header}\n{row.join(",")}")[0].starts_with("2 2026-12-01") == not is_suspect
}

// ## Charges

// Returns the receipt's charge, or else its mistake.
fn charge_in(amount: Str, cell: Str) -> Text? {
  file = "date, Charged ,amount,currency\n2026-12-01,{cell},{amount},EUR"
  receipts = receipts_in(file) catch e { return e.mistakes[0].problem }
  "{try receipts[0].charged}"
}

test charge_in {
  "10", "98.71 GBP"  => "98.71 GBP"
  "10", " 14.2 gbp " => "14.20 GBP"
  "10", "+1600 JPY"  => "1600 JPY"
  "10", "3.125 KWD"  => "3.125 KWD"
  "-10", "-8 GBP"    => "-8.00 GBP"
  "0", "-0.00 GBP"   => "0.00 GBP"
  "10", ""           => none
  "10", " \t"        => none
}

test "a charge is an amount, one space and a currency" {
  cell = each("36.05", "GBP", "36.05GBP", "36.05  GBP", "36.05\tGBP", "GBP 36.05", "3 GBP x", "-")
  expect charge_in("10", cell)
    == "what was charged has to be an amount, one space and a currency, like 98.71 GBP"
}

test "a charge's amount follows the rules of its own currency" {
  cell = each("1.5 JPY", "100.0 JPY", "1e3 JPY", "\"1,600 JPY\"", "9223372036854775808 JPY")
  expect charge_in("10", cell)
    == "what was charged has to be a plain number with at most 18 digits and 0 decimal places"
}

test "a charge has the sign of its receipt's amount" {
  (amount, charge) = (each(-1, 0, 1), each(-1, 0, 1))
  expect charge_in("{amount}", "{charge} JPY")
    == if amount == charge {
      "{charge} JPY"
    } else {
      "what was charged and the amount have to be both positive, both negative or both zero"
    }
}

test "the column of charges can't be there twice" {
  expect summary("date,amount,currency,charged,CHARGED\n2026-12-01,1,EUR,1 GBP,2 GBP")
    == ["1: {csv.ErrorKind.duplicate_column.message()}"]
}
