import ./fixtures { day }

// Returns a line for each receipt, or else for each mistake, as of 2027-01-06.
fn summary(text: Str) -> List<Text> {
  receipts = read_all(text, day("2027-01-06")) catch e {
    return e.mistakes.map(mistake => "{mistake.line}: {mistake.problem}")
  }

  receipts.map(r => "{r.line} {time.Date.from_day_number(r.day)} {r.spent} {r.description}")
}

test "a spreadsheet's export is read, whatever the order and case of its columns" {
  text = "\u{feff}Description, Currency ,Amount,Date,Project\r\n"
    + "\"Hotel, two nights\",jpy, 18500 ,2026-12-05,X\r\n"
    + ",,,,\r\n"
    + "Refund,USD,-4.5,2026-12-01,X\r\n"
  expect summary(text)
    == ["2 2026-12-05 18500 JPY Hotel, two nights", "4 2026-12-01 -4.50 USD Refund"]
}

test "descriptions and receipts are optional, but the other columns aren't" {
  expect summary("date,amount,currency\n2026-12-01,1,EUR") == ["2 2026-12-01 1.00 EUR "]
  expect summary("date,amount,currency\n").is_empty()
  expect summary("date,cost,currency\n2026-12-01,1,EUR")
    == ["1: the header has no column named amount"]
  expect summary("").size == 3
}

test "every mistake is reported with its line" {
  text = """
    date,amount,currency
    2026-02-30,1,EUR
    2027-01-07,1,EUR
    2027-01-08,1,EUR
    2026-12-01,1,EURO
    2026-12-01,1.500,JPY
    2026-12-01,1,50,EUR
    """
  expect summary(text) == [
    "2: the date has to be a real one, written like 2026-12-31",
    "4: 2027-01-08 is in the future",
    "5: the currency has to be three letters, like USD",
    "6: the amount has to be a plain number with at most 18 digits and 0 decimal places",
    "7: {csv.ErrorKind.wrong_cell_count.message()}",
  ]
}

test "a byte that isn't UTF-8 only spoils its own description" {
  file = concat(["date,amount,currency,description\n2026-12-01,1,EUR,caf", [0xe9]])
  expect read_all(file, day("2027-01-06")).map(receipt => receipt.description) == ["caf\u{fffd}"]
}

test "any rows are read or refused, without a panic" (rows: Text) {
  _ = summary("date,amount,currency\n{rows}")
}
