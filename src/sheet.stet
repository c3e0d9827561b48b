// Reads the CSV files that the treasurer keeps in a spreadsheet.
import csv
import unicode
import ./money { Amount }
import ./month { Month }
import ./words

pub data Invalid { line: Size, message: Text }

pub fn invalid(row: csv.Reader, message: Str) -> Invalid { Invalid { line: row.line, message } }

pub fn cell(row: csv.Reader, column: Str) -> Str {
  unicode.trim(row.get(column) else panic("the heading has every column"))
}

pub fn number(row: csv.Reader, column: Str) -> Size {
  words.number(cell(row, column)) else fail invalid(row, "{column} must be a whole number")
}

pub fn year_and_month(row: csv.Reader, column: Str) -> Month {
  month.parse(cell(row, column))
    else fail invalid(row, "{column} must be a month, such as 2083-06 or 2083 Asoj")
}

pub fn amount(row: csv.Reader, column: Str) -> Amount {
  money.parse(cell(row, column))
    else fail invalid(row, "{column} must be rupees, with up to 7 digits and 2 decimals")
}

fn malformed(problem: csv.ParseError) -> Invalid {
  Invalid { line: problem.line, message: "{problem.kind.message()}" }
}

// Passes on each row that isn't blank. The heading has to have `columns`, and may have others.
pub fn each_row(text: Str, columns: [Text], handle: fn(csv.Reader) fails Invalid) {
  var row = csv.named_reader(text, ',') catch e { fail malformed(e) }
  row.rename_columns(name => unicode.name_key(name)) catch e { fail malformed(e) }
  for column in columns {
    if not row.names.has(column) { fail invalid(row, "there's no column called {column}") }
  }

  while (row.next() catch e { fail malformed(e) }) {
    if not row.row.all(each_cell => each_cell.is_blank()) { handle(row) }
  }
}
