// Reads the CSV files that the treasurer keeps in a spreadsheet.
import csv
import unicode
import ./money { Amount }
import ./month { Month }
import ./words

pub data Invalid { line: Size, message: Text }

// `names` are the heading's, one for each of the `cells`.
pub type Row { line: Size, names: [Text], cells: [Text] }

pub fn invalid(row: Row, message: Str) -> Invalid { Invalid { line: row.line, message } }

pub fn cell(row: Row, column: Str) -> Str {
  at = row.names.find(column) else panic("the heading has every column")
  unicode.trim(row.cells[at])
}

pub fn number(row: Row, column: Str) -> Size {
  words.number(cell(row, column)) else fail invalid(row, "{column} must be a whole number")
}

pub fn year_and_month(row: Row, column: Str) -> Month {
  month.parse(cell(row, column))
    else fail invalid(row, "{column} must be a month, such as 2083-06 or 2083 Asoj")
}

pub fn amount(row: Row, column: Str) -> Amount {
  money.parse(cell(row, column))
    else fail invalid(row, "{column} must be rupees, with up to 7 digits and 2 decimals")
}

fn malformed(problem: csv.ParseError) -> Invalid {
  // The only limit on a row's cells is the length of the heading.
  kind: csv.ErrorKind = if problem.kind is :too_many_cells {
    :wrong_cell_count
  } else {
    problem.kind
  }

  Invalid { line: problem.line, message: "{kind.message()}" }
}

// Passes on each row that isn't blank. The heading has to have each of `columns` once. It may have
// any others, even with equal names, which csv.named_reader would refuse.
pub fn each_row(text: Str, columns: [Text], handle: fn(Row) fails Invalid) {
  var reader = csv.reader(text, ',')
  _ = reader.next() catch e { fail malformed(e) }
  names = reader.row.map(name => unicode.name_key(name))
  if columns.any(column => names.count(name => name == column) > 1) {
    fail malformed(csv.ParseError { line: reader.line, kind: :duplicate_column })
  }

  if columns.first_where(column => not names.has(column)) is some(missing) {
    fail Invalid { line: reader.line, message: "there's no column called {missing}" }
  }

  reader.max_cells = names.size
  while (reader.next() catch e { fail malformed(e) }) {
    if reader.row.size < names.size {
      fail malformed(csv.ParseError { line: reader.line, kind: :wrong_cell_count })
    }

    if reader.row.all(each_cell => each_cell.is_blank()) { continue }
    handle(Row { line: reader.line, names, cells: reader.row })
  }
}
