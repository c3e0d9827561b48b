// The cooperative's list of households: a CSV file whose rows are in walking order.
import csv
import unicode
import ./account { Maximum }
import ./dial { Digits, Meter }
import ./month { Month }
import ./words

// House numbers start again in each ward.
pub data Address { ward: Size, house: Size }

pub Address is Shown {
  fn text(self) -> Text { "ward {@ward} house {@house}" }
}

// `meter` is the opening reading, which was taken in the month `opened`.
pub data Household { address: Address, name: Text, maximum: Maximum, opened: Month, meter: Meter }

pub data Invalid { line: Size, message: Text }

const columns: List<Text> = ["ward", "house", "name", "digits", "max", "opened", "reading"]

fn invalid(row: csv.Reader, message: Str) -> Invalid { Invalid { line: row.line, message } }

fn cell(row: csv.Reader, column: Str) -> Str {
  unicode.trim(row.get(column) else panic("the heading has every column"))
}

fn number(row: csv.Reader, column: Str) -> Size {
  words.number(cell(row, column)) else fail invalid(row, "{column} must be a whole number")
}

fn household(row: csv.Reader) -> Household {
  address = Address { ward: number(row, "ward"), house: number(row, "house") }
  digits = Digits.of(number(row, "digits")) else fail invalid(row, "digits must be from 1 to 9")
  maximum = Maximum.of(number(row, "max")) else fail invalid(row, "max is too large for any dial")
  opened = month.parse(cell(row, "opened"))
    else fail invalid(row, "opened must be a month, such as 2083-06 or 2083 Asoj")
  shows = number(row, "reading")
  if shows >= dial.dial_size(digits) { fail invalid(row, "reading has more than {digits} digits") }
  Household { address, name: cell(row, "name"), maximum, opened, meter: Meter { digits, shows } }
}

fn read_rows(text: Str) -> List<Household> {
  claim if succeeds { result.all_distinct(household => household.address) }

  var row = csv.named_reader(text, ',')
  row.rename_columns(name => unicode.name_key(name))
  for column in columns {
    if not row.names.has(column) { fail invalid(row, "there's no column called {column}") }
  }

  var households = List<Household>(), addresses = Set<Address>()
  while row.next() {
    invariant every listed in households { addresses.has(listed.address) }

    if row.row.all(each_cell => each_cell.is_blank()) { continue }
    next = household(row)
    if not addresses.add(next.address) { fail invalid(row, "{next.address} is listed twice") }
    households.push(next)
  }

  households
}

pub fn parse(text: Str) -> List<Household> {
  // No line of a round can reach two accounts.
  claim if succeeds { result.all_distinct(household => household.address) }

  read_rows(text) catch csv.ParseError(e) {
    fail Invalid { line: e.line, message: "{e.kind.message()}" }
  }
}
