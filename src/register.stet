// The cooperative's list of households: a CSV file whose rows are in walking order.
import ./account { Maximum }
import ./dial { Digits, Meter }
import ./month { Month }
import ./sheet { Row, cell, invalid, number }

// House numbers start again in each ward.
pub data Address { ward: Size, house: Size }

pub Address is Shown {
  fn text(self) -> Text { "ward {@ward} house {@house}" }
}

// `meter` is the opening reading, which was taken in the month `opened`.
pub data Household { address: Address, name: Text, maximum: Maximum, opened: Month, meter: Meter }

// A household has a figure and a bill for each month after that of its opening reading.
pub fn Household.is_open_in(self, month: Month) -> Bool { @opened.count < month.count }

const columns: List<Text> = ["ward", "house", "name", "digits", "max", "opened", "reading"]

fn household(row: Row) -> Household {
  address = Address { ward: number(row, "ward"), house: number(row, "house") }
  digits = Digits.of(number(row, "digits")) else fail invalid(row, "digits must be from 1 to 9")
  maximum = Maximum.of(number(row, "max")) else fail invalid(row, "max is too large for any dial")
  opened = sheet.year_and_month(row, "opened")
  shows = number(row, "reading")
  if shows >= dial.dial_size(digits) { fail invalid(row, "reading has more than {digits} digits") }
  Household { address, name: cell(row, "name"), maximum, opened, meter: Meter { digits, shows } }
}

pub fn parse(text: Str) -> List<Household> {
  // No line of a round can reach two accounts.
  claim if succeeds { result.all_distinct(household => household.address) }

  var households = List<Household>(), addresses = Set<Address>()
  sheet.each_row(text, columns, row => {
    invariant every listed in households { addresses.has(listed.address) }

    next = household(row)
    if not addresses.add(next.address) { fail invalid(row, "{next.address} is listed twice") }
    households.push(next)
  })

  households
}
