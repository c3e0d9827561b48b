// The treasurer's receipts. Money here is in paisa.
import ./money { Amount }
import ./month { Month }
import ./register { Address, Household }
import ./sheet

pub data Payment { month: Month, address: Address, amount: Amount }

// Each receipt's payment is here once, however many rows gave it.
pub data Receipts { by_number: Map<Size, Payment> = Map() }

// Returns false if the receipt is already there, and says something else.
fn Receipts.add(edit self, number: Size, payment: Payment) -> Bool {
  spec before = old @by_number

  claim result == (not before.has(number) or before.get(number) == payment)
  claim if result { @by_number.get(number) == payment }
  claim if before.has(number) { identical(@by_number, before) }
  claim every other: Size {
    if other != number { @by_number.get(other) == before.get(other) }
  }

  @by_number.get_or_insert(number, payment) == payment
}

pub data Paid { earlier: i128 = 0, this_month: i128 = 0 }

pub spec fn paid_before(month: Month, address: Address, payments: [Payment]) -> Int {
  payments
    .filter(payment => payment.address == address and payment.month.count < month.count)
    .sum(payment => payment.amount)
}

pub spec fn paid_in(month: Month, address: Address, payments: [Payment]) -> Int {
  payments
    .filter(payment => payment.address == address and payment.month == month)
    .sum(payment => payment.amount)
}

// What each house has paid by the end of `month`. One that has paid nothing may be left out.
pub fn Receipts.by_house(self, month: Month) -> Map<Address, Paid> {
  claim every address: Address {
    paid = result.get(address) else Paid {}
    paid.earlier == paid_before(month, address, @by_number.values())
      and paid.this_month == paid_in(month, address, @by_number.values())
  }

  var houses = Map<Address, Paid>()
  payments = @by_number.values()
  for at, payment in payments {
    invariant every address: Address {
      so_far = houses.get(address) else Paid {}
      so_far.earlier == paid_before(month, address, payments[..at])
        and so_far.this_month == paid_in(month, address, payments[..at])
    }

    edit paid = houses.get_or_insert(payment.address, Paid {})
    if payment.month.count < month.count { paid.earlier += payment.amount }
    if payment.month == month { paid.this_month += payment.amount }
  }

  houses
}

const columns: List<Text> = ["receipt", "month", "ward", "house", "amount"]

pub fn parse(text: Str, households: [Household]) -> Receipts {
  addresses = Set.of(households.map(household => household.address))
  var receipts = Receipts {}
  sheet.each_row(text, columns, row => {
    number = sheet.number(row, "receipt")
    payment = Payment {
      month: sheet.year_and_month(row, "month"),
      address: Address { ward: sheet.number(row, "ward"), house: sheet.number(row, "house") },
      amount: sheet.amount(row, "amount"),
    }

    if not addresses.has(payment.address) {
      fail sheet.invalid(row, "{payment.address} isn't in the register")
    }

    if not receipts.add(number, payment) {
      fail sheet.invalid(row, "receipt {number} disagrees with its earlier row")
    }
  })

  receipts
}
