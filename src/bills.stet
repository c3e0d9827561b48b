// Sets each household's charges against its payments.
import ./book { Book, History }
import ./charges { Basis }
import ./dues
import ./money { Rupees, in_rupees }
import ./month { Month }
import ./payments { Paid, Receipts }
import ./register { Household }
import ./tariff { Schedule }

pub data Bill {
  household: Household,
  units: Size,
  previous: Rupees,
  charge: Rupees,
  adjusted: Rupees,
  paid: Rupees,
  due: Rupees,
  basis: Basis,
}

pub type NoTariff { month: Month }

pub NoTariff is Shown {
  fn text(self) -> Text { "no tariff for {@month}" }
}

// Whether this is the bill for the history's latest month, given the paisa paid before it and in
// it.
pub spec fn Bill.is_right(
  self,
  history: History,
  schedule: Schedule,
  paid_before: Int,
  paid_now: Int,
) -> Bool {
  months = history.figures.size
  @household == history.household
    and charges.is_charged_on(@units, @basis, history)
    and @previous.units == dues.charged(months - 1, history, schedule) - paid_before
    and @charge.units == schedule.cost(history.household.opened.count + months, @units)
    and @paid.units == paid_now
    and @due == @previous + @charge + @adjusted - @paid
    // What I owe is all that I've been charged less all that I've paid.
    and @due.units == dues.charged(months, history, schedule) - paid_before - paid_now
}

fn bill(history: History, schedule: Schedule, paid: Paid) -> Bill {
  claim if succeeds {
    result.is_right(history, schedule, paid.earlier, paid.this_month)
  }

  charge = charges.latest(history, schedule)
  previous = charge.earlier - paid.earlier
  Bill {
    household: history.household,
    units: charge.units,
    previous: in_rupees(previous),
    charge: in_rupees(charge.cost),
    adjusted: in_rupees(charge.adjustment),
    paid: in_rupees(paid.this_month),
    due: in_rupees(previous + charge.cost + charge.adjustment - paid.this_month),
    basis: charge.basis,
  }
}

// Fails with the earliest month that's to be billed, unless it has a tariff. Later ones then do
// too.
fn check_tariffs(histories: [History], schedule: Schedule) {
  claim succeeds == every history in histories { schedule.covers(history.household.opened.next()) }

  oldest = histories.min_by(history => history.household.opened.count) else return
  month = oldest.household.opened.next()
  if not schedule.covers(month) { fail NoTariff { month } }
}

// The latest month's bills, in the book's order.
pub fn draw_up(book: Book, schedule: Schedule, receipts: Receipts) -> List<Bill> {
  claim if succeeds { result.size == book.histories.size }
  claim if succeeds {
    every at, history in book.histories {
      address = history.household.address
      result[at].is_right(
        history,
        schedule,
        payments.paid_before(book.month, address, receipts.by_number.values()),
        payments.paid_in(book.month, address, receipts.by_number.values()),
      )
    }
  }

  // No month is free for want of a tariff.
  claim (fails NoTariff)
    == any history in book.histories { not schedule.covers(history.household.opened.next()) }

  check_tariffs(book.histories, schedule)
  paid = receipts.by_house(book.month)
  book.histories.map(
    history => bill(history, schedule, paid.get(history.household.address) else Paid {})
  )
}

pub data Totals { owed: Rupees, in_credit: Rupees, paid: Rupees }

pub fn totals(bills: [Bill]) -> Totals {
  Totals {
    owed: in_rupees(bills.sum(row => max(i128(row.due.units), 0))),
    in_credit: in_rupees(bills.sum(row => max(-i128(row.due.units), 0))),
    paid: in_rupees(bills.sum(row => i128(row.paid.units))),
  }
}
