// What each household has to have been charged, said without any adjustments. Only claims use this.
// It's kept apart from the code that it checks, so that one slip can't change both.
import ./book { Figure, History }
import ./tariff { Schedule }

// The share of the month that's `at` months after the first, if all of them share.
pub spec fn share(units: Int, months: Int, at: Int) -> Int {
  if months > 0 { (units + at) / months } else { 0 }
}

// No unit is lost or charged twice, and a later month's share is the same or one more.
pub proof fn shares_are_even(units: Size, months: Size) {
  require months > 0

  claim range_list(0, months).sum(at => share(units, months, at)) == units
  claim every earlier in 0..months {
    every later in earlier..months {
      0 <= share(units, months, later) - share(units, months, earlier) <= 1
    }
  }

  first_shares(units, months, months)
}

proof fn first_shares(units: Size, months: Size, count: Size) {
  require months > 0 and count <= months

  claim range_list(0, count).sum(at => share(units, months, at))
    == count * (units / months) + max(count + units % months - months, 0)

  if count > 0 { first_shares(units, months, count - 1) }
}

// How many of the first `count` months aren't empty.
pub spec fn occupied(count: Int, months: [Figure]) -> Int {
  claim 0 <= result <= max(count, 0)

  if count <= 0 { return 0 }
  occupied(count - 1, months) + if months.get(count - 1)?.is_vacant == true { 0 } else { 1 }
}

// The share of one of the `months` that a real reading covers. Empty ones get none, unless all are
// empty.
pub spec fn share_among(units: Int, months: [Figure], at: Int) -> Int {
  sharing = occupied(months.size, months)
  if sharing == 0 { return share(units, months.size, at) }
  if months.get(at)?.is_vacant == true { 0 } else { share(units, sharing, occupied(at, months)) }
}

// Whichever months are empty, no unit is lost or charged twice, and the others share evenly.
pub proof fn empty_months_lose_no_units(units: Size, months: [Figure]) {
  require 0 < months.size <= 1 << 56

  claim range_list(0, months.size).sum(at => share_among(units, months, at)) == units
  claim every earlier in 0..months.size {
    every later in earlier..months.size {
      if not months[earlier].is_vacant and not months[later].is_vacant {
        0 <= share_among(units, months, later) - share_among(units, months, earlier) <= 1
      }
    }
  }

  // An empty month has a share only if no other month could take it, and then none has to bear
  // more than its part.
  claim every at, figure in months {
    if figure.is_vacant and share_among(units, months, at) != 0 {
      every other in months { other.is_vacant }
    }
  }

  claim if every figure in months { figure.is_vacant } {
    every earlier in 0..months.size {
      every later in earlier..months.size {
        0 <= share_among(units, months, later) - share_among(units, months, earlier) <= 1
      }
    }
  }

  sharing = occupied(months.size, months)
  shares_are_even(units, if sharing > 0 { sharing } else { months.size })
  occupied_grows(months.size, months)
  first_shares_among(units, months, months.size)
}

proof fn occupied_grows(count: Size, months: [Figure]) {
  require count <= months.size

  claim every earlier in 0..count {
    every later in earlier + 1..=count {
      if not months[earlier].is_vacant { occupied(earlier, months) < occupied(later, months) }
    }
  }

  if count > 0 { occupied_grows(count - 1, months) }
}

proof fn first_shares_among(units: Size, months: [Figure], count: Size) {
  require count <= months.size

  spec sharing = occupied(months.size, months)

  claim range_list(0, count).sum(at => share_among(units, months, at))
    == if sharing == 0 {
      range_list(0, count).sum(at => share(units, months.size, at))
    } else {
      range_list(0, occupied(count, months)).sum(at => share(units, sharing, at))
    }

  if count > 0 { first_shares_among(units, months, count - 1) }
}

// What the shares cost, each by its own month's tariff, from the month whose count is `first`.
pub spec fn shares_cost(units: Int, first: Int, months: [Figure], schedule: Schedule) -> Int {
  range_list(0, months.size).sum(at => schedule.cost(first + at, share_among(units, months, at)))
}

// How many of the household's first `months` run up to the last real reading among them.
pub spec fn months_to_last_reading(months: Int, history: History) -> Int {
  claim 0 <= result <= max(months, 0)

  if months <= 0 { return 0 }
  if history.figures.get(months - 1)?.is_read == true { return months }
  months_to_last_reading(months - 1, history)
}

// All charges and adjustments in the household's first `months`. A real reading goes back to the
// one before it, so the estimates between them play no part.
pub spec fn charged(months: Int, history: History, schedule: Schedule) -> Int {
  decreases months

  figure = history.figures.get(months - 1) else return 0
  opened = history.household.opened.count
  if not figure.is_read {
    return charged(months - 1, history, schedule) + schedule.cost(opened + months, figure.units)
  }

  last_read = months_to_last_reading(months - 1, history)
  covered = history.figures[last_read..months]
  charged(last_read, history, schedule)
    + shares_cost(figure.units, opened + last_read + 1, covered, schedule)
}

// A new tariff never changes what a household was charged up to any month before it.
pub proof fn new_tariff_spares_earlier_bills(
  before: Schedule,
  after: Schedule,
  added: Size,
  history: History,
  months: Size,
) {
  require added < after.tariffs.size and before.tariffs == after.tariffs.without(added)
  require history.household.opened.count + months < after.tariffs[added].from.count
  decreases months

  claim charged(months, history, after) == charged(months, history, before)

  prove every month in 0..=history.household.opened.count + months {
    every units: Int { after.cost(month, units) == before.cost(month, units) }
  }

  if months > 0 {
    new_tariff_spares_earlier_bills(before, after, added, history, months - 1)
    new_tariff_spares_earlier_bills(
      before,
      after,
      added,
      history,
      months_to_last_reading(months - 1, history),
    )
  }
}
