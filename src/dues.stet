// What each household has to have been charged, said without any adjustments. Only claims use this.
// It's kept apart from the code that it checks, so that one slip can't change both.
import ./book { History }
import ./tariff { Schedule }

// The share of the month that's `at` months after the first.
pub spec fn share(units: Int, months: Int, at: Int) -> Int {
  if months > 0 { (units + at) / months } else { 0 }
}

// No unit is lost or charged twice, and a later month's share is the same or one more.
pub proof fn shares_are_even(units: Size, months: Size) {
  require months > 0

  claim range_list(0, months).sum(at => share(units, months, at)) == units
  claim every earlier in 0..months {
    every later in earlier..months {
      0 <= share(units, months, later) - share(units, months, earlier) <= 1
    }
  }

  first_shares(units, months, months)
}

proof fn first_shares(units: Size, months: Size, count: Size) {
  require months > 0 and count <= months

  claim range_list(0, count).sum(at => share(units, months, at))
    == count * (units / months) + max(count + units % months - months, 0)

  if count > 0 { first_shares(units, months, count - 1) }
}

// What the shares cost, each by its own month's tariff, from the month whose count is `first`.
pub spec fn shares_cost(units: Int, first: Int, months: Int, schedule: Schedule) -> Int {
  range_list(0, months).sum(at => schedule.cost(first + at, share(units, months, at)))
}

// How many of the household's first `months` run up to the last real reading among them.
pub spec fn settled(months: Int, history: History) -> Int {
  claim 0 <= result <= max(months, 0)

  if months <= 0 { return 0 }
  if history.figures.get(months - 1) is some(:read(_)) { return months }
  settled(months - 1, history)
}

// All charges and adjustments in the household's first `months`. A real reading goes back to the
// one before it, so the estimates between them play no part.
pub spec fn charged(months: Int, history: History, schedule: Schedule) -> Int {
  decreases months

  figure = history.figures.get(months - 1) else return 0
  opened = history.household.opened.count
  match figure {
    :estimated(units) =>
      charged(months - 1, history, schedule) + schedule.cost(opened + months, units)
    :read(units) => {
      last_read = settled(months - 1, history)
      charged(last_read, history, schedule)
        + shares_cost(units, opened + last_read + 1, months - last_read, schedule)
    }
  }
}

// A new tariff never changes what a household was charged up to any month before it.
pub proof fn new_tariff_spares_earlier_bills(
  before: Schedule,
  after: Schedule,
  added: Size,
  history: History,
  months: Size,
) {
  require added < after.tariffs.size and before.tariffs == after.tariffs.without(added)
  require history.household.opened.count + months < after.tariffs[added].from.count
  decreases months

  claim charged(months, history, after) == charged(months, history, before)

  prove every month in 0..=history.household.opened.count + months {
    every units: Int { after.cost(month, units) == before.cost(month, units) }
  }

  if months > 0 {
    new_tariff_spares_earlier_bills(before, after, added, history, months - 1)
    new_tariff_spares_earlier_bills(before, after, added, history, settled(months - 1, history))
  }
}
