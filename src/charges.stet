// Prices a household's months, and catches up at each real reading. Money here is in paisa.
import ./book { Figure, History }
import ./dues
import ./month { Month }
import ./tariff { Schedule }

pub type Basis = estimated | read(months: Size) | vacant

pub data Charge {
  units: Size,  // the month's estimate or share
  basis: Basis,
  earlier: i128,     // all charges and adjustments before this month's
  cost: i128,        // of `units`
  adjustment: i128,  // the new cost of the months that were caught up, less what they were charged
}

// Leftover units go one each to the latest months.
fn share(units: Size, months: Size, at: Size) -> Size {
  require at < months
  claim result == dues.share(units, months, at)

  units / months + if at >= months - units % months { 1 } else { 0 }
}

// The share of each month that a real reading covers. An empty month gets none, unless they're all
// empty, when the units would be lost.
fn shares(units: Size, months: [Figure]) -> List<Size> {
  require not months.is_empty()
  claim result.size == months.size
  claim every at, dealt in result { dealt == dues.share_among(units, months, at) }

  sharing = months.count(figure => not figure.is_vacant)
  if sharing == 0 {
    return List.filled_by(months.size, at => share(units, months.size, at))
  }

  var dealt = List.filled(months.size, Size(0)), served: Size = 0
  for at, figure in months {
    if figure.is_vacant { continue }
    dealt[at] = share(units, sharing, served)
    served += 1
  }

  dealt
}

// What a household has been charged so far.
data Tab {
  last_read: Month,
  charged_to_last_reading: i128 = 0,
  unread: Size = 0,     // months since then
  estimated: i128 = 0,  // for those months together
}

// What these units cost, `at` months after the first since the last real reading.
fn Tab.price(self, at: Size, units: Size, schedule: Schedule) -> i128 {
  schedule.price(Month { count: @last_read.count + 1 + at }, units)
}

// The charge for the last of `months`, which are all those since the last real reading.
fn Tab.charge(self, months: [Figure], schedule: Schedule) -> Charge {
  require months.size == @unread + 1

  // With what was charged since the last real reading, a real one totals what the shares cost.
  claim if months[@unread].is_read {
    @estimated + result.cost + result.adjustment
      == dues.shares_cost(months[@unread].units, @last_read.count + 1, months, schedule)
  }

  figure = months[@unread]
  (units, adjustment): (Size, i128) = if figure.is_read {
    shown = figure.units
    dealt = shares(shown, months)
    var repriced: i128 = 0
    for at in 0..@unread {
      invariant repriced == range_list(0, at).sum(
        done => schedule.cost(@last_read.count + 1 + done, dues.share_among(shown, months, done))
      )

      repriced += @price(at, dealt[at], schedule)
    }

    (dealt[@unread], repriced - @estimated)
  } else {
    (figure.units, 0)
  }

  basis: Basis = match (figure.is_vacant, figure.is_read) {
    (true, _) => :vacant
    (false, true) => :read(months.size)
    (false, false) => :estimated
  }

  cost = @price(@unread, units, schedule)
  Charge { units, basis, earlier: @charged_to_last_reading + @estimated, cost, adjustment }
}

fn Tab.add(edit self, figure: Figure, charge: Charge) {
  if figure.is_read {
    self = Tab {
      last_read: Month { count: @last_read.count + @unread + 1 },
      charged_to_last_reading: charge.earlier + charge.cost + charge.adjustment,
    }
  } else {
    @unread += 1
    @estimated += charge.cost
  }
}

// Whether these are the units and the basis of the history's latest month.
pub spec fn is_charged_on(units: Int, basis: Basis, history: History) -> Bool {
  figure = history.figures.last() else return false
  months = history.figures[dues.months_to_last_reading(history.figures.size - 1, history)..]
  last_share = dues.share_among(figure.units, months, months.size - 1)
  units == (if figure.is_read { last_share } else { figure.units }) and match basis {
    :estimated => not figure.is_vacant and not figure.is_read
    :read(over) => not figure.is_vacant and figure.is_read and over == months.size
    :vacant => figure.is_vacant
  }
}

pub fn latest(history: History, schedule: Schedule) -> Charge {
  require not history.figures.is_empty()
  require schedule.covers(history.household.opened.next())
  spec months = history.figures.size

  claim is_charged_on(result.units, result.basis, history)
  claim result.cost == schedule.cost(history.household.opened.count + months, result.units)
  claim result.earlier == dues.charged(months - 1, history, schedule)
  claim result.earlier + result.cost + result.adjustment == dues.charged(months, history, schedule)

  // An empty month is never charged on an estimate, but on no units or on an even share of what the
  // dials show.
  claim if history.figures[months - 1].is_vacant {
    figure = history.figures[months - 1]
    covered = months - dues.months_to_last_reading(months - 1, history)
    result.units == 0 or (figure.is_read and result.units == (figure.units + covered - 1) / covered)
  }

  var tab = Tab { last_read: history.household.opened }
  last = history.figures.size - 1
  for done, figure in history.figures[..last] {
    invariant done - tab.unread == dues.months_to_last_reading(done, history)
    invariant tab.last_read.count == history.household.opened.count + done - tab.unread
    invariant tab.charged_to_last_reading == dues.charged(done - tab.unread, history, schedule)

    // The tab always holds all that has been charged.
    invariant tab.charged_to_last_reading + tab.estimated == dues.charged(done, history, schedule)

    tab.add(figure, tab.charge(history.figures[done - tab.unread..done + 1], schedule))
  }

  tab.charge(history.figures[last - tab.unread..], schedule)
}
