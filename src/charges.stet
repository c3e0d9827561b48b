// Prices a household's months, and catches up at each real reading. Money here is in paisa.
import ./book { Figure, History }
import ./dues
import ./month { Month }
import ./tariff { Schedule }

pub type Basis = estimated | read(months: Size)

pub data Charge {
  units: Size,  // the month's estimate or share
  basis: Basis,
  earlier: i128,     // all charges and adjustments before this month's
  cost: i128,        // of `units`
  adjustment: i128,  // the new cost of the months that were caught up, less what they were charged
}

// Leftover units go one each to the latest months.
fn share(units: Size, months: Size, at: Size) -> Size {
  require at < months
  claim result == dues.share(units, months, at)

  units / months + if at >= months - units % months { 1 } else { 0 }
}

// What a household has been charged so far.
data Tab {
  last_read: Month,
  settled: i128 = 0,    // up to the last real reading
  unread: Size = 0,     // months since then
  estimated: i128 = 0,  // for those months together
}

// What these units cost, `at` months after the first since the last real reading.
fn Tab.price(self, at: Size, units: Size, schedule: Schedule) -> i128 {
  schedule.price(Month { count: @last_read.count + 1 + at }, units)
}

fn Tab.charge(self, figure: Figure, schedule: Schedule) -> Charge {
  // With what was charged since the last real reading, a real one totals what the shares cost.
  claim if figure is :read(shown) {
    @estimated + result.cost + result.adjustment
      == dues.shares_cost(shown, @last_read.count + 1, @unread + 1, schedule)
  }

  earlier = @settled + @estimated
  match figure {
    :estimated(units) => {
      cost = @price(@unread, units, schedule)
      Charge { units, basis: :estimated, earlier, cost, adjustment: 0 }
    }
    :read(shown) => {
      months = @unread + 1
      var repriced: i128 = 0
      for at in 0..@unread {
        invariant repriced == range_list(0, at)
          .sum(done => schedule.cost(@last_read.count + 1 + done, dues.share(shown, months, done)))

        repriced += @price(at, share(shown, months, at), schedule)
      }

      units = share(shown, months, @unread)
      cost = @price(@unread, units, schedule)
      Charge { units, basis: :read(months), earlier, cost, adjustment: repriced - @estimated }
    }
  }
}

fn Tab.add(edit self, charge: Charge) {
  match charge.basis {
    :estimated => {
      @unread += 1
      @estimated += charge.cost
    }
    :read(months) => self = Tab {
      last_read: Month { count: @last_read.count + months },
      settled: charge.earlier + charge.cost + charge.adjustment,
    }
  }
}

// Whether these are the units and the basis of the history's latest month.
pub spec fn is_charged_on(units: Int, basis: Basis, history: History) -> Bool {
  months = history.figures.size - dues.settled(history.figures.size - 1, history)
  match history.figures.last() {
    some(:estimated(estimate)) => basis is :estimated and units == estimate
    some(:read(shown)) =>
      basis is :read(over) and over == months and units == dues.share(shown, months, months - 1)
    none => false
  }
}

pub fn latest(history: History, schedule: Schedule) -> Charge {
  require not history.figures.is_empty()
  require schedule.covers(history.household.opened.next())
  spec months = history.figures.size

  claim is_charged_on(result.units, result.basis, history)
  claim result.cost == schedule.cost(history.household.opened.count + months, result.units)
  claim result.earlier == dues.charged(months - 1, history, schedule)
  claim result.earlier + result.cost + result.adjustment == dues.charged(months, history, schedule)

  var tab = Tab { last_read: history.household.opened }
  last = history.figures.size - 1
  for done, figure in history.figures[..last] {
    invariant done - tab.unread == dues.settled(done, history)
    invariant tab.last_read.count == history.household.opened.count + done - tab.unread
    invariant tab.settled == dues.charged(done - tab.unread, history, schedule)

    // The tab always holds all that has been charged.
    invariant tab.settled + tab.estimated == dues.charged(done, history, schedule)

    tab.add(tab.charge(figure, schedule))
  }

  tab.charge(history.figures[last], schedule)
}
