// One household's account, which turns each month's visit into that month's use.
import ./dial { Doubt, Meter, Movement, Replacement, Sighting }
import ./month { Month }

// Units a month. No dial counts higher.
pub type Maximum = Int where 0 <= it <= 999_999_999

// What a round says about one house.
pub type Visit =
  | seen(sighting: Sighting, is_confirmed: Bool)
  | locked
  | missed
  | garbled
  | conflicting
  | garbled_replacement  // The meter was replaced, but its numbers can't be made out.
  | impossible_digits(change: Replacement, is_confirmed: Bool)  // Only its `digits` is garbled.

// Why a month has no real reading.
pub type Reason =
  | locked
  | missed
  | garbled
  | conflicting
  | unsettled_replacement
  | different_replacement(doubted_in: Month)
  | doubted(Doubt)

pub type Basis = real(Movement) | estimated(Reason)

// A month's use. It's negative if earlier estimates came to more than the dials now show.
// `is_vacant` says that the month's round marks the house empty.
pub data Use { units: Int, basis: Basis, is_vacant: Bool }

// A well-formed replacement that wasn't believed, and the month of the round that first gave it.
pub data DoubtedReplacement { change: Replacement, month: Month }

// A replacement that was reported, and hasn't been believed.
pub type Awaited =
  | unclear                      // Its numbers aren't known, so any believed one settles it.
  | doubted(DoubtedReplacement)  // Only the same one does, as any other may be of a later meter.

pub type Account {
  pub readonly maximum: Maximum,
  pub readonly meter: Meter,                // as of the last real reading
  pub readonly estimates: List<Size> = [],  // one for each month since then
  pub readonly declared: Int = 0,           // the sum of those months' own maximums
  pub readonly monthly_average: Size = 0,   // between the last two real readings
  pub readonly metered: Int = 0,            // all that the dials have shown
  pub readonly total: Int = 0,              // the sum of every month's use

  // Typing this one again is a repeat, however long ago it was believed.
  pub readonly latest_believed_replacement: Replacement? = none,

  // While there is one, `meter` may no longer be the one on the wall.
  pub readonly awaited: Awaited? = none,
}
  claim @total == @metered + @estimates.sum()

pub fn Account.new(meter: Meter, maximum: Maximum) -> Account { Account { meter, maximum } }

// A new maximum applies from this month on.
pub fn Account.declare(edit self, maximum: Maximum) {
  claim self == Account { ..old self, maximum }

  @maximum = maximum
}

// The most that the household may have used from its last real reading to the end of this month.
pub fn Account.allowance(self) -> Int { @declared + @maximum }

// This is zero until there's a real reading to go by.
pub fn Account.estimate(self) -> Size { min(@monthly_average, @maximum) }

pub fn reports_replacement(visit: Visit) -> Bool {
  // Other claims call this, so a slip here would change what they mean.
  claim result == match visit {
    :seen(:replacement(_), _) | :garbled_replacement | :impossible_digits(_, _) => true
    :seen(:reading(_), _) | :locked | :missed | :garbled | :conflicting => false
  }

  visit is :seen(:replacement(_), _) | :garbled_replacement | :impossible_digits(_, _)
}

fn is_same_change(first: Replacement, second: Replacement) -> Bool {
  first.old_final == second.old_final and first.new_start == second.new_start
}

// What one line counts as. The latest replacement, typed again, is just a plain reading.
pub fn Account.interpret(self, said: Visit) -> Visit {
  if said is :seen(:replacement(change), is_confirmed) | :impossible_digits(change, is_confirmed)
      and @latest_believed_replacement is some(latest)
      and is_same_change(change, latest) {
    return :seen(:reading(change.new_now), is_confirmed)
  }

  said
}

fn Account.assess(self, visit: Visit) -> Basis {
  if visit is :seen(:replacement(change), _)
      and @awaited is some(:doubted(first))
      and not is_same_change(change, first.change) {
    return :estimated(:different_replacement(first.month))
  }

  match visit {
    :seen(:reading(_), _) if @awaited is not none => :estimated(:unsettled_replacement)
    :seen(sighting, is_confirmed) => match dial.judge(
      @meter,
      sighting,
      @allowance(),
      is_confirmed,
    ) {
      :believed(moved) => :real(moved)
      :doubted(doubt) => :estimated(:doubted(doubt))
    }
    :locked => :estimated(:locked)
    :missed => :estimated(:missed)
    :garbled => :estimated(:garbled)
    :conflicting => :estimated(:conflicting)
    :garbled_replacement | :impossible_digits(_, _) => :estimated(:unsettled_replacement)
  }
}

// Remembers a report of a new meter that wasn't believed. The first one with numbers is kept.
fn Account.await_replacement(edit self, month: Month, report: Visit) {
  if @awaited is some(:doubted(_)) { return }
  @awaited = match report {
    :seen(:replacement(change), _) => :doubted(DoubtedReplacement { change, month })
    else => :unclear
  }
}

// Call this once for each month, in order. `is_vacant` only stops an estimate: a real reading
// counts in full, or its units would be lost.
pub fn Account.close_month(edit self, month: Month, visit: Visit, is_vacant: Bool) -> Use {
  spec before = old self
  spec allowed = before.declared + before.maximum

  claim @total == before.total + result.units and @maximum == before.maximum
  claim result.is_vacant == is_vacant

  // Exactly the credible sightings are real, apart from those that may be of an unknown meter.
  claim (result.basis is :real(_))
    == (visit is :seen(sighting, is_confirmed)
      and dial.is_credible(before.meter, sighting, allowed, is_confirmed)
      and match (sighting, before.awaited) {
        (_, none) | (:replacement(_), some(:unclear)) => true
        (:replacement(change), some(:doubted(first))) =>
          change.old_final == first.change.old_final and change.new_start == first.change.new_start
        (:reading(_), some(_)) => false
      })

  // Only a believed replacement settles one that was reported. The first one to be doubted is
  // remembered until then, and none takes its place.
  claim @awaited == match (result.basis, before.awaited, visit) {
    (:real(_), _, _) => none
    (_, none | some(:unclear), :seen(:replacement(change), _)) =>
      some(Awaited.doubted(DoubtedReplacement { change, month }))
    (_, none, _) if reports_replacement(visit) => some(Awaited.unclear)
    else => before.awaited
  }

  // With the estimates since the last real reading, a real one totals what the dials show.
  claim if result.basis is :real(_) and visit is :seen(sighting, _) {
    before.estimates.sum() + result.units == dial.dials_show(before.meter, sighting)
      and dial.is_as_seen(@meter, before.meter, sighting)
      and @estimates.is_empty()
      and @monthly_average == dial.dials_show(before.meter, sighting) / (before.estimates.size + 1)
  }

  // A rollover fits the maximums for the months that it covers.
  claim if result.basis is :real(_) and visit is :seen(sighting, _) {
    if dial.goes_lower(before.meter, sighting) { before.estimates.sum() + result.units <= allowed }
  }

  // Anything else is remembered as an estimate, which owes nothing to the number that was typed.
  claim if result.basis is :estimated(_) {
    @meter == before.meter
      and @monthly_average == before.monthly_average
      and result.units == (if is_vacant { 0 } else { min(before.monthly_average, before.maximum) })
      and @estimates == before.estimates + [result.units]
  }

  // Each month's maximum counts once, and only until the next real reading.
  claim @declared == if result.basis is :real(_) { 0 } else { allowed }

  // A replacement is remembered from when it's believed until another one is.
  claim @latest_believed_replacement
    == if result.basis is :real(_) and visit is :seen(:replacement(change), _) {
      some(change)
    } else {
      before.latest_believed_replacement
    }

  basis = @assess(visit)
  match basis {
    :real(moved) => {
      units = moved.units - @estimates.sum()
      @monthly_average = moved.units / (@estimates.size + 1)
      @meter = moved.meter
      @estimates.clear()
      @declared = 0
      @metered += moved.units
      @total += units
      @awaited = none
      if visit is :seen(:replacement(change), _) { @latest_believed_replacement = change }
      Use { units, basis, is_vacant }
    }
    :estimated(_) => {
      units: Size = if is_vacant { 0 } else { @estimate() }
      @estimates.push(units)
      @declared += @maximum
      @total += units
      if reports_replacement(visit) { @await_replacement(month, visit) }
      Use { units, basis, is_vacant }
    }
  }
}
