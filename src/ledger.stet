// What each household's account has to hold after each month, going by the rounds alone. Only
// claims use this. It's kept apart from the code that it checks, so that one slip can't change
// both.
import ./account { Account, Awaited, DoubtedReplacement, Visit }
import ./dial { Meter, Replacement, Sighting }
import ./month { Month }
import ./precedence
import ./register { Address, Household }
import ./round { Round }

pub spec data Ledger {
  maximum: Int,
  meter: Meter,        // as of the last real reading
  metered: Int = 0,    // all that the dials had shown by then
  average: Int = 0,    // a month, between the last two real readings
  unread: Int = 0,     // months since then
  estimated: Int = 0,  // for those months together
  declared: Int = 0,   // the sum of those months' own maximums
  latest_believed_replacement: Replacement? = none,
  awaited: Awaited? = none,
}

pub spec fn Ledger.total(self) -> Int { @metered + @estimated }

pub spec fn of(account: Account) -> Ledger {
  Ledger {
    maximum: account.maximum,
    meter: account.meter,
    metered: account.metered,
    average: account.monthly_average,
    unread: account.estimates.size,
    estimated: account.estimates.sum(),
    declared: account.declared,
    latest_believed_replacement: account.latest_believed_replacement,
    awaited: account.awaited,
  }
}

// Whether a sighting starts from the meter that was last read, as far as the rounds can tell.
pub spec fn Ledger.knows_meter(self, sighting: Sighting) -> Bool {
  :replacement(change) = sighting else return @awaited is none
  some(:doubted(first)) = @awaited else return true
  change.old_final == first.change.old_final and change.new_start == first.change.new_start
}

pub spec fn Ledger.after_visit(self, month: Month, visit: Visit, is_vacant: Bool) -> Ledger {
  months = @unread + 1
  declared = @declared + @maximum
  if visit is :seen(sighting, is_confirmed)
      and months > 0
      and dial.is_credible(@meter, sighting, declared, is_confirmed)
      and @knows_meter(sighting) {
    shown = dial.dials_show(@meter, sighting)
    meter = match sighting {
      :reading(now) => Meter { digits: @meter.digits, shows: now }
      :replacement(change) => Meter {
        digits: change.digits else @meter.digits,
        shows: change.new_now,
      }
    }

    return Ledger {
      maximum: @maximum,
      meter,
      metered: @metered + shown,
      average: shown / months,
      latest_believed_replacement: match sighting {
        :replacement(change) => some(change)
        :reading(_) => @latest_believed_replacement
      },
    }
  }

  Ledger {
    ..self,
    unread: months,
    estimated: if is_vacant { @estimated } else { @estimated + min(@average, @maximum) },
    declared,
    awaited: match (@awaited, visit) {
      (some(:doubted(_)), _) => @awaited
      (_, :seen(:replacement(change), _)) => some(:doubted(DoubtedReplacement { change, month }))
      _ if account.reports_replacement(visit) => some(:unclear)
      else => @awaited
    },
  }
}

// A line with the old end and the new start of the latest replacement reads its third number.
pub spec fn Ledger.counts_as(self, said: Visit) -> Visit {
  if said is :seen(:replacement(change), is_confirmed) | :impossible_digits(change, is_confirmed)
      and @latest_believed_replacement?.old_final == change.old_final
      and @latest_believed_replacement?.new_start == change.new_start {
    :seen(:reading(change.new_now), is_confirmed)
  } else {
    said
  }
}

// What all of a round's lines about one house come to.
pub spec fn Ledger.visit_to(self, address: Address, typed: Round) -> Visit {
  entries = typed.entries.get(address) else return :missed
  precedence.outcome_of(entries.map(entry => @counts_as(entry.visit)))
}

pub spec fn Ledger.after_round(self, address: Address, typed: Round) -> Ledger {
  maximum: Int = if typed.declarations.get(address) is some(declared) {
    declared.maximum
  } else {
    @maximum
  }

  visit = @visit_to(address, typed)
  Ledger { ..self, maximum }.after_visit(typed.month, visit, typed.vacancies.has(address))
}

pub spec fn round_for(month: Int, rounds: [Round]) -> Round? {
  rounds.first_where(typed => typed.month.count == month)
}

pub spec fn is_vacant_in(month: Int, household: Household, rounds: [Round]) -> Bool {
  round_for(month, rounds) is some(typed) and typed.vacancies.has(household.address)
}

// The household's ledger at the end of a month. Rounds are found by month, so they may be in any
// order.
pub spec fn at_end_of(month: Int, household: Household, rounds: [Round]) -> Ledger {
  decreases month

  if month <= household.opened.count {
    return Ledger { maximum: household.maximum, meter: household.meter }
  }

  before = at_end_of(month - 1, household, rounds)
  typed = round_for(month, rounds) else return before
  before.after_round(household.address, typed)
}

// The well-formed replacement that a month's lines about the household come to. A repeat isn't one.
pub spec fn replacement_in(month: Int, household: Household, rounds: [Round]) -> Replacement? {
  typed = try round_for(month, rounds)
  visit = at_end_of(month - 1, household, rounds).visit_to(household.address, typed)
  if visit is :seen(:replacement(change), _) { change } else { none }
}

// Once a replacement is doubted, no dial is billed until a round gives the same old end and new
// start, however many months that takes, and whatever else they say.
pub proof fn doubt_holds_back_other_meters(
  household: Household,
  rounds: [Round],
  doubted: DoubtedReplacement,
  latest: Int,
) {
  spec first = doubted.month.count

  require household.opened.count < first <= latest
  require at_end_of(first - 1, household, rounds).awaited is not some(:doubted(_))
  require replacement_in(first, household, rounds) == doubted.change
  require at_end_of(first, household, rounds).unread > 0
  require every month in first + 1..=latest {
    if replacement_in(month, household, rounds) is some(other) {
      other.old_final != doubted.change.old_final or other.new_start != doubted.change.new_start
    }
  }

  decreases latest

  spec before = at_end_of(first - 1, household, rounds)
  spec after = at_end_of(latest, household, rounds)
  claim after.metered == before.metered and after.meter == before.meter
  claim after.awaited == some(:doubted(doubted))

  if latest > first {
    doubt_holds_back_other_meters(household, rounds, doubted, latest - 1)
  }
}
