// Which of several lines about one house counts.
import ./account { Visit }

// A line gives way to any of higher standing.
spec fn standing(visit: Visit) -> Int {
  match visit {
    :locked => 0
    :seen(_, true) => 2
    else => 1
  }
}

spec fn is_unopposed(visit: Visit, visits: [Visit]) -> Bool {
  every other in visits { other == visit or standing(other) < standing(visit) }
}

// What the lines about one house come to.
pub spec fn outcome_of(visits: [Visit]) -> Visit {
  if visits.is_empty() { return :missed }
  winner: Visit = visits.first_where(visit => is_unopposed(visit, visits)) else :conflicting
  hides_replacement = not account.reports_replacement(winner)
    and any other in visits { account.reports_replacement(other) }
  if hides_replacement { :garbled_replacement } else { winner }
}

// Works out what several lines about one house come to. Their order doesn't matter, since a second
// number is as likely to be a neighbor's, under the wrong house, as it is to be a correction.
pub fn combine(visits: [Visit]) -> Visit {
  claim result == outcome_of(visits)
  claim if result is :seen(_, _) { visits.has(result) }

  // A number is used if the only other lines repeat it, or say that the door was locked.
  claim every visit in visits {
    if visit is :seen(_, _) and visits.all(other => other == visit or other is :locked) {
      result == visit
    }
  }

  // A number is used only if no line of the same standing disagrees with it.
  claim if result is :seen(_, false) {
    every other in visits { other == result or other is :locked }
  }

  claim if result is :seen(_, true) {
    every other in visits {
      if other is :seen(_, true) { other == result }
    }
  }

  // A report of a replacement is never lost.
  claim every other in visits {
    if account.reports_replacement(other) { account.reports_replacement(result) }
  }

  if visits.is_empty() { return :missed }
  has_confirmed = visits.any(each_visit => each_visit is :seen(_, true))
  deciding = visits.filter(each_visit => if has_confirmed {
    each_visit is :seen(_, true)
  } else {
    each_visit is not :locked
  })

  first = deciding.first() else return :locked
  outcome: Visit = if deciding.all(other => other == first) { first } else { :conflicting }
  is_replaced = visits.any(each_visit => account.reports_replacement(each_visit))
  if is_replaced and not account.reports_replacement(outcome) {
    :garbled_replacement
  } else {
    outcome
  }
}

// Neither the order of a house's lines matters, nor how often one is repeated.
pub proof fn order_is_ignored(typed: [Visit], retyped: [Visit]) {
  require every visit in typed { retyped.has(visit) }
  require every visit in retyped { typed.has(visit) }

  claim combine(typed) == combine(retyped)
}
