// Puts the rounds in order, and checks that there's exactly one for each month.
import ./ledger
import ./month { Month }
import ./register { Household }
import ./round { Round }

pub type BadSequence = repeated(Month) | missing(Month)

pub BadSequence is Shown {
  fn text(self) -> Text {
    match self {
      :repeated(month) => "there are two rounds for {month}"
      :missing(month) => "there's no round for {month}. Give one for every month since the "
        + "register's earliest opening reading. If nobody went, a file with just the month will do"
    }
  }
}

// A round that was left off the command line would have its use billed again in the next one, and
// a mistyped year would allow years of use. So the sorted months must run without a gap.
fn check_sequence(households: [Household], months: [Month]) {
  claim if succeeds {
    every at, month in months { month.count == months[0].count + at }
  }

  claim succeeds
    == (months.is_empty()
      or ((every at in 1..months.size { months[at].count == months[at - 1].count + 1 })
        and every household in households { months[0].count <= household.opened.count + 1 }))

  if households.min_by(household => household.opened.count) is some(earliest) {
    start = earliest.opened.next()
    if months.first() is some(first) and first.count > start.count {
      fail BadSequence.missing(start)
    }
  }

  for at in 1..months.size {
    if months[at] == months[at - 1] { fail BadSequence.repeated(months[at]) }
    due = months[at - 1].next()
    if months[at] != due { fail BadSequence.missing(due) }
  }
}

// Whether there's one round for each month, from early enough for every household to the latest.
pub spec fn is_unbroken(households: [Household], rounds: [Round]) -> Bool {
  rounds.all_distinct(typed => typed.month.count)
    and (every household in households {
      any typed in rounds { typed.month.count <= household.opened.count + 1 }
    })
    and every earlier in rounds {
      every later in rounds {
        if earlier.month.count < later.month.count {
          any next in rounds { next.month.count == earlier.month.count + 1 }
        }
      }
    }
}

// Returns the rounds from the earliest to the latest.
pub fn in_order(households: [Household], take rounds: List<Round>) -> List<Round> {
  require not rounds.is_empty()
  claim succeeds == is_unbroken(households, old rounds)
  claim if succeeds { is_permutation(result, old rounds) }
  claim if succeeds {
    every household in households { result[0].month.count <= household.opened.count + 1 }
  }

  claim if succeeds {
    every at, typed in result {
      typed.month.count == result[0].month.count + at
        and identical(ledger.round_for(typed.month.count, old rounds), some(typed))
    }
  }

  spec given = rounds
  rounds.sort_by(typed => typed.month.count)
  check_sequence(households, rounds.map(typed => typed.month))

  spec first = rounds[0].month.count

  // The sorted rounds are one a month, so the ledger's search by month finds the same ones.
  prove every at, typed in rounds { identical(ledger.round_for(first + at, given), some(typed)) }
  prove every at in 1..rounds.size {
    any next in given { next.month.count == first + at }
  }

  rounds
}
