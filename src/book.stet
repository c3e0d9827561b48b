// Plays the rounds through every household's account, from the opening readings on.
import ./account { Account, Use, Visit }
import ./ledger { Ledger }
import ./month { Month }
import ./precedence
import ./register { Household }
import ./round { Line, Round }
import ./sequence

// One household's month.
pub data Statement {
  household: Household,
  before: Account,
  lines: List<Line>,
  visit: Visit,
  use: Use,
  total: Int,  // all of its use since the opening reading
}

// What one month gives the bills. `units` is all that the dials show since the last real reading if
// the month `is_read`, and otherwise its estimate. An empty house may be read like any other, but
// nothing is estimated for it.
pub data Figure { units: Size, is_read: Bool, is_vacant: Bool }
  where is_read or not is_vacant or units == 0

// `figures` has one for each month since the household opened, oldest first.
pub data History { household: Household, figures: List<Figure> }

// `month` is the latest round's. Each household that's open by then has a statement of that month,
// for the use table and the list to visit again, and a history, for its bill.
pub data Book { month: Month, statements: List<Statement>, histories: List<History> }

// Whether a statement gives the figures of a month that took the ledger from `before` to `after`.
pub spec fn Statement.shows(self, before: Ledger, after: Ledger) -> Bool {
  @use.units == after.total() - before.total()
    and @total == after.total()
    and @before.maximum == after.maximum
    and match @use.basis {
      :real(moved) => after.unread == 0
        and moved.meter == after.meter
        and moved.units == after.metered - before.metered
        and @total == after.metered
        and (not moved.is_rollover or moved.units <= before.declared + after.maximum)
      :estimated(_) => after.unread > 0
    }
}

fn statement(household: Household, edit account: Account, typed: Round) -> Statement {
  claim result.household == household
  claim result.visit == ledger.of(old account).visit_to(household.address, typed)
  claim ledger.of(account) == ledger.of(old account).after_round(household.address, typed)
  claim result.shows(ledger.of(old account), ledger.of(account))
  claim result.use.is_vacant == typed.vacancies.has(household.address)

  // The same change of meter is never billed twice running.
  claim if result.visit is :seen(:replacement(change), _)
      and (old account).latest_believed_replacement is some(billed) {
    change.old_final != billed.old_final or change.new_start != billed.new_start
  }

  var lines = List<Line>(), visits = List<Visit>()
  if typed.entries.get(household.address) is some(entries) {
    lines = entries.map(entry => entry.line)
    visits = entries.map(entry => account.interpret(entry.visit))
  }

  if typed.declarations.get(household.address) is some(declared) {
    account.declare(declared.maximum)
  }

  vacancies = typed.vacancies.get(household.address)
  if vacancies is some(found) {
    lines.extend(found)
    lines.sort_by(line => line.number)
  }

  before = copy account
  visit = precedence.combine(visits)
  use = account.close_month(typed.month, visit, is_vacant: vacancies is not none)
  Statement { household, before, lines, visit, use, total: account.total }
}

// Whether this is the figure of a month that took the ledger from `before` to `after`.
spec fn Figure.shows(self, before: Ledger, after: Ledger) -> Bool {
  if @is_read {
    after.unread == 0 and @units == after.metered - before.metered
  } else {
    after.unread > 0 and @units == after.total() - before.total()
  }
}

// Whether this is the figure that the rounds call for, `at` months after the household's first.
spec fn Figure.is_right(self, at: Int, household: Household, rounds: [Round]) -> Bool {
  before = ledger.at_end_of(household.opened.count + at, household, rounds)
  after = ledger.at_end_of(household.opened.count + at + 1, household, rounds)
  @is_vacant == ledger.is_vacant_in(household.opened.count + at + 1, household, rounds)
    and @shows(before, after)
}

fn figure(use: Use) -> Figure {
  match use.basis {
    :real(moved) => Figure { units: moved.units, is_read: true, is_vacant: use.is_vacant }
    :estimated(_) => Figure { units: Size(use.units), is_read: false, is_vacant: use.is_vacant }
  }
}

// A household's pages in the book: its account, and its figures so far.
data Folio { household: Household, account: Account, figures: List<Figure> = [] }

// Whether a folio holds what the rounds call for, up to the end of the month with this count.
spec fn Folio.is_right(self, month: Int, rounds: [Round]) -> Bool {
  ledger.of(@account) == ledger.at_end_of(month, @household, rounds)
    and @figures.size == max(month - @household.opened.count, 0)
    and every at, found in @figures { found.is_right(at, @household, rounds) }
}

// Enters a round in the folio of each household that's open, and returns their statements.
fn close_round(edit folios: [Folio], typed: Round) -> List<Statement> {
  // Each open household has one statement, in walking order.
  claim result.map(row => row.household) == (old folios)
    .map(folio => folio.household)
    .filter(household => household.opened.count < typed.month.count)

  // Each account gets its own house's lines, once it's open.
  claim every at, folio in folios {
    earlier = old folios[at]
    before = ledger.of(earlier.account)
    address = earlier.household.address
    if earlier.household.opened.count < typed.month.count {
      folio.household == earlier.household
        and ledger.of(folio.account) == before.after_round(address, typed)
        and folio.figures.size == earlier.figures.size + 1
        and folio.figures[..earlier.figures.size] == earlier.figures
        and folio.figures[earlier.figures.size].shows(before, ledger.of(folio.account))
        and folio.figures[earlier.figures.size].is_vacant == typed.vacancies.has(address)
    } else {
      folio == earlier
    }
  }

  claim every row in result {
    any at, folio in folios {
      row.household == folio.household
        and row.shows(ledger.of(old folios[at].account), ledger.of(folio.account))
    }
  }

  claim every row in result {
    row.use.is_vacant == typed.vacancies.has(row.household.address)
  }

  var statements = List<Statement>()
  for edit folio in folios {
    if not folio.household.is_open_in(typed.month) { continue }
    row = statement(folio.household, edit folio.account, typed)
    folio.figures.push(figure(row.use))
    statements.push(row)
  }

  statements
}

// Plays the rounds through each household's account, from its opening month to the latest. The
// rounds may be in any order.
pub fn replay(households: [Household], take rounds: List<Round>) -> Book {
  require not rounds.is_empty()
  claim succeeds == sequence.is_unbroken(households, old rounds)

  // Each open household has one statement and one history, in walking order.
  claim if succeeds {
    open = households.filter(household => household.opened.count < result.month.count)
    result.statements.map(row => row.household) == open
      and result.histories.map(history => history.household) == open
  }

  // The book is for the latest round, and no household has a month without one.
  claim if succeeds {
    (any typed in old rounds { typed.month == result.month })
      and every typed in old rounds { typed.month.count <= result.month.count }
  }

  claim if succeeds {
    every household in households {
      every month in household.opened.count + 1..=result.month.count {
        ledger.round_for(month, old rounds) is not none
      }
    }
  }

  // Each figure is what the household's own lines come to, month by month since it opened.
  claim if succeeds {
    every row in result.statements {
      row.shows(
        ledger.at_end_of(result.month.count - 1, row.household, old rounds),
        ledger.at_end_of(result.month.count, row.household, old rounds),
      )
    }
  }

  claim if succeeds {
    every history in result.histories {
      history.figures.size == result.month.count - history.household.opened.count
        and every at, found in history.figures { found.is_right(at, history.household, old rounds) }
    }
  }

  // A house is empty just if this month's round says so, and then nothing is estimated for it.
  claim if succeeds {
    every row in result.statements {
      row.use.is_vacant == ledger.is_vacant_in(result.month.count, row.household, old rounds)
        and if row.use.is_vacant and row.use.basis is :estimated(_) { row.use.units == 0 }
    }
  }

  spec given = rounds
  sorted = sequence.in_order(households, rounds)
  spec first = sorted[0].month.count
  latest = sorted.size - 1
  month = sorted[latest].month
  billed = households.filter(household => household.is_open_in(month))
  var folios = billed.map(household => Folio {
    household,
    account: Account(household.meter, household.maximum),
  })

  // Going a household at a time would be simpler, but makes a large book a quarter slower.
  for done, typed in sorted[..latest] {
    invariant every at, folio in folios {
      folio.household == billed[at] and folio.is_right(first + done - 1, given)
    }

    _ = close_round(edit folios, typed)
  }

  statements = close_round(edit folios, sorted[latest])
  var histories = List<History>()
  for folio in take folios {
    histories.push(History { household: folio.household, figures: folio.figures })
  }

  Book { month, statements, histories }
}
