// Plays the rounds through every household's account, from the opening readings on.
import ./account { Account, Use, Visit }
import ./ledger { Ledger }
import ./month { Month }
import ./precedence
import ./register { Household }
import ./round { Line, Round }
import ./sequence

// One household's month.
pub data Statement {
  household: Household,
  before: Account,
  lines: List<Line>,
  visit: Visit,
  use: Use,
  total: Int,  // all of its use since the opening reading
}

pub data Page { month: Month, statements: List<Statement> }

// Whether a statement gives the figures of a month that took the ledger from `before` to `after`.
pub spec fn Statement.shows(self, before: Ledger, after: Ledger) -> Bool {
  @use.units == after.total() - before.total()
    and @total == after.total()
    and @before.maximum == after.maximum
    and match @use.basis {
      :real(moved) => after.unread == 0
        and moved.meter == after.meter
        and moved.units == after.metered - before.metered
        and @total == after.metered
        and (not moved.is_rollover or moved.units <= before.declared + after.maximum)
      :estimated(_) => after.unread > 0
    }
}

fn statement(household: Household, edit account: Account, typed: Round) -> Statement {
  claim result.household == household
  claim result.visit == ledger.of(old account).visit_to(household.address, typed)
  claim ledger.of(account) == ledger.of(old account).after_round(household.address, typed)
  claim result.shows(ledger.of(old account), ledger.of(account))
  claim result.use.is_vacant == typed.vacancies.has(household.address)

  // The same change of meter is never billed twice running.
  claim if result.visit is :seen(:replacement(change), _)
      and (old account).latest_believed_replacement is some(billed) {
    change.old_final != billed.old_final or change.new_start != billed.new_start
  }

  var lines = List<Line>(), visits = List<Visit>()
  if typed.entries.get(household.address) is some(entries) {
    lines = entries.map(entry => entry.line)
    visits = entries.map(entry => account.interpret(entry.visit))
  }

  if typed.declarations.get(household.address) is some(declared) {
    account.declare(declared.maximum)
  }

  vacancies = typed.vacancies.get(household.address)
  if vacancies is some(found) {
    lines.extend(found)
    lines.sort_by(line => line.number)
  }

  before = copy account
  visit = precedence.combine(visits)
  use = account.close_month(typed.month, visit, is_vacant: vacancies is not none)
  Statement { household, before, lines, visit, use, total: account.total }
}

// `accounts` has an account for each household, in the same order.
fn close_round(households: [Household], edit accounts: [Account], typed: Round) -> Page {
  require accounts.size == households.size

  // Each open household has one statement, in walking order.
  claim result.statements.map(each_one => each_one.household)
    == households.filter(household => household.opened.count < typed.month.count)
  claim result.month == typed.month

  // Each account gets its own house's lines, once it's open.
  claim every at, household in households {
    before = ledger.of(old accounts[at])
    ledger.of(accounts[at])
      == if household.opened.count < typed.month.count {
        before.after_round(household.address, typed)
      } else {
        before
      }
  }

  claim every row in result.statements {
    any at, household in households {
      row.household == household and row.shows(ledger.of(old accounts[at]), ledger.of(accounts[at]))
    }
  }

  claim every row in result.statements {
    row.use.is_vacant == typed.vacancies.has(row.household.address)
  }

  var statements = List<Statement>()
  for at, household in households {
    if household.is_open_in(typed.month) {
      statements.push(statement(household, edit accounts[at], typed))
    }
  }

  Page { month: typed.month, statements }
}

// Returns the page for the latest month. The rounds may be in any order.
pub fn latest_page(households: [Household], take rounds: List<Round>) -> Page {
  require not rounds.is_empty()
  claim succeeds == sequence.is_unbroken(households, old rounds)
  claim if succeeds {
    result.statements.map(each_one => each_one.household)
      == households.filter(household => household.opened.count < result.month.count)
  }

  // The page is for the latest round, and no household has a month without one.
  claim if succeeds {
    (any typed in old rounds { typed.month == result.month })
      and every typed in old rounds { typed.month.count <= result.month.count }
  }

  claim if succeeds {
    every household in households {
      every month in household.opened.count + 1..=result.month.count {
        ledger.round_for(month, old rounds) is not none
      }
    }
  }

  // Each figure is what the household's own lines come to, month by month since it opened.
  claim if succeeds {
    every row in result.statements {
      row.shows(
        ledger.at_end_of(result.month.count - 1, row.household, old rounds),
        ledger.at_end_of(result.month.count, row.household, old rounds),
      )
    }
  }

  // A house is empty just if this month's round says so, and then nothing is estimated for it.
  claim if succeeds {
    every row in result.statements {
      row.use.is_vacant == ledger.is_vacant_in(result.month.count, row.household, old rounds)
        and if row.use.is_vacant and row.use.basis is :estimated(_) { row.use.units == 0 }
    }
  }

  spec given = rounds
  sorted = sequence.in_order(households, rounds)
  spec first = sorted[0].month.count
  var accounts = households.map(household => Account(household.meter, household.maximum))
  latest = sorted.size - 1
  for done, typed in sorted[..latest] {
    invariant every at, household in households {
      ledger.of(accounts[at]) == ledger.at_end_of(first + done - 1, household, given)
    }

    _ = close_round(households, edit accounts, typed)
  }

  close_round(households, edit accounts, sorted[latest])
}

// What one month gives the bills. `units` is all that the dials show since the last real reading if
// the month `is_read`, and otherwise its estimate. An empty house may be read like any other, but
// nothing is estimated for it.
pub data Figure { units: Size, is_read: Bool, is_vacant: Bool }
  where is_read or not is_vacant or units == 0

// `figures` has one for each month since the household opened, oldest first.
pub data History { household: Household, figures: List<Figure> }

// All that bills are worked out from, up to the latest round's `month`.
pub data Archive { month: Month, histories: List<History> }

// Whether this is the figure that the rounds call for, `at` months after the household's first.
spec fn Figure.is_right(self, at: Int, household: Household, rounds: [Round]) -> Bool {
  before = ledger.at_end_of(household.opened.count + at, household, rounds)
  after = ledger.at_end_of(household.opened.count + at + 1, household, rounds)
  @is_vacant == ledger.is_vacant_in(household.opened.count + at + 1, household, rounds)
    and if @is_read {
      after.unread == 0 and @units == after.metered - before.metered
    } else {
      after.unread > 0 and @units == after.total() - before.total()
    }
}

fn figure(use: Use) -> Figure {
  match use.basis {
    :real(moved) => Figure { units: moved.units, is_read: true, is_vacant: use.is_vacant }
    :estimated(_) => Figure { units: Size(use.units), is_read: false, is_vacant: use.is_vacant }
  }
}

// Like latest_page, but keeps every month's figure.
pub fn archive(households: [Household], take rounds: List<Round>) -> Archive {
  require not rounds.is_empty()
  claim succeeds == sequence.is_unbroken(households, old rounds)
  claim if succeeds {
    result.histories.map(history => history.household)
      == households.filter(household => household.opened.count < result.month.count)
  }

  claim if succeeds {
    (any typed in old rounds { typed.month == result.month })
      and every typed in old rounds { typed.month.count <= result.month.count }
  }

  claim if succeeds {
    every history in result.histories {
      history.figures.size == result.month.count - history.household.opened.count
        and every at, found in history.figures { found.is_right(at, history.household, old rounds) }
    }
  }

  spec given = rounds
  sorted = sequence.in_order(households, rounds)
  month = sorted[sorted.size - 1].month
  var histories = List<History>()
  for household in households {
    if not household.is_open_in(month) { continue }
    var account = Account(household.meter, household.maximum), figures = List<Figure>()
    for done, typed in sorted.last_items(month.count - household.opened.count) {
      invariant ledger.of(account)
        == ledger.at_end_of(household.opened.count + done, household, given)
      invariant figures.size == done
      invariant every at, found in figures { found.is_right(at, household, given) }

      figures.push(figure(statement(household, edit account, typed).use))
    }

    histories.push(History { household, figures })
  }

  Archive { month, histories }
}
