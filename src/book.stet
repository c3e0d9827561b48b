// Plays the rounds through every household's account, from the opening readings on.
import ./account { Account, Use, Visit }
import ./month { Month }
import ./register { Household }
import ./round { Line, Round, Stray }

// One household's month.
pub data Statement {
  household: Household,
  before: Account,
  lines: List<Line>,
  visit: Visit,
  use: Use,
  total: Int,  // all of its use since the opening reading
}

pub data Page { month: Month, statements: List<Statement> }

pub type BadSequence = repeated(Month) | missing(Month)

pub BadSequence is Shown {
  fn text(self) -> Text {
    match self {
      :repeated(month) => "there are two rounds for {month}"
      :missing(month) => "there's no round for {month}. Give one for every month since the "
        + "register's earliest opening reading. If nobody went, a file with just the month will do"
    }
  }
}

fn is_open(household: Household, month: Month) -> Bool { household.opened.count < month.count }

// A round that was left off the command line would have its use billed again in the next one, and
// a mistyped year would allow years of use. So the sorted months must run without a gap.
fn check_sequence(households: [Household], months: [Month]) {
  claim if succeeds {
    every at in 1..months.size { months[at].count == months[at - 1].count + 1 }
  }

  if households.min_by(household => household.opened.count) is some(earliest) {
    start = earliest.opened.next()
    if months.first() is some(first) and first.count > start.count {
      fail BadSequence.missing(start)
    }
  }

  for at in 1..months.size {
    if months[at] == months[at - 1] { fail BadSequence.repeated(months[at]) }
    due = months[at - 1].next()
    if months[at] != due { fail BadSequence.missing(due) }
  }
}

fn statement(household: Household, edit account: Account, typed: Round) -> Statement {
  claim result.household == household

  var lines = List<Line>(), visits = List<Visit>()
  if typed.entries.get(household.address) is some(entries) {
    lines = entries.map(entry => entry.line)
    visits = entries.map(entry => entry.visit)
  }

  if typed.declarations.get(household.address) is some(declared) {
    account.declare(declared.maximum)
  }

  before = copy account
  visit = round.combine(visits)
  use = account.close_month(visit)
  Statement { household, before, lines, visit, use, total: account.total }
}

// `accounts` has an account for each household, in the same order.
fn close_round(households: [Household], edit accounts: [Account], typed: Round) -> Page {
  require accounts.size == households.size

  // Each open household has one statement, in walking order.
  claim result.statements.map(each_one => each_one.household)
    == households.filter(household => household.opened.count < typed.month.count)
  claim result.month == typed.month

  var statements = List<Statement>()
  for at, household in households {
    if is_open(household, typed.month) {
      statements.push(statement(household, edit accounts[at], typed))
    }
  }

  Page { month: typed.month, statements }
}

// Returns the page for the latest month. The rounds may be in any order.
pub fn latest_page(households: [Household], take rounds: List<Round>) -> Page {
  require not rounds.is_empty()
  claim if succeeds {
    result.statements.map(each_one => each_one.household)
      == households.filter(household => household.opened.count < result.month.count)
  }

  rounds.sort_by(typed => typed.month.count)
  check_sequence(households, rounds.map(typed => typed.month))
  var accounts = households.map(household => Account(household.meter, household.maximum))
  latest = rounds.size - 1
  for typed in rounds[..latest] { _ = close_round(households, edit accounts, typed) }
  close_round(households, edit accounts, rounds[latest])
}

// Every line of the round that reaches no account, in the order typed.
pub fn left_out(households: [Household], typed: Round) -> List<Stray> {
  is_open_at = Map.of(households, household => (household.address, is_open(household, typed.month)))
  var strays = copy typed.strays
  for (address, line) in typed.house_lines() {
    problem: round.Problem = match is_open_at.get(address) {
      some(true) => continue
      some(false) => :not_open_yet
      none => :unknown_house
    }

    strays.push(Stray { line, problem })
  }

  strays.sort_by(stray => stray.line.number)
  strays
}
