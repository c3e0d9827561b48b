// Reads one month's round, as it was typed on the phone, and files each line under its house.
import unicode
import ./account { Maximum, Visit }
import ./meaning { Meaning }
import ./month { Month }
import ./placing
import ./precedence
import ./register { Address }
import ./sheet { Invalid }

pub data Line { number: Size, text: Text }

// A line about one house.
pub data Entry { line: Line, visit: Visit }

// A household's new maximum. Changing the register would also change months that have been billed.
// `lines` are all those that gave it.
pub data Declaration { maximum: Maximum, lines: List<Line> = [] }

// A line that can't be tied to a household.
pub data Stray { line: Line, problem: Problem }

pub table Problem | message: Str {
  not_understood  | "this is neither a heading nor a house's line"
  no_ward         | "this needs a ward heading above it, and no line between that may be another"
  unknown_house   | "the register has no such house in this ward"
  not_open_yet    | "this house's opening reading is from this month or a later one"
  second_maximum  | "an earlier line gives this house another maximum"
}

pub data Round {
  month: Month,
  wards: Set<Size> = Set(),  // those that have a heading
  entries: Map<Address, List<Entry>> = Map(),
  declarations: Map<Address, Declaration> = Map(),
  vacancies: Map<Address, List<Line>> = Map(),  // the lines that say each house is empty
  strays: List<Stray> = [],
}

pub data Understood { line: Line, meaning: Meaning }

// Some phones and editors end a line in other ways. The line below would then be lost in this one's
// note.
fn with_plain_endings(text: Str) -> Text {
  var plain = text.replace("\r\n", "\n")
  for ending in ["\r", "\u{b}", "\u{c}", "\u{85}", "\u{2028}", "\u{2029}"] {
    plain = plain.replace(ending, "\n")
  }

  plain
}

pub fn understand(text: Str) -> List<Understood> {
  spec all = with_plain_endings(text).lines()
  claim result.size == all.size
  claim every at, next in result {
    next.line.number == at + 1 and next.meaning == meaning.of(all[at])
  }

  plain = with_plain_endings(text)
  var lines = List<Understood>()
  for index, typed in plain.lines() {
    line = Line { number: index + 1, text: unicode.trim(typed) }
    lines.push(Understood { line, meaning: meaning.of(typed) })
  }

  lines
}

const heading_needed =
  "a round must begin with its month, such as \"month 2083-09\" or \"2083 Poush\""

fn month_of(lines: [Understood]) -> Month {
  // A round is refused unless it begins with a month, and names no other.
  claim succeeds
    == (lines.first_where(next => next.meaning is not :blank | :only_fillers)?.meaning
        is some(:month(named))
      and every next in lines {
        if next.meaning is :month(other) { other == named }
      })

  claim if succeeds {
    any next in lines { next.meaning == :month(result) }
  }

  first = lines.first_where(next => next.meaning is not :blank | :only_fillers)
    else fail Invalid { line: 1, message: heading_needed }
  :month(named) = first.meaning
    else fail Invalid { line: first.line.number, message: heading_needed }
  if lines.first_where(next => next.meaning is :month(other) and other != named) is some(second) {
    fail Invalid { line: second.line.number, message: "each month needs a file of its own" }
  }

  named
}

fn Round.declare(edit self, address: Address, line: Line, maximum: Maximum) {
  edit declared = @declarations.get_or_insert(address, Declaration { maximum })
  if declared.maximum == maximum {
    declared.lines.push(line)
  } else {
    @strays.push(Stray { line, problem: :second_maximum })
  }
}

pub fn parse(text: Str) -> Round {
  spec all = understand(text)
  claim succeeds == (month_of(all) succeeds)
  claim if succeeds { result.month == month_of(all) }
  claim if succeeds {
    every number: Size { result.wards.has(number) == placing.has_heading(number, all) }
  }

  claim if succeeds {
    result.nobody_went() == every next in all { next.meaning is :blank | :month(_) }
  }

  // A house gets every line about it that's under its ward's heading, and no other.
  claim if succeeds { placing.has_own_lines(result, all.size, all) }

  // No line is dropped in silence, or left out without cause.
  claim if succeeds { result.strays == placing.strays_in(all.size, all) }
  claim if succeeds {
    every at in 0..all.size { placing.is_placed(at, all, result) }
  }

  lines = understand(text)
  var round = Round { month: month_of(lines) }, ward: Size? = none
  for at, next in lines {
    invariant ward == placing.ward_over(at, lines)
    invariant ward is none or not round.wards.is_empty()
    invariant every number: Size {
      round.wards.has(number) == placing.has_heading(number, lines[..at])
    }

    invariant round.nobody_went()
      == every done in lines[..at] { done.meaning is :blank | :month(_) }
    invariant placing.has_own_lines(round, at, lines)
    invariant round.strays == placing.strays_in(at, lines)
    invariant every earlier in 0..at { placing.is_placed(earlier, lines, round) }

    line = next.line
    match (next.meaning, ward) {
      (:blank | :month(_), _) => {}
      (:ward(number), _) => {
        ward = number
        round.wards.add(number)
      }
      (:visit(house, said, ends_ward), some(current)) => {
        address = Address { ward: current, house }
        round.entries.get_or_insert(address, []).push(Entry { line, visit: said })
        if ends_ward { ward = none }
      }
      (:maximum(house, maximum), some(current)) => {
        round.declare(Address { ward: current, house }, line, maximum)
      }
      (:vacancy(house), some(current)) => {
        round.vacancies.get_or_insert(Address { ward: current, house }, []).push(line)
      }
      (:visit(_, _, _) | :maximum(_, _) | :vacancy(_), none) =>
        round.strays.push(Stray { line, problem: :no_ward })
      (:only_fillers, _) => round.strays.push(Stray { line, problem: :not_understood })
      (:unknown, _) => {
        // It may be a mistyped heading, so the lines below it may belong to another ward.
        ward = none
        round.strays.push(Stray { line, problem: :not_understood })
      }
    }
  }

  round
}

// Whether it has only its month, notes and blank lines. With no heading, any other line is a stray.
pub fn Round.nobody_went(self) -> Bool { @wards.is_empty() and @strays.is_empty() }

// The lines that are about a house, in no particular order.
pub fn Round.house_lines(self) -> List<(Address, Line)> {
  claim every pair in result { placing.is_filed(pair.1, pair.0, self) }
  claim every address, declared in @declarations {
    every line in declared.lines { result.has((address, line)) }
  }

  claim every address, entries in @entries {
    every entry in entries { result.has((address, entry.line)) }
  }

  claim every address, vacancies in @vacancies {
    every line in vacancies { result.has((address, line)) }
  }

  var lines = List<(Address, Line)>()
  for address, declared in @declarations {
    lines.append(declared.lines.map(line => (address, line)))
  }

  for address, entries in @entries { lines.append(entries.map(entry => (address, entry.line))) }

  for address, vacancies in @vacancies { lines.append(vacancies.map(line => (address, line))) }

  lines
}
