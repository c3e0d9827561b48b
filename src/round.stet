// Reads one month's round, as it was typed on the phone.
import unicode
import ./account { Maximum, Visit }
import ./dial { Digits, Replacement }
import ./month { Month }
import ./placing
import ./register { Address }
import ./sheet { Invalid }
import ./words { Token }

pub data Line { number: Size, text: Text }

// A line about one house.
pub data Entry { line: Line, visit: Visit }

// A household's new maximum. Changing the register would also change months that have been billed.
// `lines` are all those that gave it.
pub data Declaration { maximum: Maximum, lines: List<Line> = [] }

// A line that can't be tied to a household.
pub data Stray { line: Line, problem: Problem }

pub table Problem | message: Str {
  not_understood  | "this is neither a heading nor a house's line"
  no_ward         | "this needs a ward heading above it, and no line between that may be another"
  unknown_house   | "the register has no such house in this ward"
  not_open_yet    | "this house's opening reading is from this month or a later one"
  second_maximum  | "an earlier line gives this house another maximum"
}

pub data Round {
  month: Month,
  wards: Set<Size> = Set(),  // those that have a heading
  entries: Map<Address, List<Entry>> = Map(),
  declarations: Map<Address, Declaration> = Map(),
  vacancies: Map<Address, List<Line>> = Map(),  // the lines that mark each house empty
  strays: List<Stray> = [],
}

// What a line says, taken by itself.
pub type Meaning =
  | blank
  | only_fillers  // as in "house #7 4521", whose numbers are in a comment
  | month(Month)
  | ward(Size)
  | visit(house: Size, visit: Visit, may_hide_heading: Bool)
  | maximum(house: Size, maximum: Maximum)
  | empty(house: Size)
  | unknown

pub data Understood { line: Line, meaning: Meaning }

fn month_heading(tokens: [Token]) -> Month? {
  // A bare "2083-09" could be a house and its reading, so it needs the keyword.
  if tokens.first() is some(:keyword(:month)) { return month.from_tokens(tokens[1..]) }
  month.from_name(tokens)
}

// Reads "ward 3", which the ward's name may follow, or "3 ward".
fn ward_heading(tokens: [Token]) -> Size? {
  match tokens {
    [:keyword(:ward), :number(ward), ..] if tokens[2..].all(token => token is not :number(_)) =>
      ward
    [:number(ward), :keyword(:ward)] => ward
    else => none
  }
}

// Reads a replacement's three numbers, and any `digits`.
fn replacement(tokens: [Token], is_confirmed: Bool) -> Visit {
  [:number(old_final), :number(new_start), :number(new_now), ..] =
    tokens else return :garbled_replacement
  var change = Replacement { old_final, new_start, new_now }
  match tokens[3..] {
    [] => {}
    [:keyword(:digits), :number(length)] => {
      digits = Digits.of(length) else return :impossible_digits(change, is_confirmed)
      change.digits = digits
    }
    else => return :garbled_replacement
  }

  :seen(:replacement(change), is_confirmed)
}

// Whether what follows the house number tells of a new meter. `typed` is the whole line.
fn tells_of_replacement(tokens: [Token], typed: Str) -> Bool {
  if tokens.has(:keyword(:replaced)) { return true }
  says_new = tokens.has(:keyword(:new))
  numbers = tokens.count(token => token is :number(_))

  // Three numbers are likely to be a replacement whose keyword was misspelled.
  if not says_new and numbers < 3 { return false }

  // After "locked", it may be just a new tenant or a date. But बन्द is said of a stopped meter too.
  not tokens.has(:keyword(:locked)) or (says_new and numbers > 0) or words.mentions_meter(typed)
}

// Reads what follows the house number.
fn visit(tokens: [Token], typed: Str) -> Visit {
  is_confirmed = tokens.has(:keyword(:confirmed))
  rest = tokens.filter(token => token is not :keyword(:confirmed | :replaced | :new))
  if tells_of_replacement(tokens, typed) {
    has_keyword = tokens.any(token => token is :keyword(:replaced | :new))
    return if has_keyword { replacement(rest, is_confirmed) } else { :garbled_replacement }
  }

  if tokens.has(:keyword(:locked)) { return :locked }
  if rest is [:number(shows)] { :seen(:reading(shows), is_confirmed) } else { :garbled }
}

// Reads "max 150" or "new max 150".
fn new_maximum(tokens: [Token]) -> Maximum? {
  match tokens {
    [:keyword(:max), :number(units)] | [:keyword(:new), :keyword(:max), :number(units)] =>
      Maximum.of(units)
    else => none
  }
}

fn house_number(tokens: [Token]) -> Size? {
  match tokens {
    [:number(_), second, ..] if words.may_mean_ward(second) => none
    [:number(house), ..] => house
    else => none
  }
}

// Whether a house's line may be a ward heading, as in "2 lower ward", or have one joined to it.
fn may_hide_heading(tokens: [Token], said: Visit) -> Bool {
  if said is not :locked { return tokens.any(token => words.may_mean_ward(token)) }

  // A remark may name a ward too, as in "locked, in ward 5", so here the heading has to come next.
  any at in 0..tokens.size {
    match tokens[at..] {
      [:keyword(:locked), :number(_), word, ..] => words.may_mean_ward(word)
      [:keyword(:locked), word, :number(_), ..] => words.may_mean_ward(word)
      else => false
    }
  }
}

fn literal_meaning(typed: Str) -> Meaning {
  if words.is_blank(typed) { return :blank }
  tokens = words.tokens(typed)
  if tokens.is_empty() { return :only_fillers }
  if month_heading(tokens) is some(named) { return :month(named) }
  if ward_heading(tokens) is some(ward) { return :ward(ward) }
  house = house_number(tokens) else return :unknown
  if new_maximum(tokens[1..]) is some(maximum) { return :maximum(house, maximum) }
  if tokens[1..] is [:keyword(:empty)] { return :empty(house) }
  said = visit(tokens[1..], typed)
  is_doubtful = may_hide_heading(tokens, said)

  // A garbled line tells its house nothing, but a report of a replacement has to reach it.
  if is_doubtful and said is :garbled { :unknown } else { :visit(house, said, is_doubtful) }
}

// A mark such as ? may show doubt, so no number is read past one. But it mustn't hide a report of a
// new meter, or that would be compared with the old one.
fn meaning(typed: Str) -> Meaning {
  literal = literal_meaning(typed)
  if literal is :unknown | :visit(_, :garbled | :locked, _)
      and words.without_marks(typed) is some(plain)
      and literal_meaning(plain) is :visit(house, said, is_doubtful)
      and account.reports_replacement(said) {
    ends_ward = is_doubtful or may_hide_heading(words.tokens(typed), said)
    return :visit(house, :garbled_replacement, ends_ward)
  }

  literal
}

// Some phones and editors end a line in other ways. The line below would then be lost in this one's
// note.
fn with_plain_endings(text: Str) -> Text {
  var plain = text.replace("\r\n", "\n")
  for ending in ["\r", "\u{b}", "\u{c}", "\u{85}", "\u{2028}", "\u{2029}"] {
    plain = plain.replace(ending, "\n")
  }

  plain
}

pub fn understand(text: Str) -> List<Understood> {
  spec all = with_plain_endings(text).lines()
  claim result.size == all.size
  claim every at, next in result {
    next.line.number == at + 1 and next.meaning == meaning(all[at])
  }

  plain = with_plain_endings(text)
  var lines = List<Understood>()
  for index, typed in plain.lines() {
    line = Line { number: index + 1, text: unicode.trim(typed) }
    lines.push(Understood { line, meaning: meaning(typed) })
  }

  lines
}

const heading_needed =
  "a round must begin with its month, such as \"month 2083-09\" or \"2083 Poush\""

fn month_of(lines: [Understood]) -> Month {
  // A round is refused unless it begins with a month, and names no other.
  claim succeeds
    == (lines.first_where(next => next.meaning is not :blank | :only_fillers)?.meaning
        is some(:month(named))
      and every next in lines {
        if next.meaning is :month(other) { other == named }
      })

  claim if succeeds {
    any next in lines { next.meaning == :month(result) }
  }

  first = lines.first_where(next => next.meaning is not :blank | :only_fillers)
    else fail Invalid { line: 1, message: heading_needed }
  :month(named) = first.meaning
    else fail Invalid { line: first.line.number, message: heading_needed }
  if lines.first_where(next => next.meaning is :month(other) and other != named) is some(second) {
    fail Invalid { line: second.line.number, message: "each month needs a file of its own" }
  }

  named
}

fn Round.declare(edit self, address: Address, line: Line, maximum: Maximum) {
  edit declared = @declarations.get_or_insert(address, Declaration { maximum })
  if declared.maximum == maximum {
    declared.lines.push(line)
  } else {
    @strays.push(Stray { line, problem: :second_maximum })
  }
}

pub fn parse(text: Str) -> Round {
  spec all = understand(text)
  claim succeeds == (month_of(all) succeeds)
  claim if succeeds { result.month == month_of(all) }
  claim if succeeds {
    every number: Size { result.wards.has(number) == placing.has_heading(number, all) }
  }

  claim if succeeds {
    result.is_empty() == every next in all { next.meaning is :blank | :month(_) }
  }

  // A house gets every line about it that's under its ward's heading, and no other.
  claim if succeeds { placing.has_own_lines(result, all.size, all) }

  // No line is dropped in silence, or left out without cause.
  claim if succeeds { result.strays == placing.strays_in(all.size, all) }
  claim if succeeds {
    every at in 0..all.size { placing.is_placed(at, all, result) }
  }

  lines = understand(text)
  var round = Round { month: month_of(lines) }, ward: Size? = none
  for at, next in lines {
    invariant ward == placing.ward_over(at, lines)
    invariant ward is none or not round.wards.is_empty()
    invariant every number: Size {
      round.wards.has(number) == placing.has_heading(number, lines[..at])
    }

    invariant round.is_empty() == every done in lines[..at] { done.meaning is :blank | :month(_) }
    invariant placing.has_own_lines(round, at, lines)
    invariant round.strays == placing.strays_in(at, lines)
    invariant every earlier in 0..at { placing.is_placed(earlier, lines, round) }

    line = next.line
    match (next.meaning, ward) {
      (:blank | :month(_), _) => {}
      (:ward(number), _) => {
        ward = number
        round.wards.add(number)
      }
      (:visit(house, said, is_doubtful), some(current)) => {
        address = Address { ward: current, house }
        round.entries.get_or_insert(address, []).push(Entry { line, visit: said })
        if is_doubtful { ward = none }
      }
      (:maximum(house, maximum), some(current)) => {
        round.declare(Address { ward: current, house }, line, maximum)
      }
      (:empty(house), some(current)) => {
        round.vacancies.get_or_insert(Address { ward: current, house }, []).push(line)
      }
      (:visit(_, _, _) | :maximum(_, _) | :empty(_), none) =>
        round.strays.push(Stray { line, problem: :no_ward })
      (:only_fillers, _) => round.strays.push(Stray { line, problem: :not_understood })
      (:unknown, _) => {
        // It may be a mistyped heading, so the lines below it may belong to another ward.
        ward = none
        round.strays.push(Stray { line, problem: :not_understood })
      }
    }
  }

  round
}

// Whether it has only its month, notes and blank lines. With no heading, any other line is a stray.
pub fn Round.is_empty(self) -> Bool { @wards.is_empty() and @strays.is_empty() }

// The lines that are about a house, in no particular order.
pub fn Round.house_lines(self) -> List<(Address, Line)> {
  claim every pair in result { placing.is_filed(pair.1, pair.0, self) }
  claim every address, declared in @declarations {
    every line in declared.lines { result.has((address, line)) }
  }

  claim every address, entries in @entries {
    every entry in entries { result.has((address, entry.line)) }
  }

  claim every address, marks in @vacancies {
    every line in marks { result.has((address, line)) }
  }

  var lines = List<(Address, Line)>()
  for address, declared in @declarations {
    lines.append(declared.lines.map(line => (address, line)))
  }

  for address, entries in @entries { lines.append(entries.map(entry => (address, entry.line))) }

  for address, marks in @vacancies { lines.append(marks.map(line => (address, line))) }

  lines
}

// A line gives way to any of higher standing.
spec fn standing(visit: Visit) -> Int {
  match visit {
    :locked => 0
    :seen(_, true) => 2
    else => 1
  }
}

spec fn is_unopposed(visit: Visit, visits: [Visit]) -> Bool {
  every other in visits { other == visit or standing(other) < standing(visit) }
}

// What the lines about one house come to.
pub spec fn settled(visits: [Visit]) -> Visit {
  if visits.is_empty() { return :missed }
  winner: Visit = visits.first_where(visit => is_unopposed(visit, visits)) else :conflicting
  hides_replacement = not account.reports_replacement(winner)
    and any other in visits { account.reports_replacement(other) }
  if hides_replacement { :garbled_replacement } else { winner }
}

// Settles what several lines about one house come to. Their order doesn't matter, since a second
// number is as likely to be a neighbor's, under the wrong house, as it is to be a correction.
pub fn combine(visits: [Visit]) -> Visit {
  claim result == settled(visits)
  claim if result is :seen(_, _) { visits.has(result) }

  // A number is used if the only other lines repeat it, or say that the door was locked.
  claim every visit in visits {
    if visit is :seen(_, _) and visits.all(other => other == visit or other is :locked) {
      result == visit
    }
  }

  // A number is used only if no line of the same standing disagrees with it.
  claim if result is :seen(_, false) {
    every other in visits { other == result or other is :locked }
  }

  claim if result is :seen(_, true) {
    every other in visits {
      if other is :seen(_, true) { other == result }
    }
  }

  // A report of a replacement is never lost.
  claim every other in visits {
    if account.reports_replacement(other) { account.reports_replacement(result) }
  }

  if visits.is_empty() { return :missed }
  has_confirmed = visits.any(each_visit => each_visit is :seen(_, true))
  deciding = visits.filter(each_visit => if has_confirmed {
    each_visit is :seen(_, true)
  } else {
    each_visit is not :locked
  })

  first = deciding.first() else return :locked
  outcome: Visit = if deciding.all(other => other == first) { first } else { :conflicting }
  is_replaced = visits.any(each_visit => account.reports_replacement(each_visit))
  if is_replaced and not account.reports_replacement(outcome) {
    :garbled_replacement
  } else {
    outcome
  }
}

// Neither the order of a house's lines matters, nor how often one is repeated.
pub proof fn order_is_ignored(typed: [Visit], retyped: [Visit]) {
  require every visit in typed { retyped.has(visit) }
  require every visit in retyped { typed.has(visit) }

  claim combine(typed) == combine(retyped)
}
