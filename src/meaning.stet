// What one line of a round says, taken by itself.
import ./account { Maximum, Visit }
import ./dial { Digits, Replacement }
import ./month { Month }
import ./words { Phrase, Token }

pub type Meaning =
  | blank
  | only_fillers  // as in "house #7 4521", whose numbers are in a note
  | month(Month)
  | ward(Size)
  | visit(house: Size, visit: Visit, ends_ward: Bool)  // It does if it may hide the next heading.
  | maximum(house: Size, maximum: Maximum)
  | vacancy(house: Size)  // as in "7 empty": nobody lives there
  | unknown

// A line is the first of these that it can be.
pub fn of(typed: Str) -> Meaning {
  phrase = words.read(typed) else return :blank
  tokens = phrase.tokens
  if tokens.is_empty() { return :only_fillers }
  if month_heading(tokens) is some(named) { return :month(named) }
  if ward_heading(tokens) is some(ward) { return :ward(ward) }
  if exact_line(phrase) is some(exact) { return exact }
  if garbled_report(phrase) is some(report) { return report }
  house = house_number(tokens) else return :unknown
  if tokens.has(:keyword(:locked)) {
    return :visit(house, :locked, ends_ward: has_heading_after_locked(tokens))
  }

  // A garbled line tells its house nothing, so one that may be a heading is left out and named.
  if mentions_ward(phrase) { :unknown } else { :visit(house, :garbled, ends_ward: false) }
}

fn month_heading(tokens: [Token]) -> Month? {
  // A bare "2083-09" could be a house and its reading, so it needs the keyword.
  if tokens.first() is some(:keyword(:month)) { return month.from_tokens(tokens[1..]) }
  month.from_name(tokens)
}

// Reads "ward 3", which the ward's name may follow, or "3 ward".
fn ward_heading(tokens: [Token]) -> Size? {
  match tokens {
    [:keyword(:ward), :number(ward), ..] if tokens[2..].all(token => token is not :number(_)) =>
      ward
    [:number(ward), :keyword(:ward)] => ward
    else => none
  }
}

// Reads "max 150" or "new max 150".
fn new_maximum(tokens: [Token]) -> Maximum? {
  match tokens {
    [:keyword(:max), :number(units)] | [:keyword(:new), :keyword(:max), :number(units)] =>
      Maximum.of(units)
    else => none
  }
}

// Reads a replacement's three numbers, and any `digits`.
fn replacement(tokens: [Token], is_confirmed: Bool) -> Visit? {
  [:number(old_final), :number(new_start), :number(new_now), ..] = tokens else return none
  var change = Replacement { old_final, new_start, new_now }
  match tokens[3..] {
    [] => {}
    [:keyword(:digits), :number(length)] => {
      digits = Digits.of(length) else return :impossible_digits(change, is_confirmed)
      change.digits = digits
    }
    else => return none
  }

  :seen(:replacement(change), is_confirmed)
}

// Reads a reading or a replacement, whose keywords may come anywhere among its numbers.
fn sighting(tokens: [Token]) -> Visit? {
  is_confirmed = tokens.has(:keyword(:confirmed))
  numbers = tokens.filter(token => token is not :keyword(:confirmed | :replaced | :new))
  is_replaced = tokens.any(token => token is :keyword(:replaced | :new))
  if is_replaced { return replacement(numbers, is_confirmed) }
  if numbers is [:number(shows)] { :seen(:reading(shows), is_confirmed) } else { none }
}

// Whether a "no" takes back the line's "confirmed" or "empty".
fn is_denied(phrase: Phrase) -> Bool {
  phrase.says_no and phrase.tokens.any(token => token is :keyword(:confirmed | :empty))
}

// Reads a house's line that has one of the exact forms, with no word to spare.
fn exact_line(phrase: Phrase) -> Meaning? {
  [:number(house), ..] = phrase.tokens else return none
  if is_denied(phrase) { return none }
  rest = phrase.tokens[1..]
  if new_maximum(rest) is some(maximum) { return :maximum(house, maximum) }
  if rest is [:keyword(:empty)] { return :vacancy(house) }
  :visit(house, try sighting(rest), ends_ward: false)
}

// The number that a line begins with, unless that may be a ward's, as in "2 wrad".
fn house_number(tokens: [Token]) -> Size? {
  match tokens {
    [:number(_), second, ..] if words.may_mean_ward(second) => none
    [:number(house), ..] => house
    else => none
  }
}

// Whether a line may be a ward's heading, as in "2 lower ward", or have one joined to it.
fn mentions_ward(phrase: Phrase) -> Bool { phrase.tokens.any(token => words.may_mean_ward(token)) }

// Whether what follows the house's number tells of a new meter, however that's worded.
fn tells_of_replacement(rest: [Token], mentions_meter: Bool) -> Bool {
  if rest.has(:keyword(:replaced)) { return true }
  if new_maximum(rest) is not none { return false }  // In "new max 150", it's not the meter.
  says_new = rest.has(:keyword(:new))
  numbers = rest.count(token => token is :number(_))

  // Three numbers are likely to be a replacement whose keyword was misspelled.
  if not says_new and numbers < 3 { return false }

  // After "locked", it may be just a new tenant or a date. But बन्द is said of a stopped meter too.
  not rest.has(:keyword(:locked)) or (says_new and numbers > 0) or mentions_meter
}

fn house_with_new_meter(phrase: Phrase) -> Size? {
  house = try house_number(phrase.tokens)
  if tells_of_replacement(phrase.tokens[1..], phrase.mentions_meter) { house } else { none }
}

// Reads any other report of a new meter. It has to reach its house even if it may hide a heading,
// or the new meter would be compared with the old one.
fn garbled_report(phrase: Phrase) -> Meaning? {
  if house_with_new_meter(phrase) is some(house) {
    return :visit(house, :garbled_replacement, ends_ward: mentions_ward(phrase))
  }

  // A mark such as ? may show doubt, so no number is read past one. But it can't hide a report.
  unmarked = try words.read(try phrase.unmarked)
  house = try house_with_new_meter(unmarked)
  :visit(house, :garbled_replacement, ends_ward: mentions_ward(phrase) or mentions_ward(unmarked))
}

// A remark may name a ward too, as in "locked, in ward 5", so here the heading has to come next.
fn has_heading_after_locked(tokens: [Token]) -> Bool {
  any at in 0..tokens.size {
    match tokens[at..] {
      [:keyword(:locked), :number(_), word, ..] => words.may_mean_ward(word)
      [:keyword(:locked), word, :number(_), ..] => words.may_mean_ward(word)
      else => false
    }
  }
}
