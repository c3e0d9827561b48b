// What one line of a round says, taken by itself.
import ./account { Maximum, Visit }
import ./dial { Digits, Replacement }
import ./month { Month }
import ./words { Token }

pub type Meaning =
  | blank
  | only_fillers  // as in "house #7 4521", whose numbers are in a comment
  | month(Month)
  | ward(Size)
  | visit(house: Size, visit: Visit, may_hide_heading: Bool)
  | maximum(house: Size, maximum: Maximum)
  | empty(house: Size)
  | unknown

fn month_heading(tokens: [Token]) -> Month? {
  // A bare "2083-09" could be a house and its reading, so it needs the keyword.
  if tokens.first() is some(:keyword(:month)) { return month.from_tokens(tokens[1..]) }
  month.from_name(tokens)
}

// Reads "ward 3", which the ward's name may follow, or "3 ward".
fn ward_heading(tokens: [Token]) -> Size? {
  match tokens {
    [:keyword(:ward), :number(ward), ..] if tokens[2..].all(token => token is not :number(_)) =>
      ward
    [:number(ward), :keyword(:ward)] => ward
    else => none
  }
}

// Reads a replacement's three numbers, and any `digits`.
fn replacement(tokens: [Token], is_confirmed: Bool) -> Visit {
  [:number(old_final), :number(new_start), :number(new_now), ..] =
    tokens else return :garbled_replacement
  var change = Replacement { old_final, new_start, new_now }
  match tokens[3..] {
    [] => {}
    [:keyword(:digits), :number(length)] => {
      digits = Digits.of(length) else return :impossible_digits(change, is_confirmed)
      change.digits = digits
    }
    else => return :garbled_replacement
  }

  :seen(:replacement(change), is_confirmed)
}

// Whether what follows the house number tells of a new meter. `typed` is the whole line.
fn tells_of_replacement(tokens: [Token], typed: Str) -> Bool {
  if tokens.has(:keyword(:replaced)) { return true }
  says_new = tokens.has(:keyword(:new))
  numbers = tokens.count(token => token is :number(_))

  // Three numbers are likely to be a replacement whose keyword was misspelled.
  if not says_new and numbers < 3 { return false }

  // After "locked", it may be just a new tenant or a date. But बन्द is said of a stopped meter too.
  not tokens.has(:keyword(:locked)) or (says_new and numbers > 0) or words.mentions_meter(typed)
}

// Reads what follows the house number.
fn visit(tokens: [Token], typed: Str) -> Visit {
  is_confirmed = tokens.has(:keyword(:confirmed))
  rest = tokens.filter(token => token is not :keyword(:confirmed | :replaced | :new))
  if tells_of_replacement(tokens, typed) {
    has_keyword = tokens.any(token => token is :keyword(:replaced | :new))
    return if has_keyword { replacement(rest, is_confirmed) } else { :garbled_replacement }
  }

  if tokens.has(:keyword(:locked)) { return :locked }
  if rest is [:number(shows)] { :seen(:reading(shows), is_confirmed) } else { :garbled }
}

// Reads "max 150" or "new max 150".
fn new_maximum(tokens: [Token]) -> Maximum? {
  match tokens {
    [:keyword(:max), :number(units)] | [:keyword(:new), :keyword(:max), :number(units)] =>
      Maximum.of(units)
    else => none
  }
}

fn house_number(tokens: [Token]) -> Size? {
  match tokens {
    [:number(_), second, ..] if words.may_mean_ward(second) => none
    [:number(house), ..] => house
    else => none
  }
}

// Whether a house's line may be a ward heading, as in "2 lower ward", or have one joined to it.
fn may_hide_heading(tokens: [Token], said: Visit) -> Bool {
  if said is not :locked { return tokens.any(token => words.may_mean_ward(token)) }

  // A remark may name a ward too, as in "locked, in ward 5", so here the heading has to come next.
  any at in 0..tokens.size {
    match tokens[at..] {
      [:keyword(:locked), :number(_), word, ..] => words.may_mean_ward(word)
      [:keyword(:locked), word, :number(_), ..] => words.may_mean_ward(word)
      else => false
    }
  }
}

fn literal_meaning(typed: Str) -> Meaning {
  if words.is_blank(typed) { return :blank }
  tokens = words.tokens(typed)
  if tokens.is_empty() { return :only_fillers }
  if month_heading(tokens) is some(named) { return :month(named) }
  if ward_heading(tokens) is some(ward) { return :ward(ward) }
  house = house_number(tokens) else return :unknown
  if new_maximum(tokens[1..]) is some(maximum) { return :maximum(house, maximum) }
  if tokens[1..] is [:keyword(:empty)] { return :empty(house) }
  said = visit(tokens[1..], typed)
  is_doubtful = may_hide_heading(tokens, said)

  // A garbled line tells its house nothing, but a report of a replacement has to reach it.
  if is_doubtful and said is :garbled { :unknown } else { :visit(house, said, is_doubtful) }
}

// A mark such as ? may show doubt, so no number is read past one. But it mustn't hide a report of a
// new meter, or that would be compared with the old one.
pub fn of(typed: Str) -> Meaning {
  literal = literal_meaning(typed)
  if literal is :unknown | :visit(_, :garbled | :locked, _)
      and words.without_marks(typed) is some(plain)
      and literal_meaning(plain) is :visit(house, said, is_doubtful)
      and account.reports_replacement(said) {
    ends_ward = is_doubtful or may_hide_heading(words.tokens(typed), said)
    return :visit(house, :garbled_replacement, ends_ward)
  }

  literal
}
