// Splits a hand-typed line into numbers and words, in Nepali or English.
import unicode

pub type Keyword = month | ward | locked | replaced | new | confirmed | digits | max | empty

pub type Token = number(Size) | keyword(Keyword) | word(Text)

table keyword(word: Str) -> Keyword? {
  "month" or "round" or "mahina" or "महिना" => :month
  "ward" or "wada" or "oda" or "वडा" or "ओडा" or "वार्ड" => :ward
  "locked" or "closed" or "tala" or "banda" or "ताला" or "ताल्चा" or "बन्द" => :locked
  "replaced" or "changed" or "feriyo" or "फेरियो" or "फेरेको" => :replaced
  "new" or "नयाँ"                            => :new
  "confirmed" or "pakka" or "पक्का"          => :confirmed
  "digits" or "अंक" or "अङ्क"                 => :digits
  "max" or "सीमा"                           => :max
  "empty" or "खाली"                         => :empty
  else                                      => none
}

// Whether the words differ by at most one letter that's wrong, added, left out or swapped.
fn is_one_slip_from(typed: [Char], meant: [Char]) -> Bool {
  // Set aside the letters that both begin with and end with. What's left is the slip.
  var ours = typed, theirs = meant
  while not ours.is_empty() and ours.first() == theirs.first() {
    ours = ours[1..]
    theirs = theirs[1..]
  }

  while not ours.is_empty() and ours.last() == theirs.last() {
    ours = ours[..ours.size - 1]
    theirs = theirs[..theirs.size - 1]
  }

  max(ours.size, theirs.size) <= 1 or (ours.size == 2 and ours.reversed() == theirs)
}

const ward_names: List<List<Char>> = ["ward", "wada", "वडा", "वार्ड"].map(name => name.char_list())

// Whether this is the word for a ward, even with an ending or a slip. The first letter has to be
// right, or "hard" and "yard" would count, though ब is often typed for व.
pub fn may_mean_ward(found: Token) -> Bool {
  :word(typed) = found else return found is :keyword(:ward)
  if typed is "बा" | "वटा" { return false }  // These are "father", and a word for counting things.
  word = typed.replace("ब", "व").char_list()
  ward_names.any(
    name => word.first_items(name.size) == name
      or (word.first() == name.first() and is_one_slip_from(word, name))
  )
}

// These add nothing to a line, as in "ward no. 3".
fn is_filler(word: Str) -> Bool {
  word is "no" | "house" | "meter" | "नं" | "नम्बर" | "घर" | "मिटर"
}

fn digit_value(c: Char) -> Int? {
  claim if result is some(value) { 0 <= value <= 9 }
  claim if c is '0'..='9' { result == Int(c) - 0x30 }
  claim if c is '०'..='९' { result == Int(c) - 0x966 }
  claim (result is not none) == (c is '0'..='9' | '०'..='९')

  match c {
    '0'..='9' => Int(c) - Int('0')
    '०'..='९' => Int(c) - Int('०')
    else => none
  }
}

fn is_separator(c: Char) -> Bool {
  c.is_space()
    or c is ',' | '.' | ':' | ';' | '=' | '-' | '–' | '/' | '(' | ')' | '।' | '॥' | '|' | '!'
}

type Kind = digit | separator | letter

// A point between two digits doesn't separate them, or 4521.6 would pass for two numbers.
fn kind_at(chars: [Char], at: Size) -> Kind {
  c = chars[at]
  is_decimal_point = c == '.'
    and [at - 1, at + 1].all(beside => chars.get(beside) is some(d) and digit_value(d) is not none)
  if digit_value(c) is not none or is_decimal_point { return :digit }
  if is_separator(c) { :separator } else { :letter }
}

spec fn is_numeral(chars: [Char]) -> Bool {
  every c in chars { c is '0'..='9' | '०'..='९' }
}

spec fn in_western(c: Char) -> Int {
  if c is '०'..='९' { Int(c) - 0x966 + 0x30 } else { Int(c) }
}

spec fn value_of(chars: [Char]) -> Int {
  claim if is_numeral(chars) { result >= 0 }

  last = chars.last() else return 0
  value_of(chars[..chars.size - 1]) * 10 + in_western(last) - 0x30
}

// Returns none for a decimal, or a number that's too large to hold.
fn whole_number(chars: [Char]) -> Size? {
  claim (result is not none) == (is_numeral(chars) and value_of(chars) <= 1 << 56)
  claim if result is some(value) { value == value_of(chars) }

  var value: Size = 0
  for at, c in chars {
    invariant is_numeral(chars[..at]) and value == value_of(chars[..at])

    value = try Size.of(value * 10 + try digit_value(c))
  }

  value
}

// Changing the script of any of a number's digits doesn't change how it's read.
pub proof fn script_is_ignored(typed: [Char], retyped: [Char]) {
  require typed.size == retyped.size
  require every at in 0..typed.size { in_western(typed[at]) == in_western(retyped[at]) }

  claim value_of(typed) == value_of(retyped)
  claim whole_number(typed) == whole_number(retyped)
}

fn key_of(chars: [Char]) -> Text {
  var typed = ""
  for c in chars { typed.push_char(c) }
  unicode.name_key(typed)
}

fn token(chars: [Char]) -> Token {
  claim every value: Size { (result == :number(value)) == (whole_number(chars) == value) }

  if whole_number(chars) is some(value) { return :number(value) }
  word = key_of(chars)
  if keyword(word) is some(known) { :keyword(known) } else { :word(word) }
}

// Leaves out a note after #, and the invisible characters that phone keyboards add.
fn chars_to_read(line: Str) -> List<Char> {
  var chars = line.cut('#').0.char_list()
  chars.retain(c => not unicode.is_default_ignorable(c))
  chars
}

const meter_names: List<Text> = ["meter", "metre", "miter", "mitar", "dial", "मिटर", "मीटर"]

// Whether a word has a name for the meter in it, as मिटरमा does, or completes "new one". `before`
// is the line up to that word.
fn names_meter(word: Str, before: [Char]) -> Bool {
  // Every word of every remark comes here, and a name's first byte is much quicker to look for.
  if meter_names.any(name => word.bytes.has(name[0]) and word.contains(name)) { return true }
  word.starts_with("one") and before.last() == ' ' and key_of(before.last_items(4)).ends_with("new")
}

fn is_letter_or_digit(c: Char) -> Bool {
  unicode.is_letter(c) or unicode.category(c) is :decimal_number | :letter_number | :other_number
}

// Whether this is something like ? or *, which `split` takes for a letter. A vowel sign does
// belong to its word, but a visarga is often typed for a colon.
fn is_mark(c: Char) -> Bool {
  if is_separator(c) or is_letter_or_digit(c) { return false }
  c == 'ः' or unicode.category(c) is not :nonspacing_mark | :spacing_mark
}

fn without_marks(chars: [Char]) -> Text {
  parts = chars.split_where(c => is_mark(c) or c.is_space())
  parts.filter(part => not part.is_empty()).map(part => key_of(part)).join(" ")
}

// All that's needed to understand a line. Fillers aren't among its tokens, so what they can say is
// kept beside those.
pub data Phrase {
  tokens: List<Token> = [],
  says_no: Bool = false,  // after a number, since before any it's short for "number"
  mentions_meter: Bool = false,
  unmarked: Text? = none,  // the line with spaces in place of its marks, if it has any
}

fn split(chars: [Char]) -> Phrase {
  var phrase = Phrase {}, has_number = false, has_mark = false, end: Size = 0
  while end < chars.size {
    // A token is a run of characters of one kind.
    start = end
    kind = kind_at(chars, start)
    end += 1
    while end < chars.size and kind_at(chars, end) == kind { end += 1 }
    if kind is :separator { continue }
    found = token(chars[start..end])
    if found is :number(_) { has_number = true }
    if found is :word(word) {
      if word == "no" and has_number { phrase.says_no = true }
      if names_meter(word, chars[..start]) { phrase.mentions_meter = true }
      if chars[start..end].any(c => is_mark(c)) { has_mark = true }
      if is_filler(word) { continue }
    }

    phrase.tokens.push(found)
  }

  if has_mark { phrase.unmarked = without_marks(chars) }
  phrase
}

pub fn tokens(text: Str) -> List<Token> { split(chars_to_read(text)).tokens }

// Returns none for a blank line, which has no letter or digit of any script outside its note.
pub fn read(line: Str) -> Phrase? {
  chars = chars_to_read(line)
  if chars.any(c => is_letter_or_digit(c)) { split(chars) } else { none }
}

// Reads text that's just one number.
pub fn number(text: Str) -> Size? {
  spec trimmed = unicode.trim(text).char_list()
  claim result == if trimmed.is_empty() { none } else { whole_number(trimmed) }

  chars = unicode.trim(text).char_list()
  if chars.is_empty() { none } else { whole_number(chars) }
}
