import unicode
import ./register { Address }
import ./round { chars_where, said }

pub fn replaced(is_confirmed: Bool, digits: Digits? = none) -> Visit {
  change = Replacement { old_final: 4600, new_start: 0, new_now: 15, digits }
  :seen(:replacement(change), is_confirmed)
}

table Piece | typed: Str {
  number    | "46"
  decimal   | "4.6"
  remark    | "lower"
  locked    | "ताला"
  replaced  | "replaced"
  new       | "नयाँ"
  meter     | "meter"
  confirmed | "confirmed"
  digits    | "digits"
  max       | "max"
}

type Pieces = List<Piece> where it.size <= 6

fn house_line(pieces: [Piece]) -> Text { "12 {pieces.map(piece => piece.typed).join(" ")}" }

test "each kind of line is understood in both languages" {
  expect said(each("12 4521", "घर नं. १२: ४5२1", "12 4521 # new dog"))
    == :seen(:reading(4521), false)
  expect said(each("12 4521 confirmed", "१२ पक्का ४५२१")) == :seen(:reading(4521), true)
  expect said(each("12 locked", "१२ ढोका बन्द", "१२ ताला लागेको", "12 locked, back at 5")) == :locked
  expect said(each("12 replaced 4600 0 15", "१२ मिटर फेरियो ४६०० ० १५")) == replaced(false)
  expect said("12 replaced 4600 0 15 digits 6 confirmed") == replaced(true, 6)
  expect said("12 locked, back 2083-10-05") == :locked
  expect said("13 4521") == :missed
}

test "no number is guessed from a garbled line" {
  expect said(each("12", "12 45 21", "12 4,521", "12 45o1", "12 4521?", "12 452.1")) == :garbled
  expect said(
    each(
      "12 replaced",
      "12 new meter 15",
      "12 replaced 4600.5 15",
      "12 replcaed 4600 0 15",
      "12 4600 0 15",
      "12 locked, new meter",
      "12 locked, new one fitted",
      "१२ ताला, नयाँ १५",
    )
  ) == :garbled_replacement
  expect said("12 replaced 4600 0 15 digits 0")
    == :impossible_digits(Replacement { old_final: 4600, new_start: 0, new_now: 15 }, false)
}

test "a line is blank whatever marks it has, but not if it has a letter or a digit" {
  for mark in chars_where(c => unicode.category(c).label[0] is 'P' | 'S' | 'M' | 'Z') {
    expect of("{mark}") is :blank
    expect of("-{mark}{mark} * # 12 goats") is :blank
    for other in ["a", "क", "7", "७", "②"] { expect of("{other}{mark}") is not :blank }
  }
}

test "a locked line reports no new meter if it has no number and nothing about the meter" (
  pieces: Pieces,
) {
  remark = pieces.filter(piece => piece is not :number | :meter | :replaced)
  expect said(house_line([Piece.locked] + remark)) == :locked
}

test "saying that the meter has stopped never hides its replacement" (pieces: Pieces) {
  line = house_line(pieces.filter(piece => piece is not :locked))
  if account.reports_replacement(said(line)) {
    expect account.reports_replacement(
      said("{line} {each("मिटर बन्द", "meter closed", "mitar banda")}")
    )
  }
}

// A line with `mark` before its house's number, at its end, or in place of each of its spaces.
fn with_mark(line: Str, mark: Str) -> List<Text> {
  ["{mark}{line}", "{line}{mark}", line.replace(" ", mark)]
}

test "an exclamation mark, a bar and a double danda count as a danda does" (pieces: Pieces) {
  line = each(house_line(pieces), "12 empty", "ward 2", "month 2083 9")
  mark = each("!", "|", "॥")
  for typed in with_mark(line, "।") { expect of(typed.replace("।", mark)) == of(typed) }
}

test "a mark hides no report of a new meter, however that's worded" (pieces: Pieces) {
  line = house_line(pieces)
  if not account.reports_replacement(said(line)) { return }
  for typed in with_mark(line, each("?", "…", "* *", "_", "ः", "✔\u{fe0f}")) {
    expect said(typed) == :garbled_replacement
  }
}

test "no punctuation or symbol hides a report of a new meter, unless it starts a note" {
  line = each("12 replaced", "१२ ताला, नयाँ मिटर")
  for mark in chars_where(c => unicode.is_punctuation_or_symbol(c) and c != '#') {
    for typed in with_mark(line, "{mark}") {
      expect of(typed) == :visit(12, :garbled_replacement, false)
    }
  }
}

test "a mark never lets a line give a number, or mark its house empty" (pieces: Pieces) {
  line = each(house_line(pieces), "12 4521 confirmed", "12 empty")
  for typed in with_mark(line, each("?", "…", "*")) {
    expect of(typed) is :unknown | :visit(12, :garbled | :garbled_replacement | :locked, false)
  }
}

test "a report with marks in it still ends a ward whose heading it may hide" {
  line = each("12 replaced? ward 2", "12 replaced? *ward* 2", "12 replaced? w?rd 2", "*12 new ward")
  expect of(line) == :visit(12, :garbled_replacement, true)
}

expect said("12 locked, *new* one fitted") == :garbled_replacement
expect said("12 locked, *new* tenant") == :locked
expect said(each("12 *new* max 150", "12 452.1 5?")) == :garbled

test "ward 1 ends at a heading, whatever house's line it's joined to" (pieces: Pieces) {
  // The words that follow "locked" may be a remark about a ward.
  ending: Str = if pieces.has(:locked) { " locked" } else { "" }
  line = house_line(pieces) + ending
  joined = "{line} {each("ward 2", "२ नं. वडा", "wrad 2", "वडा २ तल्लो गाउँ")}"
  typed = round.parse("month 2083-09\nward 1\n{joined}\n1 10")
  expect not typed.entries.has(Address { ward: 1, house: 1 })

  // Leaving the whole line out would let the new meter be compared with the old one.
  if account.reports_replacement(said(line)) { expect account.reports_replacement(said(joined)) }
}

test "a house's remark isn't taken for a heading" {
  remark = each("hard to read", "was away", "bad dial", "wire cut", "बाटो छैन", "locked, in ward 5")
  expect said("11 {remark}\n12 4521") == :seen(:reading(4521), false)
}

test "the everyday words बा and वटा don't end a ward" {
  (line, outcome): (Str, Visit) = each(
    ("१२ बा घरमा छैनन्", :garbled),
    ("१२ ताला, २ वटा कुकुर", :locked),
    ("१२ ताला, बा २ दिनमा आउने", :locked),
  )
  expect said(line) == outcome
  expect round.parse("month 2083-09\nward 1\n{line}\n5 3060").strays.is_empty()
}

test "wherever they come, बा and वटा are plain words, and their neighbors may mean ward" (
  before: Pieces,
  after: Pieces,
) {
  (word, like) =
    each(("बा", "dog"), ("वटा", "dog"), ("वा", "wrad"), ("बटा", "wrad"), ("बडा", "wrad"))
  start = house_line(before)
  end = after.map(piece => piece.typed).join(" ")
  expect of("{start} {word} {end}") == of("{start} {like} {end}")
}

test "on any other line, \"empty\" is a word like any other" (before: Pieces, after: Pieces) {
  if (before + after).all(piece => piece is :meter) { return }
  start = each("{house_line(before)}", "ward {house_line(before)}", "")
  end = after.map(piece => piece.typed).join(" ")
  expect of("{start} {each("empty", "खाली")} {end}") == of("{start} dog {end}")
}

expect said("12 locked, house empty") == :locked

expect said(each("12 1020 empty", "12 empty confirmed", "12 not empty", "12 empty खाली"))
  == :garbled

const deniable: [Str] = ["confirmed", "pakka", "पक्का", "empty", "खाली"]

test "beside \"confirmed\" or \"empty\", \"no\" counts as \"not\" anywhere after the house's number" (
  pieces: Pieces,
  keyword_at: Size,
  no_at: Size,
) {
  start = each("12", "12 4521", "12 replaced 4600 0 15")
  var typed = "{start} {pieces.map(piece => piece.typed).join(" ")}".words().map(word => Text(word))
  typed.insert(1 + keyword_at % typed.size, each(deniable))
  typed.insert(1 + no_at % typed.size, "not")
  line = typed.join(" ")
  denied = of(line.replace("not", each("no", "(NO.)")))
  expect denied == of(line)
  expect denied is not :visit(_, :seen(_, _), _) | :vacancy(_)
}

test "anywhere else, \"no\" adds nothing to a line" (pieces: Pieces) {
  line = "{house_line(pieces)} {each(deniable)}"
  expect of("house no. {line} # no dog") == of(line)
  plain = house_line(pieces.filter(piece => piece is not :confirmed))
  expect of("{plain} no. 4521") == of("{plain} 4521")
}

test "a \"no\" that may be part of a heading still ends the ward" {
  line =
    each("12 empty, locked ward no. 2", "12 empty, locked 2 no. ward", "2 no. ward closed, empty")
  expect said("{line}\n12 4521") is :locked | :missed
}
