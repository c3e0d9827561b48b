import ./precedence

// What these lines, in ward 1, say about house 12.
pub fn said(lines: Str) -> Visit {
  round = parse("month 2083-09\nward 1\n{lines}")
  entries = round.entries.get(Address { ward: 1, house: 12 }) else return precedence.combine([])
  precedence.combine(entries.map(entry => entry.visit))
}

pub fn chars_where(is_wanted: fn(Char) -> Bool) -> List<Char> {
  var found = List<Char>()
  for code in 0..=0x1ffff {
    if Char.of(u32(code)) is some(c) and is_wanted(c) { found.push(c) }
  }

  found
}

// The numbers of those lines, in ward 1, that mark house 12 empty.
fn vacancies(lines: Str) -> List<Size> {
  round = parse("month 2083-09\nward 1\n{lines}")
  found = round.vacancies.get(Address { ward: 1, house: 12 }) else return []
  found.map(line => line.number)
}

test "a house belongs to the ward whose heading it's under" {
  round = parse("# Sita's phone\r\n२०८३ पुस\r\nवडा २ तल्लो गाउँ\r\n1 10\r\n\r\n३ नं. वडा\r\n1 20\r\n")
  expect "{round.month}" == "2083-09"
  expect round.entries.keys() == [Address { ward: 2, house: 1 }, Address { ward: 3, house: 1 }]
  expect round.strays.is_empty()
}

test "a heading isn't lost in the line above, however that ends" {
  ending = each("\n", "\r\n", "\r", "\u{b}", "\u{2028}", "\u{2029}")
  round = parse("month 2083-09\nward 1\n1 locked{each("", " # dog")}{ending}ward 2\n1 10")
  expect round.entries.map((address, entries) => (address.ward, entries[0].line.number))
    == [(1, 3), (2, 5)]
}

test "a heading may spell ward with an O" {
  round = parse("month 2083-09\nward 1\n{each("२ नं. ओडा", "ओडा नं. २", "2 oda")}\n1 10")
  expect round.entries.keys() == [Address { ward: 2, house: 1 }]
}

test "a note ends at any white space that isn't a space or a tab" {
  c = each(chars_where(other => other.is_space()))
  stays_on_line = c == '\t' or unicode.category(c).label == "Zs"
  expect (said("11 locked # dog{c}12 4521") == :missed) == stays_on_line
}

test "a ward's name may contain a keyword" {
  round = parse("month 2083-09\nवडा ४ नयाँ बस्ती\n1 10")
  expect round.entries.keys() == [Address { ward: 4, house: 1 }]
}

test "lines under a mistyped heading don't go to the ward before it" {
  heading = each(
    "wrad 2",
    "ward",
    "ward 2 3",
    "2 ward lower",
    "ward two",
    "2 wrad",
    "2 wad",
    "2 waard",
    "2 wart",
    "2 lower ward",
    "7 110 ward 2",
    "२ नं. बडा",
    "२ नं. वाडा",
    "२ नं. वडामा",
    "२ नं. तल्लो वडा",
    "२ नं. बडा नयाँ बस्ती",
  )
  round = parse("month 2083-09\n5 5\nward 1\n{heading}\n1 10\nward 3\n1 20")
  expect round.entries.keys() == [Address { ward: 3, house: 1 }]
  expect round.strays.map(stray => (stray.line.number, stray.problem))
    == [(2, :no_ward), (4, :not_understood), (5, :no_ward)]
}

test "a line with only words such as \"house\" is named, and doesn't end its ward" {
  line = each("house #7 4521", "घर नं. #७ ४५२१", "no meter")
  round = parse("month 2083-09\nward 1\n{line}\n--- # a rule\n1 10")
  expect round.entries.keys() == [Address { ward: 1, house: 1 }]
  expect round.strays.map(stray => (stray.line.number, stray.problem)) == [(3, :not_understood)]
}

expect parse("meter\nmonth 2083-09").strays.size == 1

test "a line that marks a house empty doesn't compete with its others, or end the ward" {
  vacancy =
    each("12 empty", "१२ खाली", "१२ घर खाली # कतार", "House no. 12: EMPTY", "12 meter empty")
  other = each("", "12 4521", "12 locked", "12 45o1", "12 replaced 4600 0 15", "12 max 150")
  lines = "{vacancy}\n{other}\n{vacancy}"
  expect vacancies(lines) == [3, 5]
  expect said(lines) == said(other)
}

expect parse(each("", "ward 1\n1 10", "2083-09", "month 2083-13")) fails Invalid { line: 1, .. }
expect parse("month 2083-09\n2083 Poush\n2083 Magh") fails Invalid { line: 3, .. }
