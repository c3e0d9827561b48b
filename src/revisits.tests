import ./book { book_after }
import ./fixtures { households_of }
import ./report
import ./round

fn list_after(months: [Str], maximum: Int = 100) -> Text { list(book_after(months, maximum)) }

expect list_after(["1 0020"]) == "No meter needs another visit for 2083-01.\n"

test "each reason is explained" {
  (lines, expected) = each(
    ("1 99 60", "The line can't be made out.\n    Line 3: 1 99 60\n"),
    ("1 9960\n1\t9970", "to the right one.\n    Line 3: 1 9960\n    Line 4: 1 9970\n"),
    ("1 99600", "more digits than the dial"),
    ("1 9940", "a rollover would be over the maximum"),
    ("1 replaced", "A new meter was reported"),
  )
  expect list_after([lines]).contains(expected)
  expect list_after(["1 9940"], maximum: 10_000).contains("more than half the dial")
}

test "an empty house keeps any reason but a locked door or no reading" {
  other = each("1 99 60", "1 9960\n1 9970", "1 99600", "1 9940", "1 9599", "1 replaced")
  expect list_after(["1 empty\n{other}"]).replace("    Line 3: 1 empty\n", "")
    == list_after(["\n{other}"])
}

test "an empty house's lines are quoted in line order" {
  expect list_after(["1 empty\n1 locked\n1 max 50\n1 empty"]).lines()[4..8].map(line => line.trim())
    == ["The house was empty.", "Line 3: 1 empty", "Line 4: 1 locked", "Line 6: 1 empty"]
}

test "the expected range grows each month, and is left out when it would mislead" {
  way_out = "If it wasn't replaced, correct the earlier round that says it was."
  expect list_after(["", ""]).ends_with("Last read 2 months ago, at 9950. Expect 9950 to 0150.\n")
  expect list_after(["", ""], maximum: 5000).ends_with("Last read 2 months ago, at 9950.\n")
  expect list_after(["1 replaced", "1 20"])
    .ends_with("old meter was last read 2 months ago, at 9950.\n    {way_out}\n")
}

test "the list follows the register when the path comes back to a ward" {
  rows = ["2,9", "1,5", "1,3", "2,1"].map(address => "{address},Ram,4,100,2082-12,0\n").join("")
  typed = round.parse("month 2083-1\nward 2\n1 locked\n9 locked\nward 1\n3 locked\n5 locked")
  listed = list(book.replay(households_of(rows), [typed]))
  expect listed.lines().filter(line => line.contains("Ward") or line.contains("House")).join("|")
    == "Ward 2|  House 9, Ram|Ward 1|  House 5, Ram|  House 3, Ram|Ward 2|  House 1, Ram"
}

test "a lower number gets the hints that fit it" {
  expect list_after(["1 9599"])
    .ends_with("0050.\n    It may be 9959, typed with two digits swapped.\n")
  expect list_after(["1 77"]).contains("If it's a new meter")
  expect list_after(["1 9940"]).contains("the last reading may have been too high")
  expect list_after(["1 5555"]).ends_with("Expect 9950 to 0050.\n")
}

test "each hint goes by the sum of each month's own maximum" {
  (last, typed, hint) = each(
    (9950, 5300, "It may be 0300"),
    (5000, 350, "If it's a new meter"),
    (9950, 9600, "the last reading may have been too high"),
  )
  opening = "1 replaced 9950 {last} {last}"
  expect list_after([opening, "1 max 300", "1 max 50\n1 {typed}"]).contains(hint)
  expect not list_after([opening, "1 max 49", "1 max 300\n1 {typed}"]).contains(hint)
}

test "a true reading that follows a slip across zero is traced to that slip" {
  listed = list_after(["1 20", "1 9990"])
  expect listed.contains("9970 units") and listed.contains("last reading may have been too high")
}

test "an older replacement that's typed again is traced to the earlier round" {
  listed = list_after(["1 replaced 9960 0 5", "1 replaced 10 0 18", "1 replaced 9960 0 50"])
  expect listed.contains("9992 units") and listed.contains("type just the new meter's reading")
}

type Position = Int where 0 <= it < 10_000
type Step = Int where 0 <= it <= 100

test "advice to confirm a number says how many units that would bill" (
  shows: Position,
  new_now: Position?,
) {
  maximum = each(100, 10_000)
  line: Text = if new_now is some(now) { "1 replaced {shows} 0 {now}" } else { "1 {shows}" }
  listed = list_after([line], maximum)
  if listed.contains("add \"confirmed\"") {
    billed = book_after(["{line} confirmed"], maximum).statements[0].use.units
    expect listed.contains(" {billed} units")
  }
}

test "a doubted use is given in plain digits, and is plural unless it's one" (drawn: Position) {
  used = each(1, 2, 1000, max(drawn, 1))
  noun = if used == 1 { "unit" } else { "units" }
  expect list_after(["1 replaced 9950 0 {used}"], maximum: 0).contains("be {used} {noun}, over")
}

test "a believed slip is suspected until the dial passes it, on either side of zero" (
  first: Step,
  second: Step,
) {
  if first == second { return }
  slip = (9950 + max(first, second)) % 10_000
  truth = (9950 + min(first, second)) % 10_000
  expect list_after(["1 {slip}", "1 {truth}"]).contains("last reading may have been too high")
}

type LaterLine =
  | reading(Step, is_confirmed: Bool)
  | repeat(Size, digits: Step?, is_confirmed: Bool)
  | locked
  | garbled
  | garbled_replacement
  | doubted_replacement

type LaterLines = List<LaterLine> where it.size <= 3
type LaterMonths = List<LaterLines> where it.size <= 6

fn LaterLine.typed(self, is_plain: Bool) -> Text {
  line: Text = match self {
    :reading(shows, _) => "1 {shows}"
    :repeat(shows, _, _) if is_plain => "1 {shows}"
    :repeat(shows, none, _) => "1 replaced 9960 0 {shows}"
    :repeat(shows, some(digits), _) => "1 replaced 9960 0 {shows} digits {digits}"
    :locked => "1 locked"
    :garbled => "1 5o"
    :garbled_replacement => "1 replaced"
    :doubted_replacement => "1 replaced 9960 1 0"
  }

  if self is :reading(_, true) | :repeat(_, _, true) { "{line} confirmed" } else { line }
}

// All that's printed after a believed replacement and these months, apart from the quoted lines.
fn printed_after(months: [LaterLines], is_plain: Bool) -> Text {
  var typed: List<Text> = ["1 replaced 9960 0 18"]
  for lines in months {
    typed.push(lines.map(line => line.typed(is_plain)).join("\n"))
  }

  replayed = book_after(typed.map(text => text[..]))
  printed = report.use_table(replayed) + list(replayed)
  printed.lines().filter(line => not line.starts_with("    Line ")).join("\n")
}

test "a repeat gets a plain reading's figures and advice, whatever lines are around it" (
  months: LaterMonths,
) {
  for count in 0..=months.size {
    expect printed_after(months[..count], false) == printed_after(months[..count], true)
  }
}

test "a doubted replacement outlasts any other lines, until it's typed again" (
  months: LaterMonths,
) {
  doubted = each("9960 0 500", "9960 0 10000 confirmed", "9960 0 500 digits 5")
  between = months.map(lines => lines.map(line => line.typed(is_plain: true)).join("\n"))
  typed: List<Text> = ["1 replaced", "1 replaced {doubted}", "1 replaced 9960 0 900"] + between
  earlier = typed.map(text => text[..])
  for other in ["1 replaced 9961 0 5", "1 replaced 9960 1 5 confirmed"] {
    expect list_after(earlier + [other])
      .contains("A different replacement was doubted in 2083-02. Correct that round.")
  }

  settled = earlier + ["1 replaced 9960 0 50", "1 replaced 70 0 5"]
  expect book_after(settled).statements[0].total == 85
}

test "a repeat is still a plain reading while a later replacement is doubted" {
  earlier: List<Str> = ["1 replaced 9960 0 18", "1 replaced 30 0 500"]
  expect list_after(earlier + ["1 replaced 9960 0 40"]).replace("replaced 9960 0 ", "")
    == list_after(earlier + ["1 40"])
}

expect not list_after(["1 locked \u{1b}[2J"]).contains("\u{1b}")
