import ./fixtures { households_of }

pub fn village() -> List<Household> {
  households_of("""
    2,1,Sita,4,100,2083-11,9950
    1,1,Ram,4,100,2083-11,100
    1,2,Maya,4,100,2083-12,0
    """)
}

// Each household's use and total in the latest round.
fn figures(rounds: [Str]) -> Text {
  replayed = replay(village(), rounds.map(text => round.parse(text)))
  replayed.statements.map(row => "{row.household.name} {row.use.units}/{row.total}").join(", ")
}

// Sita's use and total after these months' lines.
fn sita_after(months: [Str]) -> Text {
  var rounds: List<Round> = [round.parse("month 2083-12\nward 2\n1 9950")]
  for at, lines in months {
    rounds.push(round.parse("month 2084-{at + 1}\nward 2\n{lines}"))
  }

  row = replay(village(), rounds).statements[0]
  "{row.use.units}/{row.total}"
}

// The book after these months' lines, for one four-digit meter that opened at 9950.
pub fn book_after(months: [Str], maximum: Int = 100) -> Book {
  households = households_of("1,1,Ram,4,{maximum},2082-12,9950")
  var rounds = List<Round>()
  for at, lines in months {
    rounds.push(round.parse("month 2083-{at + 1}\nward 1\n{lines}"))
  }

  replay(households, rounds)
}

pub fn read(units: Size) -> Figure { Figure { units, is_read: true, is_vacant: false } }
pub fn estimated(units: Size) -> Figure { Figure { units, is_read: false, is_vacant: false } }

const chait = "month 2083-12\nward 1\n1 130\nward 2\n1 9990"
const baisakh = "month 2084-01\nward 1\n2 7\n1 locked\nward 2\n1 25"

test "statements are in walking order, from the month after each opening reading" {
  expect figures([chait]) == "Sita 40/40, Ram 30/30"
  expect figures([chait, baisakh]) == "Sita 35/75, Ram 30/60, Maya 7/7"
  expect figures([baisakh, chait]) == figures([chait, baisakh])
  expect figures(["month 2083-11"]) == ""
}

test "each of a house's lines reaches its account" {
  expect figures([chait + "\n1 9990\n1 9980"]).starts_with("Sita 0/0")
  expect figures([chait + "\n1 9990\n1 9980 confirmed"]).starts_with("Sita 30/30")
}

test "a remark with \"new\" in it doesn't keep the next real reading from counting" {
  remark = each("1 locked, new tenant", "१ ताला, नयाँ घरमा सरे", "1 new max 150")
  expect figures(["month 2083-12\nward 2\n{remark}", baisakh]).starts_with("Sita 75/75")
}

test "a new meter isn't taken for a rollover because the old one was said to have stopped" {
  report = "month 2083-12\nward 2\n१ मिटर बन्द, बदलियो ९९५० ० १८"
  expect figures([report, baisakh]).starts_with("Sita 0/0")
}

const fitted = "1 replaced 9960 0 18"

test "only the latest replacement that was believed can be repeated" {
  expect sita_after([fitted, "1 replaced 20 0 5", "1 replaced 20 0 9"]) == "4/39"
  expect sita_after(["1 replaced 9960 0 500", "1 replaced 9960 0 50"]) == "60/60"
  expect sita_after(["1 replaced 20 0 5", "1 replaced 10 0 5", "1 replaced 20 0 9"]) == "24/109"
  expect sita_after(["1 replaced 20 0 5", "1 replaced 20 1 9"]) == "23/98"
}

test "a repeat doesn't settle a later report of a new meter" {
  expect sita_after([fitted, "1 replaced", "1 replaced 9960 0 30 confirmed"]) == "28/84"
}

test "a repeat ignores even a length that no dial has, and a new replacement doesn't" {
  digits = each(0, 10)
  expect sita_after([fitted, "1 replaced 9960 0 30 digits {digits}\n1 30"]) == "12/40"
  expect sita_after([fitted, "1 replaced 9960 0 500 digits {digits} confirmed"]) == "482/510"
  expect sita_after([fitted, "1 replaced 20 0 5 digits {digits}", "1 40"]) == "28/84"
}

test "a real second replacement with the same two numbers passes for a repeat" {
  expect sita_after(["1 replaced 1 0 0", "1 replaced 1 0 0"]) == "0/51"

  // The number seems to go down, so the month is estimated.
  expect sita_after(["1 replaced 1 0 1", "1 replaced 1 0 0 confirmed"]) == "52/104"
}

test "a garbled line isn't taken for a repeat, so it holds back later readings" {
  line = each("1 9960 0 30", "1 replaced 9960 0", "1 replaced 9960 0 72057594037927937")
  expect sita_after([fitted, line, "1 40"]) == "28/84"
}

test "any believed replacement settles a report that's garbled, or whose lines disagree" {
  unclear = each(
    "1 replaced 9960 0 20.5",
    "1 replaced 9960 0 20 digits 0",
    "1 replaced 9960 0 500\n1 replaced 9960 0 501",
  )
  expect book_after([unclear, "1 replaced 9970 1 31"]).statements[0].total == 50
}

type Units = Int where 0 <= it <= 150

// What's used on the meter that starts the month, and on a new one if it's replaced.
data TrueMonth { used: Units, used_on_new: Units?, is_confirmed: Bool }

type TrueMonths = List<TrueMonth> where it.size <= 8

test "however often a meter is replaced, a real reading totals what was really used" (
  months: TrueMonths,
) {
  var shows = 9950, used = 0, typed = List<Text>()
  for at, month in months {
    shows = (shows + month.used) % 10_000
    used += month.used
    var line = "1 {shows}"
    if month.used_on_new is some(units) {
      // Each new meter starts at another number, so none passes for the one before.
      line = "1 replaced {shows} {at} {at + units}"
      shows = at + units
      used += units
    }

    typed.push(if month.is_confirmed { "{line} confirmed" } else { line })
    row = book_after(typed.map(text => text[..])).statements[0]
    if row.use.basis is :real(_) { expect row.total == used }
  }
}

test "every month needs exactly one round" {
  (rounds, complaint): (List<Str>, Str) = each(
    ([baisakh], "there's no round for 2083-12."),
    ([chait, "month 2084-02"], "there's no round for 2084-01."),
    ([chait, "month 2094-01"], "there's no round for 2084-01."),
    ([chait, baisakh, chait], "there are two rounds for 2083-12"),
  )
  expect (figures(rounds) catch e { "{e}" }).starts_with(complaint)
}

test "a new maximum holds from its round on, and leaves earlier months alone" {
  over = "month 2083-12\nward 2\n1 0080"
  expect figures([over]).starts_with("Sita 0/0")
  expect figures([over + "\n१ सीमा १३०"]).starts_with("Sita 130/130")
  expect figures([over + "\n1 max 130", "month 2084-01\nward 2\n1 210"]).starts_with("Sita 130/260")
  expect figures([chait, baisakh + "\n1 max 35"]).starts_with("Sita 35/75")
}

test "a lower maximum limits a rollover, in its own round and in later ones" {
  lowered = "month 2083-12\nward 2\n1 max 60\n"
  expect figures([lowered + "1 0010"]).starts_with("Sita 60/60")
  expect figures([lowered + "1 0011 confirmed"]).starts_with("Sita 0/0")
  expect figures([lowered, "month 2084-01\nward 2\n1 0070"]).starts_with("Sita 120/120")
  expect figures([lowered, "month 2084-01\nward 2\n1 0071"]).starts_with("Sita 0/0")
}

test "a replacement has to fit the sum of each month's own maximum" {
  expect sita_after(["1 locked", "1 max 1000\n1 replaced 9950 0 1100"]) == "1100/1100"
  expect sita_after(["1 locked", "1 max 1000\n1 replaced 9950 0 1101"]) == "0/0"
}

test "nothing is estimated for an empty month, whatever else its round says" {
  other = each("", "1 locked", "1 5o", "1 5000", "1 9995\n1 9996", "1 replaced", "1 max 150")
  expect sita_after(["1 9990", "{other}\n1 empty"]) == "0/40"
  expect sita_after(["1 9990", "{other}\n1 empty", ""]) == "40/80"
}

test "an empty month counts in the sum of maximums, and in the average" {
  expect sita_after(["1 empty", "1 0150"]) == "200/200"
  expect sita_after(["1 empty", "1 0151"]) == "0/0"
  expect sita_after(["1 empty", "1 0010", "1 locked"]) == "30/90"
}

test "a reading in an empty month loses no units, and later ones start from it" {
  expect sita_after(["1 9990", "1 empty\n1 9995"]) == "5/45"
  expect sita_after(["1 9990", "1 empty\n1 9995", "1 9999"]) == "4/49"
  expect sita_after(["1 9990", "1 locked", "1 empty\n1 9995"]) == "-35/45"
}

test "the book has each open household's estimates and readings, from its first month on" {
  rounds = ["month 2084-02\nward 1\n1 140", "month 2083-11", chait, baisakh]
  kept = replay(village(), rounds.map(text => round.parse(text)))
  expect "{kept.month}" == "2084-02"
  expect kept.histories.map(history => history.household) == village()
  expect kept.histories[0].figures == [read(40), read(35), estimated(35)]
  expect kept.histories[1].figures == [read(30), estimated(30), read(10)]
  expect kept.histories[2].figures == [read(7), estimated(7)]
  expect replay(village(), [round.parse(chait)]).histories.size == 2
}
