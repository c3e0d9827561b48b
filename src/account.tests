fn reading(shows: dial.Typed) -> Visit { :seen(:reading(shows), false) }

fn replaced(old_final: dial.Typed, new_start: dial.Typed, new_now: dial.Typed) -> Visit {
  :seen(:replacement(dial.Replacement { old_final, new_start, new_now }), false)
}

// Each month's use on a four-digit meter with a maximum of 100. An estimate is marked with ~.
fn months(opening: Int, visits: [Visit]) -> Text {
  var account = Account(Meter { digits: 4, shows: opening }, 100), figures = List<Text>()
  for count, visit in visits {
    use = account.close_month(Month { count }, visit, is_vacant: false)
    figures.push(if use.basis is :real(_) { "{use.units}" } else { "~{use.units}" })
  }

  figures.join(" ")
}

test "a real reading makes up for estimates that were too low or too high" {
  expect months(1000, [reading(1040), :locked, :missed, reading(1200)]) == "40 ~40 ~40 80"
  expect months(1000, [reading(1040), :locked, :locked, reading(1045)]) == "40 ~40 ~40 -75"
}

test "an estimate is the average between the last two real readings, up to the maximum" {
  expect months(1000, [:locked, reading(1051), :garbled]) == "~0 51 ~25"
  expect months(1000, [:seen(:reading(1500), true), :conflicting]) == "500 ~100"
}

test "a rollover may use the maximum of each month that it covers" {
  expect months(9900, [:locked, reading(100)]) == "~0 200"
  expect months(9900, [:locked, reading(101)]) == "~0 ~0"
}

test "a slip doesn't become the next month's starting point" {
  expect months(4500, [reading(4530), reading(5460), reading(4590)]) == "30 ~30 30"
}

test "a slip that was believed is made up once the dial passes it" {
  expect months(4500, [reading(4590), reading(4550), reading(4600)]) == "90 ~90 -80"
}

test "a new meter's reading isn't taken for the old meter's rollover" {
  report = each(replaced(9960, 0, 1000), Visit.garbled_replacement)
  visits = [report, reading(30), replaced(9960, 0, 50), reading(70)]
  expect months(9950, visits) == "~0 ~0 60 20"
}

test "a slip in a replacement's old end isn't cured by the true one in a later month" {
  visits = [replaced(9690, 0, 10), reading(30), replaced(9960, 0, 50), reading(70)]
  expect months(9950, visits) == "~0 ~0 ~0 ~0"
}
