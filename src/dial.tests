// Judges a sighting of a four-digit meter that last showed `last`, and words the verdict.
fn verdict(last: Int, seen: Sighting, allowance: Int = 100, is_confirmed: Bool = false) -> Text {
  match judge(Meter { digits: 4, shows: last }, seen, allowance, is_confirmed) {
    :believed(moved) => if moved.is_rollover { "rollover {moved.units}" } else { "{moved.units}" }
    :doubted(doubt) => doubt.name
  }
}

fn replaced(
  old_final: Typed,
  new_start: Typed,
  new_now: Typed,
  digits: Digits? = none,
) -> Sighting {
  :replacement(Replacement { old_final, new_start, new_now, digits })
}

test "a higher reading is believed up to the maximum, and past it once it's confirmed" {
  expect verdict(4500, :reading(4500)) == "0"
  expect verdict(4500, :reading(4600)) == "100"
  expect verdict(4500, :reading(4601)) == "too_high"
  expect verdict(4500, :reading(4601), is_confirmed: true) == "101"
}

test "a lower reading is a rollover only up to the maximum, confirmed or not" {
  is_confirmed = each(false, true)
  expect verdict(9999, :reading(0), 100, is_confirmed) == "rollover 1"
  expect verdict(9950, :reading(50), 100, is_confirmed) == "rollover 100"
  expect verdict(9950, :reading(51), 100, is_confirmed) == "too_low"
  expect verdict(4500, :reading(4499), 100, is_confirmed) == "too_low"
}

test "a rollover of more than half the dial has to be confirmed" {
  expect verdict(6000, :reading(1000), 20_000) == "rollover 5000"
  expect verdict(6000, :reading(1001), 20_000) == "most_of_a_turn"
  expect verdict(6000, :reading(1001), 20_000, is_confirmed: true) == "rollover 5001"
}

test "a number that the dial can't show is never believed" {
  seen: Sighting = each(
    :reading(10_000),
    :reading(Int.max_value()),
    replaced(10_000, 0, 5),
    replaced(9999, 10_000, 5),
    replaced(9999, 990, 1000, 3),
  )
  expect verdict(9990, seen, is_confirmed: true) == "off_the_dial"
}

test "a replacement adds up both dials, which share one maximum" {
  expect verdict(4500, replaced(4560, 3, 43)) == "100"
  expect verdict(4500, replaced(4560, 3, 44)) == "too_high"
  expect verdict(4500, replaced(4560, 3, 44), is_confirmed: true) == "101"
  expect verdict(9990, replaced(10, 99_990, 5, 5)) == "rollover 35"
  expect verdict(9990, replaced(10, 0, 81), is_confirmed: true) == "too_low"
}
