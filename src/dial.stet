// Decides whether the numbers that a reader typed can be believed, and what use they show.

pub type Digits = Int where 1 <= it <= 9

// How many positions a dial has. After the last of them, it shows zero again.
pub table dial_size(digits: Digits) -> Int {
  1 => 10
  2 => 100
  3 => 1_000
  4 => 10_000
  5 => 100_000
  6 => 1_000_000
  7 => 10_000_000
  8 => 100_000_000
  9 => 1_000_000_000
}

// The claims below call dial_size, so a slip in its table would change what they mean.
pub proof fn dial_has_every_number(digits: Digits) { claim dial_size(digits) == 10.power(digits) }

// A number as it was typed, which may be too long for any dial.
pub type Typed = Int where it >= 0

pub data Meter { digits: Digits, shows: Int } where 0 <= shows < dial_size(digits)

// A number as the dial shows it, with its leading zeros.
pub fn Meter.face(self, number: Int) -> Text { number.zero_pad(@digits) }

// The old meter's last reading, and the new one's when it was fitted and on the day of the round.
// Without `digits`, the new dial is as long as the old one.
pub data Replacement { old_final: Typed, new_start: Typed, new_now: Typed, digits: Digits? = none }

pub type Sighting = reading(Typed) | replacement(Replacement)

pub type Doubt = off_the_dial | too_high | too_low | most_of_a_turn

// What a believed sighting shows: the use since the last one, and the meter that's now on the wall.
pub data Movement { units: Size, is_rollover: Bool, meter: Meter }

pub type Verdict = believed(Movement) | doubted(Doubt)

spec fn units_between(from: Int, to: Int, digits: Digits) -> Int {
  (to - from).floor_mod(dial_size(digits))
}

// The use that the dials show since `last`.
pub spec fn dials_show(last: Meter, seen: Sighting) -> Int {
  match seen {
    :reading(now) => units_between(last.shows, now, last.digits)
    :replacement(change) => units_between(last.shows, change.old_final, last.digits)
      + units_between(change.new_start, change.new_now, change.digits else last.digits)
  }
}

// Whether some dial shows less than it did before.
pub spec fn goes_lower(last: Meter, seen: Sighting) -> Bool {
  match seen {
    :reading(now) => now < last.shows
    :replacement(change) => change.old_final < last.shows or change.new_now < change.new_start
  }
}

// Whether `meter` is the one that was seen, showing the number that was typed.
pub spec fn is_as_seen(meter: Meter, last: Meter, seen: Sighting) -> Bool {
  match seen {
    :reading(now) => meter.shows == now and meter.digits == last.digits
    :replacement(change) =>
      meter.shows == change.new_now and meter.digits == (change.digits else last.digits)
  }
}

spec fn is_on_the_dials(last: Meter, seen: Sighting) -> Bool {
  match seen {
    :reading(now) => now < dial_size(last.digits)
    :replacement(change) => change.old_final < dial_size(last.digits)
      and max(change.new_start, change.new_now) < dial_size(change.digits else last.digits)
  }
}

// Whether some dial went past zero and more than halfway around.
spec fn wraps_far(last: Meter, seen: Sighting) -> Bool {
  match seen {
    :reading(now) => 0 < last.shows - now < dial_size(last.digits) / 2
    :replacement(change) => 0 < last.shows - change.old_final < dial_size(last.digits) / 2
      or 0 < change.new_start - change.new_now < dial_size(change.digits else last.digits) / 2
  }
}

// Whether a sighting should be believed, if the household may have used up to `allowance`.
pub spec fn is_credible(last: Meter, seen: Sighting, allowance: Int, is_confirmed: Bool) -> Bool {
  fits = dials_show(last, seen) <= allowance
  is_on_the_dials(last, seen)
    and if is_confirmed {
      fits or not goes_lower(last, seen)
    } else {
      fits and not wraps_far(last, seen)
    }
}

// One dial's travel between two readings.
data Travel { units: Size, is_rollover: Bool, is_most_of_a_turn: Bool, meter: Meter }

// Returns none if either number is too long for the dial.
fn travel(digits: Digits, from: Typed, to: Typed) -> Travel? {
  size = dial_size(digits)
  if from >= size or to >= size { return none }
  is_rollover = to < from
  units = if is_rollover { size - from + to } else { to - from }
  Travel {
    units,
    is_rollover,
    is_most_of_a_turn: is_rollover and units > size / 2,
    meter: Meter { digits, shows: to },
  }
}

fn total_travel(last: Meter, seen: Sighting) -> Travel? {
  match seen {
    :reading(now) => travel(last.digits, last.shows, now)
    :replacement(change) => {
      removed = try travel(last.digits, last.shows, change.old_final)
      fitted = try travel(change.digits else last.digits, change.new_start, change.new_now)
      Travel {
        units: removed.units + fitted.units,
        is_rollover: removed.is_rollover or fitted.is_rollover,
        is_most_of_a_turn: removed.is_most_of_a_turn or fitted.is_most_of_a_turn,
        meter: fitted.meter,
      }
    }
  }
}

// `allowance` is the most that the household declared it could use since `last`. `is_confirmed`
// says that the reader has looked twice.
pub fn judge(last: Meter, seen: Sighting, allowance: Int, is_confirmed: Bool) -> Verdict {
  claim (result is :believed(_)) == is_credible(last, seen, allowance, is_confirmed)
  claim if result is :believed(moved) {
    moved.units == dials_show(last, seen)
      and moved.is_rollover == goes_lower(last, seen)
      and is_as_seen(moved.meter, last, seen)
  }

  // The reader is only told to confirm a number if it would then be believed.
  claim if result is :doubted(:too_high | :most_of_a_turn) {
    is_credible(last, seen, allowance, true)
  }

  // Nothing that a reader types gets a rollover past the maximum.
  claim if result is :believed(moved) and goes_lower(last, seen) { moved.units <= allowance }

  // One slip can't cost more than the maximum.
  claim if result is :believed(moved) and not is_confirmed { moved.units <= allowance }

  // However long a house was locked, a slightly low number isn't billed as a turn of the dial.
  claim if seen is :reading(now) and now < last.shows and not is_confirmed {
    if result is :believed(moved) { moved.units <= last.shows - now }
  }

  moved = total_travel(last, seen) else return :doubted(:off_the_dial)
  if moved.units > allowance {
    if moved.is_rollover { return :doubted(:too_low) }
    if not is_confirmed { return :doubted(:too_high) }
  }

  if moved.is_most_of_a_turn and not is_confirmed { return :doubted(:most_of_a_turn) }
  :believed(Movement { units: moved.units, is_rollover: moved.is_rollover, meter: moved.meter })
}
