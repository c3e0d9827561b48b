// Guesses what the reader meant to type. A guess is only a hint for the next visit.
import ./dial { Meter, Typed }

// In order of preference. An extra digit comes last, or it would also explain a wrong first digit
// that should have been a zero.
pub table Slip | description: Str {
  swapped      | "two digits swapped"
  dropped      | "a digit left out"
  wrong        | "one wrong digit"
  extra        | "an extra digit"
}

pub data Guess { slip: Slip, meant: Typed, units: Size }

// The numbers that this slip could have turned into `typed`, at the digit that's worth `place`.
fn undo(slip: Slip, typed: Int, place: Int) -> List<Int> {
  above = typed / (place * 10)
  digit = typed / place % 10
  below = typed % place
  every_digit = [0, 1, 2, 3, 4, 5, 6, 7, 8, 9]
  match slip {
    :swapped => [(above / 10 * 100 + digit * 10 + above % 10) * place + below]
    :extra => [above * place + below]
    :dropped => every_digit.map(lost => (typed / place * 10 + lost) * place + below)
    :wrong => every_digit.map(right => (above * 10 + right) * place + below)
  }
}

// Finds a credible reading that's one slip from `typed`. Of several with the same kind of slip, it
// takes the one whose use is closest to `usual`.
pub fn guess(last: Meter, typed: Typed, allowance: Int, usual: Int) -> Guess? {
  if typed >= dial.dial_size(last.digits) * 10 { return none }
  for slip in Slip.all {
    var guesses = List<Guess>()
    for position in 0..=last.digits {
      if slip is not :extra and position == last.digits { break }  // That's past the dial's end.
      for number in undo(slip, typed, 10.pow(position)) {
        meant = Typed(number)
        if dial.judge(last, :reading(meant), allowance, false) is :believed(moved) {
          guesses.push(Guess { slip, meant, units: moved.units })
        }
      }
    }

    if guesses.min_by(found => (found.units - usual).abs()) is some(best) { return best }
  }

  none
}
