// The guess for a four-digit meter that may use 100 units, and usually uses 30.
fn meant(last: Int, typed: Typed) -> (Slip, Int)? {
  found = try guess(Meter { digits: 4, shows: last }, typed, 100, 30)
  (found.slip, found.meant)
}

expect meant(4520, 5451) == (:swapped, 4551)
expect meant(4520, 45_511) == (:extra, 4551)
expect meant(4520, 14_551) == (:extra, 4551)
expect meant(4520, 455) == (:dropped, 4550)
expect meant(4520, 7551) == (:wrong, 4551)
expect meant(9980, 1002) == (:wrong, 2)
expect meant(9980, 102) == (:swapped, 12)
expect meant(4520, each(8888, 12, 455_111, Int.max_value())) is none

test "a guess always fits the dial and the maximum" (last: Meter, typed: Typed, allowance: u16) {
  if guess(last, typed, allowance, 0) is some(found) {
    size = 10.pow(last.digits)
    expect found.meant < size and (found.meant - last.shows).floor_mod(size) <= allowance
  }
}
