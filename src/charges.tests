import ./book { estimated, read }
import ./fixtures { households_of, two_bands }

const vacant_unread = Figure { units: 0, is_read: false, is_vacant: true }

fn vacant_read(units: Size) -> Figure { Figure { units, is_read: true, is_vacant: true } }

// The charge for the last of these months, which begin in 2083-07.
fn charge_after(figures: [Figure], tariffs: Str = two_bands) -> Charge {
  households = households_of("1,1,A,4,100,2083-06,0")
  latest(History { household: households[0], figures }, tariff.parse(tariffs))
}

expect [0, 1, 2].map(at => share(62, 3, at)) == [20, 21, 21]
expect [0, 1, 2].map(at => share(1, 3, at)) == [0, 0, 1]

test "an estimated month is charged on its estimate" {
  expect charge_after([read(30), estimated(21)])
    == Charge { units: 21, basis: :estimated, earlier: 180_00, cost: 108_00, adjustment: 0 }
}

test "three months of 20 units cost 300, whatever was estimated" (first: Size, second: Size) {
  charge = charge_after([estimated(first), estimated(second), read(60)])
  expect charge.earlier + charge.cost + charge.adjustment == 300_00
  expect charge.units == 20 and charge.basis == :read(3)
}

test "an estimate that was too high is given back, once" {
  expect charge_after([read(60), estimated(60), read(10)])
    == Charge { units: 5, basis: :read(2), earlier: 890_00, cost: 100_00, adjustment: -345_00 }
  expect charge_after([read(60), estimated(60), read(10), read(0)])
    == Charge { units: 0, basis: :read(1), earlier: 645_00, cost: 100_00, adjustment: 0 }
}

test "each share is priced by its own month's tariff" {
  expect charge_after([estimated(0), estimated(0), read(62)], "{two_bands}2083-09,150,10,9.25")
    == Charge { units: 21, basis: :read(3), earlier: 200_00, cost: 251_75, adjustment: 8_00 }
}

expect shares(61, [vacant_unread, estimated(40), vacant_unread, read(61)]) == [0, 30, 0, 31]
expect shares(61, [estimated(40), estimated(40), vacant_read(61)]) == [30, 31, 0]

test "an empty month is charged the minimum" {
  expect charge_after([read(30), each(vacant_unread, vacant_read(0))])
    == Charge { units: 0, basis: :vacant, earlier: 180_00, cost: 100_00, adjustment: 0 }
}

test "a reading in an empty month catches up the others, once" {
  expect charge_after([estimated(0), vacant_read(60)])
    == Charge { units: 0, basis: :vacant, earlier: 100_00, cost: 100_00, adjustment: 345_00 }
  expect charge_after([estimated(0), vacant_read(60), read(21)])
    == Charge { units: 21, basis: :read(1), earlier: 545_00, cost: 108_00, adjustment: 0 }
}

test "if the dial moved and every month was empty, they share its units, once" {
  expect charge_after([vacant_unread, vacant_read(60)])
    == Charge { units: 30, basis: :vacant, earlier: 100_00, cost: 180_00, adjustment: 80_00 }
  expect charge_after([vacant_unread, vacant_read(60), vacant_read(21)])
    == Charge { units: 21, basis: :vacant, earlier: 360_00, cost: 108_00, adjustment: 0 }
}
