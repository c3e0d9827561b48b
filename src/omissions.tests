import ./book { village }

test "lines that reach no account are listed" {
  typed = round.parse("month 2083-12\nward 1\n9 5\n1 130\n2 5\n9 6\ntea")
  expect left_out(village(), typed).map(stray => (stray.line.number, stray.problem))
    == [(3, :unknown_house), (5, :not_open_yet), (6, :unknown_house), (7, :not_understood)]
}

test "a maximum that can't be used is listed" {
  typed = round.parse("month 2083-12\nward 1\n9 max 5\n1 max 50\n1 max 50\n1 max 60")
  expect left_out(village(), typed).map(stray => (stray.line.number, stray.problem))
    == [(3, :unknown_house), (6, :second_maximum)]
}

test "a maximum that's repeated for an unknown house is listed each time" {
  typed = round.parse("month 2083-12\nward 1\n9 max 5\n9 max 5")
  expect left_out(village(), typed).map(stray => (stray.line.number, stray.problem))
    == [(3, :unknown_house), (4, :unknown_house)]
}

test "a mark of an empty house that reaches no account is listed" {
  typed = round.parse("month 2083-12\n1 empty\nward 1\n9 empty\n1 empty\n2 empty\n9 empty")
  expect left_out(village(), typed).map(stray => (stray.line.number, stray.problem))
    == [(2, :no_ward), (4, :unknown_house), (6, :not_open_yet), (7, :unknown_house)]
}
