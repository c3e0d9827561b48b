test "rupees are read to the paisa, in either script" {
  (text, paisa) = each(
    ("0", 0),
    ("8", 800),
    ("10.5", 1050),
    ("10.50", 1050),
    ("10.05", 1005),
    ("९.२५", 925),
    ("१0.५", 1050),
    ("0000007", 700),
    ("९९९९९९९.९९", 999_999_999),
  )
  expect parse(text) == paisa
}

expect parse(each("", ".", "5.", ".5", "5.123", "5.000", "1.2.3", "10000000", "00000001")) is none
expect parse(each("-5", "+5", "5.-1", "1,000", "1e3", "Rs 5", "5 .5", "5. 5", "5.\u{a0}5")) is none

test "every amount reads back" (paisa: Amount) {
  expect parse("{paisa / 100}.{(paisa % 100).zero_pad(2)}") == paisa
}

test "no text stops the program" (text: Text) { _ = parse(text) }

expect "{in_rupees(-50)} {in_rupees(0)}" == "-0.50 0.00"
expect "{in_rupees(Int.max_value())}" == "92233720368547758.07"
expect in_rupees(i128(Int.max_value()) + 1) fails TooLarge {}
