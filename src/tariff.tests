import ./fixtures { complaint, tariff_heading, two_bands }

fn named(text: Str) -> Month { month.parse(text) else panic("that's a month") }

test "a month costs the minimum, plus each unit at the rate of its band" {
  (units, paisa): (Size, Int) =
    each((0, 100_00), (20, 100_00), (21, 108_00), (50, 340_00), (51, 350_50), (60, 445_00))
  expect parse(two_bands).price(named("2083-07"), units) == paisa
}

test "a tariff lasts until the next, whatever the order or script of the rows" {
  schedule = parse(
    "\u{feff}Rate, From ,above,minimum,note\r\n९.२५,२०८३ पुस,१०,१५०,\r\n10.5,2083-07,50,100,\r\n"
      + ",,,,\r\n99,2084-01,0,999,new year\r\n 8 ,2083 Kartik,20,100.00,\r\n"
  )
  expect not schedule.covers(named("2083-06"))
  expect schedule.price(named(each("2083-07", "2083-08")), 60) == 445_00
  expect schedule.price(named(each("2083-09", "2083-12")), 60) == 612_50
  expect schedule.price(named(each("2084-01", "9999-12")), 1) == 1098_00
}

expect not parse(tariff_heading).covers(named("2083-07"))

test "a bad row is refused with its line, and so is the later of two that clash" {
  (row, message) = each(
    ("Jul-83,100,70,8", "from must be a month, such as 2083-06 or 2083 Asoj"),
    ("2083-07,,70,8", "minimum must be rupees, with up to 7 digits and 2 decimals"),
    ("2083-07,100,70.5,8", "above must be a whole number"),
    ("2083-07,100,70,-8", "rate must be rupees, with up to 7 digits and 2 decimals"),
    ("2083-07,100.01,70,8", "the tariff from 2083-07 has two different minimums"),
    ("2083 Kartik,100,२०,9", "the tariff from 2083-07 has two rows above 20"),
    ("2083-07,100,20,8", "the tariff from 2083-07 has two rows above 20"),
  )
  expect complaint(() => parse("{two_bands}{row}\n")) == "4: {message}"
}

expect complaint(() => parse("from,minimum,above\n")) == "1: there's no column called rate"
expect complaint(() => parse("{tariff_heading}2083-07,100\n")).starts_with("2: ")
