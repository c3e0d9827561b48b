import ./fixtures { complaint, register_heading }

test "rows keep their order, whatever the script, the order of columns or the spacing" {
  households = parse(
    "\u{feff}Name, House,Ward,phone,digits,max,opened,reading\r\n"
      + "\"Rai, Sita\", १२ ,२,98,४,१००,२०८३ असोज,०४५०\r\n,,,,,,,\r\n\r\nRam,12,1,,5,60,2083-07,0\r\n"
  )
  expect households.map(found => "{found.address}") == ["ward 2 house 12", "ward 1 house 12"]
  expect households[0].name == "Rai, Sita"
  expect households[0].maximum == 100
  expect households[0].meter == Meter { digits: 4, shows: 450 }
  expect "{households[0].opened}" == "2083-06"
}

test "a bad row is refused, with its line" {
  (row, message) = each(
    ("1,x,Ram,4,100,2083-06,0", "house must be a whole number"),
    ("1,2,Ram,0,100,2083-06,0", "digits must be from 1 to 9"),
    ("1,2,Ram,10,100,2083-06,0", "digits must be from 1 to 9"),
    ("1,2,Ram,4,-100,2083-06,0", "max must be a whole number"),
    ("1,2,Ram,4,1000000000,2083-06,0", "max is too large for any dial"),
    ("1,2,Ram,4,100,Jun-83,0", "opened must be a month, such as 2083-06 or 2083 Asoj"),
    ("1,2,Ram,4,100,2083-06,", "reading must be a whole number"),
    ("1,2,Ram,4,100,2083-06,10000", "reading has more than 4 digits"),
    ("१,०१,Ram,4,100,2083-06,0", "ward 1 house 1 is listed twice"),
  )
  expect complaint(() => parse("{register_heading}1,1,Sita,4,100,2083-06,9999\n{row}\n"))
    == "3: {message}"
}

expect complaint(() => parse("")) == "1: there's no column called ward"

expect complaint(() => parse("ward,house,name,digits,opened,reading\n"))
  == "1: there's no column called max"

expect complaint(() => parse("{register_heading}1,2,Ram\n")).starts_with("2: ")
