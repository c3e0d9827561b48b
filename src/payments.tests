import ./fixtures { complaint, households_of, receipts_heading }

fn village() -> List<Household> {
  households_of("""
    1,1,Sita,4,100,2083-06,0
    1,2,Hari,4,100,2083-06,0
    2,1,Maya,4,100,2084-06,0
    """)
}

// What Sita has paid by the end of 2083-08.
fn paid_by_sita(rows: Str) -> Paid {
  latest = month.parse("2083-08") else panic("that's a month")
  houses = parse("{receipts_heading}{rows}", village()).by_house(latest)
  houses.get(Address { ward: 1, house: 1 }) else Paid {}
}

test "a house's payments are split at the latest month, and later ones don't count yet" {
  rows = """
    4,2083-09,1,1,8
    3,2083-08,1,1,4
    1,2080-01,1,1,1
    2,2083-07,1,1,2.05
    5,2083-08,1,2,16
    6,2083-08,2,1,32
    """
  expect paid_by_sita(rows) == Paid { earlier: 3_05, this_month: 4_00 }
}

test "a receipt counts once however it's typed, and another for the same amount counts too" {
  expect paid_by_sita("14,2083-08,1,1,50\n15,2083-08,1,1,50\n०१४,2083 Mangsir,१,१,५०.००")
    == Paid { this_month: 100_00 }
}

test "a bad row is refused with its line, even if it doesn't count yet" {
  (row, message) = each(
    ("A8,2099-01,1,1,100", "receipt must be a whole number"),
    ("8,2099-13,1,1,100", "month must be a month, such as 2083-06 or 2083 Asoj"),
    ("8,2099-01,,1,100", "ward must be a whole number"),
    ("8,2099-01,1,1,-100", "amount must be rupees, with up to 7 digits and 2 decimals"),
    ("8,2099-01,2,2,100", "ward 2 house 2 isn't in the register"),
  )
  expect complaint(() => parse("{receipts_heading}7,2083-07,1,1,100\n{row}\n", village()))
    == "3: {message}"
}

test "a receipt's rows have to agree in every value" {
  row = each("7,2083-08,1,1,100", "7,2083-07,2,1,100", "7,2083-07,1,2,100", "7,2083-07,1,1,100.01")
  expect complaint(() => parse("{receipts_heading}7,2083-07,1,1,100\n\n{row}\n", village()))
    == "4: receipt 7 disagrees with its earlier row"
}

expect complaint(() => parse("receipt,month,ward,house\n", village()))
  == "1: there's no column called amount"

expect paid_by_sita("") == Paid {}
