import ./fixtures { households_of, receipts_heading, tariff_heading }
import ./round

// Bills for 2083-09. Sita has used 30 units by then, Hari 10, and Maya has only just opened.
fn village_bills(tariffs: Str, receipts: Str = "") -> List<Bill> {
  households = households_of("""
    1,1,Sita,4,100,2083-08,0
    1,2,Hari,4,100,2083-07,0
    1,3,Maya,4,100,2083-09,0
    """)
  rounds = ["month 2083-07", "month 2083-08", "month 2083-09\nward 1\n1 30\n2 10"]
  draw_up(
    book.replay(households, rounds.map(text => round.parse(text))),
    tariff.parse(tariff_heading + tariffs),
    payments.parse(receipts_heading + receipts, households),
  )
}

test "the totals keep debts and credits apart, and leave out a house with no bill" {
  receipts = "1,2083-09,1,1,30\n2,2083-01,1,2,200.50\n3,2083-09,1,3,999"
  rows = village_bills("2083-08,100,20,8", receipts)
  expect rows.map(row => "{row.previous} {row.due}") == ["0.00 150.00", "-100.50 -0.50"]
  expect totals(rows) == Totals { owed: 150, in_credit: 0.50, paid: 30 }
}

test "the earliest month to be billed without a tariff is named, whoever it's for" {
  tariffs = each("", "2083-09,100,20,8", "2083-10,100,20,8")
  expect ("{village_bills(tariffs).size}" catch e { "{e}" }) == "no tariff for 2083-08"
}
