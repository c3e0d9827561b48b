// The use, the visits and the bills of houses that are marked empty.
import server/scenarios { CommandResult }
import /src/fixtures { receipts_heading, two_bands }
import /src/main { with_machine }
import ./helpers { bills_heading, run_bills, run_village }

const three_houses: [Str] = [
  "1,7,सीता राई,4,100,2083-06,1000",
  "1,2,Pemba,4,100,2083-06,2000",
  "1,5,Hari,4,100,2083-06,3000",
]

const all_read = "ward 1\n7 1040\n2 2030\n5 3060"

test "an empty house has no use, and is on the list to visit again" with scenarios {
  with_machine(() => {
    rounds = [all_read, "ward 1\n7 empty\n2 locked\n५ ताला\n५ घर खाली # कतार"]
    stdout = """
      Use in 2083-08

      ward  house  reading  use  total  max  basis      name
         1      7             0     40  100  empty      सीता राई
         1      2            30     60  100  estimated  Pemba
         1      5             0     60  100  empty      Hari

      Visit again for 2083-08, in walking order

      Ward 1
        House 7, सीता राई
          The house was empty.
          Line 3: 7 empty
          Last read 1 month ago, at 1040. Expect 1040 to 1140.
        House 2, Pemba
          The door was locked.
          Line 4: 2 locked
          Last read 1 month ago, at 2030. Expect 2030 to 2130.
        House 5, Hari
          The house was empty.
          Line 5: ५ ताला
          Line 6: ५ घर खाली # कतार
          Last read 1 month ago, at 3060. Expect 3060 to 3160.

      """
    expect run_village(three_houses, rounds, "both") == CommandResult { stdout }
  })
}

test "an empty house's reading is judged as usual" with scenarios {
  with_machine(() => {
    rounds = [
      all_read,
      "ward 1\n7 empty\n2 2060\n5 empty",
      "ward 1\n7 1040\n७ खाली\n7 empty\n2 2090 empty\n5 empty\n5 30.60",
    ]
    stdout = """
      Use in 2083-09

      ward  house  reading  use  total  max  basis      name
         1      7     1040    0     40  100  empty      सीता राई
         1      2            30     90  100  estimated  Pemba
         1      5             0     60  100  empty      Hari

      Visit again for 2083-09, in walking order

      Ward 1
        House 2, Pemba
          The line can't be made out.
          Line 6: 2 2090 empty
          Last read 1 month ago, at 2060. Expect 2060 to 2160.
        House 5, Hari
          The line can't be made out.
          Line 7: 5 empty
          Line 8: 5 30.60
          Last read 2 months ago, at 3060. Expect 3060 to 3260.

      """
    expect run_village(three_houses, rounds, "both") == CommandResult { stdout }
  })
}

test "a house is empty for that round alone, and only by a line of its own" with scenarios {
  with_machine(() => {
    rounds = [
      all_read,
      "ward 1\n7 empty\n2 empty\n5 empty",
      "ward 1\n2 locked, house empty\n5 empty\n5 max 150",
    ]
    stdout = "\u{feff}ward,house,reading,use,total,max,basis,name\r\n"
      + "1,7,,40,80,100,estimated,सीता राई\r\n"
      + "1,2,,30,60,100,estimated,Pemba\r\n"
      + "1,5,,0,60,150,empty,Hari\r\n"
    expect run_village(three_houses, rounds, "csv") == CommandResult { stdout }
  })
}

test "a line that marks an unknown house empty is named" with scenarios {
  with_machine(() => {
    rounds = [all_read, "ward 1\n7 empty\n9 empty\n2 2050\n5 3100"]
    stdout = """
      Use in 2083-08

      ward  house  reading  use  total  max  basis  name
         1      7             0     40  100  empty  सीता राई
         1      2     2050   20     50  100  read   Pemba
         1      5     3100   40    100  100  read   Hari

      """
    stderr =
      "meterbook: round1:4: left out \"9 empty\": the register has no such house in this ward\n"
    expect run_village(three_houses, rounds) == CommandResult { exit_code: 1, stdout, stderr }
  })
}

test "an empty month's bill has no units, and charges the minimum" with scenarios {
  with_machine(() => {
    rounds = [all_read, "ward 1\n7 empty\n2 locked\n5 empty\n5 3060"]
    tariffs = "{two_bands}2083-08,120.00,20,9.00\n"
    stdout = """
      Bills for 2083-08, in rupees

      ward  house  units  previous  charge  adjusted    paid      due  basis      name
         1      7      0    260.00  120.00      0.00  500.00  -120.00  empty      सीता राई
         1      2     30    180.00  210.00      0.00    0.00   390.00  estimated  Pemba
         1      5      0    445.00  120.00      0.00    0.00   565.00  empty      Hari

      Owed 955.00, in credit 120.00, paid this month 500.00

      """
    expect run_bills(three_houses, rounds, tariffs, "{receipts_heading}1,2083-08,1,7,500.00\n")
      == CommandResult { stdout }
  })
}

test "a catch-up gives empty months no share" with scenarios {
  with_machine(() => {
    rounds = [
      all_read,
      "ward 1\n7 empty\n2 locked\n5 empty",
      "ward 1\n7 locked\n2 locked\n5 empty",
      "ward 1\n7 empty\n2 locked\n5 empty",
      "ward 1\n7 1101\n2 2091\n5 3121",
    ]
    stdout = """
      Bills for 2083-11, in rupees

      ward  house  units  previous  charge  adjusted  paid      due  basis               name
         1      7     31    720.00  188.00    -80.00  0.00   828.00  read over 4 months  सीता राई
         1      2     16    720.00  100.00   -240.00  0.00   580.00  read over 4 months  Pemba
         1      5     61    745.00  455.50      0.00  0.00  1200.50  read over 4 months  Hari

      Owed 2608.50, in credit 0.00, paid this month 0.00

      """
    expect run_bills(three_houses, rounds) == CommandResult { stdout }
  })
}

test "if every month that a reading covers was empty, they all share its units" with scenarios {
  with_machine(() => {
    rows = ["7,Sita", "2,Pemba", "5,Hari"].map(house => "1,{house},4,100,2083-06,1000")
    away = "ward 1\n7 empty\n2 empty\n5 empty"
    rounds = [
      "ward 1\n7 1040\n2 1040\n5 1040",
      "ward 1\n7 empty\n2 locked\n5 empty",
      away,
      away,
      away,
      away,
      "ward 1\n7 empty\n7 1240\n2 empty\n2 1100\n5 empty\n5 1040",
    ]
    stdout = """
      Bills for 2084-01, in rupees

      ward  house  units  previous  charge  adjusted  paid      due  basis  name
         1      7     34    760.00  212.00    528.00  0.00  1500.00  empty  Sita
         1      2      0    920.00  100.00    185.00  0.00  1205.00  empty  Pemba
         1      5      0    760.00  100.00      0.00  0.00   860.00  empty  Hari

      Owed 3565.00, in credit 0.00, paid this month 0.00

      """
    expect run_bills(rows, rounds) == CommandResult { stdout }
  })
}

test "an empty month counts toward a rollover and later estimates, in bills as CSV" with scenarios {
  with_machine(() => {
    rows = ["1,7,सीता राई,4,100,2083-06,9900", "1,2,Pemba,4,100,2083-06,2000"]
    rounds = [
      "ward 1\n7 9940\n2 2030",
      "ward 1\n7 empty\n2 2060",
      "ward 1\n7 0090\n2 2090",
      "ward 1\n7 locked\n२ खाली",
    ]
    stdout = "{bills_heading}1,7,75,1750.00,602.50,0.00,0.00,2352.50,estimated,सीता राई\r\n"
      + "1,2,0,540.00,100.00,0.00,0.00,640.00,empty,Pemba\r\n"
    expect run_bills(rows, rounds, print: "bills-csv") == CommandResult { stdout }
  })
}
