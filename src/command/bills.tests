// Bills, and the tariffs and payments that they go by.
import server/scenarios { CommandResult, run_command, write_file }
import /src/fixtures { receipts_heading, register_heading, tariff_heading, two_bands }
import /src/main { with_machine }
import ./helpers { bills_heading, no_heading, refused, run_bills, two_wards }

test "bills price each band, in walking order" with scenarios {
  with_machine(() => {
    rows = [
      "3,7,सीता राई,4,100,2083-06,9980",
      "3,2,Hari,4,100,2083-06,1000",
      "3,5,Maya,4,100,2083-06,1000",
      "1,1,Pemba,4,100,2083-06,1000",
      "1,2,Gopal,4,100,2083-06,1000",
      "1,3,Dhan,4,100,2083-06,1000",
    ]
    rounds = ["ward 1\n1 1021\n2 1050\n3 1051\nward 3\n7 0040\n2 1000\n5 1020"]
    stdout = """
      Bills for 2083-07, in rupees

      ward  house  units  previous  charge  adjusted  paid     due  basis  name
         3      7     60      0.00  445.00      0.00  0.00  445.00  read   सीता राई
         3      2      0      0.00  100.00      0.00  0.00  100.00  read   Hari
         3      5     20      0.00  100.00      0.00  0.00  100.00  read   Maya
         1      1     21      0.00  108.00      0.00  0.00  108.00  read   Pemba
         1      2     50      0.00  340.00      0.00  0.00  340.00  read   Gopal
         1      3     51      0.00  350.50      0.00  0.00  350.50  read   Dhan

      Owed 1443.50, in credit 0.00, paid this month 0.00

      """
    expect run_bills(rows, rounds) == CommandResult { stdout }
  })
}

test "a real reading reprices the months that were estimated" with scenarios {
  with_machine(() => {
    rows = [
      "1,1,Sita,4,100,2083-06,1000",
      "1,2,Hari,4,100,2083-06,1000",
      "1,3,Maya,4,100,2083-06,1000",
      "1,4,Pemba,4,100,2083-06,1000",
    ]
    rounds = [
      "ward 1\n1 locked\n2 1060\n3 1030\n4 locked",
      "ward 1\n1 locked\n2 locked\n3 1060\n4 1061",
      "ward 1\n1 1060\n2 1070\n3 1900\n4 1086",
    ]
    stdout = """
      Bills for 2083-09, in rupees

      ward  house  units  previous  charge  adjusted  paid     due  basis               name
         1      1     20    200.00  100.00      0.00  0.00  300.00  read over 3 months  Sita
         1      2      5    890.00  100.00   -345.00  0.00  645.00  read over 2 months  Hari
         1      3     30    360.00  180.00      0.00  0.00  540.00  estimated           Maya
         1      4     25    368.00  140.00      0.00  0.00  508.00  read                Pemba

      Owed 1993.00, in credit 0.00, paid this month 0.00

      """
    expect run_bills(rows, rounds) == CommandResult { stdout }
  })
}

test "a rollover or a replacement is shared too, each month at its own tariff" with scenarios {
  with_machine(() => {
    rows = [
      "1,1,Sita,4,100,2083-06,9980",
      "1,2,Hari,4,100,2083-06,3000",
      "1,3,Maya,4,100,2083-06,1000",
    ]
    rounds = [
      "ward 1\n1 locked\n2 locked\n3 1040",
      "",
      "ward 1\n1 0042\n2 replaced 3070 0 21\n3 1085",
    ]
    tariffs = """
      from,minimum,above,rate
      २०८३ पुस,१५०,१०,९.२५
      2083-07,100,50,10.5
      2083-10,999,0,99
      2083-07,100.00,20,8
      """
    stdout = """
      Bills for 2083-09, in rupees

      ward  house  units  previous  charge  adjusted  paid     due  basis               name
         1      1     21    200.00  251.75      8.00  0.00  459.75  read over 3 months  Sita
         1      2     31    200.00  344.25    160.00  0.00  704.25  read over 3 months  Hari
         1      3     23    520.00  270.25   -144.00  0.00  646.25  read over 2 months  Maya

      Owed 1810.25, in credit 0.00, paid this month 0.00

      """
    expect run_bills(rows, rounds, tariffs) == CommandResult { stdout }
  })
}

test "bills count each receipt once, carry advances and leave later payments for later"
    with scenarios {
  with_machine(() => {
    rows = [
      "1,1,Sita,4,100,2083-06,1000",
      "1,2,Hari,4,100,2083-06,1000",
      "1,3,Maya,4,100,2083-07,0",
      "1,4,Pemba,4,100,2083-08,0",
    ]
    rounds = ["ward 1\n1 1030\n2 1010", "ward 1\n1 1055\n2 1020\n3 15"]
    receipts = """
      Receipt,month,ward,house,amount,note
      14,2083-08,1,1,50,
      11,2083-07,1,1,100,
      १४,2083 Mangsir,१,१,५०.००,typed again
      15,2083-08,1,1,50,
      16,2083-08,1,2,200.5,
      10,2083-06,1,3,500,advance
      17,2083-07,1,4,300,no bill yet
      18,2083-09,1,1,120,
      """
    stdout = """
      Bills for 2083-08, in rupees

      ward  house  units  previous  charge  adjusted    paid      due  basis  name
         1      1     25     80.00  140.00      0.00  100.00   120.00  read   Sita
         1      2     10    100.00  100.00      0.00  200.50    -0.50  read   Hari
         1      3     15   -500.00  100.00      0.00    0.00  -400.00  read   Maya

      Owed 120.00, in credit 400.50, paid this month 300.50

      """
    expect run_bills(rows, rounds, two_bands, receipts) == CommandResult { stdout }
  })
}

test "bills as CSV have just the rows, and get the use table's warnings" with scenarios {
  with_machine(() => {
    rows = ["1,1,सीता राई,4,100,2083-06,1000", "2,1,Maya,4,100,2083-06,1000"]
    rounds = ["ward 1\n1 1020\nward 2\n1 1051", "ward 1\n1 1045"]
    receipts = "{receipts_heading}1,2083-08,2,1,350.50\n"
    stdout = "{bills_heading}1,1,25,100.00,140.00,0.00,0.00,240.00,read,सीता राई\r\n"
      + "2,1,51,350.50,350.50,0.00,350.50,350.50,estimated,Maya\r\n"
    expect run_bills(rows, rounds, two_bands, receipts, "bills-csv")
      == CommandResult { exit_code: 1, stdout, stderr: no_heading("round1", 2) }
  })
}

test "bills as CSV write a credit as the use's CSV does" with scenarios {
  with_machine(() => {
    receipts = "{receipts_heading}1,2083-06,1,1,100.5\n"
    expect run_bills(two_wards[..1], [""], two_bands, receipts, "bills-csv").stdout
      == bills_heading
        + `"1","1","0","-100.50","100.00","0.00","0.00","-0.50","estimated","Sita"`
        + "\r\n"
  })
}

test "unused columns are ignored in all three files, even with equal or blank names"
    with scenarios {
  with_machine(() => {
    heading = register_heading.replace("\n", ",phone,phone\n")
    write_file("homes", "{heading}1,7,Sita,4,100,2083-06,1000,111,222\n")
    write_file("kartik", "month 2083-07\nward 1\n7 1040\n")
    write_file("prices", two_bands.replace("\n", ",,\n"))
    write_file("paid", "receipt,month,ward,house,amount,note,Note\n1,2083-07,1,7,100,cash,late\n")
    stdout = """
      Bills for 2083-07, in rupees

      ward  house  units  previous  charge  adjusted    paid     due  basis  name
         1      7     40      0.00  260.00      0.00  100.00  160.00  read   Sita

      Owed 160.00, in credit 0.00, paid this month 100.00

      """
    expect run_command("homes kartik --print bills --tariff prices --payments paid")
      == CommandResult { stdout }
  })
}

test "a receipt or a tariff whose rows disagree is refused at the later one" with scenarios {
  with_machine(() => {
    receipts = "{receipts_heading}7,2083-07,1,1,100\n7,2083-08,1,2,100\n"
    expect run_bills(two_wards[..2], ["ward 1\n1 1020\n2 2020"], two_bands, receipts)
      == refused("payments.csv:3: receipt 7 disagrees with its earlier row")
    expect run_bills(two_wards[..1], ["ward 1\n1 1020"], two_bands.replace("100,50", "120,50"))
      == refused("tariff.csv:3: the tariff from 2083-07 has two different minimums")
  })
}

test "a month with no tariff is refused, however old" with scenarios {
  with_machine(() => {
    rounds = ["ward 1\n1 1020", "ward 1\n1 1040", "ward 1\n1 1060"]
    expect run_bills(two_wards[..1], rounds, "{tariff_heading}2083-09,100,20,8\n")
      == refused("no tariff for 2083-07")
  })
}

// Runs bills for mills that each use 999,999,999 units a month, at the dearest tariff there can be.
fn run_mills(mills: Size, months: Size, print: Str) -> CommandResult {
  var homes: Text = register_heading, first = "month 2083-1\nward 1\n"
  for house in 1..=mills {
    homes.add("1,{house},Mill,9,999999999,2082-12,0\n")
    first.add("{house} 999999999\n")
  }

  write_file("homes", homes)
  write_file("prices", "{tariff_heading}2083-1,9999999.99,0,9999999.99")
  var command = "--print {print} --tariff prices homes"
  for month in 1..=months {
    write_file("round{month}", if month == 1 { first } else { "month 2083-{month}" })
    command.add(" round{month}")
  }

  run_command(command)
}

test "a huge sum is exact, or else refused" with scenarios {
  with_machine(() => {
    too_large = refused("a sum is too large to hold exactly")
    expect run_mills(1, 9, "bills").stdout.contains("Owed 89999999910000000.00,")
    expect run_mills(9, 1, "bills").stdout.contains("Owed 89999999910000000.00,")
    expect run_mills(1, 10, "bills") == too_large
    expect run_mills(1, 10, "bills-csv") == too_large
    expect run_mills(10, 1, "bills") == too_large
    expect run_mills(10, 1, "bills-csv").exit_code == 0
  })
}
