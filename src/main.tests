// These tests run the real main on a simulated machine.
import server/scenarios { CommandResult, run_command, write_file }
import ./command/helpers { no_heading, refused, run_bills, run_village, two_wards }
import ./fixtures { receipts_heading, register_heading, tariff_heading, two_bands }

const sample: [(Str, [u8])] = embed "../sample/"

// The sample without its latest round, as arguments.
pub const earlier = "register.csv 2083-07.txt 2083-08.txt"

// Runs a scene on a machine that has the command, and no files.
pub fn with_machine(scene: fn()) { scenarios.run(main, autostart: false, scene) }

// Runs a scene on a machine that has the files of sample/ too.
pub fn with_sample(scene: fn()) {
  with_machine(() => {
    for (name, contents) in sample { write_file(name, contents) }
    scene()
  })
}

const sample_use = """
  Use in 2083-09

  ward  house  reading  use  total  max  basis                        name
     3      7     0012   47    132  100  rollover                     सीता राई
     3      2     1270  -10     70   80  read (30 less 40 estimated)  Pemba Sherpa
     3      5            30     90  100  estimated                    हरि गुरुङ
     3      9     0018   38    108  100  replaced                     Maya Tamang
     1      2    21005  305    905  400  read                         Gopal's mill
     1      4            23     71   60  estimated                    धन बहादुर मगर
     1      6            95    280  150  estimated                    Health post

  """

const sample_revisits = """
  Visit again for 2083-09, in walking order

  Ward 3
    House 5, हरि गुरुङ
      The use would be 931 units, over the maximum. If that much was used, add "confirmed".
      Line 5: ५ ५४५१
      Last read 1 month ago, at 4520. Expect 4520 to 4620.
      It may be 4551, typed with two digits swapped.

  Ward 1
    House 4, धन बहादुर मगर
      The door was locked.
      Line 9: 4 locked, gone to Pokhara
      Last read 1 month ago, at 0758. Expect 0758 to 0818.
    House 6, Health post
      The round has no reading for this house.
      Last read 1 month ago, at 6485. Expect 6485 to 6635.

  """

test "the sample village" with scenarios {
  with_sample(() => {
    expect run_command("{earlier} 2083-09.txt")
      == CommandResult { stdout: "{sample_use}\n{sample_revisits}" }
  })
}

const sample_bills = """
  Bills for 2083-09, in rupees

  ward  house  units  previous   charge  adjusted     paid      due  basis               name
     3      7     47    300.00   316.00      0.00   300.00   316.00  read                सीता राई
     3      2     15    520.00   100.00   -160.00   520.00   -60.00  read over 2 months  Pemba Sherpa
     3      5     30    360.00   180.00      0.00     0.00   540.00  estimated           हरि गुरुङ
     3      9     38    440.00   244.00      0.00     0.00   684.00  read                Maya Tamang
     1      2    305   2860.00  3017.50      0.00     0.00  5877.50  read                Gopal's mill
     1      4     23    264.00   124.00      0.00     0.00   388.00  estimated           धन बहादुर मगर
     1      6     95   1572.50   812.50      0.00  1572.50   812.50  estimated           Health post

  Owed 8618.00, in credit 60.00, paid this month 2392.50

  """

test "the sample village's bills" with scenarios {
  with_sample(() => {
    options = "--print bills --tariff tariff.csv --payments payments.csv"
    expect run_command("{earlier} 2083-09.txt {options}") == CommandResult { stdout: sample_bills }
  })
}

test "a line of punctuation changes no bill, under a heading or above the month" with scenarios {
  rule = each("***", "___", "— …", "॥ # tea")
  with_sample(() => {
    typed = scenarios.read_file("2083-09.txt") else panic("the sample has this round")
    write_file("ruled", "{rule}\n{typed.replace("\n", "\n{rule}\n")}")
    options = "--print bills --tariff tariff.csv --payments payments.csv"
    expect run_command("{earlier} ruled {options}") == CommandResult { stdout: sample_bills }
  })
}

test "each part can be printed alone" with scenarios {
  with_sample(() => {
    expect run_command("{earlier} 2083-09.txt --print use").stdout == sample_use
    expect run_command("{earlier} 2083-09.txt --print visits").stdout == sample_revisits
  })
}

test "the CSV keeps a credit as a number, and doesn't let a name run as a formula" with scenarios {
  with_machine(() => {
    write_file("one.csv", "{register_heading}1,1,=Ram,4,50,2083-01,9950")
    write_file("a", "month 2083-02\nward 1\n1 9990")
    write_file("b", "month 2083-03")
    write_file("c", "month 2083-04\nward 1\n1 replaced 2 0 3 digits 5 confirmed")
    expect run_command("one.csv a b c --print csv").stdout
      == "\u{feff}ward,house,reading,use,total,max,basis,name\r\n"
        + `"1","1","00003","-25","55","50","replaced, rollover, confirmed (15 less 40 estimated)",`
        + "\"'=Ram\"\r\n"
  })
}

test "a replacement that's typed again is a plain reading, and agrees with one" with scenarios {
  with_machine(() => {
    rows = ["1,7,Sita", "1,8,Hari", "1,9,Maya"].map(house => "{house},4,100,2083-06,40")
    rounds = [
      "ward 1\n7 replaced 60 0 18\n8 replaced 60 0 18\n9 replaced 60 0 18",
      "ward 1\n7 replaced 60 0 30\n8 replaced 61 0 30\n९ मिटर फेरियो ६० ० ३०\n9 0030",
    ]
    stdout = """
      Use in 2083-08

      ward  house  reading  use  total  max  basis     name
         1      7     0030   12     50  100  read      Sita
         1      8     0030   73    111  100  replaced  Hari
         1      9     0030   12     50  100  read      Maya

      """
    expect run_village(rows, rounds) == CommandResult { stdout }
  })
}

test "a repeat keeps \"confirmed\", ignores \"digits\" and holds nothing back" with scenarios {
  with_machine(() => {
    rows = ["1,7,Sita", "1,8,Hari"].map(house => "{house},4,100,2083-06,3120")
    rounds = [
      "ward 1\n7 replaced 3140 0 18\n8 replaced 3140 0 18",
      "ward 1\n7 0050\n8 replaced 3140 0 500",
      "ward 1\n7 replaced 3140 0 85 digits 5 confirmed\n8 0085",
    ]
    stdout = """
      Use in 2083-09

      ward  house  reading  use  total  max  basis                        name
         1      7     0085   35    105  100  confirmed                    Sita
         1      8     0085   29    105  100  read (67 less 38 estimated)  Hari

      """
    expect run_village(rows, rounds) == CommandResult { stdout }
  })
}

test "only the same replacement settles one that was doubted" with scenarios {
  with_machine(() => {
    rows = ["7,Sita", "2,Pemba", "5,Hari", "9,Maya"].map(house => "1,{house},4,100,2083-06,30")
    rounds = [
      "ward 1\n7 replaced 0060 0 110\n2 replaced 0060 0 110\n5 meter replaced\n"
        + "9 replaced 0060 0 110 confirmed",
      "ward 1\n7 replaced 0150 0 10\n2 replaced 0600 0 130\n5 locked\n9 replaced 0150 0 10",
      "ward 1\n7 replaced 0150 0 25 confirmed\n2 replaced 60 0 150\n5 replaced 0060 0 70\n9 0025",
    ]
    stdout = """
      Use in 2083-09

      ward  house  reading  use  total  max  basis      name
         1      7             0      0  100  estimated  Sita
         1      2     0150  180    180  100  replaced   Pemba
         1      5     0070  100    100  100  replaced   Hari
         1      9     0025   15    205  100  read       Maya

      Visit again for 2083-09, in walking order

      Ward 1
        House 7, Sita
          A different replacement was doubted in 2083-07. Correct that round.
          Line 3: 7 replaced 0150 0 25 confirmed
          The old meter was last read 3 months ago, at 0030.
          If it wasn't replaced, correct the earlier round that says it was.

      """
    expect run_village(rows, rounds, "both") == CommandResult { stdout }
  })
}

test "a replacement that's refused as different isn't remembered" with scenarios {
  with_machine(() => {
    rows = ["7,Sita", "2,Pemba"].map(house => "1,{house},4,100,2083-06,30")
    rounds = [
      "ward 1\n7 replaced 60 0 110 confirmed\n2 replaced 60 0 110",
      "ward 1\n7 replaced 150 0 10\n2 replaced 150 0 10",
      "ward 1\n7 locked\n2 replaced 60 0 150",
      "ward 1\n7 0160\n2 0160",
    ]

    // Both used 340 units. Only Sita's first replacement was corrected in its own round.
    stdout = """
      Use in 2083-10

      ward  house  reading  use  total  max  basis                         name
         1      7     0160  100    340  100  read (150 less 50 estimated)  Sita
         1      2     0160   10    190  100  read                          Pemba

      """
    expect run_village(rows, rounds) == CommandResult { stdout }
  })
}

test "a replacement can roll over, change the dial's length and give a credit" with scenarios {
  with_machine(() => {
    rounds = ["ward 1\n7 9990", "ward 1\n7 locked", "ward 1\n7 replaced 2 0 3 digits 5 confirmed"]
    stdout = """
      Use in 2083-09

      ward  house  reading  use  total  max  basis                                                 name
         1      7    00003  -25     55  100  replaced, rollover, confirmed (15 less 40 estimated)  Sita

      """
    expect run_village(["1,7,Sita,4,100,2083-06,9950"], rounds) == CommandResult { stdout }
  })
}

test "a new meter or three numbers hold back readings, and a new tenant doesn't" with scenarios {
  with_machine(() => {
    rows = ["7,Sita", "2,Pemba", "5,Hari"].map(house => "1,{house},4,100,2083-06,9950")
    rounds = [
      "ward 1\n7 locked, new meter\n2 locked, new tenant\n5 9960 0 20",
      "ward 1\n7 0040\n2 0040\n5 0040",
    ]
    stdout = """
      Use in 2083-08

      ward  house  reading  use  total  max  basis      name
         1      7             0      0  100  estimated  Sita
         1      2     0040   90     90  100  rollover   Pemba
         1      5             0      0  100  estimated  Hari

      Visit again for 2083-08, in walking order

      Ward 1
        House 7, Sita
          A new meter was reported. It needs one line: "replaced OLD_FINAL NEW_START NEW_NOW".
          Line 3: 7 0040
          The old meter was last read 2 months ago, at 9950.
          If it wasn't replaced, correct the earlier round that says it was.
        House 5, Hari
          A new meter was reported. It needs one line: "replaced OLD_FINAL NEW_START NEW_NOW".
          Line 5: 5 0040
          The old meter was last read 2 months ago, at 9950.
          If it wasn't replaced, correct the earlier round that says it was.

      """
    expect run_village(rows, rounds, "both") == CommandResult { stdout }
  })
}

test "a new maximum doesn't reach back over locked months" with scenarios {
  with_machine(() => {
    rows = [
      "1,6,Pemba,4,100,2083-06,1000",
      "1,7,Sita,4,100,2083-06,9000",
      "1,8,Hari,4,100,2083-06,9000",
      "1,9,Maya,4,100,2083-06,9900",
    ]
    locked = "ward 1\n6 locked\n7 locked\n8 locked\n9 locked"
    latest = "ward 1\n6 max 1000\n6 2201\n7 max 1000\n7 0201 confirmed\n"
      + "8 max 1000\n8 0200\n9 max 40\n9 0140"
    stdout = """
      Use in 2083-09

      ward  house  reading   use  total   max  basis      name
         1      6              0      0  1000  estimated  Pemba
         1      7              0      0  1000  estimated  Sita
         1      8     0200  1200   1200  1000  rollover   Hari
         1      9     0140   240    240    40  rollover   Maya

      """
    expect run_village(rows, [locked, locked, latest]) == CommandResult { stdout }
  })
}

test "the range to expect adds up each month's own maximum" with scenarios {
  with_machine(() => {
    rounds = ["ward 1\n7 locked", "ward 1\n7 max 300\n7 locked", "ward 1\n7 max 1000\n7 locked"]
    stdout = """
      Visit again for 2083-09, in walking order

      Ward 1
        House 7, Sita
          The door was locked.
          Line 4: 7 locked
          Last read 3 months ago, at 9000. Expect 9000 to 0400.

      """
    expect run_village(["1,7,Sita,4,100,2083-06,9000"], rounds, "visits")
      == CommandResult { stdout }
  })
}

test "the list gives each doubt its reason, its range and its hints" with scenarios {
  with_machine(() => {
    rows = [
      "1,7,Sita,4,100,2083-06,9950",
      "1,2,Pemba,4,100,2083-06,1000",
      "1,5,Hari,4,100,2083-06,4520",
      "1,9,Mill,4,20000,2083-06,6000",
    ]
    rounds = ["ward 1\n7 9940\n2 1020\n2 1030\n5 45511\n9 1001"]
    stdout = """
      Visit again for 2083-07, in walking order

      Ward 1
        House 7, Sita
          The number went down, and a rollover would be over the maximum.
          Line 3: 7 9940
          Last read 1 month ago, at 9950. Expect 9950 to 0050.
          It may be 9950, typed with one wrong digit.
          If the dial does show this, the last reading may have been too high.
        House 2, Pemba
          The lines disagree. Delete the wrong one, or add "confirmed" to the right one.
          Line 4: 2 1020
          Line 5: 2 1030
          Last read 1 month ago, at 1000. Expect 1000 to 1100.
        House 5, Hari
          A number has more digits than the dial.
          Line 6: 5 45511
          Last read 1 month ago, at 4520. Expect 4520 to 4620.
          It may be 4551, typed with an extra digit.
        House 9, Mill
          A rollover would be 5001 units, more than half the dial. If it did go that far, add "confirmed".
          Line 7: 9 1001
          Last read 1 month ago, at 6000.
          It may be 0101, typed with two digits swapped.
          If it's a new meter, type "replaced OLD_FINAL NEW_START NEW_NOW".
          If the dial does show this, the last reading may have been too high.

      """
    expect run_village(rows, rounds, "visits") == CommandResult { stdout }
  })
}

const three_houses: [Str] = [
  "1,7,सीता राई,4,100,2083-06,1000",
  "1,2,Pemba,4,100,2083-06,2000",
  "1,5,Hari,4,100,2083-06,3000",
]

const all_read = "ward 1\n7 1040\n2 2030\n5 3060"

test "an empty house has no use, and is on the list to visit again" with scenarios {
  with_machine(() => {
    rounds = [all_read, "ward 1\n7 empty\n2 locked\n५ ताला\n५ घर खाली # कतार"]
    stdout = """
      Use in 2083-08

      ward  house  reading  use  total  max  basis      name
         1      7             0     40  100  empty      सीता राई
         1      2            30     60  100  estimated  Pemba
         1      5             0     60  100  empty      Hari

      Visit again for 2083-08, in walking order

      Ward 1
        House 7, सीता राई
          The house was empty.
          Line 3: 7 empty
          Last read 1 month ago, at 1040. Expect 1040 to 1140.
        House 2, Pemba
          The door was locked.
          Line 4: 2 locked
          Last read 1 month ago, at 2030. Expect 2030 to 2130.
        House 5, Hari
          The house was empty.
          Line 5: ५ ताला
          Line 6: ५ घर खाली # कतार
          Last read 1 month ago, at 3060. Expect 3060 to 3160.

      """
    expect run_village(three_houses, rounds, "both") == CommandResult { stdout }
  })
}

test "an empty house's reading is judged as usual" with scenarios {
  with_machine(() => {
    rounds = [
      all_read,
      "ward 1\n7 empty\n2 2060\n5 empty",
      "ward 1\n7 1040\n७ खाली\n7 empty\n2 2090 empty\n5 empty\n5 30.60",
    ]
    stdout = """
      Use in 2083-09

      ward  house  reading  use  total  max  basis      name
         1      7     1040    0     40  100  empty      सीता राई
         1      2            30     90  100  estimated  Pemba
         1      5             0     60  100  empty      Hari

      Visit again for 2083-09, in walking order

      Ward 1
        House 2, Pemba
          The line can't be made out.
          Line 6: 2 2090 empty
          Last read 1 month ago, at 2060. Expect 2060 to 2160.
        House 5, Hari
          The line can't be made out.
          Line 7: 5 empty
          Line 8: 5 30.60
          Last read 2 months ago, at 3060. Expect 3060 to 3260.

      """
    expect run_village(three_houses, rounds, "both") == CommandResult { stdout }
  })
}

test "a house is empty for that round alone, and only by a line of its own" with scenarios {
  with_machine(() => {
    rounds = [
      all_read,
      "ward 1\n7 empty\n2 empty\n5 empty",
      "ward 1\n2 locked, house empty\n5 empty\n5 max 150",
    ]
    stdout = "\u{feff}ward,house,reading,use,total,max,basis,name\r\n"
      + "1,7,,40,80,100,estimated,सीता राई\r\n"
      + "1,2,,30,60,100,estimated,Pemba\r\n"
      + "1,5,,0,60,150,empty,Hari\r\n"
    expect run_village(three_houses, rounds, "csv") == CommandResult { stdout }
  })
}

test "a line that marks an unknown house empty is named" with scenarios {
  with_machine(() => {
    rounds = [all_read, "ward 1\n7 empty\n9 empty\n2 2050\n5 3100"]
    stdout = """
      Use in 2083-08

      ward  house  reading  use  total  max  basis  name
         1      7             0     40  100  empty  सीता राई
         1      2     2050   20     50  100  read   Pemba
         1      5     3100   40    100  100  read   Hari

      """
    stderr =
      "meterbook: round1:4: left out \"9 empty\": the register has no such house in this ward\n"
    expect run_village(three_houses, rounds) == CommandResult { exit_code: 1, stdout, stderr }
  })
}

test "punctuation doesn't let a new meter pass for a rollover" with scenarios {
  with_machine(() => {
    rows = ["7,Sita", "2,Pemba", "5,Hari"].map(house => "1,{house},4,100,2083-06,9950")
      + ["9,Maya", "4,Dhan", "6,Gopal"].map(house => "1,{house},4,100,2083-06,1000")
    write_file("homes", "{register_heading}{rows.join("\n")}")
    write_file(
      "kartik",
      "___\nmonth 2083-07\nward 1\n7 meter replaced!\n२ मिटर फेरियो|\n5 *replaced*\n— …\n"
        + "९ १०४०|\n4 1030\n6 1020\n",
    )
    write_file(
      "mangsir",
      "___\nmonth 2083-08\nward 1\n***\n7 0040\n2 0040\n5 0040\n॥ # tea\n"
        + "9 empty!\n4 1900 confirmed?\n६ १०४५॥\n",
    )
    stdout = """
      Use in 2083-08

      ward  house  reading  use  total  max  basis      name
         1      7             0      0  100  estimated  Sita
         1      2             0      0  100  estimated  Pemba
         1      5             0      0  100  estimated  Hari
         1      9             0     40  100  empty      Maya
         1      4            30     60  100  estimated  Dhan
         1      6     1045   25     45  100  read       Gopal

      """
    expect run_command("homes kartik mangsir --print use") == CommandResult { stdout }
  })
}

test "unusable input gives a reason and no figures" with scenarios {
  (arguments, message) = each(
    ("register.csv lost", "lost: no such file or folder"),
    ("2083-07.txt register.csv", "2083-07.txt:1: there's no column called ward"),
    ("register.csv two", "two:2: each month needs a file of its own"),
    ("{earlier} 2083-08.txt", "there are two rounds for 2083-08"),
    (
      "register.csv 2083-07.txt 2083-09.txt",
      "there's no round for 2083-08. Give one for every month since the register's earliest "
        + "opening reading. If nobody went, a file with just the month will do",
    ),
  )
  with_sample(() => {
    write_file("two", "2083 Kartik\n2083 Mangsir\n")
    expect run_command(arguments) == refused(message)
  })
}

test "the command needs a register and a round" with scenarios {
  with_sample(() => {
    expect run_command(each("", "register.csv")).exit_code == 2
    expect run_command("--help").stdout.contains("REGISTER")
  })
}

test "bills price each band, in walking order" with scenarios {
  with_machine(() => {
    rows = [
      "3,7,सीता राई,4,100,2083-06,9980",
      "3,2,Hari,4,100,2083-06,1000",
      "3,5,Maya,4,100,2083-06,1000",
      "1,1,Pemba,4,100,2083-06,1000",
      "1,2,Gopal,4,100,2083-06,1000",
      "1,3,Dhan,4,100,2083-06,1000",
    ]
    rounds = ["ward 1\n1 1021\n2 1050\n3 1051\nward 3\n7 0040\n2 1000\n5 1020"]
    stdout = """
      Bills for 2083-07, in rupees

      ward  house  units  previous  charge  adjusted  paid     due  basis  name
         3      7     60      0.00  445.00      0.00  0.00  445.00  read   सीता राई
         3      2      0      0.00  100.00      0.00  0.00  100.00  read   Hari
         3      5     20      0.00  100.00      0.00  0.00  100.00  read   Maya
         1      1     21      0.00  108.00      0.00  0.00  108.00  read   Pemba
         1      2     50      0.00  340.00      0.00  0.00  340.00  read   Gopal
         1      3     51      0.00  350.50      0.00  0.00  350.50  read   Dhan

      Owed 1443.50, in credit 0.00, paid this month 0.00

      """
    expect run_bills(rows, rounds) == CommandResult { stdout }
  })
}

test "a real reading reprices the months that were estimated" with scenarios {
  with_machine(() => {
    rows = [
      "1,1,Sita,4,100,2083-06,1000",
      "1,2,Hari,4,100,2083-06,1000",
      "1,3,Maya,4,100,2083-06,1000",
      "1,4,Pemba,4,100,2083-06,1000",
    ]
    rounds = [
      "ward 1\n1 locked\n2 1060\n3 1030\n4 locked",
      "ward 1\n1 locked\n2 locked\n3 1060\n4 1061",
      "ward 1\n1 1060\n2 1070\n3 1900\n4 1086",
    ]
    stdout = """
      Bills for 2083-09, in rupees

      ward  house  units  previous  charge  adjusted  paid     due  basis               name
         1      1     20    200.00  100.00      0.00  0.00  300.00  read over 3 months  Sita
         1      2      5    890.00  100.00   -345.00  0.00  645.00  read over 2 months  Hari
         1      3     30    360.00  180.00      0.00  0.00  540.00  estimated           Maya
         1      4     25    368.00  140.00      0.00  0.00  508.00  read                Pemba

      Owed 1993.00, in credit 0.00, paid this month 0.00

      """
    expect run_bills(rows, rounds) == CommandResult { stdout }
  })
}

test "a rollover or a replacement is shared too, each month at its own tariff" with scenarios {
  with_machine(() => {
    rows = [
      "1,1,Sita,4,100,2083-06,9980",
      "1,2,Hari,4,100,2083-06,3000",
      "1,3,Maya,4,100,2083-06,1000",
    ]
    rounds = [
      "ward 1\n1 locked\n2 locked\n3 1040",
      "",
      "ward 1\n1 0042\n2 replaced 3070 0 21\n3 1085",
    ]
    tariffs = """
      from,minimum,above,rate
      २०८३ पुस,१५०,१०,९.२५
      2083-07,100,50,10.5
      2083-10,999,0,99
      2083-07,100.00,20,8
      """
    stdout = """
      Bills for 2083-09, in rupees

      ward  house  units  previous  charge  adjusted  paid     due  basis               name
         1      1     21    200.00  251.75      8.00  0.00  459.75  read over 3 months  Sita
         1      2     31    200.00  344.25    160.00  0.00  704.25  read over 3 months  Hari
         1      3     23    520.00  270.25   -144.00  0.00  646.25  read over 2 months  Maya

      Owed 1810.25, in credit 0.00, paid this month 0.00

      """
    expect run_bills(rows, rounds, tariffs) == CommandResult { stdout }
  })
}

test "bills count each receipt once, carry advances and leave later payments for later"
    with scenarios {
  with_machine(() => {
    rows = [
      "1,1,Sita,4,100,2083-06,1000",
      "1,2,Hari,4,100,2083-06,1000",
      "1,3,Maya,4,100,2083-07,0",
      "1,4,Pemba,4,100,2083-08,0",
    ]
    rounds = ["ward 1\n1 1030\n2 1010", "ward 1\n1 1055\n2 1020\n3 15"]
    receipts = """
      Receipt,month,ward,house,amount,note
      14,2083-08,1,1,50,
      11,2083-07,1,1,100,
      १४,2083 Mangsir,१,१,५०.००,typed again
      15,2083-08,1,1,50,
      16,2083-08,1,2,200.5,
      10,2083-06,1,3,500,advance
      17,2083-07,1,4,300,no bill yet
      18,2083-09,1,1,120,
      """
    stdout = """
      Bills for 2083-08, in rupees

      ward  house  units  previous  charge  adjusted    paid      due  basis  name
         1      1     25     80.00  140.00      0.00  100.00   120.00  read   Sita
         1      2     10    100.00  100.00      0.00  200.50    -0.50  read   Hari
         1      3     15   -500.00  100.00      0.00    0.00  -400.00  read   Maya

      Owed 120.00, in credit 400.50, paid this month 300.50

      """
    expect run_bills(rows, rounds, two_bands, receipts) == CommandResult { stdout }
  })
}

const bills_heading = "\u{feff}ward,house,units,previous,charge,adjusted,paid,due,basis,name\r\n"

test "bills as CSV have just the rows, and get the use table's warnings" with scenarios {
  with_machine(() => {
    rows = ["1,1,सीता राई,4,100,2083-06,1000", "2,1,Maya,4,100,2083-06,1000"]
    rounds = ["ward 1\n1 1020\nward 2\n1 1051", "ward 1\n1 1045"]
    receipts = "{receipts_heading}1,2083-08,2,1,350.50\n"
    stdout = "{bills_heading}1,1,25,100.00,140.00,0.00,0.00,240.00,read,सीता राई\r\n"
      + "2,1,51,350.50,350.50,0.00,350.50,350.50,estimated,Maya\r\n"
    expect run_bills(rows, rounds, two_bands, receipts, "bills-csv")
      == CommandResult { exit_code: 1, stdout, stderr: no_heading("round1", 2) }
  })
}

test "bills as CSV write a credit as the use's CSV does" with scenarios {
  with_machine(() => {
    receipts = "{receipts_heading}1,2083-06,1,1,100.5\n"
    expect run_bills(two_wards[..1], [""], two_bands, receipts, "bills-csv").stdout
      == bills_heading
        + `"1","1","0","-100.50","100.00","0.00","0.00","-0.50","estimated","Sita"`
        + "\r\n"
  })
}

test "an empty month's bill has no units, and charges the minimum" with scenarios {
  with_machine(() => {
    rounds = [all_read, "ward 1\n7 empty\n2 locked\n5 empty\n5 3060"]
    tariffs = "{two_bands}2083-08,120.00,20,9.00\n"
    stdout = """
      Bills for 2083-08, in rupees

      ward  house  units  previous  charge  adjusted    paid      due  basis      name
         1      7      0    260.00  120.00      0.00  500.00  -120.00  empty      सीता राई
         1      2     30    180.00  210.00      0.00    0.00   390.00  estimated  Pemba
         1      5      0    445.00  120.00      0.00    0.00   565.00  empty      Hari

      Owed 955.00, in credit 120.00, paid this month 500.00

      """
    expect run_bills(three_houses, rounds, tariffs, "{receipts_heading}1,2083-08,1,7,500.00\n")
      == CommandResult { stdout }
  })
}

test "a catch-up gives empty months no share" with scenarios {
  with_machine(() => {
    rounds = [
      all_read,
      "ward 1\n7 empty\n2 locked\n5 empty",
      "ward 1\n7 locked\n2 locked\n5 empty",
      "ward 1\n7 empty\n2 locked\n5 empty",
      "ward 1\n7 1101\n2 2091\n5 3121",
    ]
    stdout = """
      Bills for 2083-11, in rupees

      ward  house  units  previous  charge  adjusted  paid      due  basis               name
         1      7     31    720.00  188.00    -80.00  0.00   828.00  read over 4 months  सीता राई
         1      2     16    720.00  100.00   -240.00  0.00   580.00  read over 4 months  Pemba
         1      5     61    745.00  455.50      0.00  0.00  1200.50  read over 4 months  Hari

      Owed 2608.50, in credit 0.00, paid this month 0.00

      """
    expect run_bills(three_houses, rounds) == CommandResult { stdout }
  })
}

test "if every month that a reading covers was empty, they all share its units" with scenarios {
  with_machine(() => {
    rows = ["7,Sita", "2,Pemba", "5,Hari"].map(house => "1,{house},4,100,2083-06,1000")
    away = "ward 1\n7 empty\n2 empty\n5 empty"
    rounds = [
      "ward 1\n7 1040\n2 1040\n5 1040",
      "ward 1\n7 empty\n2 locked\n5 empty",
      away,
      away,
      away,
      away,
      "ward 1\n7 empty\n7 1240\n2 empty\n2 1100\n5 empty\n5 1040",
    ]
    stdout = """
      Bills for 2084-01, in rupees

      ward  house  units  previous  charge  adjusted  paid      due  basis  name
         1      7     34    760.00  212.00    528.00  0.00  1500.00  empty  Sita
         1      2      0    920.00  100.00    185.00  0.00  1205.00  empty  Pemba
         1      5      0    760.00  100.00      0.00  0.00   860.00  empty  Hari

      Owed 3565.00, in credit 0.00, paid this month 0.00

      """
    expect run_bills(rows, rounds) == CommandResult { stdout }
  })
}

test "an empty month counts toward a rollover and later estimates, in bills as CSV" with scenarios {
  with_machine(() => {
    rows = ["1,7,सीता राई,4,100,2083-06,9900", "1,2,Pemba,4,100,2083-06,2000"]
    rounds = [
      "ward 1\n7 9940\n2 2030",
      "ward 1\n7 empty\n2 2060",
      "ward 1\n7 0090\n2 2090",
      "ward 1\n7 locked\n२ खाली",
    ]
    stdout = "{bills_heading}1,7,75,1750.00,602.50,0.00,0.00,2352.50,estimated,सीता राई\r\n"
      + "1,2,0,540.00,100.00,0.00,0.00,640.00,empty,Pemba\r\n"
    expect run_bills(rows, rounds, print: "bills-csv") == CommandResult { stdout }
  })
}

test "unused columns are ignored in all three files, even with equal or blank names"
    with scenarios {
  with_machine(() => {
    heading = register_heading.replace("\n", ",phone,phone\n")
    write_file("homes", "{heading}1,7,Sita,4,100,2083-06,1000,111,222\n")
    write_file("kartik", "month 2083-07\nward 1\n7 1040\n")
    write_file("prices", two_bands.replace("\n", ",,\n"))
    write_file("paid", "receipt,month,ward,house,amount,note,Note\n1,2083-07,1,7,100,cash,late\n")
    stdout = """
      Bills for 2083-07, in rupees

      ward  house  units  previous  charge  adjusted    paid     due  basis  name
         1      7     40      0.00  260.00      0.00  100.00  160.00  read   Sita

      Owed 160.00, in credit 0.00, paid this month 100.00

      """
    expect run_command("homes kartik --print bills --tariff prices --payments paid")
      == CommandResult { stdout }
  })
}

test "a receipt or a tariff whose rows disagree is refused at the later one" with scenarios {
  with_machine(() => {
    receipts = "{receipts_heading}7,2083-07,1,1,100\n7,2083-08,1,2,100\n"
    expect run_bills(two_wards[..2], ["ward 1\n1 1020\n2 2020"], two_bands, receipts)
      == refused("payments.csv:3: receipt 7 disagrees with its earlier row")
    expect run_bills(two_wards[..1], ["ward 1\n1 1020"], two_bands.replace("100,50", "120,50"))
      == refused("tariff.csv:3: the tariff from 2083-07 has two different minimums")
  })
}

test "a month with no tariff is refused, however old" with scenarios {
  with_machine(() => {
    rounds = ["ward 1\n1 1020", "ward 1\n1 1040", "ward 1\n1 1060"]
    expect run_bills(two_wards[..1], rounds, "{tariff_heading}2083-09,100,20,8\n")
      == refused("no tariff for 2083-07")
  })
}

test "bills need a tariff, files that can be read, and a round for each month" with scenarios {
  (arguments, message) = each(
    ("", "bills need --tariff FILE"),
    (" --tariff lost", "lost: no such file or folder"),
    (" --tariff prices --payments lost", "lost: no such file or folder"),
    (" --tariff prices --payments prices", "prices:1: there's no column called receipt"),
    (" 2083-08.txt --tariff prices", "there are two rounds for 2083-08"),
  )
  print = each("bills", "bills-csv")
  with_sample(() => {
    write_file("prices", two_bands)
    expect run_command("{earlier}{arguments} --print {print}") == refused(message)
  })
}

test "the other outputs read neither the tariff nor the payments" with scenarios {
  command = "{earlier} --print {each("both", "use", "visits", "csv")}"
  with_sample(() => {
    expect run_command("{command} --tariff lost --payments lost") == run_command(command)
  })
}

test "an option that's given twice is refused, whatever is to be printed" with scenarios {
  print = "--print {each("both", "use", "visits", "csv", "bills", "bills-csv")}"
  (options, repeated): (Text, Str) = each(
    ("{print} --tariff tariff.csv --payments a.csv --payments b.csv", "--payments"),
    ("--payments=a.csv {print} --tariff tariff.csv --payments a.csv", "--payments"),
    ("--tariff new.csv {print} --tariff tariff.csv", "--tariff"),
    ("--print use --tariff tariff.csv {print}", "--print"),
  )
  with_sample(() => {
    write_file("a.csv", "{receipts_heading}1,2083-07,3,7,100\n")
    write_file("b.csv", "{receipts_heading}2,2083-07,3,7,60\n")
    write_file("new.csv", "{tariff_heading}2083-07,200,20,9\n")
    outcome = run_command("{earlier} {options}")
    expect outcome.exit_code == 2 and outcome.stdout == ""
    expect outcome.stderr.contains("{repeated} was given twice")
  })
}

// Runs bills for mills that each use 999,999,999 units a month, at the dearest tariff there can be.
fn run_mills(mills: Size, months: Size, print: Str) -> CommandResult {
  var homes: Text = register_heading, first = "month 2083-1\nward 1\n"
  for house in 1..=mills {
    homes.add("1,{house},Mill,9,999999999,2082-12,0\n")
    first.add("{house} 999999999\n")
  }

  write_file("homes", homes)
  write_file("prices", "{tariff_heading}2083-1,9999999.99,0,9999999.99")
  var command = "--print {print} --tariff prices homes"
  for month in 1..=months {
    write_file("round{month}", if month == 1 { first } else { "month 2083-{month}" })
    command.add(" round{month}")
  }

  run_command(command)
}

test "a huge sum is exact, or else refused" with scenarios {
  with_machine(() => {
    too_large = refused("a sum is too large to hold exactly")
    expect run_mills(1, 9, "bills").stdout.contains("Owed 89999999910000000.00,")
    expect run_mills(9, 1, "bills").stdout.contains("Owed 89999999910000000.00,")
    expect run_mills(1, 10, "bills") == too_large
    expect run_mills(1, 10, "bills-csv") == too_large
    expect run_mills(10, 1, "bills") == too_large
    expect run_mills(10, 1, "bills-csv").exit_code == 0
  })
}
