// These tests run the real main on a simulated machine.
import server/scenarios { CommandResult, run_command, write_file }
import ./command/helpers { refused, run_village }
import ./fixtures { receipts_heading, register_heading, tariff_heading, two_bands }

const sample: [(Str, [u8])] = embed "../sample/"

// The sample without its latest round, as arguments.
pub const earlier = "register.csv 2083-07.txt 2083-08.txt"

// Runs a scene on a machine that has the command, and no files.
pub fn with_machine(scene: fn()) { scenarios.run(main, autostart: false, scene) }

// Runs a scene on a machine that has the files of sample/ too.
pub fn with_sample(scene: fn()) {
  with_machine(() => {
    for (name, contents) in sample { write_file(name, contents) }
    scene()
  })
}

const sample_use = """
  Use in 2083-09

  ward  house  reading  use  total  max  basis                        name
     3      7     0012   47    132  100  rollover                     सीता राई
     3      2     1270  -10     70   80  read (30 less 40 estimated)  Pemba Sherpa
     3      5            30     90  100  estimated                    हरि गुरुङ
     3      9     0018   38    108  100  replaced                     Maya Tamang
     1      2    21005  305    905  400  read                         Gopal's mill
     1      4            23     71   60  estimated                    धन बहादुर मगर
     1      6            95    280  150  estimated                    Health post

  """

const sample_revisits = """
  Visit again for 2083-09, in walking order

  Ward 3
    House 5, हरि गुरुङ
      The use would be 931 units, over the maximum. If that much was used, add "confirmed".
      Line 5: ५ ५४५१
      Last read 1 month ago, at 4520. Expect 4520 to 4620.
      It may be 4551, typed with two digits swapped.

  Ward 1
    House 4, धन बहादुर मगर
      The door was locked.
      Line 9: 4 locked, gone to Pokhara
      Last read 1 month ago, at 0758. Expect 0758 to 0818.
    House 6, Health post
      The round has no reading for this house.
      Last read 1 month ago, at 6485. Expect 6485 to 6635.

  """

test "the sample village" with scenarios {
  with_sample(() => {
    expect run_command("{earlier} 2083-09.txt")
      == CommandResult { stdout: "{sample_use}\n{sample_revisits}" }
  })
}

const sample_bills = """
  Bills for 2083-09, in rupees

  ward  house  units  previous   charge  adjusted     paid      due  basis               name
     3      7     47    300.00   316.00      0.00   300.00   316.00  read                सीता राई
     3      2     15    520.00   100.00   -160.00   520.00   -60.00  read over 2 months  Pemba Sherpa
     3      5     30    360.00   180.00      0.00     0.00   540.00  estimated           हरि गुरुङ
     3      9     38    440.00   244.00      0.00     0.00   684.00  read                Maya Tamang
     1      2    305   2860.00  3017.50      0.00     0.00  5877.50  read                Gopal's mill
     1      4     23    264.00   124.00      0.00     0.00   388.00  estimated           धन बहादुर मगर
     1      6     95   1572.50   812.50      0.00  1572.50   812.50  estimated           Health post

  Owed 8618.00, in credit 60.00, paid this month 2392.50

  """

test "the sample village's bills" with scenarios {
  with_sample(() => {
    options = "--print bills --tariff tariff.csv --payments payments.csv"
    expect run_command("{earlier} 2083-09.txt {options}") == CommandResult { stdout: sample_bills }
  })
}

test "a line of punctuation changes no bill, under a heading or above the month" with scenarios {
  rule = each("***", "___", "— …", "॥ # tea")
  with_sample(() => {
    typed = scenarios.read_file("2083-09.txt") else panic("the sample has this round")
    write_file("ruled", "{rule}\n{typed.replace("\n", "\n{rule}\n")}")
    options = "--print bills --tariff tariff.csv --payments payments.csv"
    expect run_command("{earlier} ruled {options}") == CommandResult { stdout: sample_bills }
  })
}

test "each part can be printed alone" with scenarios {
  with_sample(() => {
    expect run_command("{earlier} 2083-09.txt --print use").stdout == sample_use
    expect run_command("{earlier} 2083-09.txt --print visits").stdout == sample_revisits
  })
}

test "the CSV keeps a credit as a number, and doesn't let a name run as a formula" with scenarios {
  with_machine(() => {
    write_file("one.csv", "{register_heading}1,1,=Ram,4,50,2083-01,9950")
    write_file("a", "month 2083-02\nward 1\n1 9990")
    write_file("b", "month 2083-03")
    write_file("c", "month 2083-04\nward 1\n1 replaced 2 0 3 digits 5 confirmed")
    expect run_command("one.csv a b c --print csv").stdout
      == "\u{feff}ward,house,reading,use,total,max,basis,name\r\n"
        + `"1","1","00003","-25","55","50","replaced, rollover, confirmed (15 less 40 estimated)",`
        + "\"'=Ram\"\r\n"
  })
}

test "a replacement that's typed again is a plain reading, and agrees with one" with scenarios {
  with_machine(() => {
    rows = ["1,7,Sita", "1,8,Hari", "1,9,Maya"].map(house => "{house},4,100,2083-06,40")
    rounds = [
      "ward 1\n7 replaced 60 0 18\n8 replaced 60 0 18\n9 replaced 60 0 18",
      "ward 1\n7 replaced 60 0 30\n8 replaced 61 0 30\n९ मिटर फेरियो ६० ० ३०\n9 0030",
    ]
    stdout = """
      Use in 2083-08

      ward  house  reading  use  total  max  basis     name
         1      7     0030   12     50  100  read      Sita
         1      8     0030   73    111  100  replaced  Hari
         1      9     0030   12     50  100  read      Maya

      """
    expect run_village(rows, rounds) == CommandResult { stdout }
  })
}

test "a repeat keeps \"confirmed\", ignores \"digits\" and holds nothing back" with scenarios {
  with_machine(() => {
    rows = ["1,7,Sita", "1,8,Hari"].map(house => "{house},4,100,2083-06,3120")
    rounds = [
      "ward 1\n7 replaced 3140 0 18\n8 replaced 3140 0 18",
      "ward 1\n7 0050\n8 replaced 3140 0 500",
      "ward 1\n7 replaced 3140 0 85 digits 5 confirmed\n8 0085",
    ]
    stdout = """
      Use in 2083-09

      ward  house  reading  use  total  max  basis                        name
         1      7     0085   35    105  100  confirmed                    Sita
         1      8     0085   29    105  100  read (67 less 38 estimated)  Hari

      """
    expect run_village(rows, rounds) == CommandResult { stdout }
  })
}

test "only the same replacement settles one that was doubted" with scenarios {
  with_machine(() => {
    rows = ["7,Sita", "2,Pemba", "5,Hari", "9,Maya"].map(house => "1,{house},4,100,2083-06,30")
    rounds = [
      "ward 1\n7 replaced 0060 0 110\n2 replaced 0060 0 110\n5 meter replaced\n"
        + "9 replaced 0060 0 110 confirmed",
      "ward 1\n7 replaced 0150 0 10\n2 replaced 0600 0 130\n5 locked\n9 replaced 0150 0 10",
      "ward 1\n7 replaced 0150 0 25 confirmed\n2 replaced 60 0 150\n5 replaced 0060 0 70\n9 0025",
    ]
    stdout = """
      Use in 2083-09

      ward  house  reading  use  total  max  basis      name
         1      7             0      0  100  estimated  Sita
         1      2     0150  180    180  100  replaced   Pemba
         1      5     0070  100    100  100  replaced   Hari
         1      9     0025   15    205  100  read       Maya

      Visit again for 2083-09, in walking order

      Ward 1
        House 7, Sita
          A different replacement was doubted in 2083-07. Correct that round.
          Line 3: 7 replaced 0150 0 25 confirmed
          The old meter was last read 3 months ago, at 0030.
          If it wasn't replaced, correct the earlier round that says it was.

      """
    expect run_village(rows, rounds, "both") == CommandResult { stdout }
  })
}

test "a replacement that's refused as different isn't remembered" with scenarios {
  with_machine(() => {
    rows = ["7,Sita", "2,Pemba"].map(house => "1,{house},4,100,2083-06,30")
    rounds = [
      "ward 1\n7 replaced 60 0 110 confirmed\n2 replaced 60 0 110",
      "ward 1\n7 replaced 150 0 10\n2 replaced 150 0 10",
      "ward 1\n7 locked\n2 replaced 60 0 150",
      "ward 1\n7 0160\n2 0160",
    ]

    // Both used 340 units. Only Sita's first replacement was corrected in its own round.
    stdout = """
      Use in 2083-10

      ward  house  reading  use  total  max  basis                         name
         1      7     0160  100    340  100  read (150 less 50 estimated)  Sita
         1      2     0160   10    190  100  read                          Pemba

      """
    expect run_village(rows, rounds) == CommandResult { stdout }
  })
}

test "a replacement can roll over, change the dial's length and give a credit" with scenarios {
  with_machine(() => {
    rounds = ["ward 1\n7 9990", "ward 1\n7 locked", "ward 1\n7 replaced 2 0 3 digits 5 confirmed"]
    stdout = """
      Use in 2083-09

      ward  house  reading  use  total  max  basis                                                 name
         1      7    00003  -25     55  100  replaced, rollover, confirmed (15 less 40 estimated)  Sita

      """
    expect run_village(["1,7,Sita,4,100,2083-06,9950"], rounds) == CommandResult { stdout }
  })
}

test "a new meter or three numbers hold back readings, and a new tenant doesn't" with scenarios {
  with_machine(() => {
    rows = ["7,Sita", "2,Pemba", "5,Hari"].map(house => "1,{house},4,100,2083-06,9950")
    rounds = [
      "ward 1\n7 locked, new meter\n2 locked, new tenant\n5 9960 0 20",
      "ward 1\n7 0040\n2 0040\n5 0040",
    ]
    stdout = """
      Use in 2083-08

      ward  house  reading  use  total  max  basis      name
         1      7             0      0  100  estimated  Sita
         1      2     0040   90     90  100  rollover   Pemba
         1      5             0      0  100  estimated  Hari

      Visit again for 2083-08, in walking order

      Ward 1
        House 7, Sita
          A new meter was reported. It needs one line: "replaced OLD_FINAL NEW_START NEW_NOW".
          Line 3: 7 0040
          The old meter was last read 2 months ago, at 9950.
          If it wasn't replaced, correct the earlier round that says it was.
        House 5, Hari
          A new meter was reported. It needs one line: "replaced OLD_FINAL NEW_START NEW_NOW".
          Line 5: 5 0040
          The old meter was last read 2 months ago, at 9950.
          If it wasn't replaced, correct the earlier round that says it was.

      """
    expect run_village(rows, rounds, "both") == CommandResult { stdout }
  })
}

test "a new maximum doesn't reach back over locked months" with scenarios {
  with_machine(() => {
    rows = [
      "1,6,Pemba,4,100,2083-06,1000",
      "1,7,Sita,4,100,2083-06,9000",
      "1,8,Hari,4,100,2083-06,9000",
      "1,9,Maya,4,100,2083-06,9900",
    ]
    locked = "ward 1\n6 locked\n7 locked\n8 locked\n9 locked"
    latest = "ward 1\n6 max 1000\n6 2201\n7 max 1000\n7 0201 confirmed\n"
      + "8 max 1000\n8 0200\n9 max 40\n9 0140"
    stdout = """
      Use in 2083-09

      ward  house  reading   use  total   max  basis      name
         1      6              0      0  1000  estimated  Pemba
         1      7              0      0  1000  estimated  Sita
         1      8     0200  1200   1200  1000  rollover   Hari
         1      9     0140   240    240    40  rollover   Maya

      """
    expect run_village(rows, [locked, locked, latest]) == CommandResult { stdout }
  })
}

test "the range to expect adds up each month's own maximum" with scenarios {
  with_machine(() => {
    rounds = ["ward 1\n7 locked", "ward 1\n7 max 300\n7 locked", "ward 1\n7 max 1000\n7 locked"]
    stdout = """
      Visit again for 2083-09, in walking order

      Ward 1
        House 7, Sita
          The door was locked.
          Line 4: 7 locked
          Last read 3 months ago, at 9000. Expect 9000 to 0400.

      """
    expect run_village(["1,7,Sita,4,100,2083-06,9000"], rounds, "visits")
      == CommandResult { stdout }
  })
}

test "the list gives each doubt its reason, its range and its hints" with scenarios {
  with_machine(() => {
    rows = [
      "1,7,Sita,4,100,2083-06,9950",
      "1,2,Pemba,4,100,2083-06,1000",
      "1,5,Hari,4,100,2083-06,4520",
      "1,9,Mill,4,20000,2083-06,6000",
    ]
    rounds = ["ward 1\n7 9940\n2 1020\n2 1030\n5 45511\n9 1001"]
    stdout = """
      Visit again for 2083-07, in walking order

      Ward 1
        House 7, Sita
          The number went down, and a rollover would be over the maximum.
          Line 3: 7 9940
          Last read 1 month ago, at 9950. Expect 9950 to 0050.
          It may be 9950, typed with one wrong digit.
          If the dial does show this, the last reading may have been too high.
        House 2, Pemba
          The lines disagree. Delete the wrong one, or add "confirmed" to the right one.
          Line 4: 2 1020
          Line 5: 2 1030
          Last read 1 month ago, at 1000. Expect 1000 to 1100.
        House 5, Hari
          A number has more digits than the dial.
          Line 6: 5 45511
          Last read 1 month ago, at 4520. Expect 4520 to 4620.
          It may be 4551, typed with an extra digit.
        House 9, Mill
          A rollover would be 5001 units, more than half the dial. If it did go that far, add "confirmed".
          Line 7: 9 1001
          Last read 1 month ago, at 6000.
          It may be 0101, typed with two digits swapped.
          If it's a new meter, type "replaced OLD_FINAL NEW_START NEW_NOW".
          If the dial does show this, the last reading may have been too high.

      """
    expect run_village(rows, rounds, "visits") == CommandResult { stdout }
  })
}

test "punctuation doesn't let a new meter pass for a rollover" with scenarios {
  with_machine(() => {
    rows = ["7,Sita", "2,Pemba", "5,Hari"].map(house => "1,{house},4,100,2083-06,9950")
      + ["9,Maya", "4,Dhan", "6,Gopal"].map(house => "1,{house},4,100,2083-06,1000")
    write_file("homes", "{register_heading}{rows.join("\n")}")
    write_file(
      "kartik",
      "___\nmonth 2083-07\nward 1\n7 meter replaced!\n२ मिटर फेरियो|\n5 *replaced*\n— …\n"
        + "९ १०४०|\n4 1030\n6 1020\n",
    )
    write_file(
      "mangsir",
      "___\nmonth 2083-08\nward 1\n***\n7 0040\n2 0040\n5 0040\n॥ # tea\n"
        + "9 empty!\n4 1900 confirmed?\n६ १०४५॥\n",
    )
    stdout = """
      Use in 2083-08

      ward  house  reading  use  total  max  basis      name
         1      7             0      0  100  estimated  Sita
         1      2             0      0  100  estimated  Pemba
         1      5             0      0  100  estimated  Hari
         1      9             0     40  100  empty      Maya
         1      4            30     60  100  estimated  Dhan
         1      6     1045   25     45  100  read       Gopal

      """
    expect run_command("homes kartik mangsir --print use") == CommandResult { stdout }
  })
}

test "unusable input gives a reason and no figures" with scenarios {
  (arguments, message) = each(
    ("register.csv lost", "lost: no such file or folder"),
    ("2083-07.txt register.csv", "2083-07.txt:1: there's no column called ward"),
    ("register.csv two", "two:2: each month needs a file of its own"),
    ("{earlier} 2083-08.txt", "there are two rounds for 2083-08"),
    (
      "register.csv 2083-07.txt 2083-09.txt",
      "there's no round for 2083-08. Give one for every month since the register's earliest "
        + "opening reading. If nobody went, a file with just the month will do",
    ),
  )
  with_sample(() => {
    write_file("two", "2083 Kartik\n2083 Mangsir\n")
    expect run_command(arguments) == refused(message)
  })
}

test "the command needs a register and a round" with scenarios {
  with_sample(() => {
    expect run_command(each("", "register.csv")).exit_code == 2
    expect run_command("--help").stdout.contains("REGISTER")
  })
}

test "bills need a tariff, files that can be read, and a round for each month" with scenarios {
  (arguments, message) = each(
    ("", "bills need --tariff FILE"),
    (" --tariff lost", "lost: no such file or folder"),
    (" --tariff prices --payments lost", "lost: no such file or folder"),
    (" --tariff prices --payments prices", "prices:1: there's no column called receipt"),
    (" 2083-08.txt --tariff prices", "there are two rounds for 2083-08"),
  )
  print = each("bills", "bills-csv")
  with_sample(() => {
    write_file("prices", two_bands)
    expect run_command("{earlier}{arguments} --print {print}") == refused(message)
  })
}

test "the other outputs read neither the tariff nor the payments" with scenarios {
  command = "{earlier} --print {each("both", "use", "visits", "csv")}"
  with_sample(() => {
    expect run_command("{command} --tariff lost --payments lost") == run_command(command)
  })
}

test "an option that's given twice is refused, whatever is to be printed" with scenarios {
  print = "--print {each("both", "use", "visits", "csv", "bills", "bills-csv")}"
  (options, repeated): (Text, Str) = each(
    ("{print} --tariff tariff.csv --payments a.csv --payments b.csv", "--payments"),
    ("--payments=a.csv {print} --tariff tariff.csv --payments a.csv", "--payments"),
    ("--tariff new.csv {print} --tariff tariff.csv", "--tariff"),
    ("--print use --tariff tariff.csv {print}", "--print"),
  )
  with_sample(() => {
    write_file("a.csv", "{receipts_heading}1,2083-07,3,7,100\n")
    write_file("b.csv", "{receipts_heading}2,2083-07,3,7,60\n")
    write_file("new.csv", "{tariff_heading}2083-07,200,20,9\n")
    outcome = run_command("{earlier} {options}")
    expect outcome.exit_code == 2 and outcome.stdout == ""
    expect outcome.stderr.contains("{repeated} was given twice")
  })
}
