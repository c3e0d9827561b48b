// New meters: reports, repeats, and replacements that are doubted.
import server/scenarios { CommandResult, run_command, write_file }
import /src/fixtures { register_heading }
import /src/main { with_machine }
import ./helpers { refused, run_village }

test "a replacement can roll over, change the dial's length and give a credit" with scenarios {
  with_machine(() => {
    rounds = ["ward 1\n7 9990", "ward 1\n7 locked", "ward 1\n7 replaced 2 0 3 digits 5 confirmed"]
    stdout = """
      Use in 2083-09

      ward  house  reading  use  total  max  basis                                                 name
         1      7    00003  -25     55  100  replaced, rollover, confirmed (15 less 40 estimated)  Sita

      """
    expect run_village(["1,7,Sita,4,100,2083-06,9950"], rounds) == CommandResult { stdout }
  })
}

test "a new meter or three numbers hold back readings, and a new tenant doesn't" with scenarios {
  with_machine(() => {
    rows = ["7,Sita", "2,Pemba", "5,Hari"].map(house => "1,{house},4,100,2083-06,9950")
    rounds = [
      "ward 1\n7 locked, new meter\n2 locked, new tenant\n5 9960 0 20",
      "ward 1\n7 0040\n2 0040\n5 0040",
    ]
    stdout = """
      Use in 2083-08

      ward  house  reading  use  total  max  basis      name
         1      7             0      0  100  estimated  Sita
         1      2     0040   90     90  100  rollover   Pemba
         1      5             0      0  100  estimated  Hari

      Visit again for 2083-08, in walking order

      Ward 1
        House 7, Sita
          A new meter was reported. It needs one line: "replaced OLD_FINAL NEW_START NEW_NOW".
          Line 3: 7 0040
          The old meter was last read 2 months ago, at 9950.
          If it wasn't replaced, correct the earlier round that says it was.
        House 5, Hari
          A new meter was reported. It needs one line: "replaced OLD_FINAL NEW_START NEW_NOW".
          Line 5: 5 0040
          The old meter was last read 2 months ago, at 9950.
          If it wasn't replaced, correct the earlier round that says it was.

      """
    expect run_village(rows, rounds, "both") == CommandResult { stdout }
  })
}

test "punctuation doesn't let a new meter pass for a rollover" with scenarios {
  with_machine(() => {
    rows = ["7,Sita", "2,Pemba", "5,Hari"].map(house => "1,{house},4,100,2083-06,9950")
      + ["9,Maya", "4,Dhan", "6,Gopal"].map(house => "1,{house},4,100,2083-06,1000")
    write_file("homes", "{register_heading}{rows.join("\n")}")
    write_file(
      "kartik",
      "___\nmonth 2083-07\nward 1\n7 meter replaced!\n२ मिटर फेरियो|\n5 *replaced*\n— …\n"
        + "९ १०४०|\n4 1030\n6 1020\n",
    )
    write_file(
      "mangsir",
      "___\nmonth 2083-08\nward 1\n***\n7 0040\n2 0040\n5 0040\n॥ # tea\n"
        + "9 empty!\n4 1900 confirmed?\n६ १०४५॥\n",
    )
    stdout = """
      Use in 2083-08

      ward  house  reading  use  total  max  basis      name
         1      7             0      0  100  estimated  Sita
         1      2             0      0  100  estimated  Pemba
         1      5             0      0  100  estimated  Hari
         1      9             0     40  100  empty      Maya
         1      4            30     60  100  estimated  Dhan
         1      6     1045   25     45  100  read       Gopal

      """
    expect run_command("homes kartik mangsir --print use") == CommandResult { stdout }
  })
}

test "a replacement that's typed again is a plain reading, and agrees with one" with scenarios {
  with_machine(() => {
    rows = ["1,7,Sita", "1,8,Hari", "1,9,Maya"].map(house => "{house},4,100,2083-06,40")
    rounds = [
      "ward 1\n7 replaced 60 0 18\n8 replaced 60 0 18\n9 replaced 60 0 18",
      "ward 1\n7 replaced 60 0 30\n8 replaced 61 0 30\n९ मिटर फेरियो ६० ० ३०\n9 0030",
    ]
    stdout = """
      Use in 2083-08

      ward  house  reading  use  total  max  basis     name
         1      7     0030   12     50  100  read      Sita
         1      8     0030   73    111  100  replaced  Hari
         1      9     0030   12     50  100  read      Maya

      """
    expect run_village(rows, rounds) == CommandResult { stdout }
  })
}

test "a repeat keeps \"confirmed\", ignores \"digits\" and holds nothing back" with scenarios {
  with_machine(() => {
    rows = ["1,7,Sita", "1,8,Hari"].map(house => "{house},4,100,2083-06,3120")
    rounds = [
      "ward 1\n7 replaced 3140 0 18\n8 replaced 3140 0 18",
      "ward 1\n7 0050\n8 replaced 3140 0 500",
      "ward 1\n7 replaced 3140 0 85 digits 5 confirmed\n8 0085",
    ]
    stdout = """
      Use in 2083-09

      ward  house  reading  use  total  max  basis                        name
         1      7     0085   35    105  100  confirmed                    Sita
         1      8     0085   29    105  100  read (67 less 38 estimated)  Hari

      """
    expect run_village(rows, rounds) == CommandResult { stdout }
  })
}

test "only the same replacement settles one that was doubted" with scenarios {
  with_machine(() => {
    rows = ["7,Sita", "2,Pemba", "5,Hari", "9,Maya"].map(house => "1,{house},4,100,2083-06,30")
    rounds = [
      "ward 1\n7 replaced 0060 0 110\n2 replaced 0060 0 110\n5 meter replaced\n"
        + "9 replaced 0060 0 110 confirmed",
      "ward 1\n7 replaced 0150 0 10\n2 replaced 0600 0 130\n5 locked\n9 replaced 0150 0 10",
      "ward 1\n7 replaced 0150 0 25 confirmed\n2 replaced 60 0 150\n5 replaced 0060 0 70\n9 0025",
    ]
    stdout = """
      Use in 2083-09

      ward  house  reading  use  total  max  basis      name
         1      7             0      0  100  estimated  Sita
         1      2     0150  180    180  100  replaced   Pemba
         1      5     0070  100    100  100  replaced   Hari
         1      9     0025   15    205  100  read       Maya

      Visit again for 2083-09, in walking order

      Ward 1
        House 7, Sita
          A different replacement was doubted in 2083-07. Correct that round.
          Line 3: 7 replaced 0150 0 25 confirmed
          The old meter was last read 3 months ago, at 0030.
          If it wasn't replaced, correct the earlier round that says it was.

      """
    expect run_village(rows, rounds, "both") == CommandResult { stdout }
  })
}

test "a replacement that's refused as different isn't remembered" with scenarios {
  with_machine(() => {
    rows = ["7,Sita", "2,Pemba"].map(house => "1,{house},4,100,2083-06,30")
    rounds = [
      "ward 1\n7 replaced 60 0 110 confirmed\n2 replaced 60 0 110",
      "ward 1\n7 replaced 150 0 10\n2 replaced 150 0 10",
      "ward 1\n7 locked\n2 replaced 60 0 150",
      "ward 1\n7 0160\n2 0160",
    ]

    // Both used 340 units. Only Sita's first replacement was corrected in its own round.
    stdout = """
      Use in 2083-10

      ward  house  reading  use  total  max  basis                         name
         1      7     0160  100    340  100  read (150 less 50 estimated)  Sita
         1      2     0160   10    190  100  read                          Pemba

      """
    expect run_village(rows, rounds) == CommandResult { stdout }
  })
}
