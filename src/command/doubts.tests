// Numbers that are doubted, and the maximums that they go by.
import server/scenarios { CommandResult }
import /src/main { with_machine }
import ./helpers { run_village }

test "the list gives each doubt its reason, its range and its hints" with scenarios {
  with_machine(() => {
    rows = [
      "1,7,Sita,4,100,2083-06,9950",
      "1,2,Pemba,4,100,2083-06,1000",
      "1,5,Hari,4,100,2083-06,4520",
      "1,9,Mill,4,20000,2083-06,6000",
    ]
    rounds = ["ward 1\n7 9940\n2 1020\n2 1030\n5 45511\n9 1001"]
    stdout = """
      Visit again for 2083-07, in walking order

      Ward 1
        House 7, Sita
          The number went down, and a rollover would be over the maximum.
          Line 3: 7 9940
          Last read 1 month ago, at 9950. Expect 9950 to 0050.
          It may be 9950, typed with one wrong digit.
          If the dial does show this, the last reading may have been too high.
        House 2, Pemba
          The lines disagree. Delete the wrong one, or add "confirmed" to the right one.
          Line 4: 2 1020
          Line 5: 2 1030
          Last read 1 month ago, at 1000. Expect 1000 to 1100.
        House 5, Hari
          A number has more digits than the dial.
          Line 6: 5 45511
          Last read 1 month ago, at 4520. Expect 4520 to 4620.
          It may be 4551, typed with an extra digit.
        House 9, Mill
          A rollover would be 5001 units, more than half the dial. If it did go that far, add "confirmed".
          Line 7: 9 1001
          Last read 1 month ago, at 6000.
          It may be 0101, typed with two digits swapped.
          If it's a new meter, type "replaced OLD_FINAL NEW_START NEW_NOW".
          If the dial does show this, the last reading may have been too high.

      """
    expect run_village(rows, rounds, "visits") == CommandResult { stdout }
  })
}

test "a new maximum doesn't reach back over locked months" with scenarios {
  with_machine(() => {
    rows = [
      "1,6,Pemba,4,100,2083-06,1000",
      "1,7,Sita,4,100,2083-06,9000",
      "1,8,Hari,4,100,2083-06,9000",
      "1,9,Maya,4,100,2083-06,9900",
    ]
    locked = "ward 1\n6 locked\n7 locked\n8 locked\n9 locked"
    latest = "ward 1\n6 max 1000\n6 2201\n7 max 1000\n7 0201 confirmed\n"
      + "8 max 1000\n8 0200\n9 max 40\n9 0140"
    stdout = """
      Use in 2083-09

      ward  house  reading   use  total   max  basis      name
         1      6              0      0  1000  estimated  Pemba
         1      7              0      0  1000  estimated  Sita
         1      8     0200  1200   1200  1000  rollover   Hari
         1      9     0140   240    240    40  rollover   Maya

      """
    expect run_village(rows, [locked, locked, latest]) == CommandResult { stdout }
  })
}

test "the range to expect adds up each month's own maximum" with scenarios {
  with_machine(() => {
    rounds = ["ward 1\n7 locked", "ward 1\n7 max 300\n7 locked", "ward 1\n7 max 1000\n7 locked"]
    stdout = """
      Visit again for 2083-09, in walking order

      Ward 1
        House 7, Sita
          The door was locked.
          Line 4: 7 locked
          Last read 3 months ago, at 9000. Expect 9000 to 0400.

      """
    expect run_village(["1,7,Sita,4,100,2083-06,9000"], rounds, "visits")
      == CommandResult { stdout }
  })
}
