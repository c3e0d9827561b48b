// The sample village and the command line, on a simulated machine. command/ has the other tests
// that run the real main.
import server/scenarios { CommandResult, run_command, write_file }
import ./command/helpers { refused }
import ./fixtures { receipts_heading, register_heading, tariff_heading, two_bands }

const sample: [(Str, [u8])] = embed "../sample/"

// The sample without its latest round, as arguments.
pub const earlier = "register.csv 2083-07.txt 2083-08.txt"

// Runs a scene on a machine that has the command, and no files.
pub fn with_machine(scene: fn()) { scenarios.run(main, autostart: false, scene) }

// Runs a scene on a machine that has the files of sample/ too.
pub fn with_sample(scene: fn()) {
  with_machine(() => {
    for (name, contents) in sample { write_file(name, contents) }
    scene()
  })
}

const sample_use = """
  Use in 2083-09

  ward  house  reading  use  total  max  basis                        name
     3      7     0012   47    132  100  rollover                     सीता राई
     3      2     1270  -10     70   80  read (30 less 40 estimated)  Pemba Sherpa
     3      5            30     90  100  estimated                    हरि गुरुङ
     3      9     0018   38    108  100  replaced                     Maya Tamang
     1      2    21005  305    905  400  read                         Gopal's mill
     1      4            23     71   60  estimated                    धन बहादुर मगर
     1      6            95    280  150  estimated                    Health post

  """

const sample_revisits = """
  Visit again for 2083-09, in walking order

  Ward 3
    House 5, हरि गुरुङ
      The use would be 931 units, over the maximum. If that much was used, add "confirmed".
      Line 5: ५ ५४५१
      Last read 1 month ago, at 4520. Expect 4520 to 4620.
      It may be 4551, typed with two digits swapped.

  Ward 1
    House 4, धन बहादुर मगर
      The door was locked.
      Line 9: 4 locked, gone to Pokhara
      Last read 1 month ago, at 0758. Expect 0758 to 0818.
    House 6, Health post
      The round has no reading for this house.
      Last read 1 month ago, at 6485. Expect 6485 to 6635.

  """

const sample_bills = """
  Bills for 2083-09, in rupees

  ward  house  units  previous   charge  adjusted     paid      due  basis               name
     3      7     47    300.00   316.00      0.00   300.00   316.00  read                सीता राई
     3      2     15    520.00   100.00   -160.00   520.00   -60.00  read over 2 months  Pemba Sherpa
     3      5     30    360.00   180.00      0.00     0.00   540.00  estimated           हरि गुरुङ
     3      9     38    440.00   244.00      0.00     0.00   684.00  read                Maya Tamang
     1      2    305   2860.00  3017.50      0.00     0.00  5877.50  read                Gopal's mill
     1      4     23    264.00   124.00      0.00     0.00   388.00  estimated           धन बहादुर मगर
     1      6     95   1572.50   812.50      0.00  1572.50   812.50  estimated           Health post

  Owed 8618.00, in credit 60.00, paid this month 2392.50

  """

test "the sample village" with scenarios {
  with_sample(() => {
    expect run_command("{earlier} 2083-09.txt")
      == CommandResult { stdout: "{sample_use}\n{sample_revisits}" }
  })
}

test "the sample village's bills" with scenarios {
  with_sample(() => {
    options = "--print bills --tariff tariff.csv --payments payments.csv"
    expect run_command("{earlier} 2083-09.txt {options}") == CommandResult { stdout: sample_bills }
  })
}

test "a line of punctuation changes no bill, under a heading or above the month" with scenarios {
  rule = each("***", "___", "— …", "॥ # tea")
  with_sample(() => {
    typed = scenarios.read_file("2083-09.txt") else panic("the sample has this round")
    write_file("ruled", "{rule}\n{typed.replace("\n", "\n{rule}\n")}")
    options = "--print bills --tariff tariff.csv --payments payments.csv"
    expect run_command("{earlier} ruled {options}") == CommandResult { stdout: sample_bills }
  })
}

test "each part can be printed alone" with scenarios {
  with_sample(() => {
    expect run_command("{earlier} 2083-09.txt --print use").stdout == sample_use
    expect run_command("{earlier} 2083-09.txt --print visits").stdout == sample_revisits
  })
}

test "the CSV keeps a credit as a number, and doesn't let a name run as a formula" with scenarios {
  with_machine(() => {
    write_file("one.csv", "{register_heading}1,1,=Ram,4,50,2083-01,9950")
    write_file("a", "month 2083-02\nward 1\n1 9990")
    write_file("b", "month 2083-03")
    write_file("c", "month 2083-04\nward 1\n1 replaced 2 0 3 digits 5 confirmed")
    expect run_command("one.csv a b c --print csv").stdout
      == "\u{feff}ward,house,reading,use,total,max,basis,name\r\n"
        + `"1","1","00003","-25","55","50","replaced, rollover, confirmed (15 less 40 estimated)",`
        + "\"'=Ram\"\r\n"
  })
}

test "unusable input gives a reason and no figures" with scenarios {
  (arguments, message) = each(
    ("register.csv lost", "lost: no such file or folder"),
    ("2083-07.txt register.csv", "2083-07.txt:1: there's no column called ward"),
    ("register.csv two", "two:2: each month needs a file of its own"),
    ("{earlier} 2083-08.txt", "there are two rounds for 2083-08"),
    (
      "register.csv 2083-07.txt 2083-09.txt",
      "there's no round for 2083-08. Give one for every month since the register's earliest "
        + "opening reading. If nobody went, a file with just the month will do",
    ),
  )
  with_sample(() => {
    write_file("two", "2083 Kartik\n2083 Mangsir\n")
    expect run_command(arguments) == refused(message)
  })
}

test "the command needs a register and a round" with scenarios {
  with_sample(() => {
    expect run_command(each("", "register.csv")).exit_code == 2
    expect run_command("--help").stdout.contains("REGISTER")
  })
}

test "bills need a tariff, files that can be read, and a round for each month" with scenarios {
  (arguments, message) = each(
    ("", "bills need --tariff FILE"),
    (" --tariff lost", "lost: no such file or folder"),
    (" --tariff prices --payments lost", "lost: no such file or folder"),
    (" --tariff prices --payments prices", "prices:1: there's no column called receipt"),
    (" 2083-08.txt --tariff prices", "there are two rounds for 2083-08"),
  )
  print = each("bills", "bills-csv")
  with_sample(() => {
    write_file("prices", two_bands)
    expect run_command("{earlier}{arguments} --print {print}") == refused(message)
  })
}

test "the other outputs read neither the tariff nor the payments" with scenarios {
  command = "{earlier} --print {each("both", "use", "visits", "csv")}"
  with_sample(() => {
    expect run_command("{command} --tariff lost --payments lost") == run_command(command)
  })
}

test "an option that's given twice is refused, whatever is to be printed" with scenarios {
  print = "--print {each("both", "use", "visits", "csv", "bills", "bills-csv")}"
  (options, repeated): (Text, Str) = each(
    ("{print} --tariff tariff.csv --payments a.csv --payments b.csv", "--payments"),
    ("--payments=a.csv {print} --tariff tariff.csv --payments a.csv", "--payments"),
    ("--tariff new.csv {print} --tariff tariff.csv", "--tariff"),
    ("--print use --tariff tariff.csv {print}", "--print"),
  )
  with_sample(() => {
    write_file("a.csv", "{receipts_heading}1,2083-07,3,7,100\n")
    write_file("b.csv", "{receipts_heading}2,2083-07,3,7,60\n")
    write_file("new.csv", "{tariff_heading}2083-07,200,20,9\n")
    outcome = run_command("{earlier} {options}")
    expect outcome.exit_code == 2 and outcome.stdout == ""
    expect outcome.stderr.contains("{repeated} was given twice")
  })
}
