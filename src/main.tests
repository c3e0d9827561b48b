// These tests run the real main on a simulated machine.
import server/scenarios { CommandResult, run_command, write_file }

const sample: [(Str, [u8])] = embed "../sample/"
const earlier = "register.csv 2083-07.txt 2083-08.txt"

fn with_sample(scene: fn()) {
  scenarios.run(main, autostart: false, () => {
    for (name, contents) in sample { write_file(name, contents) }
    scene()
  })
}

const sample_use = """
  Use in 2083-09

  ward  house  reading  use  total  max  basis                        name
     3      7     0012   47    132  100  rollover                     सीता राई
     3      2     1270  -10     70   80  read (30 less 40 estimated)  Pemba Sherpa
     3      5            30     90  100  estimated                    हरि गुरुङ
     3      9     0018   38    108  100  replaced                     Maya Tamang
     1      2    21005  305    905  400  read                         Gopal's mill
     1      4            23     71   60  estimated                    धन बहादुर मगर
     1      6            95    280  150  estimated                    Health post

  """

const sample_revisits = """
  Visit again for 2083-09, in walking order

  Ward 3
    House 5, हरि गुरुङ
      The use would be over the maximum. If the dial does show this, add "confirmed".
      Line 5: ५ ५४५१
      Last read 1 month ago, at 4520. Expect 4520 to 4620.
      It may be 4551, typed with two digits swapped.

  Ward 1
    House 4, धन बहादुर मगर
      The door was locked.
      Line 9: 4 locked, gone to Pokhara
      Last read 1 month ago, at 0758. Expect 0758 to 0818.
    House 6, Health post
      The round has no reading for this house.
      Last read 1 month ago, at 6485. Expect 6485 to 6635.

  """

test "the sample village" with scenarios {
  with_sample(() => {
    expect run_command("{earlier} 2083-09.txt")
      == CommandResult { stdout: "{sample_use}\n{sample_revisits}" }
  })
}

test "each part can be printed alone" with scenarios {
  with_sample(() => {
    expect run_command("{earlier} 2083-09.txt --print use").stdout == sample_use
    expect run_command("{earlier} 2083-09.txt --print visits").stdout == sample_revisits
  })
}

test "the CSV keeps a credit as a number, and doesn't let a name run as a formula" with scenarios {
  with_sample(() => {
    write_file("one.csv", "ward,house,name,digits,max,opened,reading\n1,1,=Ram,4,50,2083-01,9950")
    write_file("a", "month 2083-02\nward 1\n1 9990")
    write_file("b", "month 2083-03")
    write_file("c", "month 2083-04\nward 1\n1 replaced 2 0 3 digits 5 confirmed")
    expect run_command("one.csv a b c --print csv").stdout
      == "\u{feff}ward,house,reading,use,total,max,basis,name\r\n"
        + `"1","1","00003","-25","55","50","replaced, rollover, confirmed (15 less 40 estimated)",`
        + "\"'=Ram\"\r\n"
  })
}

test "a line that's left out is named, and the rest is still worked out" with scenarios {
  with_sample(() => {
    write_file("pus", "2083 Pus\nward 3\n70 12\n7 12\n")
    write_file("magh", "2083 Magh\n")
    latest = run_command("{earlier} pus")
    expect latest.exit_code == 1 and latest.stdout.contains("rollover")
    expect latest.stderr
      == "meterbook: pus:3: left out \"70 12\": the register has no such house in this ward\n"
    later = run_command("{earlier} magh pus")
    expect later.exit_code == 0
    expect later.stderr == "meterbook: pus: 1 line left out of this earlier round\n"
  })
}

test "unusable input gives a reason and no figures" with scenarios {
  (arguments, message) = each(
    ("register.csv lost", "lost: no such file or folder"),
    ("2083-07.txt register.csv", "2083-07.txt:1: there's no column called ward"),
    ("register.csv two", "two:2: each month needs a file of its own"),
    ("{earlier} 2083-08.txt", "there are two rounds for 2083-08"),
  )
  with_sample(() => {
    write_file("two", "2083 Kartik\n2083 Mangsir\n")
    expect run_command(arguments)
      == CommandResult { exit_code: 2, stderr: "meterbook: {message}\n" }
  })
}

test "the command needs a register and a round" with scenarios {
  with_sample(() => {
    expect run_command(each("", "register.csv")).exit_code == 2
    expect run_command("--help").stdout.contains("REGISTER")
  })
}
