// Helpers for the tests in this folder, which run the whole command on a simulated machine.
import server/scenarios { CommandResult, run_command, write_file }
import /src/fixtures { register_heading, two_bands }

// Writes a register, and rounds for 2083-07 and the months after it. Returns the files' names.
fn write_village(rows: [Str], rounds: [Str]) -> Text {
  write_file("homes", register_heading + rows.join("\n"))
  var files = "homes"
  for at, lines in rounds {
    write_file("round{at}", "month {2083 + (at + 6) / 12}-{(at + 6) % 12 + 1}\n{lines}\n")
    files.add(" round{at}")
  }

  files
}

pub fn run_village(rows: [Str], rounds: [Str], print: Str = "use") -> CommandResult {
  run_command("--print {print} {write_village(rows, rounds)}")
}

pub fn run_bills(
  rows: [Str],
  rounds: [Str],
  tariffs: Str = two_bands,
  receipts: Str? = none,
  print: Str = "bills",
) -> CommandResult {
  write_file("tariff.csv", tariffs)
  var options = "--print {print} --tariff tariff.csv"
  if receipts is some(text) {
    write_file("payments.csv", text)
    options.add(" --payments payments.csv")
  }

  run_command("{options} {write_village(rows, rounds)}")
}

// The warning that a round has no heading for a ward.
pub fn no_heading(file: Str, ward: Int) -> Text {
  "meterbook: {file}: no heading for ward {ward}, so its readings may have gone to another ward\n"
}

pub fn refused(message: Str) -> CommandResult {
  CommandResult { exit_code: 2, stderr: "meterbook: {message}\n" }
}

pub fn in_devanagari(line: Str) -> Text {
  var typed = line.replace("locked", "ताला").replace("replaced", "फेरियो").replace("ward", "वडा")
  typed = typed.replace("confirmed", "पक्का").replace("digits", "अंक").replace("max", "सीमा")
  typed = typed.replace("empty", "खाली")
  for value, digit in "०१२३४५६७८९".char_list() { typed = typed.replace("{value}", "{digit}") }
  typed
}

// Where a new meter starts. With both numbers of the swap before, it would pass for a repeat.
pub fn distinct_start(old_final: Int, start: Int, before: (Int, Int)?) -> Int {
  if before == (old_final, start) { (start - 1).abs() } else { start }
}

pub const two_wards: [Str] = [
  "1,1,Sita,4,100,2083-06,1000",
  "1,2,Hari,4,100,2083-06,2000",
  "2,1,Maya,4,100,2083-06,1030",
]

pub const bills_heading =
  "\u{feff}ward,house,units,previous,charge,adjusted,paid,due,basis,name\r\n"
