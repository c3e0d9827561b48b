// meterbook REGISTER ROUND...
//
// Keeps nothing between runs: each one works from the opening readings through every round.
import cli
import io
import system
import ./bills
import ./book { Book }
import ./omissions
import ./payments { Receipts }
import ./register { Household }
import ./report
import ./revisits
import ./round { Round }
import ./sheet { Invalid }
import ./tariff

// Works out each household's use or bill in the latest round, and which meters to visit again.
data Options {
  register: cli.File,     // the households in walking order, as CSV
  rounds: RoundFiles,     // a typed round for every month so far, in any order
  print: Output = :both,  // use and visits, just one of them, use as CSV, bills, or bills as CSV
  tariff: cli.File?,      // every tariff so far, as CSV, which bills need
  payments: cli.File?,    // every payment so far, as CSV, for bills
}

type Output = both | use | visits | csv | bills | bills_csv

type RoundFiles = List<cli.File> where it.size > 0

Options is cli.Cli {
  register as "REGISTER", rounds as "ROUND", print as "--print"
}

// Input that nothing can be worked out from.
type Refusal { message: Text }

Refusal is Shown {
  fn text(self) -> Text { @message }
}

fn read_file(file: cli.File) -> Text {
  io.read_text(file.path()) catch e { fail Refusal { message: "{e.unquoted()}" } }
}

fn refusal(file: cli.File, problem: Invalid) -> Refusal {
  Refusal { message: "{file.text()}:{problem.line}: {problem.message}" }
}

fn warn(message: Str) { Log.line("meterbook: {system.unquoted_line(message)}") }

// Names each line that the latest round leaves out, and returns whether there were any. Earlier
// rounds have been billed and can't always be mended, so each of those only gets a count.
// `latest` is the latest round's position.
fn warn_of_strays(
  households: [Household],
  files: [cli.File],
  rounds: [Round],
  latest: Size,
) -> Bool {
  proved require households.all_distinct(household => household.address)

  var has_strays = false
  for at, typed in rounds {
    strays = omissions.left_out(households, typed)
    if strays.is_empty() { continue }
    name = files[at].text()
    if at != latest {
      warn("{name}: {strays.size.with_noun("line", "lines")} left out of this earlier round")
      continue
    }

    has_strays = true
    for stray in strays {
      warn("{name}:{stray.line.number}: left out \"{stray.line.text}\": {stray.problem.message}")
    }
  }

  has_strays
}

// Names each ward that the latest round has no heading for, and returns whether there were any.
fn warn_of_lost_headings(households: [Household], file: cli.File, latest: Round) -> Bool {
  name = file.text()
  wards = omissions.wards_without_heading(households, latest)
  for ward in wards {
    warn("{name}: no heading for ward {ward}, so its readings may have gone to another ward")
  }

  not wards.is_empty()
}

fn render_bills(options: Options, households: [Household], replayed: Book) -> Text {
  tariff_file = options.tariff else fail Refusal { message: "bills need --tariff FILE" }
  schedule = tariff.parse(read_file(tariff_file)) catch Invalid(problem) {
    fail refusal(tariff_file, problem)
  }

  receipts = match options.payments {
    some(file) => payments.parse(read_file(file), households) catch Invalid(problem) {
      fail refusal(file, problem)
    }
    none => Receipts {}
  }

  issued = bills.draw_up(replayed, schedule, receipts)
  if options.print is :bills_csv { return report.bills_csv(issued) }
  report.bills_table(replayed.month, issued)
}

fn render(options: Options, households: [Household], replayed: Book) -> Text {
  match options.print {
    :both => "{report.use_table(replayed)}\n{revisits.list(replayed)}"
    :use => report.use_table(replayed)
    :visits => revisits.list(replayed)
    :csv => report.use_csv(replayed)
    :bills | :bills_csv => render_bills(options, households, replayed)
  }
}

fn run(options: Options) -> u8 {
  households = register.parse(read_file(options.register)) catch Invalid(problem) {
    fail refusal(options.register, problem)
  }

  var rounds = List<Round>()
  for file in options.rounds {
    rounds.push(round.parse(read_file(file)) catch Invalid(problem) { fail refusal(file, problem) })
  }

  latest = rounds.find_max_by(typed => typed.month.count) else panic("there's at least one round")
  has_strays = warn_of_strays(households, options.rounds, rounds, latest)
  has_lost_headings = warn_of_lost_headings(households, options.rounds[latest], rounds[latest])
  output = render(options, households, book.replay(households, rounds))
  io.write_stdout(output) catch e {
    return io.report(3, "meterbook: the output is incomplete: {e}")
  }

  if has_strays or has_lost_headings { 1 } else { 0 }
}

fn main() -> u8 {
  options = cli.read<Options>("meterbook", reject_repeats: true) catch e { return cli.report(e) }
  run(options) catch e {
    warn("{e}")
    2
  }
}
