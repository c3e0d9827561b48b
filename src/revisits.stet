// The reader's list of meters to visit again.
import printf
import ./account { Reason }
import ./book { Book, Statement }
import ./dial { Doubt, Replacement, Typed }
import ./slips

const replacement_form = "\"replaced OLD_FINAL NEW_START NEW_NOW\""

// What confirming a doubted number would bill. The dial may well show that number and the bill
// still be wrong, if the mistake was in an earlier round.
fn use_if_confirmed(row: Statement) -> Text {
  :seen(sighting, _) = row.visit else panic("only a sighting is doubted")
  :believed(moved) = dial.judge(row.before.meter, sighting, row.before.allowance(), true)
    else panic("confirming settles this doubt")

  // with_noun would add commas, which no other figure has.
  if moved.units == 1 { "1 unit" } else { "{moved.units} units" }
}

fn explanation(row: Statement, reason: Reason) -> Text {
  match reason {
    :locked | :missed if row.use.is_vacant => "The house was empty."
    :locked => "The door was locked."
    :missed => "The round has no reading for this house."
    :garbled => "The line can't be made out."
    :conflicting =>
      "The lines disagree. Delete the wrong one, or add \"confirmed\" to the right one."
    :unsettled_replacement => "A new meter was reported. It needs one line: {replacement_form}."
    :different_replacement(doubted_in) =>
      "A different replacement was doubted in {doubted_in}. Correct that round."
    :doubted(:off_the_dial) => "A number has more digits than the dial."
    :doubted(:too_high) => {
      "The use would be {use_if_confirmed(row)}, over the maximum. "
        + "If that much was used, add \"confirmed\"."
    }
    :doubted(:too_low) => "The number went down, and a rollover would be over the maximum."
    :doubted(:most_of_a_turn) => {
      "A rollover would be {use_if_confirmed(row)}, more than half the dial. "
        + "If it did go that far, add \"confirmed\"."
    }
  }
}

// Where the dial stood, and how far the maximum lets it have gone.
fn expectation(row: Statement) -> Text {
  meter = row.before.meter
  months = (row.before.estimates.size + 1).with_noun("month", "months")
  last = meter.face(meter.shows)
  if row.before.awaited is not none or account.reports_replacement(row.visit) {
    return "The old meter was last read {months} ago, at {last}."
  }

  history = "Last read {months} ago, at {last}."
  size = dial.dial_size(meter.digits)
  allowance = row.before.allowance()
  if allowance >= size { return history }
  "{history} Expect {last} to {meter.face((meter.shows + allowance) % size)}."
}

// What may lie behind a doubted reading.
fn hints(row: Statement, typed: Typed, doubt: Doubt) -> List<Text> {
  meter = row.before.meter
  allowance = row.before.allowance()
  usual = row.before.estimates.sum() + row.use.units
  var lines = List<Text>()
  if slips.guess(meter, typed, allowance, usual) is some(guess) {
    lines.push("It may be {meter.face(guess.meant)}, typed with {guess.slip.description}.")
  }

  if doubt is :too_low | :most_of_a_turn and typed <= allowance {
    lines.push("If it's a new meter, type {replacement_form}.")
  }

  behind = (meter.shows - typed).floor_mod(dial.dial_size(meter.digits))
  if doubt is not :off_the_dial and behind <= allowance {
    lines.push("If the dial does show this, the last reading may have been too high.")
  }

  lines
}

// Whether the new meter's number would follow on from the last reading.
fn may_be_repeated(row: Statement, change: Replacement) -> Bool {
  dial.judge(row.before.meter, :reading(change.new_now), row.before.allowance(), false)
    is :believed(_)
}

fn details(row: Statement, reason: Reason) -> List<Text> {
  var lines: List<Text> = [explanation(row, reason)]
  for line in row.lines {
    lines.push("Line {line.number}: {printf.replace_control_chars(line.text.replace("\t", " "))}")
  }

  lines.push(expectation(row))
  if row.before.awaited is not none {
    lines.push("If it wasn't replaced, correct the earlier round that says it was.")
  }

  if reason is :doubted(doubt) and row.visit is :seen(:reading(typed), _) {
    lines.append(hints(row, typed, doubt))
  }

  if row.visit is :seen(:replacement(change), _) and may_be_repeated(row, change) {
    lines.push("If an earlier round has this replacement, type just the new meter's reading.")
  }

  lines
}

// A house to visit again.
data Stop { row: Statement, reason: Reason, has_heading: Bool }

fn stops(book: Book) -> List<Stop> {
  // Every household without a real reading is listed once, in the book's order, and no other is.
  claim result.map(stop => stop.row) == book.statements.filter(row => row.use.basis is not :real(_))
  claim every stop in result { stop.row.use.basis == :estimated(stop.reason) }

  // A ward's heading is repeated if the path leaves the ward and comes back.
  claim every at, stop in result {
    stop.has_heading
      == (at == 0 or result[at - 1].row.household.address.ward != stop.row.household.address.ward)
  }

  var found = List<Stop>()
  for row in book.statements {
    :estimated(reason) = row.use.basis else continue
    has_heading = found.last()?.row.household.address.ward != row.household.address.ward
    found.push(Stop { row, reason, has_heading })
  }

  found
}

fn Stop.paragraph(self) -> Text {
  address = @row.household.address
  var text: Text = if @has_heading { "\nWard {address.ward}\n" } else { "" }
  text.add("  House {address.house}, {printf.replace_control_chars(@row.household.name)}\n")
  for line in details(@row, @reason) { text.add("    {line}\n") }
  text
}

pub fn list(book: Book) -> Text {
  listed = stops(book)
  if listed.is_empty() { return "No meter needs another visit for {book.month}.\n" }
  body = listed.map(stop => stop.paragraph()).join("")
  "Visit again for {book.month}, in walking order\n{body}"
}
