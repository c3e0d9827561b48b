// Lays out each household's use and bill for the treasurer.
import csv
import unicode
import ./bills { Bill }
import ./book { Book, Statement }
import ./month { Month }

// The reading as the dial shows it, or nothing if there's no real one.
fn reading(row: Statement) -> Text {
  :real(moved) = row.use.basis else return ""
  moved.meter.face(moved.meter.shows)
}

fn basis(row: Statement) -> Text {
  if row.use.is_vacant { return "empty" }
  :real(moved) = row.use.basis else return "estimated"
  var labels = List<Str>()
  if row.visit is :seen(:replacement(_), _) { labels.push("replaced") }
  if moved.is_rollover { labels.push("rollover") }
  if row.visit is :seen(_, true) { labels.push("confirmed") }
  described = if labels.is_empty() { "read" } else { labels.join(", ") }
  estimated = row.before.estimates.sum()
  if estimated == 0 { described } else { "{described} ({moved.units} less {estimated} estimated)" }
}

// The name comes last, because terminals disagree about the width of Devanagari.
fn use_rows(book: Book) -> List<List<Text>> {
  var rows: List<List<Text>> = [
    ["ward", "house", "reading", "use", "total", "max", "basis", "name"],
  ]
  for row in book.statements {
    address = row.household.address
    rows.push([
      "{address.ward}",
      "{address.house}",
      reading(row),
      "{row.use.units}",
      "{row.total}",
      "{row.before.maximum}",
      basis(row),
      row.household.name,
    ])
  }

  rows
}

pub fn use_table(book: Book) -> Text {
  columns = unicode.format_table(use_rows(book), [:right, :right, :right, :right, :right, :right])
  "Use in {book.month}\n\n{columns}"
}

// For a spreadsheet. The byte-order mark makes Excel read the names as UTF-8.
fn as_csv(rows: [List<Text>]) -> Text {
  var writer = csv.Writer.for_people(',')
  for row in rows { writer.write_row(row) }
  "\u{feff}{writer.take_text()}"
}

pub fn use_csv(book: Book) -> Text { as_csv(use_rows(book)) }

fn bill_basis(bill: Bill) -> Text {
  match bill.basis {
    :estimated => "estimated"
    :vacant => "empty"
    :read(1) => "read"
    :read(months) => "read over {months} months"
  }
}

fn bill_rows(issued: [Bill]) -> List<List<Text>> {
  var rows: List<List<Text>> = [
    ["ward", "house", "units", "previous", "charge", "adjusted", "paid", "due", "basis", "name"],
  ]
  for bill in issued {
    address = bill.household.address
    rows.push([
      "{address.ward}",
      "{address.house}",
      "{bill.units}",
      "{bill.previous}",
      "{bill.charge}",
      "{bill.adjusted}",
      "{bill.paid}",
      "{bill.due}",
      bill_basis(bill),
      bill.household.name,
    ])
  }

  rows
}

pub fn bills_table(month: Month, issued: [Bill]) -> Text {
  columns = unicode.format_table(bill_rows(issued), [:right; 8])
  total = bills.totals(issued)
  "Bills for {month}, in rupees\n\n{columns}\n"
    + "Owed {total.owed}, in credit {total.in_credit}, paid this month {total.paid}\n"
}

pub fn bills_csv(issued: [Bill]) -> Text { as_csv(bill_rows(issued)) }
