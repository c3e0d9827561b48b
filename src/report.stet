// Lays out each household's use for the treasurer.
import csv
import unicode
import ./book { Page, Statement }

// The reading as the dial shows it, or nothing if there's no real one.
fn reading(row: Statement) -> Text {
  :real(moved) = row.use.basis else return ""
  moved.meter.face(moved.meter.shows)
}

fn basis(row: Statement) -> Text {
  :real(moved) = row.use.basis else return "estimated"
  var marks = List<Str>()
  if row.visit is :seen(:replacement(_), _) { marks.push("replaced") }
  if moved.is_rollover { marks.push("rollover") }
  if row.visit is :seen(_, true) { marks.push("confirmed") }
  described = if marks.is_empty() { "read" } else { marks.join(", ") }
  estimated = row.before.estimates.sum()
  if estimated == 0 { described } else { "{described} ({moved.units} less {estimated} estimated)" }
}

// The name comes last, because terminals disagree about the width of Devanagari.
fn use_rows(page: Page) -> List<List<Text>> {
  var rows: List<List<Text>> = [
    ["ward", "house", "reading", "use", "total", "max", "basis", "name"],
  ]
  for row in page.statements {
    address = row.household.address
    rows.push([
      "{address.ward}",
      "{address.house}",
      reading(row),
      "{row.use.units}",
      "{row.total}",
      "{row.before.maximum}",
      basis(row),
      row.household.name,
    ])
  }

  rows
}

pub fn use_table(page: Page) -> Text {
  columns = unicode.format_table(use_rows(page), [:right, :right, :right, :right, :right, :right])
  "Use in {page.month}\n\n{columns}"
}

// For a spreadsheet. The byte-order mark makes Excel read the names as UTF-8.
pub fn use_csv(page: Page) -> Text {
  var writer = csv.Writer.for_people(',')
  for row in use_rows(page) { writer.write_row(row) }
  "\u{feff}{writer.take_text()}"
}
