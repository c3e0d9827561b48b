// Each row's ward and house, or else why the file is refused.
fn read(text: Str) -> Text {
  var rows = List<Text>()
  each_row(text, ["ward", "house"], row => {
    rows.push("{number(row, "ward")}/{number(row, "house")}")
  }) catch e {
    return "{e.line}: {e.message}"
  }

  rows.join(" ")
}

table Unused | heading: Str {
  phone      | "phone"
  capital    | " Phone"
  unnamed    | ""
  space      | " "
  similar    | "wards"
}

// A file with a column for each of `needed`, whose cells count from 1, and others among them.
fn file_with(needed: [Str], others: [(Unused, Size)]) -> Text {
  var columns = List.filled_by(needed.size, at => (needed[at], at + 1))
  for (other, at) in others { columns.insert(at % (columns.size + 1), (other.heading, 99)) }
  heading = columns.map(((name, _)) => name).join(",")
  row = columns.map(((_, value)) => "{value}").join(",")
  "{heading}\n{row}\n"
}

test "unused columns change nothing, whatever they're called and wherever they are" (
  others: List<(Unused, Size)>,
) {
  expect read(file_with(["House", "ward"], others)) == "2/1"
  expect read(file_with(["house"], others)) == "1: there's no column called ward"
  expect read(file_with(["house", "ward", each("house", " WARD")], others))
    == "1: two columns have the same name"
}

test "a row needs one cell for each column, used or not" {
  row = each("1,2", "1,2,3,4", "1,2,3,", ",", "1,2,3,4\"")
  expect read("ward,house,note\n1,1,\"two\nlines\"\n\n{row}\n")
    == "5: {csv.ErrorKind.wrong_cell_count.message()}"
}

expect read("\n\nward,house,ward\n") == "3: two columns have the same name"
expect read("\n\nward\n") == "3: there's no column called house"
