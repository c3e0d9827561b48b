// Ward headings that are lost, or taken for something else.
import server/scenarios { CommandResult, run_command, write_file }
import /src/fixtures { register_heading }
import /src/main { earlier, with_machine, with_sample }
import ./helpers { no_heading, run_village, two_wards }

test "a heading that's read as a house's line doesn't send readings to the wrong ward"
    with scenarios {
  heading = each("1 new ward", "9 replaced 3140 0 18 ward 1", "9 3140 ward 1 4 80", "9 ताला वडा १")
  with_sample(() => {
    write_file("pus", "2083 Pus\nward 3\n2 locked\n{heading}\n2 1300\n")
    outcome = run_command("{earlier} pus --print use")
    expect not outcome.stdout.contains("1300")
    expect outcome.exit_code == 1 and outcome.stderr.contains("pus:5: left out \"2 1300\"")
  })
}

test "the treasurer is warned when a lost heading bills the wrong ward" with scenarios {
  heading = each("२ नं.", "2 vrd")
  with_machine(() => {
    stdout = """
      Use in 2083-07

      ward  house  reading  use  total  max  basis      name
         1      1     1075   75     75  100  read       Sita
         1      2             0      0  100  estimated  Hari
         2      1             0      0  100  estimated  Maya

      """
    expect run_village(two_wards, ["ward 1\n1 locked\n2 2040\n{heading}\n1 1075"])
      == CommandResult { exit_code: 1, stdout, stderr: no_heading("round0", 2) }
  })
}

test "the treasurer is warned of a heading that's a note, misnumbered or missing" with scenarios {
  heading = each("# ward 2", "ward 1", "")
  with_machine(() => {
    stdout = """
      Use in 2083-07

      ward  house  reading  use  total  max  basis      name
         1      1             0      0  100  estimated  Sita
         1      2     2040   40     40  100  read       Hari
         2      1             0      0  100  estimated  Maya

      """
    expect run_village(two_wards, ["ward 1\n1 1020\n2 2040\n{heading}\n1 1075"])
      == CommandResult { exit_code: 1, stdout, stderr: no_heading("round0", 2) }
  })
}

test "a bare heading, a ward with nobody to bill and an earlier round need no warning"
    with scenarios {
  with_machine(() => {
    rounds = ["ward 1\n1 1020\n2 2040", "वडा २\nward 1\n1 1045\n2 2070"]
    stdout = """
      Use in 2083-08

      ward  house  reading  use  total  max  basis      name
         1      1     1045   25     45  100  read       Sita
         1      2     2070   30     70  100  read       Hari
         2      1             0      0  100  estimated  Maya

      """
    expect run_village(two_wards + ["3,1,Pemba,4,100,2083-08,0"], rounds)
      == CommandResult { stdout }
  })
}

test "a round for which nobody went needs no headings" with scenarios {
  with_machine(() => {
    rounds = ["ward 1\n1 1020\n2 2040\nward 2\n1 1075", "\n# landslide, nobody went"]
    stdout = """
      Use in 2083-08

      ward  house  reading  use  total  max  basis      name
         1      1            20     40  100  estimated  Sita
         1      2            40     80  100  estimated  Hari
         2      1            45     90  100  estimated  Maya

      """
    expect run_village(two_wards, rounds) == CommandResult { stdout }
  })
}

type Ward = Int where 1 <= it <= 3
type Heading = right | only_number | beyond_recognition | note | remark | missing | numbered(Ward)

fn Heading.typed(self, ward: Int) -> Text {
  match self {
    :right => "ward {ward}"
    :only_number => "{ward} नं."
    :beyond_recognition => "{ward} vrd"
    :note => "# ward {ward}"
    :remark => "1 locked, on to ward {ward}"
    :missing => ""
    :numbered(other) => "ward {other}"
  }
}

test "each ward with someone to bill is warned of just when its heading is lost, however that was" (
  headings: [Heading; 3],
  are_open: [Bool; 3],
  is_latest_first: Bool,
) with scenarios {
  with_machine(() => {
    // Each ward has houses 1 to 3, so a heading that passes for a house's line isn't left out.
    var homes: Text = register_heading, text = "month 2083-3\n"
    var expected = ""
    for at, heading in headings {
      ward = at + 1
      opened = if are_open[at] { 1 } else { 3 }
      for house in 1..=3 { homes.add("{ward},{house},A,4,100,2083-{opened},0\n") }
      text.add("{heading.typed(ward)}\n1 {ward * 10}\n")
      has_heading =
        heading is :right or headings.any(other => other is :numbered(number) and number == ward)
      if are_open[at] and not has_heading { expected.add(no_heading("latest", ward)) }
    }

    write_file("homes", homes)
    write_file("earlier", "month 2083-2\nward 1")
    write_file("latest", text)
    files: Str = if is_latest_first { "latest earlier" } else { "earlier latest" }
    outcome = run_command("homes {files}")
    expect outcome.stderr.lines().filter(line => not line.contains("left out")) == expected.lines()
    expect outcome.exit_code == if outcome.stderr.is_empty() { 0 } else { 1 }
  })
}
