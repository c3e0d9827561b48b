// What becomes of each typed line: it's blank, reaches its house, or is named as left out.
import server/scenarios { CommandResult, run_command, write_file }
import /src/fixtures { register_heading }
import /src/main { earlier, with_machine, with_sample }
import ./helpers { in_devanagari, no_heading, run_village }

test "a line that's left out is named, and the rest is still worked out" with scenarios {
  with_sample(() => {
    write_file("pus", "2083 Pus\nward 3\n70 12\n7 12\nward 1\n")
    write_file("magh", "2083 Magh\n")
    latest = run_command("{earlier} pus")
    expect latest.exit_code == 1 and latest.stdout.contains("rollover")
    expect latest.stderr
      == "meterbook: pus:3: left out \"70 12\": the register has no such house in this ward\n"
    later = run_command("{earlier} magh pus")
    expect later.exit_code == 0
    expect later.stderr == "meterbook: pus: 1 line left out of this earlier round\n"
  })
}

test "a second maximum, a mistyped heading and the line under it are each named" with scenarios {
  with_machine(() => {
    rows = [
      "1,7,Sita,4,100,2083-06,1000",
      "1,2,Pemba,4,100,2083-06,2000",
      "2,7,Maya,4,100,2083-06,1010",
    ]
    rounds = ["ward 1\n7 max 150\n7 max 50\n7 1120\nwrad 2\n2 2030\nward 2\n7 1035"]
    stdout = """
      Use in 2083-07

      ward  house  reading  use  total  max  basis      name
         1      7     1120  120    120  150  read       Sita
         1      2             0      0  100  estimated  Pemba
         2      7     1035   25     25  100  read       Maya

      """
    stderr = """
      meterbook: round0:4: left out "7 max 50": an earlier line gives this house another maximum
      meterbook: round0:6: left out "wrad 2": this is neither a heading nor a house's line
      meterbook: round0:7: left out "2 2030": this needs a ward heading above it, and no line between that may be another

      """
    expect run_village(rows, rounds) == CommandResult { exit_code: 1, stdout, stderr }
  })
}

test "an earlier round's lines are only counted, even if it's given last" with scenarios {
  with_machine(() => {
    write_file("homes", "{register_heading}1,7,Sita,4,100,2083-06,1000\n")
    write_file("mangsir", "२०८३ मंसिर\nवडा नं. १ तल्लो गाउँ\n७ १0७5\n")
    write_file("kartik", "2083 Kartik\n1 ward\n7 1040\n70 1040\n")
    stdout = """
      Use in 2083-08

      ward  house  reading  use  total  max  basis  name
         1      7     1075   35     75  100  read   Sita

      No meter needs another visit for 2083-08.

      """
    stderr = "meterbook: kartik: 1 line left out of this earlier round\n"
    expect run_command("homes mangsir kartik") == CommandResult { stdout, stderr }
  })
}

test "a line that says no neither confirms a number nor marks a house empty" with scenarios {
  with_machine(() => {
    rows = ["7,Sita", "2,Pemba", "5,Hari", "9,Maya"].map(house => "1,{house},4,100,2083-06,1000")
    rounds = [
      "ward 1\n7 1040\n2 1040\n5 1040\n9 no. house 1040",
      "ward 1\n7 1900 confirmed: no\n२ १९०० no पक्का\n5 empty: no\n"
        + "house no. 9 1900 confirmed # no dog",
    ]
    stdout = """
      Use in 2083-08

      ward  house  reading  use  total  max  basis      name
         1      7            40     80  100  estimated  Sita
         1      2            40     80  100  estimated  Pemba
         1      5            40     80  100  estimated  Hari
         1      9     1900  860    900  100  confirmed  Maya

      Visit again for 2083-08, in walking order

      Ward 1
        House 7, Sita
          The line can't be made out.
          Line 3: 7 1900 confirmed: no
          Last read 1 month ago, at 1040. Expect 1040 to 1140.
        House 2, Pemba
          The line can't be made out.
          Line 4: २ १९०० no पक्का
          Last read 1 month ago, at 1040. Expect 1040 to 1140.
        House 5, Hari
          The line can't be made out.
          Line 5: 5 empty: no
          Last read 1 month ago, at 1040. Expect 1040 to 1140.

      """
    expect run_village(rows, rounds, "both") == CommandResult { stdout }
  })
}

test "the list quotes everyday remarks in Nepali, and says \"1 unit\"" with scenarios {
  with_machine(() => {
    rows = [
      "1,7,Sita,4,100,2083-06,1000",
      "1,2,Pemba,4,100,2083-06,2000",
      "1,5,Hari,4,100,2083-06,3000",
      "1,9,Maya,4,0,2083-06,4000",
    ]
    rounds = ["ward 1\n७ बा घरमा छैनन्\n२ ढोका बन्द, २ वटा कुकुर\n५ ३०६०\n9 4001"]
    stdout = """
      Use in 2083-07

      ward  house  reading  use  total  max  basis      name
         1      7             0      0  100  estimated  Sita
         1      2             0      0  100  estimated  Pemba
         1      5     3060   60     60  100  read       Hari
         1      9             0      0    0  estimated  Maya

      Visit again for 2083-07, in walking order

      Ward 1
        House 7, Sita
          The line can't be made out.
          Line 3: ७ बा घरमा छैनन्
          Last read 1 month ago, at 1000. Expect 1000 to 1100.
        House 2, Pemba
          The door was locked.
          Line 4: २ ढोका बन्द, २ वटा कुकुर
          Last read 1 month ago, at 2000. Expect 2000 to 2100.
        House 9, Maya
          The use would be 1 unit, over the maximum. If that much was used, add "confirmed".
          Line 6: 9 4001
          Last read 1 month ago, at 4000. Expect 4000 to 4000.
          It may be 4000, typed with one wrong digit.

      """
    expect run_village(rows, rounds, "both") == CommandResult { stdout }
  })
}

type Small = Int where 1 <= it <= 3
type BadHeading = word_first | number_first | two_numbers

type TypedLine =
  | heading(ward: Small, is_number_first: Bool)
  | bad_heading(ward: Small, BadHeading)
  | reading(house: Small)
  | locked(house: Small)
  | garbled(house: Small)
  | empty(house: Small)
  | maximum(house: Small, units: Small)
  | fillers(house: Small)
  | note
  | punctuation(Small)
  | month_again

type TypedLines = List<(TypedLine, Bool)> where it.size <= 30

// A reading is far over the maximum, so that the list to visit again quotes it.
fn TypedLine.typed(self) -> Text {
  match self {
    :heading(ward, false) => "ward {ward}"
    :heading(ward, true) => "{ward} ward"
    :bad_heading(ward, :word_first) => "wrad {ward}"
    :bad_heading(ward, :number_first) => "{ward} wrad"
    :bad_heading(ward, :two_numbers) => "ward {ward} 1"
    :reading(house) => "{house} 5000"
    :locked(house) => "{house} locked"
    :garbled(house) => "{house} 5o0"
    :empty(house) => "{house} empty"
    :maximum(house, units) => "{house} max {units}"
    :fillers(house) => "house #{house} 5000"
    :note => "# tea"
    :punctuation(kind) => ["***", "— …", "? ॥ # tea"][kind - 1]
    :month_again => "2083 Jeth"
  }
}

test "each line is quoted under its own house, sets its maximum, or is named as left out" (
  lines: TypedLines,
) with scenarios {
  with_machine(() => {
    // Ward 2's house 2 isn't open yet, and there's no ward 3 or house 3.
    open = [(2, 1), (1, 2), (1, 1)]
    rows = open.map(((ward, house)) => "{ward},{house},A,4,9,2083-1,0\n").join("")
    write_file("homes", "{register_heading}{rows}2,2,A,4,9,2083-2,0")
    var text = "month 2083-2\n", ward = 0, headed = List<Int>(), left_out = List<Text>()
    var quoted = open.map(address => "House {address.1}, A"), maximums = [9, 9, 9]
    for at, (line, is_devanagari) in lines {
      typed: Text = if is_devanagari { in_devanagari(line.typed()) } else { line.typed() }
      text.add("{typed}\n")
      match line {
        :note | :punctuation(_) | :month_again => continue
        :heading(number, _) => {
          ward = number
          headed.push(number)
          continue
        }
        :bad_heading(_, _) => ward = 0
        :fillers(_) => {}
        :reading(house) | :locked(house) | :garbled(house) | :empty(house) => if open.find(
          (ward, house)
        ) is some(index) {
          quoted[index].add("|Line {at + 2}: {typed}")
          continue
        }
        :maximum(house, units) => if open.find((ward, house)) is some(index) {
          if maximums[index] == 9 { maximums[index] = units }
          if maximums[index] == units { continue }
        }
      }

      left_out.push("meterbook: round:{at + 2}: left out \"{typed}\"")
    }

    write_file("round", text)
    outcome = run_command("homes round")
    nobody_went = lines.all(((line, _)) => line is :note | :punctuation(_) | :month_again)
    unheaded = [2, 1].filter(number => not nobody_went and not headed.has(number))
    warnings = unheaded.map(number => no_heading("round", number)).join("")
    expect outcome.exit_code == if left_out.is_empty() and unheaded.is_empty() { 0 } else { 1 }
    expect outcome.stderr.ends_with(warnings)
    expect outcome.stderr.trim_suffix(warnings).lines().map(line => Text(line.cut_last(':').0))
      == left_out
    printed = outcome.stdout.lines().map(line => line.trim())
    expect printed[3..6].map(row => row.words().list()[4].to_int() else 0) == maximums
    expect printed.filter(line => line.starts_with("House") or line.starts_with("Line")).join("|")
      == quoted.join("|")
  })
}
