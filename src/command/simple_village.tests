// A simulated village of two houses. It knows what each household really used, and calls nothing of
// the program's.
import server/scenarios { run_command, write_file }
import /src/fixtures { register_heading }
import /src/main { with_machine }
import ./helpers { distinct_start, in_devanagari }

type TrueUse = Int where 0 <= it <= 100
type Position = Int where 0 <= it < 10_000

type Happening =
  | read
  | locked
  | missed
  | wild_slip
  | swapped_meter(start: Position, is_reported_badly: Bool)

data HouseMonth { used: TrueUse, happening: Happening, is_devanagari: Bool }

// Few enough months that a slip of half the dial can never fit the maximum.
type Months = List<(HouseMonth, HouseMonth)> where it.size <= 8

data TrueHouse {
  dial: Position,
  used: Int = 0,
  unreported_swap: (Position, Position)? = none,  // the old dial's end, and the new one's start
  latest_swap: (Int, Int)? = none,
}

// Lives through a month. Returns what the reader types, and whether it's a true reading.
fn TrueHouse.live(edit self, month: HouseMonth) -> (Text, Bool) {
  for _ in 0..month.used {
    @dial = if @dial == 9999 { 0 } else { @dial + 1 }
  }

  @used += month.used
  match month.happening {
    :locked => return ("1 locked", false)
    :missed => return ("", false)
    :wild_slip => return ("1 {(@dial + 5000) % 10_000}", false)
    :swapped_meter(drawn, is_reported_badly) if @unreported_swap is none => {
      start = Position(distinct_start(@dial, drawn, @latest_swap))
      @latest_swap = (@dial, start)
      @unreported_swap = (@dial, start)
      @dial = start
      if is_reported_badly { return ("1 replaced {start}", false) }
    }
    :swapped_meter(_, _) => return ("1 {@dial}", false)  // The reader forgets the earlier swap.
    :read => {}
  }

  (old_final, new_start) = @unreported_swap.take() else return ("1 {@dial}", true)
  ("1 replaced {old_final} {new_start} {@dial}", true)
}

test "at each true reading, the bills so far add up to what was really used" (
  opening: Position,
  months: Months,
) with scenarios {
  with_machine(() => {
    // Both are house 1. The register walks ward 2 first, and the reader types ward 1 first.
    var houses = [TrueHouse { dial: opening }, TrueHouse { dial: 9900 }], billed = [0, 0]
    write_file(
      "homes",
      "{register_heading}2,1,B,4,100,2082-12,9900\n" + "1,1,A,4,100,2082-12,{opening}\n",
    )

    var command = "homes"
    for at, (first, second) in months {
      var text = "month 2083-{at + 1}\n", is_true = [false, false]
      for index, month in [first, second] {
        (line, is_reading) = houses[index].live(month)
        is_true[index] = is_reading
        text.add(
          "ward {index + 1}\n{if month.is_devanagari { in_devanagari(line) } else { line }}\n"
        )
      }

      write_file("round{at}", text)
      command.add(" round{at}")
      outcome = run_command(command)
      expect outcome.exit_code == 0 and outcome.stderr == ""
      lines = outcome.stdout.lines()
      var to_visit = List<Text>()
      for row, index in [1, 0] {
        cells = lines[3 + row].words().list()
        use = cells[if is_true[index] { 3 } else { 2 }].to_int() else panic("use is a number")
        billed[index] += use
        expect cells.has("estimated") == not is_true[index]
        if is_true[index] {
          expect billed[index] == houses[index].used
        } else {
          expect 0 <= use <= 100
          to_visit.push("Ward {index + 1}")
        }
      }

      expect lines.filter(line => line.starts_with("Ward")).join(",") == to_visit.join(",")
    }
  })
}
