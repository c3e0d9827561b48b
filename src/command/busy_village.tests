// A simulated village whose households go over their maximums, change them, open late and go away,
// and whose reader types several lines about one house, and reuses old ones. It calls nothing of
// the program's.
import server/scenarios { run_command, write_file }
import /src/fixtures { register_heading }
import /src/main { with_machine }
import ./helpers { distinct_start, in_devanagari }

// Eight months' use or maximum is well under half of the shortest dial.
type HeavyUse = Int where 0 <= it <= 250
type Limit = Int where 0 <= it <= 200
type DialLength = Int where 4 <= it <= 6
type ShortOfZero = Int where 0 <= it <= 300

type Typing =
  | once
  | confirmed
  | twice_after_locked
  | slip_then_confirmed
  | third_line_disagrees
  | slip
  | locked
  | missed

data Fitting { digits: DialLength, short_of_zero: ShortOfZero }

data BusyMonth {
  used: HeavyUse,
  typing: Typing,
  new_maximum: Limit?,
  new_meter: Fitting?,
  is_vacant: Bool,
  reuses_line: Bool,
  is_reversed: Bool,
  is_devanagari: Bool,
}

type BusyMonths = List<(BusyMonth, BusyMonth, BusyMonth)> where it.size <= 8
type LateStart = Int where 0 <= it <= 3

data BusyHouse {
  ward: Int,
  number: Int,
  opened: Int = 0,  // how many rounds come before its first bill
  maximum: Int = 150,
  digits: Int = 4,
  dial: Int = 9800,
  used: Int = 0,
  billed: Int = 0,
  average: Int = 0,
  billed_swap: (Int, Int)? = none,

  // These are since its last real reading. `swap` is the old dial's end and the new one's start.
  months: Int = 0,
  declared: Int = 0,
  unread_use: Int = 0,
  has_wrapped: Bool = false,
  swap: (Int, Int)? = none,
}

fn BusyHouse.run_meter(edit self, units: Int) {
  @used += units
  @unread_use += units
  @dial += units
  if @dial >= 10.pow(@digits) {
    @dial -= 10.pow(@digits)
    @has_wrapped = true
  }
}

// Lives through a month, and returns what the reader types after the house's number.
fn BusyHouse.live(edit self, month: BusyMonth) -> List<Text> {
  @months += 1
  @run_meter(month.used / 2)
  if month.new_meter is some(fitted) and @swap is none {
    size = 10.pow(fitted.digits)
    start = distinct_start(@dial, (-fitted.short_of_zero).floor_mod(size), @billed_swap)
    @swap = (@dial, start)
    @dial = start
    @digits = fitted.digits
  }

  @run_meter(month.used - month.used / 2)
  typed_swap = if @swap is none and month.reuses_line { @billed_swap } else { @swap }
  truth: Text = match typed_swap {
    some((old_final, new_start)) => "replaced {old_final} {new_start} {@dial} digits {@digits}"
    none => "{@dial}"
  }

  slip = "{(@dial + 5000) % 10.pow(@digits)}"
  var lines: List<Text> = match month.typing {
    :once => [truth]
    :confirmed => ["{truth} confirmed"]
    :twice_after_locked => ["locked", truth, truth]
    :slip_then_confirmed => [slip, slip, "{truth} confirmed"]
    :third_line_disagrees => [truth, truth, "{@dial + 1}"]
    :slip => [slip]
    :locked => ["locked"]
    :missed => []
  }

  // Nothing could tell a new meter that's never reported from a slip.
  is_new = month.new_meter is not none and @swap is not none
  if is_new and month.typing is :slip | :locked | :missed { lines.push("replaced") }
  if month.new_maximum is some(maximum) {
    @maximum = maximum
    lines.push("max {maximum}")
  }

  if month.is_vacant { lines.push("empty") }
  if month.is_reversed { lines.reversed() } else { lines }
}

// Bills the month, and returns its row as far as the maximum, and whether the reading is real.
fn BusyHouse.bill(edit self, month: BusyMonth) -> (Text, Bool) {
  @declared += @maximum
  fits = @unread_use <= @declared
  is_real = match month.typing {
    :once | :twice_after_locked => fits
    :confirmed | :slip_then_confirmed => fits or not @has_wrapped
    :third_line_disagrees | :slip | :locked | :missed => false
  }

  (estimate, basis): (Int, Str) = if month.is_vacant {
    (0, "empty")
  } else {
    (min(@average, @maximum), "estimated")
  }

  use = if is_real { @used - @billed } else { estimate }
  @billed += use
  if not is_real {
    return ("{@ward} {@number} {use} {@billed} {@maximum} {basis}", false)
  }

  average = @unread_use / @months
  @billed_swap = @swap else @billed_swap
  @declared = 0
  self = BusyHouse { ..self, average, months: 0, unread_use: 0, has_wrapped: false, swap: none }
  ("{@ward} {@number} {@dial.zero_pad(@digits)} {use} {@used} {@maximum}", true)
}

// Each house on the list to visit again, as in "Ward 2 House 1".
fn listed_houses(output: Str) -> List<Text> {
  var ward = "", listed = List<Text>()
  for line in output.lines() {
    if line.starts_with("Ward") { ward = line }
    if line.starts_with("  House") { listed.push("{ward} {line.trim().cut(',').0}") }
  }

  listed
}

test "a busy village gets the figures and the visits that its true use calls for" (
  opened: LateStart,
  months: BusyMonths,
) with scenarios {
  with_machine(() => {
    // The path leaves ward 2 and comes back, and the reader types it from the far end.
    var houses = [
      BusyHouse { ward: 2, number: 2, opened },
      BusyHouse { ward: 1, number: 1 },
      BusyHouse { ward: 2, number: 1 },
    ]

    rows = houses.map(house => "{house.ward},{house.number},A,4,150,2083-{house.opened + 1},9800")
    write_file("homes", "{register_heading}{rows.join("\n")}")
    var files = ""
    for at, (first, second, third) in months {
      var text = "", figures = List<Text>(), to_visit = List<Text>()
      for index, month in [first, second, third] {
        edit house = houses[index]
        if at < house.opened { continue }
        typed = house.live(month).map(line => "{house.number} {line}\n").join("")
        section = "ward {house.ward}\n{typed}"
        text = if month.is_devanagari { in_devanagari(section) + text } else { section + text }
        (row, is_real) = house.bill(month)
        figures.push(row)
        if not is_real { to_visit.push("Ward {house.ward} House {house.number}") }
      }

      write_file("round{at}", "month 2083-{at + 2}\n{text}")
      files = if first.is_reversed { " round{at}{files}" } else { "{files} round{at}" }
      outcome = run_command("homes{files}")
      expect outcome.exit_code == 0 and outcome.stderr == ""
      table = outcome.stdout.split_text("\n\n").get(1) else panic("the table follows its title")
      expect table.lines()[1..].map(row => row.words().list()[..6].join(" ")) == figures
      expect listed_houses(outcome.stdout) == to_visit
    }
  })
}
