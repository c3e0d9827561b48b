// A simulated village with tariffs and payments. It deals units out one at a time, prices every
// month afresh, and calls nothing of the program's. Its months are numbered within 2083, and its
// money is in paisa.
import server/scenarios { run_command, write_file }
import /src/fixtures { receipts_heading, register_heading, tariff_heading }
import /src/main { with_machine }
import ./helpers { in_devanagari }

type TrueUse = Int where 0 <= it <= 100
type HouseNumber = Int where 1 <= it <= 3
type LateStart = Int where 0 <= it <= 3
type Paisa = Int where 0 <= it <= 999_999_999
type MonthNumber = Int where 1 <= it <= 10
type FewBands = List<(TrueUse, Paisa)> where 1 <= it.size <= 4

data TrueTariff { minimum: Paisa, bands: FewBands }
data TruePayment { month: MonthNumber, house: HouseNumber, paisa: Paisa, is_typed_twice: Bool }

// What each of three houses used, and whether its meter was read. The third is never marked empty.
data BilledMonth { houses: [(TrueUse, Bool); 3], are_vacant: [Bool; 2], new_tariff: TrueTariff? }

type BilledMonths = List<BilledMonth> where 1 <= it.size <= 8

fn as_rupees(paisa: Int) -> Text {
  "{if paisa < 0 { "-" } else { "" }}{paisa.abs() / 100}.{(paisa.abs() % 100).zero_pad(2)}"
}

fn TrueTariff.rows(self, month: Int) -> Text {
  Map.of_pairs(@bands)
    .map((above, rate) => "2083-{month},{as_rupees(@minimum)},{above},{as_rupees(rate)}\n")
    .join("")
}

fn TrueTariff.cost(self, units: Int) -> Int {
  rates = Map.of_pairs(@bands)
  var cost: Int = @minimum, rate = 0
  for used in 0..units {
    if TrueUse.of(used) is some(above) { rate = rates.get(above) else rate }
    cost += rate
  }

  cost
}

data BilledHouse {
  units: List<Int> = [],  // what each month is now charged on
  tariffs: List<TrueTariff> = [],
  dial: Int = 0,
  last_reading: Int = 0,
  unread: Int = 0,
  occupied: List<Int> = [],  // the unread months that weren't empty, latest first
  average: Int = 0,
}

fn BilledHouse.cost(self, months: Int) -> Int {
  var cost = 0
  for at in 0..months { cost += @tariffs[at].cost(@units[at]) }
  cost
}

// Lives through a month, and returns its bill's basis.
fn BilledHouse.live(
  edit self,
  used: Int,
  is_read: Bool,
  is_vacant: Bool,
  in_force: TrueTariff,
) -> Text {
  @dial += used
  @unread += 1
  @tariffs.push(in_force)
  latest = @units.size
  @units.push(if is_vacant { 0 } else { @average })
  if not is_vacant { @occupied.insert(0, latest) }
  if not is_read {
    return if is_vacant { "empty" } else { "estimated" }
  }

  months = replace(edit @unread, 0)
  shown = @dial - @last_reading
  @last_reading = @dial
  @average = shown / months
  for back in 0..months { @units[latest - back] = 0 }
  if @occupied.is_empty() { @occupied = List.filled_by(months, back => latest - back) }
  for unit in 0..shown { @units[@occupied[unit % @occupied.size]] += 1 }
  @occupied.clear()
  if is_vacant { return "empty" }
  if months == 1 { "read" } else { "read over {months} months" }
}

test "each month's bills are what the true use, tariffs and payments call for" (
  first_tariff: TrueTariff,
  months: BilledMonths,
  paid: List<TruePayment>,
  late: LateStart,
) with scenarios {
  with_machine(() => {
    // Both files are complete from the start, and have their later rows first.
    var in_force = List<TrueTariff>(), prices = "", receipts = ""
    for at, month in months {
      in_force.push(month.new_tariff else in_force.last() else first_tariff)
      if at == 0 or month.new_tariff is not none { prices = in_force[at].rows(at + 2) + prices }
    }

    for number, payment in paid {
      row = "{number},2083-{payment.month},1,{payment.house},{as_rupees(payment.paisa)}\n"
      receipts = row + receipts
      if payment.is_typed_twice { receipts.add(in_devanagari(row)) }
    }

    write_file("prices", "{tariff_heading}{prices}")
    write_file("receipts", "{receipts_heading}{receipts}")
    path: [(Int, Int); 3] = [(2, late), (3, 0), (1, 0)]
    homes = path.map(((number, opened)) => "1,{number},A,4,100,2083-{opened + 1},9950\n")
    write_file("homes", "{register_heading}{homes.join("")}")
    var houses = List.filled(3, BilledHouse {})
    var command = "--print bills --tariff prices --payments receipts homes"
    for at, month in months {
      var text = "month 2083-{at + 2}\nward 1\n", rows = List<Text>()
      var owed = 0, in_credit = 0, taken = 0
      for index, (number, opened) in path {
        if at < opened { continue }
        edit house = houses[index]
        (used, is_read) = month.houses[index]
        before = house.cost(at - opened)
        is_vacant = month.are_vacant.get(index) == true
        basis = house.live(used, is_read, is_vacant, in_force[at])
        if is_vacant { text.add("{number} empty\n") }
        if is_read { text.add("{number} {(9950 + house.dial) % 10_000}\n") }
        own = paid.filter(payment => payment.house == number)
        paid_before = own.filter(payment => payment.month < at + 2).sum(payment => payment.paisa)
        paid_now = own.filter(payment => payment.month == at + 2).sum(payment => payment.paisa)
        units = house.units[at - opened]
        adjusted = house.cost(at - opened) - before
        due = house.cost(at - opened + 1) - paid_before - paid_now
        sums = [before - paid_before, in_force[at].cost(units), adjusted, paid_now, due]
        rows.push("1 {number} {units} {sums.map(sum => as_rupees(sum)).join(" ")} {basis} A")
        if due > 0 { owed += due } else { in_credit -= due }
        taken += paid_now
      }

      write_file("round{at}", text)
      command.add(" round{at}")
      outcome = run_command(command)
      expect outcome.exit_code == 0 and outcome.stderr == ""
      closing = "Owed {as_rupees(owed)}, in credit {as_rupees(in_credit)}, "
        + "paid this month {as_rupees(taken)}"
      expect outcome.stdout.lines()[3..].map(line => line.words().list().join(" "))
        == rows + ["", closing]
    }
  })
}
