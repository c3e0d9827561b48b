// What a month's units cost, under the tariff that was in force in that month.
import ./money { Amount }
import ./month { Month }
import ./sheet

// Each unit beyond `above` costs `rate`, up to the next band.
pub data Band { above: Size, rate: Amount }

pub data Tariff { from: Month, minimum: Amount, bands: List<Band> }
  where every at in 1..bands.size { bands[at - 1].above < bands[at].above }

pub data Schedule { tariffs: List<Tariff> }
  where every at in 1..tariffs.size { tariffs[at - 1].from.count < tariffs[at].from.count }

// What the month's first, second or later unit costs by itself.
pub spec fn Tariff.rate_of(self, unit: Int) -> Int {
  @bands.last_where(band => band.above < unit)?.rate else 0
}

// A month's cost in paisa, counted a unit at a time.
pub spec fn Tariff.cost(self, units: Int) -> Int {
  if units <= 0 { @minimum } else { @cost(units - 1) + @rate_of(units) }
}

proof fn at_one_rate(tariff: Tariff, low: Int, high: Int, rate: Int) {
  require 0 <= low <= high
  require every unit in low + 1..=high { tariff.rate_of(unit) == rate }

  claim tariff.cost(high) == tariff.cost(low) + (high - low) * rate

  if low < high { at_one_rate(tariff, low, high - 1, rate) }
}

fn Tariff.price(self, units: Size) -> i128 {
  claim result == @cost(units)

  var paisa: i128 = @minimum, unpriced = units
  for at, band in reverse @bands {
    invariant paisa + @cost(unpriced) == @minimum + @cost(units)
    invariant every higher in @bands[at..] { unpriced <= higher.above }

    if unpriced <= band.above { continue }
    proof at_one_rate(self, band.above, unpriced, band.rate)
    paisa += i128(unpriced - band.above) * band.rate
    unpriced = band.above
  }

  paisa
}

// A tariff lasts until the next one, so every later month is covered too.
pub fn Schedule.covers(self, month: Month) -> Bool {
  claim result == any tariff in @tariffs { tariff.from.count <= month.count }

  @tariffs.first() is some(earliest) and earliest.from.count <= month.count
}

// What these units cost in the month with this count.
pub spec fn Schedule.cost(self, month: Int, units: Int) -> Int {
  in_force = @tariffs.last_where(tariff => tariff.from.count <= month) else return 0
  in_force.cost(units)
}

pub fn Schedule.price(self, month: Month, units: Size) -> i128 {
  require @covers(month)
  claim result == @cost(month.count, units)

  begun = @tariffs.partition_point(tariff => tariff.from.count <= month.count)
  @tariffs[begun - 1].price(units)
}

// A new tariff never changes what an earlier month costs, wherever it comes among the others.
pub proof fn new_tariff_spares_earlier_months(
  before: Schedule,
  after: Schedule,
  added: Size,
  month: Int,
  units: Int,
) {
  require added < after.tariffs.size and before.tariffs == after.tariffs.without(added)
  require month < after.tariffs[added].from.count

  claim after.cost(month, units) == before.cost(month, units)
}

const columns: List<Text> = ["from", "minimum", "above", "rate"]

// The rows so far that have the same `from`. `rates` has the rate for each `above`.
data Draft { minimum: Amount, rates: Map<Size, Amount> = Map() }

fn Draft.finish(self, from: Month) -> Tariff {
  bands = @rates.map((above, rate) => Band { above, rate })
  Tariff { from, minimum: @minimum, bands: bands.sorted_by(band => band.above) }
}

pub fn parse(text: Str) -> Schedule {
  var drafts = Map<Month, Draft>()
  sheet.each_row(text, columns, row => {
    from = sheet.year_and_month(row, "from")
    minimum = sheet.amount(row, "minimum")
    above = sheet.number(row, "above")
    rate = sheet.amount(row, "rate")
    edit draft = drafts.get_or_insert(from, Draft { minimum })
    if draft.minimum != minimum {
      fail sheet.invalid(row, "the tariff from {from} has two different minimums")
    }

    if draft.rates.has(above) {
      fail sheet.invalid(row, "the tariff from {from} has two rows above {above}")
    }

    draft.rates[above] = rate
  })

  tariffs = drafts.map((from, draft) => draft.finish(from))
  Schedule { tariffs: tariffs.sorted_by(tariff => tariff.from.count) }
}
