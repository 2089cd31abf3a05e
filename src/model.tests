// Compares the whole command, from a chart's text to the verdict, with a plain model of the spec.
// The model calls none of the library, and has its own definitions of the units.
import server/scenarios { run_command }
import ./main

table Ruler | nanometers: Int {
  m         | 1_000_000_000
  ft        | 12 * 25_400_000
}

table Scale | micrograms: Int {
  kg        | 1_000_000_000
  t         | 1_000_000_000_000
  lb        | 453_592_370
}

type Gap = Int where 1 <= it <= 3
type Gear = Int where 0 <= it <= 2000
type Nudge = Int where -2 <= it <= 2

// A chart of three by three entries, whose marks are whole numbers.
data Table {
  ruler: Ruler,
  scale: Scale,
  may_interpolate: Bool,
  boom_gaps: [Gap; 3],
  radius_gaps: [Gap; 3],
  capacities: [[u16; 3]; 3],
  blank: u8,  // The entry with this number, modulo 16, is blank, if there is one.
}

// Amounts are in thousandths.
data Distance { amount: Int, ruler: Ruler }
data Mass { amount: Int, scale: Scale }

// Picks a length at or just beside a half unit of the chart, which may be in another unit.
data Place { halves: u8, nudge: Nudge, ruler: Ruler }

fn marks(gaps: [Gap; 3]) -> List<Int> { [gaps[0], gaps[0] + gaps[1], gaps[0] + gaps[1] + gaps[2]] }
fn decimal(thousandths: Int) -> Text { "{thousandths / 1000}.{(thousandths % 1000).zero_pad(3)}" }
fn Distance.argument(self) -> Text { "{decimal(@amount)}{@ruler.name}" }
fn Mass.argument(self) -> Text { "{decimal(@amount)}{@scale.name}" }

fn Table.cell(self, row: Int, column: Int) -> Int? {
  if @blank % 16 == row * 3 + column { none } else { Int(@capacities[row][column]) }
}

fn Table.file(self) -> Text {
  var text = "length unit: {@ruler.name}\nweight unit: {@scale.name}\n"
  if @may_interpolate { text += "interpolation: permitted\n" }
  text += "radius/boom"
  for boom in marks(@boom_gaps) { text += " {boom}" }
  for row, radius in marks(@radius_gaps) {
    text += "\n{radius}"
    for column in 0..3 {
      text += if @cell(row, column) is some(n) { " {n}" } else { " -" }
    }
  }

  text
}

fn Table.distance(self, gaps: [Gap; 3], place: Place) -> Distance {
  halves = 2 * gaps[0] + Int(place.halves) % (2 * (gaps[1] + gaps[2]) + 1)
  amount = halves * 500 * @ruler.nanometers / place.ruler.nanometers
  Distance { amount: amount + place.nudge / 2, ruler: place.ruler }
}

// Returns each neighbor's index, and its share in an interpolation. It's empty outside the chart.
fn Table.neighbors(self, gaps: [Gap; 3], distance: Distance) -> List<(Int, Int)> {
  at = distance.amount * distance.ruler.nanometers / 1000
  places = marks(gaps).map(mark => mark * @ruler.nanometers)
  if places.find(at) is some(index) { return [(index, 1)] }
  for index in 0..2 {
    if places[index] < at < places[index + 1] {
      return [(index, places[index + 1] - at), (index + 1, at - places[index])]
    }
  }

  []
}

type Capacity = outside | blank | thousandths(Int)

fn Table.capacity(self, boom: Distance, radius: Distance) -> Capacity {
  var listed = List<Int>(), total: i128 = 0, shares: i128 = 0
  for (row, row_share) in @neighbors(@radius_gaps, radius) {
    for (column, column_share) in @neighbors(@boom_gaps, boom) {
      cell = @cell(row, column) else return :blank
      listed.push(cell * 1000)
      total += i128(row_share) * column_share * cell * 1000
      shares += i128(row_share) * column_share
    }
  }

  lowest = listed.min() else return :outside
  :thousandths(if @may_interpolate { Int(total / shares) } else { lowest })
}

fn Table.deduction(self, mass: Mass) -> Int {
  exact = i128(mass.amount) * mass.scale.micrograms
  Int(exact / @scale.micrograms) + if exact % @scale.micrograms == 0 { 0 } else { 1 }
}

test "the command agrees with a plain model" (
  chart: Table,
  places: [Place; 2],
  gear: [Gear; 2],
  scales: [Scale; 3],
  excess: Nudge,
) with scenarios {
  boom = chart.distance(chart.boom_gaps, places[0])
  radius = chart.distance(chart.radius_gaps, places[1])
  hook = Mass { amount: gear[0], scale: scales[0] }
  rigging = Mass { amount: gear[1], scale: scales[1] }
  capacity = chart.capacity(boom, radius)

  // The load is chosen to be right at the limit, where rounding decides the verdict.
  gross = if capacity is :thousandths(amount) { amount } else { 0 }
  net = gross - chart.deduction(hook) - chart.deduction(rigging)
  limit = Int(i128(net) * chart.scale.micrograms / scales[2].micrograms)
  load = Mass { amount: max(limit + excess, 0), scale: scales[2] }
  margin = net - chart.deduction(load)

  scenarios.run(main.main, autostart: false, files: [("chart", chart.file().bytes)], () => {
    ran = run_command(
      "chart --boom {boom.argument()} --radius {radius.argument()} --load {load.argument()} "
        + "--hook {hook.argument()} --rigging {rigging.argument()}"
    )

    headline = ran.stdout.lines()[0]
    by = "{decimal(margin.abs()).without_trailing_zeros()} {chart.scale.name}"
    match capacity {
      :outside => expect ran.exit_code == 1 and headline.contains("is outside the chart")
      :blank => expect ran.exit_code == 1 and headline.ends_with("depends on a blank entry")
      :thousandths(_) if margin < 0 =>
        expect ran.exit_code == 1 and headline == "REFUSED: overloaded by {by}"
      :thousandths(_) => expect ran.exit_code == 0 and headline == "ACCEPTED: the margin is {by}"
    }
  })
}
