// Compares the whole command, from a chart's text to the report, with a plain model of the spec.
// The model calls none of the library, and has its own definitions of the units.
import server/scenarios { run_command }
import ./command_tests/helpers { with_chart }

table Ruler | nanometers: Int {
  m         | 1_000_000_000
  ft        | 12 * 25_400_000
}

table Scale | micrograms: Int {
  kg        | 1_000_000_000
  t         | 1_000_000_000_000
  lb        | 453_592_370
}

// Every amount here is in thousandths.
type Gap = Int where 1 <= it <= 30_000
type Listed = Int where 0 <= it <= 100_000_000
type Gear = Int where 0 <= it <= 2000
type Nudge = Int where -2 <= it <= 2
type Mark = Int where 0 <= it <= 2
type Percent = Int where 1 <= it <= 100
type Twelfths = Int where 1 <= it <= 11

fn decimal(thousandths: Int) -> Text {
  size = thousandths.abs()
  "{if thousandths < 0 { "-" } else { "" }}{size / 1000}.{(size % 1000).zero_pad(3)}"
}

fn short(thousandths: Int) -> Text { decimal(thousandths).without_trailing_zeros() }

data Distance { amount: Int, ruler: Ruler }

fn Distance.nanometers(self) -> Int { @amount * @ruler.nanometers / 1000 }
fn Distance.shown(self) -> Text { "{short(@amount)} {@ruler.name}" }
fn Distance.argument(self) -> Text { "{decimal(@amount)}{@ruler.name}" }

data Mass { amount: Int, scale: Scale }

fn Mass.shown(self) -> Text { "{short(@amount)} {@scale.name}" }

// Whether it's unclear when it's written with three decimals.
fn Mass.is_unclear(self) -> Bool { @scale != :t and 1000 <= @amount < 1_000_000 }

fn Mass.argument(self, clarify: Bool) -> Text {
  "{decimal(@amount)}{if clarify and @is_unclear() { "0" } else { "" }}{@scale.name}"
}

data Weights { load: Mass, hook: Mass, rigging: Mass }

fn Weights.options(self) -> List<(Text, Mass)> {
  [("--load", @load), ("--hook", @hook), ("--rigging", @rigging)]
}

fn Weights.arguments(self, clarify: Bool) -> Text {
  @options().map(((option, mass)) => "{option} {mass.argument(clarify)}").join(" ")
}

// A chart of three by three entries.
data Table {
  ruler: Ruler,
  scale: Scale,
  may_interpolate: Bool,
  boom_gaps: [Gap; 3],
  radius_gaps: [Gap; 3],
  capacities: [[Listed; 3]; 3],
  blank: u8,  // The entry with this number, modulo 16, is blank, if there is one.
  zero: u8,   // Likewise for an entry of 0.
}

fn marks(gaps: [Gap; 3]) -> List<Int> { [gaps[0], gaps[0] + gaps[1], gaps[0] + gaps[1] + gaps[2]] }

fn Table.length(self, amount: Int) -> Distance { Distance { amount, ruler: @ruler } }
fn Table.mass(self, amount: Int) -> Mass { Mass { amount, scale: @scale } }

fn Table.lengths(self, gaps: [Gap; 3]) -> List<Distance> {
  marks(gaps).map(amount => @length(amount))
}

fn Table.printed(self, row: Int, column: Int) -> Int? {
  if @blank % 16 == row * 3 + column { return none }
  if @zero % 16 == row * 3 + column { 0 } else { @capacities[row][column] }
}

// An entry of zero counts as a blank.
fn Table.cell(self, row: Int, column: Int) -> Int? {
  if @printed(row, column) is some(n) and n > 0 { n } else { none }
}

fn Table.file(self) -> Text {
  var text = "length unit: {@ruler.name}\nweight unit: {@scale.name}\n"
  if @may_interpolate { text += "interpolation: permitted\n" }
  text += "radius/boom"
  for boom in marks(@boom_gaps) { text += " {short(boom)}" }
  for row, radius in marks(@radius_gaps) {
    text += "\n{short(radius)}"
    for column in 0..3 {
      text += if @printed(row, column) is some(n) { " {short(n)}" } else { " -" }
    }
  }

  text
}

// Picks a length at or just beside a mark, or part of the way to the next, maybe in another unit.
data Place { mark: Mark, is_between: Bool, twelfths: Twelfths, nudge: Nudge, ruler: Ruler }

fn Table.distance(self, gaps: [Gap; 3], place: Place) -> Distance {
  on_chart = if place.is_between {
    marks(gaps)[place.mark % 2] + gaps[place.mark % 2 + 1] * place.twelfths / 12
  } else {
    marks(gaps)[place.mark]
  }

  amount = on_chart * @ruler.nanometers / place.ruler.nanometers
  Distance { amount: max(amount + place.nudge / 2, 0), ruler: place.ruler }
}

// Returns each neighbor's index, and its share in an interpolation. It's empty outside the chart.
fn Table.neighbors(self, gaps: [Gap; 3], distance: Distance) -> List<(Int, Int)> {
  at = distance.nanometers()
  places = @lengths(gaps).map(mark => mark.nanometers())
  if places.find(at) is some(index) { return [(index, 1)] }
  for index in 0..2 {
    if places[index] < at < places[index + 1] {
      return [(index, places[index + 1] - at), (index + 1, at - places[index])]
    }
  }

  []
}

type Capacity = outside | blank | thousandths(Int)

fn Table.capacity(self, boom: Distance, radius: Distance) -> Capacity {
  var listed = List<Int>(), total: i128 = 0, shares: i128 = 0
  for (row, row_share) in @neighbors(@radius_gaps, radius) {
    for (column, column_share) in @neighbors(@boom_gaps, boom) {
      cell = @cell(row, column) else return :blank
      listed.push(cell)
      total += i128(row_share) * column_share * cell
      shares += i128(row_share) * column_share
    }
  }

  lowest = listed.min() else return :outside
  :thousandths(if @may_interpolate { Int(total / shares) } else { lowest })
}

// Only whole thousandths of a site's share count.
fn allowed(capacity: Int, percent: Percent?) -> Int {
  if percent is some(share) { capacity * share / 100 } else { capacity }
}

fn limit_argument(percent: Percent?) -> Text {
  if percent is some(share) { " --limit {share}%" } else { "" }
}

fn Table.deduction(self, mass: Mass) -> Int {
  exact = i128(mass.amount) * mass.scale.micrograms
  Int(exact / @scale.micrograms) + if exact % @scale.micrograms == 0 { 0 } else { 1 }
}

// Picks the hook, the rigging and each weight's unit, and how far the load is from just fitting.
data Loading { gear: [Gear; 2], scales: [Scale; 3], excess: Nudge }

// The load only just fits the capacity, or only just doesn't, so that rounding decides the verdict.
fn Table.tight_weights(self, capacity: Capacity, percent: Percent?, loading: Loading) -> Weights {
  Loading { gear, scales, excess } = loading
  hook = Mass { amount: gear[0], scale: scales[0] }
  rigging = Mass { amount: gear[1], scale: scales[1] }
  gross = if capacity is :thousandths(amount) { amount } else { 0 }
  net = allowed(gross, percent) - @deduction(hook) - @deduction(rigging)
  heaviest = Int(i128(net) * @scale.micrograms / scales[2].micrograms)
  Weights { load: Mass { amount: max(heaviest + excess, 0), scale: scales[2] }, hook, rigging }
}

// The single check.

data Lift { boom: Distance, radius: Distance, weights: Weights, percent: Percent? }

fn Lift.arguments(self, clarify: Bool) -> Text {
  place = "--boom {@boom.argument()} --radius {@radius.argument()}"
  "chart {place}{limit_argument(@percent)} {@weights.arguments(clarify)}"
}

fn Table.outside(self, boom: Distance, radius: Distance) -> Text {
  (name, distance, gaps) = if @neighbors(@boom_gaps, boom).is_empty() {
    ("boom length", boom, @boom_gaps)
  } else {
    ("radius", radius, @radius_gaps)
  }

  covered = "{@lengths(gaps)[0].shown()} to {@lengths(gaps)[2].shown()}"
  "the {name} {distance.shown()} is outside the chart, which covers {covered}"
}

fn Table.entry_lines(self, boom: Distance, radius: Distance) -> List<Text> {
  (booms, radii) = (@lengths(@boom_gaps), @lengths(@radius_gaps))
  var lines: List<Text> = ["boom radius capacity"]
  for (row, _) in @neighbors(@radius_gaps, radius) {
    for (column, _) in @neighbors(@boom_gaps, boom) {
      cell = if @cell(row, column) is some(n) { @mass(n).shown() } else { "blank" }
      lines.push("{booms[column].shown()} {radii[row].shown()} {cell}")
    }
  }

  lines
}

fn Table.caption(self, entry_count: Int) -> Text {
  if entry_count == 1 { return "Entry used:" }
  if @may_interpolate {
    return "Entries used (interpolated, as the chart permits, and rounded down):"
  }

  "Entries used (the lowest applies, as the chart doesn't permit interpolation):"
}

fn Table.deduction_line(self, label: Str, mass: Mass) -> Text {
  line = "less {label} {decimal(@deduction(mass))} {@scale.name}"
  if mass.scale == @scale { line } else { "{line} (given as {mass.shown()})" }
}

// Returns the lines from the chart capacity down, and the margin.
fn Table.arithmetic(self, gross: Int, lift: Lift) -> (List<Text>, Int) {
  Weights { load, hook, rigging } = lift.weights
  net = allowed(gross, lift.percent) - @deduction(hook) - @deduction(rigging)
  margin = net - @deduction(load)

  unit = @scale.name
  var lines: List<Text> = ["Chart capacity {decimal(gross)} {unit}"]
  if lift.percent is some(share) {
    lines.push("Limit {share}% {decimal(allowed(gross, share))} {unit}")
  }

  lines += [
    @deduction_line("hook", hook),
    @deduction_line("rigging", rigging),
    "Net capacity {decimal(net)} {unit}",
    @deduction_line("load", load),
    "Margin {decimal(margin)} {unit}",
  ]

  (lines, margin)
}

fn Table.headline(self, margin: Int, percent: Percent?) -> Text {
  if margin >= 0 { return "ACCEPTED: the margin is {@mass(margin).shown()}" }
  fault = if percent is some(share) { "over the {share}% limit" } else { "overloaded" }
  "REFUSED: {fault} by {@mass(-margin).shown()}"
}

// Returns the report's lines, without padding, and the exit code.
fn Table.verdict(self, lift: Lift) -> (List<Text>, Int) {
  Lift { boom, radius, .. } = lift
  place = "Lift: boom {boom.shown()}, radius {radius.shown()}"
  entries = @entry_lines(boom, radius)
  match @capacity(boom, radius) {
    :outside => (["REFUSED: {@outside(boom, radius)}", place], 1)
    :blank =>
      (["REFUSED: the lift depends on a blank entry", place, "Entries needed:"] + entries, 1)
    :thousandths(gross) => {
      (sums, margin) = @arithmetic(gross, lift)
      lines = [@headline(margin, lift.percent), place, @caption(entries.size - 1)] + entries + sums
      (lines, if margin >= 0 { 0 } else { 1 })
    }
  }
}

// Drops the blank lines and the padding, which report.tests covers.
fn unpadded(report: Str) -> List<Text> {
  report.lines().filter(line => not line.is_blank()).map(line => line.words().list().join(" "))
}

test "the command agrees with a plain model" (
  chart: Table,
  places: [Place; 2],
  loading: Loading,
  drawn_percent: Percent,
) with scenarios {
  percent = each<Percent?>(none, drawn_percent)
  boom = chart.distance(chart.boom_gaps, places[0])
  radius = chart.distance(chart.radius_gaps, places[1])
  weights = chart.tight_weights(chart.capacity(boom, radius), percent, loading)
  lift = Lift { boom, radius, weights, percent }
  (lines, exit_code) = chart.verdict(lift)

  with_chart(chart.file(), () => {
    if weights.options().first_where(((_, mass)) => mass.is_unclear()) is some((option, _)) {
      stopped = run_command(lift.arguments(clarify: false))
      expect stopped.exit_code == 2 and stopped.stdout == ""
      expect stopped.stderr.starts_with("liftcheck: {option}: unclear")
    }

    ran = run_command(lift.arguments(clarify: true))
    expect unpadded(ran.stdout) == lines
    expect ran.exit_code == exit_code
  })
}

// The envelope.

// Its model tries every radius that can be written, so its rows are close together.
type SmallGap = Int where 1 <= it <= 12

// With ties, the capacities are so close that many margins along a move are equal.
fn Table.with_close_rows(self, gaps: [SmallGap; 3], has_ties: Bool) -> Table {
  var chart = Table { ..self, radius_gaps: [gaps[0], gaps[1], gaps[2]] }
  if has_ties {
    for edit row in chart.capacities {
      for edit listed in row { listed = 10_000_000 + listed % 3 }
    }
  }

  chart
}

// `ends` has a move's pick and its set.
data Plan { boom: Distance?, ends: List<Distance>?, weights: Weights, percent: Percent? }

fn Plan.arguments(self) -> Text {
  var text = "chart --envelope {@weights.arguments(clarify: true)}{limit_argument(@percent)}"
  if @boom is some(only) { text += " --boom {only.argument()}" }
  if @ends is some([pick, set]) { text += " --pick {pick.argument()} --set {set.argument()}" }
  text
}

// The margin at a radius, or the word for why the lift is refused there.
type Outcome = margin(Int) | refused(Text)

fn Table.outcome(
  self,
  boom: Distance,
  radius: Distance,
  weight: Int,
  percent: Percent?,
) -> Outcome {
  match @capacity(boom, radius) {
    :outside => :refused("edge")
    :blank => :refused("blank")
    :thousandths(amount) => if allowed(amount, percent) < weight {
      :refused(if percent is none { "overload" } else { "limit" })
    } else {
      :margin(allowed(amount, percent) - weight)
    }
  }
}

fn Table.stretches(self, boom: Distance, weight: Int, percent: Percent?) -> List<Text> {
  var found = List<Text>(), near: Int? = none
  for amount in 0..=marks(@radius_gaps)[2] + 1 {
    match @outcome(boom, @length(amount), weight, percent) {
      :margin(_) => near = near else amount
      :refused(word) => if near.take() is some(start) {
        found.push("{@length(start).shown()} to {@length(amount - 1).shown()} ({word})")
      }
    }
  }

  found
}

// Returns none unless the lift is accepted at each radius on the way, in both units.
fn Table.least_margin(
  self,
  boom: Distance,
  ends: [Distance],
  weight: Int,
  percent: Percent?,
) -> Text? {
  [near, far] = ends.sorted_by(end => end.nanometers()) else panic("there are two ends")
  var margins = List<Int>()
  for ruler in Ruler.all {
    for amount in 0..=far.nanometers() * 1000 / ruler.nanometers {
      radius = Distance { amount, ruler }
      if radius.nanometers() < near.nanometers() { continue }
      :margin(margin) = @outcome(boom, radius, weight, percent) else return none
      margins.push(margin)
    }
  }

  least = margins.min() else panic("the ends are on the way")
  rows =
    @lengths(@radius_gaps).filter(row => near.nanometers() < row.nanometers() < far.nanometers())
  place = ([near] + rows + [far]).last_where(
    at => @outcome(boom, at, weight, percent) == :margin(least)
  ) else panic("the least margin is at an end or a row")
  "least margin {@mass(least).shown()} at {place.shown()}"
}

// Returns a boom length's line of the report, and whether it will do.
fn Table.reach(self, boom: Distance, weight: Int, plan: Plan) -> (Text, Bool) {
  stretches = @stretches(boom, weight, plan.percent)
  line = "boom {boom.shown()}: "
    + if @neighbors(@boom_gaps, boom).is_empty() {
      "outside the chart"
    } else if stretches.is_empty() {
      "none"
    } else {
      stretches.join(", ")
    }

  ends = plan.ends else return (line, not stretches.is_empty())
  least = @least_margin(boom, ends, weight, plan.percent) else return ("{line}; no", false)
  ("{line}; yes, {least}", true)
}

// Returns the report, and the exit code.
fn Table.envelope(self, plan: Plan) -> (Text, Int) {
  Weights { load, hook, rigging } = plan.weights
  weight = @deduction(load) + @deduction(hook) + @deduction(rigging)
  booms: List<Distance> = if plan.boom is some(only) { [only] } else { @lengths(@boom_gaps) }
  reaches = booms.map(boom => @reach(boom, weight, plan))
  usable = reaches.count(((_, will_do)) => will_do)

  var text = "ENVELOPE: {usable} of {booms.size} boom lengths will do\n\n"
  text += "Weight: {@mass(weight).shown()} "
  text += "(load {load.shown()}, hook {hook.shown()}, rigging {rigging.shown()})\n"
  if plan.percent is some(share) { text += "Limit: {share}% of the chart capacity\n" }
  if plan.ends is some([pick, set]) { text += "Move: {pick.shown()} to {set.shown()}\n" }

  text += "\n"
  for (line, _) in reaches { text += "{line}\n" }
  (text, if usable > 0 { 0 } else { 1 })
}

test "the envelope agrees with trying every radius" (
  drawn: Table,
  radius_gaps: [SmallGap; 3],
  has_ties: Bool,
  one_boom: Place?,
  move: [Place; 2]?,
  tightest: [Place; 2],
  loading: Loading,
  drawn_percent: Percent,
) with scenarios {
  percent = each<Percent?>(none, drawn_percent)
  chart = drawn.with_close_rows(radius_gaps, has_ties)

  // The load is chosen to only just fit somewhere on the chart.
  capacity = chart.capacity(
    chart.distance(chart.boom_gaps, one_boom else tightest[0]),
    chart.distance(chart.radius_gaps, tightest[1]),
  )

  plan = Plan {
    boom: one_boom.map(place => chart.distance(chart.boom_gaps, place)),
    ends: move.map(places => places.map(place => chart.distance(chart.radius_gaps, place))),
    weights: chart.tight_weights(capacity, percent, loading),
    percent,
  }

  (stdout, exit_code) = chart.envelope(plan)
  with_chart(chart.file(), () => {
    ran = run_command(plan.arguments())
    expect ran.stdout == stdout
    expect ran.exit_code == exit_code
  })
}
