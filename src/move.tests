import ./chart { Cell, Interpolation }
import ./helpers { feet, meters, one_column, sample_chart, sweep_of }
import ./units { LengthAmount }

// A move gets the same answer in both directions.
fn outcome(chart: Chart, sweep: Sweep, pick: Length, set: Length) -> Text {
  found = Move { pick, set }.least_margin(chart, sweep)
  if found != Move { pick: set, set: pick }.least_margin(chart, sweep) { return "they differ" }
  if found is some(least) { "{least.margin} at {least.radius}" } else { "no" }
}

fn with_8t(
  interpolation: Interpolation,
  boom: LengthAmount,
  pick: LengthAmount,
  set: LengthAmount,
) -> Text {
  outcome(sample_chart(interpolation), sweep_of("8t", boom), meters(pick), meters(set))
}

test with_8t {
  :forbidden, 20, 3, 12     => "1.000 at 12 m"
  :forbidden, 20, 6, 6      => "10.000 at 6 m"
  :forbidden, 30, 6, 8      => "6.000 at 6 m"
  :forbidden, 30, 5, 7      => "6.000 at 7 m"  // It's a tie.
  :forbidden, 30, 5, 12     => "0.000 at 12 m"
  :permitted, 20, 3, 10     => "5.500 at 10 m"
  :permitted, 30, 5, 7      => "6.000 at 5 m"
  :permitted, 10, 3, 8.001  => "no"
  :permitted, 20, 2.999, 5  => "no"
  :permitted, 20, 5, 12.001 => "no"
  :permitted, 31, 5, 8      => "no"
}

test "a dip or a blank between the pick and the set is found" {
  (middle, expected) = each<(Cell, Text)>((10, "0.000 at 6 m"), (9.999, "no"), (none, "no"))
  rows: [(Length, Cell)] = [(meters(4), 20), (meters(6), middle), (meters(8), 16)]
  chart = one_column(each(Interpolation.all), rows)
  expect outcome(chart, sweep_of("10t"), meters(4), meters(8)) == expected
}

test "of rows that tie, the furthest out is given" {
  chart =
    one_column(:permitted, [(meters(4), 12), (meters(6), 12), (meters(7), 12), (meters(8), 16)])
  expect outcome(chart, sweep_of("10t"), meters(4), meters(8)) == "2.000 at 7 m"
}

// The stretch is shown as ending at 5.538 m, but truly ends at 5.53846 m, or 18.1708 ft.
test "a move is judged exactly, and not by a stretch's rounded end" {
  chart = one_column(:permitted, [(meters(4), 20), (meters(6), 7)])
  expect outcome(chart, sweep_of("10t"), meters(4), feet(18.17)) == "0.001 at 18.17 ft"
  expect outcome(chart, sweep_of("10t"), meters(4), feet(18.171)) == "no"
}

test "an end that's on a row keeps its own unit" {
  chart = one_column(:forbidden, [(meters(2), 20), (meters(3.048), 15)])
  sweep = sweep_of("10t")
  expect outcome(chart, sweep, meters(2), feet(10)) == "5.000 at 10 ft"
  expect Move { pick: meters(3.048), set: feet(10) }.least_margin(chart, sweep)?.radius == feet(10)
}
