// Short ways for the tests to write lengths, weights and charts.
import ./chart { Cell, Chart, Interpolation }
import ./sweep { Sweep }
import ./units { Length, LengthAmount, Weight }

pub fn meters(amount: LengthAmount) -> Length { Length { amount, unit: :m } }
pub fn feet(amount: LengthAmount) -> Length { Length { amount, unit: :ft } }
pub fn weight(text: Str) -> Weight { Weight.read(text) else panic("{text} isn't a weight") }

// As in a real chart, the capacity doesn't always fall as the boom or the radius grows.
pub fn sample_chart(interpolation: Interpolation) -> Chart {
  var chart = Chart.new("sample", :t, interpolation, [meters(10), meters(20), meters(30)])
  chart.add_row(meters(3), [50, 30, none])
  chart.add_row(meters(5), [32, 28, 14])
  chart.add_row(meters(8), [17, 18, 15])
  chart.add_row(meters(12), [none, 9, 8])
  chart
}

// A chart with just a 10 m boom, whose capacities are in tonnes.
pub fn one_column(interpolation: Interpolation, rows: [(Length, Cell)]) -> Chart {
  var chart = Chart.new("", :t, interpolation, [meters(10)])
  for (radius, cell) in rows { chart.add_row(radius, [cell]) }
  chart
}

// A load on a boom of that many meters, with no hook, rigging or site limit.
pub fn sweep_of(load: Str, boom: LengthAmount = 10) -> Sweep {
  Sweep {
    boom: meters(boom),
    load: weight(load),
    hook: weight("0t"),
    rigging: weight("0t"),
    site_limit: :left_out,
  }
}
