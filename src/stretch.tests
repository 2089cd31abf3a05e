import ./chart { Cell, Interpolation }
import ./helpers { feet, meters, one_column, sample_chart, sweep_of }

fn listed(chart: Chart, sweep: Sweep) -> Text {
  find_all(chart, sweep).map(found => "{found.near} to {found.far} {found.limit.name}").join(", ")
}

fn on_sample(interpolation: Interpolation, boom: LengthAmount, load: Str) -> Text {
  listed(sample_chart(interpolation), sweep_of(load, boom))
}

test on_sample {
  :forbidden, 10, "17t"     => "3 m to 8 m blank"
  :forbidden, 10, "17.001t" => "3 m to 5 m overload"
  :forbidden, 20, "0t"      => "3 m to 12 m edge"
  :forbidden, 30, "15t"     => "8 m to 8 m overload"
  :forbidden, 30, "15.001t" => ""
  :forbidden, 25, "9t"      => "5 m to 8 m overload"
  :permitted, 10, "17t"     => "3 m to 8 m blank"
  :permitted, 10, "22t"     => "3 m to 7 m overload"
  :permitted, 30, "15t"     => "8 m to 8 m overload"
  :permitted, 31, "0t"      => ""

  // The true ends are 6.0020 and 8.3806 m, and then 5.003 and 8.5709 m.
  :permitted, 30, "14.334t" => "6.002 m to 8.38 m overload"
  :permitted, 30, "14.001t" => "5.003 m to 8.57 m overload"
}

test "a dip or a blank breaks a stretch" {
  (middle, expected) = each<(Cell, Text)>(
    (7, "4 m to 5.538 m overload, 6.667 m to 8 m edge"),
    (9.999, "4 m to 5.999 m overload, 6.001 m to 8 m edge"),
    (10, "4 m to 8 m edge"),
    (none, "4 m to 4 m blank, 8 m to 8 m edge"),
  )

  chart = one_column(:permitted, [(meters(4), 20), (meters(6), middle), (meters(8), 16)])
  expect listed(chart, sweep_of("10t")) == expected
}

// At 15 m the rows' capacities are 10.0005 and 9.9995 t. Rounding those first would end it at 4 m.
test "an end between columns comes from the exact capacities" {
  var chart = Chart.new("", :t, :permitted, [meters(10), meters(20)])
  chart.add_row(meters(4), [10, 10.001])
  chart.add_row(meters(8), [10, 9.999])
  expect listed(chart, sweep_of("10t", 15)) == "4 m to 6 m overload"
}

test "a chart with no rows has no stretches" {
  expect listed(one_column(each(Interpolation.all), []), sweep_of("0t")) == ""
}

test "a stretch can cover the shortest and the longest radius" {
  most: Cell = 999_999_999.999
  chart = one_column(:permitted, [(meters(0), most), (meters(99_999.999), 1)])
  expect listed(chart, sweep_of("1t")) == "0 m to 99999.999 m edge"
  expect listed(chart, sweep_of("1.001t")) == "0 m to 99999.998 m overload"
}

test "where units are mixed, each end takes the unit of the stretch's row nearest to it" {
  chart = one_column(:permitted, [(meters(2), 5), (feet(10), 15), (meters(6), 15), (feet(30), 5)])
  expect listed(chart, sweep_of("10t")) == "8.281 ft to 7.572 m overload"
}

// 32.809 ft is 10.0002 m, and 32.81 ft is 10.0005 m.
test "where 0.001 passes the next row, the end's reason is found there, unless that's accepted" {
  (after, expected) = each<(List<(Length, Cell)>, Text)>(
    ([], "10 m to 10 m edge"),
    ([(feet(32.81), none), (feet(40), 9)], "10 m to 10 m blank, 40 ft to 40 ft edge"),
    ([(feet(32.81), 9), (feet(40), 9)], "10 m to 10 m overload, 32.81 ft to 40 ft edge"),
  )

  var rows: List<(Length, Cell)> = [(meters(10), 9), (feet(32.809), 1)]
  rows.extend(after)
  expect listed(one_column(:forbidden, rows), sweep_of("5t")) == expected
}

test "an end in feet stops at the longest length that there is in feet" {
  chart = one_column(:permitted, [(feet(10), 100), (meters(90_000), 1)])
  expect listed(chart, sweep_of("2t")) == "10 ft to 99999.999 ft overload"
}
