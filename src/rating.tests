import ./chart { Interpolation }
import ./helpers { feet, meters, sample_chart }
import ./units { LengthAmount }

fn lowest_at(boom: LengthAmount, radius: LengthAmount) -> WeightAmount {
  rate(sample_chart(:forbidden), meters(boom), meters(radius)).capacity
}

fn estimate_at(boom: LengthAmount, radius: LengthAmount) -> WeightAmount {
  rate(sample_chart(:permitted), meters(boom), meters(radius)).capacity
}

test "a lift on an entry uses that entry alone, even beside a blank" {
  rating = rate(sample_chart(each(:forbidden, :permitted)), meters(20), meters(3))
  entry = Entry { boom: meters(20), radius: meters(3), capacity: 30 }
  expect rating == Rating { capacity: 30, method: :listed, entries: [entry] }
}

test "a lift between entries lists them in the chart's order" {
  rating = rate(sample_chart(:forbidden), meters(15), meters(6))
  expect rating.method == :lowest_neighbor
  expect rating.entries.map(entry => entry.capacity else 0) == [32, 28, 17, 18]
}

test lowest_at {
  10, 3.001 => 32
  10.001, 3 => 30
  15, 4     => 28
  15, 6     => 17  // The shorter boom is the lowest.
  25, 7.999 => 14  // The shorter radius is the lowest.
  25, 12    => 8
}

test estimate_at {
  10, 4   => 41
  12.5, 3 => 45
  15, 4   => 35
  20, 6   => 24.666  // Two thirds is rounded down.
  12, 6   => 26.533
  30, 6   => 14.333  // The capacity is rising here.
}

test "the largest chart interpolates without overflow" {
  most: WeightAmount = 999_999_999.999
  var chart = Chart.new("largest", :t, :permitted, [meters(0), meters(99_999.999)])
  chart.add_row(meters(0), [most, most])
  chart.add_row(meters(99_999.999), [most, most])
  rating = rate(chart, meters(0.001), feet(99_999.999))
  expect rating.capacity == most and rating.method == :interpolated
}

test "a lift outside the chart has no capacity" {
  chart = sample_chart(each(:forbidden, :permitted))
  expect rate(
    chart,
    each(meters(9.999), meters(30.001), feet(32.808)),
    meters(5),
  ) fails :boom_outside
  expect rate(chart, meters(20), meters(each(0, 2.999, 12.001))) fails :radius_outside
}

test "if both lengths are outside the chart, the boom length is named" {
  chart = sample_chart(each(:forbidden, :permitted))
  expect rate(chart, meters(each(9, 31)), meters(each(2, 13))) fails :boom_outside
}

test "a lift on or next to a blank entry has no capacity" {
  (boom, radius) = each(
    (meters(30), meters(3)),
    (meters(20.001), meters(3)),
    (meters(30), meters(4.999)),
    (meters(19.999), meters(8.001)),
  )

  expect rate(sample_chart(each(:forbidden, :permitted)), boom, radius) fails :blank(_)
}

// A chart that's built by calls, with `entry` at 20 m and 8 m.
fn chart_with(entry: Cell, interpolation: Interpolation) -> Chart {
  var built = Chart.new("", :t, interpolation, [meters(10), meters(20)])
  built.add_row(meters(4), [50, 30])
  built.add_row(meters(8), [17, entry])
  built
}

test "an entry of zero is a blank, but one of 0.001 is a capacity" {
  interpolation = each(Interpolation.all)
  boom = meters(each(10.001, 20))
  radius = meters(each(4.001, 8))
  expect rate(chart_with(0, interpolation), boom, radius) fails :blank(_)
  expect rate(chart_with(0.001, interpolation), boom, radius).capacity >= 0.001
}

test "a lift on an entry, a row or a column beside a zero doesn't depend on it" {
  interpolation = each(Interpolation.all)
  (boom, radius) = each(
    (meters(20), meters(4)),
    (meters(10), meters(8)),
    (meters(15), meters(4)),
    (meters(10), meters(6)),
  )

  expect rate(chart_with(0, interpolation), boom, radius)
    == rate(chart_with(9, interpolation), boom, radius)
}
