import ./helpers { feet, meters, sample_chart }
import ./units { LengthAmount }

fn lowest_at(boom: LengthAmount, radius: LengthAmount) -> WeightAmount {
  rate(sample_chart(:forbidden), meters(boom), meters(radius)).capacity
}

test "a lift on an entry uses that entry alone, even beside a blank" {
  rating = rate(sample_chart(:forbidden), meters(20), meters(3))
  entry = Entry { boom: meters(20), radius: meters(3), capacity: 30 }
  expect rating == Rating { capacity: 30, method: :listed, entries: [entry] }
}

test "a lift between entries lists them in the chart's order" {
  rating = rate(sample_chart(:forbidden), meters(15), meters(6))
  expect rating.method == :lowest_neighbor
  expect rating.entries.map(entry => entry.capacity else 0) == [32, 28, 17, 18]
}

test lowest_at {
  10, 3.001 => 32
  10.001, 3 => 30
  15, 4     => 28
  15, 6     => 17  // The shorter boom is the lowest.
  25, 7.999 => 14  // The shorter radius is the lowest.
  25, 12    => 8
}

test "a lift outside the chart has no capacity" {
  chart = sample_chart(:forbidden)
  expect rate(
    chart,
    each(meters(9.999), meters(30.001), feet(32.808)),
    meters(5),
  ) fails :boom_outside
  expect rate(chart, meters(20), meters(each(0, 2.999, 12.001))) fails :radius_outside
}

test "a lift on or next to a blank entry has no capacity" {
  (boom, radius) = each(
    (meters(30), meters(3)),
    (meters(20.001), meters(3)),
    (meters(30), meters(4.999)),
    (meters(19.999), meters(8.001)),
  )

  expect rate(sample_chart(:forbidden), boom, radius) fails :blank(_)
}
