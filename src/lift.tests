import ./helpers { meters, one_column, sample_chart, weight }

// At this boom length and radius, the sample chart's lowest neighbor is 28 t, and it interpolates
// to 35 t.
fn lift_of(load: Str, hook: Str = "0t", rigging: Str = "0t") -> Lift {
  Lift {
    boom: meters(15),
    radius: meters(4),
    load: weight(load),
    hook: weight(hook),
    rigging: weight(rigging),
  }
}

fn summary(planned: Lift) -> Text {
  match assess(sample_chart(:forbidden), planned) {
    :accepted(found) => "accepted {found.margin}"
    :overloaded(found) => "overloaded {found.margin}"
    :unrated(_) => "unrated"
  }
}

fn outcome(load: Str, hook: Str, rigging: Str) -> Text { summary(lift_of(load, hook, rigging)) }

test outcome {
  "20t", "500kg", "250kg"         => "accepted 7.250"
  "27.25t", "500kg", "250kg"      => "accepted 0.000"
  "27.251t", "500kg", "250kg"     => "overloaded -0.001"

  // One gram too much, in any of the three, isn't rounded away.
  "27250.001kg", "500kg", "250kg" => "overloaded -0.001"
  "27.25t", "500.001kg", "250kg"  => "overloaded -0.001"
  "27.25t", "500kg", "250.001kg"  => "overloaded -0.001"

  // 28 t is 61,729.4334 lb.
  "61729.433lb", "0lb", "0lb"     => "accepted 0.000"
  "61729.434lb", "0lb", "0lb"     => "overloaded -0.001"

  // The hook and the rigging can be too heavy by themselves.
  "0t", "20t", "9t"               => "overloaded -1.000"
}

test "a lift that needs interpolation is accepted only where that's permitted" {
  expect assess(sample_chart(:permitted), lift_of("35t")).is_accepted()
  expect not assess(sample_chart(:permitted), lift_of("35.001t")).is_accepted()
  expect not assess(sample_chart(:forbidden), lift_of("35t")).is_accepted()
}

test "even an empty hook is refused outside the chart or beside a blank" {
  chart = sample_chart(each(:forbidden, :permitted))
  expect assess(chart, Lift { ..lift_of("0t"), boom: meters(31) }) == :unrated(:boom_outside)
  expect assess(chart, Lift { ..lift_of("0t"), radius: meters(2) }) == :unrated(:radius_outside)
  expect assess(chart, Lift { ..lift_of("0t"), radius: meters(9) }) is :unrated(:blank(_))
}

test "the heaviest weights are refused without overflow" {
  var chart = Chart.new("light", :lb, :forbidden, [meters(15)])
  chart.add_row(meters(4), [0.001])
  most = "999999999.999t"
  expect assess(chart, lift_of(most, most, most)) is :overloaded(_)
}

fn limited(percent: site_limit.Percent, planned: Lift) -> Lift {
  Lift { ..planned, site_limit: :given(SiteLimit { percent }) }
}

fn limited_outcome(percent: site_limit.Percent, load: Str, hook: Str, rigging: Str) -> Text {
  summary(limited(percent, lift_of(load, hook, rigging)))
}

test limited_outcome {
  // 75% of 28 t is 21 t, and the hook and the rigging come off that in full.
  75, "20t", "500kg", "250kg"         => "accepted 0.250"
  75, "20.25t", "500kg", "250kg"      => "accepted 0.000"
  75, "20250.001kg", "500kg", "250kg" => "overloaded -0.001"
  1, "0t", "500kg", "250kg"           => "overloaded -0.470"
  100, "27.25t", "500kg", "250kg"     => "accepted 0.000"
  100, "27.251t", "500kg", "250kg"    => "overloaded -0.001"
}

// The true capacity is 10.0019 t. 99% of that is 9.90188 t, and 99% of 10.001 t is 9.90099 t.
test "a share is taken of the capacity after that's rounded, and is rounded down too" {
  chart = one_column(:permitted, [(meters(3), 10.001), (meters(4), 10.002)])
  planned = limited(99, Lift { ..lift_of("9.901t"), boom: meters(10), radius: meters(3.9) })
  expect assess(chart, planned) is :overloaded(found)
    and found.rating.capacity == 10.001
    and found.share == 9.9
}

test "a share that comes to 0 isn't a blank" {
  chart = one_column(:forbidden, [(meters(4), 0.001)])
  expect assess(chart, limited(99, Lift { ..lift_of("1kg"), boom: meters(10) }))
      is :overloaded(found)
    and found.share == 0
}
