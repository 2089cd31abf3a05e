import ./helpers { meters, sample_chart, weight }

// At this boom length and radius, the sample chart's lowest neighbor is 28 t, and it interpolates
// to 35 t.
fn lift_of(load: Str, hook: Str = "0t", rigging: Str = "0t") -> Lift {
  Lift {
    boom: meters(15),
    radius: meters(4),
    load: weight(load),
    hook: weight(hook),
    rigging: weight(rigging),
  }
}

fn outcome(load: Str, hook: Str, rigging: Str) -> Text {
  match assess(sample_chart(:forbidden), lift_of(load, hook, rigging)) {
    :accepted(found) => "accepted {found.margin}"
    :overloaded(found) => "overloaded {found.margin}"
    :unrated(_) => "unrated"
  }
}

test outcome {
  "20t", "500kg", "250kg"         => "accepted 7.250"
  "27.25t", "500kg", "250kg"      => "accepted 0.000"
  "27.251t", "500kg", "250kg"     => "overloaded -0.001"

  // One gram too much, in any of the three, isn't rounded away.
  "27250.001kg", "500kg", "250kg" => "overloaded -0.001"
  "27.25t", "500.001kg", "250kg"  => "overloaded -0.001"
  "27.25t", "500kg", "250.001kg"  => "overloaded -0.001"

  // 28 t is 61,729.4334 lb.
  "61729.433lb", "0lb", "0lb"     => "accepted 0.000"
  "61729.434lb", "0lb", "0lb"     => "overloaded -0.001"

  // The hook and the rigging can be too heavy by themselves.
  "0t", "20t", "9t"               => "overloaded -1.000"
}

test "a lift that needs interpolation is accepted only where that's permitted" {
  expect assess(sample_chart(:permitted), lift_of("35t")).is_accepted()
  expect not assess(sample_chart(:permitted), lift_of("35.001t")).is_accepted()
  expect not assess(sample_chart(:forbidden), lift_of("35t")).is_accepted()
}

test "even an empty hook is refused outside the chart or beside a blank" {
  chart = sample_chart(each(:forbidden, :permitted))
  expect assess(chart, Lift { ..lift_of("0t"), boom: meters(31) }) == :unrated(:boom_outside)
  expect assess(chart, Lift { ..lift_of("0t"), radius: meters(2) }) == :unrated(:radius_outside)
  expect assess(chart, Lift { ..lift_of("0t"), radius: meters(9) }) is :unrated(:blank(_))
}

test "the heaviest weights are refused without overflow" {
  var chart = Chart.new("light", :lb, :forbidden, [meters(15)])
  chart.add_row(meters(4), [0.001])
  most = "999999999.999t"
  expect assess(chart, lift_of(most, most, most)) is :overloaded(_)
}
