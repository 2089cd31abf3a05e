// A lift with everything chosen but its radius. An envelope learns all that it knows by asking the
// single check about one of these, so the two can't come to differ on the arithmetic.
import ./chart { Chart }
import ./lift { Lift, Margin }
import ./units { Length, Weight }

pub data Sweep { boom: Length, load: Weight, hook: Weight, rigging: Weight }

pub fn Sweep.at(self, radius: Length) -> Lift {
  Lift { boom: @boom, radius, load: @load, hook: @hook, rigging: @rigging }
}

// The single check's margin at a radius, or none if it refuses the lift there.
pub fn Sweep.margin(self, chart: Chart, radius: Length) -> Margin? {
  if lift.assess(chart, @at(radius)) is :accepted(found) { found.margin } else { none }
}

pub fn Sweep.fits(self, chart: Chart, radius: Length) -> Bool { @margin(chart, radius) is not none }
