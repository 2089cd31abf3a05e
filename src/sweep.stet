// A lift with everything chosen but its radius. An envelope learns all that it knows by asking the
// single check about one of these, so the two can't come to differ on the arithmetic.
part proofs/sweep

import ./axis { Bracket, Position }
import ./chart { Chart }
import ./choice { Choice }
import ./corners { Corners }
import ./lift { Lift, Margin }
import ./site_limit { SiteLimit, percent_allowed }
import ./units { Length, Weight }

pub data Sweep {
  boom: Length,
  load: Weight,
  hook: Weight,
  rigging: Weight,
  site_limit: Choice<SiteLimit>,
}

pub fn Sweep.at(self, radius: Length) -> Lift {
  Lift { boom: @boom, radius, load: @load, hook: @hook, rigging: @rigging, site_limit: @site_limit }
}

// The single check's margin at a radius, in thousandths, or none if it refuses the lift there.
// It doesn't use `at`, so that the claims check that too.
pub spec fn Sweep.spare(self, chart: Chart, radius: Length) -> Int? {
  opaque
  planned = Lift {
    boom: @boom,
    radius,
    load: @load,
    hook: @hook,
    rigging: @rigging,
    site_limit: @site_limit,
  }

  if lift.assess(chart, planned) is :accepted(found) { found.margin.units } else { none }
}

// Whether the single check accepts the lift, with at least that many thousandths to spare.
pub spec fn Sweep.accepts(self, chart: Chart, radius: Length, least: Int) -> Bool {
  @spare(chart, radius) is some(margin) and margin >= least
}

// Returns none if the single check refuses the lift there.
pub fn Sweep.margin(self, chart: Chart, radius: Length) -> Margin? {
  claim result?.units == @spare(chart, radius)
  claim if result is some(margin) { margin >= 0 }

  if lift.assess(chart, @at(radius)) is :accepted(found) { found.margin } else { none }
}

pub fn Sweep.fits(self, chart: Chart, radius: Length) -> Bool {
  claim result == @accepts(chart, radius, 0)

  @margin(chart, radius) is not none
}
