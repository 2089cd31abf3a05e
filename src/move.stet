// Checks a load's whole way from one radius to another.
import ./chart { Chart }
import ./lift { Margin }
import ./sweep { Sweep, never_dips }
import ./units { Length }

// Either radius may be the nearer.
pub data Move { pick: Length, set: Length }

// The margin is in the chart's weight unit. The radius is the pick, the set or a row between them.
pub data LeastMargin { margin: Margin, radius: Length }

internal spec fn Move.passes(self, radius: Length) -> Bool {
  @pick.exact() <= radius.exact() <= @set.exact() or @set.exact() <= radius.exact() <= @pick.exact()
}

// Whether the single check accepts the lift at every radius on the way, in any unit.
internal spec fn Move.is_clear(self, chart: Chart, sweep: Sweep) -> Bool {
  every radius: Length {
    if @passes(radius) { sweep.accepts(chart, radius, 0) }
  }
}

// Whether it's the single check's margin at a radius on the way, and no other there has less.
internal spec fn Move.has_least(self, chart: Chart, sweep: Sweep, least: LeastMargin) -> Bool {
  @passes(least.radius)
    and sweep.spare(chart, least.radius) == least.margin.units
    and every radius: Length {
      if @passes(radius) { sweep.accepts(chart, radius, least.margin.units) }
    }
}

// Whether it's at the pick, the set or a row, and any of those that's further out has more to
// spare.
internal spec fn Move.names_furthest(self, chart: Chart, sweep: Sweep, least: LeastMargin) -> Bool {
  places = [@pick, @set] + chart.radii.marks
  places.has(least.radius) and every place in places {
    if @passes(place) and place.exact() > least.radius.exact() {
      sweep.accepts(chart, place, least.margin.units + 1)
    }
  }
}

// Returns none if the lift is refused anywhere on the way. Of equal margins, it returns the one
// that's furthest out. Between the rows the margin never dips, so only they and the ends are tried.
internal fn Move.least_margin(self, chart: Chart, sweep: Sweep) -> LeastMargin? {
  claim (result is not none) == @is_clear(chart, sweep)
  claim if result is some(found) { @has_least(chart, sweep, found) }
  claim if result is some(found) { @names_furthest(chart, sweep, found) }

  (near, far) = if @pick.exact() <= @set.exact() { (@pick, @set) } else { (@set, @pick) }

  var least = LeastMargin { margin: try sweep.margin(chart, near), radius: near }
  for index, row in chart.radii.marks {
    invariant @passes(least.radius) and sweep.spare(chart, least.radius) == least.margin.units
    invariant least.margin >= 0 and sweep.accepts(chart, near, least.margin.units)
    invariant least.radius == near or chart.radii.marks.has(least.radius)
    invariant every passed in chart.radii.marks[..index] {
      if least.radius.exact() < passed.exact() < far.exact() {
        sweep.accepts(chart, passed, least.margin.units + 1)
      }
    }

    invariant every passed in chart.radii.marks[..index] {
      if near.exact() < passed.exact() < far.exact() {
        sweep.accepts(chart, passed, least.margin.units)
      }
    }

    if near.exact() < row.exact() < far.exact() {
      least.lower_to(try sweep.margin(chart, row), row)
    }
  }

  least.lower_to(try sweep.margin(chart, far), far)
  proof never_dips(chart, sweep, near, far, least.margin.units)

  // A row can be the same radius as the far end, in the other unit.
  proof if least.radius != far { never_dips(chart, sweep, far, far, least.margin.units + 1) }
  least
}

fn LeastMargin.lower_to(edit self, margin: Margin, radius: Length) {
  if margin <= @margin { self = LeastMargin { margin, radius } }
}
