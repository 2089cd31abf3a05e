// Checks a load's whole way from one radius to another.
import ./chart { Chart }
import ./lift { Margin }
import ./sweep { Sweep }
import ./units { Length }

// Either radius may be the nearer.
pub data Move { pick: Length, set: Length }

// The margin is in the chart's weight unit. The radius is the pick, the set or a row between them.
pub data LeastMargin { margin: Margin, radius: Length }

// Returns none if the lift is refused anywhere on the way. Of equal margins, it returns the one
// that's furthest out. Between the rows the margin never dips, so only they and the ends are tried.
internal fn Move.least_margin(self, chart: Chart, sweep: Sweep) -> LeastMargin? {
  (near, far) = if @pick.exact() <= @set.exact() { (@pick, @set) } else { (@set, @pick) }

  var least = LeastMargin { margin: try sweep.margin(chart, near), radius: near }
  for row in chart.radii.marks {
    if near.exact() < row.exact() < far.exact() {
      least.lower_to(try sweep.margin(chart, row), row)
    }
  }

  least.lower_to(try sweep.margin(chart, far), far)
  least
}

fn LeastMargin.lower_to(edit self, margin: Margin, radius: Length) {
  if margin <= @margin { self = LeastMargin { margin, radius } }
}
