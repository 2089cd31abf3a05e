// Finds the unbroken stretches of radii at which one boom length can carry a load.
import ./chart { Chart }
import ./lift
import ./sweep { Sweep }
import ./units { Figure, Length, LengthAmount }

// Both ends are included. Each is in the unit of the stretch's row that's nearest to it.
pub data Stretch { near: Length, far: Length, limit: Limit }

// Why the lift is refused just past a stretch's far end.
pub type Limit = edge | blank | overload

// Lists the stretches, nearest first. Each is a run of rows at which the lift is accepted, with as
// much as is accepted of the way to the refused row on either side.
pub fn find_all(chart: Chart, sweep: Sweep) -> List<Stretch> {
  radii = chart.radii.marks
  var stretches = List<Stretch>(), first = 0
  for row, radius in radii {
    if sweep.fits(chart, radius) { continue }
    if first < row { stretches.push(around(chart, sweep, first, row - 1)) }
    first = row + 1
  }

  if first < radii.size { stretches.push(around(chart, sweep, first, radii.size - 1)) }
  stretches
}

// The stretch around a whole run of accepted rows.
fn around(chart: Chart, sweep: Sweep, first: Size, last: Size) -> Stretch {
  radii = chart.radii.marks
  near = if first == 0 {
    radii[0]
  } else {
    end_toward(chart, sweep, radii[first], radii[first - 1])
  }

  next = radii.get(last + 1) else return Stretch { near, far: radii[last], limit: :edge }
  far = end_toward(chart, sweep, radii[last], next)
  Stretch { near, far, limit: limit_past(chart, sweep, far, next) }
}

// Goes from an accepted row toward a refused one beside it, and returns the last radius that's
// accepted, in the accepted row's unit. The verdict changes only once on the way, so it bisects.
fn end_toward(chart: Chart, sweep: Sweep, accepted: Length, refused: Length) -> Length {
  unit = accepted.unit

  // Both are in thousandths. `outside` is never tried, so it can be too long for a Length.
  var inside = accepted.amount.units
  var outside = if refused.exact() < accepted.exact() {
    refused.exact() / unit.size
  } else {
    min(refused.exact().ceil_div(unit.size), units.length_limit.units)
  }

  // Trying the likely end first takes two checks, where bisecting alone can take seventeen.
  guess = inside + likely_steps(chart, sweep, accepted, refused, outside - inside)
  while (outside - inside).abs() > 1 {
    trial = [guess, guess + 1, guess - 1].first_where(
      at => min(inside, outside) < at < max(inside, outside)
    ) else (inside + outside) / 2

    if sweep.fits(chart, Length { amount: Figure.units(trial), unit }) {
      inside = trial
    } else {
      outside = trial
    }
  }

  Length { amount: Figure.units(inside), unit }
}

// Estimates how many of the steps between two rows are accepted. Only the speed depends on it.
fn likely_steps(chart: Chart, sweep: Sweep, accepted: Length, refused: Length, steps: Int) -> Int {
  if chart.interpolation == :permitted
      and sweep.margin(chart, accepted) is some(spare)
      and lift.assess(chart, sweep.at(refused)) is :overloaded(over) {
    return Int(i128(steps) * spare.units / (spare.units - over.margin.units))
  }

  0
}

// Says why the lift is refused 0.001 past the far end. Only where a chart mixes units can that be
// accepted again, or too long for a Length, and then the refused row after the end gives the
// reason.
fn limit_past(chart: Chart, sweep: Sweep, far: Length, next_row: Length) -> Limit {
  if LengthAmount.of(far.amount + 0.001) is some(amount)
      and refusal(chart, sweep, Length { ..far, amount }) is some(limit) {
    return limit
  }

  refusal(chart, sweep, next_row) else panic("the row after a stretch is refused")
}

fn refusal(chart: Chart, sweep: Sweep, radius: Length) -> Limit? {
  match lift.assess(chart, sweep.at(radius)) {
    :accepted(_) => none
    :overloaded(_) => :overload
    :unrated(:blank(_)) => :blank
    :unrated(:boom_outside | :radius_outside) => :edge
  }
}
