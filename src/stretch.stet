// Finds the unbroken stretches of radii at which one boom length can carry a load.
import ./chart { Chart }
import ./lift
import ./sweep { Sweep, needs_accepted_neighbor, never_dips }
import ./units { Figure, Length, LengthAmount }

// Both ends are included. Each is in the unit of the stretch's row that's nearest to it. `limit`
// says why it ends, and isn't a site's limit. It keeps that name because callers write it.
pub data Stretch { near: Length, far: Length, limit: EndReason }

// Why the lift is refused just past a stretch's far end. As in a verdict, a lift that's over its
// site limit counts as an overload.
pub type EndReason = edge | blank | overload

spec fn Stretch.covers(self, radius: Length) -> Bool {
  @near.exact() <= radius.exact() <= @far.exact()
}

// Whether it has a radius, and the single check accepts the lift at every one, in any unit.
spec fn Stretch.is_safe(self, chart: Chart, sweep: Sweep) -> Bool {
  @near.exact() <= @far.exact() and every radius: Length {
    if @covers(radius) { sweep.accepts(chart, radius, 0) }
  }
}

// Whether all the rows are in this radius's unit, as they are in any chart that's read from text.
spec fn is_in_chart_unit(chart: Chart, radius: Length) -> Bool {
  every row in chart.radii.marks { row.unit == radius.unit }
}

// Whether they're in order, with a refused row between each and the next.
spec fn are_apart(stretches: [Stretch], chart: Chart, sweep: Sweep) -> Bool {
  every i in 1..stretches.size {
    any row in chart.radii.marks {
      stretches[i - 1].far.exact() < row.exact() < stretches[i].near.exact()
        and not sweep.accepts(chart, row, 0)
    }
  }
}

// Whether these are the stretches: each is safe and separate, and together they leave nothing out.
pub spec fn are_all(stretches: [Stretch], chart: Chart, sweep: Sweep) -> Bool {
  (every stretch in stretches { stretch.is_safe(chart, sweep) })
    and are_apart(stretches, chart, sweep)
    and every radius: Length {
      if is_in_chart_unit(chart, radius) and sweep.accepts(chart, radius, 0) {
        any stretch in stretches { stretch.covers(radius) }
      }
    }
}

// Lists the stretches, nearest first. Each is a run of rows at which the lift is accepted, with as
// much as is accepted of the way to the refused row on either side.
pub fn find_all(chart: Chart, sweep: Sweep) -> List<Stretch> {
  claim are_all(result, chart, sweep)
  claim result.is_empty() == every radius: Length { not sweep.accepts(chart, radius, 0) }

  proof needs_accepted_neighbor(chart, sweep)
  radii = chart.radii.marks
  var stretches = List<Stretch>(), first = 0
  for row, radius in radii {
    // The rows from `first` on are accepted, and the stretches are complete up to the row before.
    invariant 0 <= first <= row and every i in first..row { sweep.accepts(chart, radii[i], 0) }
    invariant first == 0 or not sweep.accepts(chart, radii[first - 1], 0)
    invariant every stretch in stretches {
      stretch.is_safe(chart, sweep) and first > 0 and stretch.far.exact() < radii[first - 1].exact()
    }

    invariant are_apart(stretches, chart, sweep)
    invariant if stretches.is_empty() {
      every i in 0..first { not sweep.accepts(chart, radii[i], 0) }
    }

    invariant every passed: Length {
      if first > 0
          and passed.exact() <= radii[first - 1].exact()
          and is_in_chart_unit(chart, passed)
          and sweep.accepts(chart, passed, 0) {
        any stretch in stretches { stretch.covers(passed) }
      }
    }

    if sweep.fits(chart, radius) { continue }
    if first < row { stretches.push(around(chart, sweep, first, row - 1)) }
    first = row + 1
  }

  if first < radii.size { stretches.push(around(chart, sweep, first, radii.size - 1)) }
  stretches
}

// The stretch around a whole run of accepted rows.
fn around(chart: Chart, sweep: Sweep, first: Size, last: Size) -> Stretch {
  spec rows = chart.radii.marks
  proved require first <= last < rows.size
  proved require every i in first..=last { sweep.accepts(chart, rows[i], 0) }
  proved require first == 0 or not sweep.accepts(chart, rows[first - 1], 0)
  proved require last + 1 == rows.size or not sweep.accepts(chart, rows[last + 1], 0)

  claim result.is_safe(chart, sweep)
  claim first == 0 or rows[first - 1].exact() < result.near.exact()
  claim last + 1 == rows.size or result.far.exact() < rows[last + 1].exact()
  claim every radius: Length {
    if is_in_chart_unit(chart, radius)
        and sweep.accepts(chart, radius, 0)
        and (first == 0 or rows[first - 1].exact() < radius.exact())
        and (last + 1 == rows.size or radius.exact() < rows[last + 1].exact()) {
      result.covers(radius)
    }
  }

  proof needs_accepted_neighbor(chart, sweep)
  radii = chart.radii.marks
  near = if first == 0 {
    radii[0]
  } else {
    end_toward(chart, sweep, radii[first], radii[first - 1])
  }

  proof never_dips(chart, sweep, near, radii[last], 0)
  next = radii.get(last + 1) else return Stretch { near, far: radii[last], limit: :edge }
  far = end_toward(chart, sweep, radii[last], next)
  proof never_dips(chart, sweep, near, far, 0)
  Stretch { near, far, limit: reason_past(chart, sweep, far, next) }
}

// Goes from an accepted row toward a refused one beside it, and returns the last radius that's
// accepted, in the accepted row's unit. The verdict changes only once on the way, so it bisects.
fn end_toward(chart: Chart, sweep: Sweep, accepted: Length, refused: Length) -> Length {
  proved require sweep.accepts(chart, accepted, 0) and accepted.exact() != refused.exact()
  proved require every row in chart.radii.marks {
    row.exact() == accepted.exact() or not is_on_the_way(row, accepted, refused)
  }

  claim result.unit == accepted.unit and is_on_the_way(result, accepted, refused)
  claim sweep.accepts(chart, result, 0)
  claim every radius: Length {
    if radius.unit == accepted.unit
        and is_on_the_way(radius, accepted, refused)
        and sweep.accepts(chart, radius, 0) {
      min(accepted.exact(), result.exact())
        <= radius.exact()
        <= max(accepted.exact(), result.exact())
    }
  }

  unit = accepted.unit

  // Both are in thousandths. `outside` is never tried, so it can be too long for a Length.
  var inside = accepted.amount.units
  var outside = if refused.exact() < accepted.exact() {
    refused.exact() / unit.size
  } else {
    min(refused.exact().ceil_div(unit.size), units.length_bound.units)
  }

  // Trying the likely end first takes two checks, where bisecting alone can take seventeen.
  guess = inside + likely_steps(chart, sweep, accepted, refused, outside - inside)
  while (outside - inside).abs() > 1 {
    invariant 0 <= inside < 100_000_000 and 0 <= outside <= 100_000_000
    invariant if refused.exact() < accepted.exact() {
      outside < inside <= accepted.amount.units and refused.exact() < (outside + 1) * unit.size
    } else {
      accepted.amount.units <= inside < outside and (outside - 1) * unit.size < refused.exact()
    }

    invariant sweep.accepts(chart, Length { amount: Figure.units(inside), unit }, 0)
    invariant every radius: Length {
      if radius.unit == unit
          and is_on_the_way(radius, accepted, refused)
          and sweep.accepts(chart, radius, 0) {
        if inside < outside { radius.amount.units < outside } else { radius.amount.units > outside }
      }
    }

    trial = [guess, guess + 1, guess - 1].first_where(
      at => min(inside, outside) < at < max(inside, outside)
    ) else (inside + outside) / 2

    if sweep.fits(chart, Length { amount: Figure.units(trial), unit }) {
      inside = trial
    } else {
      proof none_beyond(chart, sweep, accepted, refused, Length {
        amount: Figure.units(trial),
        unit,
      })

      outside = trial
    }
  }

  Length { amount: Figure.units(inside), unit }
}

// From `start`, which is included, to `end`, which isn't, in either direction.
spec fn is_on_the_way(radius: Length, start: Length, end: Length) -> Bool {
  start.exact() <= radius.exact() < end.exact() or end.exact() < radius.exact() <= start.exact()
}

// Once the lift is refused on the way from an accepted row to the next, it stays refused.
proof fn none_beyond(chart: Chart, sweep: Sweep, accepted: Length, refused: Length, tried: Length) {
  require sweep.accepts(chart, accepted, 0) and not sweep.accepts(chart, tried, 0)
  require is_on_the_way(tried, accepted, refused)
  require every row in chart.radii.marks {
    row.exact() == accepted.exact() or not is_on_the_way(row, accepted, refused)
  }

  claim every radius: Length {
    if is_on_the_way(radius, tried, refused) { not sweep.accepts(chart, radius, 0) }
  } by {
    if sweep.accepts(chart, radius, 0) {
      if accepted.exact() < refused.exact() {
        never_dips(chart, sweep, accepted, radius, 0)
      } else {
        never_dips(chart, sweep, radius, accepted, 0)
      }
    }
  }
}

// Estimates how many of the steps between two rows are accepted. Only the speed depends on it.
fn likely_steps(chart: Chart, sweep: Sweep, accepted: Length, refused: Length, steps: Int) -> Int {
  if chart.interpolation == :permitted
      and sweep.margin(chart, accepted) is some(spare)
      and lift.assess(chart, sweep.at(refused)) is :overloaded(over) {
    return Int(i128(steps) * spare.units / (spare.units - over.margin.units))
  }

  0
}

// Says why the lift is refused 0.001 past the far end. Only where a chart mixes units can that be
// accepted again, or too long for a Length, and then the refused row after the end gives the
// reason.
fn reason_past(chart: Chart, sweep: Sweep, far: Length, next_row: Length) -> EndReason {
  if LengthAmount.of(far.amount + 0.001) is some(amount)
      and refusal(chart, sweep, Length { ..far, amount }) is some(reason) {
    return reason
  }

  refusal(chart, sweep, next_row) else panic("the row after a stretch is refused")
}

fn refusal(chart: Chart, sweep: Sweep, radius: Length) -> EndReason? {
  match lift.assess(chart, sweep.at(radius)) {
    :accepted(_) => none
    :overloaded(_) => :overload
    :unrated(:blank(_)) => :blank
    :unrated(:boom_outside | :radius_outside) => :edge
  }
}
