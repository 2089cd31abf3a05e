// How the single check's answer can change with the radius. It's why trying a few radii is enough.
part of sweep

// If the lift is accepted at two radii and on each row between them, it's accepted all the way, and
// the margin never dips below the least of theirs.
pub proof fn never_dips(chart: Chart, sweep: Sweep, near: Length, far: Length, least: Int) {
  require least >= 0
  require sweep.accepts(chart, near, least) and sweep.accepts(chart, far, least)
  require every row in chart.radii.marks {
    if near.exact() < row.exact() < far.exact() { sweep.accepts(chart, row, least) }
  }

  claim every radius: Length {
    if near.exact() <= radius.exact() <= far.exact() { sweep.accepts(chart, radius, least) }
  } by {
    never_dips_at(chart, sweep, near, far, least, radius)
  }
}

proof fn never_dips_at(
  chart: Chart,
  sweep: Sweep,
  near: Length,
  far: Length,
  least: Int,
  radius: Length,
) {
  require least >= 0 and near.exact() <= radius.exact() <= far.exact()
  require sweep.accepts(chart, near, least) and sweep.accepts(chart, far, least)
  require every row in chart.radii.marks {
    if near.exact() < row.exact() < far.exact() { sweep.accepts(chart, row, least) }
  }

  claim sweep.accepts(chart, radius, least)

  needs_neighbor_at(chart, sweep, near)
  needs_neighbor_at(chart, sweep, far)
  if chart.radii.bracket(radius) is some(rows) {
    low = chart.radii.marks[rows.low]
    high = chart.radii.marks[rows.high]
    start = if near.exact() < low.exact() { low } else { near }
    end = if high.exact() < far.exact() { high } else { far }
    between_rows(chart, sweep, rows.low, rows.high, start, least)
    between_rows(chart, sweep, rows.low, rows.high, end, least)
    between_rows(chart, sweep, rows.low, rows.high, radius, least)
    gap_never_dips(
      gap_of(chart, sweep, rows.low, rows.high, least),
      start.exact(),
      radius.exact(),
      end.exact(),
    )
  }
}

// A lift that's accepted is inside the chart, and is accepted on a neighboring row too.
pub proof fn needs_accepted_neighbor(chart: Chart, sweep: Sweep) {
  claim every radius: Length {
    if sweep.accepts(chart, radius, 0) {
      not chart.radii.is_outside(radius) and any row in 0..chart.radii.marks.size {
        chart.radii.is_neighbor(row, radius) and sweep.accepts(chart, chart.radii.marks[row], 0)
      }
    }
  } by {
    needs_neighbor_at(chart, sweep, radius)
  }
}

proof fn needs_neighbor_at(chart: Chart, sweep: Sweep, radius: Length) {
  claim if sweep.accepts(chart, radius, 0) {
    not chart.radii.is_outside(radius) and any row in 0..chart.radii.marks.size {
      chart.radii.is_neighbor(row, radius) and sweep.accepts(chart, chart.radii.marks[row], 0)
    }
  }

  if chart.radii.bracket(radius) is some(rows) {
    between_rows(chart, sweep, rows.low, rows.high, radius, 0)
    between_rows(chart, sweep, rows.low, rows.high, chart.radii.marks[rows.low], 0)
    between_rows(chart, sweep, rows.low, rows.high, chart.radii.marks[rows.high], 0)
  }
}

// The way from one row to the next: where each is, and its surplus.
spec data Gap { start: Int, end: Int, near: Int?, far: Int?, is_interpolated: Bool }

spec fn Gap.holds(self, at: Int) -> Bool {
  if at == @start { return @near is some(near) and near >= 0 }
  if at == @end { return @far is some(far) and far >= 0 }
  @near is some(near)
    and @far is some(far)
    and if @is_interpolated {
      near * (@end - at) + far * (at - @start) >= 0
    } else {
      near >= 0 and far >= 0
    }
}

proof fn gap_never_dips(gap: Gap, first: Int, at: Int, last: Int) {
  require gap.start <= first <= at <= last <= gap.end
  require gap.holds(first) and gap.holds(last)
  claim gap.holds(at)
}

spec fn gap_of(chart: Chart, sweep: Sweep, low: Int, high: Int, least: Int) -> Gap {
  require 0 <= low <= high < chart.rows.size

  Gap {
    start: chart.radii.marks[low].exact(),
    end: chart.radii.marks[high].exact(),
    near: surplus(chart, sweep, low, least),
    far: surplus(chart, sweep, high, least),
    is_interpolated: chart.interpolation == :permitted,
  }
}

// How far a row's exact capacity is above what's needed for the margin that's wanted, on a scale
// that's the same for every row. It's none if the row gives this boom length no capacity.
spec fn surplus(chart: Chart, sweep: Sweep, row: Int, least: Int) -> Int? {
  opaque

  require 0 <= row < chart.rows.size

  columns = try chart.booms.bracket(sweep.boom)
  short = try chart.rows[row][columns.low]
  long = try chart.rows[row][columns.high]
  needed = capacity_needed(chart, sweep, least)
  match chart.interpolation {
    :forbidden => min(short.units, long.units) - needed
    :permitted => blended(short.units - needed, long.units - needed, columns.position)
  }
}

// The weighted average of two values, times the position's span. It doesn't use corners.stet's
// `blend`, so that the lemmas check that too.
spec fn blended(low: Int, high: Int, position: Position) -> Int {
  low * (position.span - position.offset) + high * position.offset
}

// The least chart capacity whose share covers the weight and the margin that's wanted. It's the
// same at every radius, so a site limit acts just like a heavier load.
spec fn capacity_needed(chart: Chart, sweep: Sweep, least: Int) -> Int {
  opaque
  (100 * (weight_of(chart, sweep) + least)).ceil_div(percent_allowed(sweep.site_limit))
}

spec fn weight_of(chart: Chart, sweep: Sweep) -> Int {
  sweep.load.rounded_up(chart.weight_unit).units
    + sweep.hook.rounded_up(chart.weight_unit).units
    + sweep.rigging.rounded_up(chart.weight_unit).units
}

proof fn between_rows(chart: Chart, sweep: Sweep, low: Int, high: Int, radius: Length, least: Int) {
  require least >= 0 and 0 <= low <= high < chart.rows.size and high <= low + 1
  require chart.radii.marks[low].exact() <= radius.exact() <= chart.radii.marks[high].exact()
  claim sweep.accepts(chart, radius, least)
    == gap_of(chart, sweep, low, high, least).holds(radius.exact())

  by_brackets(chart, sweep, radius, least)
}

proof fn by_brackets(chart: Chart, sweep: Sweep, radius: Length, least: Int) {
  require least >= 0
  claim sweep.accepts(chart, radius, least)
    == (chart.radii.bracket(radius) is some(rows)
      and gap_of(chart, sweep, rows.low, rows.high, least).holds(radius.exact()))

  by_corners(chart, sweep, radius, least)
  if chart.booms.bracket(sweep.boom) is some(columns)
      and chart.radii.bracket(radius) is some(rows)
      and corners_in(chart, rows, columns) is some(around) {
    needed = capacity_needed(chart, sweep, least)
    gap = gap_of(chart, sweep, rows.low, rows.high, least)
    prove if rows.low == rows.high {
      gap.start == radius.exact()
    } else {
      gap.start < radius.exact() < gap.end
    }

    if chart.interpolation == :permitted {
      near =
        blended(around.near_short.units - needed, around.near_long.units - needed, columns.position)
      far = blended(
        around.far_short.units - needed,
        around.far_long.units - needed,
        columns.position,
      )
      rounding_is_harmless(around, columns.position, rows.position, needed)
      gap_is_blended(gap, near, far, rows.position)
    }
  }
}

// The capacities around a lift, or none if any is blank. It doesn't use rating.stet's `corners_of`,
// so that the lemmas check which entries that picks.
spec fn corners_in(chart: Chart, rows: Bracket, columns: Bracket) -> Corners? {
  require rows.low <= rows.high < chart.rows.size
  require columns.low <= columns.high < chart.booms.marks.size

  Corners {
    near_short: try chart.rows[rows.low][columns.low],
    near_long: try chart.rows[rows.low][columns.high],
    far_short: try chart.rows[rows.high][columns.low],
    far_long: try chart.rows[rows.high][columns.high],
  }
}

proof fn by_corners(chart: Chart, sweep: Sweep, radius: Length, least: Int) {
  require least >= 0
  claim sweep.accepts(chart, radius, least)
    == (chart.booms.bracket(sweep.boom) is some(columns)
      and chart.radii.bracket(radius) is some(rows)
      and corners_in(chart, rows, columns) is some(around)
      and capacity_needed(chart, sweep, least) <= match chart.interpolation {
        :forbidden => around.lowest().units
        :permitted => around.interpolated(columns.position, rows.position).units
      })
}

// A whole number of thousandths fits the rounded capacity just when it fits the exact one.
proof fn rounding_is_harmless(around: Corners, boom: Position, radius: Position, needed: Int) {
  spec near = blended(around.near_short.units - needed, around.near_long.units - needed, boom)
  spec far = blended(around.far_short.units - needed, around.far_long.units - needed, boom)
  claim (around.interpolated(boom, radius).units >= needed) == (blended(near, far, radius) >= 0)
}

proof fn gap_is_blended(gap: Gap, near: Int, far: Int, position: Position) {
  require gap.is_interpolated and gap.near == near and gap.far == far
  require position.offset == 0 or position.span == gap.end - gap.start
  claim gap.holds(gap.start + position.offset) == (blended(near, far, position) >= 0)
}
