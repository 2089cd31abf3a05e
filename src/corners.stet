// The arithmetic of a lift that's between entries.
import ./axis { Position }
import ./units { Figure, WeightAmount }

// The capacities around a lift, at the near and far radius, for the short and long boom. If the
// lift is exactly on a row or a column, both sides are the same.
pub data Corners {
  near_short: WeightAmount,
  near_long: WeightAmount,
  far_short: WeightAmount,
  far_long: WeightAmount,
}

// Any corner may be the lowest, since a longer boom often carries more at the same radius.
pub fn Corners.lowest(self) -> WeightAmount {
  min(min(@near_short, @near_long), min(@far_short, @far_long))
}

spec fn Corners.highest(self) -> WeightAmount {
  max(max(@near_short, @near_long), max(@far_short, @far_long))
}

// Interpolates along the boom and then the radius. It's exact until the one division at the end,
// which rounds down.
pub fn Corners.interpolated(self, boom: Position, radius: Position) -> WeightAmount {
  claim @interpolates_to(result, boom, radius)
  claim @lowest() <= result <= @highest()

  near = blend(@near_short.units, @near_long.units, boom)
  far = blend(@far_short.units, @far_long.units, boom)
  area = i128(boom.span) * radius.span
  total = blend(near, far, radius)

  // Each blend stays between its inputs, so the quotient is between the corners.
  spec least = @lowest().units
  spec most = @highest().units
  proof blend_is_between(@near_short.units, @near_long.units, boom, least, most)

  // The prover can find this step alone, but the argument needs both rows.
  proof blend_is_between(@far_short.units, @far_long.units, boom, least, most)
  proof blend_is_between(near, far, radius, least * boom.span, most * boom.span)

  Figure.units(Int(total / area))
}

// Returns the weighted average of two values, times the position's span.
fn blend(low: i128, high: i128, position: Position) -> i128 {
  low * (position.span - position.offset) + high * position.offset
}

proof fn blend_is_between(low: Int, high: Int, position: Position, least: Int, most: Int) {
  require least <= low <= most and least <= high <= most
  claim least * position.span
    <= low * (position.span - position.offset) + high * position.offset
    <= most * position.span
}

// Whether a capacity is no more than the true interpolation, and within 0.001 of it.
pub spec fn Corners.interpolates_to(
  self,
  capacity: WeightAmount,
  boom: Position,
  radius: Position,
) -> Bool {
  area = boom.span * radius.span
  short = on_line(@near_short.units, @far_short.units, radius)
  long = on_line(@near_long.units, @far_long.units, radius)
  capacity.units * area <= on_line(short, long, boom) < (capacity.units + 1) * area
}

// The height of the straight line from `start` to `end`, times the position's span. It has the
// same value as `blend`, but is kept apart and worked another way, so that the claims check that.
spec fn on_line(start: Int, end: Int, position: Position) -> Int {
  start * position.span + (end - start) * position.offset
}
