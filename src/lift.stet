// Checks a lift against a load chart. `assess` is the library's main call.
import ./chart { Chart }
import ./choice { Choice }
import ./rating { Rating, Unrated }
import ./site_limit { SiteLimit, percent_allowed }
import ./units { Figure, Length, Weight, WeightAmount, WeightUnit, mass }

// The hook and the rigging have no defaults, so that a caller can't forget them.
pub data Lift {
  boom: Length,
  radius: Length,
  load: Weight,
  hook: Weight,
  rigging: Weight,
  site_limit: Choice<SiteLimit> = :left_out,  // without one, the whole capacity may be used
}

pub type Verdict =
  | accepted(Assessment)
  | overloaded(Assessment)  // Refused, since the margin is negative.
  | unrated(Unrated)        // Refused, since the chart gives no capacity there.

// The arithmetic behind a verdict. Every figure is in the chart's weight unit, and is already
// rounded against the lift, so they add up exactly as they're printed.
pub data Assessment {
  unit: WeightUnit,
  rating: Rating,
  share: WeightAmount? = none,  // what a site limit allows of the rating's capacity
  hook: Figure,
  rigging: Figure,
  net_capacity: Figure,  // that share or else the whole capacity, less the hook and the rigging
  load: Figure,
  margin: Margin,  // the net capacity, less the load
}

// The lower bound leaves room for three of the heaviest weights, in the smallest unit.
pub type Margin = Figure where -7_000_000_000_000 < it < 1_000_000_000

pub fn Verdict.is_accepted(self) -> Bool { self is :accepted(_) }

pub fn assess(chart: Chart, lift: Lift) -> Verdict {
  claim never panics

  // A lift goes unrated just when it's outside the chart or depends on a blank entry.
  claim (result is :unrated(_))
    == (rating.is_outside(chart, lift.boom, lift.radius)
      or rating.needs_blank(chart, lift.boom, lift.radius))

  claim if result is :unrated(reason) { rating.is_reason(reason, chart, lift.boom, lift.radius) }

  // Any other lift gets the chart's rating, and is accepted just when its margin isn't negative.
  claim if result is :accepted(found) | :overloaded(found) {
    rating.follows_chart(found.rating, chart, lift.boom, lift.radius)
      and adds_up(found, chart, lift)
      and result.is_accepted() == (found.margin >= 0)
  }

  // The margin is never overstated, and rounding the three weights costs less than 0.003 of it.
  // Rounding a site limit's share costs less than 0.001 more. These masses are times 100.
  claim if result is :accepted(found) | :overloaded(found) {
    allowed = percent_allowed(lift.site_limit) * mass(found.rating.capacity, chart.weight_unit)
    hanging = hanging_mass(lift.load, lift.hook, lift.rigging)
    lost = allowed - 100 * (hanging + mass(found.margin, chart.weight_unit))
    rounding = mass(if lift.site_limit is :left_out { 0.003 } else { 0.004 }, chart.weight_unit)
    0 <= lost < 100 * rounding
  }

  // An accepted lift never weighs more than the chart lists for some neighboring entry, or than its
  // site allows of that. Unless the chart permits interpolation, that's so for every one.
  claim if result is :accepted(found) {
    (any entry in found.rating.entries { bears(entry, chart, lift) })
      and (chart.interpolation == :permitted
        or every entry in found.rating.entries { bears(entry, chart, lift) })
  }

  // No lift is rated from an entry that allows nothing.
  claim if result is :accepted(found) | :overloaded(found) {
    every entry in found.rating.entries { entry.capacity is some(listed) and listed > 0 }
  }

  rated = rating.rate(chart, lift.boom, lift.radius) catch reason { return :unrated(reason) }

  unit = chart.weight_unit
  share = lift.site_limit.if_given()?.share_of(rated.capacity)
  hook = lift.hook.rounded_up(unit)
  rigging = lift.rigging.rounded_up(unit)
  load = lift.load.rounded_up(unit)
  net_capacity = (share else rated.capacity) - hook - rigging
  margin = net_capacity - load

  assessment = Assessment { unit, rating: rated, share, hook, rigging, net_capacity, load, margin }
  if margin >= 0 { :accepted(assessment) } else { :overloaded(assessment) }
}

// All that hangs from the boom, with no rounding.
pub spec fn hanging_mass(load: Weight, hook: Weight, rigging: Weight) -> Int {
  mass(load.amount, load.unit) + mass(hook.amount, hook.unit) + mass(rigging.amount, rigging.unit)
}

spec fn bears(entry: rating.Entry, chart: Chart, lift: Lift) -> Bool {
  hanging = hanging_mass(lift.load, lift.hook, lift.rigging)
  entry.capacity is some(listed)
    and hanging <= mass(listed, chart.weight_unit)
    and 100 * hanging <= percent_allowed(lift.site_limit) * mass(listed, chart.weight_unit)
}

spec fn adds_up(found: Assessment, chart: Chart, lift: Lift) -> Bool {
  found.unit == chart.weight_unit
    and found.share == lift.site_limit.if_given()?.share_of(found.rating.capacity)
    and found.hook == lift.hook.rounded_up(found.unit)
    and found.rigging == lift.rigging.rounded_up(found.unit)
    and found.load == lift.load.rounded_up(found.unit)
    and found.net_capacity == (found.share else found.rating.capacity) - found.hook - found.rigging
    and found.margin == found.net_capacity - found.load
}
