// Works out where a load can go, and on which boom.
import ./chart { Chart }
import ./choice { Choice }
import ./lift { hanging_mass }
import ./move { LeastMargin, Move }
import ./site_limit { SiteLimit }
import ./stretch { Stretch }
import ./sweep { Sweep }
import ./units { Figure, Length, Weight, WeightUnit, mass }

// As in a Lift, the hook and the rigging have no defaults.
pub data Plan {
  load: Weight,
  hook: Weight,
  rigging: Weight,
  boom: Choice<Length> = :left_out,  // the only boom length to cover, in place of all the chart's
  move: Move? = none,
  site_limit: Choice<SiteLimit> = :left_out,
}

pub data Envelope {
  unit: WeightUnit,  // the chart's, for the weight and the margins
  weight: Figure,    // the load, the hook and the rigging, each rounded up
  reaches: List<Reach>,
}

// What one boom length can do.
pub data Reach {
  boom: Length,
  is_on_chart: Bool,
  stretches: List<Stretch>,
  least: LeastMargin?,  // none unless there's a move, and the lift is accepted all the way
  will_do: Bool,        // whether it can make the move or, if there's none, has a stretch
}

// Whether a reach says just what the single check would, on its boom length, for the plan's
// weights and site limit. It builds its own Sweep, and doesn't share `reach_of`'s, so that the
// claims check that the code passes on each of those.
spec fn agrees_with_single_check(reach: Reach, chart: Chart, plan: Plan) -> Bool {
  opaque
  sweep = Sweep {
    boom: reach.boom,
    load: plan.load,
    hook: plan.hook,
    rigging: plan.rigging,
    site_limit: plan.site_limit,
  }

  stretch.are_all(reach.stretches, chart, sweep)
    and reach.is_on_chart == not chart.booms.is_outside(reach.boom)
    and match plan.move {
      none => reach.least is none
        and reach.will_do == any radius: Length { sweep.accepts(chart, radius, 0) }
      some(move) => reach.will_do == move.is_clear(chart, sweep)
        and reach.will_do == (reach.least is not none)
        and if reach.least is some(least) {
          move.has_least(chart, sweep, least) and move.names_furthest(chart, sweep, least)
        }
    }
}

pub fn survey(chart: Chart, plan: Plan) -> Envelope {
  claim every reach in result.reaches { agrees_with_single_check(reach, chart, plan) }
  claim match plan.boom {
    :given(only) => result.reaches.size == 1 and result.reaches[0].boom == only
    :left_out => result.reaches.map(reach => reach.boom) == chart.booms.marks
  }

  // The weight is never understated, and rounding adds less than 0.003 to it.
  spec hanging = hanging_mass(plan.load, plan.hook, plan.rigging)
  claim result.unit == chart.weight_unit
  claim 0 <= mass(result.weight, result.unit) - hanging < mass(0.003, result.unit)

  unit = chart.weight_unit
  weight = plan.load.rounded_up(unit) + plan.hook.rounded_up(unit) + plan.rigging.rounded_up(unit)
  booms: List<Length> = if plan.boom is :given(only) { [only] } else { chart.booms.marks }
  Envelope { unit, weight, reaches: booms.map(boom => reach_of(chart, plan, boom)) }
}

pub fn Envelope.usable_count(self) -> Size {
  claim (result > 0) == any reach in @reaches { reach.will_do }

  @reaches.count(reach => reach.will_do)
}

fn reach_of(chart: Chart, plan: Plan, boom: Length) -> Reach {
  claim result.boom == boom and agrees_with_single_check(result, chart, plan)

  sweep = Sweep {
    boom,
    load: plan.load,
    hook: plan.hook,
    rigging: plan.rigging,
    site_limit: plan.site_limit,
  }

  stretches = stretch.find_all(chart, sweep)
  least = plan.move?.least_margin(chart, sweep)
  will_do = if plan.move is none { not stretches.is_empty() } else { least is not none }
  Reach { boom, is_on_chart: chart.booms.bracket(boom) is not none, stretches, least, will_do }
}
