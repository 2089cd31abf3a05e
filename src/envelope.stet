// Works out where a load can go, and on which boom.
import ./chart { Chart }
import ./move { LeastMargin, Move }
import ./stretch { Stretch }
import ./sweep { Sweep }
import ./units { Figure, Length, Weight, WeightUnit }

// As in a Lift, the hook and the rigging have no defaults.
pub data Plan {
  load: Weight,
  hook: Weight,
  rigging: Weight,
  boom: Length? = none,  // the only boom length to cover, in place of all the chart's
  move: Move? = none,
}

pub data Envelope {
  unit: WeightUnit,  // the chart's, for the weight and the margins
  weight: Figure,    // the load, the hook and the rigging, each rounded up
  reaches: List<Reach>,
}

// What one boom length can do.
pub data Reach {
  boom: Length,
  is_on_chart: Bool,
  stretches: List<Stretch>,
  least: LeastMargin?,  // none unless there's a move, and the lift is accepted all the way
  will_do: Bool,        // whether it can make the move or, if there's none, has a stretch
}

pub fn survey(chart: Chart, plan: Plan) -> Envelope {
  unit = chart.weight_unit
  weight = plan.load.rounded_up(unit) + plan.hook.rounded_up(unit) + plan.rigging.rounded_up(unit)
  booms: List<Length> = if plan.boom is some(only) { [only] } else { chart.booms.marks }
  Envelope { unit, weight, reaches: booms.map(boom => reach_of(chart, plan, boom)) }
}

pub fn Envelope.usable_count(self) -> Size { @reaches.count(reach => reach.will_do) }

fn reach_of(chart: Chart, plan: Plan, boom: Length) -> Reach {
  sweep = Sweep { boom, load: plan.load, hook: plan.hook, rigging: plan.rigging }
  stretches = stretch.find_all(chart, sweep)
  least = plan.move?.least_margin(chart, sweep)
  will_do = if plan.move is none { not stretches.is_empty() } else { least is not none }
  Reach { boom, is_on_chart: chart.booms.bracket(boom) is not none, stretches, least, will_do }
}
