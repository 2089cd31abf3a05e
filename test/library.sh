#!/bin/sh
# Adds the library to a new project, as a user would, and calls it from there. It runs in an empty
# folder.
set -eu

library=$(cd "$(dirname "$0")/.." && pwd)
stet new planner tool empty
cd planner
stet add "$library" cranes/liftcheck

cat > src/main.tests <<'END'
import cranes/liftcheck { Chart, Length, Lift, Move, Plan, SiteLimit, Stretch, Weight }

const chart_file = "length unit: m\nweight unit: t\nradius/boom 10 20\n5 32 28\n8 17 -"

fn meters(amount: liftcheck.LengthAmount) -> Length { Length { amount, unit: :m } }

fn lift_at(boom: liftcheck.LengthAmount, load: liftcheck.WeightAmount) -> Lift {
  Lift {
    boom: meters(boom),
    radius: meters(6),
    load: Weight { amount: load, unit: :t },
    hook: Weight { amount: 450, unit: :kg },
    rigging: Weight { amount: 120, unit: :kg },
  }
}

test "a lift is checked against a chart" {
  verdict = liftcheck.assess(liftcheck.parse(chart_file), lift_at(10, 16))
  expect verdict is :accepted(found) and found.margin == 0.43
    and found.rating.entries.map(entry => entry.capacity else 0) == [32, 17]
}

test "each kind of refusal can be told apart, and described" {
  chart = liftcheck.parse(chart_file)
  expect liftcheck.assess(chart, lift_at(10, 17)) is :overloaded(found) and found.margin == -0.57
  expect liftcheck.assess(chart, lift_at(15, 1)) is :unrated(:blank(_))
  expect liftcheck.assess(chart, lift_at(21, 1)) is :unrated(:boom_outside)

  heavy = lift_at(10, 17)
  expect liftcheck.describe(chart, heavy).starts_with("REFUSED: overloaded by 0.57 t")
}

test "a lift is held to a site limit" {
  chart = liftcheck.parse(chart_file)
  planned = Lift { ..lift_at(10, 16), site_limit: :given(SiteLimit { percent: 85 }) }
  verdict = liftcheck.assess(chart, planned)
  expect verdict is :overloaded(found) and found.share == 14.45 and found.margin == -2.12
  expect liftcheck.describe(chart, planned).starts_with("REFUSED: over the 85% limit by 2.12 t")
  expect SiteLimit.read("85%") == planned.site_limit.if_given() and liftcheck.Percent.of(101) is none
}

test "a chart is built without text, and a mistake in one can be caught" {
  var chart = Chart.new("", :t, :forbidden, [meters(10), meters(20)])
  chart.add_row(meters(5), [32, 28])
  chart.add_row(meters(8), [17, none])
  expect chart == liftcheck.parse(chart_file)

  expect chart.add_row(meters(9), [1]) fails liftcheck.LayoutError.wrong_cell_count(2, 1)
  expect liftcheck.parse("") fails liftcheck.ParseError { problem: :no_table, .. }
}

test "an envelope is found, and described" {
  chart = liftcheck.parse(chart_file)
  Lift { load, hook, rigging, .. } = lift_at(10, 16)
  plan = Plan { load, hook, rigging, move: Move { pick: meters(7), set: meters(5) } }
  found = liftcheck.survey(chart, plan)
  expect found.weight == 16.57 and found.usable_count() == 1
  expect found.reaches[0].least == liftcheck.LeastMargin { margin: 0.43, radius: meters(7) }
  expect found.reaches[1].stretches == [Stretch { near: meters(5), far: meters(5), limit: :blank }]
  expect liftcheck.describe_envelope(chart, plan).ends_with("boom 20 m: 5 m to 5 m (blank); no\n")
}

test "why a stretch ends is a Limit" {
  stretch = liftcheck.survey(liftcheck.parse(one_boom), bare_plan).reaches[0].stretches[0]
  reason: liftcheck.Limit = stretch.limit
  expect reason == liftcheck.Limit.edge and liftcheck.Limit.from_name("edge") == reason
  expect liftcheck.Limit.all.map(known => "{known}") == ["edge", "blank", "overload"]
}

test "an envelope is held to a site limit" {
  chart = liftcheck.parse(chart_file)
  Lift { load, hook, rigging, .. } = lift_at(10, 16)
  plan = Plan { load, hook, rigging, site_limit: :given(SiteLimit { percent: 85 }) }
  found = liftcheck.survey(chart, plan)
  expect found.reaches[0].stretches == [Stretch { near: meters(5), far: meters(5), limit: :overload }]
  expect liftcheck.describe_envelope(chart, plan).contains("boom 10 m: 5 m to 5 m (limit)\n")
}

const one_boom = "length unit: m\nweight unit: t\nradius/boom 10\n5 32\n8 17"
const nothing = Weight { amount: 0, unit: :t }
const bare_plan = Plan { load: Weight { amount: 16, unit: :t }, hook: nothing, rigging: nothing }
const bare_lift = Lift { ..lift_at(10, 16), radius: meters(8), hook: nothing, rigging: nothing }

fn lift_report(planned: Lift) -> Text { liftcheck.describe(liftcheck.parse(one_boom), planned) }
fn plan_report(plan: Plan) -> Text { liftcheck.describe_envelope(liftcheck.parse(one_boom), plan) }

type Mistake = bad_limit | bad_boom

// As in README.md. misuse.sh checks that the mistakes can't go unhandled.
fn read_limit(text: Str) -> liftcheck.Choice<SiteLimit> {
  :given(SiteLimit.read(text) else fail Mistake.bad_limit)
}

fn read_boom(text: Str) -> liftcheck.Choice<Length> {
  :given(Length.read(text) else fail Mistake.bad_boom)
}

test "a limit from text is applied, or else there's no answer" {
  expect lift_report(bare_lift).starts_with("ACCEPTED: the margin is 1 t\n")
  expect lift_report(Lift { ..bare_lift, site_limit: read_limit("85%") })
    .starts_with("REFUSED: over the 85% limit by 1.55 t\n")
  expect read_limit(each("85", "85 %", "85.0%", "0%", "110%", "")) fails Mistake.bad_limit
}

test "a plan's boom length from text is applied, or else there's no answer" {
  expect plan_report(bare_plan).ends_with("\nboom 10 m: 5 m to 8 m (edge)\n")

  text = plan_report(Plan { ..bare_plan, boom: read_boom("20m") })
  expect text.starts_with("ENVELOPE: 0 of 1 boom lengths will do\n")
  expect text.ends_with("\nboom 20 m: outside the chart\n")
  expect read_boom("20") fails Mistake.bad_boom
}

test "a report follows a change to the lift, the plan or the chart" {
  var chart = liftcheck.parse(one_boom), planned = Lift { ..bare_lift, radius: meters(5) }
  expect liftcheck.assess(chart, planned).is_accepted()
  planned.radius = meters(50)
  expect liftcheck.describe(chart, planned)
    .starts_with("REFUSED: the radius 50 m is outside the chart, which covers 5 m to 8 m\n")

  var plan = bare_plan
  expect liftcheck.survey(chart, plan).reaches[0].stretches[0].far == meters(8)
  plan.site_limit = read_limit("85%")
  expect liftcheck.describe_envelope(chart, plan)
    .ends_with("Limit: 85% of the chart capacity\n\nboom 10 m: 5 m to 5 m (limit)\n")

  chart.add_row(meters(50), [1])
  expect liftcheck.describe(chart, planned).starts_with("REFUSED: overloaded by 15 t\n")
  expect liftcheck.describe_envelope(chart, bare_plan).ends_with("5 m to 8 m (overload)\n")
}

test "lengths and weights are read from text" {
  expect Length.read("6m") == meters(6) and Weight.read("450 kg") == lift_at(10, 16).hook
}
END

stet test src/main.tests
