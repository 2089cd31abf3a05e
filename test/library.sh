#!/bin/sh
# Adds the library to a new project, as a user would, and calls it from there. It runs in an empty
# folder.
set -eu

library=$(cd "$(dirname "$0")/.." && pwd)
stet new planner tool empty
cd planner
stet add "$library" cranes/liftcheck

cat > src/main.tests <<'END'
import cranes/liftcheck { Length, Lift, Weight }

const chart_file = "length unit: m\nweight unit: t\nradius/boom 10 20\n5 32 28\n8 17 -"

fn lift_at(boom: liftcheck.LengthAmount, load: liftcheck.WeightAmount) -> Lift {
  Lift {
    boom: Length { amount: boom, unit: :m },
    radius: Length { amount: 6, unit: :m },
    load: Weight { amount: load, unit: :t },
    hook: Weight { amount: 450, unit: :kg },
    rigging: Weight { amount: 120, unit: :kg },
  }
}

test "a lift is checked against a chart" {
  verdict = liftcheck.assess(liftcheck.parse(chart_file), lift_at(10, 16))
  expect verdict is :accepted(found) and found.margin == 0.43
}
END

stet test src/main.tests
