import ./helpers { feet, meters, one_column, sample_chart, weight }

fn plan_of(load: Str) -> Plan {
  Plan { load: weight(load), hook: weight("0t"), rigging: weight("0t") }
}

fn usable_booms(plan: Plan) -> List<Length> {
  survey(sample_chart(:forbidden), plan).reaches
    .filter(reach => reach.will_do)
    .map(reach => reach.boom)
}

test "with no move, each boom that has a stretch will do" {
  expect usable_booms(plan_of("15t")) == [meters(10), meters(20), meters(30)]
  expect usable_booms(plan_of("30t")) == [meters(10), meters(20)]
  expect usable_booms(plan_of("50.001t")).is_empty()
}

test "with a move, a stretch isn't enough" {
  plan = Plan { ..plan_of("8.5t"), move: Move { pick: meters(6), set: meters(11) } }
  found = survey(sample_chart(:forbidden), plan)
  expect found.reaches.all(reach => reach.stretches.size == 1)
  expect found.usable_count() == 1 and usable_booms(plan) == [meters(20)]
  expect found.reaches[1].least == LeastMargin { margin: 0.5, radius: meters(11) }
}

test "a boom that's given is the only one covered, even between columns or off the chart" {
  expect usable_booms(Plan { ..plan_of("1t"), boom: :given(feet(50)) }) == [feet(50)]

  boom = each(feet(32.808), meters(30.001))
  expect survey(sample_chart(:permitted), Plan { ..plan_of("1t"), boom: :given(boom) }).reaches
    == [Reach { boom, is_on_chart: false, stretches: [], least: none, will_do: false }]
}

test "the three weights are each rounded up before they're added" {
  plan = Plan { load: weight("1000.1kg"), hook: weight("0.1kg"), rigging: weight("1lb") }
  expect survey(sample_chart(:forbidden), plan).weight == 1.003
}

test "the heaviest weights are added without overflow, on a chart with nothing in it" {
  most = weight("999999999.999t")
  expect survey(Chart.new("", :lb, :permitted, []), Plan { load: most, hook: most, rigging: most })
    == Envelope { unit: :lb, weight: 6_613_867_865_539.716, reaches: [] }
}

// 50% of the capacities at 8 m is 8.5, 9 and 7.5 t.
test "a site limit shortens the stretches, and can stop a move" {
  plan = Plan { ..plan_of("8.5t"), move: Move { pick: meters(8), set: meters(5) } }
  limited = Plan { ..plan, site_limit: :given(SiteLimit { percent: 50 }) }
  expect usable_booms(plan).size == 3 and usable_booms(limited) == [meters(10), meters(20)]

  [short, middle, long] = survey(sample_chart(:permitted), limited).reaches else panic("3 booms")
  expect short.least == LeastMargin { margin: 0, radius: meters(8) }
  expect middle.stretches == [Stretch { near: meters(3), far: meters(8.444), limit: :overload }]
  expect long.stretches.is_empty()
}

// At 1%, each margin covers 0.1 t of capacity. Here, 0.11 t needs 11 t, which lasts until 5.6 m.
test "with a small share, an end is still exact, and margins tie as they're rounded" {
  chart = one_column(:permitted, [(meters(4), 11.08), (meters(6), 10.98)])
  move = Move { pick: meters(5), set: meters(4) }
  plan = Plan { ..plan_of("0.11t"), move, site_limit: :given(SiteLimit { percent: 1 }) }
  reach = survey(chart, plan).reaches[0]
  expect reach.stretches == [Stretch { near: meters(4), far: meters(5.6), limit: :overload }]
  expect reach.least == LeastMargin { margin: 0, radius: meters(5) }
}
