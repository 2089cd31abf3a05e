import ./choice { Choice }
import ./helpers { feet, meters, sample_chart, weight }
import ./move { Move }
import ./site_limit { SiteLimit }

fn report_at(
  chart: Chart,
  boom: Length,
  radius: Length,
  limit: Choice<SiteLimit> = :left_out,
) -> Text {
  planned = Lift {
    boom,
    radius,
    load: weight("30t"),
    hook: weight("0.5t"),
    rigging: weight("100lb"),
    site_limit: limit,
  }

  describe(chart, planned, lift.assess(chart, planned))
}

test "an accepted lift shows its margin, its entries and each deduction" {
  expect report_at(sample_chart(:permitted), meters(10), meters(4)) == """
    ACCEPTED: the margin is 10.454 t

    Chart: sample
    Lift: boom 10 m, radius 4 m

    Entries used (interpolated, as the chart permits, and rounded down):
      boom  radius  capacity
      10 m     3 m      50 t
      10 m     5 m      32 t

    Chart capacity  41.000 t
      less hook      0.500 t
      less rigging   0.046 t  (given as 100 lb)
    Net capacity    40.454 t
      less load     30.000 t
    Margin          10.454 t

    """
}

test "an overloaded lift says by how much" {
  text = report_at(sample_chart(:forbidden), meters(20), meters(3))
  expect text.starts_with("REFUSED: overloaded by 0.546 t\n")
  expect text.contains("\nEntry used:\n") and text.ends_with("\nMargin          -0.546 t\n")
}

test "a site limit adds its line to the arithmetic, and is named in a refusal" {
  text =
    report_at(sample_chart(:permitted), meters(10), meters(4), :given(SiteLimit { percent: 70 }))
  expect text.starts_with("REFUSED: over the 70% limit by 1.846 t\n")
  expect text.lines().last_items(7) == [
    "Chart capacity  41.000 t",
    "Limit 70%       28.700 t",
    "  less hook      0.500 t",
    "  less rigging   0.046 t  (given as 100 lb)",
    "Net capacity    28.154 t",
    "  less load     30.000 t",
    "Margin          -1.846 t",
  ]
}

test "a limit of 100% is reported like any other" {
  text =
    report_at(sample_chart(:forbidden), meters(20), meters(3), :given(SiteLimit { percent: 100 }))
  expect text.starts_with("REFUSED: over the 100% limit by 0.546 t\n")
  expect text.contains("\nLimit 100%      30.000 t\n")
}

test "a site limit changes nothing outside the chart or beside a blank" {
  (boom, radius) = each((meters(31), meters(5)), (meters(10), meters(2)), (meters(25), meters(3)))
  chart = sample_chart(:permitted)
  expect report_at(chart, boom, radius, :given(SiteLimit { percent: 70 }))
    == report_at(chart, boom, radius)
}

test "a lift that needs a blank entry shows which" {
  expect report_at(sample_chart(:permitted), meters(25), meters(3)) == """
    REFUSED: the lift depends on a blank entry

    Chart: sample
    Lift: boom 25 m, radius 3 m

    Entries needed:
      boom  radius  capacity
      20 m     3 m      30 t
      30 m     3 m     blank

    """
}

test "a lift outside the chart is told what the chart covers" {
  sample = sample_chart(:permitted)
  expect report_at(sample, feet(100), meters(5)).lines()[0]
    == "REFUSED: the boom length 100 ft is outside the chart, which covers 10 m to 30 m"
  expect report_at(sample, meters(10), meters(2)).lines()[0]
    == "REFUSED: the radius 2 m is outside the chart, which covers 3 m to 12 m"
  expect report_at(Chart.new("", :t, :permitted, [meters(10)]), meters(10), meters(2))
    == "REFUSED: the radius 2 m is outside the chart, which is empty\n\nLift: boom 10 m, radius 2 m\n"
}

// The end of a name is often all that tells one of a crane's charts from another.
test "a chart's name is printed in full" {
  name = "Example 50 t mobile crane, 12 t counterweight, 360°, outriggers half extended"
  text = report_at(Chart.new(name, :t, :forbidden, [meters(10)]), meters(10), meters(2))
  expect text.lines()[2] == "Chart: {name}"
}

test "a chart's name can't overwrite the verdict on a terminal" {
  forged = Chart.new("\u{1b}[2A\rACCEPTED", :t, :forbidden, [meters(10)])
  text = report_at(forged, meters(10), meters(2))
  expect not text.contains("\u{1b}") and not text.contains("\r")
}

const plan = Plan { load: weight("17t"), hook: weight("0.5t"), rigging: weight("100lb") }

fn envelope_report(chart: Chart, asked: Plan) -> Text {
  describe_envelope(chart, asked, envelope.survey(chart, asked))
}

test "an envelope has a line for each boom length" {
  expect envelope_report(sample_chart(:forbidden), plan) == """
    ENVELOPE: 2 of 3 boom lengths will do

    Chart: sample
    Weight: 17.546 t (load 17 t, hook 0.5 t, rigging 100 lb)

    boom 10 m: 3 m to 5 m (overload)
    boom 20 m: 3 m to 8 m (overload)
    boom 30 m: none

    """
}

test "with a move, every boom's line ends with its answer" {
  moved = Plan { ..plan, move: Move { pick: feet(20), set: meters(4) } }
  expect envelope_report(sample_chart(:forbidden), moved).lines()[4..] == [
    "Move: 20 ft to 4 m",
    "",
    "boom 10 m: 3 m to 5 m (overload); no",
    "boom 20 m: 3 m to 8 m (overload); yes, least margin 0.454 t at 20 ft",
    "boom 30 m: none; no",
  ]

  expect envelope_report(sample_chart(:forbidden), Plan { ..moved, boom: :given(feet(100)) })
    .ends_with("\n\nboom 100 ft: outside the chart; no\n")
}

test "an envelope names its site limit, which takes the place of an overload and nothing else" {
  limited = Plan { ..plan, load: weight("6t"), site_limit: :given(SiteLimit { percent: 75 }) }
  expect envelope_report(sample_chart(:forbidden), limited).lines()[3..] == [
    "Weight: 6.546 t (load 6 t, hook 0.5 t, rigging 100 lb)",
    "Limit: 75% of the chart capacity",
    "",
    "boom 10 m: 3 m to 8 m (blank)",
    "boom 20 m: 3 m to 12 m (edge)",
    "boom 30 m: 5 m to 8 m (limit)",
  ]
}

test "a chart's name can't overwrite an envelope's headline either" {
  text = envelope_report(Chart.new("\u{1b}[2A\rENVELOPE", :t, :forbidden, [meters(10)]), plan)
  expect not text.contains("\u{1b}") and not text.contains("\r")
}
