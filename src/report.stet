// Writes a verdict or an envelope for a person to read. Figures are printed in full, so nothing is
// rounded here.
import printf
import unicode
import ./axis { Axis }
import ./chart { Chart }
import ./envelope { Envelope, Plan, Reach }
import ./lift { Assessment, Lift, Verdict, assess }
import ./rating { Entry, Method, Unrated }
import ./stretch { EndReason }
import ./units { Figure, Length, Weight, WeightUnit, with_unit }

pub fn describe(chart: Chart, lift: Lift, verdict: Verdict) -> Text {
  // A report's answer is the true one for the chart and the lift that it names.
  proved require verdict == assess(chart, lift)
  claim result.starts_with(if verdict is :accepted(_) { "ACCEPTED: " } else { "REFUSED: " })

  var text = "{headline(chart, lift, verdict)}\n\n{name_line(chart)}"
  text += "Lift: boom {lift.boom}, radius {lift.radius}\n"

  match verdict {
    :accepted(found) | :overloaded(found) => {
      text += "\n{caption(found.rating.method)}\n{entry_table(found.rating.entries, found.unit)}"
      text += "\n{arithmetic(lift, found)}"
    }
    :unrated(:blank(neighbors)) =>
      text += "\nEntries needed:\n{entry_table(neighbors, chart.weight_unit)}"
    :unrated(:boom_outside | :radius_outside) => {}
  }

  text
}

fn name_line(chart: Chart) -> Text {
  if chart.name.is_empty() { "" } else { "Chart: {printf.replace_control_chars(chart.name)}\n" }
}

fn headline(chart: Chart, lift: Lift, verdict: Verdict) -> Text {
  match verdict {
    :accepted(found) => "ACCEPTED: the margin is {with_unit(found.margin, found.unit.name)}"
    :overloaded(found) => {
      fault = if lift.site_limit is :given(limit) { "over the {limit} limit" } else { "overloaded" }
      "REFUSED: {fault} by {with_unit(-found.margin, found.unit.name)}"
    }
    :unrated(:boom_outside) => "REFUSED: the boom length {outside(lift.boom, chart.booms)}"
    :unrated(:radius_outside) => "REFUSED: the radius {outside(lift.radius, chart.radii)}"
    :unrated(:blank(_)) => "REFUSED: the lift depends on a blank entry"
  }
}

fn outside(length: Length, axis: Axis) -> Text {
  if axis.marks.first() is some(least) and axis.marks.last() is some(most) {
    "{length} is outside the chart, which covers {least} to {most}"
  } else {
    "{length} is outside the chart, which is empty"
  }
}

table caption(method: Method) -> Str {
  :listed          => "Entry used:"
  :lowest_neighbor => "Entries used (the lowest applies, as the chart doesn't permit interpolation):"
  :interpolated    => "Entries used (interpolated, as the chart permits, and rounded down):"
}

fn entry_table(entries: [Entry], unit: WeightUnit) -> Text {
  var rows: List<List<Text>> = [["", "boom", "radius", "capacity"]]
  for entry in entries {
    capacity = if entry.capacity is some(listed) { with_unit(listed, unit.name) } else { "blank" }
    rows.push(["", "{entry.boom}", "{entry.radius}", capacity])
  }

  unicode.format_table(rows, [:left, :right, :right, :right])
}

fn arithmetic(lift: Lift, found: Assessment) -> Text {
  unit = found.unit
  var rows: List<List<Text>> = [figure_row("Chart capacity", found.rating.capacity, unit)]
  if lift.site_limit is :given(limit) and found.share is some(share) {
    rows.push(figure_row("Limit {limit}", share, unit))
  }

  rows += [
    deduction_row("less hook", found.hook, unit, lift.hook),
    deduction_row("less rigging", found.rigging, unit, lift.rigging),
    figure_row("Net capacity", found.net_capacity, unit),
    deduction_row("less load", found.load, unit, lift.load),
    figure_row("Margin", found.margin, unit),
  ]

  unicode.format_table(rows, [:left, :right, :left])
}

fn figure_row(label: Str, figure: Figure, unit: WeightUnit) -> List<Text> {
  [label, "{figure} {unit.name}"]
}

// A weight that was converted is also shown as it was given, so that a wrong unit stands out.
fn deduction_row(label: Str, figure: Figure, unit: WeightUnit, given: Weight) -> List<Text> {
  var row = figure_row("  {label}", figure, unit)
  if given.unit != unit { row.push("(given as {given})") }
  row
}

pub fn describe_envelope(chart: Chart, plan: Plan, found: Envelope) -> Text {
  // A report's answer is the true one for the chart and the plan that it names.
  proved require found == envelope.survey(chart, plan)

  var text = "ENVELOPE: {found.usable_count()} of {found.reaches.size} boom lengths will do\n\n"
  text += name_line(chart)
  text += "Weight: {with_unit(found.weight, found.unit.name)} "
  text += "(load {plan.load}, hook {plan.hook}, rigging {plan.rigging})\n"
  if plan.site_limit is :given(limit) { text += "Limit: {limit} of the chart capacity\n" }
  if plan.move is some(move) { text += "Move: {move.pick} to {move.set}\n" }

  text += "\n"
  for reach in found.reaches {
    text += "boom {reach.boom}: {stretch_list(reach, plan)}"
    if plan.move is not none { text += "; {move_answer(reach, found.unit)}" }
    text += "\n"
  }

  text
}

fn stretch_list(reach: Reach, plan: Plan) -> Text {
  if not reach.is_on_chart { return "outside the chart" }
  if reach.stretches.is_empty() { return "none" }
  reach.stretches
    .map(stretch => "{stretch.near} to {stretch.far} ({end_word(stretch.limit, plan)})")
    .join(", ")
}

fn end_word(reason: EndReason, plan: Plan) -> Text {
  if reason == :overload and plan.site_limit is :given(_) { "limit" } else { reason.name }
}

fn move_answer(reach: Reach, unit: WeightUnit) -> Text {
  least = reach.least else return "no"
  "yes, least margin {with_unit(least.margin, unit.name)} at {least.radius}"
}
