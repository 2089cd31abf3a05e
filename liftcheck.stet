// The library, as other projects import it. The work is done by the modules in src/.
pub module

import ./src/axis
import ./src/chart
import ./src/chart_text
import ./src/choice
import ./src/envelope
import ./src/lift
import ./src/move
import ./src/rating
import ./src/report
import ./src/site_limit
import ./src/stretch
import ./src/units

pub type Figure = units.Figure
pub type Length = units.Length
pub type LengthAmount = units.LengthAmount
pub type LengthUnit = units.LengthUnit
pub type Weight = units.Weight
pub type WeightAmount = units.WeightAmount
pub type WeightUnit = units.WeightUnit

pub type Chart = chart.Chart
pub type Axis = axis.Axis
pub type Cell = chart.Cell
pub type Interpolation = chart.Interpolation
pub type LayoutError = chart.LayoutError
pub type ParseError = chart_text.ParseError
pub type Problem = chart_text.Problem

pub type Choice<T> = choice.Choice<T>
pub type SiteLimit = site_limit.SiteLimit
pub type Percent = site_limit.Percent

pub type Lift = lift.Lift
pub type Verdict = lift.Verdict
pub type Assessment = lift.Assessment
pub type Margin = lift.Margin
pub type Rating = rating.Rating
pub type Method = rating.Method
pub type Entry = rating.Entry
pub type Unrated = rating.Unrated

pub type Plan = envelope.Plan
pub type Move = move.Move
pub type Envelope = envelope.Envelope
pub type Reach = envelope.Reach
pub type Stretch = stretch.Stretch
pub type Limit = stretch.EndReason  // Why a stretch ends. A site's limit is a SiteLimit.
pub type LeastMargin = move.LeastMargin

// Reads a chart in the format that README.md describes.
pub fn parse(text: Str) -> Chart fails ParseError { chart_text.parse(text) }

// Finds the chart's capacity, takes any site limit's share of it, deducts the hook and the rigging,
// and says whether the load fits.
pub fn assess(load_chart: Chart, planned: Lift) -> Verdict { lift.assess(load_chart, planned) }

// Assesses the lift, and writes the command's report. It takes no verdict, which could be stale.
pub fn describe(load_chart: Chart, planned: Lift) -> Text {
  report.describe(load_chart, planned, lift.assess(load_chart, planned))
}

// Finds where each boom length can carry the load, and which can make the plan's move.
pub fn survey(load_chart: Chart, plan: Plan) -> Envelope { envelope.survey(load_chart, plan) }

// Surveys the plan, and writes the report of `--envelope`.
pub fn describe_envelope(load_chart: Chart, plan: Plan) -> Text {
  report.describe_envelope(load_chart, plan, envelope.survey(load_chart, plan))
}
