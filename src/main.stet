// The liftcheck command: reads a chart, checks one lift against it and prints the verdict.
must only panic explicitly

import cli
import io
import system
import ./chart_text
import ./lift { Lift }
import ./report
import ./units { Length, Weight }

// Checks a crane lift against a load chart. Exits with 0 if it's accepted, and 1 if it's refused.
data Options {
  chart: cli.File,
  boom: Length,     // the boom length, as in 24m or 80ft
  radius: Length,   // the horizontal distance from the pivot to the load
  load: Weight,     // the weight of the load, as in 3.2t, 3200kg or 7000lb
  hook: Weight,     // the weight of the hook block
  rigging: Weight,  // the total weight of the slings and shackles
}

Options is cli.Cli {
  chart as "CHART",
  boom as "--boom LENGTH",
  radius as "--radius LENGTH",
  load as "--load WEIGHT",
  hook as "--hook WEIGHT",
  rigging as "--rigging WEIGHT"
}

const exit_accepted: u8 = 0
const exit_refused: u8 = 1
const exit_bad_input: u8 = 2
const exit_output_lost: u8 = 3

fn main() -> u8 {
  claim if result == 0 { lift.assess returned :accepted(_) }

  // With a repeated option, only the last would count, and a weight would be silently dropped.
  options = cli.read<Options>("liftcheck", reject_repeats: true) catch e { return cli.report(e) }

  text = io.read_text(options.chart.path()) catch e {
    return io.report(exit_bad_input, "liftcheck: {e}")
  }

  chart = chart_text.parse(text) catch e {
    return io.report(exit_bad_input, "liftcheck: {options.chart}: {system.unquoted_line("{e}")}")
  }

  planned = Lift {
    boom: options.boom,
    radius: options.radius,
    load: options.load,
    hook: options.hook,
    rigging: options.rigging,
  }

  verdict = lift.assess(chart, planned)
  io.write_stdout(report.describe(chart, planned, verdict)) catch e {
    return io.report(exit_output_lost, "liftcheck: the verdict couldn't be written: {e}")
  }

  if verdict.is_accepted() { exit_accepted } else { exit_refused }
}
