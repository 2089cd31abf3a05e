// The liftcheck command: reads a chart, checks one lift against it and prints the verdict.
must only panic explicitly

import cli
import io
import system
import ./chart_format
import ./chart_text
import ./lift { Lift }
import ./report
import ./units { Length }
import ./written { ClearWeight }

// Checks a crane lift against a load chart. Exits with 0 if it's accepted, and 1 if it's refused.
data Options {
  chart: cli.File,
  boom: Length,          // the boom length, as in 24m or 80ft
  radius: Length,        // the horizontal distance from the pivot to the load
  load: ClearWeight,     // the weight of the load, as in 3.2t, 3200kg or 7000lb
  hook: ClearWeight,     // the weight of the hook block
  rigging: ClearWeight,  // the total weight of the slings and shackles
}

Options is cli.Cli {
  chart as "CHART",
  boom as "--boom LENGTH",
  radius as "--radius LENGTH",
  load as "--load WEIGHT",
  hook as "--hook WEIGHT",
  rigging as "--rigging WEIGHT"
}

const exit_accepted: u8 = 0
const exit_refused: u8 = 1
const exit_bad_input: u8 = 2
const exit_output_lost: u8 = 3

spec fn asks_for(options: Options, planned: Lift) -> Bool {
  planned.boom == options.boom
    and planned.radius == options.radius
    and planned.load == options.load.weight
    and planned.hook == options.hook.weight
    and planned.rigging == options.rigging.weight
}

spec fn has_clear_weights(options: Options) -> Bool {
  every given in [options.load, options.hook, options.rigging] {
    not written.is_unclear(given.text)
  }
}

// One argument can't describe a lift, so the exit code can't be taken for a verdict on one.
spec fn asks_only_for_help() -> Bool {
  (any cli.read<Options> failed e { e.reason == :help })
    and (last Env.args() returned args and args.size <= 1)
}

fn main() -> u8 {
  // The only lift that's assessed is the one in the options, on the chart in their file.
  claim lift.assess.calls.size <= 1
  claim before chart_text.parse(text) {
    any io.read_text(_, _) returned contents { text == contents }
  }

  claim before lift.assess(chart, planned) {
    any cli.read<Options>(_, _, _, _, _) returned options {
      asks_for(options, planned) and any io.read_text(path, _) returned text {
        path == options.chart.path()
          and chart_format.is_well_formed(text.lines())
          and chart_format.describes(chart_format.content(text.lines()), chart)
      }
    }
  }

  // There's no verdict on a weight whose point could mark thousands.
  claim before lift.assess(_, planned) {
    any cli.read<Options>(_, _, _, _, _) returned options {
      asks_for(options, planned) and has_clear_weights(options)
    }
  }

  // The exit code tells what happened, and nothing quits before it's returned.
  claim Exit.quit never called
  claim result <= 3
  claim if result == 0 { lift.assess returned :accepted(_) or asks_only_for_help() }
  claim if result == 1 { lift.assess returned :overloaded(_) | :unrated(_) }
  claim (result == 2)
    == ((cli.read failed _ and not asks_only_for_help())
      or io.read_text failed _
      or chart_text.parse failed _)
  claim (result == 3) == (io.write_stdout failed _)

  // What's printed is the report on that verdict.
  claim if result <= 1 and not asks_only_for_help() {
    any lift.assess(chart, planned) returned verdict {
      io.printed() is some(out) and out == report.describe(chart, planned, verdict)
    }
  }

  // With a repeated option, only the last would count, and a weight would be silently dropped.
  options = cli.read<Options>("liftcheck", reject_repeats: true, prints_help: false) catch e {
    // Help exits with 0, like an accepted lift, and -h is an easy slip for --hook.
    if e.reason == :help and Env.args().size > 1 {
      return io.report(exit_bad_input, "liftcheck: -h or --help can't go with other arguments")
    }

    return cli.report(e)
  }

  text = io.read_text(options.chart.path()) catch e {
    return io.report(exit_bad_input, "liftcheck: {e}")
  }

  chart = chart_text.parse(text) catch e {
    return io.report(exit_bad_input, "liftcheck: {options.chart}: {system.unquoted_line("{e}")}")
  }

  planned = Lift {
    boom: options.boom,
    radius: options.radius,
    load: options.load.weight,
    hook: options.hook.weight,
    rigging: options.rigging.weight,
  }

  verdict = lift.assess(chart, planned)
  io.write_stdout(report.describe(chart, planned, verdict)) catch e {
    return io.report(exit_output_lost, "liftcheck: the verdict couldn't be written: {e}")
  }

  if verdict.is_accepted() { exit_accepted } else { exit_refused }
}
