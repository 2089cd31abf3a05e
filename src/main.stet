// The liftcheck command: reads a chart, and prints the verdict on one lift or a load's envelope.
must only panic explicitly

import cli
import io
import system
import ./chart { Chart }
import ./chart_format
import ./chart_text
import ./choice { Choice }
import ./envelope { Plan }
import ./lift { Lift }
import ./move { Move }
import ./report
import ./site_limit { SiteLimit }
import ./units { Length }
import ./written_weight { ClearWeight }

// Checks a crane lift against a load chart. Exits with 0 if it's accepted, and 1 if it's refused.
// With --envelope, lists the stretches of radii at which each boom length can carry the load.
// That exits with 0 if some boom will do, for the whole move if there's one, and 1 if none will.
// With --limit, the lift is judged against that share of the capacity, less the hook and rigging.
data Options {
  chart: cli.File,
  boom: Length?,         // the boom length, as in 24m or 80ft (optional with --envelope)
  radius: Length?,       // the horizontal distance from the pivot to the load
  load: ClearWeight,     // the weight of the load, as in 3.2t, 3200kg or 7000lb
  hook: ClearWeight,     // the weight of the hook block
  rigging: ClearWeight,  // the total weight of the slings and shackles
  limit: SiteLimit?,     // the share of the chart capacity that the site allows, from 1% to 100%
  envelope: Bool,        // in place of --radius, show where the load can go, and on which boom
  pick: Length?,         // with --envelope and --set, the radius at which a move starts
  set: Length?,          // with --envelope and --pick, the radius at which it ends
}
  where not envelope or radius is none, "--radius can't go with --envelope",
    envelope or (pick is none and set is none), "--pick and --set need --envelope",
    pick is none or set is not none, "--set is needed with --pick",
    set is none or pick is not none, "--pick is needed with --set",
    envelope or boom is not none, "--boom is needed",
    envelope or radius is not none, "--radius is needed"

Options is cli.Cli {
  chart as "CHART",
  boom as "--boom LENGTH",
  radius as "--radius LENGTH",
  load as "--load WEIGHT",
  hook as "--hook WEIGHT",
  rigging as "--rigging WEIGHT",
  limit as "--limit PERCENT",
  pick as "--pick LENGTH",
  set as "--set LENGTH"
}

// The answer is yes if the lift is accepted or, for an envelope, if some boom will do.
data Answer { report: Text, is_yes: Bool }

const exit_yes: u8 = 0
const exit_no: u8 = 1
const exit_bad_input: u8 = 2
const exit_output_lost: u8 = 3

spec fn asks_for(options: Options, planned: Lift) -> Bool {
  planned.boom == options.boom
    and planned.radius == options.radius
    and planned.load == options.load.weight
    and planned.hook == options.hook.weight
    and planned.rigging == options.rigging.weight
    and planned.site_limit.if_given() == options.limit
}

spec fn asks_for_envelope(options: Options, plan: Plan) -> Bool {
  options.envelope
    and plan.load == options.load.weight
    and plan.hook == options.hook.weight
    and plan.rigging == options.rigging.weight
    and plan.site_limit.if_given() == options.limit
    and plan.boom.if_given() == options.boom
    and plan.move?.pick == options.pick
    and plan.move?.set == options.set
}

spec fn is_envelope() -> Bool {
  any cli.read<Options>(_, _, _, _, _) returned options { options.envelope }
}

spec fn is_in_file(chart: Chart, options: Options) -> Bool {
  any io.read_text(path, _) returned text {
    path == options.chart.path()
      and chart_format.is_well_formed(text.lines())
      and chart_format.describes(chart_format.content(text.lines()), chart)
  }
}

spec fn has_clear_weights(options: Options) -> Bool {
  every given in [options.load, options.hook, options.rigging] {
    not written_weight.is_unclear(given.text)
  }
}

// One argument can't describe a lift, so the exit code can't be taken for a verdict on one.
spec fn asks_only_for_help() -> Bool {
  (any cli.read<Options> failed e { e.reason == :help })
    and (last Env.args() returned args and args.size <= 1)
}

fn main() -> u8 {
  // Without --envelope, the only lift that's assessed is the one in the options, on the chart in
  // their file. With it, the same goes for the only plan that's surveyed.
  claim is_envelope() or lift.assess.calls.size <= 1
  claim envelope.survey.calls.size <= 1
  claim before chart_text.parse(text) {
    any io.read_text(_, _) returned contents { text == contents }
  }

  claim before lift.assess(chart, planned) {
    is_envelope() or any cli.read<Options>(_, _, _, _, _) returned options {
      asks_for(options, planned) and is_in_file(chart, options)
    }
  }

  claim before envelope.survey(chart, plan) {
    any cli.read<Options>(_, _, _, _, _) returned options {
      asks_for_envelope(options, plan) and is_in_file(chart, options)
    }
  }

  // There's no verdict or envelope for a weight whose point could mark thousands.
  claim before lift.assess(_, planned) {
    is_envelope() or any cli.read<Options>(_, _, _, _, _) returned options {
      asks_for(options, planned) and has_clear_weights(options)
    }
  }

  claim before envelope.survey(_, plan) {
    any cli.read<Options>(_, _, _, _, _) returned options {
      asks_for_envelope(options, plan) and has_clear_weights(options)
    }
  }

  // The exit code tells what happened, and nothing quits before it's returned.
  claim Exit.quit never called
  claim result <= 3
  claim if result == 0 and not is_envelope() {
    lift.assess returned :accepted(_) or asks_only_for_help()
  }

  claim if result == 1 and not is_envelope() { lift.assess returned :overloaded(_) | :unrated(_) }
  claim result > 1 or not is_envelope() or any envelope.survey(_, _) returned found {
    (result == 0) == any reach in found.reaches { reach.will_do }
  }

  claim (result == 2)
    == ((cli.read failed _ and not asks_only_for_help())
      or repeats_envelope returned true
      or io.read_text failed _
      or chart_text.parse failed _)
  claim (result == 3) == (io.write_stdout failed _)

  // Lost output can't go unnoticed. Console's is only written later, and cli.report uses that for
  // the help.
  claim if result <= 1 { io.write_stdout returned _ }
  claim never uses Console except [cli.read, cli.report, io.write_stdout]
  claim before cli.report(e) { e.reason != :help }

  // What's printed is the report on that verdict or envelope.
  claim if result <= 1 and not asks_only_for_help() and not is_envelope() {
    any lift.assess(chart, planned) returned verdict {
      io.printed() is some(out) and out == report.describe(chart, planned, verdict)
    }
  }

  claim result > 1 or not is_envelope() or any envelope.survey(chart, plan) returned found {
    io.printed() is some(out) and out == report.describe_envelope(chart, plan, found)
  }

  options = read_options() catch reason { return stop_early(reason) }

  text = io.read_text(options.chart.path()) catch e {
    return io.report(exit_bad_input, "liftcheck: {e}")
  }

  chart = chart_text.parse(text) catch e {
    return io.report(exit_bad_input, "liftcheck: {options.chart}: {system.unquoted_line("{e}")}")
  }

  answer = if options.envelope { survey_booms(chart, options) } else { check_lift(chart, options) }
  io.write_stdout(answer.report) catch e {
    return io.report(exit_output_lost, "liftcheck: the verdict couldn't be written: {e}")
  }

  if answer.is_yes { exit_yes } else { exit_no }
}

// Why a command line gives no lift or plan to work on.
type EarlyStop = help(List<LogLine>) | help_among_others | envelope_twice | rejected(cli.Error)

fn read_options() -> Options fails EarlyStop {
  // With a repeated option, only the last would count, and a weight would be silently dropped.
  options = cli.read<Options>("liftcheck", reject_repeats: true, prints_help: false) catch e {
    if e.reason != :help { fail :rejected(e) }

    // Help exits with 0, like an accepted lift, and -h is an easy slip for --hook.
    if Env.args().size > 1 { fail :help_among_others }
    fail :help(e.help)
  }

  if repeats_envelope() { fail :envelope_twice }
  options
}

// Prints the help or the mistake, and returns the exit code.
fn stop_early(reason: EarlyStop) -> u8 {
  match reason {
    :help(lines) => print_help(lines)
    :help_among_others =>
      io.report(exit_bad_input, "liftcheck: -h or --help can't go with other arguments")
    :envelope_twice =>
      io.report(exit_bad_input, "liftcheck: --envelope was given twice (see --help)")
    :rejected(e) => cli.report(e)
  }
}

fn print_help(lines: [LogLine]) -> u8 {
  io.write_stdout(lines.map(line => "{line.unquoted()}\n").join("")) catch e {
    return io.report(exit_output_lost, "liftcheck: the help couldn't be written: {e}")
  }

  0
}

// The option reader only rejects the repeat of an option that has a value. After --, it's a file.
fn repeats_envelope() -> Bool {
  args = Env.args()
  options_end = args.find_where(arg => arg == "--") else args.size
  args[..options_end].count(arg => arg == "--envelope") > 1
}

// An option is none only if it was left out, since the option reader rejects one that's mistyped.
fn choice_of<T: Copy>(option: T?) -> Choice<T> {
  if option is some(value) { :given(value) } else { :left_out }
}

fn check_lift(chart: Chart, options: Options) -> Answer {
  planned = Lift {
    boom: options.boom else panic("a single check has a boom length"),
    radius: options.radius else panic("a single check has a radius"),
    load: options.load.weight,
    hook: options.hook.weight,
    rigging: options.rigging.weight,
    site_limit: choice_of(options.limit),
  }

  verdict = lift.assess(chart, planned)
  Answer { report: report.describe(chart, planned, verdict), is_yes: verdict.is_accepted() }
}

fn survey_booms(chart: Chart, options: Options) -> Answer {
  claim envelope.survey.calls.size == 1
  claim any envelope.survey(_, _) returned found {
    result.is_yes == any reach in found.reaches { reach.will_do }
  }

  claim any envelope.survey(surveyed, plan) returned found {
    result.report == report.describe_envelope(surveyed, plan, found)
  }

  plan = Plan {
    load: options.load.weight,
    hook: options.hook.weight,
    rigging: options.rigging.weight,
    boom: choice_of(options.boom),
    move: if options.pick is some(pick) and options.set is some(set) {
      Move { pick, set }
    } else {
      none
    },
    site_limit: choice_of(options.limit),
  }

  found = envelope.survey(chart, plan)
  Answer { report: report.describe_envelope(chart, plan, found), is_yes: found.usable_count() > 0 }
}
