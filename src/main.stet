// The liftcheck command: reads a chart, and prints the verdict on one lift or a load's envelope.
part main_claims

must only panic explicitly

import cli
import io
import system
import ./chart { Chart }
import ./chart_format
import ./chart_text
import ./choice { Choice }
import ./envelope { Plan }
import ./lift { Lift }
import ./move { Move }
import ./report
import ./site_limit { SiteLimit }
import ./units { Length }
import ./written_weight { ClearWeight }

// Checks a crane lift against a load chart. Exits with 0 if it's accepted, and 1 if it's refused.
// With --envelope, lists the stretches of radii at which each boom length can carry the load.
// That exits with 0 if some boom will do, for the whole move if there's one, and 1 if none will.
// With --limit, the lift is judged against that share of the capacity, less the hook and rigging.
data Options {
  chart: cli.File,
  boom: Length?,         // the boom length, as in 24m or 80ft (optional with --envelope)
  radius: Length?,       // the horizontal distance from the pivot to the load
  load: ClearWeight,     // the weight of the load, as in 3.2t, 3200kg or 7000lb
  hook: ClearWeight,     // the weight of the hook block
  rigging: ClearWeight,  // the total weight of the slings and shackles
  limit: SiteLimit?,     // the share of the chart capacity that the site allows, from 1% to 100%
  envelope: Bool,        // in place of --radius, show where the load can go, and on which boom
  pick: Length?,         // with --envelope and --set, the radius at which a move starts
  set: Length?,          // with --envelope and --pick, the radius at which it ends
}
  where not envelope or radius is none, "--radius can't go with --envelope",
    envelope or (pick is none and set is none), "--pick and --set need --envelope",
    pick is none or set is not none, "--set is needed with --pick",
    set is none or pick is not none, "--pick is needed with --set",
    envelope or boom is not none, "--boom is needed",
    envelope or radius is not none, "--radius is needed"

Options is cli.Cli {
  chart as "CHART",
  boom as "--boom LENGTH",
  radius as "--radius LENGTH",
  load as "--load WEIGHT",
  hook as "--hook WEIGHT",
  rigging as "--rigging WEIGHT",
  limit as "--limit PERCENT",
  pick as "--pick LENGTH",
  set as "--set LENGTH"
}

// The answer is yes if the lift is accepted or, for an envelope, if some boom will do.
data Answer { report: Text, is_yes: Bool }

const exit_yes: u8 = 0
const exit_no: u8 = 1
const exit_bad_input: u8 = 2
const exit_output_lost: u8 = 3

// The terms that these claims use are defined in main_claims.stet.
fn main() -> u8 {
  // It works out just what was asked. An envelope calls `assess` at many radii, so the claims on
  // those calls apply only to a single check. `survey`'s own claims tie its answer to `assess`.
  claim is_envelope() or lift.assess.calls.size <= 1
  claim envelope.survey.calls.size <= 1
  claim before chart_text.parse(text) { was_read(text) }
  claim before lift.assess(chart, planned) { is_envelope() or is_lift_asked_for(chart, planned) }
  claim before envelope.survey(chart, plan) { is_plan_asked_for(chart, plan) }

  // The exit code tells what happened, and nothing quits before it's returned.
  claim Exit.quit never called
  claim result <= 3
  claim if result <= 1 { is_envelope() or matches_verdict(result) }
  claim if result <= 1 { not is_envelope() or matches_envelope(result) }
  claim (result == 2) == has_bad_input()
  claim (result == 3) == (io.write_stdout failed _)

  // What's printed is the report, and it can't be lost unnoticed. Console's output is only written
  // later, and cli.report uses that for the help.
  claim if result <= 1 { io.write_stdout returned _ }
  claim if result <= 1 {
    is_envelope() or asks_only_for_help() or has_printed_verdict()
  }

  claim if result <= 1 { not is_envelope() or has_printed_envelope() }
  claim never uses Console except [cli.read, cli.report, io.write_stdout]
  claim before cli.report(e) { e.reason != :help }

  options = read_options() catch reason { return stop_early(reason) }

  text = io.read_text(options.chart.path()) catch e {
    return io.report(exit_bad_input, "liftcheck: {e}")
  }

  chart = chart_text.parse(text) catch e {
    return io.report(exit_bad_input, "liftcheck: {options.chart}: {system.unquoted_line("{e}")}")
  }

  answer = if options.envelope { survey_booms(chart, options) } else { check_lift(chart, options) }
  io.write_stdout(answer.report) catch e {
    return io.report(exit_output_lost, "liftcheck: the verdict couldn't be written: {e}")
  }

  if answer.is_yes { exit_yes } else { exit_no }
}

// Why a command line gives no lift or plan to work on.
type EarlyStop = help(List<LogLine>) | help_among_others | envelope_twice | rejected(cli.Error)

fn read_options() -> Options fails EarlyStop {
  // With a repeated option, only the last would count, and a weight would be silently dropped.
  options = cli.read<Options>("liftcheck", reject_repeats: true, prints_help: false) catch e {
    if e.reason != :help { fail :rejected(e) }

    // Help exits with 0, like an accepted lift, and -h is an easy slip for --hook.
    if Env.args().size > 1 { fail :help_among_others }
    fail :help(e.help)
  }

  if repeats_envelope() { fail :envelope_twice }
  options
}

// Prints the help or the mistake, and returns the exit code.
fn stop_early(reason: EarlyStop) -> u8 {
  match reason {
    :help(lines) => print_help(lines)
    :help_among_others =>
      io.report(exit_bad_input, "liftcheck: -h or --help can't go with other arguments")
    :envelope_twice =>
      io.report(exit_bad_input, "liftcheck: --envelope was given twice (see --help)")
    :rejected(e) => cli.report(e)
  }
}

fn print_help(lines: [LogLine]) -> u8 {
  io.write_stdout(lines.map(line => "{line.unquoted()}\n").join("")) catch e {
    return io.report(exit_output_lost, "liftcheck: the help couldn't be written: {e}")
  }

  0
}

// The option reader only rejects the repeat of an option that has a value. After --, it's a file.
fn repeats_envelope() -> Bool {
  args = Env.args()
  options_end = args.find_where(arg => arg == "--") else args.size
  args[..options_end].count(arg => arg == "--envelope") > 1
}

// An option is none only if it was left out, since the option reader rejects one that's mistyped.
fn choice_of<T: Copy>(option: T?) -> Choice<T> {
  if option is some(value) { :given(value) } else { :left_out }
}

// This needs no claims of its own, since the prover reads its code when it proves main's.
fn check_lift(chart: Chart, options: Options) -> Answer {
  planned = Lift {
    boom: options.boom else panic("a single check has a boom length"),
    radius: options.radius else panic("a single check has a radius"),
    load: options.load.weight,
    hook: options.hook.weight,
    rigging: options.rigging.weight,
    site_limit: choice_of(options.limit),
  }

  verdict = lift.assess(chart, planned)
  Answer { report: report.describe(chart, planned, verdict), is_yes: verdict.is_accepted() }
}

// The prover reads this too, so main's proof doesn't depend on these claims. They add what main's
// leave out: that there's exactly one survey and a true answer, even if that's then never written.
fn survey_booms(chart: Chart, options: Options) -> Answer {
  claim envelope.survey.calls.size == 1
  claim any envelope.survey(_, _) returned found {
    result.is_yes == any reach in found.reaches { reach.will_do }
  }

  claim any envelope.survey(surveyed, plan) returned found {
    result.report == report.describe_envelope(surveyed, plan, found)
  }

  plan = Plan {
    load: options.load.weight,
    hook: options.hook.weight,
    rigging: options.rigging.weight,
    boom: choice_of(options.boom),
    move: if options.pick is some(pick) and options.set is some(set) {
      Move { pick, set }
    } else {
      none
    },
    site_limit: choice_of(options.limit),
  }

  found = envelope.survey(chart, plan)
  Answer { report: report.describe_envelope(chart, plan, found), is_yes: found.usable_count() > 0 }
}
