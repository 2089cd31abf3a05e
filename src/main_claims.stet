// The terms in main's claims. None of this is built. Most ask about the calls that main has made.
part of main

spec fn is_envelope() -> Bool {
  any cli.read<Options>(_, _, _, _, _) returned options { options.envelope }
}

spec fn was_read(text: [u8]) -> Bool {
  any io.read_text(_, _) returned contents { text == contents }
}

// Whether it's the lift in the options, on the chart in their file, with no unclear weight.
spec fn is_lift_asked_for(chart: Chart, planned: Lift) -> Bool {
  any cli.read<Options>(_, _, _, _, _) returned options {
    asks_for(options, planned) and is_in_file(chart, options) and has_clear_weights(options)
  }
}

// The same, for an envelope's plan.
spec fn is_plan_asked_for(chart: Chart, plan: Plan) -> Bool {
  any cli.read<Options>(_, _, _, _, _) returned options {
    asks_for_envelope(options, plan) and is_in_file(chart, options) and has_clear_weights(options)
  }
}

spec fn asks_for(options: Options, planned: Lift) -> Bool {
  planned.boom == options.boom
    and planned.radius == options.radius
    and planned.load == options.load.weight
    and planned.hook == options.hook.weight
    and planned.rigging == options.rigging.weight
    and planned.site_limit.if_given() == options.limit
}

spec fn asks_for_envelope(options: Options, plan: Plan) -> Bool {
  options.envelope
    and plan.load == options.load.weight
    and plan.hook == options.hook.weight
    and plan.rigging == options.rigging.weight
    and plan.site_limit.if_given() == options.limit
    and plan.boom.if_given() == options.boom
    and plan.move?.pick == options.pick
    and plan.move?.set == options.set
}

spec fn is_in_file(chart: Chart, options: Options) -> Bool {
  any io.read_text(path, _) returned text {
    path == options.chart.path()
      and chart_format.is_well_formed(text.lines())
      and chart_format.describes(chart_format.content(text.lines()), chart)
  }
}

// Whether no weight has a point that could mark thousands.
spec fn has_clear_weights(options: Options) -> Bool {
  every given in [options.load, options.hook, options.rigging] {
    not written_weight.is_unclear(given.text)
  }
}

// One argument can't describe a lift, so the exit code can't be taken for a verdict on one.
spec fn asks_only_for_help() -> Bool {
  (any cli.read<Options> failed e { e.reason == :help })
    and (last Env.args() returned args and args.size <= 1)
}

// Whether an exit code of 0 or 1 is the right one for the verdict, or for the help.
spec fn matches_verdict(code: Int) -> Bool {
  if code == 0 {
    lift.assess returned :accepted(_) or asks_only_for_help()
  } else {
    lift.assess returned :overloaded(_) | :unrated(_)
  }
}

// Whether an exit code of 0 or 1 is the right one for the envelope.
spec fn matches_envelope(code: Int) -> Bool {
  any envelope.survey(_, _) returned found {
    (code == 0) == any reach in found.reaches { reach.will_do }
  }
}

// Whether the arguments or the chart were rejected, or the file couldn't be read.
spec fn has_bad_input() -> Bool {
  (cli.read failed _ and not asks_only_for_help())
    or repeats_envelope returned true
    or io.read_text failed _
    or chart_text.parse failed _
}

// Whether all that was printed is the report on the verdict.
spec fn has_printed_verdict() -> Bool {
  any lift.assess(chart, planned) returned verdict {
    io.printed() is some(out) and out == report.describe(chart, planned, verdict)
  }
}

// The same, for the envelope.
spec fn has_printed_envelope() -> Bool {
  any envelope.survey(chart, plan) returned found {
    io.printed() is some(out) and out == report.describe_envelope(chart, plan, found)
  }
}
