// Which options are needed, which go together, and that none is repeated.
import server/scenarios { CommandResult, run_command }
import ./helpers { crane, kg_crane, light_weights, with_chart, with_file }

test "each option is needed exactly once" with scenarios {
  options = ["--boom 10m", "--radius 5m", "--load 1t", "--hook 200kg", "--rigging 50kg"]
  chosen = options[each(0..options.size)]
  others = options.filter(option => option != chosen).join(" ")
  (given, complaint) = each(("", "is needed"), (" {chosen} {chosen}", "was given twice"))

  with_chart(kg_crane, () => {
    stderr = "liftcheck: {chosen.cut(' ').0} {complaint} (see --help)\n"
    expect run_command("chart {others}{given}") == CommandResult { exit_code: 2, stderr }
  })
}

test "options that don't go together, or are repeated, are named" with scenarios {
  (arguments, complaint) = each(
    ("--envelope --radius 6m", "--radius can't go with --envelope"),
    ("--envelope --pick 6m", "--set is needed with --pick"),
    ("--envelope --set 6m", "--pick is needed with --set"),
    ("--boom 10m --radius 6m --pick 6m", "--pick and --set need --envelope"),
    ("--boom 10m --radius 6m --set 6m", "--pick and --set need --envelope"),
    ("--pick 5m --set 6m", "--pick and --set need --envelope"),
    ("--envelope --envelope", "--envelope was given twice"),
    ("--envelope --boom 10m --boom 10m", "--boom was given twice"),
    ("--envelope --pick 5m --pick 5m --set 6m", "--pick was given twice"),
    ("--envelope --pick 5m --set 6m --set 6m", "--set was given twice"),
    ("--envelope --hook 1kg", "--hook was given twice"),
  )

  with_chart(crane, () => {
    expect run_command("chart {arguments} {light_weights}")
      == CommandResult { exit_code: 2, stderr: "liftcheck: {complaint} (see --help)\n" }
  })
}

test "--envelope is a repeat even if other options come between" with scenarios {
  with_chart(crane, () => {
    stderr = "liftcheck: --envelope was given twice (see --help)\n"
    expect run_command("chart --envelope {light_weights} --envelope")
      == CommandResult { exit_code: 2, stderr }
  })
}

test "a chart that's named --envelope isn't a repeat" with scenarios {
  with_file("--envelope", crane, () => {
    expect run_command("--envelope {light_weights} -- --envelope").stdout
      .starts_with("ENVELOPE: 3 of 3")
  })
}
