// These tests run the real main on a simulated machine.
import server/scenarios { CommandResult, run_command, start_command }
import ./command_tests/helpers { crane_with, kg_crane, with_chart, with_file }

const hook_and_rigging = "--hook 200kg --rigging 0.05t"
const no_hook_or_rigging = "--hook 0kg --rigging 0kg"

test "an accepted lift is reported in full, and exits with 0" with scenarios {
  stdout = """
    ACCEPTED: the margin is 250 kg

    Chart: Test crane
    Lift: boom 15 m, radius 20 ft

    Entries used (the lowest applies, as the chart doesn't permit interpolation):
      boom  radius  capacity
      10 m     5 m   6000 kg
      20 m     5 m   5500 kg
      10 m     8 m   3000 kg
      20 m     8 m   3100 kg

    Chart capacity  3000.000 kg
      less hook      200.000 kg
      less rigging    50.000 kg  (given as 0.05 t)
    Net capacity    2750.000 kg
      less load     2500.000 kg
    Margin           250.000 kg

    """

  with_chart(kg_crane, () => {
    expect run_command("chart --boom 15m --radius 20ft --load 2500kg {hook_and_rigging}")
      == CommandResult { stdout }
  })
}

test "each kind of refusal exits with 1" with scenarios {
  (arguments, reason) = each(
    ("--boom 10m --radius 8m --load 2750.001kg", "overloaded by 0.001 kg"),
    ("--boom 11m --radius 4m --load 1kg", "the lift depends on a blank entry"),
    ("--boom 21m --radius 5m --load 1kg", "the boom length 21 m is outside"),
    ("--boom 10m --radius 9m --load 1kg", "the radius 9 m is outside"),
  )

  with_chart(kg_crane, () => {
    ran = run_command("chart {arguments} {hook_and_rigging}")
    expect ran.exit_code == 1 and ran.stdout.starts_with("REFUSED: {reason}")
  })
}

test "a weight that's left out, repeated, negative or has no unit gets no verdict" with scenarios {
  (weights, option) = each(
    ("--load 1t --rigging 0kg", "--hook"),
    ("--load 1t --hook 0kg", "--rigging"),
    ("--load 1t --hook 0kg --rigging 9t --rigging 1kg", "--rigging"),
    ("--load 1t --hook=-1t --rigging 0kg", "--hook"),
    ("--load 1 --hook 0kg --rigging 0kg", "--load"),
  )

  with_chart(kg_crane, () => {
    ran = run_command("chart --boom 10m --radius 5m {weights}")
    expect ran.exit_code == 2 and ran.stdout == "" and ran.stderr.lines()[0].contains(option)
  })
}

test "each option is needed exactly once" with scenarios {
  options = ["--boom 10m", "--radius 5m", "--load 1t", "--hook 200kg", "--rigging 50kg"]
  chosen = options[each(0..options.size)]
  others = options.filter(option => option != chosen).join(" ")
  (given, complaint) = each(("", "is needed"), (" {chosen} {chosen}", "was given twice"))

  with_chart(kg_crane, () => {
    stderr = "liftcheck: {chosen.cut(' ').0} {complaint} (see --help)\n"
    expect run_command("chart {others}{given}") == CommandResult { exit_code: 2, stderr }
  })
}

test "a lift isn't passed by writing -h for the hook" with scenarios {
  with_chart(kg_crane, () => {
    ran = run_command("chart --boom 10m --radius 5m --load 99t -h 200kg --rigging 50kg")
    stderr = "liftcheck: -h or --help can't go with other arguments\n"
    expect ran == CommandResult { exit_code: 2, stderr }
  })
}

test "help by itself is printed, and exits with 0" with scenarios {
  flag = each("-h", "--help")
  with_chart(kg_crane, () => {
    ran = run_command(flag)
    expect ran.exit_code == 0 and ran.stdout.starts_with("usage: liftcheck") and ran.stderr == ""
  })
}

test "a chart that's missing or has a mistake gets no verdict" with scenarios {
  (file, stderr) = each(
    ("absent", "liftcheck: \"absent\": no such file or folder\n"),
    ("broken", "liftcheck: broken: line 2: expected kg, t or lb, but found \"ton\"\n"),
  )

  with_file("broken", "length unit: m\nweight unit: ton\n", () => {
    expect run_command("{file} --boom 10m --radius 5m --load 1t {hook_and_rigging}")
      == CommandResult { exit_code: 2, stderr }
  })
}

test "a verdict that can't be written exits with 3" with scenarios {
  with_chart(kg_crane, () => {
    process = start_command("chart --boom 10m --radius 5m --load 1t {hook_and_rigging}")
    process.close_output()
    expect process.wait_for_exit(1m) == 3
  })
}

test "help that can't be written exits with 3" with scenarios {
  flag = each("-h", "--help")
  with_chart(kg_crane, () => {
    process = start_command(flag)
    process.close_output()
    expect process.wait_for_exit(1m) == 3
  })
}

test "a spoiled row isn't skipped as a comment, even after the last row" with scenarios {
  (rows, radius, line) = each(
    ("3 50 30\n#REF! - -\n8 17 18\n", "5m", 7),
    ("3 50 30\n5 - -\n8 17 18\n  # checked against the maker's book\n", "3m", 9),
  )

  with_chart(crane_with(rows), () => {
    stderr = "liftcheck: chart: line {line}: expected a row, but the line begins with #: "
      + "comments go above the heading, \"radius/boom\"\n"
    expect run_command("chart --boom 10m --radius {radius} --load 16t --hook 450kg --rigging 0kg")
      == CommandResult { exit_code: 2, stderr }
  })
}

const blank_middle_row = "3 50 30\n5 - -\n8 17 18\n"

const unclear = "unclear, since the point could mark thousands. Write 25.000kg as 25000kg or 25kg, "
  + "and 1.125lb as 1125lb or 1.1250lb (see --help)"

test "a weight whose point could mark thousands gets no verdict" with scenarios {
  (weights, option) = each(
    ("--load 25.000kg --hook 450kg --rigging 0kg", "--load"),
    ("--load 16t --hook=1.250kg --rigging 0kg", "--hook"),
    ("--load 16t --hook 450kg --rigging 1.200lb", "--rigging"),
  )

  with_chart(crane_with(blank_middle_row), () => {
    expect run_command("chart --boom 10m --radius 8m {weights}")
      == CommandResult { exit_code: 2, stderr: "liftcheck: {option}: {unclear}\n" }
  })
}

test "each way that's suggested for an unclear weight is read as it's written" with scenarios {
  (load, shown) = each(
    ("25000kg", "25000 kg"),
    ("25kg", "25 kg"),
    ("1125lb", "1125 lb"),
    ("1.1250lb", "1.125 lb"),
  )

  with_chart(crane_with(blank_middle_row), () => {
    ran = run_command("chart --boom 10m --radius 3m --load {load} --hook 0t --rigging 0t")
    expect ran.exit_code == 0 and ran.stdout.contains("(given as {shown})")
  })
}

test "clear weights, comments above the heading and empty lines are all allowed" with scenarios {
  rows = "\n3 50 30\n\n5 - -\n8 17 18\n\n"
  stdout = """
    ACCEPTED: the margin is 0.298 t

    Chart: Test crane
    Lift: boom 10 m, radius 8 m

    Entry used:
      boom  radius  capacity
      10 m     8 m      17 t

    Chart capacity  17.000 t
      less hook      0.451 t  (given as 450.25 kg)
      less rigging   0.001 t  (given as 0.125 kg)
    Net capacity    16.548 t
      less load     16.250 t
    Margin           0.298 t

    """

  with_chart("# Made-up figures.\n{crane_with(rows, "# Outriggers out.")}", () => {
    weights = "--load 16.250t --hook 450.25kg --rigging 0.125kg"
    expect run_command("chart --boom 10m --radius 8m {weights}") == CommandResult { stdout }
  })
}

test "an entry of 0 isn't interpolated" with scenarios {
  stdout = """
    REFUSED: the lift depends on a blank entry

    Chart: Test crane
    Lift: boom 10 m, radius 6 m

    Entries needed:
      boom  radius  capacity
      10 m     4 m      50 t
      10 m     8 m     blank

    """

  with_chart(crane_with("4 50 30\n8 0 18\n", "interpolation: permitted\n"), () => {
    expect run_command("chart --boom 10m --radius 6m --load 24t --hook 450kg --rigging 0kg")
      == CommandResult { exit_code: 1, stdout }
  })
}

test "an entry of zero is a blank however it's written, even with no load" with scenarios {
  zero = each("0", "0.00", "000", ".0", "0.", "0.00000")
  stdout = """
    REFUSED: the lift depends on a blank entry

    Chart: Test crane
    Lift: boom 10 m, radius 8 m

    Entries needed:
      boom  radius  capacity
      10 m     8 m     blank

    """

  with_chart(crane_with("4 50 30\n8 {zero} 18\n"), () => {
    expect run_command("chart --boom 10m --radius 8m --load 0t --hook 0kg --rigging 0kg")
      == CommandResult { exit_code: 1, stdout }
  })
}

test "a lift on the column beside an entry of 0 doesn't depend on it" with scenarios {
  stdout = """
    ACCEPTED: the margin is 0.55 t

    Chart: Test crane
    Lift: boom 20 m, radius 6 m

    Entries used (interpolated, as the chart permits, and rounded down):
      boom  radius  capacity
      20 m     4 m      30 t
      20 m     8 m      18 t

    Chart capacity  24.000 t
      less hook      0.450 t  (given as 450 kg)
      less rigging   0.000 t  (given as 0 kg)
    Net capacity    23.550 t
      less load     23.000 t
    Margin           0.550 t

    """

  with_chart(crane_with("4 50 30\n8 0 18\n", "interpolation: permitted\n"), () => {
    expect run_command("chart --boom 20m --radius 6m --load 23t --hook 450kg --rigging 0kg")
      == CommandResult { stdout }
  })
}

fn kg_chart(rest: Str) -> Text { "length unit: m\nweight unit: kg\n{rest}" }

test "a figure that's split by a space doesn't fill an empty cell" with scenarios {
  single = "--boom 20m --radius 5m"
  (rest, asked, line) = each(
    ("radius/boom\t10\t20\n5\t1 800\t\n8\t900\t850\n", single, 4),
    ("\r\nradius/boom\t10\t20\t30\r\n5\t980\t950\t900\r\n8\t\t1 200\t850\r\n", "--envelope", 6),
    ("radius/boom\t10 20\n5\t1800\t950\n8\t900\t850\n", single, 3),
  )

  with_chart(kg_chart(rest), () => {
    stderr = "liftcheck: chart: line {line}: found a tab between some words but not others: "
      + "use tabs throughout the line or none, and no spaces within a number\n"
    expect run_command("chart {asked} --load 700kg {no_hook_or_rigging}")
      == CommandResult { exit_code: 2, stderr }
  })
}

test "each line of the table can use tabs or not, and those above it are free" with scenarios {
  text = "# pasted\tfrom a sheet\nname:\tTest crane two\nlength unit:\tm\t\nweight unit: kg\n\t\t\n"
    + "radius/boom\t10\t20\t\n5\t\t1800 \t 950\n\t8 900  850\t\n12\t400\t-\n"
  stdout = """
    ENVELOPE: 2 of 2 boom lengths will do

    Chart: Test crane two
    Weight: 880 kg (load 880 kg, hook 0 kg, rigging 0 kg)

    boom 10 m: 5 m to 8 m (overload)
    boom 20 m: 5 m to 5 m (overload)

    """

  with_chart(text, () => {
    expect run_command("chart --envelope --load 880kg {no_hook_or_rigging}")
      == CommandResult { stdout }
  })
}

test "a chart that's cut short in its last number is read as it's written" with scenarios {
  stdout = """
    REFUSED: overloaded by 615 kg

    Lift: boom 20 m, radius 8 m

    Entry used:
      boom  radius  capacity
      20 m     8 m     85 kg

    Chart capacity    85.000 kg
      less hook        0.000 kg
      less rigging     0.000 kg
    Net capacity      85.000 kg
      less load      700.000 kg
    Margin          -615.000 kg

    """

  with_chart(kg_chart("radius/boom 10 20\n5 1800 950\n8 900 85"), () => {
    expect run_command("chart --boom 20m --radius 8m --load 700kg {no_hook_or_rigging}")
      == CommandResult { exit_code: 1, stdout }
  })
}
