// Reading the chart's file: its comments, its tabs and its mistakes.
import server/scenarios { CommandResult, run_command }
import ./helpers { crane_with, kg_gear, light_weights, with_chart, with_file }

const no_gear = "--hook 0kg --rigging 0kg"

fn kg_chart(rest: Str) -> Text { "length unit: m\nweight unit: kg\n{rest}" }

test "a chart that's missing or has a mistake gets no verdict" with scenarios {
  (file, stderr) = each(
    ("absent", "liftcheck: \"absent\": no such file or folder\n"),
    ("broken", "liftcheck: broken: line 2: expected kg, t or lb, but found \"ton\"\n"),
  )

  with_file("broken", "length unit: m\nweight unit: ton\n", () => {
    expect run_command("{file} --boom 10m --radius 5m --load 1t {kg_gear}")
      == CommandResult { exit_code: 2, stderr }
  })
}

test "a spoiled row isn't skipped as a comment, even after the last row" with scenarios {
  (rows, radius, line) = each(
    ("3 50 30\n#REF! - -\n8 17 18\n", "5m", 7),
    ("3 50 30\n5 - -\n8 17 18\n  # checked against the maker's book\n", "3m", 9),
  )

  with_chart(crane_with(rows), () => {
    stderr = "liftcheck: chart: line {line}: expected a row, but the line begins with #: "
      + "comments go above the heading, \"radius/boom\"\n"
    expect run_command("chart --boom 10m --radius {radius} --load 16t --hook 450kg --rigging 0kg")
      == CommandResult { exit_code: 2, stderr }
  })
}

test "a setting can't hide in a comment behind a vertical tab" with scenarios {
  with_chart(crane_with("3 50 30\n5 32 28\n", "# note\u{b}interpolation: permitted"), () => {
    stderr = "liftcheck: chart: line 4: found a line break or a control character inside the line: "
      + "end each line with LF or CR LF\n"
    expect run_command("chart --boom 10m --radius 5m {light_weights}")
      == CommandResult { exit_code: 2, stderr }
  })
}

test "a figure that's split by a space doesn't fill an empty cell" with scenarios {
  single = "--boom 20m --radius 5m"
  (rest, asked, line) = each(
    ("radius/boom\t10\t20\n5\t1 800\t\n8\t900\t850\n", single, 4),
    ("\r\nradius/boom\t10\t20\t30\r\n5\t980\t950\t900\r\n8\t\t1 200\t850\r\n", "--envelope", 6),
    ("radius/boom\t10 20\n5\t1800\t950\n8\t900\t850\n", single, 3),
  )

  with_chart(kg_chart(rest), () => {
    stderr = "liftcheck: chart: line {line}: found a tab between some words but not others: "
      + "use tabs throughout the line or none, and no spaces within a number\n"
    expect run_command("chart {asked} --load 700kg {no_gear}")
      == CommandResult { exit_code: 2, stderr }
  })
}

test "a row's bad radius is named before its tabs" with scenarios {
  with_chart(kg_chart("radius/boom\t10\t20\n5m\t1 800\t\n8\t900\t850\n"), () => {
    stderr = "liftcheck: chart: line 4: \"5m\" isn't a length: "
      + "write a number under 100000 with up to 3 decimals\n"
    expect run_command("chart --boom 10m --radius 5m --load 700kg {no_gear}")
      == CommandResult { exit_code: 2, stderr }
  })
}

test "each line of the table can use tabs or not, and those above it are free" with scenarios {
  text = "# pasted\tfrom a sheet\nname:\tTest crane two\nlength unit:\tm\t\nweight unit: kg\n\t\t\n"
    + "radius/boom\t10\t20\t\n5\t\t1800 \t 950\n\t8 900  850\t\n12\t400\t-\n"
  stdout = """
    ENVELOPE: 2 of 2 boom lengths will do

    Chart: Test crane two
    Weight: 880 kg (load 880 kg, hook 0 kg, rigging 0 kg)

    boom 10 m: 5 m to 8 m (overload)
    boom 20 m: 5 m to 5 m (overload)

    """

  with_chart(text, () => {
    expect run_command("chart --envelope --load 880kg {no_gear}") == CommandResult { stdout }
  })
}

test "a chart that's cut short in its last number is read as it's written" with scenarios {
  stdout = """
    REFUSED: overloaded by 615 kg

    Lift: boom 20 m, radius 8 m

    Entry used:
      boom  radius  capacity
      20 m     8 m     85 kg

    Chart capacity    85.000 kg
      less hook        0.000 kg
      less rigging     0.000 kg
    Net capacity      85.000 kg
      less load      700.000 kg
    Margin          -615.000 kg

    """

  with_chart(kg_chart("radius/boom 10 20\n5 1800 950\n8 900 85"), () => {
    expect run_command("chart --boom 20m --radius 8m --load 700kg {no_gear}")
      == CommandResult { exit_code: 1, stdout }
  })
}
