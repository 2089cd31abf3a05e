// How the load, the hook and the rigging have to be written.
import server/scenarios { CommandResult, run_command }
import ./helpers { crane, crane_with, kg_crane, with_chart }

const blank_middle_row = "3 50 30\n5 - -\n8 17 18\n"

const unclear = "unclear, since the point could mark thousands. Write 25.000kg as 25000kg or 25kg, "
  + "and 1.125lb as 1125lb or 1.1250lb (see --help)"

test "a weight that's left out, repeated, negative or has no unit gets no verdict" with scenarios {
  (weights, option) = each(
    ("--load 1t --rigging 0kg", "--hook"),
    ("--load 1t --hook 0kg", "--rigging"),
    ("--load 1t --hook 0kg --rigging 9t --rigging 1kg", "--rigging"),
    ("--load 1t --hook=-1t --rigging 0kg", "--hook"),
    ("--load 1 --hook 0kg --rigging 0kg", "--load"),
  )

  with_chart(kg_crane, () => {
    ran = run_command("chart --boom 10m --radius 5m {weights}")
    expect ran.exit_code == 2 and ran.stdout == "" and ran.stderr.lines()[0].contains(option)
  })
}

test "an envelope needs all three weights, written clearly, and no -h" with scenarios {
  (arguments, complaint) = each(
    ("--hook 0kg --rigging 0kg", "--load is needed"),
    ("--load 1t --rigging 0kg", "--hook is needed"),
    ("--load 1t --hook 0kg", "--rigging is needed"),
    ("--load 25.000kg --hook 0kg --rigging 0kg", "--load: unclear"),
    ("--load 1t -h 0kg --rigging 0kg", "-h or --help can't"),
  )

  with_chart(crane, () => {
    ran = run_command("chart --envelope {arguments}")
    expect ran.exit_code == 2 and ran.stdout == ""
    expect ran.stderr.starts_with("liftcheck: {complaint}")
  })
}

test "a weight whose point could mark thousands gets no verdict" with scenarios {
  (weights, option) = each(
    ("--load 25.000kg --hook 450kg --rigging 0kg", "--load"),
    ("--load 16t --hook=1.250kg --rigging 0kg", "--hook"),
    ("--load 16t --hook 450kg --rigging 1.200lb", "--rigging"),
  )

  with_chart(crane_with(blank_middle_row), () => {
    expect run_command("chart --boom 10m --radius 8m {weights}")
      == CommandResult { exit_code: 2, stderr: "liftcheck: {option}: {unclear}\n" }
  })
}

test "each way that's suggested for an unclear weight is read as it's written" with scenarios {
  (load, shown) = each(
    ("25000kg", "25000 kg"),
    ("25kg", "25 kg"),
    ("1125lb", "1125 lb"),
    ("1.1250lb", "1.125 lb"),
  )

  with_chart(crane_with(blank_middle_row), () => {
    ran = run_command("chart --boom 10m --radius 3m --load {load} --hook 0t --rigging 0t")
    expect ran.exit_code == 0 and ran.stdout.contains("(given as {shown})")
  })
}

test "clear weights, comments above the heading and empty lines are all allowed" with scenarios {
  rows = "\n3 50 30\n\n5 - -\n8 17 18\n\n"
  stdout = """
    ACCEPTED: the margin is 0.298 t

    Chart: Test crane
    Lift: boom 10 m, radius 8 m

    Entry used:
      boom  radius  capacity
      10 m     8 m      17 t

    Chart capacity  17.000 t
      less hook      0.451 t  (given as 450.25 kg)
      less rigging   0.001 t  (given as 0.125 kg)
    Net capacity    16.548 t
      less load     16.250 t
    Margin           0.298 t

    """

  with_chart("# Made-up figures.\n{crane_with(rows, "# Outriggers out.")}", () => {
    weights = "--load 16.250t --hook 450.25kg --rigging 0.125kg"
    expect run_command("chart --boom 10m --radius 8m {weights}") == CommandResult { stdout }
  })
}
