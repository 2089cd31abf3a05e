// The verdict on one lift, and its exit code.
import server/scenarios { CommandResult, run_command }
import ./helpers { kg_crane, kg_gear, with_chart }

test "an accepted lift is reported in full, and exits with 0" with scenarios {
  stdout = """
    ACCEPTED: the margin is 250 kg

    Chart: Test crane
    Lift: boom 15 m, radius 20 ft

    Entries used (the lowest applies, as the chart doesn't permit interpolation):
      boom  radius  capacity
      10 m     5 m   6000 kg
      20 m     5 m   5500 kg
      10 m     8 m   3000 kg
      20 m     8 m   3100 kg

    Chart capacity  3000.000 kg
      less hook      200.000 kg
      less rigging    50.000 kg  (given as 0.05 t)
    Net capacity    2750.000 kg
      less load     2500.000 kg
    Margin           250.000 kg

    """

  with_chart(kg_crane, () => {
    expect run_command("chart --boom 15m --radius 20ft --load 2500kg {kg_gear}")
      == CommandResult { stdout }
  })
}

test "each kind of refusal exits with 1" with scenarios {
  (arguments, reason) = each(
    ("--boom 10m --radius 8m --load 2750.001kg", "overloaded by 0.001 kg"),
    ("--boom 11m --radius 4m --load 1kg", "the lift depends on a blank entry"),
    ("--boom 21m --radius 5m --load 1kg", "the boom length 21 m is outside"),
    ("--boom 10m --radius 9m --load 1kg", "the radius 9 m is outside"),
  )

  with_chart(kg_crane, () => {
    ran = run_command("chart {arguments} {kg_gear}")
    expect ran.exit_code == 1 and ran.stdout.starts_with("REFUSED: {reason}")
  })
}
