// An entry of zero counts as a blank.
import server/scenarios { CommandResult, run_command }
import ./helpers { crane_with, with_chart }

test "an entry of 0 isn't interpolated" with scenarios {
  stdout = """
    REFUSED: the lift depends on a blank entry

    Chart: Test crane
    Lift: boom 10 m, radius 6 m

    Entries needed:
      boom  radius  capacity
      10 m     4 m      50 t
      10 m     8 m     blank

    """

  with_chart(crane_with("4 50 30\n8 0 18\n", "interpolation: permitted\n"), () => {
    expect run_command("chart --boom 10m --radius 6m --load 24t --hook 450kg --rigging 0kg")
      == CommandResult { exit_code: 1, stdout }
  })
}

test "an entry of zero is a blank however it's written, even with no load" with scenarios {
  zero = each("0", "0.00", "000", ".0", "0.", "0.00000")
  stdout = """
    REFUSED: the lift depends on a blank entry

    Chart: Test crane
    Lift: boom 10 m, radius 8 m

    Entries needed:
      boom  radius  capacity
      10 m     8 m     blank

    """

  with_chart(crane_with("4 50 30\n8 {zero} 18\n"), () => {
    expect run_command("chart --boom 10m --radius 8m --load 0t --hook 0kg --rigging 0kg")
      == CommandResult { exit_code: 1, stdout }
  })
}

test "a lift on the column beside an entry of 0 doesn't depend on it" with scenarios {
  stdout = """
    ACCEPTED: the margin is 0.55 t

    Chart: Test crane
    Lift: boom 20 m, radius 6 m

    Entries used (interpolated, as the chart permits, and rounded down):
      boom  radius  capacity
      20 m     4 m      30 t
      20 m     8 m      18 t

    Chart capacity  24.000 t
      less hook      0.450 t  (given as 450 kg)
      less rigging   0.000 t  (given as 0 kg)
    Net capacity    23.550 t
      less load     23.000 t
    Margin           0.550 t

    """

  with_chart(crane_with("4 50 30\n8 0 18\n", "interpolation: permitted\n"), () => {
    expect run_command("chart --boom 20m --radius 6m --load 23t --hook 450kg --rigging 0kg")
      == CommandResult { stdout }
  })
}
