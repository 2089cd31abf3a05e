// The stretches and the moves that --envelope reports.
import server/scenarios { CommandResult, run_command }
import ./helpers { crane, with_chart }

const crawler = """
  name: Test crawler
  length unit: ft
  weight unit: lb
  interpolation: permitted

  radius/boom 60 80
  15 160000 40000
  20 112000 111000
  30 61500 61000
  50 30100 29600
  """

const dipping = """
  length unit: m
  weight unit: t
  interpolation: permitted

  radius/boom 10 20 30 40
  4 20 20 20 9
  6 18 0 7 9
  8 16 16 16 8
  10 14 - 14 7
  """

test "only a boom that can make the whole move will do" with scenarios {
  arguments = "--load 7.5t --hook 450kg --rigging 0.12t --pick 6m --set 11m"
  stdout = """
    ENVELOPE: 1 of 3 boom lengths will do

    Chart: Test crane
    Weight: 8.07 t (load 7.5 t, hook 450 kg, rigging 0.12 t)
    Move: 6 m to 11 m

    boom 10 m: 3 m to 8 m (blank); no
    boom 20 m: 3 m to 12 m (overload); yes, least margin 0.93 t at 11 m
    boom 30 m: 5 m to 8 m (overload); no

    """

  with_chart(crane, () => {
    expect run_command("chart --envelope {arguments}") == CommandResult { stdout }
  })
}

test "with no move, any stretch will do, even a lone radius" with scenarios {
  arguments = "--load 14.55t --hook 450kg --rigging 0kg"
  stdout = """
    ENVELOPE: 3 of 3 boom lengths will do

    Chart: Test crane
    Weight: 15 t (load 14.55 t, hook 450 kg, rigging 0 kg)

    boom 10 m: 3 m to 8 m (blank)
    boom 20 m: 3 m to 8 m (overload)
    boom 30 m: 8 m to 8 m (overload)

    """

  with_chart(crane, () => {
    expect run_command("chart --envelope {arguments}") == CommandResult { stdout }
  })
}

test "an end between rows is rounded inward" with scenarios {
  arguments = "--load 20t --hook 1200lb --rigging 300lb"
  stdout = """
    ENVELOPE: 2 of 2 boom lengths will do

    Chart: Test crawler
    Weight: 45592.453 lb (load 20 t, hook 1200 lb, rigging 300 lb)

    boom 60 ft: 15 ft to 40.132 ft (overload)
    boom 80 ft: 15.394 ft to 39.813 ft (overload)

    """

  with_chart(crawler, () => {
    expect run_command("chart --envelope {arguments}") == CommandResult { stdout }
  })
}

test "a dip or a blank between the pick and the set stops a move" with scenarios {
  arguments = "--load 9.5t --hook 450kg --rigging 50kg --pick 8m --set 4m"
  stdout = """
    ENVELOPE: 1 of 4 boom lengths will do

    Weight: 10 t (load 9.5 t, hook 450 kg, rigging 50 kg)
    Move: 8 m to 4 m

    boom 10 m: 4 m to 10 m (edge); yes, least margin 6 t at 8 m
    boom 20 m: 4 m to 4 m (blank), 8 m to 8 m (blank); no
    boom 30 m: 4 m to 5.538 m (overload), 6.667 m to 10 m (edge); no
    boom 40 m: none; no

    """

  with_chart(dipping, () => {
    expect run_command("chart --envelope {arguments}") == CommandResult { stdout }
  })
}

test "a boom between columns and a move keep their own units" with scenarios {
  arguments = "--boom 21m --load 50000lb --hook 1200lb --rigging 300lb --pick 6m --set 16ft"
  stdout = """
    ENVELOPE: 1 of 1 boom lengths will do

    Chart: Test crawler
    Weight: 51500 lb (load 50000 lb, hook 1200 lb, rigging 300 lb)
    Move: 6 m to 16 ft

    boom 21 m: 15 ft to 36.227 ft (overload); yes, least margin 56102.362 lb at 16 ft

    """

  with_chart(crawler, () => {
    expect run_command("chart --envelope {arguments}") == CommandResult { stdout }
  })
}

test "if the pick and the set are one radius in two units, the set is shown" with scenarios {
  arguments = "--envelope --load 19.5t --hook 450kg --rigging 50kg --pick 3.048m --set 10ft"
  stdout = """
    ENVELOPE: 2 of 3 boom lengths will do

    Chart: Test crane
    Weight: 20 t (load 19.5 t, hook 450 kg, rigging 50 kg)
    Move: 3.048 m to 10 ft

    boom 10 m: 3 m to 5 m (overload); yes, least margin 12 t at 10 ft
    boom 20 m: 3 m to 5 m (overload); yes, least margin 8 t at 10 ft
    boom 30 m: none; no

    """

  with_chart(crane, () => {
    expect run_command("chart {arguments}") == CommandResult { stdout }
  })
}

test "a boom outside the chart won't do, and exits with 1" with scenarios {
  arguments = "--boom 31m --load 1t --hook 450kg --rigging 0kg"
  stdout = """
    ENVELOPE: 0 of 1 boom lengths will do

    Chart: Test crane
    Weight: 1.45 t (load 1 t, hook 450 kg, rigging 0 kg)

    boom 31 m: outside the chart

    """

  with_chart(crane, () => {
    expect run_command("chart --envelope {arguments}") == CommandResult { exit_code: 1, stdout }
  })
}
