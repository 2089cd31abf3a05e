// What --limit does to a verdict and to an envelope, and which values it takes.
import server/scenarios { CommandResult, run_command }
import ./helpers { crane, with_chart }

const feet_and_pounds = """
  length unit: ft
  weight unit: lb
  interpolation: permitted

  radius/boom 60 80
  20 112000 111000
  30 62000 61000
  50 30000 21000
  """

const misfit = "--limit must be a whole number from 1 to 100 with a percent sign, like 85%"

test "the margin is what's left under the limit" with scenarios {
  arguments = "--boom 15m --radius 6m --load 13t --hook 450kg --rigging 0.12t --limit 85%"
  stdout = """
    ACCEPTED: the margin is 0.88 t

    Chart: Test crane
    Lift: boom 15 m, radius 6 m

    Entries used (the lowest applies, as the chart doesn't permit interpolation):
      boom  radius  capacity
      10 m     5 m      32 t
      20 m     5 m      28 t
      10 m     8 m      17 t
      20 m     8 m      18 t

    Chart capacity  17.000 t
    Limit 85%       14.450 t
      less hook      0.450 t  (given as 450 kg)
      less rigging   0.120 t
    Net capacity    13.880 t
      less load     13.000 t
    Margin           0.880 t

    """

  with_chart(crane, () => {
    expect run_command("chart {arguments}") == CommandResult { stdout }
  })
}

test "a lift that the chart allows is refused over the limit" with scenarios {
  arguments = "--boom 15m --radius 6m --load 16t --hook 450kg --rigging 0.12t --limit 85%"
  stdout = """
    REFUSED: over the 85% limit by 2.12 t

    Chart: Test crane
    Lift: boom 15 m, radius 6 m

    Entries used (the lowest applies, as the chart doesn't permit interpolation):
      boom  radius  capacity
      10 m     5 m      32 t
      20 m     5 m      28 t
      10 m     8 m      17 t
      20 m     8 m      18 t

    Chart capacity  17.000 t
    Limit 85%       14.450 t
      less hook      0.450 t  (given as 450 kg)
      less rigging   0.120 t
    Net capacity    13.880 t
      less load     16.000 t
    Margin          -2.120 t

    """

  with_chart(crane, () => {
    expect run_command("chart {arguments}") == CommandResult { exit_code: 1, stdout }
  })
}

test "a lift exactly at the limit is accepted" with scenarios {
  arguments = "--limit 75% --boom 80ft --radius 25ft --load 62700lb --hook 1200lb --rigging 600lb"
  stdout = """
    ACCEPTED: the margin is 0 lb

    Lift: boom 80 ft, radius 25 ft

    Entries used (interpolated, as the chart permits, and rounded down):
       boom  radius   capacity
      80 ft   20 ft  111000 lb
      80 ft   30 ft   61000 lb

    Chart capacity  86000.000 lb
    Limit 75%       64500.000 lb
      less hook      1200.000 lb
      less rigging    600.000 lb
    Net capacity    62700.000 lb
      less load     62700.000 lb
    Margin              0.000 lb

    """

  with_chart(feet_and_pounds, () => {
    expect run_command("chart {arguments}") == CommandResult { stdout }
  })
}

test "a lift that rounding puts just over the limit is refused" with scenarios {
  arguments = "--boom 12m --radius 6m --load 22t --hook 1000lb --rigging 0.1t --limit 85%"
  stdout = """
    REFUSED: over the 85% limit by 0.001 t

    Chart: Test crane
    Lift: boom 12 m, radius 6 m

    Entries used (interpolated, as the chart permits, and rounded down):
      boom  radius  capacity
      10 m     5 m      32 t
      20 m     5 m      28 t
      10 m     8 m      17 t
      20 m     8 m      18 t

    Chart capacity  26.533 t
    Limit 85%       22.553 t
      less hook      0.454 t  (given as 1000 lb)
      less rigging   0.100 t
    Net capacity    21.999 t
      less load     22.000 t
    Margin          -0.001 t

    """

  with_chart("interpolation: permitted\n{crane}", () => {
    expect run_command("chart {arguments}") == CommandResult { exit_code: 1, stdout }
  })
}

test "a lift just outside the chart is reported as it is with no limit" with scenarios {
  arguments = "--boom 20m --radius 52.494ft --load 1t --hook 450kg --rigging 0kg --limit 85%"
  stdout = """
    REFUSED: the radius 52.494 ft is outside the chart, which covers 3 m to 16 m

    Chart: Test crane
    Lift: boom 20 m, radius 52.494 ft

    """

  with_chart(crane, () => {
    expect run_command("chart {arguments}") == CommandResult { exit_code: 1, stdout }
  })
}

test "a lift that depends on a blank is reported as it is with no limit" with scenarios {
  arguments = "--boom 10m --radius 10m --load 1t --hook 450kg --rigging 0.12t --limit 85%"
  stdout = """
    REFUSED: the lift depends on a blank entry

    Chart: Test crane
    Lift: boom 10 m, radius 10 m

    Entries needed:
      boom  radius  capacity
      10 m     8 m      17 t
      10 m    12 m     blank

    """

  with_chart(crane, () => {
    expect run_command("chart {arguments}") == CommandResult { exit_code: 1, stdout }
  })
}

test "a limit can leave no boom that will make a move" with scenarios {
  arguments = "--envelope --load 7.5t --hook 450kg --rigging 0.12t --pick 6m --set 11m --limit 85%"
  stdout = """
    ENVELOPE: 0 of 3 boom lengths will do

    Chart: Test crane
    Weight: 8.07 t (load 7.5 t, hook 450 kg, rigging 0.12 t)
    Limit: 85% of the chart capacity
    Move: 6 m to 11 m

    boom 10 m: 3 m to 8 m (blank); no
    boom 20 m: 3 m to 8 m (limit); no
    boom 30 m: 5 m to 8 m (limit); no

    """

  with_chart(crane, () => {
    expect run_command("chart {arguments}") == CommandResult { exit_code: 1, stdout }
  })
}

test "a stretch's end and a move's least margin go by the limit" with scenarios {
  arguments =
    "--envelope --load 28950lb --hook 1200lb --rigging 600lb --pick 42ft --set 25ft --limit 75%"
  stdout = """
    ENVELOPE: 1 of 2 boom lengths will do

    Weight: 30750 lb (load 28950 lb, hook 1200 lb, rigging 600 lb)
    Limit: 75% of the chart capacity
    Move: 42 ft to 25 ft

    boom 60 ft: 20 ft to 43.125 ft (limit); yes, least margin 1350 lb at 42 ft
    boom 80 ft: 20 ft to 40 ft (limit); no

    """

  with_chart(feet_and_pounds, () => {
    expect run_command("chart {arguments}") == CommandResult { stdout }
  })
}

test "an envelope reports a limit of 100% like any other" with scenarios {
  arguments =
    "--envelope --boom 30m --load 7.5t --hook 450kg --rigging 50kg --pick 7m --set 5m --limit 100%"
  stdout = """
    ENVELOPE: 1 of 1 boom lengths will do

    Chart: Test crane
    Weight: 8 t (load 7.5 t, hook 450 kg, rigging 50 kg)
    Limit: 100% of the chart capacity
    Move: 7 m to 5 m

    boom 30 m: 5 m to 12 m (limit); yes, least margin 6 t at 7 m

    """

  with_chart(crane, () => {
    expect run_command("chart {arguments}") == CommandResult { stdout }
  })
}

test "a value that can't serve as a limit, or a repeat, is a mistake that's named" with scenarios {
  job = each("--boom 15m --radius 6m --load 13t", "--envelope --load 7.5t")
  (limit, complaint) = each(
    ("--limit 85", misfit),
    ("--limit 0%", misfit),
    ("--limit 101%", misfit),
    ("--limit 85.5%", misfit),
    ("--limit -85%", misfit),
    ("--limit=", misfit),
    ("--limit", "--limit needs a value after it: PERCENT"),
    ("--limit 75% --limit 90%", "--limit was given twice"),
    ("--limit 75% --limit=75%", "--limit was given twice"),
  )

  with_chart(crane, () => {
    expect run_command("chart {job} --hook 450kg --rigging 0.12t {limit}")
      == CommandResult { exit_code: 2, stderr: "liftcheck: {complaint} (see --help)\n" }
  })
}
