// What the help says, and that asking for it never passes a lift.
import server/scenarios { CommandResult, run_command }
import ./helpers { crane, kg_crane, with_chart }

test "help by itself is printed, and exits with 0" with scenarios {
  flag = each("-h", "--help")
  with_chart(kg_crane, () => {
    ran = run_command(flag)
    expect ran.exit_code == 0 and ran.stdout.starts_with("usage: liftcheck") and ran.stderr == ""
  })
}

test "the help explains the envelope" with scenarios {
  with_chart(crane, () => {
    help = run_command("--help").stdout
    expect ["With --envelope, lists", "--pick LENGTH", "--set LENGTH"].all(
      part => help.contains(part)
    )
  })
}

test "the help explains the limit" with scenarios {
  with_chart(crane, () => {
    help = run_command("--help").stdout
    expect help.contains("With --limit, the lift is judged") and help.contains("--limit PERCENT")
  })
}

test "a lift isn't passed by writing -h for the hook" with scenarios {
  with_chart(kg_crane, () => {
    ran = run_command("chart --boom 10m --radius 5m --load 99t -h 200kg --rigging 50kg")
    stderr = "liftcheck: -h or --help can't go with other arguments\n"
    expect ran == CommandResult { exit_code: 2, stderr }
  })
}
