// Whatever the command prints, it exits with 3 if that can't be written.
import server/scenarios { start_command }
import ./helpers { crane, kg_crane, kg_gear, light_weights, with_chart }

test "a verdict that can't be written exits with 3" with scenarios {
  with_chart(kg_crane, () => {
    process = start_command("chart --boom 10m --radius 5m --load 1t {kg_gear}")
    process.close_output()
    expect process.wait_for_exit(1m) == 3
  })
}

test "an envelope that can't be written exits with 3" with scenarios {
  with_chart(crane, () => {
    process = start_command("chart --envelope {light_weights}")
    process.close_output()
    expect process.wait_for_exit(1m) == 3
  })
}

test "help that can't be written exits with 3" with scenarios {
  flag = each("-h", "--help")
  with_chart(kg_crane, () => {
    process = start_command(flag)
    process.close_output()
    expect process.wait_for_exit(1m) == 3
  })
}
