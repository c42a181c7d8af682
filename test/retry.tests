// These tests retry steps through the real main, on a simulated machine.
import exec { Script }
import sim
import server/scenarios { start_command, wait }
import /src/main

with scenarios

// Runs a scene on a machine that has this text in a file named chart.
fn with_chart(text: Str, scene: fn()) {
  scenarios.run(main.main, autostart: false, files: [("chart", text)], () => {
    sim.set_max_delay(0ms)
    Exec.register("/bin/sh", takes(1s))
    scene()
  })
}

fn takes(time: Duration, code: Int = 0) -> Script { Script { steps: [:sleep(time)], code } }

// Says what the next launches of a command do. Any other succeeds after a second.
fn given(command: Str, scripts: [Script]) {
  for script in scripts { Exec.register_once("/bin/sh", script, [command]) }
}

test "the status shows a step that's between tries, and which try is running" {
  with_chart("step push\n run push\n timeout 1m\n retry 2 after 10s", () => {
    given("push", [takes(1s, code: 1), takes(5s)])
    process = start_command("run chart --out out --watch 4s")
    wait(5s)
    process.type_text("pause\n")
    wait(4s)
    process.type_text("resume\n")
    expect process.wait_for_exit(1m) == 0
    expect process.stdout().lines().first_items(11) == [
      "    0.0s  push started",
      "    1.0s  push failed (exit code 1)",
      "    4.0s  status: running",
      "            step push  waiting for try 2 of 3  3.0s  of 10.0s",
      "    5.0s  paused, so nothing new starts until you resume",
      "    8.0s  status: running (paused)",
      "            step push  waiting for try 2 of 3  7.0s  of 10.0s",
      "    9.0s  resumed",
      "   11.0s  push started on try 2 of 3",
      "   12.0s  status: running",
      "            step push  running on try 2 of 3  1.0s  of 60.0s",
    ]
  })
}
