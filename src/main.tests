// These tests run the real main on a simulated machine.
import exec { Script }
import sim
import server/scenarios { CommandResult, read_file, run_command, start_command }

with scenarios

// Runs a scene on a machine that has this text in a file named chart.
fn with_chart(text: Str, scene: fn()) {
  scenarios.run(main, autostart: false, files: [("chart", text)], scene)
}

test "check accepts a good chart silently" {
  with_chart("step a\n  run x", () => { expect run_command("check chart") == CommandResult {} })
}

test "check says where a mistake is" {
  with_chart("# Nothing to run\nstep a", () => {
    expect run_command("check chart")
      == CommandResult { exit_code: 2, stderr: "stepchart: chart:2: `a` needs a `run` line\n" }
    expect run_command("check x")
      == CommandResult { exit_code: 2, stderr: "stepchart: x: no such file or folder\n" }
  })
}

// Says what the command with this text does.
fn given(command: Str, script: Script) { Exec.register("/bin/sh", script, [command]) }

fn takes(time: Duration, code: Int = 0) -> Script { Script { steps: [:sleep(time)], code } }

// The progress lines, without their times.
fn story(output: Str) -> Text { output.lines().map(line => line[10..]).join(", ") }

const build_and_ship = """
  step build
    run make
    timeout 1m
  step ship
    run upload
  failure step undo
    run tidy
  """

test "a run prints its progress, and keeps each step's output" {
  with_chart(build_and_ship, () => {
    sim.set_max_delay(0ms)
    given("make", Script { steps: [:stdout("compiling\n"), :sleep(2s)] })
    given("upload", takes(10s))
    progress = [
      "    0.0s  build started\n",
      "    2.0s  build succeeded\n",
      "    2.0s  ship started\n",
      "   12.0s  ship succeeded\n",
      "   12.0s  run completed\n",
    ]
    expect run_command("run chart --out out") == CommandResult { stdout: progress.join("") }
    expect read_file("out/build.log") == "compiling\n"
  })
}

test "a step that ignores SIGTERM is killed after the grace period" {
  with_chart(build_and_ship, () => {
    sim.set_max_delay(0ms)
    given("make", Script { steps: [:sleep(1h)], ignores_signals: true })
    given("tidy", takes(1s))
    ran = run_command("run chart --out out --grace 20s")
    expect ran.exit_code == 1
    expect ran.stdout.contains("80.0s  build timed out (signal 9)\n   80.0s  undo started\n")
  })
}

test "a command that can't be started fails its step" {
  with_chart(build_and_ship, () => {
    given("make", Script { runnable: false })
    given("tidy", takes(1s))
    failed = "build failed (couldn't be run: /bin/sh isn't a program)"
    expect story(run_command("run chart --out out").stdout)
      == "build started, {failed}, undo started, undo succeeded, run failed: {failed}"
  })
}

test "the run goes on if its reader goes away" {
  with_chart(build_and_ship, () => {
    for command in ["make", "upload"] { given(command, takes(1s)) }
    process = start_command("run chart --out out")
    process.close_output()
    expect process.wait_for_exit(1m) == 0 and Exec.calls.last()?.last() == "upload"
  })
}
