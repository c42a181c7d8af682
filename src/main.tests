// These tests run the real main on a simulated machine.
import server/scenarios { CommandResult, run_command }

// Runs a scene on a machine that has this text in a file named chart.
fn with_chart(text: Str, scene: fn()) {
  scenarios.run(main, autostart: false, files: [("chart", text)], scene)
}

test "check accepts a good chart silently" with scenarios {
  with_chart("step a\n  run x", () => { expect run_command("check chart") == CommandResult {} })
}

test "check says where a mistake is" with scenarios {
  with_chart("# Nothing to run\nstep a", () => {
    expect run_command("check chart")
      == CommandResult { exit_code: 2, stderr: "stepchart: chart:2: `a` needs a `run` line\n" }
    expect run_command("check x")
      == CommandResult { exit_code: 2, stderr: "stepchart: x: no such file or folder\n" }
  })
}
