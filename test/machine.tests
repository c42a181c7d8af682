// Helpers for the tests that run the real main on a simulated machine.
import exec { Script }
import server/scenarios { read_file }
import /src/logs { copier_script }
import /src/main

with scenarios

// Runs a scene on a machine that has this text in a file named chart.
pub fn with_chart(text: Str, scene: fn()) {
  scenarios.run(main.main, autostart: false, files: [("chart", text)], () => {
    // No output passes from one fake process to another, so test/logs.py tests what's in a log.
    given(copier_script, Script { steps: [:read_to_end] })
    scene()
  })
}

// Says what the command with this text does, from now on.
pub fn given(command: Str, script: Script) { Exec.register("/bin/sh", script, [command]) }

// Says what its next few launches do, before it goes back to that.
pub fn given_at_first(command: Str, scripts: [Script]) {
  for script in scripts { Exec.register_once("/bin/sh", script, [command]) }
}

// Says what a command does if nothing else has been said of it.
pub fn given_any_other(script: Script) { Exec.register("/bin/sh", script) }

pub fn takes(time: Duration, code: Int = 0) -> Script { Script { steps: [:sleep(time)], code } }

// The commands that have been launched, in order.
pub fn launched() -> List<Text> {
  Exec.calls.filter_map(call => copy call.last()).filter(command => command != copier_script)
}

// The progress lines, without their times.
pub fn story(output: Str) -> Text { output.lines().map(line => line[10..]).join(", ") }

pub fn saved_trace() -> Text { read_file("out/trace.jsonl") else "" }
