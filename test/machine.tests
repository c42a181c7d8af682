// Helpers for the tests that run the real main on a simulated machine.
import exec { Script }
import server/scenarios
import /src/logs { copier_script }

with scenarios

// No output passes from one fake process to another, so test/logs.py tests what's in a log.
pub fn fake_the_copiers() {
  Exec.register("/bin/sh", Script { steps: [:read_to_end] }, [copier_script])
}

// The commands that have been launched, in order.
pub fn launched() -> List<Text> {
  Exec.calls.filter_map(call => copy call.last()).filter(command => command != copier_script)
}
