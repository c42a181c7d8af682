// Asks Linux what has become of a command's shell.
import io
import tasks

// A process usually stops within a millisecond, but one that's stuck in a disk call may never.
const max_time_to_stop = 1s

// Whether the process is still a shell, and has set no trap for SIGTERM. Send it SIGSTOP first.
// This waits for that to take hold, since a shell that's running could set a trap or `exec` a
// program just after the look. It returns false if it can't tell.
pub fn would_die_of_sigterm(pid: Int) -> Bool {
  deadline = Clock.monotonic() + max_time_to_stop
  loop {
    status = io.read_text("/proc/{pid}/status") catch _ { return false }

    // Another program may take the signal by sigwait, which doesn't show here.
    if field(status, "Name") != "sh" { return false }
    if field(status, "State") is some("T (stopped)" | "t (tracing stop)") {
      return lacks_sigterm(field(status, "SigCgt")) and lacks_sigterm(field(status, "SigIgn"))
    }

    if Clock.monotonic() >= deadline or tasks.sleep(1ms) is not :woke { return false }
  }
}

fn field(status: Str, name: Str) -> Str? {
  line = try status.lines().first_where(line => line.starts_with("{name}:"))
  line.trim_prefix("{name}:").trim()
}

// A set of signals is written in hex, and SIGTERM is its 15th bit.
fn lacks_sigterm(signals: Str?) -> Bool {
  digits = signals else return false
  digits.parse_digits(16) is some(bits) and bits & (1 << 14) == 0
}
