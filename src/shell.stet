// Asks Linux what has become of a command's shell, which has been sent SIGSTOP.
import io

// Until it has halted, it could still set a trap, `exec` a program or exit.
pub type State =
  | running
  | halted(dies_of_sigterm: Bool)  // That's only true of what's still a shell, with no trap for it.
  | unseen                         // It has ended, or /proc can't be read.

pub fn state_of(pid: Int) -> State {
  status = io.read_text("/proc/{pid}/status") catch _ { return :unseen }
  match field(status, "State") {
    some("T (stopped)" | "t (tracing stop)") => :halted(dies_of_sigterm(status))
    some("Z (zombie)") => :unseen
    else => :running
  }
}

// Any program but the shell may take the signal by sigwait, which doesn't show here.
fn dies_of_sigterm(status: Str) -> Bool {
  field(status, "Name") == "sh"
    and lacks_sigterm(field(status, "SigCgt"))
    and lacks_sigterm(field(status, "SigIgn"))
}

fn field(status: Str, name: Str) -> Str? {
  line = try status.lines().first_where(line => line.starts_with("{name}:"))
  line.trim_prefix("{name}:").trim()
}

// A set of signals is written in hex, and SIGTERM is its 15th bit.
fn lacks_sigterm(signals: Str?) -> Bool {
  digits = signals else return false
  digits.parse_digits(16) is some(bits) and bits & (1 << 14) == 0
}
