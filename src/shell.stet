// Asks Linux what has become of a command's shell, which has been sent SIGSTOP.
import io
import ./proc

// Until it's suspended, it could still set a trap, `exec` a program or exit.
pub type State =
  | running
  | suspended(dies_of_sigterm: Bool)  // That's only so if it's still a shell, with no trap for it.
  | unseen                            // It has ended, or /proc can't be read.

pub fn state_of(pid: Int) -> State {
  status = io.read_text("/proc/{pid}/status") catch _ { return :unseen }
  match proc.field(status, "State") {
    some("T (stopped)" | "t (tracing stop)") => :suspended(dies_of_sigterm(status))
    some("Z (zombie)") => :unseen
    else => :running
  }
}

// Any program but the shell may take the signal by sigwait, which doesn't show here.
fn dies_of_sigterm(status: Str) -> Bool {
  proc.field(status, "Name") == "sh"
    and proc.lacks_signal(status, "SigCgt", :term)
    and proc.lacks_signal(status, "SigIgn", :term)
}
