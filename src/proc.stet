// Reads the files in which Linux describes a process, such as /proc/PID/status.
import unix { SignalKind }

pub fn field(text: Str, name: Str) -> Str? {
  line = try text.lines().first_where(line => line.starts_with("{name}:"))
  line.trim_prefix("{name}:").trim()
}

// Whether the field is a set of signals that leaves this one out. It's in hex, with a bit for each.
pub fn lacks_signal(status: Str, name: Str, signal: SignalKind) -> Bool {
  digits = field(status, name) else return false
  digits.parse_digits(16) is some(bits) and bits & (1 << (signal.number - 1)) == 0
}
