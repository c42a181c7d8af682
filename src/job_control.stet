// Keeps the runner awake in the background of a terminal, since nothing times out while it's
// suspended.
import exec
import io
import system
import unix { Process }
import ./proc
import ./refusal { Refusal }

// $0 is this program's file, and $1 the name that it was started by. That's kept if it leads there.
const restart_script = """
  trap '' TTIN TTOU
  [ "$(command -v -- "$1")" -ef "$0" ] && exec "$@"
  shift
  exec "$0" "$@"
  """

// A background job is suspended by SIGTTIN or SIGTTOU if any of its processes reads the terminal,
// or writes to it under `stty tostop`. Stet can't catch or ignore those, so this has a shell ignore
// them and start the program again, in the same process. Call it before anything has been read.
pub fn refuse_to_be_suspended() {
  if groups() is none { return }

  status = io.read_text("/proc/self/status")
  if not proc.lacks_signal(status, "SigIgn", :ttin)
      and not proc.lacks_signal(status, "SigIgn", :ttou) {
    return
  }

  (:ok(file), :ok(name)) = (Process.program_path(), Process.program_name())
    else fail Refusal { message: "this program's own file can't be found" }

  words: List<Text> = ["-c", "--", restart_script, file, name] + Env.args().map(word => "{word}")

  // A chart may come from a descriptor, as in `<(make-chart)`.
  options = exec.Start { passes_inherited_fds: true }
  error = exec.replace(exec.any_program("/bin/sh", words), options)
  fail Refusal { message: "/bin/sh couldn't be run: {error}" }
}

// Whether the terminal belongs to another process group.
pub fn is_in_background() -> Bool { groups() is some((own, foreground)) and own != foreground }

// This process's group, and its terminal's. It's none with no terminal, or if Linux doesn't say.
fn groups() -> (Int, Int)? {
  stat = io.read_text("/proc/self/stat") catch _ { return none }
  fields = try stat.cut_last(')').1
  [_, _, own, _, terminal, foreground, ..] = fields.words().list() else return none
  if terminal == "0" { return none }

  (try own.to_int(), try foreground.to_int())
}
