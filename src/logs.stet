// Copies each command's output to its log.
//
// A command prints to a pipe, since `> /dev/stderr` would open a file afresh and empty it. A
// *copier* reads the pipe. That's a process of its own, so that it goes on while the runner is held
// up, and for as long as anything that the command has left running can print.
import exec
import io
import net
import tasks
import ./proc
import ./screen

// A command that lost its copier would be killed for printing. So a copier outlasts a signal that's
// sent to everything, and a full disk.
pub const copier_script = """
  trap '' HUP INT QUIT TERM
  PATH=/bin:/usr/bin:$PATH
  until cat; do case $? in 126 | 127) exit; esac; done
  """

// The most that can have been printed and not yet written: a pipe at its largest, and cat's buffer.
const max_backlog_bytes = 2 << 20

// A copier usually catches up within a millisecond, but one that's stuck may never.
const max_time_to_catch_up = 5s

data Copier { name: Text, process: exec.ChildId }

pub type Logs {
  folder: Path,
  // These are keyed by lane, and their commands haven't been seen to end.
  copiers: Map<Size, Copier> = Map(),
  lingering: List<exec.ChildId> = [],  // The rest, until they've ended.
}

pub fn Logs.new(folder: Path) -> Logs { Logs { folder } }

// Returns what the lane's command is to print to. It runs even if it can't have a log, since a full
// disk may be why the failure step is needed.
pub fn Logs.open(edit self, lane: Size, name: Str) -> net.Conn? {
  log: Path = "{@folder}/{name}.log"
  _ = io.open_to_write(log, durable: false) catch e { return go_without(name, "{e}") }
  :ok(reader, writer) = Exec.pipe() else return go_without(name, "a pipe couldn't be made")
  options = exec.Start {
    input: :conn(reader.id()),
    output: :file(log, :append),
    group: :new_session,
  }

  :started(process) = exec.start_detached(
    exec.any_program("/bin/sh", ["-c", "--", copier_script]),
    options,
  ) else return go_without(name, "its copier couldn't be started")
  @copiers[lane] = Copier { name, process }
  writer
}

fn go_without(name: Str, reason: Str) -> net.Conn? {
  screen.warn("the output of {name} isn't being logged: {reason}")
  none
}

// The lane's command has ended. Waits until all that it printed is in its log.
pub fn Logs.close(edit self, lane: Size) {
  copier = @copiers.swap_remove(lane) else return
  if not catches_up(copier.process) { screen.warn("the log of {copier.name} is behind") }

  for process in replace(edit @lingering, []) + [copier.process] {
    if Exec.has_ended(process) { _ = Exec.wait(process) } else { @lingering.push(process) }
  }
}

// A copier ends with its pipe, unless something that was left running has that open. Then it has
// caught up once its cat is waiting for more, or has written more than it could have been behind.
fn catches_up(copier: exec.ChildId) -> Bool {
  deadline = Clock.monotonic() + max_time_to_catch_up
  var first_seen: Cat? = none
  while not Exec.has_ended(copier) {
    if cat_below(Exec.pid(copier)) is some(cat) {
      first = first_seen else cat
      has_failed = cat.pid != first.pid  // The log can't be written, so waiting wouldn't help.
      if cat.is_waiting or cat.written - first.written >= max_backlog_bytes or has_failed { break }

      first_seen = first
    }

    if tasks.sleep(200us) is not :woke or Clock.monotonic() >= deadline { return false }
  }

  true
}

data Cat { pid: Int, is_waiting: Bool, written: Size }

fn cat_below(shell: Int) -> Cat? {
  children = io.read_text("/proc/{shell}/task/{shell}/children") catch _ { return none }
  pid = try children.trim().to_int()
  status = io.read_text("/proc/{pid}/status") catch _ { return none }
  counts = io.read_text("/proc/{pid}/io") catch _ { "wchar: 0" }  // Not every kernel counts.
  Cat {
    pid,
    // It's D while the disk holds it up.
    is_waiting: proc.field(status, "State") == "S (sleeping)",
    written: try Size.of(try (try proc.field(counts, "wchar")).to_int()),
  }
}
