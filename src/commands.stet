// The processes that a run has launched, at most one for each lane.
import children
import exec
import io
import net
import ./events { Activation, Exit }
import ./screen
import ./shell

pub type Commands { processes: children.Children<Size>, log_folder: Path, grace: Duration }

// After a SIGTERM to its group, this is how long a tree waits for the descendants of a shell that
// has exited. Then it kills them, or with `ends_group`, sends them another SIGTERM and waits on.
const tree_patience = 60s

fn Commands.has_long_grace(self) -> Bool { @grace > tree_patience }

// `grace` is the time between SIGTERM and SIGKILL.
pub fn Commands.new(log_folder: Path, grace: Duration) -> Commands {
  Commands { processes: children.Children<Size>.new(max_queued_bytes: 0), log_folder, grace }
}

// If the command can't be started, that's reported by `next_end`, like any other end.
pub fn Commands.launch(edit self, activation: Activation) {
  options = exec.Start {
    output: @open_log(activation.name),
    error: :same_as_output,
    // A command that's stopped has only ended once all of its descendants have. But one that ends
    // by itself may leave a server running.
    group: :tree_until_exit,
    ends_group: if @has_long_grace() { :after(@grace) } else { :at_once },
  }

  // With a long grace, `stop` has sent the SIGTERM already, and this only times the SIGKILL.
  stop = exec.StopOptions { signal: if @has_long_grace() { :cont } else { :term }, grace: @grace }
  started = exec.start(exec.any_program("/bin/sh", ["-c", "--", activation.command]), options)
  if not @processes.add(activation.lane, started, stop: stop) {
    panic("a lane runs one command at a time")
  }
}

// A command runs even if it can't have a log, since a full disk may be why the failure step is
// needed.
fn Commands.open_log(self, name: Str) -> exec.Stdio {
  log: Path = "{@log_folder}/{name}.log"
  _ = io.open_to_write(log, durable: false) catch e {
    screen.warn("the output of {name} isn't being logged: {e}")
    return :inherit
  }

  :file(log, :append)
}

pub fn Commands.stop(edit self, activation: Activation) {
  if @has_long_grace() and @processes.child(activation.lane) is some(child) {
    // If SIGTERM kills the shell alone, its tree sends all the rest their only one, and gives them
    // the whole grace. But a process that handles it would seem to end by itself, and would leave
    // its descendants running, so then the group has to get it.
    _ = Exec.signal(child, :stop, group: false)
    _ = Exec.signal(child, :term, group: not shell.would_die_of_sigterm(Exec.pid(child)))
  }

  @processes.stop(activation.lane)
}

// Waits until a command has ended. Canceling it loses nothing.
pub fn Commands.wait(edit self) { @processes.wait() }

// Returns the lane and the exit of a command that `wait` has seen end.
pub fn Commands.next_end(edit self) -> (Size, Exit)? {
  claim if result is some((_, exit)) { last exit_of returned exit_seen and exit_seen == exit }

  :exited(lane, ended) = try @processes.next() else panic("a command has no pipes")
  (lane, exit_of(ended))
}

fn exit_of(ended: exec.RunResult) -> Exit {
  // Any answer but `unknown` lets the failure step start, so it has to be what was really seen.
  claim match result {
    :code(code) => ended.status == :exited(code) or ended.stop_result == :exited(code)
    :signal(signal) => ended.status == :killed(signal) or ended.stop_result == :killed(signal)
    :error(_) => ended.status is :not_runnable | :failed(_)
    :unknown => ended.status is not :exited(_) | :killed(_) | :not_runnable | :failed(_)
      and ended.stop_result is not some(:exited(_) | :killed(_))
  }

  match ended.status {
    :exited(code) => :code(code)
    :killed(signal) => :signal(signal)
    :not_runnable => :error("/bin/sh isn't a program")
    :failed(error) => :error("{error}")
    :canceled | :timed_out | :needs_terminal | :too_large => match ended.stop_result {
      some(:exited(code)) => :code(code)
      some(:killed(signal)) => :signal(signal)
      some(:gone | :timed_out) | none => :unknown
    }
  }
}

// The runner's standard error, in a form that can be written without blocking. It's here because no
// other module may use `Exec`.
pub fn error_stream() -> net.ConnId? {
  :ok(stream) = Exec.standard_stream(:error) else return none
  stream
}
