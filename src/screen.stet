// Prints from tasks of its own, so that a reader who stalls or leaves can't hold up a timeout.
import io
import net
import queue
import system
import tasks

pub shared port Screen = queue.Queue<Text> { handle }
pub shared port Warnings = queue.Queue<Text> { handle }

fn lines(take request: queue.Request<Text>) -> queue.Response<Text> { Screen.handle(request) }

fn warnings(take request: queue.Request<Text>) -> queue.Response<Text> { Warnings.handle(request) }

pub fn new() -> queue.Queue<Text> { queue.Queue<Text>.new(system.no_limit) }

// These two never wait.
pub fn print(take line: Text) { _ = queue.try_put(lines, line) }

pub fn warn(message: Str) { _ = queue.try_put(warnings, "stepchart: {message}") }

// Prints what `work` passes to `print` and `warn`, and returns once all of that has been written.
// Warnings go to `errors`. If there's no such stream, they wait until the work is over.
pub fn during<R, E>(errors: net.ConnId?, work: fn() -> R fails E) -> R fails E {
  (outcome, _) = tasks.all(
    () => {
      outcome = printing_lines(work)
      queue.close(warnings)
      outcome
    },
    () => if errors is some(stream) { write_warnings(stream) },
  )

  print_late_warnings()
  outcome
}

// This may warn until its last line has been written.
fn printing_lines<R, E>(work: fn() -> R fails E) -> R fails E {
  (outcome, _) = tasks.all(() => {
    outcome = work()
    queue.close(lines)
    outcome
  }, write_lines)

  outcome
}

fn write_lines() {
  while queue.pop(lines) is :ok(line) {
    io.write_stdout("{line}\n") catch e {
      warn("nothing more will be printed: {e}")
      queue.close(lines)
      return
    }
  }
}

// If a warning can't be written, there's nowhere left to say so.
fn write_warnings(stream: net.ConnId) {
  while queue.pop(warnings) is :ok(line) { _ = Net.write(stream, "{line}\n") }
}

// This blocks while nobody is reading.
pub fn print_late_warnings() {
  for line in queue.drain(warnings) { io.print_error(line) }
}
