// Prints from a task of its own, so that a reader who stalls or leaves can't hold up a timeout.
import io
import queue
import system
import tasks

pub shared port Screen = queue.Queue<Text> { handle }

fn lines(take request: queue.Request<Text>) -> queue.Response<Text> { Screen.handle(request) }

pub fn new() -> queue.Queue<Text> { queue.Queue<Text>.new(system.no_limit) }

// Never waits.
pub fn print(take line: Text) { _ = queue.try_put(lines, line) }

// Prints what `work` passes to `print`, and returns once all of that has been written.
pub fn during<R, E>(work: fn() -> R fails E) -> R fails E {
  (outcome, _) = tasks.all(() => {
    outcome = work()
    queue.close(lines)
    outcome
  }, write_lines)

  outcome
}

fn write_lines() {
  while queue.pop(lines) is :ok(line) {
    io.write_stdout("{line}\n") catch e {
      Log.line("stepchart: nothing more will be printed: {e}")
      queue.close(lines)
      return
    }
  }
}
