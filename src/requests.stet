// What an operator can ask of the chart task, and the tasks that ask on the operator's behalf.
import io
import queue
import sockets
import system
import tasks
import unix { SignalKind }
import ./job_control
import ./screen

pub type Request = status | pause | resume | abort | help

// Nobody waits for an answer, since an abort would have to wait behind it. The chart task prints
// the answers itself, so that they're in order with its other lines.
pub shared port Requests = queue.Queue<Request> { handle }

fn inbox(take call: queue.Request<Request>) -> queue.Response<Request> { Requests.handle(call) }

pub fn new() -> queue.Queue<Request> { queue.Queue<Request>.new(system.no_limit) }

fn ask(request: Request) { _ = queue.try_put(inbox, request) }

// Waits until there's a request. Canceling it loses nothing.
pub fn wait() { _ = queue.wait_for_item(inbox) }

// Takes the oldest request, if there's one.
pub fn next() -> Request? {
  :ok(request) = queue.try_pop(inbox) else return none
  request
}

table request_for(signal: SignalKind) -> Request? {
  :int or :term or :hup or :quit => :abort
  // Ctrl-Z would suspend the runner but not its commands, and their timeouts would go unnoticed.
  :tstp or :usr1                 => :pause
  :usr2                          => :resume
  else                           => none
}

pub const signals: List<SignalKind> =
  SignalKind.all.filter(signal => request_for(signal) is not none)

// Passes on what the operator types and signals, and asks for the status every `watch`. It runs
// until it's canceled.
pub fn relay(received: sockets.SignalQueue, watch: Duration?) {
  _ = tasks.all(
    relay_typing,
    () => relay_signals(received),
    () => if watch is some(interval) {
      while tasks.sleep(interval) is :woke { ask(:status) }
    },
  )
}

// Signals that are pending together arrive by their numbers, and not in the order that they were
// sent in. Any of them may have been the last, so a resume mustn't undo the others.
fn relay_signals(received: sockets.SignalQueue) {
  while received.next() is some(first) {
    var burst: List<SignalKind> = [first]
    while received.next(wait: 0s) is some(signal) { burst.push(signal) }

    asked = burst.map(signal => request_for(signal) else panic("only these signals are caught"))
    for request in asked.sorted_by(request => request is not :resume) { ask(request) }
  }
}

// This is more than a key repeats. Endless input, as from `yes`, mustn't keep the chart task from
// its timeouts.
const max_lines_per_second = 100

// The end of the input isn't a request, so that a run can be left unattended.
fn relay_typing() {
  is_terminal = Terminal.is_terminal(:input)
  loop {
    // In the background, what's typed is for the shell, and a read fails.
    if not (is_terminal and job_control.is_in_background()) {
      {
        return read_requests()
      } catch e {
        if tasks.is_canceled() { return }
        if not is_terminal { return screen.print("typed requests can't be read: {e}") }
      }
    }

    if tasks.sleep(100ms) is not :woke { return }
  }
}

fn read_requests() {
  var line_count = 0, counted_since = Clock.monotonic()
  io.each_stdin_line(line => {
    word = line.trim().utf8_lossy()
    ask(if word.is_empty() { :status } else { Request.from_name(word) else :help })

    line_count += 1
    if line_count == max_lines_per_second {
      if tasks.sleep(counted_since + 1s - Clock.monotonic()) is not :woke { fail NoAnswer {} }

      line_count = 0
      counted_since = Clock.monotonic()
    }
  })
}
