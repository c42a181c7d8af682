// What an operator can ask of the chart task, and the tasks that ask on the operator's behalf.
import io
import sockets
import tasks
import unix { SignalKind }
import server/mailbox
import ./screen

pub type Request = status | pause | resume | abort | help

// The chart task prints the answers itself, so that they're in order with its other lines.
pub shared port Requests = mailbox.Mailbox<Request, ()>

table request_for(signal: SignalKind) -> Request? {
  :int or :term or :hup or :quit => :abort
  // Ctrl-Z would suspend the runner but not its commands, and their timeouts would go unnoticed.
  :tstp or :usr1                 => :pause
  :usr2                          => :resume
  else                           => none
}

pub const signals: List<SignalKind> =
  SignalKind.all.filter(signal => request_for(signal) is not none)

// Passes on what the operator types and signals, and asks for the status every `watch`. It runs
// until it's canceled.
pub fn relay(received: sockets.SignalQueue, watch: Duration?) {
  _ = tasks.all(
    relay_typing,
    () => while received.next() is some(signal) {
      ask(request_for(signal) else panic("only these signals are caught"))
    },
    () => if watch is some(interval) {
      while tasks.sleep(interval) is :woke { ask(:status) }
    },
  )
}

// The end of the input isn't a request, so that a run can be left unattended.
fn relay_typing() {
  // A background job that reads its terminal is suspended, and then nothing would time out.
  while Terminal.is_terminal(:input) and is_in_background() {
    if tasks.sleep(500ms) is not :woke { return }
  }

  io.each_stdin_line(line => {
    word = line.trim().utf8_lossy()
    ask(if word.is_empty() { :status } else { Request.from_name(word) else :help })

    // Endless input, as from `yes`, mustn't keep the chart task from its timeouts.
    if tasks.sleep(50ms) is not :woke { fail NoAnswer {} }
  }) catch e {
    if not tasks.is_canceled() { screen.print("typed requests can't be read: {e}") }
  }
}

// Whether the terminal belongs to another process group. Only Linux says.
fn is_in_background() -> Bool {
  stat = io.read_text("/proc/self/stat") catch _ { return false }
  (_, some(fields)) = stat.cut_last(')') else return false
  [_, _, group, _, _, foreground_group, ..] = fields.words().list() else return false
  foreground_group != group and foreground_group != "-1"
}

fn ask(request: Request) {
  // A call only fails once the run is over.
  mailbox.call(Requests, request) catch _ {}
}
