// The command line of stepchart.
import cli
import exec
import io
import sockets
import system
import tasks
import ./chart { Chart }
import ./commands
import ./events
import ./journal
import ./parser
import ./refusal { Refusal }
import ./replay
import ./requests { Requests }
import ./runner
import ./screen { Screen, Warnings }

// Every command is started by the loop whose claims are in src/runner.stet.
claim never uses exec.start except [commands.Commands.launch]
claim never uses commands.Commands.launch except [runner.Runner.follow_chart]

// A write that blocks would hold up every timeout, so there's none while a run is under way.
claim never uses Log except [
  cli.report,
  complain,
  journal.Journal.create,
  journal.Journal.finish,
  screen.print_late_warnings,
]

claim never uses Stdout except [cli.read, cli.report, io.write_stdout]

// Runs the commands of a sequential step chart.
data Options { command: Subcommand }

type Subcommand =
  | run(chart: cli.File, RunOptions)  // run a chart
  | check(chart: cli.File)  // look for mistakes in a chart, and run nothing
  | replay(trace: cli.File)  // print what happened in a run, and check it against its chart

data RunOptions {
  out: cli.File,      // where to put the trace, and the output of each command
  grace: Grace = 5s,  // how long a command gets between SIGTERM and SIGKILL
  watch: Interval?,   // print the active steps this often
}

type Interval = Duration where it > 0s, "has to be above zero"
type Grace = Duration where it >= 0s, "can't be negative"

Options is cli.Cli { command as "COMMAND" }

RunOptions is cli.Cli {
  out as "--out FOLDER"
  grace as "--grace TIME"
  watch as "--watch TIME"
}

const exit_failed: u8 = 1
const exit_refused: u8 = 2
const exit_aborted: u8 = 3
const exit_trace_not_saved: u8 = 4

fn parse_chart(file: cli.File, text: Str) -> Chart {
  parser.parse(text) catch mistake {
    fail Refusal { message: "{file}:{mistake.line}: {mistake.message}" }
  }
}

fn run_chart(file: cli.File, options: RunOptions) -> u8 {
  text = io.read_text(file.path())
  parsed = parse_chart(file, text)
  folder = options.out.path()
  header = journal.Header { chart_file: file.text(), chart: text, rules: events.latest_rules }

  summary = with Screen = screen.new(), Warnings = screen.new(), Requests = requests.new() {
    screen.during(
      commands.error_stream(),
      () => sockets.receive_signals(
        requests.signals,
        signals => tasks.cancel_when(
          () => runner.run(parsed, header, runner.Options { folder, grace: options.grace }),
          () => requests.relay(signals, options.watch),
        ),
      ),
    )
  }

  if not summary.is_trace_saved { return exit_trace_not_saved }

  match summary.verdict {
    :completed => 0
    :failed => exit_failed
    :aborted => exit_aborted
  }
}

fn replay_trace(file: cli.File) -> u8 {
  recorded = io.read(file.path())
  var timeline = "", problem: Text? = none
  replay.replay(recorded, edit timeline) catch e { problem = "{file}:{e.line}: {e.message}" }
  io.write_stdout(timeline)
  if problem is some(message) { complain(exit_failed, message) } else { 0 }
}

fn perform(command: Subcommand) -> u8 {
  match command {
    :run(file, options) => run_chart(file, options)
    :replay(file) => replay_trace(file)
    :check(file) => {
      _ = parse_chart(file, io.read_text(file.path()))
      0
    }
  }
}

fn complain(exit_code: u8, message: Str) -> u8 {
  io.report(exit_code, "stepchart: {system.unquoted_line(message)}")
}

pub fn main() -> u8 {
  options = cli.read<Options>("stepchart") catch e { return cli.report(e) }
  perform(options.command) catch e {
    match e {
      Refusal(refused) => complain(exit_refused, refused.message)
      io.Error(error) => complain(exit_refused, error.unquoted())
    }
  }
}
