// The command line of stepchart.
import cli
import exec
import io
import sockets
import system
import tasks
import ./chart { Chart }
import ./commands
import ./engine { Run }
import ./events { Continued, Event, Instant }
import ./job_control
import ./journal
import ./logs
import ./outline { Mistake }
import ./parser
import ./refusal { Refusal }
import ./replay
import ./report
import ./requests { Requests }
import ./runner
import ./screen { Screen, Warnings }

// Every command is started by the loop whose claims are in src/runner.stet.
claim never uses exec.start except [commands.Commands.launch]
claim never uses commands.Commands.launch except [runner.Runner.follow_chart]
claim never uses exec.start_detached except [logs.Logs.open]
claim never uses exec.replace except [job_control.refuse_to_be_suspended]

// Nothing is launched by a runner that hasn't locked its folder.
claim before commands.Commands.launch(_, _) { io.lock(shared: false) returned _ }

// A write that blocks would hold up every timeout, so there's none while a run is under way.
claim never uses Log except [
  cli.report,
  complain,
  journal.Journal.create,
  journal.Journal.finish,
  journal.Trace.open,
  journal.peek,
  screen.print_late_warnings,
]

claim never uses Stdout except [cli.read, cli.report, io.write_stdout]

// Runs the commands of a sequential step chart.
data Options { command: Subcommand }

type Subcommand =
  | run(chart: cli.File, RunOptions)  // run a chart
  | continue(chart: cli.File, ContinueOptions)  // take up a run from where it stopped
  | check(chart: cli.File)  // look for mistakes in a chart, and run nothing
  | replay(trace: cli.File)  // print what happened in a run, and check it against its chart

data RunOptions {
  out: cli.File,      // where to put the trace, and the output of each command
  grace: Grace = 5s,  // how long a command gets between SIGTERM and SIGKILL
  watch: Interval?,   // print the active steps this often
}

data ContinueOptions {
  run: RunOptions,
  done: List<Text>,  // a step that a token stands at, and that you've done by hand
  redo: List<Text>,  // a step that has started or been marked done, to move its token back to
  force: Bool,       // go on though the failure step has started, or a step may still be running
  plan: Bool,        // only print where the run would go on
}

type Interval = Duration where it > 0s, "has to be above zero"
type Grace = Duration where it >= 0s, "can't be negative"

Options is cli.Cli { command as "COMMAND" }

RunOptions is cli.Cli {
  out as "--out FOLDER"
  grace as "--grace TIME"
  watch as "--watch TIME"
}

ContinueOptions is cli.Cli { done as "--done STEP", redo as "--redo STEP" }

const exit_failed: u8 = 1
const exit_refused: u8 = 2
const exit_aborted: u8 = 3
const exit_trace_not_saved: u8 = 4

fn refusal_for(file: Str, mistake: Mistake) -> Refusal {
  Refusal { message: "{file}:{mistake.line}: {mistake.message}" }
}

fn parse_chart(file: cli.File, text: Str) -> Chart {
  parser.parse(text) catch mistake { fail refusal_for(file.text(), mistake) }
}

fn run_chart(file: cli.File, options: RunOptions) -> u8 {
  job_control.refuse_to_be_suspended()
  text = io.read_text(file.path())
  header = journal.Header { chart_file: file.text(), chart: text, rules: events.latest_rules }
  operate(:fresh(parse_chart(file, text), header), options)
}

fn continue_run(file: cli.File, options: ContinueOptions) -> u8 {
  job_control.refuse_to_be_suspended()
  found = journal.Trace.open(options.run.out.path())
  Continuation { run, opening, at, .. } = prepare_continuation(found.recorded, file, options)
  operate(:continued(run, found, opening, at), options.run)
}

fn print_plan(file: cli.File, options: ContinueOptions) -> u8 {
  claim never uses programs
  claim never uses files except [files.read, io.lock]

  planned = prepare_continuation(journal.peek(options.run.out.path()), file, options)
  io.write_stdout(report.plan(planned.run, planned.chart))
  if planned.need_for_force is some(message) { complain(0, message) } else { 0 }
}

// A run that's ready to go on. Nothing of it has been written or launched.
data Continuation {
  run: Run,
  chart: Text,
  opening: List<Event>,  // The trace gets these first.
  at: Instant,
  need_for_force: Text?,
}

// Fails if the recorded run can't be continued with this chart and these options.
fn prepare_continuation(recorded: [u8], file: cli.File, options: ContinueOptions) -> Continuation {
  var past = replay.read(recorded, (_, _) => {}) catch mistake {
    fail refusal_for(journal.file_in(options.run.out.path()).display(), mistake)
  }

  at = Instant { time: Clock.now(), elapsed: past.elapsed }
  var opening = past.lose_jobs(at)
  need_for_force = past.need_for_force()

  chart = io.read_text(file.path())
  asked = Continued {
    chart_file: file.text(),
    chart,
    is_chart_changed: chart != past.chart,
    rules: events.latest_rules,
    done: options.done,
    redo: options.redo,
    force: options.force or options.plan,
    grace: options.run.grace,
    watch: options.run.watch,
  }

  past.take_up(asked, at) catch Mistake(mistake) { fail refusal_for(file.text(), mistake) }
  opening.push(:continued(asked))
  Continuation { run: take past.run, chart, opening, at, need_for_force }
}

// Runs the chart under the operator's control, and returns the exit code.
fn operate(take beginning: runner.Beginning, options: RunOptions) -> u8 {
  folder = options.out.path()
  var unused: runner.Beginning? = beginning  // A closure can only take what's in an optional.
  summary = with Screen = screen.new(), Warnings = screen.new(), Requests = requests.new() {
    screen.during(
      commands.error_stream(),
      () => sockets.receive_signals(
        requests.signals,
        signals => tasks.cancel_when(
          () => runner.run(unused.take() else panic("this is called once"), runner.Options {
            folder,
            grace: options.grace,
          }),
          () => requests.relay(signals, options.watch),
        ),
      ),
    )
  }

  if not summary.is_trace_saved { return exit_trace_not_saved }

  match summary.verdict {
    :completed => 0
    :failed => exit_failed
    :aborted => exit_aborted
  }
}

fn replay_trace(file: cli.File) -> u8 {
  recorded = io.read(file.path())
  var timeline = "", problem: Text? = none
  replay.replay(recorded, edit timeline) catch e { problem = "{file}:{e.line}: {e.message}" }
  io.write_stdout(timeline)
  if problem is some(message) { complain(exit_failed, message) } else { 0 }
}

fn perform(command: Subcommand) -> u8 {
  match command {
    :run(file, options) => run_chart(file, options)
    :continue(file, options) if options.plan => print_plan(file, options)
    :continue(file, options) => continue_run(file, options)
    :replay(file) => replay_trace(file)
    :check(file) => {
      _ = parse_chart(file, io.read_text(file.path()))
      0
    }
  }
}

fn complain(exit_code: u8, message: Str) -> u8 {
  io.report(exit_code, "stepchart: {system.unquoted_line(message)}")
}

pub fn main() -> u8 {
  options = cli.read<Options>("stepchart") catch e { return cli.report(e) }
  perform(options.command) catch e {
    match e {
      Refusal(refused) => complain(exit_refused, refused.message)
      io.Error(error) => complain(exit_refused, error.unquoted())
    }
  }
}
