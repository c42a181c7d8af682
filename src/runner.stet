// The chart task. It owns the tokens and the processes, tells the engine what happens, and does
// what the engine says.
import tasks
import ./chart { Chart }
import ./commands { Commands }
import ./engine { Run }
import ./events { Event, Instant, Verdict }
import ./journal { Journal }
import ./report
import ./requests { Request }
import ./screen

pub data Options { folder: Path, grace: Duration }

pub type Beginning =
  | fresh(Chart, journal.Header)
  | continued(Run, journal.Trace, events: List<Event>, at: Instant)

type Runner {
  run: Run,
  commands: Commands,
  journal: Journal,
  began: MonotonicTime,
  elapsed_before: Duration,    // Under earlier runners.
  heard_until: Duration = 0s,  // The engine has been told of every command that had ended by then.
}

pub data Summary { verdict: Verdict, is_trace_saved: Bool }

// Runs the chart to its end, and answers requests meanwhile. It only fails before anything has
// been launched.
pub fn run(take beginning: Beginning, options: Options) -> Summary {
  // The trace is saved after its last event.
  claim after Journal.add returned _ { Journal.finish called }

  var runner = Runner.new(beginning, options)
  verdict =
    tasks.cancel_when(() => runner.follow_chart(), () => journal.keep_synced(options.folder))
  Summary { verdict, is_trace_saved: runner.journal.finish() }
}

fn Runner.new(take beginning: Beginning, options: Options) -> Runner {
  (run, opened, elapsed_before) = match take beginning {
    :fresh(chart, header) =>
      (Run.new(chart, header.rules), Journal.create(options.folder, header), 0s)
    :continued(run, trace, events, at) => {
      reopened = Journal.reopen(trace, events, at)
      for event in events { show(event, at) }

      (run, reopened, at.elapsed)
    }
  }

  Runner {
    run,
    commands: Commands.new(options.folder, options.grace),
    journal: opened,
    began: Clock.monotonic(),
    elapsed_before,
  }
}

fn Runner.follow_chart(edit self) -> Verdict {
  // Only what the engine has just asked for is launched, and it's added to the trace first.
  claim before Commands.launch(_, activation) {
    last Run.next returned some(:started(asked))
      and asked == activation
      and Journal.add(event: :started(activation)) called
  }

  // The trace is flushed before a launch, so that a kill can't hide one.
  claim before Commands.launch(_, _) {
    after Journal.add returned _ { Journal.flush called }
  }

  // After each launch, the runner looks for exits and requests before it asks for another move.
  claim before Run.next(_, _) {
    after Commands.launch returned _ {
      Commands.wait called and Commands.gather_ends called and requests.next called
    }
  }

  // It makes no move until it has taken every request that's waiting.
  claim before Run.next(_, _) { last requests.next returned none }

  // Only the operator ends a pause.
  claim never uses Run.resume except [Runner.answer]

  // Each command that the engine asks for is launched, or stopped, and each move is in the trace.
  claim after Run.next returned some(:started(activation)) { Commands.launch(_, activation) called }
  claim after Run.next returned some(:stopping(activation)) { Commands.stop(_, activation) called }
  claim after Run.next returned some(event) { Journal.add(_, event) called }

  // Those that are being stopped get their SIGTERM as soon as the engine rests.
  claim after Run.next returned none { Commands.terminate_suspended called }

  // If it doesn't rest, they get it before the runner next looks for exits.
  claim before Commands.wait(_) {
    after Commands.stop returned _ { Commands.terminate_suspended called }
  }

  // Each end that's seen goes to the engine, and the outcome that it gives goes in the trace.
  claim is_every_end_traced()

  // The engine is told of no other end, and the run goes on until it says that it has finished.
  claim before Run.end_job(_, lane, exit, _) { last Commands.next_end returned some((lane, exit)) }
  claim last Run.next returned some(:finished(finished)) and finished.verdict == result

  @listen(0s)  // The operator may have aborted already.
  loop {
    invariant is_every_end_traced() and last requests.next returned none

    now = @now()

    // A timeout stops commands, and any of them may have ended while the runner was held up.
    if @run.timeouts().any(time => @heard_until < time <= now.elapsed) {
      @commands.terminate_suspended()
      @listen(0s)
      continue
    }

    event = @run.next(now) else {
      @commands.terminate_suspended()
      @journal.flush()
      @listen(@run.wake_time().map(time => time - @now().elapsed) else forever)
      continue
    }

    @record(event, now)
    match event {
      :started(activation) => {
        @journal.flush()  // This comes first, so that a kill can't hide a launch.
        @commands.launch(activation)

        // Other branches may keep the engine from resting while a try is being stopped.
        @commands.terminate_suspended()

        // A launch takes a while, and what has happened meanwhile may rule out the next one.
        @listen(0s)
      }
      :stopping(activation) => @commands.stop(activation)
      :finished(finished) => return finished.verdict
      else => {}  // The rest are only recorded.
    }
  }
}

spec fn is_every_end_traced() -> Bool {
  after Commands.next_end returned some((lane, exit)) { Run.end_job(_, lane, exit) called }
    and after Run.end_job returned event { Journal.add(_, event) called }
}

spec fn is_every_request_answered() -> Bool {
  after requests.next returned some(request) { Runner.answer(_, request) called }
}

fn Runner.now(self) -> Instant {
  Instant { time: Clock.now(), elapsed: @elapsed_before + (Clock.monotonic() - @began) }
}

// Waits up to `limit` for something to happen, and passes it on to the engine.
fn Runner.listen(edit self, limit: Duration) {
  claim is_every_end_traced() and last Commands.next_end returned none
  claim is_every_request_answered() and last requests.next returned none

  _ = tasks.race(() => @commands.wait(), requests.wait, () => tasks.sleep(limit))
  @heard_until = @now().elapsed
  @commands.gather_ends()

  now = @now()
  while @commands.next_end() is some((lane, exit)) {
    invariant is_every_end_traced()

    @record(@run.end_job(lane, exit, now), now)
  }

  while requests.next() is some(request) {
    invariant is_every_request_answered()

    @answer(request, now)
  }
}

// A request that changes nothing is answered with the status.
fn Runner.answer(edit self, request: Request, now: Instant) {
  // A pause or an abort always takes hold, and only `resume` ends a pause.
  claim @run.is_paused == (request is :pause or (old @run.is_paused and request is not :resume))
  claim if request is :abort { @run.phase is :ending(:aborted) | :over }

  // Each one that changes the run is in the trace.
  claim after Run.pause returned some(event) { Journal.add(_, event) called }
  claim after Run.resume returned some(event) { Journal.add(_, event) called }
  claim after Run.abort returned some(event) { Journal.add(_, event) called }

  change = match request {
    :help => return screen.print("type status, pause, resume or abort")
    :status => none
    :pause => @run.pause()
    :resume => @run.resume(now)
    :abort => @run.abort()
  }

  if change is some(event) { @record(event, now) } else { screen.print(report.status(@run, now)) }
}

fn Runner.record(edit self, event: Event, now: Instant) {
  @journal.add(event, now)
  show(event, now)
}

fn show(event: Event, now: Instant) {
  if report.progress_line(event, now) is some(line) { screen.print(line) }
}
