// The chart task. It owns the tokens and the processes, tells the engine what happens, and does
// what the engine says.
import tasks
import ./chart { Chart }
import ./commands { Commands }
import ./engine { Run }
import ./events { Event, Instant, Verdict }
import ./report
import ./screen

pub data Options { folder: Path, grace: Duration }

type Runner { run: Run, commands: Commands, began: MonotonicTime }

// Runs the chart to its end.
pub fn run(take chart: Chart, options: Options) -> Verdict {
  var runner = Runner {
    run: Run.new(chart),
    commands: Commands.new(options.folder, options.grace),
    began: Clock.monotonic(),
  }

  loop {
    now = runner.now()
    event = runner.run.next(now) else {
      runner.listen(runner.run.wake_time().map(time => time - now.elapsed) else forever)
      continue
    }

    runner.record(event, now)
    match event {
      :started(activation) => {
        runner.commands.launch(activation)

        // A launch takes a while, and what has happened meanwhile may rule out the next one.
        runner.listen(0s)
      }
      :stopping(activation) => runner.commands.stop(activation)
      :finished(finished) => return finished.verdict
      :timed_out(_) | :ended(_) => {}
    }
  }
}

fn Runner.now(self) -> Instant {
  Instant { time: Clock.now(), elapsed: Clock.monotonic() - @began }
}

// Waits up to `limit` for something to happen, and passes it on to the engine.
fn Runner.listen(edit self, limit: Duration) {
  _ = tasks.race(() => @commands.wait(), () => tasks.sleep(limit))

  now = @now()
  while @commands.next_end() is some((lane, exit)) { @record(@run.end_job(lane, exit, now), now) }
}

fn Runner.record(self, event: Event, now: Instant) {
  screen.print(report.progress_line(event, now))
}
