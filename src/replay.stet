// Runs a trace's chart again, with the recorded exits and requests in place of real ones, and
// checks that each of the engine's moves is the one that was recorded.
import json
import ./engine { Run }
import ./events { Event, Instant }
import ./journal { Entry, Header }
import ./outline { Mistake }
import ./parser
import ./report

// Adds a line to `timeline` for each event. Fails at the first line that doesn't replay, or at the
// end if the run isn't over.
pub fn replay(recorded: [u8], edit timeline: Text) {
  // A last line with no line break was torn by a crash.
  lines = recorded.split('\n').list()
  [first, ..] = lines[..lines.size - 1] else fail Mistake { line: 1, message: "this isn't a trace" }
  header = json.decode<Header>(first) catch e { fail unreadable(1, e) }
  var run = Run.new(parser.parse(header.chart) catch e {
    fail Mistake { line: 1, message: "the chart has a mistake on its line {e.line}: {e.message}" }
  })

  var previous: Entry? = none
  for index in 1..lines.size - 1 {
    entry = json.decode<Entry>(lines[index]) catch e { fail unreadable(index + 1, e) }
    event = entry.event.value
    if skips_a_move(edit run, previous, event) or repeat(edit run, event, entry.at.value) != event {
      message = "this doesn't follow from the chart and the lines above"
      fail Mistake { line: index + 1, message }
    }

    timeline.add("{report.timeline_line(event, entry.at.value)}\n")
    previous = entry
  }

  if run.phase is not :over {
    names = run.jobs.values().map(job => job.activation.name).sorted()
    detail = if names.is_empty() { "" } else { ", with no outcome for {names.join(", ")}" }
    fail Mistake { line: lines.size, message: "the trace stops before the run's end{detail}" }
  }

  if not lines[lines.size - 1].is_empty() {
    fail Mistake { line: lines.size, message: "there's more after the run's end" }
  }
}

fn unreadable(line: Int, error: json.Error) -> Mistake {
  Mistake { line, message: "this isn't a line of a trace: {error}" }
}

fn is_input(event: Event) -> Bool { event is :ended(_) | :paused | :resumed | :aborted }

// The runner only listens for inputs after a launch, or when the engine has no move to make.
fn skips_a_move(edit run: Run, previous: Entry?, event: Event) -> Bool {
  last = previous else return false
  was_moving = not is_input(last.event.value) and last.event.value is not :started(_)
  was_moving and is_input(event) and run.next(last.at.value) is not none
}

// Returns what the engine does in the place of a recorded event.
fn repeat(edit run: Run, event: Event, at: Instant) -> Event? {
  if run.phase is :over { return none }

  match event {
    :ended(ended) => {
      lane = ended.activation.lane
      if run.jobs.has(lane) { run.end_job(lane, ended.exit, at) } else { none }
    }
    :paused => run.pause()
    :resumed => run.resume(at)
    :aborted => run.abort()
    else => run.next(at)
  }
}
