// Runs a trace's chart again, with the recorded exits and requests in place of real ones, and
// checks that each of the engine's moves is the one that was recorded.
import json
import ./engine { Run }
import ./events { Continued, Event, Instant }
import ./history { History }
import ./journal { Entry, Header }
import ./outline { Mistake }
import ./parser
import ./report

// Adds a line to `timeline` for each event. Fails at the first line that doesn't replay, or at the
// end if the run isn't over.
pub fn replay(recorded: [u8], edit timeline: Text) {
  past = read(recorded, (event, at) => timeline.add("{report.timeline_line(event, at)}\n"))
  next_line = past.event_count + 2
  if past.run.phase is not :over {
    names = past.run.jobs.values().map(job => job.activation.name).sorted()
    detail = if names.is_empty() { "" } else { ", with no outcome for {names.join(", ")}" }
    fail Mistake { line: next_line, message: "the trace stops before the run's end{detail}" }
  }

  if journal.whole_lines(recorded).size < recorded.size {
    fail Mistake { line: next_line, message: "there's more after the run's end" }
  }
}

// Replays a trace as far as it goes, and shows each event. Fails at the first line that doesn't
// replay.
pub fn read(recorded: [u8], show: fn(Event, Instant)) -> History {
  lines = journal.whole_lines(recorded).split('\n').list()
  [first, ..] = lines[..lines.size - 1] else fail Mistake { line: 1, message: "this isn't a trace" }
  header = json.decode<Header>(first) catch e { fail unreadable(1, e) }
  chart = parser.parse(header.chart) catch e {
    fail Mistake { line: 1, message: "the chart has a mistake on its line {e.line}: {e.message}" }
  }

  var past = History(Run.new(chart, header.rules), header.chart)
  var previous: Entry? = none
  for index in 1..lines.size - 1 {
    entry = json.decode<Entry>(lines[index]) catch e { fail unreadable(index + 1, e) }

    // The chart alone can't show that a move is missing from just before a timeout, since a runner
    // that stalled would have skipped it too.
    if entry.sequence is some(sequence) and sequence != index {
      fail Mistake { line: index + 1, message: "a line is missing, repeated or out of order here" }
    }

    // The date may be set back, but the elapsed time can't be.
    if entry.at.value.elapsed < past.elapsed {
      fail Mistake { line: index + 1, message: "the elapsed time runs backward here" }
    }

    (event, at) = (entry.event.value, entry.at.value)
    if not may_follow(edit past.run, previous, entry) or repeat(edit past, event, at) != event {
      message = "this doesn't follow from the chart and the lines above"
      fail Mistake { line: index + 1, message }
    }

    past.note(event, at)
    show(event, at)
    previous = entry
  }

  past
}

fn unreadable(line: Int, error: json.Error) -> Mistake {
  Mistake { line, message: "this isn't a line of a trace: {error}" }
}

fn is_input(event: Event) -> Bool { event is :ended(_) | :paused | :resumed | :aborted }

fn is_loss(event: Event) -> Bool { event is :ended(ended) and ended.outcome is :lost }

fn may_follow(edit run: Run, previous: Entry?, entry: Entry) -> Bool {
  last = previous else return true

  // A runner may be killed at any point, and only a continuation finds its commands lost.
  if is_loss(entry.event.value) or entry.event.value is :continued(_) { return true }

  not is_loss(last.event.value) and not skips_a_move(edit run, last, entry)
}

// The runner only listens for inputs as it begins, after a launch, before a timeout, or when the
// engine has no move to make. All that it hears in one turn has the same time.
fn skips_a_move(edit run: Run, last: Entry, entry: Entry) -> Bool {
  could_hear = last.event.value is :started(_) | :continued(_)
    or (is_input(last.event.value) and last.at == entry.at)
  is_input(entry.event.value)
    and not could_hear
    and not run.timeouts().any(time => time <= entry.at.value.elapsed)
    and run.next(last.at.value) is not none
}

// Returns what the engine does in the place of a recorded event.
fn repeat(edit past: History, event: Event, at: Instant) -> Event? {
  if event is :continued(continued) {
    is_chart_changed = continued.chart != past.chart
    past.take_up(continued, at) catch _ { return none }
    return :continued(Continued { ..continued, is_chart_changed })
  }

  edit run = past.run
  if run.phase is :over { return none }

  match event {
    :ended(ended) => {
      lane = ended.activation.lane
      if not run.jobs.has(lane) { return none }

      if is_loss(event) { run.lose_job(lane, at) } else { run.end_job(lane, ended.exit, at) }
    }
    :paused => run.pause()
    :resumed => run.resume(at)
    :aborted => run.abort()
    else => run.next(at)
  }
}
