// Replays traces that have been tampered with.
import json
import /src/engine { Run }
import /src/events { Continued, Event, Instant, latest_rules }
import /src/journal { Header }
import /src/parser
import /src/replay
import ./instants { at }

fn problem_in(lines: [Text]) -> Text {
  var timeline = ""
  replay.replay(lines.join(""), edit timeline) catch e { return "{e.line}: {e.message}" }
  "none"
}

// Plays the runner's part by hand, and keeps the lines of the trace.
type Recorder { run: Run, lines: List<Text> }

fn Recorder.new(chart: Str) -> Recorder {
  header = Header { chart_file: "chart", chart, rules: latest_rules }
  Recorder { run: Run.new(parser.parse(chart)), lines: ["{json.encode(header)}\n"] }
}

fn Recorder.make_moves(edit self, now: Instant) {
  while @run.next(now) is some(event) { @lines.push(journal.entry_line(event, now, @lines.size)) }
}

fn Recorder.end(edit self, lane: Size, now: Instant) {
  @lines.push(journal.entry_line(@run.end_job(lane, :code(0), now), now, @lines.size))
}

const two_branches = "parallel\n branch\n  step a\n   run x\n branch\n  step b\n   run x"

test "two ends can't be swapped" {
  var recorder = Recorder(two_branches)
  recorder.make_moves(at(0s))
  _ = recorder.run.abort()
  recorder.lines.push(journal.entry_line(:aborted, at(1s), 4))
  recorder.make_moves(at(1s))
  recorder.end(1, at(2s))
  recorder.end(2, at(each(2s, 3s)))
  recorder.make_moves(at(3s))
  expect problem_in(recorder.lines) == "none"

  recorder.lines.swap(7, 8)
  expect problem_in(recorder.lines) == "8: a line is missing, repeated or out of order here"
}

test "a move can't be removed from just before a timeout" {
  var recorder = Recorder("step a\n run x\n allow 1\nwait until a failed\n timeout 5s")
  recorder.make_moves(at(0s))
  recorder.end(0, at(1s))
  recorder.make_moves(at(1s))
  recorder.make_moves(at(6s))
  expect problem_in(recorder.lines) == "none"

  expect recorder.lines.remove(3).contains(`"event":"waiting"`)
  expect problem_in(recorder.lines) == "4: a line is missing, repeated or out of order here"
}

test "the date may be set back in a run, but the elapsed time can't be" {
  (end, problem) = each(
    (Instant { time: Moment.epoch(), elapsed: 3s }, "none"),
    (at(1s), "3: the elapsed time runs backward here"),
  )
  var recorder = Recorder("step a\n run x")
  recorder.make_moves(at(2s))
  recorder.end(0, end)
  recorder.make_moves(at(3s))
  expect problem_in(recorder.lines) == problem
}

test "a move that one end allows can't be put off until after a later end" {
  (end, problem) =
    each((1s, "none"), (2s, "6: this doesn't follow from the chart and the lines above"))
  var recorder = Recorder(two_branches)
  recorder.make_moves(at(0s))
  recorder.end(1, at(1s))
  recorder.end(2, at(end))
  recorder.make_moves(at(2s))
  expect problem_in(recorder.lines) == problem
}

test "an end may come between two moves only if a timeout is due" {
  (end, problem) =
    each((5s, "none"), (4s, "6: this doesn't follow from the chart and the lines above"))
  var recorder = Recorder("{two_branches}\n   timeout 5s")
  recorder.make_moves(at(0s))
  recorder.end(1, at(1s))
  recorder.end(2, at(end))
  recorder.make_moves(at(end))
  expect problem_in(recorder.lines) == problem
}

// A real run's trace, from a build that didn't number the events.
const unnumbered: [u8] = embed "traces/unnumbered.jsonl"

test "a trace from an earlier build still replays" {
  var timeline = ""
  replay.replay(unnumbered, edit timeline)
  expect timeline.lines().size == 13 and timeline.ends_with("run failed: c timed out\n")
}

// Real runs' traces, from a build that followed the first rules.
const killed_condition: [u8] = embed "traces/killed-condition.jsonl"
const answer_across_pause: [u8] = embed "traces/answer-across-pause.jsonl"

test "a trace is judged by the rules that its run followed" {
  (recorded, line) = each((killed_condition, 3), (answer_across_pause, 6))
  text = recorded.utf8_lossy()
  expect problem_in([text]) == "none"
  expect problem_in([text.replace(`{"chart_file"`, `{"rules":"second","chart_file"`)])
    == "{line}: this doesn't follow from the chart and the lines above"
}

const killed_across_pause: [u8] = embed "traces/killed-across-pause.jsonl"

test "in the first rules, a condition that was killed after a pause is still false" {
  var timeline = ""
  replay.replay(killed_across_pause, edit timeline)
  expect timeline.lines() == [
    "2027-01-07T12:00:00.000Z     0.0s  hot started",
    "2027-01-07T12:00:01.000Z     1.0s  paused, so nothing new starts until you resume",
    "2027-01-07T12:00:02.000Z     2.0s  resumed",
    "2027-01-07T12:00:03.000Z     3.0s  hot is false",
    "2027-01-07T12:00:03.000Z     3.0s  took the branch at line 5",
    "2027-01-07T12:00:03.000Z     3.0s  heat started",
    "2027-01-07T12:00:04.000Z     4.0s  heat succeeded",
    "2027-01-07T12:00:04.000Z     4.0s  run completed",
  ]
}

// A trace of the second rules, whose condition exits with 2.
const broken_condition: [u8] = embed "traces/broken-condition.jsonl"

test "a condition that broke is still false in an earlier trace, and not in a new one" {
  var timeline = ""
  replay.replay(broken_condition, edit timeline)
  expect timeline.lines() == [
    "2027-01-07T12:00:00.000Z     0.0s  hot started",
    "2027-01-07T12:00:00.200Z     0.2s  hot is false",
    "2027-01-07T12:00:00.200Z     0.2s  took the branch at line 5",
    "2027-01-07T12:00:00.200Z     0.2s  heat started",
    "2027-01-07T12:00:00.500Z     0.5s  heat succeeded",
    "2027-01-07T12:00:00.500Z     0.5s  run completed",
  ]

  text = broken_condition.utf8_lossy()
  expect problem_in([text.replace(`,"rules":"second"`, "")]) == "none"
  expect problem_in([text.replace(`"second"`, `"third"`)])
    == "3: this doesn't follow from the chart and the lines above"
}

fn Recorder.add(edit self, event: Event, now: Instant) {
  @lines.push(journal.entry_line(event, now, @lines.size))
}

// Records a continuation, whether or not it's allowed.
fn Recorder.go_on(edit self, chart: Str, is_chart_changed: Bool, force: Bool, now: Instant) {
  @run = @run.continued(parser.parse(chart), latest_rules, now)
  continued = Continued {
    chart_file: "new",
    chart,
    is_chart_changed,
    rules: latest_rules,
    done: [],
    redo: [],
    force,
    grace: 5s,
    watch: none,
  }

  @add(:continued(continued), now)
}

// The runner is killed once a has ended, and b is then found lost.
fn killed_run() -> Recorder {
  var recorder = Recorder(two_branches)
  recorder.make_moves(at(0s))
  recorder.end(1, at(1s))
  recorder.add(recorder.run.lose_job(2, at(1s)), at(1s))
  recorder
}

fn continued_run(chart: Str, is_chart_changed: Bool, force: Bool) -> List<Text> {
  var recorder = killed_run()
  recorder.go_on(chart, is_chart_changed, force, at(1s))
  recorder.make_moves(at(1s))
  recorder.end(2, at(2s))
  recorder.make_moves(at(2s))
  recorder.lines
}

const unexplained = "this doesn't follow from the chart and the lines above"

test "a replay shows a continuation, and goes on with its chart" {
  var timeline = ""
  lines = continued_run("# Mended\n{two_branches}", is_chart_changed: true, force: true)
  replay.replay(lines.join(""), edit timeline)
  expect timeline.lines()[4..].map(line => line[25..]) == [
    "    1.0s  b lost (its runner recorded no outcome)",
    "    1.0s  run continued with a changed chart (new), by force",
    "    1.0s  branch at line 3 is done",
    "    1.0s  b started",
    "    2.0s  b succeeded",
    "    2.0s  branch at line 6 is done",
    "    2.0s  split at line 2 converged",
    "    2.0s  run completed",
  ]
}

test "a continuation only replays if it was allowed, and says truly whether the chart changed" {
  expect problem_in(continued_run(two_branches, is_chart_changed: false, force: true)) == "none"

  (chart, is_chart_changed, force) = each(
    (copy two_branches, false, false),
    (copy two_branches, true, true),
    (two_branches.replace("run x", "run y"), false, true),
    (two_branches.replace("step a", "step c"), true, true),
  )
  expect problem_in(continued_run(chart, is_chart_changed, force)) == "7: {unexplained}"
}

test "a continuation can't leave a command without an outcome, or follow a completed run" {
  lines = continued_run(two_branches, is_chart_changed: false, force: true)
  continued = json.decode<journal.Entry>(lines[6]).event.value
  expect problem_in(lines[..5] + [journal.entry_line(continued, at(2s), 5)]) == "6: {unexplained}"
  expect problem_in(lines + [journal.entry_line(continued, at(2s), 13)]) == "14: {unexplained}"
}

test "only a continuation comes after a lost command" {
  var recorder = killed_run()
  expect problem_in(recorder.lines) == "7: the trace stops before the run's end"
  recorder.make_moves(at(1s))
  expect problem_in(recorder.lines) == "7: {unexplained}"
}

test "a request may come before a continuation's first move" {
  var recorder = killed_run()
  recorder.go_on(two_branches, is_chart_changed: false, force: true, at(1s))
  recorder.add(recorder.run.abort() else panic("it's running"), at(2s))
  recorder.make_moves(at(2s))
  expect problem_in(recorder.lines) == "none"
}
