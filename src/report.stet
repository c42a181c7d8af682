// What the operator reads.
import printf
import time
import unicode
import ./engine { Run }
import ./events { Activation, Attempt, Continued, Ended, Event, Instant }

fn seconds(duration: Duration) -> Text { "{duration.float_seconds().to_fixed(1)}s" }

// Polling would drown out the rest, so it's only in the trace.
fn is_routine(event: Event) -> Bool {
  match event {
    :started(activation) => activation.kind is :condition
    :ended(ended) => ended.outcome is :met | :not_met
    :waiting(waiting) => waiting.round > 1
    else => false
  }
}

pub fn progress_line(event: Event, now: Instant) -> Text? {
  if is_routine(event) { return none }

  "{seconds(now.elapsed).pad_start(8)}  {describe(event)}"
}

// The line for an event of a trace, which may have come from anywhere.
pub fn timeline_line(event: Event, at: Instant) -> Text {
  description = printf.replace_control_chars(describe(event))
  "{time.format_ms(at.time)} {seconds(at.elapsed).pad_start(8)}  {description}"
}

pub fn describe(event: Event) -> Text {
  match event {
    :started(activation) => "{activation.name} started{retry_label(activation)}"
    :timed_out(activation) => "{activation.name} reached its timeout{retry_label(activation)}"
    :stopping(activation) => "{activation.name} is being stopped{retry_label(activation)}"
    :ended(ended) => "{describe_end(ended)}{retry_label(ended.activation)}"
    :split(site) => "split at line {site.line}"
    :arrived(site) => "branch at line {site.line} is done"
    :converged(site) => "split at line {site.line} converged"
    :selected(selected) => "took the branch at line {selected.branch}"
    :waiting(waiting) => "waiting at line {waiting.line}"
    :wait_timed_out(site) => "the wait at line {site.line} reached its timeout"
    :stuck => "nothing can happen any more"
    :paused => "paused, so nothing new starts until you resume"
    :resumed => "resumed"
    :aborted => "aborting"
    :finished(finished) => {
      because = if finished.reason is some(reason) { ": {reason}" } else { "" }
      "run {finished.verdict.name}{because}"
    }
    :continued(continued) => describe_continuation(continued)
  }
}

fn describe_end(ended: Ended) -> Text {
  name = ended.activation.name
  match ended.outcome {
    :succeeded => "{name} succeeded"
    :allowed => "{name} ended ({ended.exit})"
    :met => "{name} is true"
    :not_met => "{name} is false"
    :failed => "{name} failed ({ended.exit})"
    :timed_out => "{name} timed out ({ended.exit})"
    :stopped => "{name} stopped ({ended.exit})"
    :lost => "{name} lost (its runner recorded no outcome)"
  }
}

fn describe_attempt(attempt: Attempt) -> Text { "try {attempt.number} of {attempt.of}" }

fn retry_label(activation: Activation) -> Text {
  match activation.attempt {
    some(attempt) if attempt.number > 1 => " on {describe_attempt(attempt)}"
    else => ""
  }
}

fn describe_continuation(continued: Continued) -> Text {
  chart = if continued.is_chart_changed { "a changed chart" } else { "the same chart" }
  var text = "run continued with {chart} ({continued.chart_file})"
  for step in continued.done { text += ", {step} marked done" }
  for step in continued.redo { text += ", {step} to be redone" }
  if continued.force { text += ", by force" }

  text
}

// A heading, and then a row for each running command, each step that's between tries and each
// waiting token.
pub fn status(run: Run, now: Instant) -> Text {
  var rows = List<List<Text>>()
  for job in run.jobs.values().sorted_by(job => job.activation.number) {
    state = if job.is_stopping { "stopping" } else { "running" }
    rows.push(
      status_row(
        "{job.activation.kind.name} {job.activation.name}",
        "{state}{retry_label(job.activation)}",
        job.since,
        job.deadline,
        now,
      )
    )
  }

  for next in run.next_tries() {
    state = "waiting for {describe_attempt(next.attempt)}"
    rows.push(status_row("step {next.step}", state, next.since, next.due, now))
  }

  for wait in run.waits() {
    rows.push(status_row("line {wait.line}", "waiting", wait.since, wait.deadline, now))
  }

  phase = match run.phase {
    :running => "running"
    :failing => "failing, with the failure step still to run"
    :recovering => "running the failure step"
    :ending(_) | :over => "ending"
  }

  var text = "{seconds(now.elapsed).pad_start(8)}  status: {phase}"
  if run.is_paused { text += " (paused)" }
  for row in unicode.format_table(rows, [:left, :left, :right]).lines() {
    text += "\n            {row}"
  }

  text
}

fn status_row(
  what: Str,
  state: Str,
  since: Duration,
  deadline: Duration?,
  now: Instant,
) -> List<Text> {
  var row: List<Text> = [what, state, seconds(now.elapsed - since)]
  if deadline is some(end) { row.push("of {seconds(end - since)}") }

  row
}

// A line for each place where a token would go on. `chart` is the text of the run's chart.
pub fn plan(run: Run, chart: Str) -> Text {
  lines = chart.trim_prefix("\u{feff}").lines()
  run.lines_ahead().map(number => "line {number}: {lines[number - 1].trim()}\n").join("")
}
