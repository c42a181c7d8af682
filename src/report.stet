// What the operator reads.
import ./events { Event, Instant }

fn seconds(duration: Duration) -> Text { "{duration.float_seconds().to_fixed(1)}s" }

// Polling would drown out the rest, so it's only in the trace.
fn is_routine(event: Event) -> Bool {
  match event {
    :started(activation) => activation.kind is :condition
    :ended(ended) => ended.outcome is :met | :not_met
    :waiting(waiting) => waiting.round > 1
    else => false
  }
}

pub fn progress_line(event: Event, now: Instant) -> Text? {
  if is_routine(event) { return none }

  "{seconds(now.elapsed).pad_start(8)}  {describe(event)}"
}

pub fn describe(event: Event) -> Text {
  match event {
    :started(activation) => "{activation.name} started"
    :timed_out(activation) => "{activation.name} reached its timeout"
    :stopping(activation) => "{activation.name} is being stopped"
    :ended(ended) => {
      name = ended.activation.name
      match ended.outcome {
        :succeeded => "{name} succeeded"
        :allowed => "{name} ended ({ended.exit})"
        :met => "{name} is true"
        :not_met => "{name} is false"
        :failed => "{name} failed ({ended.exit})"
        :timed_out => "{name} timed out ({ended.exit})"
        :stopped => "{name} stopped ({ended.exit})"
      }
    }
    :split(site) => "split at line {site.line}"
    :arrived(site) => "branch at line {site.line} is done"
    :converged(site) => "split at line {site.line} converged"
    :selected(selected) => "took the branch at line {selected.branch}"
    :waiting(waiting) => "waiting at line {waiting.line}"
    :wait_timed_out(site) => "the wait at line {site.line} reached its timeout"
    :stuck => "nothing can happen any more"
    :finished(finished) => {
      because = if finished.reason is some(reason) { ": {reason}" } else { "" }
      "run {finished.verdict.name}{because}"
    }
  }
}
