// The things that happen in a run. Each is a line of the trace.
import json { Json }
import time

// `elapsed` counts from the start of the run, and stands still until a run that has stopped is
// continued. Timeouts use it, since the date may be changed.
pub data Instant is Json { time: Moment, elapsed: time.Seconds }

// How a process ended.
pub type Exit =
  | code(Int)
  | signal(Int)
  | killed_at_start  // Its helper went before it had said whether the command had started.
  | killed_in_grace  // It got SIGKILL while it was being stopped, before the runner's own was due.
  | error(Text)      // It couldn't be run.
  | unknown          // It wasn't seen to end, though it was killed or its runner is gone.

// What a command's end means for the chart.
pub type Outcome =
  | succeeded
  | allowed  // It exited with another code that its step allows.
  | met      // The condition is true.
  | not_met
  | failed
  | timed_out  // It was stopped at its own timeout.
  | stopped    // It was stopped for something else's sake.
  | lost       // Its runner went without recording one, so a continuation gave it this.

pub type Kind = step | condition

// The versions of the rules. A run or a continuation always follows the latest, and its trace says
// so. The earlier ones are only here so that an old trace replays as it ran.
pub type Rules = first | second | third | fourth | fifth

pub const latest_rules = Rules.fifth

// What earlier rules did differently, and the last version that did it.
pub table Quirk              | last_version: Rules {
  killed_condition_is_false  | :first   // Its shell exited with a code from 129 to 192.
  answer_outlasts_pause      | :first   // A condition answered though it began before the pause.
  broken_condition_is_false  | :second  // It exited with a code such as 2, and didn't allow that.
  no_end_needs_no_force      | :third   // A trace with no recorded end didn't call for --force.
  redo_keeps_codes_below     | :fourth  // A --redo only took away the exit code of its own step.
  sigkill_is_like_any_signal | :fourth  // The step was tried again, and didn't call for --force.
}

// What's done when this is true only serves old traces. What's done otherwise is today's rule.
pub fn Rules.has_quirk(self, quirk: Quirk) -> Bool {
  claim if @are_todays() { not result }

  Int(self) <= Int(quirk.last_version)
}

// A claim that asks this is about every new run, and leaves out the replay of an old one.
pub spec fn Rules.are_todays(self) -> Bool { self == latest_rules }

// Which try this is, out of the most that its step can have.
pub data Attempt { number: Int, of: Int }

// One launch of a command. They're numbered from 1.
pub data Activation {
  number: Int,
  lane: Size,
  kind: Kind,
  name: Text,
  command: Text,
  start: Moment,
  attempt: Attempt? = none,  // Only a step with a `retry` line has one.
}

pub data Ended {
  activation: Activation,
  end: Moment,
  duration: time.Seconds,
  outcome: Outcome,
  exit: Exit,
}

// A part of the chart that has no name, and the lane whose token is there.
pub data Site { lane: Size, line: Int }

// `branch` is the line of the branch that a selective split took.
pub data Selected { lane: Size, line: Int, branch: Int }

// A selective split has tried all its branches, for the `round`th time, and can take none.
pub data Waiting { lane: Size, line: Int, round: Int }

pub type Verdict = completed | failed | aborted

pub data Finished { verdict: Verdict, reason: Text? }

// A run is taken up again, with this chart and these options.
pub data Continued {
  chart_file: Text,
  chart: Text,
  is_chart_changed: Bool,
  rules: Rules,
  done: List<Text>,
  redo: List<Text>,
  force: Bool,
  grace: time.Seconds,
  watch: time.Seconds?,
}

pub type Event =
  | started(Activation)
  | timed_out(Activation)
  | stopping(Activation)
  | ended(Ended)
  | split(Site)
  | arrived(Site)  // A branch has reached its convergence.
  | converged(Site)
  | selected(Selected)
  | waiting(Waiting)
  | wait_timed_out(Site)
  | stuck  // Every token is waiting for something that can't happen.
  | paused
  | resumed
  | aborted
  | finished(Finished)
  | continued(Continued)

pub Exit is Json
pub Rules is Json
pub Event is Json { tag = :member("event") }

Exit is Shown {
  fn text(self) -> Text {
    match self {
      :code(code) => "exit code {code}"
      :signal(number) => "signal {number}"
      :killed_at_start => "its helper was lost as it started"
      :killed_in_grace => "signal 9, before its grace was over"
      :error(reason) => "couldn't be run: {reason}"
      :unknown => "couldn't be killed"
    }
  }
}
