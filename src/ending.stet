// What the end of a command does to a run.
part of engine

// Takes note that the lane's command has ended.
pub fn Run.end_job(edit self, lane: Size, exit: Exit, now: Instant) -> Event {
  require @jobs.has(lane)
  claim result is :ended(ended)
    and ended.activation == (old @jobs)[lane].activation
    and ended.exit == exit
  claim not @jobs.has(lane) and @is_paused == old @is_paused
  claim every other: Size { other == lane or @jobs.get(other) == (old @jobs).get(other) }

  // Whether the chart goes on. A SIGKILL that the runner didn't send fails it, so there's no other
  // try. Any other failure does unless its step has a try left, which is then due after its delay.
  // No other end does, and that includes the end of a try that has timed out.
  claim if old @phase is :running and result is :ended(ended) {
    if exit is :unknown {
      @phase is :ending(:failed)
    } else if is_foreign_kill((old @jobs)[lane], exit) and @rules.are_todays() {
      @phase is :failing | :ending(:failed)
    } else if ended.outcome is :failed {
      is_retried_or_failed(old self, self, lane, now)
    } else {
      @phase is :running
    }
  }

  // A process that may still be running keeps the failure step, and any other, from starting.
  claim if exit is :unknown { @phase is :ending(_) }

  // A step whose work may be going on calls for --force.
  claim if (old @jobs)[lane].purpose is :step(step) {
    (not is_foreign_kill((old @jobs)[lane], exit) or @hazards.has(:killed, step.action.name))
      and (exit is not :unknown or @hazards.has(:unkillable, step.action.name))
  }

  // The chart only goes on after a condition that has given an answer.
  claim if (old @jobs)[lane].purpose is :condition(condition) and @rules.are_todays() {
    @phase is not :running or is_answer(exit, condition)
  }

  // An answer never fails the chart, and is true on 0 and false otherwise.
  claim if (old @jobs)[lane].purpose is :condition(condition) and @rules.are_todays() {
    if old @phase is :running and is_answer(exit, condition) {
      @phase is :running
        and result is :ended(ended)
        and ended.outcome == if exit is :code(0) { :met } else { :not_met }
    }
  }

  // A finished step's token goes past it, even after a failure. No other end moves a token.
  claim if result is :ended(ended) {
    if ended.outcome is :succeeded | :allowed and not (old @jobs)[lane].is_failure_step {
      @tokens[lane].place == @chart.lanes[lane].follow_jumps((old @tokens)[lane].place + 1)
        and exit is :code(code)
        and @exit_codes.get(ended.activation.name) == code
    } else {
      @tokens.get(lane)?.place == (old @tokens).get(lane)?.place
    }
  }

  claim every other: Size {
    other == lane or @tokens.get(other) == (old @tokens).get(other)
  }

  // A try that has timed out doesn't end as a failure, or bring the next one forward.
  claim if (old @jobs)[lane].has_timed_out {
    result is :ended(ended)
      and ended.outcome is :timed_out
      and @tokens.get(lane) == (old @tokens).get(lane)
  }

  job = @jobs[lane]
  outcome = job.outcome(exit, @rules)
  match effect_of(job.kind_of_end(exit, @rules), outcome, @retry_delay(lane)) {
    // A step is finished even if the chart has failed meanwhile, so a continuation goes on after
    // it.
    :finish_step => if not job.is_failure_step {
      :code(code) = exit else panic("only an exit code finishes a step")
      @advance(lane, now)
      @exit_codes[job.activation.name] = code
    }
    :answer(is_true) => if @phase is :running {
      @tokens[lane].hear(job.activation.name, is_true, now)
    }
    :retry(delay) => @tokens[lane].await_next_try(delay, now)
    :fail_chart => @give_up(@reason_to_fail(lane, outcome, exit))
    :fail_without_failure_step => {
      @give_up(@reason_to_fail(lane, outcome, exit))
      if @phase is :failing { @phase = :ending(:failed) }
    }
    :nothing => {}
  }

  @jobs.swap_remove(lane)
  if @phase is :recovering { @phase = :ending(:failed) }

  job.note_hazards(edit @hazards, outcome, exit, @rules)
  job.ended(outcome, exit, now)
}

type EndKind =
  | ordinary
  | killed  // All that it started may still be running.
  | unseen  // It may still be running itself, so nothing may start beside it.

type Effect =
  | finish_step
  | answer(is_true: Bool)
  | retry(delay: Duration)
  | fail_chart
  | fail_without_failure_step
  | nothing

// No two rows overlap, so their order doesn't matter. There's a delay if the step has a try left.
table effect_of(kind: EndKind, outcome: Outcome, retry_delay: Duration?) -> Effect {
  :ordinary | :succeeded or :allowed          | _           => :finish_step
  :ordinary | :met                            | _           => :answer(true)
  :ordinary | :not_met                        | _           => :answer(false)
  :ordinary | :failed                         | some(delay) => :retry(delay)
  :ordinary | :failed                         | none        => :fail_chart
  // Whatever cut it short has decided already.
  :ordinary | :timed_out or :stopped or :lost | _           => :nothing
  :killed   | _                               | _           => :fail_chart
  :unseen   | _                               | _           => :fail_without_failure_step
}

fn Job.kind_of_end(self, exit: Exit, rules: Rules) -> EndKind {
  if exit is :unknown { return :unseen }
  if rules.has_quirk(:sigkill_is_like_any_signal) { return :ordinary }

  if @is_killed_by_another(exit) { :killed } else { :ordinary }
}

// Whether the command got a SIGKILL that wasn't the runner's. The same exit is reported if it was
// the helper that got it, and then all that the command started may still be running.
fn Job.is_killed_by_another(self, exit: Exit) -> Bool {
  exit is :killed_at_start | :killed_in_grace or (exit is :signal(9) and not @is_stopping)
}

// The claims say it for themselves, so that a slip above can't let them off.
spec fn is_foreign_kill(job: Job, exit: Exit) -> Bool {
  match exit {
    :signal(number) => number == 9 and not job.is_stopping
    :killed_at_start | :killed_in_grace => true
    :code(_) | :error(_) | :unknown => false
  }
}

// Returns none for a command that was only stopped because the chart had been given up on.
fn Run.reason_to_fail(self, lane: Size, outcome: Outcome, exit: Exit) -> Text? {
  if @phase is not :running and outcome is not :failed { return none }

  name = @jobs[lane].activation.name
  is_retry_ruled_out = exit is :unknown and @retry_delay(lane) is not none
  if is_retry_ruled_out { "{name} couldn't be killed" } else { "{name} failed ({exit})" }
}

// A kill is noted under any rules, since the run may be continued under today's.
fn Job.note_hazards(self, edit hazards: Hazards, outcome: Outcome, exit: Exit, rules: Rules) {
  if @purpose is not :step(_) { return }

  name = @activation.name
  if exit is :unknown {
    hazards.add(:unkillable, name)
  } else if @is_killed_by_another(exit) {
    hazards.add(:killed, name)
  } else if rules.has_quirk(:sigkill_is_like_any_signal) and outcome is :succeeded | :allowed {
    hazards.remove(:killed, name)  // A later try has finished it.
  }
}

// A condition that the token's select was reading has answered.
fn Token.hear(edit self, condition: Str, is_true: Bool, now: Instant) {
  if not @is_reading_stale { @readings[condition] = is_true }

  @is_reading_stale = false
  @due = now.elapsed
}

fn Job.ended(self, outcome: Outcome, exit: Exit, now: Instant) -> Event {
  duration = now.elapsed - @since
  :ended(Ended { activation: @activation, end: now.time, duration, outcome, exit })
}

fn Job.outcome(self, exit: Exit, rules: Rules) -> Outcome {
  if @has_timed_out { return :timed_out }
  if @is_stopping { return :stopped }

  :code(code) = exit else return :failed
  match @purpose {
    :step(step) => if code == 0 {
      :succeeded
    } else if step.allows(code) {
      :allowed
    } else {
      :failed
    }
    :condition(condition) => if code == 0 {
      :met
    } else if means_false(code, condition, rules) {
      :not_met
    } else {
      :failed
    }
  }
}

// Whether a condition's exit code, which isn't 0, is an answer. Taking a condition that broke for
// false would pick a later branch.
fn means_false(code: Int, condition: Condition, rules: Rules) -> Bool {
  if rules.has_quirk(:killed_condition_is_false) and code is 129..=192 { return true }
  if rules.has_quirk(:broken_condition_is_false) and not is_shell_failure(code) { return true }

  code == 1 or (condition.allowed.has(code) and not is_shell_failure(code))
}

// Whether a condition that ends like this has said true or false, in README.md's words.
spec fn is_answer(exit: Exit, condition: Condition) -> Bool {
  match (exit, condition.allowed) {
    (:code(0 | 1), _) => true
    (:code(126 | 127 | 129..=192), _) => false
    (:code(_), :every_code) => true
    (:code(code), :codes(listed)) => listed.has(code)
    else => false
  }
}
