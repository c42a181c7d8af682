// What a run's events add up to, and whether it may be continued. `continue` and `replay` both go
// by this, so a trace only replays if each of its continuations was allowed.
import ./engine { Run }
import ./events { Continued, Event, Instant, Rules, latest_rules }
import ./mending
import ./refusal { Refusal }

pub type History {
  pub run: Run,
  pub readonly chart: Text,  // The one that was last used.
  pub readonly event_count: Int = 0,
  pub readonly elapsed: Duration = 0s,
  is_completed: Bool = false,
  // The steps that have started, or have been marked done.
  redoable: Set<Text> = Set(),
  // The steps that a --redo has gone back over, and that haven't started or been marked done since.
  undone: Set<Text> = Set(),
}

pub fn History.new(take run: Run, take chart: Text) -> History { History { run, chart } }

// Call this for each event, once `run` has made it.
pub fn History.note(edit self, event: Event, at: Instant) {
  @event_count += 1
  @elapsed = at.elapsed
  match event {
    :started(activation) if @run.phase is not :recovering => {
      @redoable.add(activation.name)
      @undone.swap_remove(activation.name)
    }
    :finished(finished) => @is_completed = finished.verdict is :completed
    :continued(continued) => @redoable.extend(continued.done)
    else => {}
  }
}

// Gives an outcome to each command that has none, and returns those events.
pub fn History.lose_jobs(edit self, now: Instant) -> List<Event> {
  var losses = List<Event>()
  for job in @run.jobs.values().sorted_by(job => job.activation.number) {
    loss = @run.lose_job(job.activation.lane, now)
    @note(loss, now)
    losses.push(loss)
  }

  losses
}

// Says why --force is needed, if it is. A command with no outcome counts once it has been lost.
pub fn History.need_for_force(self, rules: Rules = latest_rules) -> Text? {
  claim if result is none { @run.hazards.are_harmless(rules) }

  var reasons = @run.hazards.reasons(rules)
  if @run.phase is not :over and not rules.has_quirk(:no_end_needs_no_force) {
    reasons.push("the trace has no recorded end, so it may be behind what happened")
  }

  if reasons.is_empty() { return none }

  "--force is needed, since {reasons.join(", and ")}"
}

// Puts a continuation in the place of `run`. It fails with a Mistake if the chart is at fault.
pub fn History.take_up(edit self, asked: Continued, now: Instant) {
  claim if succeeds { not @is_completed }
  claim if succeeds and not asked.force {
    (old @run.hazards).are_harmless(asked.rules)
      and (old @run.phase is :over or not asked.rules.are_todays())
  }

  claim if succeeds and asked.rules.are_todays() { has_no_codes_from(@run, asked.redo) }

  if @is_completed { fail Refusal { message: "the run has completed" } }
  if not @run.jobs.is_empty() {
    fail Refusal { message: "a command still needs its outcome" }
  }

  var run = @run.continued(mending.parse(asked.chart, last_used: @chart), asked.rules, now)
  run.follow_marks(asked.done, asked.redo, now)
  if asked.redo.first_where(step => not @redoable.has(step)) is some(step) {
    fail Refusal { message: "--redo {step}: that step has never started" }
  }

  if not asked.force and @need_for_force(asked.rules) is some(message) { fail Refusal { message } }

  @run = run
  @chart = asked.chart
  @take_away_exit_codes(asked)
}

// This is all that --redo does to exit codes. A step's launch would take its code away too, but
// another branch may move first, and mustn't see its last result.
fn History.take_away_exit_codes(edit self, asked: Continued) {
  claim if asked.rules.are_todays() { has_no_codes_from(@run, asked.redo) }

  for step in asked.done { @undone.swap_remove(step) }
  for step in asked.redo {
    place = @run.chart.find_step(step) else panic("its token was moved there")
    @undone.extend(@run.chart.steps_from(place))
  }

  if asked.rules.has_quirk(:redo_keeps_codes_below) {
    // The rest stay in `undone`, so a later continuation under today's rules takes theirs away.
    @run.forget_exit_codes(Set.of(asked.redo))
  } else {
    @run.forget_exit_codes(@undone)
  }
}

// Whether each of these steps, and every one below it in its branch, has no exit code.
spec fn has_no_codes_from(run: Run, steps: [Text]) -> Bool {
  every step in steps {
    run.chart.find_step(step) is some(place)
      and every name, _ in run.exit_codes { not run.chart.has_step_from(place, name) }
  }
}
