// The rules of a run. This module starts nothing and reads no clock. Its caller says what has
// happened and when, and carries out the events that `Run.next` returns.
part continuing, ending

import ./chart {
  Action, Chart, Condition, Node, Place, Select, Split, Step, has_step, is_shell_failure, main_lane,
}
import ./choice { ExitCodes, Readings }
import ./events {
  Activation, Attempt, Ended, Event, Exit, Finished, Instant, Kind, Outcome, Rules, Selected, Site,
  Verdict, Waiting, latest_rules,
}
import ./hazards { Hazards }
import ./refusal { Refusal }

pub type Phase =
  | running
  | failing          // Commands are being stopped, and then the failure step starts.
  | recovering       // The failure step is running.
  | ending(Verdict)  // Commands are being stopped, and nothing more starts.
  | over

type Stage =
  | ready    // It's at a node, which may have a job running.
  | waiting  // It found no branch of its select to take.
  | split    // It waits for the branches of its split.
  | arrived  // It's at the end of its branch.

// Where a lane has got to.
data Token {
  place: Size,
  since: Duration,  // When it got there, or its step's last try failed.
  due: Duration,    // When it could first make its next move.
  stage: Stage = :ready,
  tries: Int = 0,  // How often its step has been launched since it got there.
  // The rest are for a select.
  readings: Readings = Map(),
  is_reading_stale: Bool = false,  // Its condition has been running since before a pause.
  failed_rounds: Int = 0,
}

// What a command is run for.
pub type Purpose = step(Step) | condition(Condition)

// A command that has been launched, and hasn't yet been seen to end.
pub data Job {
  activation: Activation,
  purpose: Purpose,
  since: Duration,
  deadline: Duration?,
  is_failure_step: Bool,  // It runs in the main lane, but has nothing to do with that lane's token.
  has_timed_out: Bool = false,
  is_stopping: Bool = false,
}

spec fn Job.is_cut_short(self) -> Bool { @has_timed_out or @is_stopping }

pub type Run {
  pub readonly chart: Chart,
  rules: Rules,
  pub readonly phase: Phase = :running,
  pub readonly is_paused: Bool = false,
  // The first thing that went wrong.
  reason: Text? = none,
  // These two are keyed by lane, so a lane has at most one of each.
  tokens: Map<Size, Token>,
  pub readonly jobs: Map<Size, Job> = Map(),
  pub readonly exit_codes: ExitCodes = Map(),
  pub readonly hazards: Hazards = Hazards(),
  launch_count: Int = 0,
}
  // A run never goes back to its chart after a failure, or to anything after an abort.
  claim every method {
    (old @phase is :running or @phase is not :running)
      and (old @phase is not :ending(_) | :over or @phase is :ending(_) | :over)
  }
  // The failure step runs at most once.
  claim every method { old @phase is not :recovering or @phase is not :failing }
  // No run ends with a command that has no outcome.
  claim if @phase is :over { @jobs.is_empty() }
  claim every lane, job in @jobs { job.activation.lane == lane }
  // No step is active twice, whether in one lane or in two.
  claim every lane, job in @jobs {
    every other_lane, other in @jobs {
      if job.activation.kind is :step and other.activation.kind is :step {
        job.activation.name != other.activation.name or lane == other_lane
      }
    }
  }
  // That's because a lane only runs its own steps, until the chart fails.
  claim every lane, job in @jobs {
    if @phase is :running and job.activation.kind is :step {
      lane < @chart.lanes.size and has_step(@chart.lanes[lane], job.activation.name)
    }
  }
  // While a step runs, it has no exit code, so no test can see how its last activation ended.
  claim every _, job in @jobs {
    if job.purpose is :step(step) {
      job.activation.kind is :step
        and job.activation.name == step.action.name
        and not @exit_codes.has(step.action.name)
    }
  }
  // While the chart goes on, only a try that has timed out is cut short. So no command that was can
  // give an answer.
  claim every _, job in @jobs {
    if @phase is :running and job.is_cut_short() {
      job.has_timed_out and job.purpose is :step(step) and step.retry is not none
    }
  }
  // A step gets at most N + 1 tries, and the chart only goes on with its last while that's running.
  claim every lane, token in @tokens {
    token.tries == 0
      or (lane < @chart.lanes.size
        and @chart.lanes[lane].nodes.get(token.place) is some(:step(step))
        and 1 <= token.tries <= max_tries(step)
        and if @phase is :running {
          match @jobs.get(lane) {
            some(job) => job.purpose == :step(step)
              and not job.is_failure_step
              and (not job.has_timed_out or token.tries < max_tries(step))
            none => token.tries < max_tries(step)
          }
        })
  }
  // A condition is judged by the `allow` line that the chart gives it.
  claim every _, job in @jobs {
    if job.purpose is :condition(condition) {
      job.activation.name == condition.action.name
        and any _, declared in @chart.conditions { declared == condition }
    }
  }
  // A branch that has arrived is past its last node, and runs nothing.
  claim every lane, token in @tokens {
    if token.stage is :arrived {
      lane != main_lane
        and lane < @chart.lanes.size
        and token.place >= @chart.lanes[lane].nodes.size
        and not @jobs.has(lane)
    }
  }

spec fn max_tries(step: Step) -> Int {
  if step.retry is some(retry) { retry.count + 1 } else { 1 }
}

// What follows when the lane's command fails or times out. If it's a step with a try left, that's
// due after its delay. Otherwise the chart fails.
spec fn is_retried_or_failed(before: Run, after: Run, lane: Size, now: Instant) -> Bool {
  if before.jobs.get(lane)?.purpose is some(:step(step))
      and step.retry is some(retry)
      and before.tokens.get(lane) is some(token)
      and token.tries < max_tries(step) {
    after.phase is :running
      and after.tokens.get(lane) is some(kept)
      and kept.tries == token.tries
      and kept.due == now.elapsed + retry.delay
  } else {
    after.phase is :failing | :ending(:failed)
  }
}

// Whether a token that has made a try is still at its step, with the same count and due time.
spec fn keeps_tries(token: Token, later: Token?) -> Bool {
  token.tries == 0
    or (later is some(kept)
      and kept.place == token.place
      and kept.tries == token.tries
      and kept.due == token.due)
}

// Whether this move is the lane's own, or is that of a split that lists the lane as a branch.
spec fn Run.concerns(self, move: Event?, lane: Size) -> Bool {
  match move {
    some(:started(activation) | :timed_out(activation)) => activation.lane == lane
    some(:split(site) | :converged(site)) =>
      @node_at(site.lane) is some(:split(split)) and split.branches.has(lane)
    else => false
  }
}

pub fn Run.new(take chart: Chart, rules: Rules = latest_rules) -> Run {
  var run = Run { chart, rules, tokens: Map() }
  run.put_token(main_lane, 0, 0s)
  run
}

// Makes one move. Returns none if there's nothing to do until a command ends or `wake_time` comes.
pub fn Run.next(edit self, now: Instant) -> Event? {
  // A launch is only made in a lane that's running nothing, and never in a pause or after an abort.
  claim if result is some(:started(activation)) {
    not (old @jobs).has(activation.lane)
      and not old @is_paused
      and old @phase is :running | :failing
      and @jobs.get(activation.lane)?.activation == activation
      and @jobs[activation.lane].is_failure_step == (old @phase is :failing)
  }

  claim @is_paused == old @is_paused

  // Once the chart has failed, only its failure step starts, and only when nothing is running.
  claim if old @phase is not :running and result is some(:started(activation)) {
    (old @jobs).is_empty()
      and @phase is :recovering
      and @chart.failure_step?.action.name == activation.name
  }

  // A timeout is acted on before any other move.
  claim if old @phase is :running {
    every _, job in old @jobs {
      if not job.has_timed_out and job.deadline is some(deadline) and deadline <= now.elapsed {
        result is some(:timed_out(_))
      }
    }
  }

  // It fails the chart, unless the step has a try left, which is then due after its delay.
  claim if old @phase is :running and result is some(:timed_out(activation)) {
    is_retried_or_failed(old self, self, activation.lane, now)
  }

  // After a failure, the engine doesn't rest until it has asked every command to stop.
  claim if old @phase is :failing | :ending(_) and result is none {
    every _, job in @jobs { job.is_stopping }
  }

  // Nor does it until it has asked that of a try that has timed out, even in a pause.
  claim if old @phase is :running and result is none {
    every _, job in @jobs { job.is_stopping or not job.has_timed_out }
  }

  // No try starts before it's due, and each is counted.
  claim if old @phase is :running and result is some(:started(activation)) {
    activation.kind is :condition
      or ((old @tokens)[activation.lane].due <= now.elapsed
        and @tokens[activation.lane].tries == (old @tokens)[activation.lane].tries + 1)
  }

  // No other move changes a step's count, or when its next try is due.
  claim every lane, token in old @tokens {
    keeps_tries(token, @tokens.get(lane)) or (old self).concerns(result, lane)
  }

  // A command only counts as asked once a move has said to stop it.
  claim every lane, job in @jobs {
    if job.is_stopping {
      (old @jobs).get(lane)?.is_stopping == true or result == :stopping(job.activation)
    }
  }

  // A split only converges when each of its branches is past its last node, and runs nothing.
  claim if result is some(:converged(site)) {
    (old self).node_at(site.lane) is some(:split(split)) and every branch in split.branches {
      (old self).node_at(branch) is none and not (old @jobs).has(branch)
    }
  }

  // A select sends its token to the arm that `choose` picks, and only if the chart hasn't failed.
  claim if result is some(:selected(selected)) {
    old @phase is :running
      and (old self).node_at(selected.lane) is some(:select(select))
      and choice.choose(select.arms, old @exit_codes, (old @tokens)[selected.lane].readings)
        is :arm(index)
      and selected.branch == select.arms[index].line
      and @tokens[selected.lane].place
        == @chart.lanes[selected.lane].follow_jumps(select.arms[index].place)
  }

  // No move forgets a command or puts off its deadline, and the run only finishes when there's
  // none.
  claim every lane, job in old @jobs {
    @jobs.get(lane) is some(kept)
      and kept.activation == job.activation
      and kept.deadline == job.deadline
      and kept.is_failure_step == job.is_failure_step
  }

  claim if result is some(:finished(_)) { @phase is :over }

  // Once the chart has been given up on, its tokens stay where they stood, for a continuation.
  claim if old @phase is not :running { identical(@tokens, old @tokens) }

  // Until then, a step only starts where its lane's token stands.
  claim if old @phase is :running and result is some(:started(activation)) {
    activation.kind is :condition
      or ((old self).node_at(activation.lane) is some(:step(step))
        and step.action.name == activation.name)
  }

  match @phase {
    :running if @is_paused => @time_out(now) else @stop_job()
    :running => @time_out(now)
      else @stop_job()
      else @time_out_wait(now)
      else @move_token(now)
      else @notice_deadlock()
    :failing => @stop_job() else @start_failure_step(now)
    :recovering => @time_out(now)
    :ending(verdict) => @stop_job() else @finish(verdict)
    :over => none
  }
}

// The time at which `next` will have a move to make, even if nothing else happens.
pub fn Run.wake_time(self) -> Duration? {
  var times = @timeouts()
  if @phase is :running and not @is_paused {
    times += @tokens.filter_map((lane, token) => if @can_move(lane) { token.due } else { none })
  }

  times.min()
}

// The times at which a command or a wait would time out.
pub fn Run.timeouts(self) -> List<Duration> {
  if @phase is not :running | :recovering { return [] }

  var times = @jobs.filter_map((_, job) => if job.has_timed_out { none } else { job.deadline })
  if @phase is :running and not @is_paused {
    times += @tokens.filter_map((lane, _) => @wait_deadline(lane))
  }

  times
}

// Holds every token, and the failure step. Commands that are running go on, and so do their
// timeouts. Like `resume` and `abort`, it returns none if it would change nothing.
pub fn Run.pause(edit self) -> Event? {
  claim @is_paused and identical(@jobs, old @jobs) and identical(@tokens, old @tokens)

  if @is_paused { return none }

  @is_paused = true
  :paused
}

pub fn Run.resume(edit self, now: Instant) -> Event? {
  claim not @is_paused and identical(@jobs, old @jobs)
  claim every lane, token in old @tokens { keeps_tries(token, @tokens.get(lane)) }

  if not @is_paused { return none }

  // What a select has read may be hours old by now, so it starts over.
  for lane, edit token in @tokens {
    if token.tries > 0 { continue }  // A step's next try is due when it was.

    token.since = now.elapsed
    token.due = now.elapsed
    token.readings.clear()
    token.is_reading_stale = @jobs.has(lane) and not @rules.has_quirk(:answer_outlasts_pause)
  }

  @is_paused = false
  :resumed
}

// Stops everything. The failure step isn't run.
pub fn Run.abort(edit self) -> Event? {
  claim @phase is :ending(:aborted) | :over and identical(@jobs, old @jobs)

  if @phase is :ending(:aborted) | :over { return none }

  @phase = :ending(:aborted)
  :aborted
}

// A token that's at a select.
pub data Wait { line: Int, since: Duration, deadline: Duration? }

pub fn Run.waits(self) -> List<Wait> {
  if @phase is not :running { return [] }

  @tokens.filter_map((lane, token) => {
    select = try @select_at(lane)
    Wait {
      line: select.line,
      since: token.since,
      deadline: if @is_paused { none } else { @wait_deadline(lane) },
    }
  })
}

// A step that's between tries. Its last one failed or timed out at `since`.
pub data NextTry { step: Text, attempt: Attempt, since: Duration, due: Duration }

pub fn Run.next_tries(self) -> List<NextTry> {
  if @phase is not :running { return [] }

  @tokens.filter_map((lane, token) => {
    :step(step) = try @node_at(lane) else return none
    if token.tries == 0 or @jobs.has(lane) { return none }

    attempt = @next_attempt(lane) else panic("only a step with a `retry` line outlasts a try")
    NextTry { step: step.action.name, attempt, since: token.since, due: token.due }
  })
}

// Returns none unless the lane's command is a step that gets another try if this one fails.
fn Run.retry_delay(self, lane: Size) -> Duration? {
  if @phase is not :running { return none }

  :step(step) = @jobs[lane].purpose else return none
  retry = try step.retry
  if @tokens[lane].tries <= retry.count { retry.delay } else { none }
}

fn Token.await_next_try(edit self, delay: Duration, now: Instant) {
  @since = now.elapsed
  @due = now.elapsed + delay
}

// Returns none unless the lane's token is at a step with a `retry` line.
fn Run.next_attempt(self, lane: Size) -> Attempt? {
  :step(step) = try @node_at(lane) else return none
  retry = try step.retry
  Attempt { number: @tokens[lane].tries + 1, of: retry.count + 1 }
}

// Gives up on the chart, or on its failure step.
fn Run.give_up(edit self, take reason: Text?) {
  if @reason is none { @reason = reason }

  match @phase {
    :running => @phase = if @chart.failure_step is none { :ending(:failed) } else { :failing }
    :recovering => @phase = :ending(:failed)
    :failing | :ending(_) | :over => {}
  }
}

fn Run.time_out(edit self, now: Instant) -> Event? {
  claim if result is none { identical(self, old self) } else { result is some(:timed_out(_)) }
  claim if old @phase is :running and result is some(:timed_out(activation)) {
    is_retried_or_failed(old self, self, activation.lane, now)
  }

  claim every lane, token in old @tokens {
    keeps_tries(token, @tokens.get(lane)) or (old self).concerns(result, lane)
  }

  for lane, job in @jobs {
    if not job.has_timed_out and job.deadline is some(deadline) and now.elapsed >= deadline {
      activation = job.activation
      match @retry_delay(lane) {
        some(delay) => @tokens[lane].await_next_try(delay, now)
        none => @give_up("{activation.name} timed out")
      }

      @jobs[lane].has_timed_out = true
      return :timed_out(activation)
    }
  }

  none
}

fn Run.time_out_wait(edit self, now: Instant) -> Event? {
  lane = try @tokens.keys()
    .first_where(lane => @wait_deadline(lane) is some(deadline) and now.elapsed >= deadline)
  select = @select_at(lane) else panic("only a select has a deadline")
  site = Site { lane, line: select.line }
  @give_up("the wait at line {site.line} timed out")
  :wait_timed_out(site)
}

fn Run.wait_deadline(self, lane: Size) -> Duration? {
  select = try @select_at(lane)
  @tokens[lane].since + try select.timeout
}

fn Run.select_at(self, lane: Size) -> read Select? {
  :select(select) = try @node_at(lane) else return none
  select
}

// While the chart goes on, only a try that has timed out is stopped.
fn Run.stop_job(edit self) -> Event? {
  claim if result is none { identical(self, old self) } else { result is some(:stopping(_)) }

  for _, edit job in @jobs {
    if not job.is_stopping and (job.has_timed_out or @phase is not :running) {
      job.is_stopping = true
      return :stopping(job.activation)
    }
  }

  none
}

fn Run.start_failure_step(edit self, now: Instant) -> Event? {
  proved require @phase is :failing

  if @is_paused or not @jobs.is_empty() { return none }

  step = @chart.failure_step else panic("only a chart with a failure step can be failing")
  @phase = :recovering
  @hazards.add(:failure_step_started, step.action.name)
  @launch(main_lane, :step(step), now)
}

fn Run.finish(edit self, verdict: Verdict) -> Event? {
  if not @jobs.is_empty() { return none }

  @phase = :over
  :finished(Finished { verdict, reason: @reason })
}

// The token that has waited longest goes first, so that no lane can starve the others.
fn Run.move_token(edit self, now: Instant) -> Event? {
  proved require @phase is :running
  claim every lane, token in old @tokens {
    keeps_tries(token, @tokens.get(lane)) or (old self).concerns(result, lane)
  }

  movable =
    @tokens.filter_map((lane, token) => if @can_move(lane) { (token.due, lane) } else { none })
  (due, lane) = try movable.min()
  if due > now.elapsed { return none }

  // This step spares the proofs of `next` a long search.
  prove @tokens.has(lane) and @can_move(lane)

  match @node_at(lane) {
    some(:step(step)) => @launch(lane, :step(step), now)
    some(:split(split)) => if @tokens[lane].stage is :split {
      @converge(lane, split, now)
    } else {
      @diverge(lane, split, now)
    }
    some(:select(select)) => @select(lane, select, now)
    some(:jump(_)) => panic("a token never rests on a jump")
    none => if lane == main_lane { @finish(:completed) } else { @arrive(lane) }
  }
}

// Whether the lane's token can move once it's due.
fn Run.can_move(self, lane: Size) -> Bool {
  if @jobs.has(lane) { return false }

  match @tokens[lane].stage {
    :ready => true
    :waiting => @select_at(lane) is some(select)
      and choice.choose(select.arms, @exit_codes, Map()) is not :no_arm
    :split =>
      @node_at(lane) is some(:split(split)) and split.branches.all(branch => @has_arrived(branch))
    :arrived => false
  }
}

fn Run.has_arrived(self, lane: Size) -> Bool {
  @tokens.get(lane) is some(token) and token.stage is :arrived
}

fn Run.diverge(edit self, lane: Size, split: Split, now: Instant) -> Event {
  // Each branch starts afresh, so nothing that it did in a loop's last round counts in this one.
  claim every branch in split.branches {
    @tokens.get(branch) is some(token)
      and token.stage is :ready
      and token.place == @chart.lanes[branch].follow_jumps(0)
  }

  claim every step in split.steps { not @exit_codes.has(step) }

  @tokens[lane].stage = :split
  for branch in split.branches { @put_token(branch, 0, now.elapsed) }

  // In a loop, a branch that waits for its sibling's step mustn't see the last round's result.
  for step in split.steps { @exit_codes.swap_remove(step) }

  :split(Site { lane, line: split.line })
}

fn Run.arrive(edit self, lane: Size) -> Event {
  proved require lane != main_lane and not @jobs.has(lane) and @node_at(lane) is none

  @tokens[lane].stage = :arrived
  :arrived(Site { lane, line: @chart.lanes[lane].line })
}

fn Run.converge(edit self, lane: Size, split: Split, now: Instant) -> Event {
  claim every other, token in old @tokens {
    other == lane or split.branches.has(other) or @tokens.get(other) == token
  }

  for branch in split.branches { @tokens.swap_remove(branch) }

  @advance(lane, now)
  :converged(Site { lane, line: split.line })
}

fn Run.select(edit self, lane: Size, select: Select, now: Instant) -> Event {
  proved require @phase is :running and not @has_arrived(lane)
  proved require not @jobs.has(lane)
    and @tokens.has(lane)
    and lane < @chart.lanes.size
    and @tokens[lane].tries == 0

  edit token = @tokens[lane]
  match choice.choose(select.arms, @exit_codes, token.readings) {
    :arm(index) => {
      arm = select.arms[index]
      @put_token(lane, arm.place, now.elapsed)
      :selected(Selected { lane, line: select.line, branch: arm.line })
    }
    :needs(name) => {
      token.stage = :ready
      @launch(lane, :condition(@chart.conditions[name]), now)
    }
    :no_arm => {
      // A select that only tests exit codes needs no polling, and moves as soon as it can.
      token.due = if token.readings.is_empty() {
        now.elapsed
      } else {
        now.elapsed + select.interval
      }

      token.stage = :waiting
      token.readings.clear()
      token.failed_rounds += 1
      :waiting(Waiting { lane, line: select.line, round: token.failed_rounds })
    }
  }
}

// Call this when no token can move.
fn Run.notice_deadlock(edit self) -> Event? {
  if not @jobs.is_empty() or @wake_time() is not none { return none }

  @give_up("the chart is stuck")
  :stuck
}

fn Run.advance(edit self, lane: Size, now: Instant) {
  @put_token(lane, @tokens[lane].place + 1, now.elapsed)
}

fn Run.put_token(edit self, lane: Size, place: Size, since: Duration) {
  @tokens[lane] = Token { place: @chart.lanes[lane].follow_jumps(place), since, due: since }
}

// The node that the lane's token is at, or none at the lane's end.
fn Run.node_at(self, lane: Size) -> read Node? { @chart.lanes[lane].nodes.get(@tokens[lane].place) }

fn Run.launch(edit self, lane: Size, take purpose: Purpose, now: Instant) -> Event {
  proved require @phase is :running | :recovering and not @has_arrived(lane)
  proved require if purpose is :step(step) {
    if @phase is :running {
      lane < @chart.lanes.size and has_step(@chart.lanes[lane], step.action.name)
    } else {
      @jobs.is_empty()
    }
  }

  proved require if @phase is :running {
    not @jobs.has(lane) and @tokens.has(lane) and lane < @chart.lanes.size and match purpose {
      :step(step) => @node_at(lane) == :step(step)
      :condition(_) => @tokens[lane].tries == 0
    }
  }

  proved require if purpose is :condition(condition) {
    any _, declared in @chart.conditions { declared == condition }
  }

  (kind, Action { name, command, timeout }) = match purpose {
    :step(step) => (Kind.step, step.action)
    :condition(condition) => (Kind.condition, condition.action)
  }

  is_failure_step = @phase is :recovering
  attempt = if is_failure_step { none } else { @next_attempt(lane) }
  if kind is :step and not is_failure_step { @tokens[lane].tries += 1 }

  @exit_codes.swap_remove(name)
  @launch_count += 1
  activation = Activation {
    number: @launch_count,
    lane,
    kind,
    name,
    command,
    start: now.time,
    attempt,
  }

  deadline = timeout.map(limit => now.elapsed + limit)
  @jobs[lane] = Job { activation, purpose, since: now.elapsed, deadline, is_failure_step }
  :started(activation)
}
