// The rules of a run, as SPEC.md, README.md and NOTES.md give them, over a sketch. They don't say
// which of several branches moves first, so a referee lists all the moves that are due.
import /src/events {
  Activation, Attempt, Continued, Ended, Event, Exit, Finished, Instant, Kind, Outcome, Selected,
  Site, Verdict, Waiting,
}
import ./sketch { Arm, Command, Part, PlacedStep, Point, Select, Sketch }

data Token {
  point: Point,
  since: Duration,
  is_split: Bool = false,
  has_arrived: Bool = false,
  failed_tries: Int = 0,
  next_try: Duration = 0s,
  // The rest are for a select.
  answers: Map<Text, Bool> = Map(),
  rounds: Int = 0,
  next_round: Duration? = none,  // It's none during a round.
}

pub data Process {
  activation: Activation,
  command: Command,
  since: Duration,
  stopped_as: Outcome? = none,
  is_told_to_stop: Bool = false,
}

pub type Referee {
  pub readonly sketch: Sketch,
  // These two are keyed by the number of a branch, which is 0 outside any split.
  tokens: Map<Size, Token> = Map(),
  pub readonly processes: Map<Size, Process> = Map(),
  pub readonly codes: Map<Text, Int> = Map(),
  launches: Int = 0,
  launches_before_resume: Int = 0,
  is_paused: Bool = false,
  // It's set once the chart has been given up on.
  verdict: Verdict? = none,
  reason: Text? = none,
  is_failure_step_owed: Bool = false,
  is_failure_step_running: Bool = false,
  started: Set<Text> = Set(),
  marked_done: Set<Text> = Set(),
  pub readonly calls_for_force: Set<Text> = Set(),
  pub readonly killed: Set<Text> = Set(),  // These call for force too.
  pub readonly has_finished: Bool = false,
}

pub fn Referee.new(take sketch: Sketch) -> Referee {
  var referee = Referee { sketch }
  referee.send(0, 0, 0s)
  referee
}

fn Referee.send(edit self, branch: Size, to: Point, since: Duration) {
  @tokens[branch] = Token { point: @past_skips(to), since }
}

fn Referee.past_skips(self, from: Point) -> Point {
  var point = from
  while @sketch.parts[point] is :skip(next) { point = next }

  point
}

fn Referee.part_at(self, branch: Size) -> Part { @sketch.parts[@tokens[branch].point] }

// The engine has to make one of these moves now. If there's none, it has to rest.
pub fn Referee.due_moves(self, now: Instant) -> List<Event> {
  if @verdict is some(verdict) and not @is_failure_step_running { return @wind_down(verdict, now) }

  late_commands = @processes.filter_map((_, process) => {
    is_late = now.elapsed - process.since >= try process.command.timeout
    if is_late and process.stopped_as is none { Event.timed_out(process.activation) } else { none }
  })

  if not late_commands.is_empty() { return late_commands }

  stops = @processes.filter_map((_, process) => {
    is_owed = process.stopped_as == :timed_out and not process.is_told_to_stop
    if is_owed { Event.stopping(process.activation) } else { none }
  })

  if not stops.is_empty() or @is_paused or @is_failure_step_running { return stops }

  late_waits = @tokens.filter_map((lane, token) => {
    :select(select) = @part_at(lane) else return none
    is_late = now.elapsed - token.since >= try select.timeout
    if is_late { Event.wait_timed_out(Site { lane, line: select.line }) } else { none }
  })

  if not late_waits.is_empty() { return late_waits }
  if @is_stuck(now) { return [:stuck] }

  @tokens.filter_map((lane, token) => {
    if now.elapsed < token.next_try { return none }
    if token.next_round is some(time) and now.elapsed < time { none } else { @move_of(lane, now) }
  })
}

fn Referee.is_stuck(self, now: Instant) -> Bool {
  @processes.is_empty() and @tokens.all((lane, _) => {
    can_time_out = @part_at(lane) is :select(select) and select.timeout is not none
    not can_time_out and @move_of(lane, now) is none
  })
}

fn Referee.wind_down(self, verdict: Verdict, now: Instant) -> List<Event> {
  if not @processes.is_empty() {
    return @processes.filter_map((_, process) => {
      if process.is_told_to_stop { none } else { Event.stopping(process.activation) }
    })
  }

  if @is_failure_step_owed and @sketch.failure_step is some(command) {
    return if @is_paused { [] } else { [@start(0, :step, command, now)] }
  }

  [:finished(Finished { verdict, reason: @reason })]
}

fn Referee.move_of(self, lane: Size, now: Instant) -> Event? {
  token = @tokens[lane]
  if @processes.has(lane) or token.has_arrived { return none }

  match @part_at(lane) {
    :step(command, _) => @start(lane, :step, command, now)
    :split(split) if not token.is_split => :split(Site { lane, line: split.line })
    :split(split) => if split.branches.all(branch => @tokens[branch.number].has_arrived) {
      :converged(Site { lane, line: split.line })
    } else {
      none
    }
    :select(select) => @move_at_select(lane, select, now)
    :branch_end(line) => :arrived(Site { lane, line })
    :chart_end => :finished(Finished { verdict: :completed, reason: none })
    :skip(_) => panic("a token is sent past a skip")
  }
}

fn Referee.move_at_select(self, lane: Size, select: Select, now: Instant) -> Event? {
  token = @tokens[lane]
  for arm in select.arms {
    var is_true = true
    for test in arm.tests {
      is_so = match test.fact {
        :holds(name) => token.answers.get(name)
          else return @start(lane, :condition, @sketch.conditions[name], now)
        :exited(step, code) => @codes.get(step) == code
        :failed(step) => @codes.has(step) and @codes[step] != 0
      }

      is_true = is_so != test.is_negated
      if not is_true { break }
    }

    if is_true {
      return :selected(Selected { lane, line: select.line, branch: arm.line })
    }
  }

  // A new round isn't begun if it could only end as the last one did.
  if token.next_round is not none { return none }

  :waiting(Waiting { lane, line: select.line, round: token.rounds + 1 })
}

fn Referee.start(self, lane: Size, kind: Kind, command: Command, now: Instant) -> Event {
  name = command.name
  attempt: Attempt? = if command.max_tries > 1 {
    Attempt { number: @tokens[lane].failed_tries + 1, of: command.max_tries }
  } else {
    none
  }

  :started(Activation {
    number: @launches + 1,
    lane,
    kind,
    name,
    command: name,
    start: now.time,
    attempt,
  })
}

// The command has ended badly, or has reached its timeout.
fn Referee.note_mishap(edit self, lane: Size, command: Command, reason: Str, now: Duration) {
  edit token = @tokens[lane]
  if @verdict is not none or token.failed_tries + 1 >= command.max_tries { return @give_up(reason) }

  token.failed_tries += 1
  token.next_try = now + command.delay
}

fn Referee.give_up(edit self, reason: Str) {
  if @verdict is none {
    @verdict = :failed
    @reason = reason
    @is_failure_step_owed = true
  }

  @is_failure_step_running = false
}

// What has to be recorded if the lane's command ends like this.
pub fn Referee.end_of(self, lane: Size, exit: Exit, now: Instant) -> Event {
  process = @processes[lane]
  outcome: Outcome = process.stopped_as else match (process.activation.kind, exit) {
    (:step, :code(0)) => :succeeded
    (:step, :code(code)) if process.command.allowed.has(code) => :allowed
    (:condition, :code(0)) => :met
    (:condition, :code(code)) if process.command.allowed.has(code) => :not_met
    else => :failed
  }

  duration = now.elapsed - process.since
  :ended(Ended { activation: process.activation, end: now.time, duration, outcome, exit })
}

// Whether the operator's request would change anything.
pub fn Referee.heeds(self, request: Event) -> Bool {
  match request {
    :paused => not @is_paused
    :resumed => @is_paused
    else => @verdict != :aborted
  }
}

pub fn Referee.note(edit self, event: Event, now: Duration) {
  match event {
    :started(activation) => @note_start(activation, now)
    :ended(ended) => @note_end(ended, now)
    :timed_out(activation) => {
      @processes[activation.lane].stopped_as = :timed_out
      command = @processes[activation.lane].command
      @note_mishap(activation.lane, command, "{activation.name} timed out", now)
    }
    :stopping(activation) => {
      edit process = @processes[activation.lane]
      process.is_told_to_stop = true
      process.stopped_as = process.stopped_as else :stopped
    }
    :split(site) => if @part_at(site.lane) is :split(split) {
      @tokens[site.lane].is_split = true
      @codes.retain((step, _) => not split.steps.has(step))
      for branch in split.branches { @send(branch.number, branch.first, now) }
    }
    :arrived(site) => @tokens[site.lane].has_arrived = true
    :converged(site) => if @part_at(site.lane) is :split(split) {
      for branch in split.branches { @tokens.swap_remove(branch.number) }

      @send(site.lane, split.after, now)
    }
    :selected(selected) => if @part_at(selected.lane) is :select(select) {
      for arm in select.arms {
        if arm.line == selected.branch { @send(selected.lane, arm.first, now) }
      }
    }
    :waiting(waiting) => if @part_at(waiting.lane) is :select(select) {
      edit token = @tokens[waiting.lane]
      token.next_round = if token.answers.is_empty() { now } else { now + select.interval }
      token.answers.clear()
      token.rounds += 1
    }
    :wait_timed_out(site) => @give_up("the wait at line {site.line} timed out")
    :stuck => @give_up("the chart is stuck")
    :paused => @is_paused = true
    :resumed => {
      @is_paused = false
      @launches_before_resume = @launches
      for _, edit token in @tokens {
        token.since = now
        token.answers.clear()
        token.next_round = token.next_round.map(_ => now)
      }
    }
    :aborted => {
      @verdict = :aborted
      @is_failure_step_owed = false
      @is_failure_step_running = false
    }
    :finished(_) => @has_finished = true
    :continued(continued) => @note_continuation(continued, now)
  }
}

fn Referee.note_start(edit self, activation: Activation, now: Duration) {
  lane = activation.lane
  command = if @verdict is not none {
    @is_failure_step_owed = false
    @is_failure_step_running = true
    @calls_for_force.add(activation.name)
    @sketch.failure_step else panic("only a failure step is due")
  } else if @part_at(lane) is :step(step, _) {
    @codes.swap_remove(step.name)
    @started.add(step.name)
    step
  } else {
    @tokens[lane].next_round = none
    @sketch.conditions[activation.name]
  }

  @launches += 1
  @processes[lane] = Process { activation, command, since: now }
}

fn Referee.note_end(edit self, ended: Ended, now: Duration) {
  Activation { number, lane, kind, name, .. } = ended.activation
  process = @processes.swap_remove(lane) else panic("it was running")
  @is_failure_step_running = false

  // The runner only sends SIGKILL at the end of a grace. Any other may have hit the helper.
  if ended.exit is :killed_at_start | :killed_in_grace
      or (ended.exit is :signal(9) and not process.is_told_to_stop) {
    @give_up("{name} failed ({ended.exit})")
    if kind is :step { @killed.add(name) }
  }

  if ended.outcome is :failed {
    @note_mishap(lane, process.command, "{name} failed ({ended.exit})", now)
  }

  if ended.exit is :unknown { @give_up("{name} couldn't be killed") }
  if ended.exit is :unknown { @is_failure_step_owed = false }
  if ended.exit is :unknown and kind is :step { @calls_for_force.add(name) }

  if @part_at(lane) is :step(step, after) {
    if step.name == name and ended.outcome is :succeeded | :allowed and ended.exit is :code(code) {
      @codes[name] = code
      @send(lane, after, now)
    }
  } else if @verdict is none and number > @launches_before_resume {
    // The plant may have been changed in the pause, so only a later look at it counts.
    @tokens[lane].answers[name] = ended.outcome is :met
  }
}

// The rest is about continuing.

fn Referee.line_of(self, point: Point) -> Int? {
  match @sketch.parts[point] {
    :step(command, _) => command.line
    :split(split) => split.line
    :select(select) => select.line
    :skip(_) | :branch_end(_) | :chart_end => none
  }
}

// The branches whose tokens this one waits for, at any depth.
fn Referee.awaited(self, branch: Size) -> List<Size> {
  :split(split) = @part_at(branch) else return []
  if not @tokens[branch].is_split { return [] }

  split.branches.flat_map(inner => @awaited(inner.number) + [inner.number])
}

// The line at which this token itself would go on.
fn Referee.next_line(self, branch: Size) -> Int? {
  token = @tokens[branch]
  if not token.is_split { return @line_of(token.point) }

  :split(split) = @part_at(branch) else panic("it has split")
  if @awaited(branch).any(inner => @next_line(inner) is not none) { return none }

  @line_of(@past_skips(split.after))
}

pub fn Referee.plan(self) -> List<Int> {
  @tokens.filter_map((branch, _) => @next_line(branch)).sorted()
}

fn Referee.step_named(self, name: Str) -> PlacedStep? {
  try @sketch.steps.first_where(step => step.command.name == name)
}

pub fn Referee.may_mark_done(self, name: Str) -> Bool {
  @step_named(name) is some(step) and @plan().has(step.command.line)
}

pub fn Referee.may_redo(self, name: Str) -> Bool {
  step = @step_named(name) else return false
  token = @tokens.get(step.branch) else return false
  (@started.has(name) or @marked_done.has(name))
    and step.command.line <= (@line_of(token.point) else Int.max_value())
}

pub fn Referee.allows(self, asked: Continued) -> Bool {
  is_safe = @has_finished and @calls_for_force.is_empty() and @killed.is_empty()
  if not asked.force and not is_safe { return false }
  if not asked.done.all(name => @may_mark_done(name)) { return false }
  if not asked.redo.all(name => @may_redo(name)) { return false }

  branches = (asked.done + asked.redo).filter_map(name => @step_named(name)?.branch)
  dropped = branches.flat_map(branch => @awaited(branch))
  Set.of(branches).size == branches.size and not branches.any(branch => dropped.has(branch))
}

fn Referee.note_continuation(edit self, continued: Continued, now: Duration) {
  for _, edit token in @tokens {
    Token { point, is_split, has_arrived, .. } = copy token
    token = Token { point, since: now, is_split, has_arrived }
  }

  for name in continued.done + continued.redo {
    step = @step_named(name) else panic("it was allowed")
    for branch in @awaited(step.branch) { @tokens.swap_remove(branch) }

    if continued.done.has(name) and @sketch.parts[step.point] is :step(_, after) {
      @codes[name] = 0
      @send(step.branch, after, now)
    } else {
      for undone in @sketch.steps_from(step) { @codes.swap_remove(undone) }

      @send(step.branch, step.point, now)
    }
  }

  self = Referee {
    sketch: @sketch,
    tokens: @tokens,
    codes: @codes,
    launches: @launches,
    started: @started,
    marked_done: @marked_done.union(Set.of(continued.done)),
  }
}
