// Runs the engine on generated charts, with random exits, delays and requests, and has a referee
// judge each of its moves.
import json
import random { Rng }
import /src/engine { Run }
import /src/events { Continued, Event, Exit, Instant, Outcome, Verdict, latest_rules }
import /src/history { History }
import /src/journal { Header }
import /src/parser
import /src/replay
import ./instants { at }
import ./referee { Process, Referee }
import ./sketch

// A chart may loop forever, so the operator aborts it after this many events.
const max_events = 150

type Game {
  run: Run,
  referee: Referee,
  rng: Rng,
  // The chance that a command ends badly. In many runs it's 0, so that they go deep.
  mishap_rate: F64,
  end_rate: F64,
  abort_after: Int = max_events,
  elapsed: Duration = 0s,
  events: List<(Instant, Event)> = [],
}

fn Game.new(seed: u64) -> Game {
  drawn = sketch.draw(seed)
  var rng = random.new(seed +% 1)
  mishap_rate = rng.choice([0.0, 0.0, 0.03, 0.2]) else panic("there are choices")
  end_rate = if rng.chance(0.3) { 0.1 } else { 0.5 }
  Game {
    run: Run.new(parser.parse(drawn.text())),
    referee: Referee(drawn),
    rng,
    mishap_rate,
    end_rate,
  }
}

fn play(seed: u64) -> List<(Instant, Event)> {
  var game = Game(seed)
  game.play_on()
  game.events
}

// Like the runner, it hears of exits and requests after a launch, or when the engine rests.
fn Game.play_on(edit self) {
  loop {
    if @rng.chance(0.02) { @elapsed += 2s }  // The runner stalls.

    due = @referee.due_moves(at(@elapsed))
    event = @run.next(at(@elapsed)) else {
      expect due == []
      @check_wake_time()
      @elapsed += @rng.below(2) * 1s
      @listen(@end_rate)
      continue
    }

    expect due.has(event)
    @record(event)
    if event is :finished(_) { return }
    if event is :started(_) { @listen(end_rate: 0.1) }
  }
}

fn Game.record(edit self, event: Event) {
  @referee.note(event, @elapsed)
  @events.push((at(@elapsed), event))
}

// The runner sleeps until then. If that's late it misses a timeout, and if it's early it spins.
fn Game.check_wake_time(self) {
  times = List.filled_by(sketch.longest_time.seconds(), index => @elapsed + (index + 1) * 1s)
  expect @run.wake_time() == times.first_where(time => not @referee.due_moves(at(time)).is_empty())
}

fn Game.listen(edit self, end_rate: F64) {
  now = at(@elapsed)
  for lane, process in copy @referee.processes {
    if not @rng.chance(end_rate) { continue }

    exit = @choose_exit(process)
    ended = @run.end_job(lane, exit, now)
    expect ended == @referee.end_of(lane, exit, now)
    @record(ended)
  }

  @hear_request(now)
  while @rng.chance(0.1) { @hear_request(now) }
}

fn Game.hear_request(edit self, now: Instant) {
  request: Event = match @rng.below(400) {
    _ if @events.size >= @abort_after => :aborted
    0 => :aborted
    1..=15 => :paused
    16..=100 => :resumed
    else => return
  }

  change = match request {
    :paused => @run.pause()
    :resumed => @run.resume(now)
    else => @run.abort()
  }

  expect change == if @referee.heeds(request) { request } else { none }
  if change is some(event) { @record(event) }
}

fn Game.choose_exit(edit self, process: Process) -> Exit {
  exits: List<Exit> = if process.is_told_to_stop {
    [:signal(15), :signal(15), :signal(9), :killed_in_grace, :code(0), :code(1), :unknown]
  } else if @rng.chance(@mishap_rate) {
    sketch.exit_codes.map(code => Exit.code(code))
      + [:signal(9), :signal(11), :killed_at_start, :error("no shell"), :unknown]
  } else if process.command.max_tries > 1 and @rng.chance(0.4) {
    [:code(2), :signal(11)]
  } else if process.activation.kind is :condition and @rng.chance(0.5) {
    [:code(0), :code(1)]
  } else {
    process.command.allowed.map(code => Exit.code(code))
  }

  @rng.choice(exits) else panic("there are choices")
}

// To see a failing case's chart, run `stet eval test/sketch.tests 'draw(SEED).text()'`.
test "the engine makes the moves that are due, and no others" (seed: u64) {
  for offset in 0..10 { _ = play(seed +% u64(offset)) }
}

fn Game.trace_text(self) -> Text {
  header = Header { chart_file: "chart", chart: @referee.sketch.text(), rules: latest_rules }
  var text = "{json.encode(header)}\n"
  for index, (now, event) in @events { text += journal.entry_line(event, now, index + 1) }

  text
}

fn Game.check_replay(self) {
  var timeline = ""
  replay.replay(@trace_text(), edit timeline)
  expect timeline.lines().size == @events.size
}

test "the trace of any run replays" (seed: u64) {
  var game = Game(seed)
  game.play_on()
  game.check_replay()
}

// What's notable about an event, given those before it.
fn features(event: Event, earlier: [(Instant, Event)]) -> List<Text> {
  match event {
    :ended(ended) => ["outcome {ended.outcome.name}", "exit {ended.exit.name}"]
    :finished(finished) => ["verdict {finished.verdict.name}"]
    :started(activation) if activation.name == "undo" => ["failure step"]
    :started(activation) if activation.attempt is some(attempt) and attempt.number > 1 => {
      cause = earlier.last_where(
        ((_, other)) => other is :ended(ended) and ended.activation.name == activation.name
      )
      some((_, :ended(last))) = cause else panic("a retry follows a try")
      ["try {attempt.number}", "retry when {last.outcome.name}"]
    }
    :waiting(waiting) if waiting.round > 2 => ["third round"]
    :converged(_) if earlier.any(((_, other)) => other == event) => ["convergence in a loop"]
    :converged(site) if site.lane > 0 => ["nested convergence"]
    else => [copy event.name]
  }
}

test "3,000 fixed runs are judged too, and they reach every kind of event many times" {
  var counts = Map<Text, Int>()
  for seed in 0..3000 {
    played = play(u64(seed))
    for index, (_, event) in played {
      for feature in features(event, played[..index]) { counts.increment(feature) }
    }
  }

  var wanted: List<Text> = [
    "timed_out",
    "stopping",
    "split",
    "arrived",
    "converged",
    "selected",
    "waiting",
    "wait_timed_out",
    "stuck",
    "paused",
    "resumed",
    "aborted",
    "exit signal",
    "exit killed_at_start",
    "exit killed_in_grace",
    "exit error",
    "exit unknown",
    "failure step",
    "third round",
    "try 4",
    "retry when failed",
    "retry when timed_out",
    "convergence in a loop",
    "nested convergence",
  ]

  // Only a continuation loses a command.
  wanted += Outcome.all
    .filter(outcome => outcome is not :lost)
    .map(outcome => "outcome {outcome.name}")
  wanted += Verdict.all.map(verdict => "verdict {verdict.name}")
  expect wanted.filter(feature => (counts.get(feature) else 0) < 10) == []
}

// Plays a run that's continued up to three times. Its runner is often killed at a random event.
fn play_continued(seed: u64) -> Game {
  var game = Game(seed)
  game.play_on()
  for _ in 0..3 {
    if game.rng.chance(0.5) { game.forget_after(game.rng.below(game.events.size + 1)) }
    if game.events.last() is some((_, :finished(finished))) and finished.verdict is :completed {
      break
    }

    game.take_up()
    game.abort_after = game.events.size + 40
    game.listen(end_rate: 0.0)
    game.play_on()
  }

  game
}

fn Game.forget_after(edit self, event_count: Size) {
  @events.truncate(event_count)
  @referee = Referee(@referee.sketch)
  for (now, event) in @events { @referee.note(event, now.elapsed) }
}

// Continues from the trace, as the command does, with the first random options that are allowed.
fn Game.take_up(edit self) {
  var past = replay.read(@trace_text(), (_, _) => {})
  @elapsed = @events.last()?.0.elapsed else 0s
  expect past.elapsed == @elapsed
  for loss in past.lose_jobs(at(@elapsed)) { @record(loss) }

  expect @referee.processes.is_empty()
  expect past.run.lines_ahead() == @referee.plan()
  need = past.need_for_force() else ""
  expect need.contains("no recorded end") == not @referee.has_finished
  named = need.split('`').list()
  expect @referee.calls_for_force.all(step => named.has(step))
  expect @referee.killed.all(step => need.contains("`{step}` got SIGKILL"))
  expect named.size == 2 * (@referee.calls_for_force.size + @referee.killed.size) + 1

  loop {
    asked = @choose_options()
    is_allowed = is_taken_up(edit past, asked, at(@elapsed))
    expect is_allowed == @referee.allows(asked)
    if is_allowed {
      @run = past.run
      @record(:continued(asked))
      expect @run.lines_ahead() == @referee.plan()
      expect @run.exit_codes == @referee.codes
      return
    }
  }
}

fn is_taken_up(edit past: History, asked: Continued, now: Instant) -> Bool {
  past.take_up(asked, now) catch _ { return false }
  true
}

fn Game.choose_options(edit self) -> Continued {
  names = @referee.sketch.steps.map(step => step.command.name) + ["undo", "hot"]
  Continued {
    chart_file: "chart",
    chart: @referee.sketch.text(),
    is_chart_changed: false,
    rules: latest_rules,
    done: @choose_steps(names, names.filter(name => @referee.may_mark_done(name))),
    redo: @choose_steps(names, names.filter(name => @referee.may_redo(name))),
    force: @rng.chance(0.7),
    grace: 5s,
    watch: none,
  }
}

fn Game.choose_steps(edit self, names: [Text], likely: [Text]) -> List<Text> {
  rate = @rng.choice([0.0, 0.3, 0.9]) else panic("there are choices")
  var chosen = List<Text>()
  for name in likely + names.filter(_ => @rng.chance(0.02)) {
    if @rng.chance(rate) { chosen.push(name) }
  }

  chosen
}

test "a run that's continued makes the moves that are due, and its trace replays" (seed: u64) {
  play_continued(seed).check_replay()
}

// Without a goto or a --redo, a chart passes each step once, however often it's continued.
fn check_no_step_is_repeated(game: Game) {
  if game.referee.sketch.text().contains("goto") { return }

  var finished = Set<Text>()
  for (_, event) in game.events {
    match event {
      :continued(continued) if not continued.redo.is_empty() => finished.clear()
      :continued(continued) => finished.extend(continued.done)
      :ended(ended) if ended.outcome is :succeeded | :allowed => finished.add(ended.activation.name)
      :started(activation) => expect activation.name == "undo" or not finished.has(activation.name)
      else => {}
    }
  }
}

fn continuation_features(event: Event) -> List<Text> {
  match event {
    :ended(ended) if ended.outcome is :lost => ["lost {ended.activation.kind.name}"]
    :continued(continued) => [
      "{min(continued.done.size, 2)} done",
      "{min(continued.redo.size, 2)} redone",
    ]
    else => []
  }
}

test "1,500 fixed runs are continued, with every kind of option, and repeat no finished step" {
  var counts = Map<Text, Int>()
  for seed in 0..1500 {
    game = play_continued(u64(seed))
    check_no_step_is_repeated(game)
    for (_, event) in game.events {
      for feature in continuation_features(event) { counts.increment(feature) }
    }
  }

  wanted: List<Text> = ["lost step", "lost condition", "1 done", "2 done", "1 redone", "2 redone"]
  expect wanted.filter(feature => (counts.get(feature) else 0) < 10) == []
}
