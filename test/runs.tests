// Runs the engine on generated charts, with random exits, delays and requests, and has a referee
// judge each of its moves.
import json
import random { Rng }
import /src/engine { Run }
import /src/events { Event, Exit, Instant, Outcome, Verdict, latest_rules }
import /src/journal { Header }
import /src/parser
import /src/replay
import ./referee { Process, Referee }
import ./sketch

// A chart may loop forever, so the operator aborts it after this many events.
const max_events = 150

type Game {
  run: Run,
  referee: Referee,
  rng: Rng,
  // The chance that a command ends badly. In many runs it's 0, so that they go deep.
  mishap_rate: F64,
  elapsed: Duration = 0s,
  events: List<(Instant, Event)> = [],
}

fn at(elapsed: Duration) -> Instant { Instant { time: Moment.epoch() + elapsed, elapsed } }

// Like the runner, it hears of exits and requests after a launch, or when the engine rests.
fn play(seed: u64) -> List<(Instant, Event)> {
  drawn = sketch.draw(seed)
  var rng = random.new(seed +% 1)
  mishap_rate = rng.choice([0.0, 0.0, 0.03, 0.2]) else panic("there are choices")
  end_rate = if rng.chance(0.3) { 0.1 } else { 0.5 }
  var game = Game {
    run: Run.new(parser.parse(drawn.text())),
    referee: Referee(drawn),
    rng,
    mishap_rate,
  }

  loop {
    if game.rng.chance(0.02) { game.elapsed += 2s }  // The runner stalls.

    due = game.referee.due_moves(at(game.elapsed))
    event = game.run.next(at(game.elapsed)) else {
      expect due == []
      game.check_wake_time()
      game.elapsed += game.rng.below(2) * 1s
      game.listen(end_rate)
      continue
    }

    expect due.has(event)
    game.record(event)
    if event is :finished(_) { return game.events }
    if event is :started(_) { game.listen(end_rate: 0.1) }
  }
}

fn Game.record(edit self, event: Event) {
  @referee.note(event, @elapsed)
  @events.push((at(@elapsed), event))
}

// The runner sleeps until then. If that's late it misses a timeout, and if it's early it spins.
fn Game.check_wake_time(self) {
  times = List.filled_by(sketch.longest_time.seconds(), index => @elapsed + (index + 1) * 1s)
  expect @run.wake_time() == times.first_where(time => not @referee.due_moves(at(time)).is_empty())
}

fn Game.listen(edit self, end_rate: F64) {
  now = at(@elapsed)
  for lane, process in copy @referee.processes {
    if not @rng.chance(end_rate) { continue }

    exit = @choose_exit(process)
    ended = @run.end_job(lane, exit, now)
    expect ended == @referee.end_of(lane, exit, now)
    @record(ended)
  }

  @hear_request(now)
  while @rng.chance(0.1) { @hear_request(now) }
}

fn Game.hear_request(edit self, now: Instant) {
  request: Event = match @rng.below(400) {
    _ if @events.size >= max_events => :aborted
    0 => :aborted
    1..=15 => :paused
    16..=100 => :resumed
    else => return
  }

  change = match request {
    :paused => @run.pause()
    :resumed => @run.resume(now)
    else => @run.abort()
  }

  expect change == if @referee.heeds(request) { request } else { none }
  if change is some(event) { @record(event) }
}

fn Game.choose_exit(edit self, process: Process) -> Exit {
  exits: List<Exit> = if process.is_told_to_stop {
    [:signal(15), :signal(15), :signal(9), :code(0), :code(1), :unknown]
  } else if @rng.chance(@mishap_rate) {
    sketch.exit_codes.map(code => Exit.code(code)) + [:signal(11), :error("no shell"), :unknown]
  } else if process.activation.kind is :condition and @rng.chance(0.5) {
    [:code(0), :code(1)]
  } else {
    process.command.allowed.map(code => Exit.code(code))
  }

  @rng.choice(exits) else panic("there are choices")
}

// To see a failing case's chart, run `stet eval test/sketch.tests 'draw(SEED).text()'`.
test "the engine makes the moves that are due, and no others" (seed: u64) {
  for offset in 0..10 { _ = play(seed +% u64(offset)) }
}

test "the trace of any run replays" (seed: u64) {
  header = Header { chart_file: "chart", chart: sketch.draw(seed).text(), rules: latest_rules }
  var trace_text = "{json.encode(header)}\n"
  played = play(seed)
  for index, (now, event) in played { trace_text += journal.entry_line(event, now, index + 1) }

  var timeline = ""
  replay.replay(trace_text, edit timeline)
  expect timeline.lines().size == played.size
}

// What's notable about an event, given those before it.
fn features(event: Event, earlier: [(Instant, Event)]) -> List<Text> {
  match event {
    :ended(ended) => ["outcome {ended.outcome.name}", "exit {ended.exit.name}"]
    :finished(finished) => ["verdict {finished.verdict.name}"]
    :started(activation) if activation.name == "undo" => ["failure step"]
    :waiting(waiting) if waiting.round > 2 => ["third round"]
    :converged(_) if earlier.any(((_, other)) => other == event) => ["convergence in a loop"]
    :converged(site) if site.lane > 0 => ["nested convergence"]
    else => [copy event.name]
  }
}

test "3,000 fixed runs are judged too, and they reach every kind of event many times" {
  var counts = Map<Text, Int>()
  for seed in 0..3000 {
    played = play(u64(seed))
    for index, (_, event) in played {
      for feature in features(event, played[..index]) { counts.increment(feature) }
    }
  }

  var wanted: List<Text> = [
    "timed_out",
    "stopping",
    "split",
    "arrived",
    "converged",
    "selected",
    "waiting",
    "wait_timed_out",
    "stuck",
    "paused",
    "resumed",
    "aborted",
    "exit signal",
    "exit error",
    "exit unknown",
    "failure step",
    "third round",
    "convergence in a loop",
    "nested convergence",
  ]
  wanted += Outcome.all
    .filter(outcome => outcome is not :lost)
    .map(outcome => "outcome {outcome.name}")
  wanted += Verdict.all.map(verdict => "verdict {verdict.name}")
  expect wanted.filter(feature => (counts.get(feature) else 0) < 10) == []
}
