// Each test plays the commands by hand, and expects all of the moves that follow.
import /test/instants { at }
import ./parser
import ./report

type Play { run: Run, elapsed: Duration = 0s }

fn Play.new(chart_text: Str) -> Play { Play { run: Run.new(parser.parse(chart_text)) } }

fn Play.now(self) -> Instant { at(@elapsed) }

// Makes every move that can be made now.
fn Play.moves(edit self) -> Text {
  var moves = List<Text>()
  while @run.next(@now()) is some(event) { moves.push(report.describe(event)) }

  moves.join(", ")
}

fn Play.wait(edit self, time: Duration) -> Text {
  @elapsed += time
  @moves()
}

fn Play.end(edit self, name: Str, exit: Exit = :code(0)) -> Text {
  job = @run.jobs.values().first_where(job => job.activation.name == name)
    else return "{name} isn't running"
  ended = report.describe(@run.end_job(job.activation.lane, exit, @now()))
  moves = @moves()
  if moves.is_empty() { ended } else { "{ended}, {moves}" }
}

const two_steps = """
  step a
    run x
    timeout 10s
    allow 3
  step b
    run x
  failure step undo
    run x
    timeout 5s
  """

test "steps run one after another" {
  var play = Play(two_steps)
  expect play.moves() == "a started"
  expect play.end("a") == "a succeeded, b started"
  expect play.wait(1000h) == ""
  expect play.end("b") == "b succeeded, run completed"
}

test "an allowed exit code lets the chart go on" {
  var play = Play(two_steps)
  _ = play.moves()
  expect play.end("a", :code(3)) == "a ended (exit code 3), b started"
}

test "any other end leads to the failure step" {
  exit = each(Exit.code(1), Exit.signal(3), Exit.error("no shell"))
  var play = Play(two_steps)
  _ = play.moves()
  expect play.end("a", exit) == "a failed ({exit}), undo started"
  expect play.end("undo") == "undo succeeded, run failed: a failed ({exit})"
}

test "without a failure step, a failure ends the run" {
  var play = Play("step a\n run x\nstep b\n run x")
  _ = play.moves()
  expect play.end("a", :code(1)) == "a failed (exit code 1), run failed: a failed (exit code 1)"
}

test "a step that reaches its timeout has timed out, however it then exits" {
  var play = Play(two_steps)
  _ = play.moves()
  expect play.run.wake_time() == 10s
  expect play.wait(10s - 1us) == ""
  expect play.wait(1us) == "a reached its timeout, a is being stopped"
  expect play.run.wake_time() is none
  expect play.end("a") == "a timed out (exit code 0), undo started"
}

test "the failure step can time out too, and isn't run again" {
  var play = Play(two_steps)
  _ = play.moves()
  _ = play.end("a", :code(1))
  expect play.wait(5s) == "undo reached its timeout, undo is being stopped"
  expect play.end("undo", :signal(15))
    == "undo timed out (signal 15), run failed: a failed (exit code 1)"
}

test "the failure step doesn't start beside a command that couldn't be killed" {
  var play = Play(two_steps)
  _ = play.moves()
  _ = play.wait(10s)
  expect play.end("a", :unknown) == "a timed out (couldn't be killed), run failed: a timed out"
}

const nested_splits = """
  parallel
    branch
      step a
        run x
      step b
        run x
    branch
      parallel
        branch
          step c
            run x
            timeout 10s
        branch
          step d
            run x
            timeout 10s
  step last
    run x
  failure step undo
    run x
  """

test "a convergence waits for every branch" {
  var play = Play(nested_splits)
  expect play.moves() == "split at line 1, a started, split at line 8, c started, d started"
  expect play.end("d") == "d succeeded, branch at line 13 is done"
  expect play.end("a") == "a succeeded, b started"
  expect play.end("c")
    == "c succeeded, branch at line 9 is done, split at line 8 converged, branch at line 7 is done"
  expect play.end("b")
    == "b succeeded, branch at line 2 is done, split at line 1 converged, last started"
}

test "the failure step waits until the siblings at every level have stopped" {
  var play = Play(nested_splits)
  _ = play.moves()
  expect play.wait(10s)
    == "c reached its timeout, a is being stopped, c is being stopped, d is being stopped"
  expect play.end("c", :signal(15)) == "c timed out (signal 15)"
  expect play.end("a") == "a stopped (exit code 0)"
  expect play.end("d", :signal(9)) == "d stopped (signal 9), undo started"
  expect play.end("undo") == "undo succeeded, run failed: c timed out"
}

test "a step that fails stops its siblings too" {
  var play = Play(nested_splits)
  _ = play.moves()
  _ = play.end("d")
  expect play.end("a", :code(1)) == "a failed (exit code 1), c is being stopped"
  expect play.end("c", :signal(15)) == "c stopped (signal 15), undo started"
}

const three_ways = """
  step test
    run x
    allow any
  select
    when test exited 75
      goto test
    when test failed and not test exited 2
      step repair
        run x
    when test failed
    otherwise
      step ship
        run x
  step last
    run x
  """

test "a select takes only the first branch whose condition is true" {
  (code, expected) = each(
    (75, "took the branch at line 5, test started"),
    (1, "took the branch at line 7, repair started"),
    (2, "took the branch at line 10, last started"),
    (0, "took the branch at line 11, ship started"),
  )
  var play = Play(three_ways)
  _ = play.moves()
  expect play.end("test", :code(code)).cut_text(", ").1 == expected
}

test "after its branch, a token skips the rest of the select" {
  var play = Play(three_ways)
  _ = play.moves()
  _ = play.end("test", :code(1))
  expect play.end("repair") == "repair succeeded, last started"
}

test "a branch can wait for a sibling's step, and does so again in each round of a loop" {
  var play = Play("""
    step top
      run x
    parallel
      branch
        select
          when a succeeded
      branch
        step a
          run x
    goto top
    """)
  _ = play.moves()
  for _ in 0..2 {
    expect play.end("top") == "top succeeded, split at line 3, waiting at line 5, a started"
    expect play.end("a")
      == "a succeeded, took the branch at line 6, branch at line 4 is done, "
        + "branch at line 7 is done, split at line 3 converged, top started"
  }
}

test "a step that runs again has neither succeeded nor failed" {
  (condition, code) = each(("a succeeded", 0), ("a failed", 1), ("a exited 1", 1))
  var play = Play("""
    parallel
      branch
        step a
          run x
          allow 1
        goto a
      branch
        step b
          run x
        wait until {condition}
    """)
  _ = play.moves()
  expect play.end("a", :code(code)).ends_with(", a started")
  expect play.end("b") == "b succeeded, waiting at line 10"
}

test "a chart that can never go on fails" {
  var play = Play("step a\n run x\n allow 1\nselect\n when a failed")
  _ = play.moves()
  expect play.end("a")
    == "a succeeded, waiting at line 4, nothing can happen any more, run failed: the chart is stuck"
}

const hot_or_cold = """
  select
    when hot
      step cool
        run x
    when cold and not hot
      step heat
        run x
    every 3s
    timeout 1m
  condition hot
    run x
    timeout 10s
  condition cold
    run x
  """

test "a later condition isn't read if an earlier one is true" {
  var play = Play(hot_or_cold)
  expect play.moves() == "hot started"
  expect play.end("hot") == "hot is true, took the branch at line 2, cool started"
}

test "each round reads each condition once, from the top" {
  var play = Play(hot_or_cold)
  _ = play.moves()
  expect play.end("hot", :code(1)) == "hot is false, cold started"
  expect play.end("cold", :code(1)) == "cold is false, waiting at line 1"
  expect play.run.wake_time() == 3s
  expect play.wait(2s) == "" and play.wait(1s) == "hot started"
  expect play.end("hot", :code(1)) == "hot is false, cold started"
  expect play.end("cold") == "cold is true, took the branch at line 5, heat started"
}

test "a condition that gives no answer isn't taken for false" {
  exit = each(Exit.code(126), Exit.code(127), Exit.signal(9), Exit.error("no shell"))
  var play = Play(hot_or_cold)
  _ = play.moves()
  expect play.end("hot", exit) == "hot failed ({exit}), run failed: hot failed ({exit})"
}

test "a condition isn't taken for false when the shell reports that it was killed" {
  var play = Play(hot_or_cold)
  _ = play.moves()
  expect play.end("hot", :code(137))
    == "hot failed (exit code 137), run failed: hot failed (exit code 137)"
}

test "a condition that breaks isn't taken for false" {
  var play = Play(hot_or_cold)
  _ = play.moves()
  expect play.end("hot", :code(2))
    == "hot failed (exit code 2), run failed: hot failed (exit code 2)"
}

// What follows when the condition of a wait, which has this setting, exits with this code.
fn after_answer(test: Str, setting: Str, code: Int) -> Text {
  var play = Play("wait until {test}\nstep go\n run x\ncondition up\n run x\n {setting}")
  _ = play.moves()
  play.end("up", :code(code))
}

test "a condition is false on 1 and the codes that it allows, and fails on the rest" {
  code = each(0..=255)
  (setting, is_allowed) = each(
    ("", false),
    ("allow 0", false),
    ("allow 7 22", code == 7 or code == 22),
    ("allow any", code < 126 or code == 128 or code > 192),
  )
  taken = "took the branch at line 1, go started"
  failed = "up failed (exit code {code})"
  expect (after_answer("up", setting, code), after_answer("not up", setting, code))
    == if code == 0 {
      ("up is true, {taken}", "up is true, waiting at line 1")
    } else if code == 1 or is_allowed {
      ("up is false, waiting at line 1", "up is false, {taken}")
    } else {
      ("{failed}, run failed: {failed}", "{failed}, run failed: {failed}")
    }
}

test "a condition can time out" {
  var play = Play(hot_or_cold)
  _ = play.moves()
  expect play.wait(10s) == "hot reached its timeout, hot is being stopped"
}

test "a wait's timeout counts from its first round" {
  var play = Play(hot_or_cold)
  _ = play.moves()
  for name in ["hot", "cold"] { _ = play.end(name, :code(1)) }

  _ = play.wait(3s)
  _ = play.end("hot", :code(1))
  expect play.run.wake_time() == 1m
  expect play.wait(57s) == "the wait at line 1 reached its timeout, cold is being stopped"
}

test "a pause holds new activations, and lets running steps end" {
  var play = Play(two_steps)
  _ = play.moves()
  expect play.run.pause() == :paused and play.run.pause() is none
  expect play.end("a") == "a succeeded" and play.wait(1h) == ""
  expect play.run.resume(play.now()) == :resumed and play.run.resume(play.now()) is none
  expect play.moves() == "b started"
}

test "a step still times out in a pause, but the failure step is held" {
  var play = Play(two_steps)
  _ = play.moves()
  _ = play.run.pause()
  expect play.wait(10s) == "a reached its timeout, a is being stopped"
  expect play.end("a", :signal(15)) == "a timed out (signal 15)"
  _ = play.run.resume(play.now())
  expect play.moves() == "undo started"
}

test "after a pause, a select reads its conditions again and has its whole timeout" {
  var play = Play(hot_or_cold)
  _ = play.moves()
  _ = play.run.pause()
  expect play.end("hot") == "hot is true"
  expect play.run.wake_time() is none and play.wait(1h) == ""
  _ = play.run.resume(play.now())
  expect play.moves() == "hot started"
}

test "a condition that was running all through a pause is read again" {
  var play = Play(hot_or_cold)
  _ = play.moves()
  _ = play.run.pause()
  _ = play.run.resume(play.now())
  expect play.end("hot") == "hot is true, hot started"
  expect play.end("hot") == "hot is true, took the branch at line 2, cool started"
}

test "an abort stops everything, and doesn't run the failure step" {
  var play = Play(nested_splits)
  _ = play.moves()
  _ = play.end("d")
  expect play.run.abort() == :aborted and play.run.abort() is none
  expect play.moves() == "a is being stopped, c is being stopped"
  _ = play.end("a", :signal(15))
  expect play.end("c", :signal(15)) == "c stopped (signal 15), run aborted"
}

test "an abort stops the failure step" {
  var play = Play(two_steps)
  _ = play.moves()
  _ = play.end("a", :code(1))
  _ = play.run.abort()
  expect play.moves() == "undo is being stopped"
  expect play.end("undo", :signal(15))
    == "undo stopped (signal 15), run aborted: a failed (exit code 1)"
}

// Continues a run that has stopped, and makes its first moves.
fn Play.go_on(edit self, done: [Text] = []) -> Text {
  @run = @run.continued(@run.chart, latest_rules, @now())
  @run.follow_marks(done, [], @now())
  @moves()
}

// Ends a command, before the engine has had the chance to move.
fn Play.end_at_once(edit self, name: Str, exit: Exit) {
  job = @run.jobs.values().first_where(job => job.activation.name == name) else panic("it runs")
  _ = @run.end_job(job.activation.lane, exit, @now())
}

test "a continuation starts an unfinished step again, with its whole timeout" {
  var play = Play(two_steps)
  _ = play.moves()
  _ = play.wait(each(9s, 10s))
  _ = play.end("a", :code(1))
  _ = play.end("undo")
  expect play.go_on() == "a started"
  expect play.run.jobs[0].activation.number == 3
  expect play.wait(10s - 1us) == ""
  expect play.end("a") == "a succeeded, b started"

  // The failure step runs again, and the reason is the new one.
  expect play.end("b", :code(2)) == "b failed (exit code 2), undo started"
  expect play.end("undo") == "undo succeeded, run failed: b failed (exit code 2)"
  expect play.go_on() == "b started"
}

test "a failure step that ends just after an abort doesn't finish the step that failed" {
  var play = Play(two_steps)
  _ = play.moves()
  _ = play.end("a", :code(1))
  _ = play.run.abort()
  expect play.end("undo") == "undo succeeded, run aborted: a failed (exit code 1)"
  expect play.go_on() == "a started"
}

const three_at_once = """
  step fill
    run x
  parallel
    branch
      step heat
        run x
        allow 3
      step hold
        run x
    branch
      step dose
        run x
      wait until heat exited 3
    branch
      step vent
        run x
  step empty
    run x
  """

// Dose fails, heat ends just after that, and vent is stopped.
fn failed_plant() -> Play {
  var play = Play(three_at_once)
  _ = play.moves()
  _ = play.end("fill")
  play.end_at_once("dose", :code(1))
  expect play.end("heat", :code(3)) == "heat ended (exit code 3), vent is being stopped"
  expect play.end("vent") == "vent stopped (exit code 0), run failed: dose failed (exit code 1)"
  play
}

test "a step that ends just after the failure is finished, and its exit code counts" {
  var play = failed_plant()
  expect play.go_on() == "hold started, dose started, vent started"
  expect play.end("dose") == "dose succeeded, took the branch at line 13, branch at line 10 is done"
}

test "a branch that has arrived isn't run again, and a continuation isn't paused" {
  var play = failed_plant()
  _ = play.go_on()
  _ = play.end("hold")
  _ = play.end("dose")
  _ = play.run.pause()
  _ = play.end("vent", :code(1))
  expect play.go_on() == "vent started"
  expect play.end("vent")
    == "vent succeeded, branch at line 14 is done, split at line 3 converged, empty started"
}

test "a select keeps a branch that it took, and otherwise starts over" {
  var play = Play("""
    select
      timeout 10s
      when hot and wet
        step cool
          run x
    condition hot
      run x
    condition wet
      run x
    """)
  _ = play.moves()
  _ = play.end("hot")
  _ = play.wait(10s)
  _ = play.end("wet")
  expect play.go_on() == "hot started"
  expect play.run.wake_time() == 20s
  _ = play.end("hot")
  _ = play.end("wet")
  _ = play.end("cool", :code(1))
  expect play.go_on() == "cool started"
}

test "a step that's marked done has succeeded" {
  var play = Play("step a\n run x\nwait until a succeeded")
  _ = play.moves()
  _ = play.end("a", :code(1))
  expect play.go_on(done: ["a"]) == "took the branch at line 3, run completed"
}

test "the step after a split can be marked done once every branch has finished" {
  var play = Play("parallel\n branch\n  step a\n   run x\nstep b\n run x\nstep c\n run x")
  _ = play.moves()
  _ = play.run.abort()
  if each(true, false) {
    expect play.end("a") == "a succeeded, run aborted"
    expect play.go_on(done: ["b"]) == "c started"
  } else {
    _ = play.end("a", :code(1))
    expect play.go_on(done: ["b"]) fails Refusal { .. }
  }
}

const flaky_push = """
  parallel
    branch
      step push
        run x
        timeout 10s
        allow 3
        retry 2 after 5s
    branch
      step index
        run x
      select
        when push exited 3
        when push succeeded
        when push failed
  failure step undo
    run x
  """

// Push has failed once, at 1s, and index is running.
fn between_tries() -> Play {
  var play = Play(flaky_push)
  _ = play.moves()
  _ = play.wait(1s)
  exit = each(Exit.code(1), Exit.code(137), Exit.signal(15), Exit.error("no shell"))
  expect play.end("push", exit) == "push failed ({exit})"
  play
}

test "a step is tried again after its delay, and tests see only its last exit code" {
  (code, outcome, line) = each((0, "succeeded", 13), (3, "ended (exit code 3)", 12))
  var play = between_tries()
  expect play.end("index") == "index succeeded, waiting at line 11"
  expect play.run.wake_time() == 6s
  expect play.wait(5s - 1us) == "" and play.wait(1us) == "push started on try 2 of 3"
  expect play.run.wake_time() == 16s
  expect play.end("push", :code(code))
    .starts_with("push {outcome} on try 2 of 3, took the branch at line {line}, ")
}

test "the chart fails when the last try does" {
  var play = between_tries()
  _ = play.wait(5s)
  expect play.end("push", :code(1)) == "push failed (exit code 1) on try 2 of 3"
  expect play.wait(5s) == "push started on try 3 of 3"
  expect play.end("push", :code(2))
    == "push failed (exit code 2) on try 3 of 3, index is being stopped"
  expect play.end("index", :signal(15)) == "index stopped (signal 15), undo started"
  expect play.end("undo") == "undo succeeded, run failed: push failed (exit code 2)"
}

test "a pause holds the next try, and changes neither when it's due nor its number" {
  var play = between_tries()
  _ = play.run.pause()
  pause = each(2s, 1h)
  expect play.wait(pause) == ""
  _ = play.run.resume(play.now())
  if pause < 5s { expect play.wait(3s - 1us) == "" }

  expect play.wait(1us) == "push started on try 2 of 3"
}

test "there's no more trying once the chart has failed or been aborted" {
  var play = between_tries()
  if each(true, false) {
    expect play.end("index", :code(1)) == "index failed (exit code 1), undo started"
  } else {
    _ = play.run.abort()
    expect play.moves() == "index is being stopped"
  }

  expect play.wait(1h) == ""
}

test "the count starts afresh when a token comes back to the step" {
  var play = Play("step a\n run x\n retry 1\ngoto a")
  _ = play.moves()
  for _ in 0..3 {
    expect play.end("a", :code(1)) == "a failed (exit code 1), a started on try 2 of 2"
    expect play.end("a") == "a succeeded on try 2 of 2, a started"
  }
}

test "the count starts afresh in a continuation, whose first try has no delay" {
  var play = between_tries()
  _ = play.end("index", :code(1))
  _ = play.end("undo")
  expect play.go_on() == "push started, index started"
  _ = play.end("push", :code(1))
  expect play.wait(5s) == "push started on try 2 of 3"
}

test "a delay may be as long as any time" {
  var play = Play("step a\n run x\n retry 1 after 10000y")
  _ = play.moves()
  _ = play.wait(1h)
  expect play.end("a", :code(1)) == "a failed (exit code 1)" and play.wait(1000000h) == ""
}

test "a try that times out is stopped alone, and the next is due from its timeout" {
  time_to_stop = each(2s, 8s)
  var play = Play(flaky_push)
  _ = play.moves()
  expect play.wait(10s) == "push reached its timeout, push is being stopped"
  expect play.run.wake_time() is none
  expect play.end("index") == "index succeeded, waiting at line 11"
  expect play.wait(time_to_stop) == ""
  if time_to_stop < 5s {
    expect play.end("push") == "push timed out (exit code 0)" and play.wait(3s - 1us) == ""
    expect play.wait(1us) == "push started on try 2 of 3"
  } else {
    expect play.end("push") == "push timed out (exit code 0), push started on try 2 of 3"
  }

  expect play.run.wake_time() == play.elapsed + 10s
}

test "the chart fails as soon as the last try times out" {
  var play = between_tries()
  _ = play.wait(5s)
  _ = play.end("push", :code(1))
  _ = play.wait(5s)
  expect play.wait(10s)
    == "push reached its timeout on try 3 of 3, index is being stopped, "
      + "push is being stopped on try 3 of 3"
  _ = play.end("index")
  expect play.end("push").ends_with("undo started")
  expect play.end("undo") == "undo succeeded, run failed: push timed out"
}

test "a try that times out in a pause is stopped, and only once if the chart then fails" {
  var play = Play(flaky_push)
  _ = play.moves()
  _ = play.run.pause()
  expect play.wait(10s) == "push reached its timeout, push is being stopped"
  _ = play.run.resume(play.now())
  expect play.end("index", :code(1)) == "index failed (exit code 1)"
  expect play.end("push", :signal(15)) == "push timed out (signal 15), undo started"
}

test "nothing starts beside a try that couldn't be killed" {
  var play = Play(flaky_push)
  _ = play.moves()
  _ = play.wait(10s)
  expect play.end("push", :unknown) == "push timed out (couldn't be killed), index is being stopped"
  expect play.wait(1h) == ""
  expect play.end("index") == "index stopped (exit code 0), run failed: push couldn't be killed"
}

test "a try that gets a SIGKILL from elsewhere is the last, and the failure step runs" {
  var play = Play(flaky_push)
  _ = play.moves()
  if each(true, false) {
    expect play.end("push", :signal(9)) == "push failed (signal 9), index is being stopped"
  } else {
    _ = play.wait(10s)
    expect play.end("push", :killed_in_grace)
      == "push timed out (signal 9, before its grace was over), index is being stopped"
  }

  expect play.end("index", :signal(9)) == "index stopped (signal 9), undo started"
  expect play.run.hazards.reasons(latest_rules) == [
    "the failure step `undo` has started",
    "`push` got SIGKILL, or its helper did, so its work may still be running",
  ]
}

test "a try that the runner has to kill is followed by the next" {
  var play = Play(flaky_push)
  _ = play.moves()
  _ = play.wait(10s)
  _ = play.wait(5s)
  expect play.end("push", :signal(9)) == "push timed out (signal 9), push started on try 2 of 3"
}
