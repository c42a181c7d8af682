// These tests run the real main on a simulated machine.
import exec { Script }
import json
import sim
import unix { SignalKind }
import server/scenarios {
  CommandResult, HostProcess, main_host, run_command, set_disk_fault, power_loss, start_command,
  wait, write_file,
}
import /test/machine { given, given_at_first, launched, saved_trace, story, takes, with_chart }
import ./requests { Request }

with scenarios

test "check accepts a good chart silently" {
  with_chart("step a\n  run x", () => { expect run_command("check chart") == CommandResult {} })
}

test "check says where a mistake is" {
  with_chart("# Nothing to run\nstep a", () => {
    expect run_command("check chart")
      == CommandResult { exit_code: 2, stderr: "stepchart: chart:2: `a` needs a `run` line\n" }
    expect run_command("check x")
      == CommandResult { exit_code: 2, stderr: "stepchart: x: no such file or folder\n" }
  })
}

test "check refuses a condition that allows 127, at its allow line" {
  text = """
    wait until up
    step go
      run true
    condition up
      allow 7
      run true
    condition ready
      run true
      allow 7 127
    wait until ready
    """
  message = "chart:9: 127 can't mean false, as the program couldn't be run or was killed"
  with_chart(text, () => {
    expect run_command("check chart")
      == CommandResult { exit_code: 2, stderr: "stepchart: {message}\n" }
  })
}

const build_and_ship = """
  step build
    run make
    timeout 1m
  step ship
    run upload
  failure step undo
    run tidy
  """

test "a run prints its progress, and not its steps' output" {
  with_chart(build_and_ship, () => {
    sim.set_max_delay(0ms)
    given("make", Script { steps: [:stdout("compiling\n"), :sleep(2s)] })
    given("upload", takes(10s))
    progress = [
      "    0.0s  build started\n",
      "    2.0s  build succeeded\n",
      "    2.0s  ship started\n",
      "   12.0s  ship succeeded\n",
      "   12.0s  run completed\n",
    ]
    expect run_command("run chart --out out") == CommandResult { stdout: progress.join("") }
  })
}

test "a step that ignores SIGTERM is killed after the grace period" {
  (grace, end) = each(("20s", " 80.0s"), ("2m", "180.0s"))
  with_chart(build_and_ship, () => {
    sim.set_max_delay(0ms)
    given("make", Script { steps: [:sleep(1h)], ignores_signals: true })
    given("tidy", takes(1s))
    ran = run_command("run chart --out out --grace {grace}")
    expect ran.exit_code == 1
    expect ran.stdout.contains("{end}  build timed out (signal 9)\n  {end}  undo started\n")
  })
}

const first_shell_pid = 4000002  // Its copier is started before it.

// Sets what /proc says of the first command's shell.
fn describe_shell(state: Str, caught_signals: Str) {
  write_file(
    "/proc/{first_shell_pid}/status",
    "Name:\tsh\nState:\t{state}\nSigIgn:\t0\nSigCgt:\t{caught_signals}\n",
  )
}

test "a shell gets SIGTERM alone only if it's suspended with no trap" {
  // The library sends these, and the last once the command has ended.
  library_stop = "cont to all, cont to all, kill to all"
  (state, caught_signals, expected) = each(
    ("T (stopped)", "0", "stop, stop to all, term, cont"),
    ("T (stopped)", "4000", "stop, stop to all, term to all, {library_stop}"),
    ("D (disk sleep)", "0", "stop, term to all, {library_stop}"),
  )
  with_chart("step a\n run x\n timeout 1m", () => {
    sim.set_max_delay(0ms)
    given("x", takes(1h))
    process = start_command("run chart --out out --grace 2m")
    wait(1s)
    describe_shell("R (running)", "0")
    wait(59.5s)
    describe_shell(state, caught_signals)
    expect process.wait_for_exit(1s) == 1
    sent = Exec.signal.calls.map(
      call => "{call.args.kind.name}{if call.args.group { " to all" } else { "" }}"
    )
    expect sent.join(", ") == expected
  })
}

test "a command that can't be started fails its step" {
  with_chart(build_and_ship, () => {
    given("make", Script { runnable: false })
    given("tidy", takes(1s))
    failed = "build failed (couldn't be run: /bin/sh isn't a program)"
    expect story(run_command("run chart --out out").stdout)
      == "build started, {failed}, undo started, undo succeeded, run failed: {failed}"
  })
}

test "the run goes on if its reader goes away" {
  with_chart(build_and_ship, () => {
    for command in ["make", "upload"] { given(command, takes(1s)) }
    process = start_command("run chart --out out")
    process.close_output()
    expect process.wait_for_exit(1m) == 0 and launched().last() == "upload"
    expect process.stderr().starts_with("stepchart: nothing more will be printed: ")
  })
}

fn trace_lines() -> List<Text> { saved_trace().lines().map(line => copy line) }

test "the trace has the chart, and each command's start, end and outcome" {
  with_chart("step a\n run x", () => {
    sim.set_max_delay(0ms)
    given("x", takes(2s, code: 3))
    _ = run_command("run chart --out out")
    lines = trace_lines().map(line => json.parse(line))
    expect lines.size == 4 and lines[0].at("chart").text() == "step a\n run x"
    expect lines[1..].map(line => copy line.at("event").text()) == ["started", "ended", "finished"]

    ended = lines[2]
    start = ended.at("activation").at("start").decode<Moment>()
    expect 2s <= ended.at("end").decode<Moment>() - start < 2.1s
    expect ended.at("activation").at("command").text() == "x"
    expect ended.at("outcome").text() == "failed" and ended.at("exit").at("code").int() == 3
  })
}

test "a trace is never overwritten" {
  with_chart(build_and_ship, () => {
    write_file("out/trace.jsonl", "last week's")
    expect run_command("run chart --out out")
      == CommandResult { exit_code: 2, stderr: "stepchart: out/trace.jsonl: it already exists\n" }
    expect trace_lines() == ["last week's"] and Exec.calls.is_empty()
  })
}

test "whatever takes a trace's place in a run, neither it nor the trace is lost" {
  // The new file has this much of the trace so far, and then some text of its own.
  kept_lines = each(0..=2)
  own_text = each("", "x", "another run's line\n")
  with_chart(build_and_ship, () => {
    for command in ["make", "upload"] { given(command, takes(10s)) }
    process = start_command("run chart --out out")
    wait(5s)
    other = trace_lines()[..kept_lines].map(line => "{line}\n").join("") + own_text
    _ = main_host().edit_disk(disk => disk.files.swap_remove("out/trace.jsonl"))
    write_file("out/trace.jsonl", other)

    expect process.wait_for_exit(1m) == if own_text.is_empty() { 0 } else { 4 }
    saved = saved_trace()
    expect saved.starts_with(other)
    whole = if own_text.is_empty() { saved } else { process.stderr() }
    expect whole.count(`"outcome":"succeeded"`) == 2 and whole.count(`"verdict":"completed"`) == 1
  })
}

test "a launch is in the trace if the runner is killed, or the power fails a second later" {
  is_killed = each(true, false)
  with_chart(build_and_ship, () => {
    given("make", takes(1h))
    process = start_command("run chart --out out")
    wait(if is_killed { 200ms } else { 1.2s })
    if is_killed { process.signal(:kill) } else { power_loss() }
    expect trace_lines().size == 2 and trace_lines()[1].contains(`"event":"started"`)
  })
}

test "a full disk doesn't stop the run or lose its trace" {
  has_room_again = each(true, false)
  with_chart(build_and_ship, () => {
    for command in ["make", "upload"] { given(command, takes(10s)) }
    process = start_command("run chart --out out")
    wait(5s)
    set_disk_fault(:full)
    wait(10s)
    if has_room_again { set_disk_fault(:ok) }

    expect process.wait_for_exit(1m) == if has_room_again { 0 } else { 4 }
    kept = if has_room_again { trace_lines().join("\n") } else { process.stderr() }
    expect kept.count(`"outcome":"succeeded"`) == 2 and kept.count(`"verdict":"completed"`) == 1
  })
}

fn outcomes() -> List<Text> {
  trace_lines().filter_map(line => json.parse(line).at("outcome").as_text().map(text => copy text))
}

test "a wait polls its condition quietly, and each poll is in the trace" {
  with_chart("condition up\n run ping\nwait until up\nstep a\n run x", () => {
    for command in ["ping", "x"] { given(command, Script {}) }
    given_at_first("ping", List.filled(2, Script { code: 1 }))

    expect story(run_command("run chart --out out").stdout)
      == "waiting at line 3, took the branch at line 3, a started, a succeeded, run completed"
    expect outcomes() == ["not_met", "not_met", "met", "succeeded"]
  })
}

test "a wait polls on through the codes that its condition allows, and its trace replays" {
  with_chart("condition up\n run curl\n allow 7 22\nwait until up\nstep a\n run x", () => {
    for command in ["curl", "x"] { given(command, Script {}) }
    given_at_first("curl", [7, 1, 22].map(code => Script { code }))

    expect run_command("run chart --out out").exit_code == 0
    expect outcomes() == ["not_met", "not_met", "not_met", "met", "succeeded"]
    expect run_command("replay out/trace.jsonl").exit_code == 0
  })
}

test "a condition that breaks stops all that's running, and then the failure step runs" {
  text = """
    parallel
      branch
        step build
          run make
      branch
        wait until not busy
        step ship
          run upload
    condition busy
      run probe
      allow 7
    failure step undo
      run tidy
    """
  with_chart(text, () => {
    given("make", takes(1h))
    given("probe", takes(1s, code: 3))
    given("tidy", takes(1s))
    ran = run_command("run chart --out out")
    expect ran.exit_code == 1 and outcomes() == ["failed", "stopped", "succeeded"]
    expect story(ran.stdout)
      == "split at line 1, build started, busy failed (exit code 3), build is being stopped, "
        + "build stopped (signal 15), undo started, undo succeeded, "
        + "run failed: busy failed (exit code 3)"
  })
}

test "the operator sees the active steps and their elapsed times" {
  text = """
    parallel
      branch
        step build
          run make
          timeout 1m
      branch
        wait until build succeeded
    """
  with_chart(text, () => {
    sim.set_max_delay(0ms)
    given("make", takes(25s))
    process = start_command("run chart --out out --watch 20s")
    wait(3s)
    process.type_text("\nhelp\n")
    expect process.wait_for_exit(1m) == 0
    expect process.stdout().lines()[3..10] == [
      "    3.0s  status: running",
      "            step build  running  3.0s  of 60.0s",
      "            line 7      waiting  3.0s",
      "type status, pause, resume or abort",
      "   20.0s  status: running",
      "            step build  running  20.0s  of 60.0s",
      "            line 7      waiting  20.0s",
    ]
  })
}

test "the operator pauses and resumes, by typing or by signals" {
  is_typed = each(true, false)
  with_chart(build_and_ship, () => {
    for command in ["make", "upload"] { given(command, takes(10s)) }
    process = start_command("run chart --out out")
    wait(1s)
    if is_typed { process.type_text("pause\n") } else { process.signal(:usr1) }
    wait(5m)
    expect launched().size == 1
    if is_typed { process.type_text("resume\n") } else { process.signal(:usr2) }
    expect process.wait_for_exit(1m) == 0
    expect story(process.stdout())
      == "build started, paused, so nothing new starts until you resume, build succeeded, "
        + "resumed, ship started, ship succeeded, run completed"
  })
}

test "an abort, typed or signaled, stops the step and finishes the trace" {
  signal: SignalKind? = each(none, :int, :term, :hup, :quit)
  with_chart(build_and_ship, () => {
    given("make", takes(10s))
    process = start_command("run chart --out out")
    wait(1s)
    if signal is some(kind) { process.signal(kind) } else { process.type_text("abort\n") }
    expect process.wait_for_exit(1s) == 3
    expect story(process.stdout())
      == "build started, aborting, build is being stopped, build stopped (signal 15), run aborted"
    expect trace_lines().count(line => line.contains(`"outcome":"stopped"`)) == 1
  })
}

// Leaves a trace of a run that's paused and resumed, and whose step times out.
fn record_a_run() {
  given("make", takes(1h))
  given("tidy", takes(1s))
  process = start_command("run chart --out out")
  wait(1s)
  process.type_text("pause\nresume\n")
  expect process.wait_for_exit(5m) == 1
}

test "a replay shows what happened, and launches nothing" {
  with_chart(build_and_ship, () => {
    sim.set_max_delay(0ms)
    record_a_run()
    replayed = run_command("replay out/trace.jsonl")
    expect replayed.exit_code == 0 and launched().size == 2
    expect replayed.stdout.starts_with("2027-03-01T09:00:00.")
    expect replayed.stdout.lines().map(line => line[25..]) == [
      "    0.0s  build started",
      "    1.0s  paused, so nothing new starts until you resume",
      "    1.0s  resumed",
      "   60.0s  build reached its timeout",
      "   60.0s  build is being stopped",
      "   60.0s  build timed out (signal 15)",
      "   60.0s  undo started",
      "   61.0s  undo succeeded",
      "   61.0s  run failed: build timed out",
    ]
  })
}

test "a replay notices any line that's missing" {
  missing = each(0..10)
  is_numbered = each(true, false)  // Without the numbers, it has only the chart to go by.
  with_chart(build_and_ship, () => {
    record_a_run()
    var lines = trace_lines()
    if not is_numbered {
      for index, edit line in lines { line = line.replace(",\"sequence\":{index}", "") }
      expect not lines.any(line => line.contains("sequence"))
    }

    write_file("edited", "{lines.join("\n")}\n")
    expect run_command("replay edited").exit_code == 0

    lines.remove(missing)
    write_file("edited", "{lines.join("\n")}\n")
    expect run_command("replay edited").exit_code == 1
  })
}

test "a replay says where a trace was changed or cut off" {
  with_chart(build_and_ship, () => {
    record_a_run()
    whole = "{trace_lines().join("\n")}\n"
    cases = [
      (
        whole.replace(`"outcome":"timed_out"`, `"outcome":"succeeded"`),
        "7: this doesn't follow from the chart and the lines above",
      ),
      (
        whole.cut_text("paused").0 + "pau",
        "3: the trace stops before the run's end, with no outcome for build",
      ),
      (whole + "x", "11: there's more after the run's end"),
      (copy "", "1: this isn't a trace"),
    ]
    for (text, message) in cases {
      write_file("edited", text)
      replayed = run_command("replay edited")
      expect replayed.exit_code == 1 and replayed.stderr == "stepchart: edited:{message}\n"
    }
  })
}

test "a slow disk isn't charged to a step's timeout" {
  with_chart(build_and_ship, () => {
    given("make", takes(55s))
    given("upload", takes(1s))
    set_disk_fault(:slow(6s))
    expect run_command("run chart --out out").exit_code == 0
  })
}

// Holds the runner in the middle of this step's launch, until the disk is mended.
fn stall_launch(step: Str) {
  write_file("out/{step}.log", "")
  set_disk_fault(:stalled("out/{step}.log"))
}

// A split of ten steps, whose first runs `first` and the rest `work`.
fn wide_split() -> Text {
  branches = List.filled_by(
    10,
    index => " branch\n  step s{index}\n   run {if index == 0 { "first" } else { "work" }}\n",
  )
  "parallel\n{branches.join("")}"
}

test "a split launches no more branches once one has failed" {
  with_chart(wide_split(), () => {
    given("first", Script { runnable: false })
    given("work", takes(1h))
    expect run_command("run chart --out out").exit_code == 1 and launched().size == 1
  })
}

// Runs a wide split, and returns how many branches it launches if `operator` acts while the third
// is being launched.
fn launches_after(operator: fn(HostProcess)) -> Int {
  for command in ["first", "work"] { given(command, takes(1h)) }
  stall_launch("s2")
  process = start_command("run chart --out out")
  wait(500ms)
  operator(process)
  set_disk_fault(:ok)
  wait(1m)
  launched().size
}

test "a split launches no more branches after a pause or an abort" {
  signal = each(SignalKind.usr1, SignalKind.term)
  with_chart(wide_split(), () => {
    expect launches_after(process => process.signal(signal)) == 3
  })
}

test "an abort that's typed after another request lets nothing more start" {
  with_chart(wide_split(), () => {
    expect launches_after(process => process.type_text("status\nabort\n")) == 3
  })
}

type FewRequests = List<Request> where it.size <= 30

test "all that's typed during a launch counts before the next one" (typed: FewRequests) {
  is_held = typed.has(:abort) or typed.last_where(request => request is :pause | :resume) == :pause
  with_chart(wide_split(), () => {
    launches =
      launches_after(process => for request in typed { process.type_text("{request.name}\n") })

    expect launches == if is_held { 3 } else { 10 }
  })
}

test "a flood of input is read at 100 lines a second, and a signal goes past it" {
  with_chart(build_and_ship, () => {
    sim.set_max_delay(0ms)
    given("make", takes(1h))
    process = start_command("run chart --out out")
    process.type_text("y\n".repeat(1000))
    wait(2.5s)
    process.signal(:term)
    expect process.wait_for_exit(100ms) == 3 and process.stdout().count("type status") == 300
  })
}

test "a launch is in the trace if the runner is killed in the middle of it" {
  with_chart(build_and_ship, () => {
    given("make", takes(1h))
    stall_launch("build")
    process = start_command("run chart --out out")
    wait(500ms)
    process.signal(:kill)
    set_disk_fault(:ok)
    expect trace_lines().size == 2 and trace_lines()[1].contains(`"event":"started"`)
  })
}

test "the failure step doesn't start beside a sibling that was never seen to end" {
  text = """
    parallel
      branch
        step stuck
          run hang
      branch
        step build
          run make
    failure step undo
      run tidy
    """
  with_chart(text, () => {
    given("hang", takes(1h))
    given("make", takes(10s, code: 1))
    given("tidy", takes(1s))

    // SIGSTOP, SIGTERM, SIGCONT and SIGKILL have no effect.
    for _ in 0..4 { Exec.signal.answer_next(:done) }

    ran = run_command("run chart --out out")
    expect ran.exit_code == 1 and launched().size == 2
    expect story(ran.stdout)
      .ends_with("stuck stopped (couldn't be killed), run failed: build failed (exit code 1)")
    expect run_command("replay out/trace.jsonl").exit_code == 0
  })
}
