// These tests continue runs through the real main, on a simulated machine.
import exec { Script }
import json
import sim
import server/scenarios {
  CommandResult, main_host, read_file, run_command, set_disk_fault, start_command, wait, write_file,
}
import ./machine { given, given_any_other, launched, saved_trace, story, takes, with_chart }

with scenarios

// Runs a scene with exact times, whose chart may use the commands ok, bad and hang.
fn with_stock_commands(chart: Str, scene: fn()) {
  with_chart(chart, () => {
    sim.set_max_delay(0ms)
    given("ok", takes(1s))
    given("bad", takes(1s, code: 1))
    given("hang", takes(1h))
    scene()
  })
}

// The fake disk also lists files that have lost their names, under keys that begin with a NUL.
fn files() -> Map<Text, List<u8>> {
  var named = main_host().edit_disk(disk => copy disk.files)
  named.retain((path, _) => not path.starts_with("\u{0}"))
  named
}

// Runs a command that has to launch nothing and change nothing.
fn look(command: Str) -> CommandResult {
  (files_before, launches) = (files(), Exec.calls.size)
  ran = run_command(command)
  expect files() == files_before and Exec.calls.size == launches
  ran
}

// Why `continue` refuses these arguments.
fn refusal(arguments: Str) -> Text {
  ran = look("continue {arguments}")
  expect ran.exit_code == 2 and ran.stdout == ""
  ran.stderr.trim_prefix("stepchart: ").trim_end()
}

fn kill_after(time: Duration, command: Str) {
  process = start_command(command)
  wait(time)
  process.signal(:kill)
  _ = process.wait_for_exit(1s)
}

const release = """
  step migrate
    run ok
  step pack
    run bad
  step ship
    run ok
  """

const paged_release = "{release}\nfailure step page\n  run ok"

test "a failed run goes on from the step that failed, in the same trace" {
  with_stock_commands(release, () => {
    expect run_command("run chart --out out").exit_code == 1
    earlier = saved_trace()
    write_file("mended", release.replace("bad", "ok"))
    wait(1h)
    progress = [
      "    2.0s  run continued with a changed chart (mended)\n",
      "    2.0s  pack started\n",
      "    3.0s  pack succeeded\n",
      "    3.0s  ship started\n",
      "    4.0s  ship succeeded\n",
      "    4.0s  run completed\n",
    ]
    expect run_command("continue mended --out out --grace 7s")
      == CommandResult { stdout: progress.join("") }

    added = (saved_trace().strip_prefix(earlier) else "").lines().map(line => json.parse(line))
    expect added.map(line => line.at("sequence").int()) == [6, 7, 8, 9, 10, 11]
    expect added[0].at("chart").text() == read_file("mended")
    expect added[0].at("grace").decode<F64>() == 7.0 and added[1].at("number").int() == 3
    expect run_command("replay out/trace.jsonl").exit_code == 0
    expect refusal("mended --out out --force") == "the run has completed"
    expect refusal("mended --out out --plan") == "the run has completed"
  })
}

test "--force is needed each time that the failure step has started" {
  with_stock_commands(paged_release, () => {
    needed = "--force is needed, since the failure step `page` has started"
    _ = run_command("run chart --out out")
    expect refusal("chart --out out") == needed

    ran = run_command("continue chart --out out --force")
    expect ran.exit_code == 1
    expect story(ran.stdout)
      == "run continued with the same chart (chart), by force, pack started, "
        + "pack failed (exit code 1), page started, page succeeded, "
        + "run failed: pack failed (exit code 1)"
    expect refusal("chart --out out") == needed

    // An abort doesn't run the failure step.
    process = start_command("continue chart --out out --force")
    wait(500ms)
    process.type_text("abort\n")
    expect process.wait_for_exit(1s) == 3
    expect run_command("continue chart --out out").exit_code == 1
    expect run_command("replay out/trace.jsonl").exit_code == 0
  })
}

const no_end = "the trace has no recorded end, so it may be behind what happened"

test "a step whose runner was killed is lost, and only starts again by force" {
  torn = each("", `{"event":"ended","ti`, "\u{0}\u{0}", "\u{0}\u{0}:0}}\n")
  with_stock_commands(release, () => {
    kill_after(500ms, "run chart --out out")
    earlier = saved_trace()
    write_file("out/trace.jsonl", earlier + torn)
    expect refusal("chart --out out")
      == "--force is needed, since `migrate` has no outcome, and {no_end}"
    expect story(run_command("continue chart --out out --force").stdout).starts_with(
      "migrate lost (its runner recorded no outcome), "
        + "run continued with the same chart (chart), by force, migrate started, "
    )

    lost = json.parse((saved_trace().strip_prefix(earlier) else "").lines()[0])
    expect lost.at("outcome").text() == "lost" and lost.at("activation").at("number").int() == 1
    expect run_command("replay out/trace.jsonl").exit_code == 0
  })
}

test "a condition whose runner was killed is lost too, but isn't a reason for force" {
  with_stock_commands("wait until up\nstep a\n run ok\ncondition up\n run ok", () => {
    kill_after(500ms, "run chart --out out")
    expect refusal("chart --out out") == "--force is needed, since {no_end}"
    expect run_command("continue chart --out out --force").exit_code == 0
    expect saved_trace().count(`"outcome":"lost"`) == 1
  })
}

test "a step that couldn't be killed only starts again by force" {
  with_stock_commands("step stuck\n run hang\n timeout 1s", () => {
    for _ in 0..4 { Exec.signal.answer_next(:done) }

    expect run_command("run chart --out out").exit_code == 1
    expect refusal("chart --out out") == "--force is needed, since `stuck` couldn't be killed"
    expect run_command("continue chart --out out --force").exit_code == 1 and launched().size == 2
  })
}

test "a trace that's missing or doesn't replay is refused" {
  with_stock_commands(release, () => {
    expect refusal("chart --out out") == "out/: no such file or folder"
    write_file("out/other", "")
    expect refusal("chart --out out") == "out/trace.jsonl: no such file or folder"

    _ = run_command("run chart --out out")
    whole = saved_trace()
    write_file("out/trace.jsonl", whole.replace(`"code":1`, `"code":0`))
    expect refusal("chart --out out --force")
      == "out/trace.jsonl:5: this doesn't follow from the chart and the lines above"

    // Only the last line may be torn.
    write_file("out/trace.jsonl", whole.replace("failed", "\u{0}"))
    expect refusal("chart --out out --force").starts_with("out/trace.jsonl:5: this isn't a line")
    write_file("out/trace.jsonl", "")
    expect refusal("chart --out out --force") == "out/trace.jsonl:1: this isn't a trace"
  })
}

test "a run that's still going is refused, paused or not" {
  (typed, is_continued) = (each("", "pause\n"), each(false, true))
  with_stock_commands(release.replace("bad", "hang"), () => {
    if is_continued { kill_after(2s, "run chart --out out") }

    process = start_command(
      if is_continued { "continue chart --out out --force" } else { "run chart --out out" }
    )
    wait(500ms)
    process.type_text(typed)
    wait(5s)
    expect refusal("chart --out out --force") == "out: its run is still going"
    expect refusal("chart --out out --plan") == "out: its run is still going"
    expect look("run chart --out out").stderr == "stepchart: out/trace.jsonl: it already exists\n"

    _ = main_host().edit_disk(disk => disk.files.swap_remove("out/trace.jsonl"))
    expect look("run chart --out out").stderr == "stepchart: out: its run is still going\n"
  })
}

test "a continuation that can't be recorded is refused" {
  with_stock_commands(release, () => {
    _ = run_command("run chart --out out")
    set_disk_fault(:full)
    expect refusal("chart --out out").starts_with("out/trace.jsonl: ")
  })
}

// Traces from earlier builds.
const unnumbered: [u8] = embed "traces/unnumbered.jsonl"
const broken_condition: [u8] = embed "traces/broken-condition.jsonl"
const continued_without_force: [u8] = embed "traces/continued-without-force.jsonl"

// Leaves the first lines of a trace in the folder, and its chart in the file named chart.
fn restore(recorded: [u8], line_count: Size) {
  lines = recorded.utf8_lossy().lines().map(line => "{line}\n")
  write_file("out/trace.jsonl", lines[..line_count].join(""))
  write_file("chart", json.parse(lines[0]).at("chart").text())
}

test "a trace with no numbers can be continued from any line" {
  line_count = each(1..=14)
  with_stock_commands("", () => {
    restore(unnumbered, line_count)
    earlier = saved_trace()
    given_any_other(Script {})
    expect run_command("continue chart --out out --force").exit_code == 0
    expect saved_trace().starts_with(earlier)
    expect run_command("replay out/trace.jsonl").exit_code == 0
  })
}

test "an older run keeps the branch that it took, and otherwise goes on under today's rules" {
  (line_count, ending) = each((3, "run failed: hot failed (exit code 2)"), (4, "run completed"))
  with_stock_commands("", () => {
    restore(broken_condition, line_count)
    given_any_other(Script { code: 2 })
    given("true", takes(1s))
    expect story(run_command("continue chart --out out --force").stdout).ends_with(ending)
    expect run_command("replay out/trace.jsonl").exit_code == 0
  })
}

test "a trace with no recorded end is only continued by force, though nothing was running" {
  with_stock_commands("", () => {
    restore(continued_without_force, 3)
    needed = "--force is needed, since {no_end}"
    expect refusal("chart --out out") == needed
    expect look("continue chart --out out --plan")
      == CommandResult { stdout: "line 3: step migrate\n", stderr: "stepchart: {needed}\n" }

    given_any_other(Script {})
    expect run_command("continue chart --out out --force").exit_code == 0
    expect run_command("replay out/trace.jsonl").exit_code == 0
    write_file("edited", saved_trace().replace(`"force":true`, `"force":false`))
    expect run_command("replay edited").stderr.starts_with("stepchart: edited:4: ")
  })
}

test "a trace that an earlier build continued without force still replays, and goes on" {
  with_stock_commands("", () => {
    restore(continued_without_force, 7)
    expect run_command("replay out/trace.jsonl").exit_code == 0
    expect look("continue chart --out out --plan --redo migrate")
      == CommandResult { stdout: "line 3: step migrate\n" }
  })
}

const canary_release = """
  step migrate
    run ok
  parallel
    branch
      step test
        run three
        allow 3
    branch
      step pack
        run hang
        timeout 5s
  select
    when test exited 3
      step canary
        run ok
    otherwise
      step ship
        run bad
  failure step page
    run ok
  """

test "a release is planned and continued with a mended chart, but not with another" {
  with_stock_commands(canary_release, () => {
    given("three", takes(1s, code: 3))
    mended = canary_release.replace("hang\n      timeout 5s", "ok")
    write_file("fixed.chart", "# Packing no longer hangs.\n\n{mended}")
    write_file("other.chart", canary_release.replace("exited 3", "failed"))
    expect run_command("run chart --out out").exit_code == 1

    expect look("continue fixed.chart --out out --plan") == CommandResult {
      stdout: "line 11: step pack\n",
      stderr: "stepchart: --force is needed, since the failure step `page` has started\n",
    }

    expect look("continue fixed.chart --out out --plan --redo migrate").stdout
      == "line 3: step migrate\n"
    expect refusal("other.chart --out out --force").starts_with("other.chart:13: ")
    expect refusal("other.chart --out out --plan").starts_with("other.chart:13: ")
    expect story(run_command("continue fixed.chart --out out --force").stdout)
      == "run continued with a changed chart (fixed.chart), by force, pack started, "
        + "pack succeeded, branch at line 10 is done, split at line 5 converged, "
        + "took the branch at line 14, canary started, canary succeeded, run completed"
  })
}

const nested = """
  \u{feff}step first
    run ok
  parallel
    branch
      parallel
        branch
          step inner
            run ok
    branch
      wait until inner succeeded
  goto last
  step skipped
    run ok
  step last
    run ok
  """

test "a plan says where each token would go on, wherever the trace stops" {
  with_stock_commands(nested, () => {
    expect run_command("run chart --out out").exit_code == 0
    whole = saved_trace()
    var plans = List<Text>()
    for line_count in 1..whole.lines().size {
      restore(whole, line_count)
      planned = look("continue chart --out out --plan")
      expect planned.exit_code == 0
      plans.push(planned.stdout)
    }

    plans.dedup()
    expect plans == [
      "line 1: step first\n",
      "line 3: parallel\n",
      "line 5: parallel\nline 10: wait until inner succeeded\n",
      "line 7: step inner\nline 10: wait until inner succeeded\n",
      "line 10: wait until inner succeeded\n",
      "line 14: step last\n",
      "",
    ]
  })
}

const plant = """
  step fill
    run ok
  parallel
    branch
      step heat
        run ok
      step hold
        run ok
    branch
      step dose
        run bad
      wait until heat succeeded
    branch
      step vent
        run slow
      step seal
        run ok
  step empty
    run ok
  """

// Dose fails as heat ends, and the trace is torn while vent is being stopped.
fn with_torn_plant(scene: fn()) {
  with_stock_commands(plant, () => {
    given("slow", takes(1m))
    expect run_command("run chart --out out").exit_code == 1
    (kept, _) = saved_trace().cut_text(`"event":"stopping"`)
    write_file("out/trace.jsonl", kept)
    scene()
  })
}

// What `--plan` prints with these options, on one line, or else why they're refused.
fn plan(options: Str) -> Text {
  ran = look("continue chart --out out --plan {options}")
  if ran.exit_code == 0 {
    ran.stdout.lines().join(", ")
  } else {
    refusal("chart --out out {options}")
  }
}

test "a step that was done by hand isn't launched, and a replay shows that" {
  with_torn_plant(() => {
    needed = "--force is needed, since `vent` has no outcome, and {no_end}"
    expect look("continue chart --out out --plan --done dose") == CommandResult {
      stdout: "line 7: step hold\nline 12: wait until heat succeeded\nline 14: step vent\n",
      stderr: "stepchart: {needed}\n",
    }

    expect refusal("chart --out out --done dose") == needed
    expect refusal("chart --out out --done vent") == needed

    ran = run_command("continue chart --out out --done dose --force")
    expect ran.exit_code == 0
    started = steps_started(ran.stdout)
    expect started == ["hold", "vent", "seal", "empty"]
    replayed = run_command("replay out/trace.jsonl")
    expect replayed.exit_code == 0
    expect replayed.stdout.contains("the same chart (chart), dose marked done, by force\n")
  })
}

test "--done and --redo each take one token, as it stood" {
  no_token = "no token stands at that step"
  not_above = "that step isn't at or above a token in its own branch"
  clash = "would move or drop the same token"
  with_torn_plant(() => {
    expect plan("--done hold --done vent --redo dose") == "line 10: step dose, line 16: step seal"
    expect plan("--redo heat --redo vent")
      == "line 5: step heat, line 10: step dose, line 14: step vent"
    expect plan("--redo fill") == "line 1: step fill"

    for step in ["heat", "seal", "empty", "nothing"] {
      expect plan("--done {step}") == "--done {step}: {no_token}"
    }

    expect plan("--done vent --done seal") == "--done seal: {no_token}"
    expect plan("--redo empty") == "--redo empty: {not_above}"
    expect plan("--redo hold") == "--redo hold: that step has never started"
    expect plan("--done dose --done dose") == "--done dose and --done dose {clash}"
    expect plan("--redo heat --done hold") == "--done hold and --redo heat {clash}"
    expect plan("--redo fill --done dose") == "--done dose and --redo fill {clash}"
    expect plan("--redo fill --redo heat") == "--redo fill and --redo heat {clash}"
  })
}

test "--redo drops a split, which starts afresh when it fires again" {
  with_torn_plant(() => {
    write_file("chart", plant.replace("bad", "ok"))
    ran = run_command("continue chart --out out --redo fill --force")
    started = steps_started(ran.stdout)
    expect started == ["fill", "heat", "dose", "vent", "hold", "seal", "empty"]
    replayed = run_command("replay out/trace.jsonl")
    expect replayed.exit_code == 0 and replayed.stdout.contains(", fill to be redone, ")
  })
}

test "a finished split can be gone back into until it has converged" {
  with_stock_commands(nested, () => {
    _ = run_command("run chart --out out")
    whole = saved_trace()
    write_file("out/trace.jsonl", whole.cut_text(`"event":"converged"`).0)
    expect plan("--redo inner") == "line 7: step inner"  // The wait has taken its branch.

    write_file("out/trace.jsonl", whole.cut_text(`"number":3`).0)
    expect plan("--redo inner")
      == "--redo inner: that step isn't at or above a token in its own branch"
    expect plan("--redo skipped") == "--redo skipped: that step has never started"
    expect plan("--done last") == ""
  })
}

test "--redo may name a step that was marked done, though it never started" {
  with_stock_commands("step build\n run ok\nstep migrate\n run ok\nstep verify\n run bad", () => {
    _ = run_command("run chart --out out")
    write_file("out/trace.jsonl", saved_trace().cut_text(`"number":2`).0)
    expect plan("--redo migrate") == "--redo migrate: that step has never started"
    expect run_command("continue chart --out out --done migrate --force").exit_code == 1
    if each(false, true) {
      expect run_command("continue chart --out out").exit_code == 1
    }

    expect look("continue chart --out out --plan --redo migrate")
      == CommandResult { stdout: "line 3: step migrate\n" }
    expect story(run_command("continue chart --out out --redo migrate").stdout)
      .contains("migrate to be redone, migrate started, migrate succeeded, verify started")
    expect run_command("replay out/trace.jsonl").exit_code == 0
  })
}

const signed_release = """
  condition approved
    run approval
  parallel
    branch
      step fetch
        run ok
      step build
        run ok
      step test
        run ok
      step sign
        run bad
    branch
      wait until fetch succeeded and test succeeded and approved
        every 100ms
      step ship
        run ok
  """

// Sign fails before the release has been approved. Then it's approved, and sign is mended.
fn with_unsigned_release(scene: fn()) {
  with_stock_commands(signed_release, () => {
    given("approval", takes(10ms, code: 1))
    expect run_command("run chart --out out").exit_code == 1
    given("approval", takes(10ms))
    write_file("chart", signed_release.replace("bad", "ok"))
    scene()
  })
}

fn steps_started(output: Str) -> List<Text> {
  output.lines().filter_map(line => line[10..].strip_suffix(" started").map(name => copy name))
}

test "after --redo build, another branch waits for the new test" {
  with_unsigned_release(() => {
    ran = run_command("continue chart --out out --redo build")
    expect ran.exit_code == 0 and steps_started(ran.stdout) == ["build", "test", "sign", "ship"]
    expect run_command("replay out/trace.jsonl").exit_code == 0
  })
}

test "a branch that waits for a redone step doesn't see its last result" {
  text = """
    parallel
      branch
        step dose
          run late
        wait until heat succeeded
      branch
        step heat
          run ok
    """
  with_stock_commands(text, () => {
    given("late", takes(2s, code: 1))
    expect run_command("run chart --out out").exit_code == 1
    expect story(run_command("continue chart --out out --done dose --redo heat").stdout)
      .contains("heat to be redone, waiting at line 5, heat started, heat succeeded, ")
  })
}

test "--redo takes away the exit code of a step that's deep in a split that has converged" {
  text = """
    step build
      run ok
    select
      when test succeeded
        step stale
          run bad
      otherwise
    parallel
      branch
        parallel
          branch
            step test
              run ok
    step sign
      run sign
    """
  with_stock_commands(text, () => {
    given("sign", takes(1s, code: 1))
    expect run_command("run chart --out out").exit_code == 1
    given("sign", takes(1s))
    ran = run_command("continue chart --out out --redo build")
    expect ran.exit_code == 0 and steps_started(ran.stdout) == ["build", "test", "sign"]
  })
}

test "a run that's aborted in a pause needs no force, and its step can be marked done" {
  with_stock_commands(
    "step heat\n run hang\nstep look\n run ok\nfailure step drain\n run bad",
    () => {
      process = start_command("run chart --out out")
      wait(each(0s, 1s))
      process.type_text("pause\nabort\n")
      expect process.wait_for_exit(1m) == 3
      ran = run_command("continue chart --out out --done heat")
      expect ran.exit_code == 0 and steps_started(ran.stdout) == ["look"]
      expect not launched().has("bad")
    },
  )
}

const redone_and_killed: [u8] = embed "traces/redone-and-killed.jsonl"

test "an earlier build's --redo still replays, but today no branch sees the codes that it left" {
  with_stock_commands("", () => {
    restore(redone_and_killed, 33)
    expect run_command("replay out/trace.jsonl").exit_code == 0

    restore(redone_and_killed, 19)  // Build is being redone.
    given("false", takes(1s))
    given("true", takes(1s))
    given("sleep 0.2", takes(5s))
    ran = run_command("continue chart --out out --force")
    expect steps_started(ran.stdout) == ["build", "test", "sign", "ship"]
    expect run_command("replay out/trace.jsonl").exit_code == 0
  })
}

test "a step that got SIGKILL under an earlier build needs force, unless a later try finished it" {
  with_stock_commands("", () => {
    restore(redone_and_killed, 3)
    expect refusal("chart --out out").starts_with(
      "--force is needed, since `pump` got SIGKILL, or its helper did, so its work may still be "
    )

    restore(redone_and_killed, 17)
    expect look("continue chart --out out --plan").stderr == ""
  })
}
