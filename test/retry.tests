// These tests retry steps through the real main, on a simulated machine.
import sim
import server/scenarios { CommandResult, run_command, start_command, wait, write_file }
import ./machine { given_any_other, given_at_first, launched, saved_trace, takes, with_chart }

with scenarios

// Runs a scene with exact times, whose commands succeed after a second unless it says otherwise.
fn with_quick_commands(chart: Str, scene: fn()) {
  with_chart(chart, () => {
    sim.set_max_delay(0ms)
    given_any_other(takes(1s))
    scene()
  })
}

test "the status shows a step that's between tries, and which try is running" {
  with_quick_commands("step push\n run push\n timeout 1m\n retry 2 after 10s", () => {
    given_at_first("push", [takes(1s, code: 1), takes(5s)])
    process = start_command("run chart --out out --watch 4s")
    wait(5s)
    process.type_text("pause\n")
    wait(4s)
    process.type_text("resume\n")
    expect process.wait_for_exit(1m) == 0
    expect process.stdout().lines().first_items(11) == [
      "    0.0s  push started",
      "    1.0s  push failed (exit code 1)",
      "    4.0s  status: running",
      "            step push  waiting for try 2 of 3  3.0s  of 10.0s",
      "    5.0s  paused, so nothing new starts until you resume",
      "    8.0s  status: running (paused)",
      "            step push  waiting for try 2 of 3  7.0s  of 10.0s",
      "    9.0s  resumed",
      "   11.0s  push started on try 2 of 3",
      "   12.0s  status: running",
      "            step push  running on try 2 of 3  1.0s  of 60.0s",
    ]
  })
}

const release = """
  parallel
    branch
      step push
        run push
        retry 2 after 400ms
    branch
      step index
        run index
    branch
      wait until push succeeded
      step tell
        run tell
  failure step roll-back
    run roll-back
  """

test "a release outlasts two dropped connections, and the run and its replay label the retries" {
  with_quick_commands(release, () => {
    given_at_first("push", [takes(100ms, code: 1), takes(100ms, code: 1)])
    ran = run_command("run chart --out out")
    expect ran.exit_code == 0 and launched().join(" ") == "push index push push tell"

    tries = [
      "    0.0s  push started",
      "    0.1s  push failed (exit code 1)",
      "    0.5s  push started on try 2 of 3",
      "    0.6s  push failed (exit code 1) on try 2 of 3",
      "    1.0s  push started on try 3 of 3",
      "    2.0s  push succeeded on try 3 of 3",
    ]
    expect ran.stdout.lines().filter(line => line.contains("push")) == tries
    expect ran.stdout.contains("1.0s  index succeeded\n")

    replayed = run_command("replay out/trace.jsonl")
    expect replayed.exit_code == 0
    expect replayed.stdout.lines().map(line => line[25..]) == ran.stdout.lines()
  })
}

test "a continuation counts afresh, by the mended chart's retry line" {
  text = "step build\n run build\nstep push\n run push\n retry 1\nfailure step undo\n run undo"
  with_quick_commands(text, () => {
    given_at_first("push", List.filled(4, takes(1s, code: 1)))
    expect run_command("run chart --out out").exit_code == 1
    write_file("mended", text.replace("retry 1", "retry 2 after 100ms"))
    expect run_command("continue mended --out out --force").exit_code == 0
    expect launched().join(" ") == "build push push undo push push push"
    expect run_command("replay out/trace.jsonl").exit_code == 0
  })
}

test "a try that times out is followed by one whose allowed code picks the branch" {
  text = """
    step fetch
      run fetch
      timeout 1s
      allow 3
      retry 5 after 1s
    select
      when fetch exited 3
        step look
          run look
      otherwise
        step wrong
          run wrong
    """
  with_quick_commands(text, () => {
    given_at_first("fetch", [takes(30s), takes(300ms, code: 3)])
    expect run_command("run chart --out out").exit_code == 0
      and launched().join(" ") == "fetch fetch look"
    saved = saved_trace()
    expect saved.count(`"outcome":"timed_out"`) == 1 and saved.count(`"outcome":"allowed"`) == 1
    expect run_command("replay out/trace.jsonl").exit_code == 0
  })
}

test "a step in a loop has all of its tries in each round" {
  text = """
    step dose
      run dose
      retry 1
    step stir
      run stir
    select
      when enough
      otherwise
        goto dose
    condition enough
      run enough
    """
  with_quick_commands(text, () => {
    given_at_first("dose", [takes(1s, code: 1), takes(1s), takes(1s, code: 1)])
    given_at_first("enough", [takes(1s, code: 1)])
    expect run_command("run chart --out out").exit_code == 0
    expect launched().join(" ") == "dose dose stir enough dose dose stir enough"
  })
}

test "check refuses a retry line on the failure step" {
  with_quick_commands(
    "step push\n  run true\nfailure step roll-back\n  run true\n  retry 2\n",
    () => {
      stderr = "stepchart: chart:5: expected one of: run, timeout, allow\n"
      expect run_command("check chart") == CommandResult { exit_code: 2, stderr }
    },
  )
}

test "a replay notices a try that came too soon, or a try too many or too few" {
  (count, delay, line) = each((2, 11s, 4), (1, 10s, 6), (3, 10s, 8))
  with_quick_commands("step push\n run push\n retry 2 after 10s", () => {
    given_at_first("push", List.filled(3, takes(1s, code: 1)))
    expect run_command("run chart --out out").exit_code == 1

    // The labels are changed to suit the chart, so that only the tries themselves are at fault.
    edited = saved_trace()
      .replace("retry 2 after 10s", "retry {count} after {delay}")
      .replace(`"of":3`, "\"of\":{count + 1}")
    write_file("edited", edited)
    expect run_command("replay edited").stderr.starts_with("stepchart: edited:{line}: ")
  })
}
