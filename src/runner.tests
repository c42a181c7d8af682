// These tests judge the runner by what its child processes do, and not by what it reports. They run
// the whole program, with faults, and with its tasks in many orders.
import exec
import json
import sim
import sockets
import time
import unix
import server/scenarios {
  HostProcess, process_with_pid, read_file, run_command, start_command, wait, wait_for,
}
import /test/machine { saved_trace }
import ./journal { Entry }
import ./logs { copier_script }
import ./main

// Each fake command signs in here as it starts, with the names of the others that are alive.
port Census {
  started(name: Text, pid: Int, beside: List<Text>)
  finished(name: Text)  // It did all its work, and wasn't stopped.
}

shared type Roll { processes: List<(Text, Int)> = [] }

Roll is Census {
  fn started(edit self, name: Text, pid: Int, _beside: List<Text>) { @processes.push((name, pid)) }

  fn finished(edit self, _name: Text) {}
}

with scenarios, Census = Roll {}

fn living() -> List<Text> {
  Census.processes.filter_map(((name, pid)) => {
    if process_with_pid(pid).exit_code() is none { name } else { none }
  })
}

fn is_no_step_active_twice() -> Bool { Set.of(living()).size == living().size }

// Stands in for /bin/sh. A command is a name, how long it works, and how long it takes to stop.
fn fake_shell() -> u8 {
  command = Env.args().last() else panic("the shell is given a command")
  if command == copier_script { return 0 }

  [name, work, linger] = "{command}".words().map(word => copy word) else panic("it has three words")
  Census.started(name, Process.pid(), living())
  sockets.receive_signals([:term], signals => {
    if signals.next(wait: time.parse_duration(work) else panic("a time")) is none {
      Census.finished(name)
    } else {
      _ = tasks.sleep(time.parse_duration(linger) else panic("a time"))
    }
  })

  0
}

// Runs a scene on a machine that has this text in a file named chart, and `fake_shell` for a shell.
fn with_fake_shell(text: Str, scene: fn()) {
  scenarios.run(
    main.main,
    autostart: false,
    files: [("chart", text)],
    other_programs: _ => fake_shell(),
    scene,
  )
}

fn fault_kinds(has_faults: Bool) -> List<sim.FaultKind> {
  if has_faults { sim.FaultKind.all } else { [] }
}

// Runs a chart, and checks the rules that hold for every run. Without faults, only the order of
// tasks varies, so the run has to end with `usual_exit_code`.
fn simulate_run(text: Str, has_faults: Bool, usual_exit_code: Int, operators: fn(HostProcess)) {
  with_fake_shell(text, () => {
    // A machine that stalls for seconds would rightly time a step out.
    if not has_faults { sim.set_max_delay(100ms) }

    exit_code = always(
      is_no_step_active_twice,
      () => simulate(only: fault_kinds(has_faults), () => {
        process = start_command("run chart --out out")
        operators(process)
        process.wait_for_exit(3h)
      }),
    )

    expect exit_code is not none and living().is_empty()
    expect has_faults or exit_code == usual_exit_code
    if exit_code is some(0 | 1 | 3) { check_trace() }
  })
}

// Every launch has an outcome, and the whole trace replays.
fn check_trace() {
  ended = saved_trace().lines()[1..].filter_map(line => {
    :ended(end) = json.decode<Entry>(line).event.value else return none
    end.activation.name
  })

  for (name, _) in Census.processes {
    expect ended.count(other => other == name) >= Census.started(name).calls.size
  }

  expect ended.size == Exec.spawn.calls.count(call => call.args.run.words().last() != copier_script)
  expect run_command("replay out/trace.jsonl").exit_code == 0
}

// The step named stubborn outlasts its grace period. `second` is due to start as `slow` times out.
fn three_branches(slow_work: Str) -> Text {
  """
    parallel
      branch
        step slow
          run slow {slow_work} 1s
          timeout 10s
      branch
        parallel
          branch
            step stubborn
              run stubborn 20s 1h
          branch
            step first
              run first {each("1s", "10s")} 0s
            step second
              run second 15s 3s
    step last
      run last 1s 0s
    failure step undo
      run undo 1s 0s
    """
}

test "siblings are stopped before the failure step starts" {
  has_faults = each(false, true)
  simulate_run(three_branches(slow_work: "1h"), has_faults, usual_exit_code: 1, _ => {})
  expect has_faults or Census.finished("undo") called
  expect before Census.started(name, _, beside) { name != "undo" or beside.is_empty() }
  expect Census.started("last") never called
}

test "the step after a convergence starts once every branch has finished" {
  has_faults = each(false, true)
  simulate_run(three_branches(slow_work: "5s"), has_faults, usual_exit_code: 0, _ => {})
  expect has_faults or Census.finished("last") called
  expect before Census.started(name, _, _) {
    name != "last" or ["slow", "stubborn", "second"].all(step => Census.finished(step) called)
  }
}

test "operators who act at the same time never make a step of a loop active twice" {
  text = """
    step top
      run top 1s 1s
    parallel
      branch
        step quick
          run quick 1s 1s
      branch
        wait until ready
        step slow
          run slow 4s 1s
    goto top
    condition ready
      run ready 2s 1s
    """
  simulate_run(text, has_faults: each(false, true), usual_exit_code: 3, process => {
    // A signal ends any program that hasn't yet had the time to catch it.
    wait_for(1h, () => process.exit_code() is not none or Census.started called)
    wait(2s)
    _ = tasks.all(() => process.type_text("pause\nstatus\nresume\n"), () => process.signal(:usr1))
    wait(500ms)
    process.signal(:usr2)
    wait(15s)
    _ = tasks.all(() => process.type_text("pause\nabort\n"), () => process.signal(:term))
  })
}

const release = """
  step migrate
    run migrate 1s 0s
  step pack
    run pack 20s 2s
    timeout 10m
  step ship
    run ship 1s 0s
    timeout 10m
  """

// Leaves a run that's packing, or else was aborted or killed while it was.
fn start_release(signal: unix.SignalKind?) -> HostProcess {
  first = start_command("run chart --out out")
  wait(10s)
  if signal is some(kind) {
    first.signal(kind)
    _ = first.wait_for_exit(1m)
  }

  first
}

test "of the runners that are started on a folder at once, only one launches anything" {
  (signal, has_faults) = (each(none, some(unix.SignalKind.term), some(:kill)), each(false, true))
  commands = [
    "continue chart --out out --force",
    "continue chart --out out --force",
    "run chart --out out",
  ]
  with_fake_shell(release, () => {
    sim.set_max_delay(100ms)
    first = start_release(signal)
    exit_codes = always(
      is_no_step_active_twice,
      () => simulate(only: fault_kinds(has_faults), () => {
        processes = commands.map(command => start_command(command)) + [first]
        processes.map(process => process.wait_for_exit(1h) else panic("it ends"))
      }),
    )

    expect Census.started("migrate").calls.size == 1
    if not has_faults {
      expect exit_codes.count(code => code == 0) == 1 and exit_codes.count(code => code == 2) >= 2
      expect Census.started("pack").calls.size == if signal is none { 1 } else { 2 }
      check_trace()
    }
  })
}

test "whatever fails in a continuation, the trace keeps its lines and can be continued" {
  with_fake_shell(release, () => {
    _ = start_release(:term)
    earlier = read_file("out/trace.jsonl") else panic("the run has left a trace")
    _ = simulate(() => start_command("continue chart --out out").wait_for_exit(1h))
    last = start_command("continue chart --out out --force")
    expect last.wait_for_exit(1h) == 0 or last.stderr() == "stepchart: the run has completed\n"
    expect saved_trace().starts_with(earlier)
    expect run_command("replay out/trace.jsonl").exit_code == 0
    expect Census.started("migrate").calls.size == 1 and Census.finished("ship") called
  })
}

// Each try of push times out just as tick ends, and so just as tock is launched.
test "a try starts only once the last has ended, and other branches go on meanwhile" {
  has_faults = each(false, true)
  text = """
    parallel
      branch
        step push
          run push 1h {each("0s", "1h")}
          timeout 10s
          retry 1
      branch
        step tick
          run tick 10s 0s
        step tock
          run tock 2s 0s
    failure step undo
      run undo 1s 0s
    """
  simulate_run(text, has_faults, usual_exit_code: 1, _ => {})
  tries = Census.started("push").calls.size
  expect tries <= 2 and (has_faults or (tries == 2 and Census.finished("tock") called))
  expect before Census.started(name, _, beside) { name != "undo" or beside.is_empty() }
}
