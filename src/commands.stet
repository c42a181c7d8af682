// The processes that a run has launched, at most one for each lane.
import children
import exec
import net
import tasks
import ./events { Activation, Exit }
import ./logs { Logs }
import ./shell

pub type Commands {
  processes: children.Children<Size>,
  logs: Logs,
  grace: Duration,
  // These are keyed by lane. `processes` can't list its children, and `gather_ends` has to ask
  // after every one. A command that couldn't be started is only in `processes`.
  running: Map<Size, Command> = Map(),
  ends: Deque<End> = Deque(),
}

data Command { child: exec.ChildId, stage: Stage = :working }

type Stage =
  | working
  | suspending  // Its shell has had its SIGSTOP, and not yet its SIGTERM.
  | terminating(grace_end: MonotonicTime)

data End { lane: Size, result: exec.RunResult, is_in_grace: Bool }

// After a SIGTERM to its group, this is how long a tree waits for the descendants of a shell that
// has exited. Then it kills them, or with `ends_group`, sends them another SIGTERM and waits on.
const tree_patience = 60s

// SIGSTOP usually takes effect within a millisecond, but may never if a process is in a disk call.
const max_time_to_suspend = 1s

// A tree doesn't say when it has signaled what a killed shell left. It usually takes a millisecond.
const time_for_tree_to_signal = 200ms

fn Commands.has_long_grace(self) -> Bool { @grace > tree_patience }

// `grace` is the time between SIGTERM and SIGKILL.
pub fn Commands.new(log_folder: Path, grace: Duration) -> Commands {
  Commands {
    processes: children.Children<Size>.new(max_queued_bytes: 0),
    logs: Logs(log_folder),
    grace,
  }
}

// If the command can't be started, that's reported by `next_end`, like any other end.
pub fn Commands.launch(edit self, activation: Activation) {
  log = @logs.open(activation.lane, activation.name)
  options = exec.Start {
    output: if log is some(pipe) { :conn(pipe.id()) } else { :inherit },
    error: :same_as_output,
    // A command that's stopped has only ended once all of its descendants have. But one that ends
    // by itself may leave a server running.
    group: :tree_until_exit,
    ends_group: if @has_long_grace() { :after(@grace) } else { :at_once },
  }

  // With a long grace, the SIGTERM has been sent before this takes over.
  stop = exec.StopOptions { signal: if @has_long_grace() { :cont } else { :term }, grace: @grace }
  started = exec.start(exec.any_program("/bin/sh", ["-c", "--", activation.command]), options)
  if not @processes.add(activation.lane, started, stop: stop) {
    panic("a lane runs one command at a time")
  }

  if @processes.child(activation.lane) is some(child) {
    @running[activation.lane] = Command { child }
  }
}

// Begins to stop a command, by suspending its shell. `terminate_suspended` has to follow.
pub fn Commands.stop(edit self, activation: Activation) {
  edit command = @running.get(activation.lane) else return
  _ = Exec.signal(command.child, :stop, group: false)
  command.stage = :suspending
}

// Sends SIGTERM to each command that `stop` was called for, as soon as its shell is suspended.
pub fn Commands.terminate_suspended(edit self) {
  claim every _, command in @running { command.stage is not :suspending }

  deadline = Clock.monotonic() + max_time_to_suspend
  while @running.any((_, command) => command.stage is :suspending) {
    is_late = tasks.sleep(1ms) is not :woke or Clock.monotonic() >= deadline
    for lane, command in copy @running {
      if command.stage is not :suspending { continue }

      state = shell.state_of(Exec.pid(command.child))
      if state is not :running or is_late { @terminate(lane, state) }
    }
  }
}

fn Commands.terminate(edit self, lane: Size, state: shell.State) {
  child = @running[lane].child
  @running[lane].stage = :terminating(Clock.monotonic() + @grace)

  // A tree signals the processes that have left its group first, so a script could see its child
  // die and go on to its next command. The SIGCONT that undoes this SIGSTOP comes with the
  // library's stop, and wouldn't reach what a shell that ended by itself had left.
  if state is :suspended(_) { _ = Exec.signal(child, :stop, group: true) }

  if @has_long_grace() and state is :suspended(true) {
    // If the shell alone is killed, its tree sends all the rest their only SIGTERM, and gives them
    // the whole grace. A process that handled the signal would seem to end by itself, and they'd be
    // left running.
    _ = Exec.signal(child, :term, group: false)
    _ = Exec.signal(child, :cont, group: false)
    @processes.set_time_limit(lane, time_for_tree_to_signal)
  } else {
    if @has_long_grace() { _ = Exec.signal(child, :term, group: true) }

    @processes.stop(lane)
  }
}

// Waits until a command has ended. Canceling it loses nothing.
pub fn Commands.wait(edit self) { @processes.wait() }

// Finds every command that has ended by now, and lets its log catch up. One `wait` only finds so
// many.
pub fn Commands.gather_ends(edit self) {
  loop {
    while @processes.next() is some(news) {
      :exited(lane, result) = take news else panic("a command has no pipes")
      stage = @running.swap_remove(lane)?.stage
      is_in_grace = stage is some(:terminating(grace_end)) and Clock.monotonic() < grace_end
      @ends.push_back(End { lane, result, is_in_grace })
    }

    for end in @ends { @logs.close(end.lane) }

    if not @running.any((_, command) => Exec.has_ended(command.child)) { return }

    @processes.wait()
  }
}

// Returns the lane and the exit of a command that `gather_ends` has found.
pub fn Commands.next_end(edit self) -> (Size, Exit)? {
  claim if result is some((_, exit)) { last exit_of returned exit_seen and exit_seen == exit }

  end = try @ends.pop_front()
  (end.lane, exit_of(end.result, end.is_in_grace))
}

fn exit_of(ended: exec.RunResult, is_in_grace: Bool = false) -> Exit {
  // Any answer but `unknown` lets the failure step start, so it has to be what was really seen.
  claim match result {
    :code(code) => ended.status == :exited(code) or ended.stop_result == :exited(code)
    :signal(signal) => ended.status == :killed(signal) or ended.stop_result == :killed(signal)
    :killed_at_start => ended.status is :failed(:other)
    :killed_in_grace =>
      is_in_grace and (ended.status == :killed(9) or ended.stop_result == :killed(9))
    :error(_) => ended.status is :not_runnable | :failed(_)
    :unknown => ended.status is not :exited(_) | :killed(_) | :not_runnable | :failed(_)
      and ended.stop_result is not some(:exited(_) | :killed(_))
  }

  exit: Exit = match ended.status {
    :exited(code) => :code(code)
    :killed(signal) => :signal(signal)
    :not_runnable => :error("/bin/sh isn't a program")
    :failed(:other) => :killed_at_start  // The library can't tell whether it ran.
    :failed(error) => :error("{error}")
    :canceled | :timed_out | :needs_terminal | :too_large => match ended.stop_result {
      some(:exited(code)) => :code(code)
      some(:killed(signal)) => :signal(signal)
      some(:gone | :timed_out) | none => :unknown
    }
  }

  if is_in_grace and exit is :signal(9) { :killed_in_grace } else { exit }
}

// The runner's standard error, in a form that can be written without blocking. It's here because
// the limits keep `Exec` from its caller.
pub fn error_stream() -> net.ConnId? {
  :ok(stream) = Exec.standard_stream(:error) else return none
  stream
}
