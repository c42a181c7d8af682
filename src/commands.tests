test "a command that's stopped has only ended if that was seen" {
  status = each(exec.ExitStatus.canceled, :timed_out)
  expect exit_of(exec.RunResult { status, stop_result: :killed(9) }) == :signal(9)
  expect exit_of(exec.RunResult { status, stop_result: :exited(0) }) == :code(0)

  stop_result: exec.StopResult? = each(none, :timed_out, :gone)
  expect exit_of(exec.RunResult { status, stop_result }) == :unknown
}

test "a SIGKILL in the grace isn't taken for the runner's" {
  ended = each(
    exec.RunResult { status: :killed(9) },
    exec.RunResult { status: :canceled, stop_result: :killed(9) },
  )
  expect exit_of(ended, is_in_grace: true) == :killed_in_grace
}

test "a start that may have run isn't taken for one that didn't" {
  expect exit_of(exec.RunResult { status: :failed(:other) }) == :killed_at_start
  expect exit_of(exec.RunResult { status: :failed(:too_many) }) is :error(_)
}
