test "a command that's stopped has only ended if that was seen" {
  status = each(exec.ExitStatus.canceled, :timed_out)
  expect exit_of(exec.RunResult { status, stop_result: :killed(9) }) == :signal(9)
  expect exit_of(exec.RunResult { status, stop_result: :exited(0) }) == :code(0)

  stop_result: exec.StopResult? = each(none, :timed_out, :gone)
  expect exit_of(exec.RunResult { status, stop_result }) == :unknown
}
