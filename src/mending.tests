const original = """
  step a
    run x
    timeout 1m
  select
    when up
      step b
        run x
      step c
        run x
  condition up
    run x
  failure step undo
    run x
  """

// The line that's refused once `from` has been changed to `to`, or 0 if there's none.
fn refused_line(from: Str, to: Str) -> Int {
  expect original.contains(from)
  _ = parse(original.replace(from, to), last_used: original) catch e { return e.line }
  0
}

test refused_line {
  "run x", "run y"                             => 0
  "  timeout 1m\n", ""                         => 0
  "timeout 1m", "allow 3"                      => 0
  "select", "select\n  every 5s\n  timeout 1h" => 0
  "timeout 1m", "retry 2 after 1s"             => 0
  "select", "\n# Why?\n\nselect"               => 0
  "\n", " \r\n"                                => 0
  "when up", "when not up"                     => 5
  "step a", "# A comment\nstep z"              => 2
  "    step c\n      run", "step c\n  run"     => 8
  "condition up", "condition down"             => 10
  "undo", "tidy"                               => 12
  "undo\n  run x", "undo\n  run x\ngoto a"     => 14
  "\nfailure step undo\n  run x", ""           => 12
  // The lines that may change still have to make sense.
  "timeout 1m", "timeout soon"                 => 3
  "step undo", "step undo\n  retry 1"          => 13
  "select", "run x\nselect"                    => 4
}

test "a retry line may be changed or removed" {
  last_used = original.replace("timeout 1m", "retry 1")
  mended = each(last_used.replace("retry 1", "retry 9 after 1m"), last_used.replace("retry 1", ""))
  expect parse(mended, last_used).lanes == parser.parse(mended).lanes
}

test "a refusal says what the line was" {
  message = "the chart last used had `when up` here, "
    + "and only `run`, `timeout`, `every`, `allow` and `retry` lines may change"
  _ = parse(original.replace("when up", "otherwise"), last_used: original) catch e {
    expect e == Mistake { line: 5, message }
    return
  }

  expect false
}
