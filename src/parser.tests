fn mistake_in(text: Str) -> Text {
  _ = parse(text) catch e { return "{e.line}: {e.message}" }
  "no mistake"
}

test "steps are read with their settings" {
  parsed = parse("""
    step build
      run make  all # everything
      timeout 1m30s
      allow 1 3
    failure step tidy-up
      run make clean
      allow any
    """)
  build = Action { name: "build", command: "make  all # everything", timeout: 90s }
  expect parsed.lanes
    == [Lane { line: 1, nodes: [:step(Step { line: 1, action: build, allowed: :codes([1, 3]) })] }]
  expect parsed.failure_step == Step {
    line: 5,
    action: Action { name: "tidy-up", command: "make clean" },
    allowed: :every_code,
  }
}

test mistake_in {
  ""                                       => "1: the chart has no steps"
  "stop a"                                 => "1: expected one of: step, parallel, select, wait, goto"
  "step a"                                 => "1: `a` needs a `run` line"
  "step ../a\n run x"                      => "1: expected one name, made of letters, digits, - and _"
  "step\n run x"                           => "1: expected one name, made of letters, digits, - and _"
  "step a\n run x\nstep a\n run y"         => "3: `a` is also declared on line 1"
  "step a\n run"                           => "2: `run` needs a value"
  "step a\n run x\n run y"                 => "3: `run` is given twice"
  "step a\n run x\n  y"                    => "3: nothing can be indented below `run`"
  "step a\n run x\n timeuot 1s"            => "3: expected one of: run, timeout, allow, retry"
  "step a\n run x\n timeout 0s"            => "3: expected a time above zero, such as 500ms, 30s or 1h30m"
  "step a\n run x\n timeout 5"             => "3: expected a time above zero, such as 500ms, 30s or 1h30m"
  "step a\n run x\n allow 256"             => "3: expected an exit code from 0 to 255"
  "failure a\n run x"                      => "1: expected `failure step NAME`"
  "failure step a\n run x\nfailure step b" => "3: a chart has only one failure step"
}

test mistake_in {
  "parallel"          => "1: `parallel` needs a `branch`"
  "parallel now"      => "1: nothing can follow `parallel` on its line"
  "parallel\n step a" => "2: expected `branch`"
  "parallel\n branch" => "2: this branch is empty"
}

test "a step can't be in two branches" {
  expect mistake_in("parallel\n branch\n  step a\n   run x\n branch\n  step a\n   run x")
    == "6: `a` is also declared on line 3"
}

// The text follows two lines, which declare the step a.
fn mistake_after_a(text: Str) -> Text { mistake_in("step a\n run x\n{text}") }

test mistake_after_a {
  "select"                                        => "3: `select` needs a `when`"
  "select\n otherwise\n when a succeeded"         => "5: `otherwise` has to be last"
  "select\n when b succeeded"                     => "4: there's no ordinary step named `b`"
  "select\n when a failed"                        => "4: `a` needs an `allow` line that lets it end that way"
  " allow 1\nselect\n when a exited 2"            => "5: `a` needs an `allow` line that lets it end that way"
  " allow 1\nselect\n when a exited 1 and not a failed" => "no mistake"
  "step not\n run x"                              => "3: `not` can't be a name"
  "goto b\nfailure step b\n run x"                => "3: there's no ordinary step named `b`"
  "parallel\n branch\n  goto a"                   => "5: `goto` can't enter or leave a parallel branch"
  "goto b\nparallel\n branch\n  step b\n   run x" => "3: `goto` can't enter or leave a parallel branch"
}

test "a condition with a part missing is a mistake" {
  condition =
    each("", "not", "a succeeded and", "and a succeeded", "a succeeded and and a succeeded")
  expect mistake_after_a("select\n when {condition}").starts_with("4: expected ")
}

test mistake_after_a {
  "wait until up\ncondition up\n run x"      => "no mistake"
  "wait until up"                            => "3: there's no condition named `up`"
  "wait until a"                             => "3: there's no condition named `a`"
  "wait for a succeeded"                     => "3: expected `wait until CONDITION`"
  "condition a\n run x"                      => "3: `a` is also declared on line 1"
  "condition up\n run x\n every 1s"          => "5: expected one of: run, timeout, allow"
  "condition up\n run x\n allow 256"         => "5: expected an exit code from 0 to 255"
  "select\n every 1s\n otherwise\n every 2s" => "6: `every` is given twice"
}

test "a condition can't allow a code that the shell uses for a failure, though a step can" {
  code = each(0..=255)
  expect mistake_after_a(" allow 7 {code}") == "no mistake"
  expect mistake_after_a("condition up\n allow 7 {code}\n run x")
    == if code == 126 or code == 127 or 129 <= code <= 192 {
      "4: {code} can't mean false, as the program couldn't be run or was killed"
    } else {
      "no mistake"
    }
}

fn retry_of(setting: Str) -> Retry? {
  :step(step) = parse("step a\n run x\n {setting}").lanes[0].nodes[0] else panic("it's a step")
  step.retry
}

test retry_of {
  ""                          => none
  "retry 1"                   => Retry { count: 1, delay: 0s }
  "retry 100 after 400ms"     => Retry { count: 100, delay: 400ms }
  "retry  2\tafter  5min 30s" => Retry { count: 2, delay: 330s }
}

test "a retry's count is from 1 to 100" {
  count = each("0", "101", "-1", "+1", "1.5", "two", "99999999999999999999")
  expect mistake_after_a(" retry {count}{each("", " after 1s")}")
    == "3: expected a number of retries from 1 to 100"
}

test "a retry's delay is a time above zero, as a timeout is" {
  expect mistake_after_a(" retry 1 after {each("", "0s", "-1s", "5", "1s please")}")
    == "3: expected a time above zero, such as 500ms, 30s or 1h30m"
}

test mistake_after_a {
  " retry"                           => "3: `retry` needs a value"
  " retry 2 1s"                      => "3: expected `retry N` or `retry N after TIME`"
  " retry after 1s"                  => "3: expected `retry N` or `retry N after TIME`"
  " retry 1\n retry 2"               => "4: `retry` is given twice"
  "failure step b\n run x\n retry 2" => "5: expected one of: run, timeout, allow"
  "condition up\n run x\n retry 2"   => "5: expected one of: run, timeout, allow"
  "wait until a succeeded\n retry 2" => "4: expected one of: every, timeout"
  "select\n retry 2"                 => "4: expected one of: when, otherwise, every, timeout"
  "parallel\n retry 2"               => "4: expected `branch`"
  "retry 2"                          => "3: expected one of: step, parallel, select, wait, goto"
}
