// Compares the engine with a plain model, on generated charts. The model has no tokens. It works
// out when each step starts by recursion over the chart's shape.
import /src/engine { Run }
import /src/parser
import ./instants { at }

type Seconds = Int where 1 <= it <= 6

// The conditions yes and no always give the answer that they're named for, at once.
table Guard | text: Str        | is_true: Bool {
  yes       | "yes"            | true
  no        | "no"             | false
  not_yes   | "not yes"        | false
  not_no    | "not no"         | true
  both      | "yes and no"     | false
  neither   | "not no and yes" | true
}

type Few = Int where 1 <= it <= 3

// A step has `retry count`. Its first tries exit with 1, but `failures` leaves it one that doesn't.
data Flaky { count: Few, delay: Seconds?, failures: Few }

type Part =
  | step(work: Seconds, timeout: Seconds?, Flaky?)
  | parallel(first: List<Part>, others: List<List<Part>>)
  | select(arms: List<(Guard, List<Part>)>, otherwise: List<Part>)

// The chart's text, and what would happen if no step's last try timed out.
type Model {
  text: Text = "",
  work: Map<Text, Duration> = Map(),
  failures: Map<Text, Int> = Map(),
  starts: List<(Duration, Text)> = [],
  timeouts: List<Duration> = [],
}

// Adds the parts, and returns when they end. `start` is none if they're never reached.
fn Model.add(edit self, parts: [Part], depth: Int, start: Duration?) -> Duration? {
  var time = start
  for part in parts {
    match part {
      :step(work, timeout, flaky) => time = @add_step(work, timeout, flaky, depth, time)
      :parallel(first, others) => {
        @write(depth, "parallel")
        var ends = List<Duration>()
        for branch in [first] + others {
          @write(depth + 1, "branch")
          if @add(branch + [:step(1, none, none)], depth + 2, time) is some(end) { ends.push(end) }
        }

        time = ends.max()
      }
      :select(arms, otherwise) => {
        @write(depth, "select")
        taken = arms.find_where(arm => arm.0.is_true)
        var end: Duration? = none
        for index, (guard, body) in arms {
          @write(depth + 1, "when {guard.text}")
          end = @add(body, depth + 2, if taken == index { time } else { none }) else end
        }

        @write(depth + 1, "otherwise")
        time = @add(otherwise, depth + 2, if taken is none { time } else { none }) else end
      }
    }
  }

  time
}

fn Model.add_step(
  edit self,
  work: Seconds,
  timeout: Seconds?,
  flaky: Flaky?,
  depth: Int,
  start: Duration?,
) -> Duration? {
  name = "s{@work.size}"
  @work[name] = work * 1s
  @write(depth, "step {name}")
  @write(depth + 1, "run x")

  // Work takes whole seconds, so a timeout never ties with its end.
  limit = timeout.map(seconds => seconds * 1s + 500ms)
  if limit is some(time) { @write(depth + 1, "timeout {time}") }

  retries = flaky?.count else 0
  delay = (flaky?.delay else 0) * 1s
  @failures[name] = min(flaky?.failures else 0, retries)
  if retries > 0 {
    @write(depth + 1, if delay > 0s { "retry {retries} after {delay}" } else { "retry {retries}" })
  }

  var began = try start
  @starts.push((began, name))
  if limit is some(time) and time < work * 1s {
    for _ in 0..retries {
      began += time + max(delay, time_to_stop)
      @starts.push((began, name))
    }

    @timeouts.push(began + time)
  } else {
    for _ in 0..@failures[name] {
      began += work * 1s + delay
      @starts.push((began, name))
    }
  }

  began + work * 1s
}

fn Model.write(edit self, depth: Int, line: Str) { @text += "{" ".repeat(depth)}{line}\n" }

const time_to_stop = 3s

// Returns each step that the engine starts, and when. The end of the run is listed by its verdict.
fn play(model: Model) -> List<(Duration, Text)> {
  var run = Run.new(parser.parse(model.text)), elapsed = 0s
  var seen = List<(Duration, Text)>(), ends = Map<Size, (Duration, Int)>()
  loop {
    now = at(elapsed)
    for lane, (end, code) in copy ends {
      if end <= elapsed {
        _ = run.end_job(lane, :code(code), now)
        ends.swap_remove(lane)
      }
    }

    match run.next(now) {
      some(:started(it)) if it.kind is :condition =>
        ends[it.lane] = (elapsed, if it.name == "yes" { 0 } else { 1 })
      some(:started(it)) => {
        is_failing =
          seen.count(((_, name)) => name == it.name) < (model.failures.get(it.name) else 0)
        seen.push((elapsed, it.name))
        ends[it.lane] =
          (elapsed + (model.work.get(it.name) else 0s), if is_failing { 1 } else { 0 })
      }
      some(:stopping(it)) => ends[it.lane] = (elapsed + time_to_stop, 0)
      some(:finished(finished)) => return seen + [(elapsed, copy finished.verdict.name)]
      some(_) => {}
      none => {
        next_end =
          ends.values().map(end => end.0).min() else run.wake_time() else panic("the run hangs")
        elapsed = min(next_end, run.wake_time() else next_end)
      }
    }
  }
}

test "the engine starts the steps that the model does, at the same times" (parts: List<Part>) {
  var model = Model {
    text: "condition yes\n run x\ncondition no\n run x\nfailure step undo\n run x\n",
  }

  end = model.add(parts + [:step(1, none, none)], 0, 0s) else panic("the top is reached")
  var expected = model.starts
  if model.timeouts.min() is some(timeout) {
    expected.retain(((start, _)) => start < timeout)
    expected += [(timeout + time_to_stop, "undo"), (timeout + time_to_stop, "failed")]
  } else {
    expected.push((end, "completed"))
  }

  expect play(model).sorted() == expected.sorted()
}
