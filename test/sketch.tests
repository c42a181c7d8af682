// Makes up charts that use every kind of line. Each comes with its meaning, as a graph that owes
// nothing to the parser's lanes and jumps.
import random { Rng }
import /src/parser

// A point between two parts of a chart.
pub type Point = Size

pub type Fact = holds(condition: Text) | exited(step: Text, code: Int) | failed(step: Text)
pub data Test { fact: Fact, is_negated: Bool }
pub data Arm { line: Int, tests: List<Test>, first: Point }
pub data Select { line: Int, arms: List<Arm>, interval: Duration, timeout: Duration? }

// `allowed` lists the exit codes that let the chart go on, out of those in `exit_codes`.
pub data Command {
  line: Int,
  name: Text,
  timeout: Duration?,
  allowed: List<Int> = [0],
  max_tries: Int = 1,
  delay: Duration = 0s,
}

pub const exit_codes: List<Int> = [0, 1, 2, 127, 137, 255]

// The branches are numbered from 1, in the order that they're written.
pub data Branch { number: Size, first: Point }
pub data Split { line: Int, branches: List<Branch>, steps: List<Text>, after: Point }

// What follows a point.
pub type Part =
  | step(Command, after: Point)
  | split(Split)
  | select(Select)
  | skip(to: Point)
  | branch_end(line: Int)
  | chart_end

pub data PlacedStep { command: Command, branch: Size, point: Point }

pub data Sketch {
  lines: List<Text> = [],
  parts: List<Part> = [],  // The chart begins at the first.
  steps: List<PlacedStep> = [],
  conditions: Map<Text, Command> = Map(),
  failure_step: Command? = none,
}

pub fn Sketch.text(self) -> Text { @lines.join("\n") }

// This step, and those that are written below it in its branch, going by the text alone.
pub fn Sketch.steps_from(self, first: PlacedStep) -> List<Text> {
  var below = @lines[first.command.line - 1..]
  if first.branch > 0 {
    heading = @lines.filter(line => line.trim() == "branch")[first.branch - 1]
    below = below[..below.find_where(line => depth_of(line) <= depth_of(heading)) else below.size]
  }

  below.filter_map(line => line.trim().strip_prefix("step ").map(name => copy name))
}

fn depth_of(line: Str) -> Int { line.size - line.trim_start().size }

// No time in a sketch is longer than this, and each is a whole number of seconds.
pub const longest_time = 12s

// A chart is drawn twice from the same seed, so that a goto or a test can name a later step.
// `shape` makes the same choices both times, and `details` those that depend on `known_steps`.
type Pen {
  shape: Rng,
  details: Rng,
  known_steps: List<PlacedStep>,
  steps: List<PlacedStep> = [],
  branch_count: Size = 0,
  sketch: Sketch = Sketch {},
}

pub fn draw(seed: u64) -> Sketch {
  pen = draw_with(seed, draw_with(seed, []).steps)
  Sketch { ..pen.sketch, steps: pen.steps }
}

fn draw_with(seed: u64, known_steps: [PlacedStep]) -> Pen {
  var pen = Pen { shape: random.new(seed), details: random.new(~seed), known_steps }
  for name in ["hot", "cold"] { pen.sketch.conditions[name] = pen.write_condition(name) }

  if pen.shape.chance(0.8) {
    pen.sketch.failure_step = pen.write_command("failure step", "undo", 0)
  }

  (first, end) = (pen.new_point(), pen.new_point())
  pen.write_sequence(first, end, 0, 0, min_parts: 2)
  if pen.steps.is_empty() {
    pen.sketch.parts[end] = pen.write_step(end, pen.new_point(), 0, 0)
  }

  pen
}

fn Pen.new_point(edit self) -> Point {
  @sketch.parts.push(:chart_end)
  @sketch.parts.size - 1
}

// Returns the line's number.
fn Pen.write(edit self, depth: Int, line: Str) -> Int {
  @sketch.lines.push("{" ".repeat(depth)}{line}")
  @sketch.lines.size
}

fn Pen.write_sequence(edit self, from: Point, to: Point, branch: Size, depth: Int, min_parts: Int) {
  var point = from
  for _ in 0..min_parts + @shape.below(3) {
    after = @new_point()
    part = match @shape.below(if depth < 5 { 12 } else { 8 }) {
      0 | 1 => @write_wait(after, depth)
      2 => @write_goto(after, branch, depth)
      8 | 9 => @write_split(after, depth)
      10 | 11 => @write_select(after, branch, depth)
      else => @write_step(point, after, branch, depth)
    }

    @sketch.parts[point] = part
    point = after
  }

  @sketch.parts[point] = :skip(to)
}

fn Pen.write_time(edit self, keyword: Str, depth: Int, chance: F64, most: Duration) -> Duration? {
  if not @shape.chance(chance) { return none }

  time = @shape.between(1, most.seconds()) * 1s
  _ = @write(depth, "{keyword} {time}")
  time
}

fn Pen.write_command(edit self, keyword: Str, name: Str, depth: Int) -> Command {
  line = @write(depth, "{keyword} {name}")
  _ = @write(depth + 1, "run {name}")
  Command { line, name, timeout: @write_time("timeout", depth + 1, 0.2, longest_time) }
}

fn Pen.write_condition(edit self, name: Str) -> Command {
  var command = @write_command("condition", name, 0)
  command.allowed = [0, 1]
  match @shape.below(3) {
    0 => {
      _ = @write(1, "allow any")
      command.allowed += [2, 255]
    }
    1 => {
      _ = @write(1, "allow 2")
      command.allowed += [2]
    }
    else => {}
  }

  command
}

fn Pen.write_step(edit self, point: Point, after: Point, branch: Size, depth: Int) -> Part {
  var command = @write_command("step", "s{@steps.size}", depth)
  match @shape.below(3) {
    0 => {
      _ = @write(depth + 1, "allow any")
      command.allowed = exit_codes
    }
    1 => {
      _ = @write(depth + 1, "allow 1")
      command.allowed = [0, 1]
    }
    else => {}
  }

  if @shape.chance(0.3) {
    command.max_tries = @shape.between(2, 4)
    command.delay = @shape.below(4) * 1s
    spacing = if command.delay > 0s { " after {command.delay}" } else { "" }
    _ = @write(depth + 1, "retry {command.max_tries - 1}{spacing}")
  }

  @steps.push(PlacedStep { command, branch, point })
  :step(command, after)
}

fn Pen.write_goto(edit self, after: Point, branch: Size, depth: Int) -> Part {
  // If the branch has no step to go to, this writes a select that leads straight on.
  target = @details.choice(@known_steps.filter(step => step.branch == branch)) else {
    line = @write(depth, "select")
    arm = Arm { line: @write(depth + 1, "otherwise"), tests: [], first: after }
    return :select(Select { line, arms: [arm], interval: 1s, timeout: none })
  }

  _ = @write(depth, "goto {target.command.name}")
  :skip(target.point)
}

fn Pen.write_split(edit self, after: Point, depth: Int) -> Part {
  line = @write(depth, "parallel")
  first_step = @steps.size
  var branches = List<Branch>()
  for _ in 0..@shape.between(1, 3) {
    @branch_count += 1
    branch = Branch { number: @branch_count, first: @new_point() }
    end = @new_point()
    @sketch.parts[end] = :branch_end(@write(depth + 1, "branch"))
    @write_sequence(branch.first, end, branch.number, depth + 2, min_parts: 1)
    branches.push(branch)
  }

  :split(Split {
    line,
    branches,
    steps: @steps[first_step..].map(step => step.command.name),
    after,
  })
}

fn Pen.write_wait(edit self, after: Point, depth: Int) -> Part {
  (tests, words) = @make_tests()
  line = @write(depth, "wait until {words}")
  @write_timing(line, [Arm { line, tests, first: after }], depth + 1)
}

fn Pen.write_select(edit self, after: Point, branch: Size, depth: Int) -> Part {
  line = @write(depth, "select")
  var arms = List<Arm>()
  count = @shape.between(1, 3)
  for index in 1..=count {
    (tests, words) = @make_tests()
    is_otherwise = index == count and @shape.chance(0.5)
    arm = Arm {
      line: @write(depth + 1, if is_otherwise { "otherwise" } else { "when {words}" }),
      tests: if is_otherwise { [] } else { tests },
      first: @new_point(),
    }

    @write_sequence(arm.first, after, branch, depth + 2, min_parts: 0)
    arms.push(arm)
  }

  @write_timing(line, arms, depth + 1)
}

fn Pen.write_timing(edit self, line: Int, arms: [Arm], depth: Int) -> Part {
  interval = @write_time("every", depth, 0.5, 3s) else 1s
  :select(Select {
    line,
    arms,
    interval,
    timeout: @write_time("timeout", depth, 0.3, longest_time),
  })
}

// Returns the tests, and how they're written.
fn Pen.make_tests(edit self) -> (List<Test>, Text) {
  var tests = List<Test>(), phrases = List<Text>()
  for _ in 0..if @details.chance(0.3) { 2 } else { 1 } {
    test = Test { fact: @make_fact(), is_negated: @details.chance(0.3) }
    words = match test.fact {
      :holds(condition) => condition
      :exited(step, 0) => "{step} succeeded"
      :exited(step, code) => "{step} exited {code}"
      :failed(step) => "{step} failed"
    }

    tests.push(test)
    phrases.push(if test.is_negated { "not {words}" } else { words })
  }

  (tests, phrases.join(" and "))
}

fn Pen.make_fact(edit self) -> Fact {
  // A step that's written nearby is the likeliest to be running, or to have just ended.
  nearby = @known_steps.first_items(@steps.size + 2).last_items(5)
  if @details.chance(0.6) and @details.choice(nearby) is some(step) {
    code = @details.choice(step.command.allowed) else panic("0 is always allowed")
    name = step.command.name
    return if code != 0 and @details.chance(0.5) { :failed(name) } else { :exited(name, code) }
  }

  :holds(if @details.chance(0.5) { "hot" } else { "cold" })
}

test "each split of a chart lists the branches and the steps that are written in it" (seed: u64) {
  sketch = draw(seed)
  drawn = sketch.parts.filter_map(part => {
    :split(split) = part else return none
    (split.line, split.branches.map(branch => branch.number), split.steps)
  })

  parsed = parser.parse(sketch.text()).lanes.flat_map(lane => lane.nodes).filter_map(node => {
    :split(split) = node else return none
    (split.line, split.branches, split.steps)
  })

  expect parsed.sorted() == drawn.sorted()
}
