// Turns a chart's text into a Chart, or reports a mistake in it. README.md describes the format.
import time
import ./chart {
  Action, Allowed, Arm, Chart, Condition, Fact, Lane, Node, Place, Retry, RetryCount, Select, Split,
  Step, Test, are_branches_from, is_branch, is_shell_failure,
}
import ./outline { Line, Mistake }

const name_bytes = ascii_set_where(c => c is 'a'..='z' | 'A'..='Z' | '0'..='9' | '_' | '-')

const default_interval = 1s

const command_settings: List<Str> = ["run", "timeout", "allow"]

type Parser {
  lanes: List<Lane> = [],
  conditions: Map<Text, Condition> = Map(),
  // The line where each name is declared.
  declared: Map<Text, Int> = Map(),
  // The steps so far, apart from the failure step.
  steps: List<Text> = [],
  step_places: Map<Text, Place> = Map(),
  // These two may name what comes later, so they're resolved at the end.
  gotos: List<Goto> = [],
  facts: List<(Int, Fact)> = [],
}
  // A name has one place, and is never declared again. So no step is in two lanes.
  claim every lane in 0..@lanes.size {
    every index, node in @lanes[lane].nodes {
      if node is :step(step) { @step_places.get(step.action.name) == Place { lane, index } }
    }
  }
  claim every name, _ in @step_places { @declared.has(name) }

data Goto { line: Int, from: Place, step: Text }

pub fn parse(text: Str) -> Chart {
  var parser = Parser {}, failure_step: Step? = none, sequence = List<Line>()
  for line in outline.parse(text) {
    match line.keyword {
      "failure" => {
        if failure_step is not none { fail line.mistake("a chart has only one failure step") }
        ["step", name] =
          line.rest.words().list() else fail line.mistake("expected `failure step NAME`")
        failure_step = parser.read_step(name, line, command_settings)
      }
      "condition" => parser.conditions[line.rest] = parser.read_condition(line)
      else => sequence.push(line)
    }
  }

  _ = parser.add_lane(1, sequence)
  if parser.steps.is_empty() { fail Mistake { line: 1, message: "the chart has no steps" } }

  parser.link_gotos()
  for (line, fact) in parser.facts { parser.check_fact(line, fact) }

  Chart(parser.lanes, parser.conditions, failure_step)
}

// Whether all the lanes of `before` are still there, with all their splits.
spec fn keeps_splits(before: [Lane], after: [Lane]) -> Bool {
  before.size <= after.size and every index, lane in before {
    after[index].line == lane.line
      and lane.nodes.size <= after[index].nodes.size
      and every place, node in lane.nodes {
        if node is :split(_) { after[index].nodes[place] == node }
      }
  }
}

// The same, and that a split lists each lane that has been added.
spec fn adds_branches(before: [Lane], after: [Lane]) -> Bool {
  keeps_splits(before, after) and are_branches_from(before.size, after)
}

// Returns the new lane's index.
fn Parser.add_lane(edit self, first_line: Int, lines: [Line]) -> Size {
  claim if succeeds {
    result == old @lanes.size
      and result < @lanes.size
      and @lanes[result].line == first_line
      and keeps_splits(old @lanes, @lanes)
      and are_branches_from(result + 1, @lanes)
  }

  lane = @lanes.size
  @lanes.push(Lane { line: first_line, nodes: [] })
  @add_sequence(lane, lines)
  lane
}

fn Parser.add_sequence(edit self, lane: Size, lines: [Line]) {
  claim if succeeds { adds_branches(old @lanes, @lanes) }

  for line in lines {
    invariant adds_branches(old @lanes, @lanes)

    match line.keyword {
      "step" => @add_step(lane, line)
      "parallel" => _ = @add_node(lane, :split(@read_split(line)))
      "select" => @add_select(lane, line)
      "wait" => @add_wait(lane, line)
      "goto" => {
        line.check_no_children()
        @gotos.push(Goto { line: line.number, from: @add_unlinked_jump(lane), step: line.rest })
      }
      else => fail line.mistake("expected one of: step, parallel, select, wait, goto")
    }
  }
}

fn Parser.add_step(edit self, lane: Size, line: Line) {
  step = @read_step(line.rest, line, command_settings + ["retry"])
  @step_places[line.rest] = Place { lane, index: @lanes[lane].nodes.size }
  @lanes[lane].nodes.push(:step(step))
  @steps.push(line.rest)
}

fn Parser.add_node(edit self, lane: Size, take node: Node) -> Place {
  proved require node is not :step(_)

  @lanes[lane].nodes.push(node)
  Place { lane, index: @lanes[lane].nodes.size - 1 }
}

// Holds a place for a node that can't be made yet.
fn Parser.add_unlinked_jump(edit self, lane: Size) -> Place { @add_node(lane, :jump(0)) }

fn Parser.node(self, place: Place) -> read Node { @lanes[place.lane].nodes[place.index] }

// Puts a node in the place that `add_unlinked_jump` has held.
fn Parser.link(edit self, place: Place, take node: Node) {
  require @node(place) is :jump(_)
  proved require node is :jump(_) | :select(_)
  claim keeps_splits(old @lanes, @lanes) and @lanes.size == old @lanes.size

  @lanes[place.lane].nodes[place.index] = node
}

// The arms follow the select in its own lane, and each ends with a jump past the last.
fn Parser.add_select(edit self, lane: Size, line: Line) {
  claim if succeeds { adds_branches(old @lanes, @lanes) }

  line.check_no_rest()
  place = @add_unlinked_jump(lane)
  var arms = List<Arm>(), exits = List<Place>()
  check_settings(line.children.filter(child => is_timing(child)), ["every", "timeout"])
  for child in line.children {
    invariant adds_branches(old @lanes, @lanes)

    if is_timing(child) { continue }
    if arms.last() is some(last) and last.tests.is_empty() {
      fail child.mistake("`otherwise` has to be last")
    }

    tests: List<Test> = match child.keyword {
      "when" => @read_tests(child.rest, child)
      "otherwise" => {
        child.check_no_rest()
        []
      }
      else => fail child.mistake("expected one of: when, otherwise, every, timeout")
    }

    arms.push(Arm { line: child.number, tests, place: @lanes[lane].nodes.size })
    @add_sequence(lane, child.children)
    exits.push(@add_unlinked_jump(lane))
  }

  if arms.is_empty() { fail line.mistake("`select` needs a `when`") }

  end = @lanes[lane].nodes.size
  for exit in exits {
    invariant adds_branches(old @lanes, @lanes)

    @link(exit, :jump(end))
  }

  @link(place, :select(read_select(line, arms)))
}

// A wait is a select with one empty arm.
fn Parser.add_wait(edit self, lane: Size, line: Line) {
  if line.rest.words().first() != "until" { fail line.mistake("expected `wait until CONDITION`") }

  check_settings(line.children, ["every", "timeout"])
  tests = @read_tests(line.rest.trim_prefix("until"), line)
  arm = Arm { line: line.number, tests, place: @lanes[lane].nodes.size + 1 }
  _ = @add_node(lane, :select(read_select(line, [arm])))
}

fn is_timing(line: Line) -> Bool { line.keyword is "every" | "timeout" }

fn read_select(line: Line, take arms: List<Arm>) -> Select {
  interval = read_duration(line, "every") else default_interval
  Select { line: line.number, arms, interval, timeout: read_duration(line, "timeout") }
}

fn Parser.read_tests(edit self, text: Str, line: Line) -> List<Test> {
  var tests = List<Test>()
  words = text.words().list()
  for phrase in words.split_where(word => word == "and") {
    is_negated = phrase.first() == "not"
    fact: Fact = match if is_negated { phrase[1..] } else { phrase } {
      [condition] => :holds(condition)
      [step, "succeeded"] => :exited(step, 0)
      [step, "failed"] => :failed(step)
      [step, "exited", code] => :exited(step, read_exit_code(code, line))
      else => fail line.mistake(
        "expected a condition's name, `STEP succeeded`, `STEP failed` or `STEP exited CODE`"
      )
    }

    @facts.push((line.number, fact))
    tests.push(Test { fact, is_negated })
  }

  tests
}

// A jump into or out of a parallel branch would leave its convergence with too many tokens or too
// few.
fn Parser.link_gotos(edit self) {
  claim keeps_splits(old @lanes, @lanes) and @lanes.size == old @lanes.size

  for goto in copy @gotos {
    target = @find_step(goto.line, goto.step)
    if target.lane != goto.from.lane {
      fail Mistake { line: goto.line, message: "`goto` can't enter or leave a parallel branch" }
    }

    @link(goto.from, :jump(target.index))
  }
}

fn Parser.find_step(self, line: Int, name: Str) -> Place {
  @step_places.get(name)
    else fail Mistake { line, message: "there's no ordinary step named `{name}`" }
}

fn Parser.check_fact(self, line: Int, fact: Fact) {
  match fact {
    :holds(name) => if not @conditions.has(name) {
      fail Mistake { line, message: "there's no condition named `{name}`" }
    }
    :exited(name, code) => @check_allows(line, name, [code])
    :failed(name) => @check_allows(line, name, List.filled_by(255, index => index + 1))
  }
}

// An exit code that isn't allowed fails the chart, so a branch that needs one could never run.
fn Parser.check_allows(self, line: Int, name: Str, codes: [Int]) {
  :step(step) = @node(@find_step(line, name)) else panic("a step is at its place")
  if not codes.any(code => step.allows(code)) {
    fail Mistake { line, message: "`{name}` needs an `allow` line that lets it end that way" }
  }
}

fn Parser.read_split(edit self, line: Line) -> Split {
  // Each `branch` line gets a new lane, and the split lists them all, in order.
  claim if succeeds { result.branches.size == line.children.size }
  claim if succeeds {
    are_lanes_for(line.children, result.branches, old @lanes.size, @lanes)
  }

  claim if succeeds { keeps_splits(old @lanes, @lanes) }
  claim if succeeds {
    every lane in old @lanes.size..@lanes.size {
      result.branches.has(lane) or is_branch(lane, @lanes)
    }
  }

  line.check_no_rest()
  if line.children.is_empty() { fail line.mistake("`parallel` needs a `branch`") }

  first_step = @steps.size
  var branches = List<Size>()
  for index, child in line.children {
    invariant branches.size == index and keeps_splits(old @lanes, @lanes)

    if child.keyword != "branch" { fail child.mistake("expected `branch`") }
    child.check_no_rest()
    if child.children.is_empty() { fail child.mistake("this branch is empty") }

    branches.push(@add_lane(child.number, child.children))
  }

  Split { line: line.number, branches, steps: copy @steps[first_step..] }
}

// Whether `branches` are different lanes, from `first` on, that begin at these lines.
spec fn are_lanes_for(lines: [Line], branches: [Size], first: Int, lanes: [Lane]) -> Bool {
  branches.size <= lines.size and every index, branch in branches {
    first <= branch < lanes.size
      and lanes[branch].line == lines[index].number
      and every earlier in 0..index { branches[earlier] < branch }
  }
}

fn Parser.read_step(edit self, name: Str, line: Line, settings: [Str]) -> Step {
  check_settings(line.children, settings)
  Step {
    line: line.number,
    action: @read_action(name, line),
    allowed: read_allowed(line),
    retry: read_retry(line),
  }
}

fn Parser.read_condition(edit self, line: Line) -> Condition {
  Step { action, allowed, .. } = @read_step(line.rest, line, command_settings)
  if allowed is :codes(codes) and codes.first_where(is_shell_failure) is some(code) {
    given = setting(line, "allow") else panic("only that line lists codes")
    fail given.mistake("{code} can't mean false, as the program couldn't be run or was killed")
  }

  Condition { action, allowed }
}

fn Parser.read_action(edit self, name: Str, line: Line) -> Action {
  if name.is_empty() or not name.bytes.all(byte => name_bytes.has(byte)) {
    fail line.mistake("expected one name, made of letters, digits, - and _")
  }

  if name is "and" | "not" { fail line.mistake("`{name}` can't be a name") }
  if @declared.get(name) is some(other) {
    // Conditions and the failure step are read first, wherever they are.
    message = "`{name}` is also declared on line {min(line.number, other)}"
    fail Mistake { line: max(line.number, other), message }
  }

  @declared[name] = line.number
  run = setting(line, "run") else fail line.mistake("`{name}` needs a `run` line")
  Action { name, command: run.rest, timeout: read_duration(line, "timeout") }
}

// Checks that each line gives a value to a different one of `keywords`.
fn check_settings(children: [Line], keywords: [Str]) {
  for index, child in children {
    if not keywords.has(child.keyword) {
      fail child.mistake("expected one of: {keywords.join(", ")}")
    }

    if children[..index].any(earlier => earlier.keyword == child.keyword) {
      fail child.mistake("`{child.keyword}` is given twice")
    }

    if child.rest.is_empty() { fail child.mistake("`{child.keyword}` needs a value") }

    child.check_no_children()
  }
}

fn setting(line: Line, keyword: Str) -> read Line? {
  line.children.first_where(child => child.keyword == keyword)
}

fn read_duration(line: Line, keyword: Str) -> Duration? {
  given = try setting(line, keyword)
  read_time(given.rest, given)
}

fn read_time(text: Str, line: Line) -> Duration {
  if time.parse_duration(text) is some(duration) and duration > 0s { return duration }

  fail line.mistake("expected a time above zero, such as 500ms, 30s or 1h30m")
}

fn read_retry(line: Line) -> Retry? {
  given = try setting(line, "retry")
  match given.rest.words().list() {
    [count] => Retry { count: read_retry_count(count, given), delay: 0s }
    [count, "after", ..] => Retry {
      count: read_retry_count(count, given),
      // A time may have spaces in it.
      delay: read_time(given.rest.trim_prefix(count).trim().trim_prefix("after").trim(), given),
    }
    else => fail given.mistake("expected `retry N` or `retry N after TIME`")
  }
}

fn read_retry_count(word: Str, line: Line) -> RetryCount {
  if word.parse_digits(10) is some(number) and RetryCount.of(number) is some(count) { return count }

  fail line.mistake("expected a number of retries from 1 to 100")
}

fn read_allowed(line: Line) -> Allowed {
  given = setting(line, "allow") else return :codes([])
  if given.rest == "any" { return :every_code }

  :codes(given.rest.words().map(word => read_exit_code(word, given)))
}

fn read_exit_code(word: Str, line: Line) -> Int {
  if word.parse_digits(10) is some(code) and code <= 255 { return Int(code) }

  fail line.mistake("expected an exit code from 0 to 255")
}
