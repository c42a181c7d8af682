// Turns a chart's text into a Chart, or reports a mistake in it. README.md describes the format.
import time
import ./chart { Action, Allowed, Chart, Lane, Node, Split, Step }
import ./outline { Line, Mistake }

const name_bytes = ascii_set_where(c => c is 'a'..='z' | 'A'..='Z' | '0'..='9' | '_' | '-')

type Parser {
  lanes: List<Lane> = [],
  // The line where each name is declared.
  declared: Map<Text, Int> = Map(),
}

pub fn parse(text: Str) -> Chart {
  var parser = Parser {}, failure_step: Step? = none, sequence = List<Line>()
  for line in outline.parse(text) {
    match line.keyword {
      "failure" => {
        if failure_step is not none { fail line.mistake("a chart has only one failure step") }
        ["step", name] =
          line.rest.words().list() else fail line.mistake("expected `failure step NAME`")
        failure_step = parser.read_step(name, line)
      }
      else => sequence.push(line)
    }
  }

  if sequence.is_empty() { fail Mistake { line: 1, message: "the chart has no steps" } }

  _ = parser.add_lane(1, sequence)
  Chart { lanes: parser.lanes, failure_step }
}

// Returns the new lane's index.
fn Parser.add_lane(edit self, first_line: Int, lines: [Line]) -> Size {
  lane = @lanes.size
  @lanes.push(Lane { line: first_line, nodes: [] })
  for line in lines {
    node: Node = match line.keyword {
      "step" => :step(@read_step(line.rest, line))
      "parallel" => :split(@read_split(line))
      else => fail line.mistake("expected `step` or `parallel`")
    }

    @lanes[lane].nodes.push(node)
  }

  lane
}

fn Parser.read_split(edit self, line: Line) -> Split {
  line.check_no_rest()
  if line.children.is_empty() { fail line.mistake("`parallel` needs a `branch`") }

  var branches = List<Size>()
  for child in line.children {
    if child.keyword != "branch" { fail child.mistake("expected `branch`") }
    child.check_no_rest()
    if child.children.is_empty() { fail child.mistake("this branch is empty") }

    branches.push(@add_lane(child.number, child.children))
  }

  Split { line: line.number, branches }
}

fn Parser.read_step(edit self, name: Str, line: Line) -> Step {
  check_settings(line, ["run", "timeout", "allow"])
  Step { action: @read_action(name, line), allowed: read_allowed(line) }
}

fn Parser.read_action(edit self, name: Str, line: Line) -> Action {
  if name.is_empty() or not name.bytes.all(byte => name_bytes.has(byte)) {
    fail line.mistake("expected one name, made of letters, digits, - and _")
  }

  if @declared.get(name) is some(other) {
    fail line.mistake("`{name}` is also declared on line {other}")
  }

  @declared[name] = line.number
  run = setting(line, "run") else fail line.mistake("`{name}` needs a `run` line")
  Action { name, command: run.rest, timeout: read_duration(line, "timeout") }
}

// Checks that each line below `line` gives a value to a different one of `keywords`.
fn check_settings(line: Line, keywords: [Str]) {
  for index, child in line.children {
    if not keywords.has(child.keyword) {
      fail child.mistake("expected one of: {keywords.join(", ")}")
    }

    if line.children[..index].any(earlier => earlier.keyword == child.keyword) {
      fail child.mistake("`{child.keyword}` is given twice")
    }

    if child.rest.is_empty() { fail child.mistake("`{child.keyword}` needs a value") }

    child.check_no_children()
  }
}

fn setting(line: Line, keyword: Str) -> read Line? {
  line.children.first_where(child => child.keyword == keyword)
}

fn read_duration(line: Line, keyword: Str) -> Duration? {
  given = try setting(line, keyword)
  if time.parse_duration(given.rest) is some(duration) and duration > 0s { return duration }

  fail given.mistake("expected a time above zero, such as 500ms, 30s or 1h30m")
}

fn read_allowed(line: Line) -> Allowed {
  given = setting(line, "allow") else return :codes([])
  if given.rest == "any" { return :every_code }

  :codes(given.rest.words().map(word => read_exit_code(word, given)))
}

fn read_exit_code(word: Str, line: Line) -> Int {
  if word.parse_digits(10) is some(code) and code <= 255 { return Int(code) }

  fail line.mistake("expected an exit code from 0 to 255")
}
