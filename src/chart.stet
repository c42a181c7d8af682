// A chart, in the form that's run. src/parser.stet makes one from text.

// A shell command line. Its name is unique in the chart.
pub data Action { name: Text, command: Text, timeout: Duration? = none }

// The exit codes besides 0 that let the chart go on.
pub type Allowed = codes(List<Int>) | every_code

pub fn Allowed.has(self, code: Int) -> Bool {
  match self {
    :codes(codes) => codes.has(code)
    :every_code => true
  }
}

pub type RetryCount = Int where 1 <= it <= 100

// A step that would fail the chart is tried up to `count` more times, each after `delay`.
pub data Retry { count: RetryCount, delay: Duration }

pub data Step { line: Int, action: Action, allowed: Allowed = :codes([]), retry: Retry? = none }

pub fn Step.allows(self, code: Int) -> Bool { code == 0 or @allowed.has(code) }

// It's true on exit code 0, and false on 1 and on the codes that it allows.
pub data Condition { action: Action, allowed: Allowed = :codes([]) }

// The shell couldn't run the program, or saw it killed and added 128 to the signal's number. So a
// condition can't allow such a code.
pub fn is_shell_failure(code: Int) -> Bool { code is 126 | 127 | 129..=192 }

// A parallel split and its convergence. Each branch is a lane of its own.
pub data Split {
  line: Int,
  branches: List<Size>,
  steps: List<Text>,  // The names of all the steps inside it, at any depth.
}

pub type Fact = holds(condition: Text) | exited(step: Text, code: Int) | failed(step: Text)
pub data Test { fact: Fact, is_negated: Bool = false }

// A branch of a selective split, which begins at `place`. Its condition is that all its tests pass.
pub data Arm { line: Int, tests: List<Test>, place: Size }

// A selective split. While no arm can be taken, its conditions are read again after each
// `interval`.
pub data Select { line: Int, arms: List<Arm>, interval: Duration, timeout: Duration? }

pub type Node = step(Step) | split(Split) | select(Select) | jump(place: Size)

// A sequence that one token moves along. A *place* in it is the index of a node, or the number of
// nodes for its end.
pub data Lane { line: Int, nodes: List<Node> }

// Where a token that's sent to `place` comes to rest. A jump leads either forward or to a step, so
// this ends.
pub fn Lane.follow_jumps(self, place: Size) -> Size {
  var at = place
  while @nodes.get(at) is some(:jump(target)) { at = target }

  at
}

// Where a node is in the chart.
pub data Place { lane: Size, index: Size }

// The lane where a run begins.
pub const main_lane = 0

pub type Chart {
  pub readonly lanes: List<Lane>,
  pub readonly conditions: Map<Text, Condition>,
  pub readonly failure_step: Step?,
} where lanes.size > main_lane
  claim is_each_step_in_one_lane(@lanes)
  // No branch is left out of its split, so none is skipped, or converged without.
  claim are_branches_from(main_lane + 1, @lanes)

pub fn Chart.new(
  take lanes: List<Lane>,
  take conditions: Map<Text, Condition>,
  take failure_step: Step?,
) -> Chart {
  proved require is_each_step_in_one_lane(lanes) and are_branches_from(main_lane + 1, lanes)

  Chart { lanes, conditions, failure_step }
}

pub fn Chart.node(self, place: Place) -> read Node { @lanes[place.lane].nodes[place.index] }

// Finds any step but the failure step.
pub fn Chart.find_step(self, name: Str) -> Place? {
  claim if result is some(place) {
    place.lane < @lanes.size
      and @lanes[place.lane].nodes.get(place.index) is some(:step(step))
      and step.action.name == name
  }

  for lane in 0..@lanes.size {
    for index, node in @lanes[lane].nodes {
      if node is :step(step) and step.action.name == name { return Place { lane, index } }
    }
  }

  none
}

// The steps that are written at or below this place in its lane, at any depth.
pub fn Chart.steps_from(self, place: Place) -> List<Text> {
  claim every name: Text { result.has(name) == @has_step_from(place, name) }

  var names = List<Text>()
  nodes = @lanes[place.lane].nodes
  for index in place.index..nodes.size {
    match nodes[index] {
      :step(step) => names.push(step.action.name)
      :split(split) => names.extend(split.steps)
      :select(_) | :jump(_) => {}  // A select's arms follow it in the same lane.
    }
  }

  names
}

pub spec fn Chart.has_step_from(self, place: Place, name: Str) -> Bool {
  place.lane < @lanes.size and any index, node in @lanes[place.lane].nodes {
    index >= place.index
      and ((node is :step(step) and step.action.name == name)
        or (node is :split(split) and split.steps.has(name)))
  }
}

pub spec fn has_step(lane: Lane, name: Str) -> Bool {
  any node in lane.nodes { node is :step(step) and step.action.name == name }
}

pub spec fn is_each_step_in_one_lane(lanes: [Lane]) -> Bool {
  every index, lane in lanes {
    every node in lane.nodes {
      every other_index, other in lanes {
        if node is :step(step) and has_step(other, step.action.name) { other_index == index }
      }
    }
  }
}

// Whether each lane from `first` on is listed by a split.
pub spec fn are_branches_from(first: Int, lanes: [Lane]) -> Bool {
  every branch in first..lanes.size { is_branch(branch, lanes) }
}

pub spec fn is_branch(branch: Int, lanes: [Lane]) -> Bool {
  any lane in lanes {
    any node in lane.nodes {
      node is :split(split) and any listed in split.branches { listed == branch }
    }
  }
}
