// How a run that has stopped is taken up again. A Run never goes back to its chart after a failure,
// so a continuation is a new Run, whose tokens begin where the last one's stood.
part of engine

// Gives up on a command whose runner is gone.
pub fn Run.lose_job(edit self, lane: Size, now: Instant) -> Event {
  require @jobs.has(lane)
  claim result is :ended(ended)
    and ended.activation == (old @jobs)[lane].activation
    and ended.outcome is :lost
  claim identical(@tokens, old @tokens)

  job = @jobs.swap_remove(lane) else panic("the lane has a job")
  if job.purpose is :step(_) { @hazards.add(:lost, job.activation.name) }

  @phase = :ending(:failed)
  job.ended(:lost, :unknown, now)
}

// `chart` has to have the same nodes in the same places, though their settings may differ.
pub fn Run.continued(self, take chart: Chart, rules: Rules, now: Instant) -> Run {
  require @jobs.is_empty()
  require chart.lanes.size == @chart.lanes.size
  require every index, lane in chart.lanes { lane.nodes.size == @chart.lanes[index].nodes.size }

  // No token is added, lost or moved. A split that has fired doesn't fire again, and a branch that
  // hasn't arrived is still waited for.
  claim every lane: Size { result.tokens.has(lane) == @tokens.has(lane) }
  claim every lane, token in result.tokens { goes_on_from(token, @tokens[lane]) }

  // Each step has all of its tries, and the first is due at once.
  claim every _, token in result.tokens { token.tries == 0 and token.due == now.elapsed }
  claim identical(result.exit_codes, @exit_codes)
  claim result.phase is :running and not result.is_paused

  var tokens = Map<Size, Token>()
  for lane, token in @tokens {
    // A select starts over.
    stage: Stage = if token.stage is :waiting { :ready } else { token.stage }
    tokens[lane] = Token { place: token.place, since: now.elapsed, due: now.elapsed, stage }
  }

  Run { chart, rules, tokens, exit_codes: @exit_codes, launch_count: @launch_count }
}

spec fn goes_on_from(token: Token, earlier: Token) -> Bool {
  token.place == earlier.place
    and (token.stage is :split) == (earlier.stage is :split)
    and (token.stage is :arrived) == (earlier.stage is :arrived)
    and token.readings.is_empty()
}

// A step that the operator has done by hand, or else wants to be run again.
data Mark { step: Text, place: Place, is_done: Bool }

fn Mark.option(self) -> Text { "{if @is_done { "--done" } else { "--redo" }} {@step}" }

// Moves the tokens as --done and --redo say. Each is judged by where the tokens stood before any.
// The exit codes that --redo takes away are left to `History.take_away_exit_codes`.
pub fn Run.follow_marks(edit self, done: [Text], redo: [Text], now: Instant) {
  require @jobs.is_empty()

  claim every lane, token in @tokens { (old self).may_send(lane, token.place, done, redo) }
  claim if done.is_empty() and redo.is_empty() { identical(self, old self) }

  marks = @read_marks(done, redo)
  @check_apart(marks)
  for mark in marks {
    invariant every lane, token in @tokens { (old self).may_send(lane, token.place, done, redo) }

    @follow_mark(mark, now)
  }
}

// A token stays where it is, unless it's sent just past a step that's done, or back to one that's
// redone.
spec fn Run.may_send(self, lane: Size, to: Size, done: [Text], redo: [Text]) -> Bool {
  @tokens.get(lane)?.place == to or any mark: Mark {
    @is_asked_for(mark, done, redo)
      and mark.place.lane == lane
      and lane < @chart.lanes.size
      and to == @destination(mark)
  }
}

spec fn Run.destination(self, mark: Mark) -> Size {
  @chart.lanes[mark.place.lane].follow_jumps(mark.place.index + if mark.is_done { 1 } else { 0 })
}

spec fn Run.is_asked_for(self, mark: Mark, done: [Text], redo: [Text]) -> Bool {
  @chart.find_step(mark.step) == mark.place
    and if mark.is_done {
      done.has(mark.step)
    } else {
      redo.has(mark.step)
        and @tokens.get(mark.place.lane) is some(token)
        and mark.place.index <= token.place
    }
}

fn Run.read_marks(self, done: [Text], redo: [Text]) -> List<Mark> {
  claim if succeeds {
    every mark in result { @is_asked_for(mark, done, redo) }
  }

  ahead = @places_ahead(main_lane)
  var marks = List<Mark>()
  for step in done { marks.push(@mark_done(step, ahead)) }
  for step in redo { marks.push(@mark_redo(step)) }

  marks
}

fn Run.mark_done(self, step: Str, ahead: [Place]) -> Mark {
  if @chart.find_step(step) is some(place) and ahead.has(place) {
    return Mark { step, place, is_done: true }
  }

  fail Refusal { message: "--done {step}: no token stands at that step" }
}

fn Run.mark_redo(self, step: Str) -> Mark {
  if @chart.find_step(step) is some(place)
      and @tokens.get(place.lane) is some(token)
      and place.index <= token.place {
    return Mark { step, place, is_done: false }
  }

  fail Refusal { message: "--redo {step}: that step isn't at or above a token in its own branch" }
}

// Fails if two marks would move or drop the same token.
fn Run.check_apart(self, marks: [Mark]) {
  var touched_by = Map<Size, Text>()
  for mark in marks {
    for lane in @lanes_below(mark.place.lane) + [mark.place.lane] {
      if touched_by.get(lane) is some(other) {
        fail Refusal { message: "{other} and {mark.option()} would move or drop the same token" }
      }

      touched_by[lane] = mark.option()
    }
  }
}

fn Run.follow_mark(edit self, mark: Mark, now: Instant) {
  proved require @jobs.is_empty()
  claim @jobs.is_empty() and identical(@chart, old @chart)
  claim every lane, token in @tokens {
    if lane == mark.place.lane {
      token.place == (old self).destination(mark)
    } else {
      (old @tokens).get(lane)?.place == token.place
    }
  }

  Place { lane, index } = mark.place
  for dropped in @lanes_below(lane) { @tokens.swap_remove(dropped) }

  if mark.is_done {
    @exit_codes[mark.step] = 0
    @put_token(lane, index + 1, now.elapsed)
  } else {
    @put_token(lane, index, now.elapsed)
  }
}

pub fn Run.forget_exit_codes(edit self, steps: Set<Text>) {
  claim every name: Text {
    @exit_codes.get(name) == if steps.has(name) { none } else { (old @exit_codes).get(name) }
  }

  @exit_codes.retain((step, _) => not steps.has(step))
}

// The branches that the lane's token waits for, at any depth.
fn Run.lanes_below(self, lane: Size) -> List<Size> {
  split = @fired_split(lane) else return []
  split.branches + split.branches.flat_map(branch => @lanes_below(branch))
}

// The line at which each token would go on, in the chart's order.
pub fn Run.lines_ahead(self) -> List<Int> {
  @places_ahead(main_lane).map(place => match @chart.node(place) {
    :step(step) => step.line
    :split(split) => split.line
    :select(select) => select.line
    :jump(_) => panic("a token never rests on a jump")
  })
}

// Where the lane's token, or those that it waits for, would go on. There are none once the lane has
// nothing left to do.
fn Run.places_ahead(self, lane: Size) -> List<Place> {
  var index = @tokens[lane].place
  if @fired_split(lane) is some(split) {
    inside = split.branches.flat_map(branch => @places_ahead(branch))
    if not inside.is_empty() { return inside }

    index = @chart.lanes[lane].follow_jumps(index + 1)
  }

  if index < @chart.lanes[lane].nodes.size { [Place { lane, index }] } else { [] }
}

// The split whose branches the lane's token waits for.
fn Run.fired_split(self, lane: Size) -> read Split? {
  if @tokens[lane].stage is not :split { return none }

  some(:split(split)) = @node_at(lane) else panic("such a token is at its split")
  split
}
