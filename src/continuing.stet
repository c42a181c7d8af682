// How a run that has stopped is taken up again. A Run never goes back to its chart after a failure,
// so a continuation is a new Run, whose tokens begin where the last one's stood.
part of engine

// Gives up on a command whose runner is gone.
pub fn Run.lose_job(edit self, lane: Size, now: Instant) -> Event {
  require @jobs.has(lane)

  job = @jobs.swap_remove(lane) else panic("the lane has a job")
  @phase = :ending(:failed)
  job.ended(:lost, :unknown, now)
}

// `chart` has to have the same nodes in the same places, though their settings may differ.
pub fn Run.continued(self, take chart: Chart, rules: Rules, now: Instant) -> Run {
  require @jobs.is_empty()

  var tokens = Map<Size, Token>()
  for lane, token in @tokens {
    // A select starts over.
    stage: Stage = if token.stage is :waiting { :ready } else { token.stage }
    tokens[lane] = Token { place: token.place, since: now.elapsed, due: now.elapsed, stage }
  }

  Run { chart, rules, tokens, exit_codes: @exit_codes, launch_count: @launch_count }
}

// The line at which each token would go on, in the chart's order.
pub fn Run.lines_ahead(self) -> List<Int> {
  @places_ahead(main_lane).map(place => match @chart.node(place) {
    :step(step) => step.line
    :split(split) => split.line
    :select(select) => select.line
    :jump(_) => panic("a token never rests on a jump")
  })
}

// Where the lane's token, or those that it waits for, would go on. There are none once the lane has
// nothing left to do.
fn Run.places_ahead(self, lane: Size) -> List<Place> {
  var index = @tokens[lane].place
  if @fired_split(lane) is some(split) {
    inside = split.branches.flat_map(branch => @places_ahead(branch))
    if not inside.is_empty() { return inside }

    index = @chart.lanes[lane].follow_jumps(index + 1)
  }

  if index < @chart.lanes[lane].nodes.size { [Place { lane, index }] } else { [] }
}

// The split whose branches the lane's token waits for.
fn Run.fired_split(self, lane: Size) -> read Split? {
  if @tokens[lane].stage is not :split { return none }

  some(:split(split)) = @node_at(lane) else panic("such a token is at its split")
  split
}
