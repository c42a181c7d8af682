// How a run that has stopped is taken up again. A Run never goes back to its chart after a failure,
// so a continuation is a new Run, whose tokens begin where the last one's stood.
part of engine

// Gives up on a command whose runner is gone.
pub fn Run.lose_job(edit self, lane: Size, now: Instant) -> Event {
  require @jobs.has(lane)

  job = @jobs.swap_remove(lane) else panic("the lane has a job")
  @phase = :ending(:failed)
  job.ended(:lost, :unknown, now)
}

// `chart` has to have the same nodes in the same places, though their settings may differ.
pub fn Run.continued(self, take chart: Chart, rules: Rules, now: Instant) -> Run {
  require @jobs.is_empty()

  var tokens = Map<Size, Token>()
  for lane, token in @tokens {
    // A select starts over.
    stage: Stage = if token.stage is :waiting { :ready } else { token.stage }
    tokens[lane] = Token { place: token.place, since: now.elapsed, due: now.elapsed, stage }
  }

  Run { chart, rules, tokens, exit_codes: @exit_codes, launch_count: @launch_count }
}
