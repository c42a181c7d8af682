// The steps of a run that call for --force if it's continued. The engine notes them as it goes. A
// continuation is a new Run, so it begins with none.
import ./events { Rules }

// The reasons are given in this order.
pub type Hazard =
  | failure_step_started  // It may have undone finished steps.
  | unkillable
  | lost
  | killed  // It got a SIGKILL that wasn't the runner's.

pub type Hazards { steps: Map<Hazard, Set<Text>> = Map() }

pub fn Hazards.new() -> Hazards { Hazards {} }

pub spec fn Hazards.has(self, hazard: Hazard, step: Text) -> Bool {
  @steps.get(hazard) is some(steps) and steps.has(step)
}

pub fn Hazards.add(edit self, hazard: Hazard, take step: Text) {
  claim @has(hazard, old step)

  // To say that the failure step may still be running is also to say that it has started.
  if hazard is :unkillable | :lost { @remove(:failure_step_started, step) }

  @steps.get_or_insert(hazard, Set()).add(step)
}

pub fn Hazards.remove(edit self, hazard: Hazard, step: Str) {
  if edit @steps.get(hazard) is some(steps) { steps.swap_remove(step) }
}

// Why a continuation that follows these rules needs --force.
pub fn Hazards.reasons(self, rules: Rules) -> List<Text> {
  claim if result.is_empty() { @are_harmless(rules) }

  var reasons = List<Text>()
  for hazard in Hazard.all {
    if hazard is :killed and rules.has_quirk(:sigkill_is_like_any_signal) { continue }

    steps = @steps.get(hazard) else continue
    reasons += steps.map(step => describe(hazard, step))
  }

  reasons
}

// Under today's rules, that's only so if there are none.
pub spec fn Hazards.are_harmless(self, rules: Rules) -> Bool {
  every hazard, steps in @steps {
    steps.is_empty() or (hazard is :killed and not rules.are_todays())
  }
}

fn describe(hazard: Hazard, step: Str) -> Text {
  match hazard {
    :failure_step_started => "the failure step `{step}` has started"
    :unkillable => "`{step}` couldn't be killed"
    :lost => "`{step}` has no outcome"
    :killed => "`{step}` got SIGKILL, or its helper did, so its work may still be running"
  }
}
