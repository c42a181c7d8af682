// Which branch a selective split takes.
import ./chart { Arm, Fact, Test }

// The exit code of each step that has ended, and hasn't been started again.
pub type ExitCodes = Map<Text, Int>

// What each condition's command has said, in the current round of one selective split.
pub type Readings = Map<Text, Bool>

pub type Choice =
  | arm(Size)
  | needs(condition: Text)  // It can't be decided until this condition has been read.
  | no_arm

// Picks the first arm whose tests all pass. An arm is only passed over once it's known to fail.
pub fn choose(arms: [Arm], exit_codes: ExitCodes, readings: Readings) -> Choice {
  // The answer is right whatever the conditions that haven't been read would have said.
  claim every true_ones: Set<Text> {
    if agrees(true_ones, readings) {
      match result {
        :arm(index) => index < arms.size
          and is_open(arms[index], exit_codes, true_ones)
          and every earlier in 0..index { not is_open(arms[earlier], exit_codes, true_ones) }
        :no_arm => every arm in arms { not is_open(arm, exit_codes, true_ones) }
        :needs(_) => true
      }
    }
  }

  claim if result is :needs(condition) { not readings.has(condition) }

  for index, arm in arms {
    doubt = arm.tests.first_where(test => passes(test, exit_codes, readings) != true)
      else return :arm(index)
    if doubt.fact is :holds(name) and not readings.has(name) { return :needs(name) }
  }

  :no_arm
}

// Returns none if the test is of a condition that hasn't been read.
fn passes(test: Test, exit_codes: ExitCodes, readings: Readings) -> Bool? {
  is_true = match test.fact {
    :holds(condition) => try readings.get(condition)
    :exited(step, code) => exit_codes.get(step) == code
    :failed(step) => exit_codes.get(step) is some(code) and code != 0
  }

  is_true != test.is_negated
}

spec fn agrees(true_ones: Set<Text>, readings: Readings) -> Bool {
  every condition, is_true in readings { true_ones.has(condition) == is_true }
}

// Whether an arm's condition is true, if `true_ones` are the declared conditions that are.
spec fn is_open(arm: Arm, exit_codes: ExitCodes, true_ones: Set<Text>) -> Bool {
  every test in arm.tests {
    if test.is_negated {
      not is_so(test.fact, exit_codes, true_ones)
    } else {
      is_so(test.fact, exit_codes, true_ones)
    }
  }
}

spec fn is_so(fact: Fact, exit_codes: ExitCodes, true_ones: Set<Text>) -> Bool {
  match fact {
    :holds(condition) => true_ones.has(condition)
    :exited(step, code) => exit_codes.has(step) and exit_codes[step] == code
    :failed(step) => exit_codes.has(step) and exit_codes[step] != 0
  }
}
