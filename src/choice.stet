// Which branch a selective split takes.
import ./chart { Arm, Test }

// The exit code of each step that has ended, and hasn't been started again.
pub type ExitCodes = Map<Text, Int>

// What each condition's command has said, in the current round of one selective split.
pub type Readings = Map<Text, Bool>

pub type Choice =
  | arm(Size)
  | needs(condition: Text)  // It can't be decided until this condition has been read.
  | no_arm

// Picks the first arm whose tests all pass. An arm is only passed over once it's known to fail.
pub fn choose(arms: [Arm], exit_codes: ExitCodes, readings: Readings) -> Choice {
  for index, arm in arms {
    doubt = arm.tests.first_where(test => passes(test, exit_codes, readings) != true)
      else return :arm(index)
    if doubt.fact is :holds(name) and not readings.has(name) { return :needs(name) }
  }

  :no_arm
}

// Returns none if the test is of a condition that hasn't been read.
fn passes(test: Test, exit_codes: ExitCodes, readings: Readings) -> Bool? {
  is_true = match test.fact {
    :holds(condition) => try readings.get(condition)
    :exited(step, code) => exit_codes.get(step) == code
    :failed(step) => exit_codes.get(step) is some(code) and code != 0
  }

  is_true != test.is_negated
}
