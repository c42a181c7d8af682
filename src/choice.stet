// Which branch a selective split takes.
import ./chart { Arm, Fact, Test }

// The exit code of each step that has ended, and hasn't been started again.
pub type ExitCodes = Map<Text, Int>

// Returns the index of the first arm whose tests all pass.
pub fn choose(arms: [Arm], exit_codes: ExitCodes) -> Size? {
  arms.find_where(arm => arm.tests.all(test => passes(test, exit_codes)))
}

fn passes(test: Test, exit_codes: ExitCodes) -> Bool {
  is_true(test.fact, exit_codes) != test.is_negated
}

fn is_true(fact: Fact, exit_codes: ExitCodes) -> Bool {
  match fact {
    :exited(step, code) => exit_codes.get(step) == code
    :failed(step) => exit_codes.get(step) is some(code) and code != 0
  }
}
