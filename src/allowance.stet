// The limits that are in force on a run: the ones that the user gave, or else the default stack.
import ./machine { Limits, Outcome }

const default_stack = 10_000_000

pub type Allowance { pub readonly limits: Limits, is_default: Bool }
  claim @limits.stack is not none or @limits.steps is not none

// Either option replaces the default.
pub fn Allowance.new(stack: Int? = none, steps: Int? = none) -> Allowance {
  if stack is none and steps is none {
    Allowance { limits: Limits { stack: default_stack }, is_default: true }
  } else {
    Allowance { limits: Limits { stack, steps }, is_default: false }
  }
}

// Says how to allow more calls with a command's `options`, if the run filled the default stack.
pub fn Allowance.advice(self, outcome: Outcome, options: Str) -> Text? {
  if not @is_default or outcome.ending is not :stack_full { return none }
  "To allow more than {default_stack.with_commas()} calls at once, give {options}"
}

test "either option replaces the default stack" {
  expect Allowance().limits == Limits { stack: 10_000_000 }
  expect Allowance(stack: 5).limits == Limits { stack: 5 }
  expect Allowance(steps: 5).limits == Limits { steps: 5 }
}

test "only a run that fills the default stack gets advice" {
  full = Outcome { ending: :stack_full, deepest: default_stack }
  expect Allowance().advice(full, "--steps N")
    == "To allow more than 10,000,000 calls at once, give --steps N"
  expect Allowance(stack: default_stack).advice(full, "--steps N") is none
  expect Allowance().advice(Outcome { ..full, ending: :failed(1, "no") }, "--steps N") is none
}
