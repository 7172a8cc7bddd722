// Runs programs for the other tests, turns each run into lines of text, and compares those.
import ./checker
import ./comparison { Run }
import ./machine { Limits }
import ./syntax { Program }
import ./translator { Translation }

pub fn record(checked: Program, call: Str, limits: Limits) -> Run {
  comparison.record(checked, checker.read_expression(call, checked), limits)
}

// The lines that were printed, and then one for how the run ended.
pub fn lines_of(run: Run) -> List<Text> {
  ending = match run.outcome.ending {
    :returned(returned) => "=> {returned.text()}"
    :failed(_, message) => "error: {message}"
    :stack_full => "stack full"
    :out_of_steps => "out of steps"
  }

  run.lines + [ending]
}

// The lines of a call's run, or none if it runs out of steps.
pub fn observe(checked: Program, call: Str = "main()", steps: Int? = 1_000_000) -> List<Text>? {
  run = record(checked, call, Limits { steps })
  if run.outcome.ending is :out_of_steps { none } else { lines_of(run) }
}

// A program prints only values, so no other line starts like this.
pub fn without_error_message(lines: [Text]) -> List<Text> {
  lines.map(line => if line.starts_with("error: ") { "error" } else { line })
}

// Stands in a list of fits for the plain rewrite.
pub const not_fitted: Int? = none

pub fn greatest_depth(translation: Translation) -> Int { translation.depths.values().max() else 0 }

// Checks that each call does the same in the program and in its rewrite, which gets a stack of just
// `fit` calls, or of its own depth. A call is skipped if the original needs more than `steps`.
pub fn expect_same_runs(text: Str, starts: [Text], fit: Int? = not_fitted, steps: Int? = 2_000) {
  source = checker.read_program(text)
  translation = translator.translate(source, fit)
  limits = Limits { stack: fit else greatest_depth(translation), steps: 1_000_000 }

  // Only an accumulator may change which error a failing run ends with.
  may_change_error = has_accumulator(translation)
  for start in starts {
    var expected = observe(source, start, steps) else continue
    var actual = lines_of(record(translation.program, start, limits))
    if may_change_error {
      expected = without_error_message(expected)
      actual = without_error_message(actual)
    }

    expect (text, fit, start, actual) == (text, fit, start, expected)
  }
}

fn has_accumulator(translation: Translation) -> Bool {
  translation.groups.any(group => not group.starts.is_empty())
    or (translation.shared is some(shared) and not shared.work.starts.is_empty())
}
