// Runs programs for the other tests, and turns each run into lines of text.
import ./checker
import ./comparison { Run }
import ./machine { Limits }
import ./syntax { Program }

pub fn record(checked: Program, call: Str, limits: Limits) -> Run {
  comparison.record(checked, checker.read_expression(call, checked), limits)
}

// The lines that were printed, and then one for how the run ended.
pub fn lines_of(run: Run) -> List<Text> {
  ending = match run.outcome.ending {
    :returned(returned) => "=> {returned.text()}"
    :failed(_, message) => "error: {message}"
    :stack_full => "stack full"
    :out_of_steps => "out of steps"
  }

  run.lines + [ending]
}

// The lines of a call's run, or none if it runs out of steps.
pub fn observe(checked: Program, call: Str = "main()", steps: Int? = 1_000_000) -> List<Text>? {
  run = record(checked, call, Limits { steps })
  if run.outcome.ending is :out_of_steps { none } else { lines_of(run) }
}

// A program prints only values, so no other line starts like this.
pub fn without_error_message(lines: [Text]) -> List<Text> {
  lines.map(line => if line.starts_with("error: ") { "error" } else { line })
}
