// The command line. Only this module reads or prints.
import cli
import io
import system
import ./allowance { Allowance }
import ./checker
import ./comparison { Run }
import ./depth
import ./explanation
import ./machine { Outcome }
import ./number { Number }
import ./parser
import ./syntax { Expr, Mistake, Program }
import ./translator { Translation }

// Rewrites recursive functions as loops.
type Command =
  | rewrite(file: cli.FileOrDash, Options)  // print the program with loops in place of recursion
  | explain(file: cli.FileOrDash, Options)  // say what's done with each recursive call, and why
  // say how many calls at once each rewritten function may need
  | depth(file: cli.FileOrDash, Options)
  | run(file: cli.FileOrDash, call: Text?, RunOptions)  // evaluate CALL, which is main() by default
  | compare(file: cli.FileOrDash, call: Text?, CompareOptions)  // evaluate it in both versions

data Options {
  fit: Fit?,  // rewrite it to need at most N calls at once
}

data RunOptions {
  rewritten: Bool,  // run the rewritten program
  fit: Fit?,        // run a rewrite that needs at most N calls at once
  stack: Count?,    // allow at most N calls at once (10,000,000 without this or --steps)
  steps: Count?,    // stop after N steps: calls, turns of loops and work on large values
}

data CompareOptions {
  fit: Fit?,      // rewrite it to need at most N calls at once
  steps: Count?,  // stop each version after N steps: calls, turns of loops and work on large values
}

type Count = Int where it >= 0

data Fit { calls: Int } where calls >= 2

Fit is Shown {
  fn text(self) -> Text { "{@calls}" }
}

Fit is FromText {
  misfit = "must be a whole number of 2 or more"

  // No program is deeper than the largest Int, so that does as well as any larger number.
  fn read(text: Str) -> Fit? {
    match try Number.parse(text) {
      :small(calls) if calls >= 2 => Fit { calls }
      :large(_) if not text.starts_with("-") => Fit { calls: Int.max_value() }
      else => none
    }
  }
}

Command is cli.Cli
Options is cli.Cli { fit as "--fit N" }
RunOptions is cli.Cli { fit as "--fit N" }
CompareOptions is cli.Cli { fit as "--fit N" }

const run_stopped: u8 = 1
const bad_input: u8 = 2
const versions_differ: u8 = 3

// Ends the command with a message.
type Failure { exit_code: u8, message: Text }

// Every run has a limit that stops an endless recursion. No step makes more than one call.
claim before machine.run(_, _, limits, _) { limits.stack is not none or limits.steps is not none }

fn main() -> u8 {
  // A script can tell the verdict from the exit code. These numbers are README.md's.
  claim every comparison.verdict(_, _) returned verdict {
    result == match verdict {
      :agree | :errors_differ => 0
      :undecided => 1
      :lines_differ(_) | :endings_differ => 3
    }
  }

  command = cli.read<Command>("loopify") catch e { return cli.report(e) }
  perform(command) catch failure {
    return io.report(failure.exit_code, "loopify: {system.unquoted_line(failure.message)}")
  }

  0
}

fn perform(command: Command) {
  match command {
    :rewrite(file, options) => print_lines(translate(load(file), options.fit).text)
    :explain(file, options) => {
      source = load(file)
      print_lines(explanation.explain(source, translate(source, options.fit)))
    }
    :depth(file, options) => {
      source = load(file)
      translation = translate(source, options.fit)
      print_lines(depth.report(source, translation.program, translation.depths))
    }
    :run(file, call, options) => {
      source = load(file)
      start = start_of(call, source)
      is_rewritten = options.rewritten or options.fit is not none
      program = if is_rewritten { translate(source, options.fit).program } else { source }
      run(program, start, Allowance(options.stack, options.steps))
    }
    :compare(file, call, options) => {
      source = load(file)
      compare(source, start_of(call, source), options.fit, Allowance(steps: options.steps))
    }
  }
}

fn load(file: cli.FileOrDash) -> Program {
  bytes = io.reader_or_stdin(file.path()).read_all() catch e {
    fail Failure { exit_code: bad_input, message: "{e}" }
  }

  text = bytes.utf8()
    else fail Failure { exit_code: bad_input, message: "{file.text()} isn't UTF-8" }
  checker.read_program(text) catch Mistake(mistake) {
    fail Failure {
      exit_code: bad_input,
      message: "{file.text()}:{mistake.line}: {mistake.message}",
    }
  }
}

fn translate(source: Program, fit: Fit? = none) -> Translation {
  translator.translate(source, fit?.calls) catch _ {
    fail Failure { exit_code: bad_input, message: "once it's rewritten, {parser.too_deep}" }
  }
}

fn print_lines(text: Str) {
  for line in text.lines() { Console.print(line) }
}

fn start_of(call: Text?, program: Program) -> Expr {
  text = call else "main()"
  checker.read_expression(text, program) catch Mistake(mistake) {
    fail Failure { exit_code: bad_input, message: "can't run {text}: {mistake.message}" }
  }
}

fn run(program: Program, start: Expr, allowed: Allowance) {
  outcome = machine.run(program, start, allowed.limits, line => Console.print(line))
  if allowed.advice(outcome, "--stack N or --steps N") is some(advice) {
    fail Failure { exit_code: run_stopped, message: "{ending_text(outcome)}. {advice}" }
  }

  :returned(returned) = outcome.ending
    else fail Failure { exit_code: run_stopped, message: ending_text(outcome) }
  Console.print("=> {returned.text()}")
}

fn compare(source: Program, start: Expr, fit: Fit?, allowed: Allowance) {
  // It succeeds only if a run of the source and a run of its translation did the same.
  claim if succeeds {
    any translator.translate(given, given_fit) returned translation {
      any comparison.record(first, first_start, _) returned original {
        any comparison.record(second, second_start, _) returned rewritten {
          given == source
            and given_fit == fit?.calls
            and first == source
            and second == translation.program
            and first_start == start
            and second_start == start
            and comparison.did_the_same(original, rewritten)
        }
      }
    }
  }

  translation = translate(source, fit)
  original = comparison.record(source, start, allowed.limits)

  // The rewrite of an endless recursion is an endless loop, which no stack would stop.
  if allowed.advice(original.outcome, "--steps N") is some(advice) {
    Console.print("original:  {summary(original)}")
    fail Failure {
      exit_code: run_stopped,
      message: "no verdict, since the original ran out of call stack. {advice}",
    }
  }

  report_verdict(original, comparison.record(translation.program, start, allowed.limits))
}

fn report_verdict(original: Run, rewritten: Run) {
  Console.print("original:  {summary(original)}")
  Console.print("rewritten: {summary(rewritten)}")
  match comparison.verdict(original, rewritten) {
    :agree => Console.print("The two versions agree.")
    :errors_differ =>
      Console.print("Both versions fail after the same lines, but with different errors.")
    :undecided => fail Failure {
      exit_code: run_stopped,
      message: "no verdict, since a run was cut short",
    }
    :lines_differ(index) => fail Failure {
      exit_code: versions_differ,
      message: "the versions differ at printed line {index + 1}",
    }
    :endings_differ => fail Failure {
      exit_code: versions_differ,
      message: "the versions end differently",
    }
  }
}

fn summary(recorded: Run) -> Text {
  printed = recorded.lines.size.with_noun("line", "lines")
  "call depth {recorded.outcome.deepest}, printed {printed}, {ending_text(recorded.outcome)}"
}

fn ending_text(outcome: Outcome) -> Text {
  match outcome.ending {
    :returned(returned) => "returned {returned.text()}"
    :failed(0, message) => "failed: {message}"
    :failed(line, message) => "failed at line {line}: {message}"
    :stack_full => "ran out of call stack"
    :out_of_steps => "ran out of steps"
  }
}
