// Runs two versions of a program, and says whether they did the same.
import ./machine { Limits, Outcome }
import ./syntax { Expr, Program }

pub data Run { lines: List<Text>, outcome: Outcome }

pub type Verdict =
  | agree
  | errors_differ  // Both fail after the same lines, which is all that a rewrite has to keep.
  | undecided      // A limit stopped a run before any difference showed.
  | lines_differ(index: Int)
  | endings_differ

pub fn record(program: Program, start: Expr, limits: Limits) -> Run {
  var lines = List<Text>()
  outcome = machine.run(program, start, limits, line => lines.push(line))
  Run { lines, outcome }
}

fn Run.was_cut_short(self) -> Bool { @outcome.ending is :stack_full | :out_of_steps }

// Two runs that fail after the same lines did the same, whatever their errors are.
pub spec fn did_the_same(a: Run, b: Run) -> Bool {
  a.lines == b.lines and match (a.outcome.ending, b.outcome.ending) {
    (:returned(x), :returned(y)) => x.meaning() == y.meaning()
    (:failed(_, _), :failed(_, _)) => true
    else => false
  }
}

pub fn verdict(a: Run, b: Run) -> Verdict {
  claim (result is :agree | :errors_differ) == did_the_same(a, b)

  // Two different errors are never plain agreement, and their line numbers don't count.
  claim (result is :errors_differ)
    == (a.lines == b.lines
      and a.outcome.ending is :failed(_, one)
      and b.outcome.ending is :failed(_, other)
      and one != other)

  // Only a limit leaves the question open, and a difference that's reported is a real one.
  claim if result is :undecided { a.was_cut_short() or b.was_cut_short() }
  claim if result is :lines_differ(index) { a.lines.get(index) != b.lines.get(index) }
  claim if result is :endings_differ {
    a.lines == b.lines and not a.was_cut_short() and not b.was_cut_short()
  }

  (shorter, longer) = if a.lines.size <= b.lines.size { (a, b) } else { (b, a) }
  for index, line in shorter.lines {
    if line != longer.lines[index] { return :lines_differ(index) }
  }

  if shorter.lines.size < longer.lines.size and not shorter.was_cut_short() {
    return :lines_differ(shorter.lines.size)
  }

  if a.was_cut_short() or b.was_cut_short() { return :undecided }
  match (a.outcome.ending, b.outcome.ending) {
    (:returned(x), :returned(y)) if x.equals(y) => :agree
    (:failed(_, x), :failed(_, y)) => if x == y { :agree } else { :errors_differ }
    else => :endings_differ
  }
}
