// Writes a random function with one recursive call, whose value takes a roundabout way to the
// return: out of conditions, branches and loops, and from one variable to another.
import random { Rng }
import ./picking { pick }
import ./samples

// What's done to the value on the way. Only tangled work may need a frame, since its operands may
// be the variables that carry the value.
pub type Work = nothing | safe | tangled

// `value` has the call's value, with any work that's been done to it, after `statements` have run.
type Writer {
  rng: Rng,
  work: Work,
  of_lists: Bool,
  statements: Text = "",
  value: Text = "f(n - 1)",
}

// The function is f(n).
pub fn function(seed: Int, work: Work) -> Text {
  var rng = random.new(seed)
  of_lists = rng.chance(0.5)
  var writer = Writer { rng, work, of_lists }
  for _ in 0..writer.rng.below(4) {
    writer.add_work()
    writer.add_condition()
  }

  for _ in 0..writer.rng.below(4) {
    writer.add_work()
    writer.add_variable()
  }

  writer.add_work()

  // A suffix needs to know the kind of the return, and a loop hides that of its variables.
  if work is :safe and of_lists and writer.statements.contains("break") {
    writer.value.add(" ++ []")
  }

  start = "if n <= 0 \{ return {writer.other()} }; {pick(["", "print n"], edit writer.rng)}"
  setup = "a, b = {writer.other()}, {writer.other()}"
  "fn f(n) \{ {start}; {setup}; {writer.statements}; return {writer.value} }"
}

// A value of the function's kind, which can't fail.
fn Writer.other(edit self) -> Text {
  if @of_lists {
    pick(["[]", "[n]", "[7, n]"], edit @rng)
  } else {
    pick(["0", "n", "(n % 3)"], edit @rng)
  }
}

fn Writer.add_work(edit self) {
  if @work is :nothing or @rng.chance(0.3) { return }
  form = pick(
    samples.pending_forms.map(each_form => Text(each_form)).filter(each_form => {
      (each_form.contains("::") or each_form.contains("++")) == @of_lists
    }),
    edit @rng,
  )

  operand = if @work is :tangled { pick(["a", "b"], edit @rng) } else { @other() }
  @value = "({form.replace("E", operand).replace("R", @value)})"
}

fn Writer.add_condition(edit self) {
  other = @other()
  @value = pick(
    [
      "({other} and {@value})",
      "({other} or {@value})",
      "(if n % 4 \{ {@value} } else \{ {other} })",
      "(if n == 2 \{ {other} } else \{ {@value} })",
    ],
    edit @rng,
  )
}

fn Writer.add_variable(edit self) {
  (name, other) = (pick(["a", "b"], edit @rng), @other())
  assigning = "{@statements}; {name} = {@value}"
  @value = name
  @statements = pick(
    [
      assigning,
      "if n % 5 \{ {assigning} } else \{ {name} = {other} }",
      "if n == 3 \{ return {other} } else \{ {assigning} }",
      "loop \{ {assigning}; break }",
      "{name} = {other}; while n != 1 \{ if n != 6 \{ {assigning} }; break }",
    ],
    edit @rng,
  )
}
