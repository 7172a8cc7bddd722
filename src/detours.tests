// Writes a random function whose one recursive call needs no frame. Its value takes a roundabout
// way to the return: out of conditions, branches and loops, and from one variable to another.
import random { Rng }
import ./samples

// `value` has the call's value, with any work that's been done to it, after `statements` have run.
type Writer { rng: Rng, of_lists: Bool, statements: Text = "", value: Text = "f(n - 1)" }

// The function is f(n). Without `has_work` its call is final.
pub fn function(seed: Int, has_work: Bool) -> Text {
  var rng = random.new(seed)
  of_lists = rng.chance(0.5)
  var writer = Writer { rng, of_lists }
  for _ in 0..writer.rng.below(4) {
    if has_work { writer.add_work() }
    writer.add_condition()
  }

  for _ in 0..writer.rng.below(4) {
    if has_work { writer.add_work() }
    writer.add_variable()
  }

  if has_work { writer.add_work() }
  start = "if n <= 0 \{ return {writer.other()} }; {writer.pick(["", "print n"])}"
  "fn f(n) \{ {start}; {writer.statements}; return {writer.value} }"
}

fn Writer.pick(edit self, words: [Text]) -> Text { words[@rng.below(words.size)] }

// A value of the function's kind, which can't fail.
fn Writer.other(edit self) -> Text {
  if @of_lists { @pick(["[]", "[n]", "[7, n]"]) } else { @pick(["0", "n", "(n % 3)"]) }
}

fn Writer.add_work(edit self) {
  if @rng.chance(0.3) { return }
  form = @pick(samples.pending_forms.map(each_form => Text(each_form)).filter(each_form => {
    (each_form.contains("::") or each_form.contains("++")) == @of_lists
  }))

  @value = "({form.replace("E", @other()).replace("R", @value)})"
}

fn Writer.add_condition(edit self) {
  other = @other()
  @value = @pick([
    "({other} and {@value})",
    "({other} or {@value})",
    "(if n % 4 \{ {@value} } else \{ {other} })",
    "(if n == 2 \{ {other} } else \{ {@value} })",
  ])
}

fn Writer.add_variable(edit self) {
  (name, other) = (@pick(["a", "b"]), @other())
  assigning = "{@statements}; {name} = {@value}"
  @value = name
  @statements = @pick([
    assigning,
    "if n % 5 \{ {assigning} } else \{ {name} = {other} }",
    "if n == 3 \{ return {other} } else \{ {assigning} }",
    "loop \{ {assigning}; break }",
    "{name} = {other}; while n != 1 \{ if n != 6 \{ {assigning} }; break }",
  ])
}
