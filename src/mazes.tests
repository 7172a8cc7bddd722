// Writes random groups that are nearly all control flow, for the pass that merges them into a loop.
// They nest loops and ifs, leave them in every way, and print wherever they go. None fails, and
// each ends, since calls pass on `n - 1` and loops count their turns.
import random { Rng }
import ./picking { pick }

type Writer { rng: Rng, size: Int, marks: Int = 0 }

// Its functions are f0, f1 and so on, and each takes (n, a, b).
pub fn program(seed: Int, max_functions: Int = 3) -> Text {
  var rng = random.new(seed)
  size = 1 + rng.below(max_functions)
  var writer = Writer { rng, size }, out = ""
  for index in 0..size {
    body = writer.block(3, 0, may_jump: false)
    last = pick(
      [
        "return a",
        "return f{(index + 1) % size}(n - 1, a, b)",
        "print f{(index + 1) % size}(n - 1, b, 1), b",
      ],
      edit writer.rng,
    )
    out.add(
      "fn f{index}(n, a, b) \{\nif n <= 0 \{ return {pick(["0", "a", "-b"], edit writer.rng)} }\n{body}{last}\n}\n"
    )
  }

  out
}

// `loops` is how many loops are around the block.
fn Writer.block(edit self, depth: Int, loops: Int, may_jump: Bool) -> Text {
  var out = ""
  for _ in 0..=@rng.below(2) { out.add("{@statement(depth, loops)}\n") }
  if not may_jump or @rng.chance(0.4) { return out }
  if loops > 0 and @rng.chance(0.6) { return out + pick(["break\n", "continue\n"], edit @rng) }
  out + "return {pick(["a", "b + 1", @call(), "2 * {@call()} - n"], edit @rng)}\n"
}

fn Writer.statement(edit self, depth: Int, loops: Int) -> Text {
  @marks += 1
  counter = "i{loops}"
  match @rng.below(if depth > 0 { 9 } else { 3 }) {
    0 => "print {@marks}, {pick(["n", "a", "b"], edit @rng)}"
    1 => "{pick(["a", "b"], edit @rng)} = ({pick(["a", "b", "n"], edit @rng)} + {@marks}) % 7"
    2 => "{pick(["a =", "b =", "print", ""], edit @rng)} {@call()}"
    3 | 4 => "if {@condition(loops)} \{\n{@block(depth - 1, loops, true)}}"
    5 | 6 => {
      yes_may_jump = @rng.chance(0.5)
      yes = @block(depth - 1, loops, yes_may_jump)
      "if {@condition(loops)} \{\n{yes}} else \{\n{@block(depth - 1, loops, not yes_may_jump)}}"
    }
    7 => "{counter} = 0\nwhile {counter} < 2 \{\n{counter} = {counter} + 1\n{@block(depth - 1, loops + 1, true)}}"
    else => {
      test = pick(
        ["if {counter} > 2 \{ break }", "if {counter} <= 2 \{ print {@marks} } else \{ break }"],
        edit @rng,
      )
      "{counter} = 0\nloop \{\n{counter} = {counter} + 1\n{test}\n{@block(depth - 1, loops + 1, true)}}"
    }
  }
}

fn Writer.condition(edit self, loops: Int) -> Text {
  if loops > 0 and @rng.chance(0.5) { return "i{@rng.below(loops)} == {1 + @rng.below(2)}" }
  "({pick(["n", "a", "b"], edit @rng)} + {@rng.below(2)}) % 2"
}

fn Writer.call(edit self) -> Text {
  "f{@rng.below(@size)}(n - 1, {pick(["a", "a", "b", "n"], edit @rng)}, {pick(["b", "b", "a", "3"], edit @rng)})"
}
