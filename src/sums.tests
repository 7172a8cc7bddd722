// Writes a random group in which arithmetic waits for calls, and whose returns may be of any kind.
// Its members are f0(n, x), f1(n, x) and so on. The work often adds up to nothing, as in `R + 0`.
import random
import ./picking { pick }

const helpers = `fn say(x) { print x; x } fn same(x) { x } fn first(xs) { same(head(xs)) } fn outer(x) { [f0(3, x)] }`

// The translator would like the names `waiting` and `value` for itself.
const bases: List<Text> = [
  "return x",
  "return head([x])",
  "return first([x])",
  "return []",
  "return 0",
  "return 1",
  "return x and same(x)",
  "waiting, value = x, n; return if value \{ value } else \{ waiting }",
  "loop \{ return say(x) }",
]

// In these, R is a call within the group. None needs a frame.
const jumps: List<Text> = [
  "R",
  "R + 0",
  "1 * R",
  "1 + R",
  "R - 1",
  "-R",
  "n - R",
  "R * 0",
  "2 * R + n",
  "n % 3 and R + 1",
  "r = R; r = r * n; -r",
  "r = [] ++ R; r + 1",
]

const others: List<Text> = [
  "x + R", "R + R", "R * same(n)", "R - first([x])", "R + say(n)", "print R; 1 + R", "print R; x",
  "[R]", "head([R]) + 0", "R ++ []", "n :: R", "R * (R == x)",
]

pub fn program(seed: Int, only_jumps: Bool = false) -> Text {
  var rng = random.new(seed)
  size = 1 + rng.below(3)
  functions = List.filled_by(size, at => {
    steps = List.filled_by(2, _ => {
      form = pick(if only_jumps or rng.chance(0.7) { jumps } else { others }, edit rng)
      form.replace("R", "f{(at + 1) % size}(n - 1, {pick(["x", "x", "x", "n", "[x]"], edit rng)})")
    })

    "fn f{at}(n, x) \{ if n <= 0 \{ {pick(bases, edit rng)} }; if n % 2 \{ {steps[0]} } else \{ {steps[1]} } }\n"
  })

  "{helpers}\n{functions.join("")}"
}

pub const starts: List<Text> = [
  "f0(0, 5)", "f0(0, [5])", "f0(1, 5)", "f0(1, [5])", "f0(2, 0)", "f0(2, [])", "f0(4, 5)",
  "f0(4, [5])", "outer(5)", "outer([5])",
]
