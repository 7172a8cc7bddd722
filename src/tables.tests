// Rewrites random programs with a long list, whose items are of every kind.
import random
import ./checker
import ./explanation
import ./picking { pick }
import ./runs { not_fitted }
import ./syntax { Program }
import ./translator { translate }

// In these, C is a call of a helper or of f itself, and K is the item's position.
const items: List<Text> = [
  "C",
  "C",
  "K",
  "n",
  "n + K",
  "-C",
  "[K, C]",
  "[C, C]",
  "(n % 2 and C)",
  "say(K)",
  "cell(C == K)",
  "(if K % 3 \{ C } else \{ [] })",
  "9 / (K + n - 40)",
]

// In these, L is the list.
const places: List<Text> = [
  "L",
  "xs = L; print xs; n",
  "[L, cell(n), L]",
  "L ++ f(n - 1)",
  "n :: L",
  "if n % 2 \{ f(n - 1) ++ [n] } else \{ L }",
  "i = 0; while i < 2 and L \{ i = i + 1; print L }; i",
]

// The items follow a short pattern, so a longer list is only more of the same.
pub fn program(seed: Int, length: Int) -> Text {
  var rng = random.new(seed)
  pattern = List.filled_by(1 + rng.below(4), _ => {
    pick(items, edit rng).replace("C", pick(["cell(K)", "cell(K)", "f(0)"], edit rng))
  })

  list = List.filled_by(length, at => pattern[at % pattern.size].replace("K", "{at}"))
  last = pick(["K", "cell(1)", "f(0)"], edit rng).replace("K", "7")
  body = pick(places, edit rng).replace("L", "[{list.join(", ")}, {last}]")
  """
    fn sq(n) \{ n * n }
    fn cell(n) \{ sq(n) + 1 }
    fn say(n) \{ print n; n }
    fn f(n) \{ if n == 0 \{ return {pick(["0", "[]"], edit rng)} }; {body} }
    fn main() \{ print f(1); f(2) }
    """
}

test "a list that's twice as long gets a rewrite and an explanation about twice as long" (
  seed: Int,
) {
  for fit in [2, not_fitted] {
    sizes = [72, 144].map(length => {
      source = checker.read_program(program(seed, length))
      translation = translate(source, fit)
      (translation.text + explanation.explain(source, translation)).words().count()
    })

    expect (program(seed, 4), fit, sizes[1] * 10 <= sizes[0] * 22) == (program(seed, 4), fit, true)
  }
}

test "a long list's items are evaluated in order, fitted or not" (seed: Int) {
  text = program(seed, 12 + seed.floor_mod(50))
  for fit in [2, 3, not_fitted] { runs.expect_same_runs(text, ["main()"], fit, steps: none) }
}

// f's list is on line 2. It has `count` calls of `callee`, and a number at each end.
fn table_of(count: Int, callee: Str) -> Program {
  list = List.filled_by(count, at => "{callee}({at})").join(", ")
  checker.read_program("fn f(n) \{ (\n[7, {list}, 8]) } fn g(n) \{ h(n) } fn h(n) \{ n }")
}

test "a list is gathered only if it would need more than 16 temporaries" {
  (callee, fit) = each(("f", not_fitted), ("f", 2), ("g", 2))
  expect translate(table_of(16, callee), fit).text.contains(", t15, t16, 8]")
  expect translate(table_of(17, callee), fit).text.contains("reverse_onto(t1, [])")
}

test "the explanation says what a gathered list is, and that it's what waits for the last call" {
  source = table_of(17, "f")
  expect explanation.explain(source, translate(source)).contains("""
      line 2: f(16)
        Frame: an accumulator can't stand for the pending list.
        It saves t1, and resumes at step 17.
        Here t1 is the items so far of the list at line 2, last first.
    """)
}
