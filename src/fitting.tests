import ./checker
import ./comparison
import ./layers
import ./machine
import ./mazes
import ./samples
import ./translator { Translation, translate }

// A program, its plain rewrite, and the one that fits in `limit` calls.
data Versions { text: Text, source: Program, plain: Translation, limit: Int, fitted: Translation }

// Tries every limit, up to one that the plain rewrite meets.
fn for_each_limit(text: Str, check: fn(Versions)) {
  source = checker.read_program(text)
  plain = translate(source)
  for limit in 2..=max(2, plain.depths.values().max() else 0) {
    check(Versions { text, source, plain, limit, fitted: translate(source, limit) })
  }
}

// The fitted program gets a stack of just `limit` calls. Only an accumulator may change which error
// a failing run ends with.
fn Versions.expect_same_runs(self, starts: [Text]) {
  uses_accumulator = @plain.groups.any(group => not group.accumulated.starts.is_empty())
  for call in starts {
    start = checker.read_expression(call, @source)
    original = comparison.record(@source, start, machine.Limits { steps: 2_000 })
    if original.outcome.ending is :out_of_steps { continue }
    fitted =
      comparison.record(@fitted.program, start, machine.Limits { stack: @limit, steps: 1_000_000 })
    verdict = comparison.verdict(original, fitted)
    if uses_accumulator and verdict is :errors_differ { continue }
    expect (@text, @limit, call, verdict) == (@text, @limit, call, :agree)
  }
}

test "a fitted program prints, returns and fails as the original does, on that stack" (seed: Int) {
  text = layers.program(seed)
  for_each_limit(text, versions => versions.expect_same_runs(layers.starts(text)))
}

test "so do the other random programs, beneath a chain of callers" (seed: Int) {
  callers = `fn outer() { print middle(); middle() } fn middle() { [main()] }`
  for text in [
    samples.program(seed),
    "{mazes.program(seed, max_functions: 6)} fn main() \{ f0(3, 1, 2) }",
  ] {
    for_each_limit("{text} {callers}", versions => versions.expect_same_runs(["main()", "outer()"]))
  }
}

test "the layered programs are deep, mostly return, and use every kind of accumulator" {
  texts = List.filled_by(100, seed => layers.program(seed))
  sources = texts.map(text => checker.read_program(text))
  expect sources.count(source => translate(source).depths.any((_, deepest) => deepest > 4)) > 20
  endings = List.filled_by(100, at => {
    samples.observe(sources[at], layers.starts(texts[at]).last() else "", steps: 2_000)?.last()
      else "never ends"
  })

  expect endings.count(ending => ending.starts_with("=>")) > 70
  expect endings.any(ending => ending.starts_with("error"))
  shared = sources.filter_map(source => translate(source, 2).shared)
  for role in ["sum", "product", "prefix", "suffix"] {
    expect shared.any(each_loop => each_loop.work.accumulated.starts.has(role))
  }
}
