import ./checker
import ./layers
import ./mazes
import ./model
import ./runs
import ./samples
import ./sums
import ./translator { Translation, translate }

// A program, its plain rewrite, and the one that fits in `limit` calls.
data Versions { source: Program, plain: Translation, limit: Int, fitted: Translation }

// Every limit, up to one that the plain rewrite meets.
fn limits_for(plain: Translation) -> List<Int> {
  List.filled_by(max(runs.greatest_depth(plain) - 1, 1), at => 2 + at)
}

fn for_each_limit(text: Str, check: fn(Versions)) {
  source = checker.read_program(text)
  plain = translate(source)
  for limit in limits_for(plain) {
    check(Versions { source, plain, limit, fitted: translate(source, limit) })
  }
}

fn expect_every_fit_runs_alike(text: Str, starts: [Text]) {
  for limit in limits_for(translate(checker.read_program(text))) {
    runs.expect_same_runs(text, starts, limit)
  }
}

test "a fitted program prints, returns and fails as the original does, on that stack" (seed: Int) {
  text = layers.program(seed)
  expect_every_fit_runs_alike(text, layers.starts(text))
}

test "so do the other random programs, beneath a chain of callers" (seed: Int) {
  callers = `fn outer() { print middle(); middle() } fn middle() { [main()] }`
  for text in [
    samples.program(seed),
    "{mazes.program(seed, max_functions: 6)} fn main() \{ f0(3, 1, 2) }",
  ] {
    expect_every_fit_runs_alike("{text} {callers}", ["main()", "outer()"])
  }
}

test "so do sums that may start from a list" (seed: Int) {
  expect_every_fit_runs_alike(sums.program(seed), sums.starts)
}

test "the layered programs are deep, mostly return, and use every kind of accumulator" {
  texts = List.filled_by(100, seed => layers.program(seed))
  sources = texts.map(text => checker.read_program(text))
  expect sources.count(source => translate(source).depths.any((_, deepest) => deepest > 4)) > 20
  endings = List.filled_by(100, at => {
    runs.observe(sources[at], layers.starts(texts[at]).last() else "", steps: 2_000)?.last()
      else "never ends"
  })

  expect endings.count(ending => ending.starts_with("=>")) > 70
  expect endings.any(ending => ending.starts_with("error"))
  shared = sources.filter_map(source => translate(source, 2).shared)
  for role in ["sum", "product", "prefix", "suffix"] {
    expect shared.any(each_loop => each_loop.work.starts.has(role))
  }
}

// Each function's text, by its name.
fn printed(translation: Translation) -> Map<Text, Text> {
  Map.of(translation.text.split_text("\n\n").list(), text => {
    (Text(text.trim_prefix("fn ").cut('(').0), Text(text.trim()))
  })
}

fn callees_in(program: Program, name: Str) -> List<Text> {
  calls.callees_of(program.functions.filter(function => function.name == name))
}

// The loop does the work of each function that's too deep, and of each callee there whose depth is
// over `limit` - 2. This follows that rule one call at a time.
fn Versions.expected_in_loop(self) -> Set<Text> {
  var found =
    @source.functions.map(function => function.name).filter(name => @plain.depths[name] > @limit)
  var done = 0
  while done < found.size {
    for callee in callees_in(@source, found[done]) {
      if @plain.depths[callee] > @limit - 2 { found.push_unique(callee) }
    }

    done += 1
  }

  Set.of(found)
}

test "only what's too deep changes, and just the calls that fit stay real" (seed: Int) {
  for_each_limit(layers.program(seed), versions => {
    (before, after) = (printed(versions.plain), printed(versions.fitted))
    program = versions.fitted.program
    expect versions.fitted.depths.all((_, deepest) => deepest <= versions.limit)
    var expected_names = Set<Text>()
    for function in versions.source.functions {
      name = function.name
      expected_names.add(name)
      if versions.plain.depths[name] > versions.limit {
        expect after[name].lines()[0] == before[name].lines()[0]
        expect callees_in(program, name) == ["shared_loop"]
      } else {
        expect after[name] == before[name]
        expect callees_in(program, name).all(callee => after[callee] == before[callee])
      }

      expected_names.extend(callees_in(program, name))
    }

    expect Set.of(after.keys()) == expected_names
    in_loop = versions.expected_in_loop()
    if in_loop.is_empty() { expect versions.fitted.text == versions.plain.text }
    real = in_loop.keys()
      .flat_map(name => callees_in(versions.source, name))
      .filter(callee => versions.plain.depths[callee] <= versions.limit - 2)
    expect Set.of(callees_in(program, "shared_loop")) == Set.of(real)
    starts = (after.get("shared_loop") else "").lines().filter_map(line => {
      Text((try line.trim().strip_prefix("# Start of ")).trim_suffix("."))
    })

    expect starts.sorted() == in_loop.keys().sorted()
  })
}

fn LoopWork.choice_at(self, site: Site) -> Text {
  if @merged.treatments[site] is :frame(_, _) { return "frame" }
  if @choices[site] is :accumulator(updates, _) {
    "{updates.size} updates and a jump"
  } else {
    "jump"
  }
}

test "a call within a group keeps its jump, accumulator or frame" (seed: Int) {
  for_each_limit(layers.program(seed), versions => {
    shared = versions.fitted.shared else return
    for group in versions.plain.groups {
      if not shared.work.names().has(group.source[0].name) { continue }
      for site, _ in group.merged.treatments {
        expect shared.work.choice_at(site) == group.choice_at(site)
      }
    }
  })
}

// The shared loop for a stack of two calls, where f(n) has this body and may call g(n).
fn loop_for(body: Str) -> Text {
  source = "fn f(n) \{ {body} } fn g(n) \{ h(n) } fn h(n) \{ n - 123 }"
  printed(translate(checker.read_program(source), 2))["shared_loop"]
}

test "another call is a jump only if it's final, and no accumulator is waiting" {
  (body, frames) = each(
    ("g(n)", 0),
    ("n and (n < 0 or g(n))", 0),
    ("x = g(n); y = x; y", 0),
    ("x = 0; while n \{ x = g(n); break }; x", 0),
    ("if n \{ f(n - 1) } else \{ g(n) }", 0),
    ("g(g(n))", 1),
    ("g(n); 0", 1),
    ("g(n) + 0", 1),
    ("x = g(n); k = 2; x", 1),
    ("if n \{ 1 + f(n - 1) } else \{ g(n) }", 1),
    ("if n \{ n :: f(n - 1) } else \{ g(n) }", 1),
    ("if n \{ 1 + f(n - 1) } else \{ head(g(n)) }", 1),
    ("if n < 0 \{ [] } else if n \{ 1 + f(n - 1) } else \{ g(n) }", 1),
  )

  expect loop_for(body).count("# Back from g") == frames
}

test "the shared loop has each body once, however many calls lead to it" {
  text = loop_for(`if n == 1 { n = g(1) } else if n { n = g(2) } else { n = h(3) }; n * 456`)
  expect (text.count("123"), text.count("456")) == (1, 1)
}

test "no name that's added to the shared loop is the programmer's, in any function there" {
  source = checker.read_program(
    `fn f(n) { if n { g(n, 1, 2, 3, 4) * 2 + f(n - 1) } } fn g(t1, sum, step, stack, arguments) { h(1) } fn h(result) { 1 }`
  )
  text = printed(translate(source, 2))["shared_loop"]
  expect text.starts_with("fn shared_loop(step2, arguments2)")
  for added in ["stack2 = ", "result2 = ", "sum2 = sum2 + t2"] { expect text.contains(added) }
}

test "the shared loop finds each state in a few tests" {
  size = each(3..=20)
  chain = List.filled_by(size, at => {
    "fn f{at}(p{at}) \{ {if at == 0 { "p0" } else { "f{at - 1}(p{at}) {["", "+ 1"][at % 2]}" }} }"
  })

  entries = List.filled_by(size, at => "f{at}(1)").join(", ")
  fitted = translate(checker.read_program(chain.join("\n")), 2)
  states = fitted.text.count("# ")
  expect fitted.text.count("if step == ") == states
  work = model.work_of(checker.read_program("{fitted.text} fn main() \{ [{entries}] }"))
    else panic("it returns")
  expect work.longest_search <= if states <= 8 { states } else { (states - 1).bit_width() + 1 }
}

test "a suffix doesn't double the frame of a call that's joined to it" {
  body = each(
    "if n \{ f(n - 1) ++ [n] } else \{ g(n) :: [] }",
    "if n \{ f(n - 1) ++ (g(n) :: []) } else \{ [] }",
  )

  text = loop_for(body)
  expect text.contains("if suffix") and text.count("# Back from ") == 1
}
