import ./checker
import ./hoist
import ./printer

fn merged_first_group(source: Str) -> Merged {
  var function_names = names.avoiding([])
  merged(hoist.hoisted(calls.groups(checker.read_program(source))[0]), Map(), edit function_names)
}

fn rewritten(source: Str) -> Text {
  printer.program_text(syntax.Program { functions: merged_first_group(source).functions })
}

fn treatments(source: Str) -> List<Treatment> { merged_first_group(source).treatments.values() }

test "a final call is a jump in a plain loop" {
  expect rewritten(`fn gcd(a, b) { if b == 0 { a } else { gcd(b, a % b) } }`) == """
    fn gcd(a, b) \{
      loop \{
        if b == 0 \{
          return a
        } else \{
          a, b = b, a % b
        }
      }
    }

    """
}

test "a frame leaves out what won't be read, and what's never overwritten" {
  expect treatments(`fn f(n, dead, fixed) { print f(n - 1, dead + 1, fixed), n, fixed }`)
    == [:frame(1, ["n"])]
  expect treatments(`fn f(n, k) { print f(n, k), k; f(n, 2) }`) == [:frame(1, ["k"]), :jump]
  expect treatments(`fn f(n) { n = f(n - 1); print n }`) == [:frame(1, [])]
}

test "a frame holds what the next turn of a loop reads" {
  expect treatments(`fn f(xs, y) { while xs { f(y, 0); xs = tail(xs) } }`)
    == [:frame(3, ["xs", "y"])]
}

test "each member enters its group's loop at its own state" {
  text = rewritten(`fn a(x) { b(x, 1) } fn b(x, y) { a(y) }`)
  expect text.starts_with("fn a_group(step, x, y) \{")
  expect text.ends_with(
    "fn a(x) \{\n  return a_group(0, x, 0)\n}\n\nfn b(x, y) \{\n  return a_group(1, x, y)\n}\n"
  )
}

// Each function calls the one that's `stride` further on.
fn ring(size: Int, stride: Int) -> Text {
  List.filled_by(size, at => "fn f{at}() \{ f{(at + stride).floor_mod(size)}() }").join("\n")
}

// The first function's loop, on one line.
fn loop_text(source: Str) -> Text {
  rewritten(source).cut_text("\n\n").0.words().list().join(" ")
}

test "a loop of up to eight states is one row" {
  size = each(2..=8)
  states = List.filled_by(size, at => {
    "# Start of f{at}. if step == {at} \{ step = {(at - 1).floor_mod(size)} }"
  })

  expect loop_text(ring(size, -1)) == "fn f0_group(step) \{ loop \{ {states.join(" ")} } }"
}

test "a larger loop is halved, and a jump to the very next state still runs on into it" {
  states = List.filled_by(9, at => {
    "# Start of f{at}. if step == {at} \{ {if at < 8 { "step = {at + 1}" } else { "step = 0 continue" }} }"
  })

  lower = "if step < 2 \{ {states[..2].join(" ")} } {states[2..4].join(" ")}"
  upper = "if step < 6 \{ {states[4..6].join(" ")} } {states[6..].join(" ")}"
  expect loop_text(ring(9, 1))
    == "fn f0_group(step) \{ loop \{ if step < 4 \{ {lower} } {upper} } }"
}

test "each state of a large loop keeps its number and its comment" {
  size = each(9, 16, 17, 200)
  text = loop_text(ring(size, -1))
  expect text.count("# ") == size
  for at in 0..size { expect text.contains("# Start of f{at}. if step == {at} \{") }
}

test "a function passes the shared loop only its own arguments" {
  members = checker.read_program(`fn a(x, y) { b(y) } fn b(z) { z } fn c() { a(1, 2) }`).functions
  functions = shared("all", members, Map(), Set<Text>.of(["a", "c"])).functions
  expect printer.program_text(syntax.Program { functions }) == """
    fn all(step, arguments) \{
      y, z = 0, 0
      loop \{
        # Start of a.
        if step == 0 \{
          z = y
          step = 1
        }
        # Start of b.
        if step == 1 \{
          return z
        }
        # Start of c.
        if step == 2 \{
          x, y = 1, 2
          step = 0
        }
        # Entry to a.
        if step == 3 \{
          [x, y] = arguments
          step = 0
        }
      }
    }

    fn a(x, y) \{
      return all(3, [x, y])
    }

    fn c() \{
      return all(2, [])
    }

    """
}
