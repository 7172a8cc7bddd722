import ./checker
import ./hoist
import ./printer

fn merged_first_group(source: Str) -> Merged {
  var function_names = names.avoiding([])
  merged(hoist.hoisted(calls.groups(checker.read_program(source))[0]), Map(), edit function_names)
}

fn rewritten(source: Str) -> Text {
  printer.program_text(syntax.Program { functions: merged_first_group(source).functions })
}

fn treatments(source: Str) -> List<Treatment> { merged_first_group(source).treatments.values() }

test "a final call is a jump in a plain loop" {
  expect rewritten(`fn gcd(a, b) { if b == 0 { a } else { gcd(b, a % b) } }`) == """
    fn gcd(a, b) \{
      loop \{
        if b == 0 \{
          return a
        } else \{
          a, b = b, a % b
        }
      }
    }

    """
}

test "a frame leaves out what won't be read, and what's never overwritten" {
  expect treatments(`fn f(n, dead, fixed) { print f(n - 1, dead + 1, fixed), n, fixed }`)
    == [:frame(1, ["n"])]
  expect treatments(`fn f(n, k) { print f(n, k), k; f(n, 2) }`) == [:frame(1, ["k"]), :jump]
  expect treatments(`fn f(n) { n = f(n - 1); print n }`) == [:frame(1, [])]
}

test "a frame holds what the next turn of a loop reads" {
  expect treatments(`fn f(xs, y) { while xs { f(y, 0); xs = tail(xs) } }`)
    == [:frame(3, ["xs", "y"])]
}

test "members enter a shared loop at their own state" {
  text = rewritten(`fn a(x) { b(x, 1) } fn b(x, y) { a(y) }`)
  expect text.starts_with("fn a_group(step, x, y) \{")
  expect text.ends_with(
    "fn a(x) \{\n  return a_group(0, x, 0)\n}\n\nfn b(x, y) \{\n  return a_group(1, x, y)\n}\n"
  )
}
