import ./calls
import ./checker
import ./hoist
import ./parser

const helpers = `fn say(x) { print x; x } fn same(x) { x } fn spin(x) { while x {} }`

// The decision for the last call of f that isn't final.
fn decision(base: Str, rest: Str) -> Decision {
  source = "{helpers} fn f(n, x) \{ if n == 0 \{ return {base} }; {rest} }"
  var known = Knowledge(), decided = List<Decision>()
  for group in calls.groups(checker.read_program(source)) {
    members = hoist.hoisted(group)
    known.add(members, group.is_recursive)
    decided.append(decisions(members, edit known).values())
  }

  decided.last() else panic("f calls itself")
}

fn e(text: Str) -> Expr { parser.parse_expression(text) }

fn sure(take operations: List<Operation>) -> Decision {
  :accumulate(Plan { operations, may_fail_sooner: false })
}

test "pending arithmetic and list building can accumulate" {
  expect decision("1", "print n; n * f(n - 1, x)") == sure([:multiply(e("n"))])
  expect decision("0", "3 - f(n - 1, x) * 2") == sure([:add(e("3")), :negate, :multiply(e("2"))])
  expect decision("0", "x = f(n - 1, x); x - n / 2") == sure([:subtract(e("n / 2"))])
  expect decision("x", "print x; x :: f(n - 1, x)") == sure([:cons(e("x"))])
  expect decision("[]", "f(n - 1, x) ++ [n]") == sure([:append(e("[n]"))])
}

test "the work may be spread over several assignments" {
  expect decision("0", "a = f(n - 1, x); b = a; b") == sure([])
  expect decision("0", "a = f(n - 1, x) * 2; a = a - n; -a")
    == sure([:negate, :subtract(e("n")), :multiply(e("2"))])

  // The operand is the value that n had before the call.
  expect decision("0", "a = f(n - 1, x); n = n + a; n") == sure([:add(e("n"))])
}

test "work on a variable that's set after the call has to wait for it" {
  expect decision("0", "x = f(n - 1, x); a = x + 1; a * x") == :keep_frame(:value_reused)
  expect decision("0", "n = f(n - 1, x) + 1; a = -n; b = a + 2; b * n")
    == :keep_frame(:value_reused)
  expect decision("0", "a = f(n - 1, x); n = 2; a + n * n") == :keep_frame(:more_work)
  expect decision("0", "a = f(n - 1, x); b = 1 / 0; a") == :keep_frame(:more_work)
}

test "a call isn't final if its loop may go round again, or more follows the loop" {
  rest = each(
    "while x \{ x = f(n - 1, x) }; x",
    "while x \{ x = f(n - 1, x); continue }; x",
    "loop \{ loop \{ x = f(n - 1, x); break }; if x \{ break } }; x",
    "loop \{ x = f(n - 1, x); break }; print; x",
  )

  expect decision("0", rest) == :keep_frame(:more_work)
}

test "work that may fail moves only ahead of calls that print nothing" {
  expect decision("0", "x + f(n - 1, x)")
    == :accumulate(Plan { operations: [:add(e("x"))], may_fail_sooner: true })
  expect decision("0", "f(n - 1, x) + same(x)") is :accumulate(_)
  expect decision("say(0) + 0", "x + f(n - 1, x)") == :keep_frame(:may_fail_before_printing(e("x")))
  expect decision("0", "print n; f(n - 1, x) + 1 / n")
    == :keep_frame(:may_fail_before_printing(e("1 / n")))
  expect decision("0", "x + f(say(0), -x)") == :keep_frame(:may_fail_before_printing(e("x")))
}

test "an argument shows a variable's kind only if the run is sure to get that far" {
  expect decision("0", "f(-x, spin(n)) * x") == sure([:multiply(e("x"))])
  expect decision("0", "f(-x, say(n)) * x") == sure([:multiply(e("x"))])
  expect decision("0", "f(spin(n), -x) * x")
    == :accumulate(Plan { operations: [:multiply(e("x"))], may_fail_sooner: true })
}

test "anything else keeps its frame" {
  expect decision("0", "f(n - 1, x); print n") == :keep_frame(:more_work)
  expect decision("0", "f(n - 1, x); n") == :keep_frame(:value_unused)
  expect decision("0", "x = f(n - 1, x); x * x") == :keep_frame(:value_reused)
  expect decision("0", "f(n - 1, x) / 2") == :keep_frame(:operator(:divide))
  expect decision("[]", "f(n - 1, x) :: []") == :keep_frame(:operator(:cons))
  expect decision("0", "1 + (n :: f(n - 1, x))") == :keep_frame(:operator(:add))
  expect decision("0", "same(f(n - 1, x))") == :keep_frame(:passed_to("same"))
  expect decision("0", "f(n - 1, x) + say(n)") is :keep_frame(:may_print(_))
  expect decision("0", "f(n - 1, x) + spin(n)") is :keep_frame(:may_not_end(_))
  expect decision("[]", "f(n - 1, x) ++ x ++ []") is :accumulate(_)
  expect decision("[]", "[] ++ (f(n - 1, x) ++ x)") == :keep_frame(:doubtful_return(1, :list))
  expect decision("[]", "(f(n - 1, x) ++ x) ++ []") == :keep_frame(:may_not_be_list(e("x")))
}

test "arithmetic accumulates whatever is returned, with a flag if that may be a list" {
  base = each("x", "head(x)", "same(x)", "[]")
  expect decision(base, "1 + f(n - 1, x)")
    == :accumulate(Plan { operations: [:add(e("1"))], may_fail_sooner: false, sets_flag: true })
  expect decision(base, "if x \{ return -f(0, x) }; a = f(n - 1, x); b = a; b") == sure([])
  expect decision(base, "f(n - 1, x) + say(n)") is :keep_frame(:may_print(_))
  expect decision(base, "f(n - 1, x) + spin(n)") is :keep_frame(:may_not_end(_))
  expect decision(base, "print n; x + f(n - 1, x)")
    == :keep_frame(:may_fail_before_printing(e("x")))
}

test "arithmetic still needs integers beside an accumulator for lists" {
  kept = Decision.keep_frame(:doubtful_return(1, :integer))
  expect decision("x", "if x \{ return n :: f(0, x) }; 1 + f(n - 1, x)") == kept
  expect decision("x", "if x \{ return [n] ++ f(0, x) }; f(n - 1, x) + say(n)") == kept
  expect decision("[]", "if x \{ return f(0, x) ++ [n] }; a = 1 + f(n - 1, x); a ++ []") == kept

  // Here the list has a frame of its own, since it needs a list from every return.
  expect decision("[]", "if x \{ return f(0, x) ++ [n] }; 1 + f(n - 1, x)") is :accumulate(_)
}
