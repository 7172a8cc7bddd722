// These tests run the real main on a simulated machine.
import random
import server/scenarios { CommandResult, run_command }
import ./picking { pick }
import ./samples

const tour: [u8] = embed "../examples/tour.rec"
const classics: [u8] = embed "../examples/classics.rec"
const calculator: [u8] = embed "../examples/calculator.rec"
const tour_lines = "21 15511210043330985984000000 0\n1\n2\n3\n"

fn with_tool(scene: fn()) {
  scenarios.run(
    main,
    autostart: false,
    files: [("tour.rec", tour), ("classics.rec", classics), ("calculator.rec", calculator)],
    scene,
  )
}

fn refusal(exit_code: u8, message: Str) -> CommandResult {
  CommandResult { exit_code, stderr: "loopify: {message}\n" }
}

test "run prints the program's lines, and then its value" with scenarios {
  with_tool(() => {
    expect run_command("run tour.rec") == CommandResult { stdout: "{tour_lines}=> 500500\n" }
    expect run_command("run tour.rec 'upto(-1, 1)'") == CommandResult { stdout: "=> [-1, 0, 1]\n" }
    expect run_command("run -", input: `fn main() { print 7 }`)
      == CommandResult { stdout: "7\n=> 0\n" }
  })
}

test "a run that stops early exits with 1" with scenarios {
  with_tool(() => {
    expect run_command("run tour.rec 'total([[]])'")
      == refusal(1, "failed at line 18: '+' needs integers")
    expect run_command("run tour.rec --stack 8") == refusal(1, "ran out of call stack")
    expect run_command("run tour.rec 'factorial(-1)' --steps 99") == refusal(1, "ran out of steps")
  })
}

test "bad input exits with 2" with scenarios {
  with_tool(() => {
    expect run_command("run x") == refusal(2, "\"x\": no such file or folder")
    expect run_command("run -", input: [255]) == refusal(2, "- isn't UTF-8")
    expect run_command("run -", input: "\nfn f() \{ x }")
      == refusal(2, "-:2: x may have no value here")
    expect run_command("rewrite -", input: "fn f(n) \{\n  if n > 0 \{ r = f(n - 1) }\n  r + 1\n}\n")
      == refusal(2, "-:3: r may have no value here")
    expect run_command("run -") == refusal(2, "can't run main(): there's no function named main")
    expect run_command("run tour.rec --stack -1").exit_code == 2
  })
}

test "a line that starts with a minus sign doesn't drop the line before it" with scenarios {
  total = """
    fn total(xs) \{
      if xs == [] \{ return 0 }
      head(xs)
        - total(tail(xs))
    }
    """

  signs = """
    fn after(a) \{
      a -
        1
    }
    fn touching(a) \{
      x = a
      -x
    }
    fn first(a) \{
      - a
    }
    fn bracketed(a) \{
      x = a
      (x
        - 2)
    }
    fn main() \{ [after(5), touching(6), first(7), bracketed(5)] }
    """

  with_tool(() => {
    expect run_command("run -", input: signs) == CommandResult { stdout: "=> [4, -6, -7, 3]\n" }
    expect run_command("run - 'total([5, 2])'", input: total) == refusal(
      2,
      "-:4: this minus sign would start a new statement. To subtract, move it to the end of the line before. To negate, remove the space after it",
    )
  })
}

test "what rewrite prints can be run on a shallow stack" with scenarios {
  with_tool(() => {
    expected = CommandResult { stdout: "{tour_lines}=> 500500\n" }
    expect run_command("run - --stack 3", input: run_command("rewrite tour.rec").stdout) == expected
    expect run_command("run tour.rec --rewritten --stack 3") == expected
    expect run_command("rewrite -") == CommandResult {}
  })
}

test "rewrite prints the very text that's run and compared" with scenarios {
  with_tool(() => {
    translation = translate(checker.read_program(classics.utf8_lossy()))
    expect run_command("rewrite classics.rec") == CommandResult { stdout: translation.text }

    // An error gives a line of that text.
    line = translation.text.lines().find_where(text => text.contains("if n < 2"))
      else panic("fib has it")
    expect run_command("run classics.rec 'fib([])' --rewritten")
      == refusal(1, "failed at line {line + 1}: '<' needs integers")
  })
}

test "compare runs both versions" with scenarios {
  with_tool(() => {
    expect run_command("compare tour.rec") == CommandResult {
      stdout: """
        original:  call depth 1003, printed 4 lines, returned 500500
        rewritten: call depth 3, printed 4 lines, returned 500500
        The two versions agree.

        """,
    }

    expect run_command("compare tour.rec 'upto(1, 2)'").stdout.count("returned [1, 2]\n") == 2
    cut_short = run_command("compare tour.rec 'factorial(-1)' --steps 99")
    expect cut_short.exit_code == 1
    expect cut_short.stderr == "loopify: no verdict, since a run was cut short\n"
  })
}

// No program is known whose versions differ, so this compares runs of two different programs.
test "runs that differ are reported with exit code 3" {
  (other, message) = each(
    ("print 1; [2, 4]", "the versions end differently"),
    ("print 1; head([])", "the versions end differently"),
    ("print 2; [2, 3]", "the versions differ at printed line 1"),
    ("print 1; print 1; [2, 3]", "the versions differ at printed line 2"),
  )

  runs = ["print 1; [2, 3]", other].map(body => {
    program = checker.read_program("fn main() \{ {body} }")
    comparison.record(program, start_of(none, program), machine.Limits {})
  })

  expect report_verdict(runs[0], runs[1]) fails Failure { exit_code: 3, message: said }
    and said == message
}

test "compare exits with 0 if both versions fail after the same lines" with scenarios {
  with_tool(() => {
    expect run_command("compare -", input: "fn main() \{\n  print 1\n  1 + []\n}\n")
      == CommandResult {
        stdout: """
          original:  call depth 1, printed 1 line, failed at line 3: '+' needs integers
          rewritten: call depth 1, printed 1 line, failed at line 3: '+' needs integers
          The two versions agree.

          """,
      }
  })
}

test "compare says so if the two errors differ, line numbers aside" with scenarios {
  source = """
    fn total(xs, n) \{
      if n == 0 \{ 1 / n } else \{ head(xs) + total(tail(xs), n - 1) }
    }
    fn main() \{ print 7; total([[1], 2], 2) }
    """

  with_tool(() => {
    expect run_command("compare -", input: source) == CommandResult {
      stdout: """
        original:  call depth 4, printed 1 line, failed at line 2: '/' needs a divisor that isn't 0
        rewritten: call depth 2, printed 1 line, failed at line 8: '+' needs integers
        Both versions fail after the same lines, but with different errors.

        """,
    }

    expect run_command("compare - 'total([1, 2], 2)'", input: source) == CommandResult {
      stdout: """
        original:  call depth 3, printed 0 lines, failed at line 2: '/' needs a divisor that isn't 0
        rewritten: call depth 1, printed 0 lines, failed at line 5: '/' needs a divisor that isn't 0
        The two versions agree.

        """,
    }
  })
}

test "the classics give their known answers on a shallow stack" with scenarios {
  with_tool(() => {
    expect run_command("run classics.rec --rewritten --stack 3") == CommandResult {
      stdout: "1 1 2\n2 1 3\n1 2 3\n[1, 1, 2, 3, 4, 5, 6, 9]\n7\n8\n=> [6765, 9, 15, 3]\n",
    }

    failing = run_command("run classics.rec 'noisy_total([[], 2])' --rewritten")
    expect (failing.exit_code, failing.stdout) == (1, "[]\n2\n")
  })
}

test "rewrite prints a small group's states in a row" with scenarios {
  source = List.filled_by(3, at => {
    "fn f{at}(n) \{ if n == 0 \{ {at} } else \{ f{(at + 1) % 3}(n - 1) } }\n"
  })

  with_tool(() => {
    expect run_command("rewrite -", input: source.join("")) == CommandResult {
      stdout: """
        fn f0_group(step, n) \{
          loop \{
            # Start of f0.
            if step == 0 \{
              if n == 0 \{
                return 0
              } else \{
                n = n - 1
                step = 1
              }
            }
            # Start of f1.
            if step == 1 \{
              if n == 0 \{
                return 1
              } else \{
                n = n - 1
                step = 2
              }
            }
            # Start of f2.
            if step == 2 \{
              if n == 0 \{
                return 2
              } else \{
                n = n - 1
                step = 0
              }
            }
          }
        }

        fn f0(n) \{
          return f0_group(0, n)
        }

        fn f1(n) \{
          return f0_group(1, n)
        }

        fn f2(n) \{
          return f0_group(2, n)
        }

        """,
    }
  })
}

test "a large group with calls in its loops runs on a shallow stack" with scenarios {
  source = List.filled_by(12, at => """
    fn g{at}(n) \{
      if n <= 0 \{ return {at} }
      k = 0
      a = 0
      while k < 2 \{
        k = k + 1
        if (n + k) % 5 == 0 \{ continue }
        a = a * 3 + g{(at + 7) % 12}(n - k)
        if a % 4 == 0 \{ break }
      }
      if n >= 11 \{ print {at}, n, a }
      (a + {at}) % 101
    }
    """)

  with_tool(() => {
    expect run_command("run - 'g3(16)' --rewritten --stack 2", input: source.join("\n"))
      == CommandResult {
        stdout: "7 11 16\n0 12 75\n5 14 75\n10 15 80\n0 11 56\n5 12 56\n10 14 61\n3 16 341\n=> 41\n",
      }
  })
}

test "explain says what became of each call" with scenarios {
  with_tool(() => {
    expect run_command("explain -", input: `fn f() { f() }`) == CommandResult {
      stdout: "f calls itself.\n  line 1: f()\n    Jump: it's the last thing that f does.\n",
    }
  })
}

test "depth lists each function, and then the longest chain" with scenarios {
  with_tool(() => {
    expect run_command("depth -") == CommandResult {}
    expect run_command("depth calculator.rec") == CommandResult {
      stdout: """
        second: 1
        third: 2
        between: 1
        is_digit: 2
        starts_number: 3
        number: 4
        scan: 5
        kind: 1
        next_is: 2
        expect: 3
        sum: 5
        term: 5
        atom: 5
        parse: 6
        value_of: 3
        calculate: 7
        each: 8
        main: 9
        Deepest: main > each > calculate > parse > sum > sum_group > expect > next_is > kind

        """,
    }
  })
}

test "the calculator fits in four calls, or in two" with scenarios {
  with_tool(() => {
    expect run_command("depth calculator.rec --fit 4") == CommandResult {
      stdout: """
        second: 1
        third: 2
        between: 1
        is_digit: 2
        starts_number: 3
        number: 4
        scan: 4
        kind: 1
        next_is: 2
        expect: 3
        sum: 4
        term: 4
        atom: 4
        parse: 4
        value_of: 3
        calculate: 4
        each: 4
        main: 4
        Deepest: number > starts_number > is_digit > between

        """,
    }

    expect run_command("compare calculator.rec --fit 4") == CommandResult {
      stdout: """
        original:  call depth 20, printed 2 lines, returned 0
        rewritten: call depth 4, printed 2 lines, returned 0
        The two versions agree.

        """,
    }

    failing =
      run_command("run calculator.rec 'each([[50, 42, 51], [40, 49], [55]])' --fit 2 --stack 2")
    expect (failing.exit_code, failing.stdout) == (1, "6\n999 41\n")
    expect failing.stderr.contains("'head' needs")
    expect run_command(
      "run - --stack 2",
      input: run_command("rewrite calculator.rec --fit 2").stdout,
    ) == CommandResult { stdout: "15\n21\n=> 0\n" }
  })
}

test "groups with different accumulators share a loop" with scenarios {
  source = """
    fn say(n) \{ print n; n }
    fn square(n) \{ n * n }
    fn squares(n) \{ if n == 0 \{ 0 } else \{ square(n) + squares(n - 1) } }
    fn upto(n) \{ if n == 0 \{ [] } else \{ upto(n - 1) ++ [squares(n)] } }
    fn scaled(n) \{ if n == 0 \{ squares(2) } else \{ n * scaled(n - 1) + squares(n) } }
    fn below(n, limit) \{ say(n) < limit }
    fn main() \{
      n = 0
      while below(n, 2) or say(0) and say(99) \{
        n = n + 1
        print upto(n + 1), scaled(n), n
      }
      [n, squares(1000), say(7) - say(scaled(3))]
    }
    """

  with_tool(() => {
    expect run_command("run - --fit 2 --stack 2", input: source) == CommandResult {
      stdout: "0\n[1, 5] 6 1\n1\n[1, 5, 14] 17 2\n2\n0\n7\n65\n=> [2, 333833500, -58]\n",
    }
  })
}

test "explain adds a section for the shared loop" with scenarios {
  source = """
    fn gcd(a, b) \{ if b == 0 \{ a } else \{ gcd(b, a % b) } }
    fn reduce(n) \{ gcd(n, 12) }
    fn main() \{ reduce(18) }
    """

  with_tool(() => {
    expect run_command("explain - --fit 2", input: source) == CommandResult {
      stdout: """
        gcd calls itself.
          line 1: gcd(b, a % b)
            Jump: it's the last thing that gcd does.

        To fit in 2 calls, gcd, reduce and main share the loop in shared_loop.
          line 1: gcd(b, a % b)
            Jump: it's the last thing that gcd does.
          line 2: gcd(n, 12)
            Jump: it's the last thing that reduce does.
          line 3: reduce(18)
            Jump: it's the last thing that main does.

        Not recursive, and so not changed: reduce.

        """,
    }
  })
}

test "the shared loop's name gives way to the programmer's" with scenarios {
  source = """
    fn main() \{ print is_even(9); 1 }
    fn is_even(n) \{ n == 0 or is_odd(shared_loop(n)) }
    fn is_odd(n) \{ n != 0 and is_even(n - 1) }
    fn shared_loop(n) \{ n - 1 }
    """

  with_tool(() => {
    expect run_command("depth - --fit 3", input: source) == CommandResult {
      stdout: "main: 3\nis_even: 3\nis_odd: 3\nshared_loop: 1\nDeepest: main > shared_loop2 > shared_loop\n",
    }
  })
}

test "a program that already fits gets the same answers, and an N below 2 is bad input"
    with scenarios {
  command = each("rewrite", "explain", "depth", "run --rewritten", "compare")
  with_tool(() => {
    // The calculator's greatest depth is 9.
    for fit in ["9", "100000000000000000000"] {
      expect run_command("{command} calculator.rec --fit {fit}")
        == run_command("{command} calculator.rec")
    }

    for fit in ["1", "0", "-2", "-100000000000000000000", "2.5", "two", "''"] {
      refused = run_command("{command} calculator.rec --fit {fit}")
      expect (refused.exit_code, refused.stdout) == (2, "") and refused.stderr.contains("--fit")
    }
  })
}

const add_source = `fn add(a, b) { if b == 0 { a } else { 1 + add(a, b - 1) } }`

test "a sum that starts from any value takes one turn for each call" with scenarios {
  total = """
    fn upto(a, b) \{ if a > b \{ [] } else \{ a :: upto(a + 1, b) } }
    fn total(xs) \{ if tail(xs) == [] \{ head(xs) } else \{ head(xs) + total(tail(xs)) } }
    fn main() \{ print total([7]); total(upto(1, 1000)) }
    """

  swing = `fn swing(x, n) { if n == 0 { x } else if n % 100 == 0 { 2 * swing(x, n - 1) } else { n - swing(x, n - 1) } }`
  ledger = """
    fn first(xs) \{ head(xs) }
    fn earn(n, opening) \{ if n == 0 \{ first(opening) } else \{ spend(n - 1, opening) + 5 } }
    fn spend(n, opening) \{ if n == 0 \{ first(opening) } else \{ earn(n - 1, opening) - 2 } }
    fn main() \{ print earn(1000, [40]); spend(1, [40]) }
    """

  with_tool(() => {
    expect run_command("run - 'add(5, 1000)' --rewritten --stack 1 --steps 1200", input: add_source)
      == CommandResult { stdout: "=> 1005\n" }
    expect run_command("run - --rewritten --steps 2300", input: total)
      == CommandResult { stdout: "7\n=> 500500\n" }
    expect run_command("run - 'swing(3, 1000)' --rewritten --steps 1200", input: swing)
      == CommandResult { stdout: "=> -7628\n" }
    expect run_command("run - --fit 2 --stack 2 --steps 1200", input: ledger)
      == CommandResult { stdout: "1540\n=> 38\n" }
  })
}

test "such a sum returns a list if nothing is added to it, and otherwise fails" with scenarios {
  with_tool(() => {
    expect run_command("run - 'add([5], 0)' --rewritten", input: add_source)
      == CommandResult { stdout: "=> [5]\n" }
    expect run_command("run - 'add([5], 1)' --rewritten", input: add_source)
      == refusal(1, "failed at line 6: '+' needs integers")
  })
}

test "explain gives such a sum's updates, or the reason that's left for its frame" with scenarios {
  noisy = """
    fn total(xs) \{
      print head(xs)
      if tail(xs) == [] \{ head(xs) } else \{ head(xs) + total(tail(xs)) }
    }
    """

  factorial = `fn factorial(n) { if n == 0 { 1 } else { n * factorial(n - 1) } }`
  power =
    `fn power(b, e, m, start) { if e == 0 { start } else { b * power(b, e - 1, m, start) % m } }`
  with_tool(() => {
    expect run_command("explain -", input: add_source) == CommandResult {
      stdout: """
        add calls itself.
          line 1: add(a, b - 1)
            Accumulator: sum = sum + 1; waiting = 1, and then a jump.
            Doing that before the call can't print anything or add a way to fail.

        """,
    }

    expect run_command("explain -", input: noisy) == CommandResult {
      stdout: """
        total calls itself.
          line 3: total(tail(xs))
            Frame: using t1 may fail, and the call may print first.
            It saves t1, and resumes at step 1.
            Here t1 is head(xs).

        """,
    }

    expect run_command("explain -", input: "{power}\n{factorial}\n") == CommandResult {
      stdout: """
        power calls itself.
          line 1: power(b, e - 1, m, start)
            Frame: an accumulator can't stand for the pending '%'.
            It saves no variables, and resumes at step 1.

        factorial calls itself.
          line 2: factorial(n - 1)
            Accumulator: product = product * n, and then a jump.
            Doing that before the call can't print anything or add a way to fail.

        """,
    }

    expect run_command("rewrite -", input: factorial) == CommandResult {
      stdout: """
        fn factorial(n) \{
          product = 1
          loop \{
            if n == 0 \{
              return product
            } else \{
              product = product * n
              n = n - 1
            }
          }
        }

        """,
    }
  })
}

test "a conditional is said to be on the line of its own if" with scenarios {
  source = """
    fn walk(t) \{
      if t == [] \{ return [] }
      [left, mid, right] = t
      [
        if left \{ walk(left) } else \{ 0 },
        if mid \{ walk(mid) } else \{ 0 },
        walk(right),
      ]
    }
    """

  with_tool(() => {
    expect run_command("explain -", input: source) == CommandResult {
      stdout: """
        walk calls itself.
          line 5: walk(left)
            Frame: more work follows the call.
            It saves mid and right, and resumes at step 2.
          line 6: walk(mid)
            Frame: more work follows the call.
            It saves right and t1, and resumes at step 4.
            Here t1 is the value of a conditional at line 5.
          line 7: walk(right)
            Frame: an accumulator can't stand for the pending list.
            It saves t1 and t2, and resumes at step 5.
            Here t1 is the value of a conditional at line 5.
            Here t2 is the value of a conditional at line 6.

        """,
    }

    rewritten = run_command("rewrite -", input: source).stdout
    expect rewritten.lines().filter_map(line => line.trim().strip_prefix("# After the if at line "))
      == ["5.", "6."]
  })
}

test "a gathered list isn't taken for the programmer's own reverse_onto" with scenarios {
  source = """
    fn rows(n) \{
      if n == 0 \{ return [] }
      [n + 1, n + 2, n + 3, n + 4, n + 5, n + 6, n + 7, n + 8, n + 9, n + 10, n + 11, n + 12, n + 13, n + 14, n + 15, n + 16,
        rows(n - 1)]
    }
    fn flip(n) \{
      if n == 0 \{ return [] }
      reverse_onto(flip(n - 1), [])
    }
    """

  with_tool(() => {
    expect run_command("explain -", input: source) == CommandResult {
      stdout: """
        rows calls itself.
          line 4: rows(n - 1)
            Frame: an accumulator can't stand for the pending list.
            It saves t1, and resumes at step 1.
            Here t1 is the items so far of the list at line 3, last first.

        flip calls itself.
          line 8: flip(n - 1)
            Frame: an accumulator can't stand for the pending 'reverse_onto'.
            It saves no variables, and resumes at step 1.

        """,
    }
  })
}

test "a call in the shared loop is a jump if its value is only passed along" with scenarios {
  source = """
    fn tax(n) \{ n / 5 }
    fn gross(n) \{ n + tax(n) }
    fn price(n) \{
      p = gross(n * 10)
      q = p
      q
    }
    """

  with_tool(() => {
    expect run_command("rewrite - --fit 2", input: source) == CommandResult {
      stdout: """
        fn tax(n) \{
          return n / 5
        }

        fn gross(n) \{
          return n + tax(n)
        }

        fn shared_loop(step, arguments) \{
          n, result = 0, 0
          stack = [[5]]
          loop \{
            # Start of tax.
            if step == 0 \{
              result = n / 5
              step = head(head(stack))
            }
            # Start of gross.
            if step == 1 \{
              stack = [3, n] :: stack
              step = 0
            }
            # Start of price.
            if step == 2 \{
              n = n * 10
              step = 1
            }
            # Back from tax, called at line 2.
            if step == 3 \{
              [_, n] = head(stack)
              stack = tail(stack)
              t1 = result
              result = n + t1
              step = head(head(stack))
            }
            # Entry to price.
            if step == 4 \{
              [n] = arguments
              step = 2
            }
            # The first call has returned.
            if step == 5 \{
              return result
            }
          }
        }

        fn price(n) \{
          return shared_loop(4, [n])
        }

        """,
    }

    expect run_command("explain - --fit 2", input: source) == CommandResult {
      stdout: """
        To fit in 2 calls, tax, gross and price share the loop in shared_loop.
          line 2: tax(n)
            Frame: a real call wouldn't fit.
            It saves n, and resumes at step 3.
          line 4: gross(n * 10)
            Jump: it's the last thing that price does.

        Not recursive, and so not changed: tax and gross.

        """,
    }
  })
}

test "a flagged return works out its value just once" with scenarios {
  source = """
    fn total(xs) \{ if tail(xs) == [] \{ head(xs) } else \{ head(xs) + total(tail(xs)) } }
    """

  with_tool(() => {
    expect run_command("rewrite -", input: source) == CommandResult {
      stdout: """
        fn total(xs) \{
          sum = 0
          waiting = 0
          loop \{
            if tail(xs) == [] \{
              value = head(xs)
              return if waiting \{ sum + value } else \{ value }
            } else \{
              t1 = head(xs)
              sum = sum + t1
              waiting = 1
              xs = tail(xs)
            }
          }
        }

        """,
    }
  })
}

test "adding nothing to a list still fails, after the same lines" with scenarios {
  source = """
    fn add(a, b) \{ if b == 0 \{ a } else \{ 0 + add(a, b - 1) } }
    fn main() \{
      print add([5], 0), add(5, 3)
      print add([5], 1)
    }
    """

  with_tool(() => {
    failing = run_command("run - --rewritten", input: source)
    expect (failing.exit_code, failing.stdout) == (1, "[5] 5\n")
    expect failing.stderr.contains("integers")
  })
}

test "explain names the return that's in doubt, for a list or an integer" with scenarios {
  source = """
    fn upto(n) \{
      if n > 0 \{ return upto(n - 1) ++ [n] }
    }
    fn mixed(n, x) \{
      if n == 0 \{ return x }
      if n % 2 \{ return n :: mixed(n - 1, x) }
      1 + mixed(n - 1, x)
    }
    """

  with_tool(() => {
    expect run_command("explain -", input: source) == CommandResult {
      stdout: """
        upto calls itself.
          line 2: upto(n - 1)
            Frame: an accumulator would need a list from every return, and the one at line 3 may give something else.
            It saves n, and resumes at step 1.

        mixed calls itself.
          line 6: mixed(n - 1, x)
            Accumulator: prefix = n :: prefix, and then a jump.
            Doing that before the call can't print anything or add a way to fail.
          line 7: mixed(n - 1, x)
            Frame: an accumulator would need an integer from every return, and the one at line 5 may give something else.
            It saves prefix, and resumes at step 1.

        """,
    }
  })
}

test "compare gives no verdict if only the rewrite runs out of steps" with scenarios {
  source = """
    fn double(xs, n) \{ if n == 0 \{ xs } else \{ double(xs ++ xs, n - 1) } }
    fn main() \{ print 1; head(double([7], 14)) }
    """

  with_tool(() => {
    expect run_command("compare - --steps 8208", input: source) == CommandResult {
      exit_code: 1,
      stdout: """
        original:  call depth 16, printed 1 line, returned 7
        rewritten: call depth 2, printed 1 line, ran out of steps

        """,
      stderr: "loopify: no verdict, since a run was cut short\n",
    }
  })
}

test "a lone CR ends a comment, a statement and a line" with scenarios {
  with_tool(() => {
    expect run_command("run -", input: "# A greeting.\rfn main() \{\r  print 1\r  2\r}\r")
      == CommandResult { stdout: "1\n=> 2\n" }

    mixed = "# Counts down.\rfn f(n) \{\r\n  if n == 0 \{ return 0 }\r\r  f(n - 1)\n}\r"
      + "# The entry.\rfn main() \{ f(3) }\r"
    expect run_command("explain -", input: mixed) == CommandResult {
      stdout: """
        f calls itself.
          line 5: f(n - 1)
            Jump: it's the last thing that f does.

        Not recursive, and so not changed: main.

        """,
    }
  })
}

// Gives each line any of the three ends.
fn with_any_line_ends(lines: [Text], edit rng: random.Rng) -> Text {
  var text = ""
  for line in lines {
    text.add(line)

    // An LF straight after a CR would make one line end of the two.
    ends: List<Text> = if text.ends_with("\r") { ["\r", "\r\n"] } else { ["\r", "\r\n", "\n"] }
    text.add(pick(ends, edit rng))
  }

  text
}

// The programs get comments, blank lines and breaks inside brackets, and some get a mistake.
test "a file's line ends change no answer" (seed: Int) with scenarios {
  var rng = random.new(seed)
  var lines = samples.program(seed).replace("[1, 2]", "[1, # one\n2]").lines().flat_map(line => {
    layouts: List<List<Text>> = [[line], ["{line} # after"], ["# before", line], ["", line, ""]]
    layouts[rng.below(layouts.size)]
  })

  if rng.chance(0.3) {
    lines[rng.below(lines.size)] = ["?", "x = ", "print x y"][rng.below(3)]
  }

  mixed = with_any_line_ends(lines, edit rng)
  with_tool(() => {
    for command in [
      "rewrite -",
      "explain -",
      "depth -",
      "explain - --fit 2",
      "run - --steps 500",
      "compare - --steps 500",
    ] {
      expected = run_command(command, input: lines.join("\n") + "\n")
      expect run_command(command, input: mixed) == expected
    }
  })
}

// Changes one byte of a valid program, or removes it.
test "a damaged program is refused or rewritten, and never causes a panic" (
  position: u16,
  new_byte: u8?,
) {
  var damaged = copy classics
  index = Int(position) % damaged.size
  if new_byte is some(byte) { damaged[index] = byte } else { _ = damaged.remove(index) }
  source = checker.read_program(damaged.utf8_lossy()) catch Mistake(_) { return }
  expect not explanation.explain(source, translate(source)).is_empty()
}
