import ./checker

fn run_of(body: Str) -> Run {
  program = checker.read_program("fn main() \{ {body} }")
  record(program, checker.read_expression("main()", program), Limits { steps: 9 })
}

test "the verdict is the same either way round" {
  (a, b, expected) = each(
    ("print 1; [2]", "print 1; 2 :: []", Verdict.agree),
    ("print 1; 1 / 0", "print 1\n2 / 0", Verdict.agree),
    ("print 1; 1 / 0", "print 1; head([])", Verdict.errors_differ),
    ("print 1; 1 / 0", "print 2; head([])", Verdict.lines_differ(0)),
    ("print 1; print 2", "print 1; print 3", Verdict.lines_differ(1)),
    ("print 1, [2, 3]", "print 1, [2, 4]", Verdict.lines_differ(0)),
    ("print 1", "", Verdict.lines_differ(0)),
    ("print 1; main()", "print 1", Verdict.lines_differ(1)),
    ("1", "2", Verdict.endings_differ),
    ("[1, [2, 3]]", "[1, [2, 4]]", Verdict.endings_differ),
    ("0", "[]", Verdict.endings_differ),
    ("1", "1 / 0", Verdict.endings_differ),
    ("main()", "print 1", Verdict.undecided),
    ("main()", "main()", Verdict.undecided),
  )

  expect verdict(run_of(a), run_of(b)) == expected
  expect verdict(run_of(b), run_of(a)) == expected
}
