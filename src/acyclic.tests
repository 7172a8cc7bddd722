import ./checker

const ranks: Ranks = Map.of_pairs([("low", 0), ("high", 1)])

test "a call is noticed wherever it stands" {
  body = each(
    `low()`,
    `x = [1 + low()]`,
    `[x] = low()`,
    `print low()`,
    `low(); 1`,
    `if low() {}`,
    `if 1 { low() }`,
    `if 1 {} else { low() }`,
    `while low() {}`,
    `while 1 { low() }`,
    `loop { low() }`,
  )

  expect calls_only_downward(checker.read_program("fn low() \{} fn high() \{ {body} }"), ranks)
  expect not calls_only_downward(checker.read_program("fn low() \{ {body} }"), ranks)
}

expect not calls_only_downward(
  checker.read_program(`fn low() { high() } fn high() { low() }`),
  ranks,
)

expect not calls_only_downward(
  checker.read_program(`fn low(x) {} fn high() { low(high()) }`),
  ranks,
)

expect not calls_only_downward(checker.read_program(`fn unranked() {}`), ranks)

test "a depth has to be above its callees', at least 1, and within the limit" {
  program = checker.read_program(`fn low() {} fn high() { low() }`)
  for (low, high, limit, is_kept) in [
    (1, 2, 2, true),
    (1, 2, 1, false),
    (1, 1, 2, false),
    (0, 1, 2, false),
  ] {
    expect keeps_within(program, Map.of_pairs([("low", low), ("high", high)]), limit) == is_kept
  }
}
