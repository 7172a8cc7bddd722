#!/bin/sh
# Runs the built program, $PROGRAM, on runs that would go on until memory ran out.
set -eu

# Checks that a command exits with 1 in good time, and with the word in its message.
expect_stop() {
  word=$1
  shift
  code=0
  timeout 10 "$PROGRAM" "$@" > out 2> err || code=$?
  test "$code" = 1
  grep -q -e "$word" err
}

# A missed base case fills the default stack.
echo "fn factorial(n) { if n == 0 { 1 } else { n * factorial(n - 1) } }" > factorial.rec
expect_stop "stack.*--stack N" run factorial.rec 'factorial(-1)'
test ! -s out
expect_stop "no verdict.*--steps N" compare factorial.rec 'factorial(-1)'
test "$(cat out)" = "original:  call depth 10000000, printed 0 lines, ran out of call stack"
