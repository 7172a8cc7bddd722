#!/bin/sh
# Runs the built program, $PROGRAM, on runs that would go on until memory ran out.
set -eu

# Checks that a command exits with 1 in good time, and with the word in its message.
expect_stop() {
  word=$1
  shift
  code=0
  timeout 10 "$PROGRAM" "$@" > out 2> err || code=$?
  test "$code" = 1
  grep -q -e "$word" err
}

# A missed base case fills the default stack.
echo "fn factorial(n) { if n == 0 { 1 } else { n * factorial(n - 1) } }" > factorial.rec
expect_stop "stack.*--stack N" run factorial.rec 'factorial(-1)'
test ! -s out
expect_stop "no verdict.*--steps N" compare factorial.rec 'factorial(-1)'
test "$(cat out)" = "original:  call depth 10000000, printed 0 lines, ran out of call stack"

# That allows 10,000,000 calls exactly, and either option replaces it.
echo "fn count(n) { if n == 1 { 1 } else { 1 + count(n - 1) } }" > count.rec
test "$("$PROGRAM" run count.rec 'count(10000000)')" = "=> 10000000"
expect_stop stack run count.rec 'count(10000001)'
for option in --stack --steps; do
  test "$("$PROGRAM" run count.rec 'count(10000001)' $option 10000001)" = "=> 10000001"
done
"$PROGRAM" compare count.rec 'count(10000001)' --steps 10000002 > out

# Values that keep growing run out of steps, in either version.
cat > growing.rec <<'END'
fn gcd(a, b) { if b == 0 { a } else { gcd(b, a * b) } }
fn double(xs) { double(xs ++ xs) }
END
for steps in 100 1000000; do
  for call in 'gcd(18, 12)' 'double([1])'; do
    expect_stop "ran out of steps" run growing.rec "$call" --steps $steps
    expect_stop "ran out of steps" run growing.rec "$call" --steps $steps --rewritten
  done
done
expect_stop "no verdict" compare factorial.rec 'factorial(-1)' --steps 1000000
test "$(cat out)" = "original:  call depth 1000000, printed 0 lines, ran out of steps
rewritten: call depth 1, printed 0 lines, ran out of steps"
