#!/bin/sh
# Runs the built program, $PROGRAM, on very deep recursions and very large programs.
set -eu

repeat() { yes "$2" | head -n "$1" | tr -d '\n'; }

# Checks the value of a program, and that of its printed rewrite on a stack of three calls.
expect_value() {
  test "$("$PROGRAM" run "$1")" = "=> $2"
  test "$("$PROGRAM" rewrite "$1" | "$PROGRAM" run - --stack 3)" = "=> $2"
  "$PROGRAM" compare "$1" > out
  "$PROGRAM" explain "$1" > out
}

cat > deep.rec <<'END'
fn upto(low, high) { if low > high { [] } else { low :: upto(low + 1, high) } }
fn total(xs) { if xs == [] { 0 } else { head(xs) + total(tail(xs)) } }
fn nest(n) { if n == 0 { [] } else { [nest(n - 1)] } }
fn main() { [total(upto(1, 1000000)), nest(500000) == nest(500000)] }
END
expect_value deep.rec "[500000500000, 1]"

# A sum that starts from a parameter takes a turn for each call, and builds no list of frames.
echo "fn add(a, b) { if b == 0 { a } else { 1 + add(a, b - 1) } }" > add.rec
test "$("$PROGRAM" run add.rec 'add(5, 10000000)' --rewritten --stack 1 --steps 10000002)" = "=> 10000005"
test "$("$PROGRAM" rewrite add.rec | grep -c '\[')" = 0

# So does one that goes round a group of 2,000 functions, fitted or not.
for i in $(seq 0 1999); do
  echo "fn f$i(n, xs) { if n == 0 { head(xs) } else { f$(((i + 1999) % 2000))(n - 1, xs) + 1 } }"
done > sums.rec
echo "fn main() { f0(1000000, [5]) }" >> sums.rec
for option in --rewritten "--fit 2"; do
  test "$(timeout 30 "$PROGRAM" run sums.rec $option --steps 1000010)" = "=> 1000005"
done

# A walk that takes linear time as it's written still does once it's rewritten.
cat > keys.rec <<'END'
fn keys(tree) {
  if tree == [] { return [] }
  [left, key, right] = tree
  later = keys(right)
  keys(left) ++ (key :: later)
}
fn main() { tree, n = [], 200000; while n { tree, n = [[], n, tree], n - 1 }; head(keys(tree)) }
END
test "$(timeout 30 "$PROGRAM" run keys.rec --rewritten)" = "=> 1"

# One group of 2,000 functions.
for i in $(seq 0 1999); do
  echo "fn f$i(n) { if n == 0 { 0 } else { f$(((i + 1) % 2000))(n - 1) / 1 + 1 } }"
done > ring.rec
echo "fn main() { f0(3000) }" >> ring.rec
expect_value ring.rec 3000

# A ring in which each function ends by calling the one before it stays quick, however large it is.
for size in 2000 200; do
  for i in $(seq 0 $((size - 1))); do
    echo "fn f$i(n) { if n == 0 { $i } else { f$(((i + size - 1) % size))(n - 1) } }"
  done > backward.rec
  test "$(timeout 30 "$PROGRAM" run backward.rec 'f0(3000007)' --rewritten --stack 2)" = "=> $((size - 7))"
done

# A parameter that's saved by the first of 2,000 functions, and only read by the last.
echo "fn f0(n, k) { if n == 0 { return 0 }; f0(0, 1); f1(n, k) }" > relay.rec
for i in $(seq 1 1998); do echo "fn f$i(n, k) { f$((i + 1))(n, k) }"; done >> relay.rec
echo "fn f1999(n, k) { [k, f0(n - 1, 2)] } fn main() { f0(1, 7) }" >> relay.rec
expect_value relay.rec "[7, 0]"

# Work that waits for a call, in 50,000 statements.
echo "fn f(n) { if n == 0 { return 0 }; x = f(n - 1); $(repeat 50000 'x = x + 1;') x } fn main() { f(2) }" > work.rec
expect_value work.rec 100000
echo "fn f(n, a) { if n == 0 { return a }; x = f(n - 1, a); $(repeat 50000 'x = x + 1;') x } fn main() { f(2, 5) }" > work.rec
expect_value work.rec 100005

# Code that's nested almost as deeply as it may be.
echo "fn f(n) { if n < 1 { return 0 }; $(repeat 1980 'f(') n - 1 $(repeat 1980 ')') } fn main() { f(1) }" > calls.rec
expect_value calls.rec 0
echo "fn f(n) { $(repeat 1980 'if n {') return [f(0)] $(repeat 1980 '}') } fn main() { f(1) }" > blocks.rec
expect_value blocks.rec "[0]"

# Deeper code is refused, whether it's the source or its rewrite that's too deep.
for depth in 1997 100000; do
  echo "fn f(n) { $(repeat $depth 'if n {') f(n); 1 $(repeat $depth '}') }" > over.rec
  code=0
  "$PROGRAM" rewrite over.rec > out 2> err || code=$?
  test "$code" = 2
  grep -q "nested more than 2,000 levels deep" err
done

# A chain of 2,000 functions, each with its own parameter names, fits in seconds and stays small.
for i in $(seq 0 1998); do
  echo "fn f$i(a$i, b$i) { if a$i < 0 { return 0 }; f$((i + 1))(a$i + 1, b$i) + b$i }"
done > chain.rec
echo "fn f1999(a, b) { a } fn main() { f0(0, 2) }" >> chain.rec
test "$("$PROGRAM" depth chain.rec | head -n 1)" = "f0: 2000"
for fit in 2 1000; do
  timeout 30 "$PROGRAM" rewrite chain.rec --fit $fit > fitted.rec
  test "$(wc -c < fitted.rec)" -lt 4000000
  test "$("$PROGRAM" run fitted.rec --stack $fit)" = "=> 5997"
  test "$(timeout 30 "$PROGRAM" depth chain.rec --fit $fit | head -n 1)" = "f0: $fit"
  timeout 30 "$PROGRAM" explain chain.rec --fit $fit > out
  timeout 30 "$PROGRAM" compare chain.rec --fit $fit > out
done

# Deep recursions, a large group and deeply nested code fit in two calls too.
for file in deep.rec ring.rec relay.rec; do
  test "$("$PROGRAM" run $file --fit 2 --stack 2)" = "$("$PROGRAM" run $file)"
done
echo "fn h(n) { n } fn g(n) { h(n) } fn main() { $(repeat 1980 'if 1 {') return [g(7)] $(repeat 1980 '}') }" > nested.rec
test "$("$PROGRAM" run nested.rec --fit 2 --stack 2)" = "=> [7]"

# A table of calls fits in a rewrite that's in proportion to it.
write_table() {
  cat <<END
fn sq(n) { n * n }
fn cell(n) { sq(n) + 1 }
fn table() { [$(seq 0 $(($1 - 1)) | sed "s/.*/$2/" | paste -sd, -)] }
fn digest(xs, h) { if xs == [] { h } else { digest(tail(xs), (h * 31 + head(xs)) % 1000003) } }
fn main() { digest(table(), 0) }
END
}
write_table 1000 'cell(&)' > table.rec
test "$("$PROGRAM" rewrite table.rec --fit 2 | wc -c)" -lt 1000000
test "$("$PROGRAM" run table.rec 'table()' --fit 2 --stack 2)" = "$("$PROGRAM" run table.rec 'table()')"
write_table 4000 'cell(&)' > table.rec
test "$(timeout 10 "$PROGRAM" run table.rec --fit 2 --stack 2)" = "=> 175029"
test "$(timeout 10 "$PROGRAM" explain table.rec --fit 2 | wc -c)" -lt 1000000
