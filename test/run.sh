#!/bin/sh
# Runs the built program, $PROGRAM, on a recursion that's far deeper than a native stack.
set -eu

cat > deep.rec <<'END'
fn upto(low, high) { if low > high { [] } else { low :: upto(low + 1, high) } }
fn total(xs) { if xs == [] { 0 } else { head(xs) + total(tail(xs)) } }
fn main() { total(upto(1, 1000000)) }
END

test "$("$PROGRAM" run deep.rec)" = "=> 500000500000"
