# Notes

## Rules that must always hold

1. My rewritten program returns the same values as the one I wrote.
2. It prints the same lines in the same order. A run that fails still fails, after the same lines.
3. No function in it calls itself, directly or through others.
4. A saved frame holds only variables that may still be read after the call.
5. What I'm shown is a program in my own language, and it's the very one that gets run and compared.
6. The explanation covers every recursive call, and says what was really done with it.
7. Which line ends my file uses changes no answer.
8. Every temporary that a function's explanation mentions is explained there.

## Other rules

- Where an accumulator does its work sooner, a run that fails may end with a different error, and one
  that would go on forever in silence may stop with an error instead.
- If both runs print the same lines and then fail with different messages, line numbers aside,
  `compare` ends with `Both versions fail after the same lines, but with different errors.` It still
  exits with 0.
- Integers have no size limit. A regrouped product may be slower than the original, as when it grows
  large before it meets a 0.
- A long `return` may be copied into each branch that leads to it, though that makes a rewrite slow.
- LF, CR LF and a lone CR are each one line end, in any mix, for comments, statements and line
  numbers alike. The call that's given to `run` or `compare` may end with one too.
- Reading a variable that may have no value, and a statement that can never run, are refused before
  anything runs.
- Code that's nested more than 2,000 levels deep, before or after the rewrite, is refused, since it
  could overflow the translator's own stack. Each `else if`, and each operator in a chain, is a level.
- As in Lisp, `[] ++ x` and `reverse_onto([], x)` are x, even if it's an integer.
- A remainder has the sign of the number that's divided.
- The rewritten program is printed in one layout, without the source's comments.
- Every function keeps its name and parameters. A group of several gets one more, `NAME_group`, which
  holds the loop. No added name clashes with one of the programmer's.
- The tests that a loop makes to reach its next state grow only with the logarithm of the number of
  states: for entries, jumps and returns from frames, in whatever order the functions are written.
  Up to eight states are one row of `if step == N` blocks. More are halved by `if step < N` blocks,
  and each keeps its number and its comment. Those blocks count as levels of nesting.
- A call's value may reach its `return` through variables, and out of an `if` or by a `break`. But
  any statement on the way that doesn't carry the value on, even `k = 2`, makes the call save a frame.
- A variable that a loop assigns has no known kind after it, which can rule out an accumulator.
- A call to a function outside the caller's group stays a call, even if it's final.
- "May still be read" counts both sides of every condition. Passing a variable to a call counts too,
  unless it goes to a parameter of the same name, in the same group, that can't be read in turn.
  A frame also leaves out a parameter that the loop never changes.
- A call's explanation has a "Here" line for each temporary that it saves or accumulates. After those
  comes one for each other temporary that its lines mention, the added lines included, in order of
  first mention, unless a "Here" line of that function has explained it already.
- When the explanation says that an accumulator can't "add a way to fail", it may still fail where
  the call's arguments were about to, with its own error.
- A rewritten program copies each list item at most one extra time. That's why it says
  `if suffix { xs ++ suffix } else { xs }`, unless xs is written out in brackets.
- An error in a rewritten run gives a line of the rewritten text.
- A step is a call or a turn of a loop, so the two versions use different numbers of them. Without
  `--steps` or `--stack`, only memory limits a run.
