# Notes

## Rules that must always hold

1. My rewritten program returns the same values as the one I wrote.
2. It prints the same lines in the same order. A run that fails still fails, after the same lines.
3. No function in it calls itself, directly or through others.
4. A saved frame holds only variables that may still be read after the call.
5. What I'm shown is a program in my own language, and it's the very one that gets run and compared.
6. The explanation covers every recursive call, and says what was really done with it.
7. Which line ends my file uses changes no answer.
8. Every temporary that a function's explanation mentions is explained there.
9. With `--fit N`, no run ever has more than N calls at once, whichever function I call. Rules 1 to 8
   hold for a fitted program too.
10. No run goes deeper than `depth` says.
11. A sum that starts from my own value, such as
    `fn add(a, b) { if b == 0 { a } else { 1 + add(a, b - 1) } }`, runs in the same small memory,
    however many calls the original makes.
12. Whatever isn't refused has a rewrite that reads back, and gives the same values and lines.
13. Arithmetic and joining can't outrun `--steps`.
14. Every line number in an explanation or a comment points at the thing that it names.

## Other rules

- Where an accumulator does its work sooner, a run that fails may end with a different error, and one
  that would go on forever in silence may stop with an error instead.
- If both runs print the same lines and then fail with different messages, line numbers aside,
  `compare` ends with `Both versions fail after the same lines, but with different errors.` It still
  exits with 0.
- A regrouped product may be slower than the original, as when it grows large before it meets a 0.
- A long `return` may be copied into each branch that leads to it, though that makes a rewrite slow.
- LF, CR LF and a lone CR are each one line end, in any mix, for comments, statements and line
  numbers alike. The call that's given to `run` or `compare` may end with one too.
- Reading a variable that may have no value, and a statement that can never run, are refused before
  anything runs.
- Code that's nested more than 2,000 levels deep, before or after the rewrite, is refused, since it
  could overflow the translator's own stack. Each `else if`, and each operator in a chain, is a level.
- As in Lisp, `[] ++ x` and `reverse_onto([], x)` are x, even if it's an integer.
- A remainder has the sign of the number that's divided.
- The rewritten program is printed in one layout, without the source's comments.
- Every function keeps its name and parameters. A group of several gets one more, `NAME_group`, which
  holds the loop. No added name clashes with one of the programmer's.
- The tests that a loop makes to reach its next state grow only with the logarithm of the number of
  states: for entries, jumps and returns from frames, in whatever order the functions are written.
  Up to eight states are one row of `if step == N` blocks. More are halved by `if step < N` blocks,
  and each keeps its number and its comment. Those blocks count as levels of nesting.
- A call's value may reach its `return` through variables, and out of an `if` or by a `break`. But
  any statement on the way that doesn't carry the value on, even `k = 2`, makes the call save a frame.
- A call that only `+`, `-`, `*` or a minus sign waits for gets an accumulator and a jump, whatever its
  group's returns are, and takes one turn of the loop. Any other reason for a frame still applies,
  and `explain` gives that one.
- The exception is a group in which some call qualifies for a list accumulator without that rule.
  There, arithmetic needs an integer from every return, and `explain` says so.
- A list that's returned with no arithmetic waiting for it comes back unchanged. With any waiting, the
  run fails, even if that adds up to nothing, though its error may name another operator. The variable
  that tells the two apart is listed with a call's updates, and with a frame that saves it.
- A variable that a loop assigns has no known kind after it, which can rule out an accumulator.
- A call to a function outside the caller's group stays a call, even if it's final, unless `--fit`
  puts both in the shared loop.
- "May still be read" counts both sides of every condition. Passing a variable to a call counts too,
  unless it goes to a parameter of the same name, in the same loop, that can't be read in turn.
  A frame also leaves out a parameter that the loop never changes.
- A call's explanation has a "Here" line for each temporary that it saves or accumulates. After those
  comes one for each other temporary that its lines mention, the added lines included, in order of
  first mention, unless a "Here" line of that function has explained it already.
- A conditional's line is that of its own `if`, `and` or `or`. A comment says "the if" for all three.
  The return of 0 that's implied at a function's end is on the line of its closing brace.
- When the explanation says that an accumulator can't "add a way to fail", it may still fail where
  the call's arguments were about to, with its own error.
- A rewritten program may copy a list item once more each time that it passes through an accumulator.
  To keep to that, it says `if suffix { xs ++ suffix } else { xs }`, unless xs is written out in brackets.
- A list is gathered if more than 16 of its items, up to the last with a call that doesn't stay real,
  are anything but a number or a variable. That copies each item once, and takes no extra turn.
- An error in a rewritten run gives a line of the rewritten text.
- The two versions use different numbers of steps. While a run's integers stay under 10,000 digits, and
  its lists under 10,000 items, its only steps are its calls and turns.
- An operation that would fail on a large value may run out of steps instead.
- Only the default stack's message says how to allow more calls. One that I set with `--stack` doesn't.

## Depth, and fitting a stack

- A printed function's depth is 1, plus the greatest depth among the functions that its text calls,
  whether or not those calls can run. Built-ins don't count.
- `depth` lists my functions in source order, and then the longest chain, added functions included.
  That starts at the first of my functions with the greatest depth. Where callees tie, it follows the
  one that's named first in the caller's printed calls, so f in `f(g(x))`. A variable or a comment
  with a callee's name doesn't count. With no functions, it prints nothing.
- `--fit N` takes any N of 2 or more, however large, and implies `--rewritten`. Below, "depth" means
  the depth without `--fit`.
- A function whose depth is N or less is printed as without `--fit`, and so is its group's loop.
- Every deeper function only calls `shared_loop`, with its step and a list of its own arguments. That
  name gives way to mine. The loop is printed before the first of them, and a group's loop that nothing
  calls any more isn't printed.
- In the shared loop, a call stays real exactly when its callee's depth is N - 2 or less. Any other
  callee's work is done in the loop, even if it's also printed by itself.
- There, a call within a recursive group keeps its jump, accumulator or frame. Any other call that
  doesn't stay real is a jump if it's final and its caller's group has no accumulator, and otherwise
  saves a frame.
- No function's body is printed more than twice, and a chain of 2,000 functions takes only seconds to
  fit. The shared loop makes no copies of a `return`, beyond those in a recursive group's own rewrite.
- The rules above for loops hold for the shared one. A function that enters it with arguments has an
  extra state, `Entry to NAME`, which unpacks them.
- `explain --fit N` keeps the sections of the groups that are printed as before, and adds one for the
  shared loop. That names every function whose work is done there, in source order, and covers each of
  their calls that's no longer real. "Not recursive, and so not changed" leaves out those that changed.
- If a call was copied with a `return`, or into several accumulator updates, it's listed once, with an
  "It saves" line for each copy.
