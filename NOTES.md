# Notes

## Rules that must always hold

1. Whatever isn't refused has a rewrite in my own language, and the text that I'm shown is the very one
   that gets run and compared. It returns the same values as my program, and prints the same lines in
   the same order. A run that fails still fails, after the same lines.
2. No function in the rewrite calls itself, directly or through others.
3. No run has more calls at once than `depth` says, or than the N of `--fit N`, whichever function I
   call. All the other rules hold for a fitted program too.
4. A saved frame holds only variables that may still be read after the call.
5. The explanation covers every recursive call, and says what was really done with it. Every temporary
   that a function's explanation mentions is explained there.
6. Every line number in an explanation or a comment points at the thing that it names.
7. Which line ends my file uses, in any mix, changes no answer.
8. A sum that starts from my own value, such as
   `fn add(a, b) { if b == 0 { a } else { 1 + add(a, b - 1) } }`, runs in the same small memory,
   however many calls the original makes.
9. Arithmetic and joining can't outrun `--steps`.

## Other rules

### The language, and running it

- Reading a variable that may have no value, and a statement that can never run, are refused before
  anything runs.
- As in Lisp, `[] ++ x` and `reverse_onto([], x)` are x, even if it's an integer.
- A remainder has the sign of the number that's divided.
- The call that's given to `run` or `compare` may end with a line end.
- An error in a rewritten run gives a line of the rewritten text.
- If both runs print the same lines and then fail with different messages, line numbers aside,
  `compare` ends with `Both versions fail after the same lines, but with different errors.` It
  exits with 0.
- The two versions use different numbers of steps. An operation that would fail on a large value may
  run out of steps instead.
- Only the default stack's message says how to allow more calls. One that I set with `--stack` doesn't.

### The printed program

- It's printed in one layout, without the source's comments.
- Every function keeps its name and parameters. A group of several gets one more, `NAME_group`, which
  holds the loop. No added name clashes with one of mine, and that goes for `shared_loop` too.
- A call to a function outside the caller's group stays a call, even if it's final, unless `--fit`
  puts both in the shared loop.
- The tests that any loop makes to reach its next state grow only with the logarithm of the number of
  states: for entries, jumps and returns from frames, in whatever order the functions are written.
  Up to eight states are one row of `if step == N` blocks. More are halved by `if step < N` blocks,
  and each keeps its number and its comment. Those blocks count as levels of nesting.
- "May still be read" counts both sides of every condition. Passing a variable to a call counts too,
  unless it goes to a parameter of the same name, in the same loop, that can't be read in turn.
  A frame also leaves out a parameter that the loop never changes.
- A list is gathered if more than 16 of its items, up to the last with a call that doesn't stay real,
  are anything but a number or a variable. With or without `--fit`, it's built by `t1 = t2 :: t1` for
  each item and then `reverse_onto(t1, [])`. That copies each item once, and takes no extra turn.

### Accumulators

- The work that moves ahead of a call mustn't print or loop, and if it may fail, the call mustn't print.
  A run that would go on forever in silence may then stop with an error.
- A call's value may reach its `return` through variables, and out of an `if` or by a `break`. But
  any statement on the way that doesn't carry the value on, even `k = 2`, makes the call save a frame.
- For `f(…) ++ ys`, every `return` of the group, and ys, have to be known to be lists. A variable that a
  loop assigns has no known kind after it, which can rule out an accumulator.
- A call that only `+`, `-`, `*` or a minus sign waits for qualifies whatever its group returns, and
  takes one turn of the loop. If the group may return a list, each such call sets a flag, `waiting`.
- The exception is a group in which some call qualifies for a list accumulator without the flag. That
  group gets no flag, so its arithmetic needs an integer from every return, and `explain` says so.
- A list that's returned with no arithmetic waiting for it comes back unchanged. With any waiting, the
  run fails, even if that adds up to nothing, though its error may name another operator.
- A rewritten program may copy a list item once more each time that it passes through an accumulator.
  To keep to that, it says `if suffix { xs ++ suffix } else { xs }`, unless xs is written out in brackets.

### The explanation

- The flag is listed with a call's updates, and with a frame that saves it.
- A call's explanation has a "Here" line for each temporary that it saves or accumulates. After those
  comes one for each other temporary that its lines mention, the added lines included, in order of
  first mention, unless a "Here" line of that function has explained it already.
- If one side of a conditional became a jump, its temporary is explained as the other side's value.
- A conditional's line is that of its own `if`, `and` or `or`. A comment says "the if" for all three.
  The return of 0 that's implied at a function's end is on the line of its closing brace.
- When the explanation says that an accumulator can't "add a way to fail", it may still fail where
  the call's arguments were about to, with its own error.
- `explain --fit N` has the sections of the groups whose own loops are printed, and one for the shared
  loop. That names every function whose work is done there, in source order, and covers each of their
  calls that's no longer real. "Not recursive, and so not changed" leaves out those that changed.
- If a call was copied with a `return`, or into several accumulator updates, it's listed once, with an
  "It saves" line for each copy.

### Depth, and fitting a stack

- A depth counts every call in the text, whether or not it can run. Built-ins don't count.
- `depth` lists my functions in source order, and then the longest chain, added functions included, as
  in `Deepest: main > is_even > is_even_group`. That starts at the first of my functions with the
  greatest depth. Where callees tie, it follows the one that's named first in the caller's printed
  calls, so f in `f(g(x))`. A variable or a comment with a callee's name doesn't count. With no
  functions, it prints nothing.
- `--fit N` goes by each function's depth without `--fit`, and N may be as large as I like.
- A function that's too deep calls `shared_loop` with its step and a list of its own arguments. If it
  has any, an extra state, `Entry to NAME`, unpacks them. The loop is printed before the first such
  function, and a group's own loop is printed only if something still calls it.
- In the shared loop, a call stays real exactly when its callee's depth is N - 2 or less. Any other
  callee's work is done in the loop, even if it's also printed by itself.
- There, a call within a recursive group keeps its jump, accumulator or frame. Any other call that
  doesn't stay real is a jump if it's final and its caller's group has no accumulator, and otherwise
  saves a frame.
- No function's body is printed more than twice. The shared loop makes no copies of a `return`, beyond
  those in a recursive group's own rewrite.
