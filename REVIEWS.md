# Reviews

## 2027-01-09, at 33e1198

No wrong value, lost line, panic or leftover recursion was found. There's one small bug.

**Tried.**

- 40,000 random programs, with groups of several, helpers, loops, prints, mixed kinds, and names like
  the added ones. About 5,000 got the `waiting` flag. 161,000 calls were checked against a separate
  interpreter, in the source, the printed rewrite and two fitted rewrites on a stack of N. Each update
  and frame that `explain` gave was looked for in the printed program.
- Calls, `and`, `or`, `else if`, `while`, brackets and minus signs nested close to the limit; chains and
  rings of 2,000 functions; a list of 200,000 numbers.
- Empty files, control characters, odd calls and options, and a fitted rewrite piped into `compare`.
- `add(5, 100000000)`, rewritten, peaked at 1.1 MB.

### Bug: an item is copied more than one extra time (small)

    fn flat(t) {
      if not is_list(t) { return [t] }
      if t == [] { return [] }
      flat(head(t)) ++ flat(tail(t))
    }
    fn main() { flat([[[[[[[[[[7]]]]]]]]]]) }

- **Right:** the original copies the 7 ten times. NOTES.md says that "a rewritten program copies each
  list item at most one extra time", so the rewrite may copy it eleven times.
- **Seen:** it copies it twenty times, counted by putting functions that print each item that they
  copy in place of `++` and `reverse_onto`. The value is right. The owner may be content with twice
  the copying, but NOTES.md promises less.

### For the owner to decide

These aren't counted as bugs. The times were taken with up to three runs at once.

1. **`--fit` on a long list of helper calls grows with the square of its length.** Take
   `fn sq(n) { n * n }`, `fn cell(n) { sq(n) + 1 }` and `fn main() { [cell(0), …, cell(3999)] }`.
   That's 47 KB, and so is its plain rewrite. `rewrite --fit 2` took 23 s and 4.5 GB, and printed
   105 MB. With 1,000 items it printed 6 MB. README.md warns of the time, but not of the size.
2. **So does a large group whose functions have their own parameter names,** even without `--fit`.
   A ring of 2,000 like `fn f0(a0, b0) { if a0 == 0 { b0 } else { 1 + f1(a0 - 1, b0) } }` is 167 KB.
   `rewrite` took 3 s and 2.2 GB, and printed 25 MB. No page mentions it.
3. **A regrouped sum can be slower too,** though NOTES.md names only products. With the ticket's
   `total`, `total(fact(100000) :: upto(1, 1000000)) % 1000` went from 1 s to 5 s.
4. **A run that recurses forever fills the machine's memory,** unless it's given a limit. `run` of
   `f(1)`, with `fn f(n) { 1 + f(n) }`, had taken 3 GB when it was stopped after 3 s.

The owner has accepted these already. This is what they can cost:

- **A regrouped product.** For `fn f(n) { if n == 0 { 0 } else { n * f(n - 1) } }`, `f(1000000)` went
  from 0.1 s to over 90 s, when it was stopped. It needs no 0, and the last ticket brought in more
  functions: for `fn f(a, n) { if n == 0 { a } else { 2 * f(a, n - 1) - a } }`, `f(5, 1000000)` went
  from 0.1 s to 16 s.
- **A long `return`.** 600 branches before a sum of 600 terms took 41 s to rewrite, or 53 s and 1.2 GB
  with a parameter as the base case.
- **An endless run may fail.** For `fn f(n) { f(n + 1) + 1 / n }`, the rewritten `f(0)` fails at once.
- **The nesting limit.** A plain row of 2,001 `else if` cases is refused, with a clear message.

## 2027-01-09, a second look, at 777dedb

No wrong value, lost line, panic or leftover recursion was found. There's one small new bug, in the
explanation. The code hasn't changed since the review above, so its bug and questions are still open.

**Tried,** where that review didn't look.

- 49,000 random programs, against a build of 55b0aef, from before the last ticket. Every group that the
  ticket says to leave alone was rewritten and explained as before, and every other reason for a frame
  stood. About 6,000 groups lost the old reason, and about 300 rightly kept it for their lists.
- The same programs at every N from 2 to their depth, 96,000 fits in all. `depth` and its ties, which
  functions change and which calls stay real were worked out separately. Each explanation was checked
  for missing calls and temporaries, and its frames against the shared loop. Each fit that changed
  anything was run under `compare`, and each plain rewrite was rewritten again.
- 5,000 of them with mixed line ends, comments and a byte order mark. The examples, cut short at every
  character, and with a token or two changed, for 36,000 runs of `compare`.
- Links, a folder, a pipe, closed input, a full output device, and the edges of the options and of 64 bits.
- 20,000 recursive functions, 20,000 parameters, 5,000 guards, 3,000 inner loops, a million digits, and
  a list nested 3 million deep. Each took under 4 s.
- A sum through two functions and their helpers stayed under 16 MB for 20 million calls, plain and
  with `--fit` 2, 3 and 4.

### Bug: a conditional is said to be on a line that has none (small)

    fn mirror(t) {
      [left, key, right] = t
      [
        if right { mirror(right) } else { [] },
        key,
        if left { mirror(left) } else { [] },
      ]
    }

- **Right:** the frame for `mirror(left)` saves t1, the value of the conditional at line 4. Rule 8 of
  NOTES.md says that every temporary is explained, and the line is all that tells the reader which
  conditional is meant.
- **Seen:** `explain` says `Here t1 is the value of a conditional at line 3.`, and `rewrite` prints
  `# After the if at line 3.` Line 3 is just `[`. The calls' own lines, 4 and 6, are right, and so is the
  value. With two such conditionals on separate lines before a third call, t1 and t2 get the very same
  words, and can't be told apart.

### For the owner to decide

These aren't counted as bugs.

1. **`--steps` doesn't stop a run whose numbers keep growing.** README.md says that it "stops a run
   that may never end", but a step may take any time and memory. Type `*` for `%`, as in
   `fn gcd(a, b) { if b == 0 { a } else { gcd(b, a * b) } }`. Then `run` of `gcd(18, 12)` with
   `--steps 100` had taken 4 GB when it was stopped after 90 s.
2. **The accepted slow product holds up `--steps` too.** With README.md's own `factorial`, `run` of
   `factorial(-1)` with `--steps 1000000` stops in 0.1 s. `compare` with the same limit takes 112 s.
3. **A line that starts with a minus sign silently drops the line before it.** If a function ends with
   `head(xs)`, and then `- total(tail(xs))` on the next line, `total([5, 2])` gives 0, where the same on
   one line gives 3. `compare` says that the versions agree. It follows from "statements end with the
   line", but nothing warns that a value was thrown away.
4. **A long list before a recursive call is costly to rewrite,** even without `--fit`. For
   `fn f(n) { if n == 0 { [] } else { [[0, n], …, [7999, n], f(n - 1)] } }`, which is 86 KB, `rewrite`
   took 16 s and 3 GB to print 370 KB. With 1,000 items it took 0.1 s.

README.md's sample of a fitted `parse` is out of date: it shows step 34, and `--fit 4` prints 32.
