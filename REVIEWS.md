# Reviews

## 2027-01-09, at 33e1198

No wrong value, lost line, panic or leftover recursion was found. There's one small bug.

**Tried.**

- 40,000 random programs, with groups of several, helpers, loops, prints, mixed kinds, and names like
  the added ones. About 5,000 got the `waiting` flag. 161,000 calls were checked against a separate
  interpreter, in the source, the printed rewrite and two fitted rewrites on a stack of N. Each update
  and frame that `explain` gave was looked for in the printed program.
- Calls, `and`, `or`, `else if`, `while`, brackets and minus signs nested close to the limit; chains and
  rings of 2,000 functions; a list of 200,000 numbers.
- Empty files, control characters, odd calls and options, and a fitted rewrite piped into `compare`.
- `add(5, 100000000)`, rewritten, peaked at 1.1 MB.

### Bug: an item is copied more than one extra time (small)

    fn flat(t) {
      if not is_list(t) { return [t] }
      if t == [] { return [] }
      flat(head(t)) ++ flat(tail(t))
    }
    fn main() { flat([[[[[[[[[[7]]]]]]]]]]) }

- **Right:** the original copies the 7 ten times. NOTES.md says that "a rewritten program copies each
  list item at most one extra time", so the rewrite may copy it eleven times.
- **Seen:** it copies it twenty times, counted by putting functions that print each item that they
  copy in place of `++` and `reverse_onto`. The value is right. The owner may be content with twice
  the copying, but NOTES.md promises less.

### For the owner to decide

These aren't counted as bugs. The times were taken with up to three runs at once.

1. **`--fit` on a long list of helper calls grows with the square of its length.** Take
   `fn sq(n) { n * n }`, `fn cell(n) { sq(n) + 1 }` and `fn main() { [cell(0), …, cell(3999)] }`.
   That's 47 KB, and so is its plain rewrite. `rewrite --fit 2` took 23 s and 4.5 GB, and printed
   105 MB. With 1,000 items it printed 6 MB. README.md warns of the time, but not of the size.
2. **So does a large group whose functions have their own parameter names,** even without `--fit`.
   A ring of 2,000 like `fn f0(a0, b0) { if a0 == 0 { b0 } else { 1 + f1(a0 - 1, b0) } }` is 167 KB.
   `rewrite` took 3 s and 2.2 GB, and printed 25 MB. No page mentions it.
3. **A regrouped sum can be slower too,** though NOTES.md names only products. With the ticket's
   `total`, `total(fact(100000) :: upto(1, 1000000)) % 1000` went from 1 s to 5 s.
4. **A run that recurses forever fills the machine's memory,** unless it's given a limit. `run` of
   `f(1)`, with `fn f(n) { 1 + f(n) }`, had taken 3 GB when it was stopped after 3 s.

The owner has accepted these already. This is what they can cost:

- **A regrouped product.** For `fn f(n) { if n == 0 { 0 } else { n * f(n - 1) } }`, `f(1000000)` went
  from 0.1 s to over 90 s, when it was stopped. It needs no 0, and the last ticket brought in more
  functions: for `fn f(a, n) { if n == 0 { a } else { 2 * f(a, n - 1) - a } }`, `f(5, 1000000)` went
  from 0.1 s to 16 s.
- **A long `return`.** 600 branches before a sum of 600 terms took 41 s to rewrite, or 53 s and 1.2 GB
  with a parameter as the base case.
- **An endless run may fail.** For `fn f(n) { f(n + 1) + 1 / n }`, the rewritten `f(0)` fails at once.
- **The nesting limit.** A plain row of 2,001 `else if` cases is refused, with a clear message.
