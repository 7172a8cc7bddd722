# Notes

## Open questions about the spec

- The spec doesn't say what a run that fails must do. Here the rewritten program fails too, after
  the same lines. Where an accumulator does its arithmetic sooner, the error may be a different
  one, and a run that would have recursed forever in silence may stop with that error.
- The spec doesn't give the language or the size of its integers. They have no limit here, since an
  overflow would make it unsafe to regroup a sum or a product.

## Rules that must always hold

1. My rewritten program returns the same values as the one I wrote.
2. It prints the same lines in the same order, even in a run that ends with an error.
3. No function in it calls itself, directly or through others.
4. A saved frame holds only variables that may still be read after the call.
5. What I'm shown is a program in my own language, and it's the very one that gets run and compared.
6. The explanation covers every recursive call, and says what was really done with it.

## Other rules
