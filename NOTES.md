# Notes

## Open questions about the spec
- **Can a field have a closed list of values?** The spec says "every input", so none is assumed. After
  tests for "yes" and for "no", a third branch stays, since some other category would reach it.
- **What does "no path gets longer" compare?** It's taken in its strictest sense: each input meets at
  most as many tests as it did. So two equivalent branches stay apart if joining them would cost some
  input another test. A join is judged on the tree as it is by then, so it never gives back a test that
  an earlier removal saved. The alternative is to compare with the original, which would join a few more
  branches, such as one that's only for missing numbers.
- **Does "every input" include one with a value of the wrong kind?** It's assumed not to. A join can ask
  an input about a field that it wasn't asked about before. If that holds the wrong kind, such as "n/a"
  for a number, the smaller tree refuses an input that the original decided. It never decides it
  differently. The alternative is to keep branches apart if they ask their questions in another order.
- **How long a path has to work?** 70,000 tests is assumed to be enough. At about 100,000 the stack
  overflows, which is a panic. The alternative is a limit on depth, with a failure that callers can catch.
- **Are long if-else chains common?** They're assumed not to be, since their time grows with the square of
  their length (README.md has figures). Less would take a different way to make joins, and for a chain
  that asks about a new field each time, examples that leave out more fields.

## Rules that must always hold
1. Every input whose values are of the right kinds gets the outcome that it got before, whichever of its
   fields are missing. No input gets a different outcome.
2. No input has to pass more tests than it did before.
3. The tree never has more tests than it had.
4. Every leaf that's left comes with an example, and that example reaches it.
5. Every test that's removed is reported once, with a reason that's true.
6. No two tests of a result, kept or removed, have the same label, and none is empty. A label that the
   user wrote never goes to a test that didn't have it.

## Other rules
- An example has only the fields that its path asks about, and leaves one out only if it has to be
  missing. Each number is zero if that fits, or else the limit nearer to zero, or else a round number just
  beyond it: 0.3 for 0.2 < x < 0.7, and 2e17 for x > 1e17.
- If no test on the path names a category that fits, the example's is "other", or "other 2" and so on if
  that's ruled out.
- Categories and field names are matched by their exact spelling.
- Outcomes are the same if they're `==`. So 0.0 may replace -0.0, and two NaN leaves are never joined.
- Of two branches that are joined, the one that's kept is the one that leaves fewer tests, then the one
  that needs fewer tests rewritten, and then the lower range or, for categories, the earlier branch. A
  branch that's only for missing numbers counts as the highest range.
- A test is only rewritten by a join, and then only with limits and categories that the tree already had.
- Settled tests are reported from the top down, and then joins. But if a branch asks about its field
  again further down, a join to or from it is tried before the settled tests inside it are removed.
- A removal shows its test as it was at that moment, which may be after an earlier join rewrote it. The
  same goes for the tests that its reason names.
- Of the tests that share a label, the first that the tree shows keeps it. A position is added as often as
  it takes to make a label that no test has, so tests labeled "" and "#1" become "#1#1" and "#1".
