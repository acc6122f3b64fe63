# Notes

## Open questions about the spec
None.

## Rules that must always hold
An input is *allowed* if it keeps every declaration. With no declarations, every input is.

1. The result refuses every input that isn't allowed. An allowed input whose values are of the right kinds
   gets the outcome that it got before, whichever of its fields are missing. No input gets one outcome from
   the result and another from the original.
2. The tree never has more tests than it had, and no allowed input meets more tests than it did.
3. Every leaf that's left comes with an example, which is allowed and reaches it.
4. Every test that's removed is reported once, with a reason that's true. A settled test's reason is true
   of the tests as the user wrote them. Without any one of its answers, the others don't settle the test,
   even with the declaration if the reason rests on that.
5. No two tests of a result, kept or removed, have the same label, and none is empty. A label that the
   user wrote never goes to a test that didn't have it.
6. Typical values change nothing but the examples. An example has the typical value of each field that its
   path in the smaller tree doesn't ask about. Its other fields are as they are without typical values,
   even if that's missing.
7. An if-else chain takes time by the square of its length at most, whatever was asked before it, and
   also where it mixes shapes.

## Other rules
These are the ones that neither SPEC.md nor README.md gives.

**Joins**
- A join is judged on the tree as it is by then. So it never costs an input a test that an earlier removal
  saved, even if equivalent branches stay apart for that.
- Of two branches that are joined, the one that's kept is the one that leaves fewer tests, then the one
  that needs fewer tests rewritten, and then the lower range or, for categories, the earlier branch. A
  branch that's only for missing numbers counts as the highest range.
- A test is only rewritten by a join, and then only with limits and categories that the tree already had.
  So a bound or a name that's only in a declaration never appears in a test, and an unknown category is no
  reason to rewrite one.

**Removals**
- Settled tests are reported from the top down, and then joins. But if a branch asks about its field
  again further down, a join to or from it is tried before the settled tests inside it are removed.
- A removal shows its test as it was at that moment, which may be after an earlier join rewrote it. The
  same goes for the tests that a join's reason names.
- A reason's answers are picked from the nearest upward, each if it rules out something more. Those that
  aren't needed are then left out, and where there's a choice, the earliest goes first.
- They're picked among the tests that are still there, unless those aren't enough or a rewritten one would
  be picked. Then they're picked from the whole path in the user's own tree.

**Examples**
- Without typical values, an example has the required fields and those that its path asks about, and
  leaves one of the latter out only if it has to be missing.
- Each such number is zero if that fits, or else the limit or bound nearer to zero, or else a round number
  just beyond it: 0.3 for 0.2 < x < 0.7, and 2e17 for x > 1e17.
- Each such category is the first name of its closed list that fits. Without a list, if no test on the path
  names a category that fits, it's "other", or "other 2" and so on if that's ruled out.

**Labels and failures**
- Of the tests that share a label, the first that the tree shows keeps it. A position is added as often as
  it takes to make a label that no test has, so tests labeled "" and "#1" become "#1#1" and "#1".
- A tree that tests a field for two kinds is refused first, then a bad declaration, and then a bad typical
  value. Of several bad declarations, the first in the list is named, and a repeat counts where it's
  repeated.
