# Notes

## Open questions about the spec
None.

## Rules that must always hold
An input is *allowed* if it keeps every declaration. With no declarations, every input is.

1. Every allowed input whose values are of the right kinds gets the outcome that it got before, whichever
   of its fields are missing. No allowed input gets a different outcome.
2. No allowed input has to pass more tests than it did before.
3. The tree never has more tests than it had.
4. Every leaf that's left comes with an example, which is allowed and reaches it.
5. Every test that's removed is reported once, with a reason that's true. A settled test's reason is true
   of the tests as the user wrote them, and names no answer that it can do without. Without any one of
   them, the others don't settle the test, even with the declaration if the reason rests on that.
6. No two tests of a result, kept or removed, have the same label, and none is empty. A label that the
   user wrote never goes to a test that didn't have it.
7. Deciding with the result refuses every input that isn't allowed, and never gives another outcome than
   the original tree does.
8. Typical values never change the smaller tree, the removals, the unknown categories or what the result
   decides.
9. Every value in an example is either the one that it has without typical values, or the typical one.
10. An if-else chain takes time by the square of its length at most, whatever was asked before it, and
    also where it mixes shapes.

## Other rules
- A join never costs an input another test. It's judged on the tree as it is by then, so it never gives
  back a test that an earlier removal saved, even if equivalent branches stay apart for that.
- A join can ask an input about a field that it wasn't asked about before. If that holds the wrong kind,
  such as "n/a" for a number, the smaller tree refuses an input that the original decided.
- A path of 70,000 tests has to work. A longer one may overflow the stack, which is a panic.
- A closed list of 2,000 categories, with a test for each, takes seconds at most. So does a generated tree
  of 262,143 tests, however rare one of its outcomes is.
- A tree that tests a field for two kinds is refused before its declarations are looked at. Of several bad
  declarations, the first in the list is named. A repeat counts where it's repeated. Typical values
  are looked at last, and of several bad ones, the first that was given is named.
- A join needn't say whether it rests on a declaration, and doesn't.
- A settled test's reason rests on its field's declaration only if the answers on its path aren't enough.
  That's its path in the user's own tree, so the reason may name a test that was removed.
- A reason's answers are picked from the nearest upward, each if it rules out something more. Those that
  aren't needed are then left out, and where there's a choice, the earliest goes first.
- An example has the typical value of each field that its path doesn't ask about. That's its path in the
  smaller tree, so a test that was removed doesn't count.
- A field that has to be missing for an example to reach its leaf gets no typical value there.
- Besides those, an example has the required fields and those that its path asks about, and leaves one of
  the latter out only if it has to be missing. Each such number is zero if that fits, or else the limit or
  bound nearer to zero, or else a round number just beyond it: 0.3 for 0.2 < x < 0.7, and 2e17 for x > 1e17.
- Such a category is the first name of its closed list that fits. Without a list, if no test on the path
  names a category that fits, it's "other", or "other 2" and so on if that's ruled out.
- A category that a test names and its field's closed list lacks is reported, and is no reason to rewrite
  the test.
- Categories and field names are matched by their exact spelling.
- Outcomes are the same if they're `==`. So 0.0 may replace -0.0, and two NaN leaves are never joined.
- Of two branches that are joined, the one that's kept is the one that leaves fewer tests, then the one
  that needs fewer tests rewritten, and then the lower range or, for categories, the earlier branch. A
  branch that's only for missing numbers counts as the highest range.
- A test is only rewritten by a join, and then only with limits and categories that the tree already had.
  So a bound or a name that's only in a declaration never appears in a test.
- Settled tests are reported from the top down, and then joins. But if a branch asks about its field
  again further down, a join to or from it is tried before the settled tests inside it are removed.
- A removal shows its test as it was at that moment, which may be after an earlier join rewrote it. The
  same goes for the tests that a join's reason names.
- Of the tests that share a label, the first that the tree shows keeps it. A position is added as often as
  it takes to make a label that no test has, so tests labeled "" and "#1" become "#1#1" and "#1".
