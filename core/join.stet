// Looks through a tree for exits to merge. The search only proposes pairs, and `merge` decides, so
// a slip here could leave a test in but couldn't change an outcome.

import ./known { Known }
import ./merge { Merge, merge }
import ./pairs { Candidate, Pair, Pairs, pairing_of }
import ./removal { Branch, Removal, report_all, reports_the_difference, times_reported }
import ./run { Run, run_of }
import ./tree { Test, Tree, split }
import ./value { Input }

// Joins branches until there are no more to join. One pass may not be enough, since a merge
// shortens other paths and gives its exit new neighbors.
pub fn join_branches<Outcome: Owned + Copy + Equal>(
  tree: Tree<Outcome>,
  known: Known,
  edit removals: List<Removal>,
) -> Tree<Outcome> {
  claim every input: Input {
    if known.has(input) { result.stands_in_for(tree, input, 0) }
  }

  claim result.asks_no_more_than(tree)
  claim removals.size - old removals.size == tree.tests() - result.tests() >= 0
  claim reports_the_difference(old removals, removals, tree, result)

  // Another pass would find nothing to join.
  claim join_pass(result, known).1.is_empty()

  var joined = tree
  loop {
    decreases joined.tests()

    (next, found) = join_pass(joined, known)
    if found.is_empty() { return joined }
    removals.append(found)
    joined = next
  }
}

fn join_pass<Outcome: Owned + Copy + Equal>(
  tree: Tree<Outcome>,
  known: Known,
) -> (Tree<Outcome>, List<Removal>) {
  var removals = List<Removal>()
  joined = join_below(tree, known, none, edit removals)
  (joined, removals)
}

// Works from the leaves up, and handles each run when it gets back to the run's first test.
fn join_below<Outcome: Owned + Copy + Equal>(
  tree: Tree<Outcome>,
  take known: Known,
  parent_field: Str?,
  edit removals: List<Removal>,
) -> Tree<Outcome> {
  claim every input: Input {
    if (old known).has(input) { result.stands_in_for(tree, input, 0) }
  }

  claim result.asks_no_more_than(tree)
  claim removals.size - old removals.size == tree.tests() - result.tests() >= 0
  claim reports_the_difference(old removals, removals, tree, result)

  :split(node) = tree else return tree
  field = node.test.field
  known_for_run: Known? = if parent_field == field { none } else { copy known }
  :open(if_yes, if_no) = known.fork(node.test) else return tree  // `descend` has left none settled.

  yes = join_below(node.yes, if_yes, field, edit removals)
  no = join_below(node.no, if_no, field, edit removals)
  run = split(node.test, yes, no)
  join_run(run, node.test, known_for_run else return run, :every_pair, edit removals)
}

// Merges each pair of the run's exits that a Pairing proposes, if it can be.
pub fn join_run<Outcome: Owned + Copy + Equal>(
  run: Tree<Outcome>,
  first: Test,
  known: Known,
  pairs: Pairs,
  edit removals: List<Removal>,
) -> Tree<Outcome> {
  claim every input: Input {
    if known.has(input) { result.stands_in_for(run, input, 0) }
  }

  claim result.asks_no_more_than(run)
  claim removals.size - old removals.size == run.tests() - result.tests() >= 0
  claim reports_the_difference(old removals, removals, run, result)

  var pairing = pairing_of(run, first, known, pairs) else return run
  var pair = pairing.next() else return run  // Most runs have none, and needn't be converted.
  var joined = run_of(run, first.field)
  loop {
    decreases (pairing.exits_left(), pairing.partners_left())

    // A caller's release may not find this by itself.
    invariant is_reduction(joined.tree(), run, known, old removals, removals)

    if best_merge(joined, known, pair) is some(merged) {
      (keeper, gone) = if merged.dropped.values.has(pair.earlier.member) {
        (pair.later, pair.earlier)
      } else {
        (pair.earlier, pair.later)
      }

      report(merged, joined.branch_to_exit(keeper.member), edit removals)
      joined = merged.run
      pairing.record_merge(keeper.at, gone.at, joined)
    }

    pair = pairing.next() else return joined.to_tree()
  }
}

// All that `join_run` claims of its result.
spec fn is_reduction<Outcome: Owned + Equal>(
  after: Tree<Outcome>,
  before: Tree<Outcome>,
  known: Known,
  earlier: [Removal],
  removals: [Removal],
) -> Bool {
  after.asks_no_more_than(before)
    and removals.size - earlier.size == before.tests() - after.tests() >= 0
    and reports_the_difference(earlier, removals, before, after)
    and every input: Input {
      if known.has(input) { after.stands_in_for(before, input, 0) }
    }
}

// Tries keeping each exit, and prefers the way that leaves fewer tests, and then the one that
// leaves more of them as they were written.
fn best_merge<Outcome: Owned + Copy + Equal>(
  run: Run<Outcome>,
  known: Known,
  pair: Pair,
) -> Merge<Outcome>? {
  claim every input: Input {
    if result is some(merged) and known.has(input) {
      merged.run.tree().stands_in_for(run.tree(), input, 0)
    }
  }

  claim if result is some(merged) {
    merged.run.tree().tests() == run.tree().tests() - 1 - merged.dropped.exit.tests()
      and merged.run.tree().asks_no_more_than(run.tree())
      and merged.dropped.is_the_difference(run.tree(), merged.run.tree())
  }

  // If only one way works, it's taken. A tie keeps the earlier exit.
  claim identical(
    result,
    match (
      merge_into(pair.earlier, pair.later, run, known),
      merge_into(pair.later, pair.earlier, run, known),
    ) {
      (some(first), some(second)) => if is_better(second, first) { second } else { first }
      (first, second) => first else second
    },
  )

  first = merge_into(pair.earlier, pair.later, run, known)
    else return merge_into(pair.later, pair.earlier, run, known)

  second = merge_into(pair.later, pair.earlier, run, known) else return first
  if cost(second) < cost(first) { second } else { first }
}

fn merge_into<Outcome: Owned + Copy + Equal>(
  keeper: Candidate,
  other: Candidate,
  run: Run<Outcome>,
  known: Known,
) -> Merge<Outcome>? {
  if keeper.could_stay { merge(run, known, from: other.member, into: keeper.member) } else { none }
}

spec fn is_better<Outcome: Owned + Copy>(a: Merge<Outcome>, b: Merge<Outcome>) -> Bool {
  a.run.tree().tests() < b.run.tree().tests()
    or (a.run.tree().tests() == b.run.tree().tests() and a.rewritten.size < b.rewritten.size)
}

fn cost<Outcome: Owned>(merged: Merge<Outcome>) -> (Int, Int) {
  (-merged.dropped.exit.test_count(), merged.rewritten.size)
}

fn report<Outcome: Owned>(merged: Merge<Outcome>, into: Branch, edit removals: List<Removal>) {
  claim removals.size == old removals.size + 1 + merged.dropped.exit.tests()
  claim every label: Text {
    times_reported(removals, label)
      == times_reported(old removals, label) + merged.dropped.tests_labeled(label)
  }

  dropped = merged.dropped
  removals.push(Removal {
    test: dropped.test,
    reason: :joined(dropped.side, into, merged.rewritten),
  })

  under = Branch { label: dropped.test.label, side: dropped.side }
  report_all(dropped.exit, :redundant(under), edit removals)
}
