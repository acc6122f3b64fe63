// Looks through a tree for exits to merge. The search only proposes pairs, and `merge` decides, so
// a slip here could leave a test in but couldn't change an outcome.

import ./groups { groups_of }
import ./known { Known }
import ./merge { Merge, merge }
import ./places { Place, could_merge, record_merge }
import ./removal { Branch, Removal, report_all, reports_the_difference, times_reported }
import ./run { Run, run_of }
import ./tree { Test, Tree, split }
import ./value { Input, Value }
import ./value_set { ValueSet }

// Joins branches until there are no more to join. One pass may not be enough, since a merge
// shortens other paths and gives its exit new neighbors.
pub fn join_branches<Outcome: Owned + Copy + Equal>(
  tree: Tree<Outcome>,
  known: Known,
  edit removals: List<Removal>,
) -> Tree<Outcome> {
  claim every input: Input {
    if known.has(input) { result.stands_in_for(tree, input, 0) }
  }

  claim result.asks_no_more_than(tree)
  claim removals.size - old removals.size == tree.tests() - result.tests() >= 0
  claim reports_the_difference(old removals, removals, tree, result)

  // Another pass would find nothing to join.
  claim join_pass(result, known).1.is_empty()

  var joined = tree
  loop {
    decreases joined.tests()

    (next, found) = join_pass(joined, known)
    if found.is_empty() { return joined }
    removals.append(found)
    joined = next
  }
}

fn join_pass<Outcome: Owned + Copy + Equal>(
  tree: Tree<Outcome>,
  known: Known,
) -> (Tree<Outcome>, List<Removal>) {
  var removals = List<Removal>()
  joined = join_below(tree, known, none, edit removals)
  (joined, removals)
}

// Works from the leaves up, and handles each run when it gets back to the run's first test.
fn join_below<Outcome: Owned + Copy + Equal>(
  tree: Tree<Outcome>,
  take known: Known,
  parent_field: Str?,
  edit removals: List<Removal>,
) -> Tree<Outcome> {
  claim every input: Input {
    if (old known).has(input) { result.stands_in_for(tree, input, 0) }
  }

  claim result.asks_no_more_than(tree)
  claim removals.size - old removals.size == tree.tests() - result.tests() >= 0
  claim reports_the_difference(old removals, removals, tree, result)

  :split(node) = tree else return tree
  field = node.test.field
  known_for_run: Known? = if parent_field == field { none } else { copy known }
  :open(if_yes, if_no) = known.fork(node.test) else return tree  // Settled tests are prune's job.

  yes = join_below(node.yes, if_yes, field, edit removals)
  no = join_below(node.no, if_no, field, edit removals)
  run = split(node.test, yes, no)
  join_run(run, node.test, known_for_run else return run, :every_pair, edit removals)
}

// An exit as it was before any of its run's merges. A pair is only tried if one of them is due,
// and they aren't known to be in different groups.
data Exit<Outcome: Owned> {
  place: Place<Outcome>,
  member: Value?,
  is_due: Bool,
  group: Size? = none,
}

// Which pairs of exits to try. An exit is *asking again* if it tests the run's field further down.
pub type Pairs = every_pair | asking_again

pub fn join_run<Outcome: Owned + Copy + Equal>(
  run: Tree<Outcome>,
  first: Test,
  known: Known,
  pairs: Pairs,
  edit removals: List<Removal>,
) -> Tree<Outcome> {
  claim every input: Input {
    if known.has(input) { result.stands_in_for(run, input, 0) }
  }

  claim result.asks_no_more_than(run)
  claim removals.size - old removals.size == run.tests() - result.tests() >= 0
  claim reports_the_difference(old removals, removals, run, result)

  field = first.field
  var exits = List<Exit<Outcome>>()
  list_exits(run, field, known.values_of(field, first.condition.kind()), 0, pairs, edit exits)
  exits.sort_with(comes_before)

  is_categorical = first.condition.kind() == :category
  var places: List<Place<Outcome>?> = if is_categorical {
    exits.map(exit => some(exit.place))
  } else {
    []
  }

  var trial = copy known  // All the pairs share one copy.
  if is_categorical and pairs == :every_pair and exits.size > 2 {
    set_groups(edit exits, field, edit trial)
  }

  var joined: Run<Outcome> = :exit(run), kept = List<Size>()
  for at, exit in exits {
    // A caller's release may not find this by itself.
    invariant is_reduction(joined.tree(), run, known, old removals, removals)

    var is_kept = true
    for partner in partners(exit, exits, kept, field, edit trial) {
      // A caller's release may not find this by itself.
      invariant is_reduction(joined.tree(), run, known, old removals, removals)

      if is_categorical
          and (places[partner], places[at]) is (some(a), some(b))
          and not could_merge(a, b, field, edit trial) {
        continue
      }

      if joined is :exit(whole) { joined = run_of(whole, field) }  // Most runs never get here.
      earlier = exits[partner]
      merged = best_merge(joined, known, earlier.member, exit.member) else continue

      is_kept = merged.dropped.values.has(earlier.member)
      keeper = if is_kept { exit.member } else { earlier.member }
      report(merged, joined.branch_to_exit(keeper), edit removals)
      joined = merged.run
      if is_categorical {
        (stays, gone) = if is_kept { (at, partner) } else { (partner, at) }
        record_merge(edit places, stays, gone, joined.depths())
      }

      if not is_kept { break }
      _ = kept.remove(kept.find_last_where(other => other == partner) else panic("it was kept"))
    }

    if is_kept { kept.push(at) }
  }

  joined.to_tree()
}

// All that `join_run` claims of its result.
spec fn is_reduction<Outcome: Owned + Equal>(
  after: Tree<Outcome>,
  before: Tree<Outcome>,
  known: Known,
  earlier: [Removal],
  removals: [Removal],
) -> Bool {
  after.asks_no_more_than(before)
    and removals.size - earlier.size == before.tests() - after.tests() >= 0
    and reports_the_difference(earlier, removals, before, after)
    and every input: Input {
      if known.has(input) { after.stands_in_for(before, input, 0) }
    }
}

// An exit that's asking again gets no group, since what it decides depends on whose values it has.
fn set_groups<Outcome: Owned + Copy + Equal>(
  edit exits: [Exit<Outcome>],
  field: Str,
  edit known: Known,
) {
  plain =
    List.filled_by(exits.size, at => at).filter(at => not exits[at].place.tree.has_test_of(field))
  groups = groups_of(plain.map(at => exits[at].place.tree), edit known)
  for i, at in plain { exits[at].group = groups[i] }
}

// Picks the kept exits that this one might join. The deepest come first, since dropping one
// shortens the paths below it, which leaves those less room to move.
fn partners<Outcome: Owned + Equal>(
  exit: Exit<Outcome>,
  exits: [Exit<Outcome>],
  kept: [Size],
  field: Str,
  edit known: Known,
) -> List<Size> {
  // A range can only join the one before it. Categories and missing values can join any exit.
  near = if exit.member?.number() is none { kept } else { kept.last_items(1) }
  near
    .filter(at => look_alike(exits[at], exit, field, edit known))
    .sorted_by(at => -exits[at].place.depth)
}

fn list_exits<Outcome: Owned + Copy>(
  run: Tree<Outcome>,
  field: Str,
  take values: ValueSet,
  depth: Int,
  pairs: Pairs,
  edit exits: List<Exit<Outcome>>,
) {
  if run is :split(node) and node.test.field == field {
    (yes, no) = values.split(node.test)
    list_exits(node.yes, field, yes, depth + 1, pairs, edit exits)
    list_exits(node.no, field, no, depth + 1, pairs, edit exits)
  } else {
    member = values.example()
    is_due = pairs == :every_pair or run.has_test_of(field)
    exits.push(Exit {
      place: Place { tree: run, values: Frozen.of(values), depth },
      member,
      is_due,
    })
  }
}

// Puts ranges in rising order, and then an exit that's only for missing values.
fn comes_before<Outcome: Owned>(a: Exit<Outcome>, b: Exit<Outcome>) -> Bool {
  first = a.member?.number() else return false
  second = b.member?.number() else return true
  first.is_below(second)
}

// Rules out most pairs without walking the run, as a merge has to.
fn look_alike<Outcome: Owned + Equal>(
  a: Exit<Outcome>,
  b: Exit<Outcome>,
  field: Str,
  edit known: Known,
) -> Bool {
  if not a.is_due and not b.is_due { return false }
  if a.group is some(group) and (b.group else group) != group { return false }
  if (a.place.tree, b.place.tree) is (:leaf(first), :leaf(second)) { return first == second }

  // This is the most that either could gain by moving to the other's place.
  slack = (a.place.depth - b.place.depth).abs() + 1
  covers(a.place, b.place, field, edit known, slack)
    or covers(b.place, a.place, field, edit known, slack)
}

fn covers<Outcome: Owned + Equal>(
  keeper: Place<Outcome>,
  other: Place<Outcome>,
  field: Str,
  edit known: Known,
  slack: Int,
) -> Bool {
  // If the other had just one outcome, it would be a leaf by now. Walking it to find that out would
  // be slow at each test of a long list such as "refuse if any of these is set".
  if keeper.tree is :leaf(_) and other.tree is :split(_) { return false }

  keeper.covers(other, field, edit known, slack)
}

// Tries keeping each exit, and prefers the way that leaves fewer tests, and then the one that
// leaves more of them as they were written.
fn best_merge<Outcome: Owned + Copy + Equal>(
  run: Run<Outcome>,
  known: Known,
  earlier: Value?,
  later: Value?,
) -> Merge<Outcome>? {
  claim every input: Input {
    if result is some(merged) and known.has(input) {
      merged.run.tree().stands_in_for(run.tree(), input, 0)
    }
  }

  claim if result is some(merged) {
    merged.run.tree().tests() == run.tree().tests() - 1 - merged.dropped.exit.tests()
      and merged.run.tree().asks_no_more_than(run.tree())
      and merged.dropped.is_the_difference(run.tree(), merged.run.tree())
  }

  // If only one way works, it's taken. A tie keeps the earlier exit.
  claim identical(
    result,
    match (merge(run, known, later, earlier), merge(run, known, earlier, later)) {
      (some(first), some(second)) => if is_better(second, first) { second } else { first }
      (first, second) => first else second
    },
  )

  first = merge(run, known, from: later, into: earlier)
    else return merge(run, known, from: earlier, into: later)

  second = merge(run, known, from: earlier, into: later) else return first
  if cost(second) < cost(first) { second } else { first }
}

spec fn is_better<Outcome: Owned + Copy>(a: Merge<Outcome>, b: Merge<Outcome>) -> Bool {
  a.run.tree().tests() < b.run.tree().tests()
    or (a.run.tree().tests() == b.run.tree().tests() and a.rewritten.size < b.rewritten.size)
}

fn cost<Outcome: Owned>(merged: Merge<Outcome>) -> (Int, Int) {
  (-merged.dropped.exit.test_count(), merged.rewritten.size)
}

fn report<Outcome: Owned>(merged: Merge<Outcome>, into: Branch, edit removals: List<Removal>) {
  claim removals.size == old removals.size + 1 + merged.dropped.exit.tests()
  claim every label: Text {
    times_reported(removals, label)
      == times_reported(old removals, label) + merged.dropped.tests_labeled(label)
  }

  dropped = merged.dropped
  removals.push(Removal {
    test: dropped.test,
    reason: :joined(dropped.side, into, merged.rewritten),
  })

  under = Branch { label: dropped.test.label, side: dropped.side }
  report_all(dropped.exit, :redundant(under), edit removals)
}
