// The first pass, which removes the tests that earlier answers settle. It goes down the tree a run
// at a time, and run.stet says what a run is.
//
// Two exits that are copies of each other stop being alike once each has lost the tests that its
// own values settle. So a run's exits that ask about its field again get their chance to be joined
// before they're pruned.

import ./explain { shortlist }
import ./join { join_run }
import ./known { Known }
import ./removal { Removal, report_settled, reports_the_difference }
import ./trail { Step, Trail }
import ./tree { Tree, split }
import ./value { Input, Value }

// Returns the tree without its settled tests.
pub fn descend<Outcome: Owned + Copy + Equal>(
  tree: Tree<Outcome>,
  known: Known,
  edit removals: List<Removal>,
) -> Tree<Outcome> {
  proved require shows(Trail(), known)

  var trail = Trail()
  descend_below(tree, known, none, edit trail, edit removals)
}

// Whether the declarations and the answers on the trail are enough to show all that's `known`.
spec fn shows(trail: Trail, known: Known) -> Bool {
  every field: Text {
    every value: Value? {
      if known.declares(field, value) and every step in trail.about(field) { step.allows(value) } {
        known.allows(field, value)
      }
    }
  }
}

// `run_field` is the field of the last run that was handled.
// allow(may-not-terminate): a run is handled once, and the next call goes down it or is for a
// smaller tree.
fn descend_below<Outcome: Owned + Copy + Equal>(
  tree: Tree<Outcome>,
  take known: Known,
  run_field: Str?,
  edit trail: Trail,
  edit removals: List<Removal>,
) -> Tree<Outcome> {
  proved require shows(trail, known)
  claim trail.is_like(old trail)
  claim every input: Input {
    if (old known).has(input) { result.stands_in_for(tree, input, 0) }
  }

  claim result.asks_no_more_than(tree)
  claim removals.size - old removals.size == tree.tests() - result.tests() >= 0
  claim reports_the_difference(old removals, removals, tree, result)

  :split(node) = tree else return tree
  if run_field != node.test.field {
    run = prune_run(tree, copy known, none, edit trail, edit removals)
    :split(first) = run else return run
    joined = join_run(run, first.test, known, :asking_again, edit removals)
    return descend_below(joined, known, first.test.field, edit trail, edit removals)
  }

  :open(if_yes, if_no) = known.fork(node.test) else panic("the run has been pruned")
  trail.push(Step { test: Frozen.of(node.test), side: :yes })
  yes = descend_below(node.yes, if_yes, run_field, edit trail, edit removals)
  trail.turn(node.test.field)
  no = descend_below(node.no, if_no, run_field, edit trail, edit removals)
  trail.pop(node.test.field)
  split(node.test, yes, no)
}

// Removes settled tests, as far as the first test of another field that isn't settled. The run's
// field is none until its first test has been found.
fn prune_run<Outcome: Owned + Copy + Equal>(
  tree: Tree<Outcome>,
  take known: Known,
  run_field: Str?,
  edit trail: Trail,
  edit removals: List<Removal>,
) -> Tree<Outcome> {
  proved require shows(trail, known)
  claim trail.is_like(old trail)
  claim every input: Input {
    if (old known).has(input) { result.stands_in_for(tree, input, 0) }
  }

  claim result.asks_no_more_than(tree)
  claim removals.size - old removals.size == tree.tests() - result.tests() >= 0
  claim reports_the_difference(old removals, removals, tree, result)

  :split(node) = tree else return tree
  match known.fork(node.test) {
    :settled(answer, same) => {
      path = trail.about(node.test.field)

      // The path and the declaration settle it, so it has a reason.
      prove every value: Value? {
        if same.declares(node.test.field, value) and every step in path { step.allows(value) } {
          node.test.answer(value) == answer
        }
      }

      report_settled(node, answer, shortlist(node.test, answer, path), edit removals)
      prune_run(node.branch(answer), same, run_field, edit trail, edit removals)
    }
    :open(if_yes, if_no) => {
      field = node.test.field
      if run_field is not none and run_field != field { return tree }
      trail.push(Step { test: Frozen.of(node.test), side: :yes })
      yes = prune_run(node.yes, if_yes, field, edit trail, edit removals)
      trail.turn(node.test.field)
      no = prune_run(node.no, if_no, field, edit trail, edit removals)
      trail.pop(node.test.field)
      split(node.test, yes, no)
    }
  }
}
