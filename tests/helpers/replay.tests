// Makes a result's removals one at a time, since a reason is about the tree as it was just then.

import decisions { Branch, Input, Removal, Side, Tree }
import ../../core/declaration { declared_values }
import ../../core/known { Known }
import ../../core/merge { merge }
import ../../core/run { run_of }
import ./model { route_to, subtree, takes, test_at, tests_of, with_subtree }
import ./sample { Sample }

// A settled or joined test goes, along with one of its branches.
pub data Change {
  removal: Removal,
  dropped: List<Branch>,  // The route to that branch.
  others: List<Removal>,  // The next removals, as many as that branch has tests.
  before: Tree<Int>,
  after: Tree<Int>,
}

// Fails the test unless the changes lead from the tree to its result.
pub fn replay(sample: Sample) -> List<Change> {
  (result, inputs) = (sample.simplified(), sample.inputs())
  declared = Known.only(declared_values(sample.declarations, Map()))
  var changes = List<Change>(), before = sample.tree, at = 0
  while result.removals.get(at) is some(removal) {
    label = removal.test.label
    above = route_to(before, label) else panic("{label} is already gone")
    expect test_at(before, above) == removal.test

    (side, after) = match removal.reason {
      :settled(answer, _) | :settled_by_declaration(answer, _, _) => {
        kept = subtree(before, above + [Branch { label, side: answer }])
        (opposite(answer), with_subtree(before, above, kept))
      }
      :joined(side, into, _) => {
        (side, joined(before, declared, Branch { label, side }, into, inputs))
      }
      :unreachable(_) | :redundant(_) => panic("{label} isn't under a branch that was dropped")
    }

    dropped = above + [Branch { label, side }]
    end = at + 1 + tests_of(subtree(before, dropped)).size
    others = copy result.removals[at + 1..end]
    changes.push(Change { removal, dropped, others, before, after })
    before = after
    at = end
  }

  expect before == result.tree
  changes
}

fn opposite(side: Side) -> Side {
  if side == :yes { :no } else { :yes }
}

// The route that ends with this branch.
pub fn route_along(tree: Tree<Int>, branch: Branch) -> List<Branch> {
  (route_to(tree, branch.label) else panic("{branch.label} is already gone")) + [branch]
}

// A reason doesn't give the new wording of the tests that it rewrites, so this asks the package's
// `merge` for the tree after a join. That isn't trusted, since the tests check it against the
// model.
fn joined(
  tree: Tree<Int>,
  declared: Known,
  from: Branch,
  into: Branch,
  inputs: [Input],
) -> Tree<Int> {
  route = route_along(tree, from)
  tests = List.filled_by(route.size, i => test_at(tree, route[..i]))
  field = tests[tests.size - 1].field
  start = (tests.find_last_where(test => test.field != field) else -1) + 1
  var known = declared
  for i in 0..start {
    :open(if_yes, if_no) = known.fork(tests[i]) else panic("a settled test was left")
    known = if route[i].side == :yes { if_yes } else { if_no }
  }

  (moved, staying) = (input_for(tree, from, inputs), input_for(tree, into, inputs))
  run = run_of(subtree(tree, route[..start]), field)
  merged = merge(run, known, moved.get(field), staying.get(field))
    else panic("{from} can't be joined to {into}")
  with_subtree(tree, route[..start], merged.run.to_tree())
}

fn input_for(tree: Tree<Int>, branch: Branch, inputs: [Input]) -> Input {
  route = route_along(tree, branch)
  inputs.first_where(input => takes(tree, route, input)) else panic("no input takes {branch}")
}
