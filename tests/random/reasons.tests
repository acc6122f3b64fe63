// That each removal is reported, with a reason that's true.

import decisions { Branch, Input, Reason, Removal, Side, Test, Tree, simplify }
import ../helpers/allowed { allowed_inputs }
import ../helpers/model {
  Field, every_input, random_tree, routes_to_leaves, side_of, subtree, takes, test_at, tests_of,
  walk,
}
import ../helpers/replay { Change, replay, route_along }
import ../helpers/sample { each_sample }

test "each test is either kept or reported, and only once" (seed: u64) {
  sample = each_sample(seed)
  result = sample.simplified()
  accounted = tests_of(result.tree) + result.removals.map(removal => removal.test)
  expect accounted.map(test => test.label).sorted()
    == tests_of(sample.tree).map(test => test.label).sorted()

  // No test is changed without a reason saying so.
  rewritten = result.removals.flat_map(removal => {
    if removal.reason is :joined(_, _, labels) { labels } else { [] }
  })

  expect accounted.all(test => rewritten.has(test.label) or tests_of(sample.tree).has(test))
}

test "each reason is true of the original tree, and needs all of its answers" (seed: u64) {
  sample = each_sample(seed)
  result = sample.simplified()
  inputs = sample.inputs()
  free = every_input(sample.fields)
  tests = Map.of(tests_of(sample.tree), test => (test.label, test))
  routes = routes_to_leaves(sample.tree)
  taken = Set.of(inputs.flat_map(input => walk(sample.tree, input).route))
  for removal in result.removals {
    label = removal.test.label
    route =
      routes.first_where(steps => steps.any(step => step.label == label)) else panic("it's there")
    above = route[..route.find_where(step => step.label == label) else panic("it's there")]
    match removal.reason {
      :settled(answer, because) => {
        expect because.all(branch => above.has(branch))
        expect removal.test == tests[label]
        check_settled(sample.tree, removal.test, answer, because, free)
        check_needed(sample.tree, removal.test, answer, because, free)
      }
      :settled_by_declaration(answer, because, field) => {
        expect because.all(branch => above.has(branch))
        expect removal.test == tests[label] and field == removal.test.field
        own = sample.declarations.filter(declaration => declaration.field == field)
        keeping_own = allowed_inputs(sample.fields, own)
        check_settled(sample.tree, removal.test, answer, because, keeping_own)
        check_needed(sample.tree, removal.test, answer, because, keeping_own)

        // The whole path isn't enough without the declaration.
        asked = above.filter(branch => tests[branch.label].field == field)
        expect free.any(input => {
          asked.all(branch => side_of(tests[branch.label], input) == branch.side)
            and side_of(removal.test, input) != answer
        })
      }
      :unreachable(under) => expect above.has(under) and not taken.has(under)
      :joined(_, into, _) => expect tests.has(into.label)
      :redundant(under) => expect result.removals.any(other => {
        other.test.label == under.label
          and other.reason is :joined(side, _, _)
          and side == under.side
      })
    }
  }
}

fn check_settled(tree: Tree<Int>, test: Test, answer: Side, because: [Branch], inputs: [Input]) {
  tests = Map.of(tests_of(tree), each => (each.label, each))
  for input in inputs {
    if because.all(branch => side_of(tests[branch.label], input) == branch.side) {
      expect side_of(test, input) == answer
    }
  }
}

// Without any one of the answers, some input gives the others and doesn't get `answer`.
fn check_needed(tree: Tree<Int>, test: Test, answer: Side, because: [Branch], inputs: [Input]) {
  tests = Map.of(tests_of(tree), each => (each.label, each))
  for left_out in because {
    expect inputs.any(input => {
      side_of(test, input) != answer
        and because.all(
          branch => branch == left_out or side_of(tests[branch.label], input) == branch.side
        )
    })
  }
}

// With more than one join, a later one may move the inputs on again.
test "after a single join, the dropped branch's inputs take the one that's named" (seed: u64) {
  for field in Field.all {
    tree = random_tree(seed, [field])
    result = simplify(tree)
    [removal] = result.removals.filter(removal => removal.reason is :joined(..)) else continue
    :joined(side, into, _) = removal.reason else panic("it was picked as a join")
    if into.label == removal.test.label {
      expect into.side != side
      continue
    }

    for input in every_input([field]) {
      if walk(tree, input).route.has(Branch { label: removal.test.label, side }) {
        expect walk(result.tree, input).route.has(into)
      }
    }
  }
}

test "each reason is true of the tree as it was at that moment" (seed: u64) {
  sample = each_sample(seed)
  inputs = sample.inputs()
  written = tests_of(sample.tree)
  for change in replay(sample) {
    under = change.dropped[change.dropped.size - 1]
    reason: Reason = if change.removal.reason is :joined(_, into, rewritten) {
      check_join(change, into, rewritten, inputs)
      :redundant(under)
    } else {
      (:settled(answer, because) | :settled_by_declaration(answer, because, _)) =
        change.removal.reason else panic("it's settled or joined")
      expect not inputs.any(input => takes(change.before, change.dropped, input))

      // With declarations, or below a reworded test, the answers may be those of the original tree.
      above = List.filled_by(change.dropped.size, i => test_at(change.before, change.dropped[..i]))
      if sample.declarations.is_empty() and above.all(test => written.has(test)) {
        expect because.all(branch => change.dropped.has(branch) and branch != under)
        check_settled(change.before, change.removal.test, answer, because, inputs)
      }

      :unreachable(under)
    }

    tests = tests_of(subtree(change.before, change.dropped))
    expect change.others == tests.map(test => Removal { test, reason })
  }
}

fn check_join(change: Change, into: Branch, rewritten: [Text], inputs: [Input]) {
  (before, after) = (change.before, change.after)
  gone = change.removal.test.label

  // Both branches hang from the same run of tests, and `into` is where that run ends.
  target = route_along(before, into)
  field = change.removal.test.field
  tests = Map.of(tests_of(before), test => (test.label, test))
  shared = change.dropped.count(step => target.has(step))
  expect (change.dropped[shared..] + target[shared..]).all(step => tests[step.label].field == field)
  expect not (subtree(before, target) is :split(node) and node.test.field == field)

  // The dropped branch's inputs take `into`, and no other input moves.
  new_target = target.filter(step => step.label != gone)
  for input in inputs {
    (was, now) = (walk(before, input), walk(after, input))
    expect now.outcome == was.outcome
    if takes(before, change.dropped, input) {
      expect now.route.first_items(new_target.size) == new_target
    } else {
      expect now.route == was.route.filter(step => step.label != gone)
    }
  }

  // The tests that it names were changed, no others were, and each of them had to be.
  expect rewritten
    == tests_of(after).filter(test => test != tests[test.label]).map(test => test.label)
  moved = inputs.filter(input => takes(before, change.dropped, input))
  in_the_way =
    new_target.filter(step => moved.any(input => side_of(tests[step.label], input) != step.side))
  expect rewritten == in_the_way.map(step => step.label)
}

test "settled tests are reported from the top down, and before most joins" (seed: u64) {
  sample = each_sample(seed)
  changes = replay(sample)
  var still_to_settle = Set<Text>()
  for change in reverse changes {
    test = change.removal.test
    if change.removal.reason is :joined(_, into, _) {
      // Only a branch that asks about the field again has to be joined before it's pruned.
      below_both = [change.dropped, route_along(change.before, into)].flat_map(
        route => tests_of(subtree(change.before, route))
      )
      expect still_to_settle.is_empty() or below_both.any(other => other.field == test.field)
    } else {
      expect not change.dropped.any(step => still_to_settle.has(step.label))
      still_to_settle.add(test.label)
    }
  }
}
