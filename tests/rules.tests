// The package's rules, tried on random trees with every input that those can tell apart.

import decisions { Tree, ask, leaf, simplify }
import ./joinable { runs_of, try_join }
import ./model { Field, every_input, field_mixes, random_tree, routes_to_leaves, tests_of, walk }

test "every input keeps its outcome, on a path that's no longer" (seed: u64) {
  fields = each(field_mixes)
  tree = random_tree(seed, fields)
  smaller = simplify(tree).tree
  expect tests_of(smaller).size <= tests_of(tree).size
  for input in every_input(fields) {
    (before, after) = (walk(tree, input), walk(smaller, input))
    expect after.outcome == before.outcome and after.route.size <= before.route.size
    expect tree.decide(input) == before.outcome and smaller.decide(input) == before.outcome
  }
}

test "each leaf is reached by its example" (seed: u64) {
  fields = each(field_mixes)
  tree = random_tree(seed, fields)
  result = simplify(tree)
  routes = result.examples.map(example => walk(result.tree, example.input).route)
  expect routes == routes_to_leaves(result.tree)
  for example in result.examples {
    expect result.tree.decide(example.input) == example.outcome
    expect tree.decide(example.input) == example.outcome
  }
}

test "simplifying again changes nothing" (seed: u64) {
  fields = each(field_mixes)
  once = simplify(random_tree(seed, fields)).tree
  twice = simplify(once)
  expect twice.tree == once and twice.removals.is_empty()
}

test "no two branches are left that could be joined" (seed: u64) {
  fields = each(field_mixes)
  smaller = simplify(random_tree(seed, fields)).tree
  inputs = every_input(fields)
  for ends in runs_of(smaller) {
    for from in ends {
      expect ends.all(into => into == from or try_join(smaller, from, into, inputs) is none)
    }
  }
}

test "a tree with one outcome becomes a leaf" (seed: u64) {
  fields = each(field_mixes)
  tree = random_tree(seed, fields)
  outcomes = Set.of(every_input(fields).map(input => walk(tree, input).outcome))
  expect (simplify(tree).tree is :leaf(_)) == (outcomes.size == 1)
}

test "a tree of one categorical field ends with a leaf for each outcome" (seed: u64) {
  tree = random_tree(seed, [:category])
  outcomes = Set.of(every_input([:category]).map(input => walk(tree, input).outcome))
  expect simplify(tree).examples.size == outcomes.size
}

test "a tree of one ordered field ends with a leaf for each stretch of one outcome" (seed: u64) {
  for field in [Field.whole, Field.real] {
    tree = random_tree(seed, [field])
    inputs = every_input([field]).filter(input => input.has(field.name))
    var stretches = inputs.map(input => walk(tree, input).outcome)
    stretches.dedup()

    // This leaves out a leaf that's only for missing values.
    smaller = simplify(tree).tree
    expect Set.of(inputs.map(input => walk(smaller, input).route)).size == stretches.size
  }
}

// The answer is known from the run that the copies are pasted into, and not from the result.
test "one copy of a block is left for each stretch of numbers, or for all categories" (
  run_seed: u64,
  block_seed: u64,
) {
  fields = each(field_mixes)
  field = each(fields)
  run = random_tree(run_seed, [field])
  smaller = simplify(pasted(random_tree(block_seed, fields), run)).tree

  inputs = every_input([field]).filter(input => input.has(field.name))
  var blocks = inputs.map(input => walk(run, input).outcome)
  if field is :category | :code { blocks.sort() }
  blocks.dedup()
  expect Set.of(inputs.map(input => walk(smaller, input).route)).size == blocks.size
}

// Replaces each leaf by the block, behind a test that gives any other input the leaf's outcome.
fn pasted(block: Tree<Int>, run: Tree<Int>) -> Tree<Int> {
  match run {
    :leaf(outcome) => ask("gate", :one_of(["open"]), :no, block, leaf(-1 - outcome))
    :split(node) => {
      test = node.test
      ask(test.field, test.condition, test.missing, pasted(block, node.yes), pasted(block, node.no))
    }
  }
}
