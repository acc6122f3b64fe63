// The package's rules, tried on random trees with every input that those can tell apart.

import decisions { NotAllowed, Tree, UnknownCategory, ask, leaf, simplify_with }
import ../helpers/allowed { allowed_inputs, closed_list, is_allowed, none_or_random, problem_of }
import ../helpers/joinable { runs_of, try_join }
import ../helpers/model { every_input, field_mixes, random_tree, routes_to_leaves, tests_of, walk }
import ../helpers/sample { each_declared_sample, each_sample }

test "every input keeps its outcome, on a path that's no longer" (seed: u64) {
  sample = each_sample(seed)
  smaller = sample.simplified().tree
  expect tests_of(smaller).size <= tests_of(sample.tree).size
  for input in sample.inputs() {
    (before, after) = (walk(sample.tree, input), walk(smaller, input))
    expect after.outcome == before.outcome and after.route.size <= before.route.size
    expect sample.tree.decide(input) == before.outcome and smaller.decide(input) == before.outcome
  }
}

test "each leaf is reached by its example" (seed: u64) {
  sample = each_sample(seed)
  result = sample.simplified()
  routes = result.examples.map(example => walk(result.tree, example.input).route)
  expect routes == routes_to_leaves(result.tree)
  for example in result.examples {
    expect is_allowed(sample.declarations, example.input)
    expect result.tree.decide(example.input) == example.outcome
    expect sample.tree.decide(example.input) == example.outcome
  }
}

test "simplifying again changes nothing" (seed: u64) {
  sample = each_sample(seed)
  once = sample.simplified().tree
  twice = simplify_with(once, sample.declarations)
  expect twice.tree == once and twice.removals.is_empty()
}

test "no two branches are left that could be joined" (seed: u64) {
  sample = each_sample(seed)
  smaller = sample.simplified().tree
  inputs = sample.inputs()
  for ends in runs_of(smaller) {
    for from in ends {
      expect ends.all(into => into == from or try_join(smaller, from, into, inputs) is none)
    }
  }
}

test "a tree with one outcome becomes a leaf" (seed: u64) {
  sample = each_sample(seed)
  outcomes = Set.of(sample.inputs().map(input => walk(sample.tree, input).outcome))
  expect (sample.simplified().tree is :leaf(_)) == (outcomes.size == 1)
}

test "a tree of one categorical field ends with a leaf for each outcome" (seed: u64) {
  sample = each_sample(seed, [[:category]])
  outcomes = Set.of(sample.inputs().map(input => walk(sample.tree, input).outcome))
  expect sample.simplified().examples.size == outcomes.size
}

test "a tree of one ordered field ends with a leaf for each stretch of one outcome" (seed: u64) {
  sample = each_sample(seed, [[:whole], [:real]])
  inputs = sample.inputs().filter(input => not input.is_empty())
  var stretches = inputs.map(input => walk(sample.tree, input).outcome)
  stretches.dedup()

  // This leaves out a leaf that's only for missing values.
  smaller = sample.simplified().tree
  expect Set.of(inputs.map(input => walk(smaller, input).route)).size == stretches.size
}

// The answer is known from the run that the copies are pasted into, and not from the result.
test "one copy of a block is left for each stretch of numbers, or for all categories" (
  run_seed: u64,
  block_seed: u64,
) {
  fields = each(field_mixes)
  field = each(fields)
  declarations = none_or_random(run_seed, [field])
  run = random_tree(run_seed, [field])
  smaller = simplify_with(pasted(random_tree(block_seed, fields), run), declarations).tree

  inputs = allowed_inputs([field], declarations).filter(input => input.has(field.name))
  var blocks = inputs.map(input => walk(run, input).outcome)
  if field is :category | :code { blocks.sort() }
  blocks.dedup()
  expect Set.of(inputs.map(input => walk(smaller, input).route)).size == blocks.size
}

// Replaces each leaf by the block, behind a test that gives any other input the leaf's outcome.
fn pasted(block: Tree<Int>, run: Tree<Int>) -> Tree<Int> {
  match run {
    :leaf(outcome) => ask("gate", :one_of(["open"]), :no, block, leaf(-1 - outcome))
    :split(node) => {
      test = node.test
      ask(test.field, test.condition, test.missing, pasted(block, node.yes), pasted(block, node.no))
    }
  }
}

test "the result refuses for the first broken declaration, or else decides as the original" (
  seed: u64,
) {
  sample = each_declared_sample(seed)
  result = sample.simplified()
  for input in every_input(sample.fields) {
    broken = sample.declarations.filter_map(each => (each.field, try problem_of(each, input)))
    if broken.first() is some((field, problem)) {
      refusal = NotAllowed { field, problem }
      expect (result.decide(input) catch NotAllowed(e) {
        expect e == refusal
        -1
      }) == -1
    } else {
      expect result.decide(input) == walk(sample.tree, input).outcome
    }
  }
}

test "each category that a closed list lacks is reported once for each test, in order" (seed: u64) {
  sample = each_declared_sample(seed)
  var expected = List<UnknownCategory>()
  for test in tests_of(sample.tree) {
    listed = closed_list(sample.declarations, test.field) else continue
    (:one_of(names) | :none_of(names)) = test.condition else continue
    for name in names.filter(name => not listed.has(name)) {
      expected.push_unique(UnknownCategory { label: test.label, field: test.field, name })
    }
  }

  expect sample.simplified().unknown_categories == expected
}
