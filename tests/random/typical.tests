// The rules for typical values, tried on random trees.

import decisions { BadTypicalValue, Input, InputProblem, Simplified, simplify_with_typical }
import random
import ../helpers/allowed { is_allowed, problem_of }
import ../helpers/model { Field, routes_to_leaves, test_at, tests_of, values_of, walk }
import ../helpers/sample { Sample, each_sample }

// Values for some of all the fields, in any order. A few are of another field's kind.
fn random_values(seed: u64) -> Input {
  var rng = random.new(seed +% 1), fields = copy Field.all, values = Input()
  rng.shuffle(edit fields)
  for field in fields {
    if rng.below(5) == 0 { continue }
    choices = values_of(if rng.below(6) == 0 { fields[rng.below(fields.size)] } else { field })
    values[field.name] = choices[rng.below(choices.size)]
  }

  values
}

fn problem(sample: Sample, typical: Input, field: Str) -> InputProblem? {
  if tests_of(sample.tree)
      .any(test => test.field == field and test.condition.kind() != typical[field].kind()) {
    return :wrong_kind
  }

  problem_of(try sample.declarations.first_where(each => each.field == field), typical)
}

fn good_values(seed: u64, sample: Sample) -> Input {
  values = random_values(seed)
  values.filter((field, _) => problem(sample, values, field) is none)
}

test "typical values are refused for the first that could never be entered, and only then" (
  seed: u64,
) {
  sample = each_sample(seed)
  typical = random_values(seed)
  bad = typical.filter_map((field, _) => {
    BadTypicalValue { field, problem: try problem(sample, typical, field) }
  })

  _ = simplify_with_typical(sample.tree, typical, sample.declarations) catch BadTypicalValue(e) {
    expect bad.first() == e
    return
  }

  expect bad.is_empty()
}

test "typical values only change the examples, which still reach their leaves" (seed: u64) {
  sample = each_sample(seed)
  result = simplify_with_typical(sample.tree, good_values(seed, sample), sample.declarations)
  expect result == Simplified { ..sample.simplified(), examples: result.examples }

  routes = result.examples.map(example => walk(result.tree, example.input).route)
  expect routes == routes_to_leaves(result.tree)
  for example in result.examples {
    expect is_allowed(sample.declarations, example.input)
    expect result.decide(example.input) == example.outcome
    expect sample.tree.decide(example.input) == example.outcome
  }
}

test "a typical value fills each gap that it can, and replaces only an unasked required value" (
  seed: u64,
) {
  sample = each_sample(seed)
  typical = good_values(seed, sample)
  plain = sample.simplified()
  result = simplify_with_typical(sample.tree, typical, sample.declarations)
  for leaf, route in routes_to_leaves(plain.tree) {
    asked = List.filled_by(route.size, i => test_at(plain.tree, route[..i]).field)
    var expected = copy plain.examples[leaf].input
    for field, value in typical {
      is_required = sample.declarations.any(each => each.field == field and each.is_required)
      if expected.has(field) {
        if is_required and not asked.has(field) { expected[field] = value }
      } else {
        expected[field] = value
        if walk(plain.tree, expected).route != route { expected.swap_remove(field) }
      }
    }

    expect result.examples[leaf].input == expected
  }
}
