import random
import ../decisions { Input }
import ../tests/helpers/model { Field, every_input, random_tree, side_of, tests_of, values_of }

test "answers are picked from the nearest, and then left out from the earliest" (seed: u64) {
  field = each(Field.all)
  var rng = random.new(seed)
  tests = tests_of(random_tree(seed, [field])).first_items(12)
  path = tests.map(test => Step { test: Frozen.of(test), side: Side.all[rng.below(2)] })
  possible = ValueSet.all(values_of(field)[0].kind())
  expect causes(path, copy possible) == plain_causes(every_input([field]), path)
  for test in tests {
    for answer in Side.all {
      doubtful = every_input([field]).filter(input => side_of(test, input) != answer)
      expect causes(path, doubtful_values(test, answer, copy possible))
        == plain_causes(doubtful, path)
    }
  }
}

fn plain_causes(doubtful: [Input], path: [Step]) -> List<Size>? {
  var picked = List<Size>()
  for at, _ in reverse path {
    more = [at] + picked
    if fitting(doubtful, path, more) < fitting(doubtful, path, picked) { picked = more }
  }

  if fitting(doubtful, path, picked) > 0 { return none }
  for at in copy picked {
    fewer = picked.filter(other => other != at)
    if fitting(doubtful, path, fewer) == 0 { picked = fewer }
  }

  picked
}

// How many of the inputs give the picked answers.
fn fitting(inputs: [Input], path: [Step], picked: [Size]) -> Int {
  inputs.count(input => picked.all(at => side_of(path[at].test, input) == path[at].side))
}
