import random
import ../tests/model { Field, every_input, random_tree, side_of, tests_of, values_of }

test "answers are left out one at a time, from the earliest" (seed: u64) {
  field = each(Field.all)
  var rng = random.new(seed)
  tests = tests_of(random_tree(seed, [field]))
  answers = tests.first_items(12).map(test => Answer { test, side: Side.all[rng.below(2)] })

  var expected = List.filled_by(answers.size, at => Size(at))
  for at in 0..answers.size {
    fewer = expected.filter(other => other != at)
    if fitting(field, answers, fewer) == fitting(field, answers, expected) { expected = fewer }
  }

  expect needed(answers, ValueSet.all(values_of(field)[0].kind())) == expected
}

// How many inputs give the picked answers.
fn fitting(field: Field, answers: [Answer], picked: [Size]) -> Int {
  every_input([field])
    .count(input => picked.all(at => side_of(answers[at].test, input) == answers[at].side))
}
