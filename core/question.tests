import ../tests/helpers/model { Field, random_tree, tests_of, values_of }

test "the index changes no answer, and not even the order of the categories" (seed: u64) {
  field = each(Field.all)
  var values = ValueSet.all(values_of(field)[0].kind())
  for test in tests_of(random_tree(seed, [field])) {
    question = Question(test)
    expect values_of(field).all(value => question.answer(value) == test.answer(value))

    (yes, no) = values.split(test)
    for (side, expected) in [(Side.yes, yes), (Side.no, no)] {
      narrowed = question.narrow(copy values, side)
      expect narrowed == expected and narrowed.example() == expected.example()
    }

    values = if yes.is_empty() { no } else { yes }
  }
}
