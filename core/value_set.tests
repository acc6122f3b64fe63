import ../tests/helpers/model { Field, random_tree, tests_of, values_of }

fn test_of(condition: Condition, missing: Side) -> Test {
  Test { label: "", field: "x", condition, missing }
}

test "a threshold divides a range, and sends missing values by its route" {
  (young, rest) = ValueSet.all(:whole).split(test_of(:below(:whole(18)), :no))
  expect young.has(:whole(17)) and not young.has(:whole(18)) and not young.has(none)
  expect rest.has(:whole(18)) and not rest.has(:whole(17)) and rest.has(none)

  (adult, unknown) = rest.split(test_of(:above(:whole(17)), :no))
  expect adult.example() == :whole(18)
  expect not unknown.is_empty() and unknown.example() is none
}

test "membership tests use up a list of categories" {
  (rest, warm) = ValueSet.all(:category).split(test_of(:none_of(["red", "pink"]), :yes))
  expect rest.has(:category("blue")) and rest.has(none) and not rest.has(:category("red"))

  (red, pink) = warm.split(test_of(:one_of(["blue", "red", "red"]), :yes))
  expect red.present == :only(Set.of(["red"])) and not red.has(none)
  expect pink.split(test_of(:one_of(["pink"]), :no)).1.is_empty()
}

test "a test of presence leaves only missing values for its no branch" {
  kind = each(Kind.all)
  (present, absent) = ValueSet.all(kind).split(test_of(:present(kind), :no))
  expect present.example() is not none and not present.has(none)
  expect absent.present.is_empty() and absent.has(none)
}

test "a test of absence leaves only missing values for its yes branch" {
  kind = each(Kind.all)
  (absent, present) = ValueSet.all(kind).split(test_of(:absent(kind), :yes))
  expect present.example() is not none and not present.has(none)
  expect absent.present.is_empty() and absent.has(none)
}

test "a category is made up if no test names one" {
  (_, rest) = ValueSet.all(:category).split(test_of(:one_of(["other", "other 2"]), :no))
  expect rest.example() == :category("other 3")
}

test "the two sides of a split join to the same values again" (seed: u64) {
  field = each(Field.all)
  var values = ValueSet.all(values_of(field)[0].kind())
  for test in tests_of(random_tree(seed, [field])) {
    (yes, no) = values.split(test)
    joined = yes.joined_to(no)
    expect joined.has(none) == values.has(none)
    expect values_of(field).all(value => joined.has(value) == values.has(value))
    values = if yes.is_empty() { no } else { yes }
  }
}

test "a closed list is used up by its own names, and by no others" {
  colors = ValueSet { present: :rest(Rest(["red", "pink"])), has_missing: false }
  (red, pink) = colors.split(test_of(:one_of(["blue", "red"]), :no))
  expect red.present == :only(Set.of(["red"])) and pink.example() == :category("pink")
  expect not pink.is_empty() and pink.split(test_of(:one_of(["pink"]), :no)).1.is_empty()
  expect red.joined_to(pink) == colors and pink.joined_to(red) == colors
}
