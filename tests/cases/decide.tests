// What a tree does with an input.

import decisions { Condition, Input, Side, Value, WrongKind, ask, leaf }

fn meets(condition: Condition, value: Value) -> Bool {
  ask("x", condition, :no, leaf(true), leaf(false)).decide(Map.of_pairs([("x", value)]))
}

test "each threshold treats its limit as its name says" {
  table: List<(Condition, List<Bool>)> = [
    (:below(:whole(5)), [true, false, false]),
    (:at_most(:whole(5)), [true, true, false]),
    (:above(:whole(5)), [false, false, true]),
    (:at_least(:whole(5)), [false, true, true]),
  ]

  for (condition, answers) in table {
    expect [4, 5, 6].map(n => meets(condition, :whole(n))) == answers
  }
}

test "real numbers are compared as floats are" {
  expect meets(:below(:real(0.5)), :real(0.49999999999999994))
  expect not meets(:below(:real(0.0)), :real(-0.0))
  expect meets(:at_least(:real(F64.infinity())), :real(F64.infinity()))
}

test "a category is matched by its exact spelling" {
  expect meets(:one_of(["red", "blue"]), :category("blue"))
  expect not meets(:one_of(["red", "blue"]), :category("Blue"))
  expect meets(:none_of(["red"]), :category(""))
  expect not meets(:none_of(["red"]), :category("red"))
}

test "a missing field takes the route that the test gives it" {
  route = each(Side.all)
  tree = ask("x", :present(:whole), missing: route, yes: leaf(Side.yes), no: leaf(Side.no))
  expect tree.decide(Input()) == route
  expect tree.decide(Map.of_pairs([("x", :whole(1))])) == :yes
}

test "a value of the wrong kind is refused" {
  expect meets(:below(:real(2.5)), :whole(2)) fails WrongKind {
    field: "x",
    expected: :real,
    found: :whole,
  }
}

test "an input is followed through nested tests" {
  adult = ask("job", :one_of(["student"]), missing: :no, yes: leaf("half"), no: leaf("full"))
  tree = ask("age", :below(:whole(18)), missing: :no, yes: leaf("free"), no: adult)
  expect tree.test_count() == 2
  expect tree.decide(Map.of_pairs([("age", :whole(9))])) == "free"
  expect tree.decide(Map.of_pairs([("job", :category("student"))])) == "half"
  expect tree.decide(Map.of_pairs([("age", :whole(18))])) == "full"
}

test "a value of the wrong kind is only refused by a test that it meets" {
  adult = ask("job", :one_of(["student"]), missing: :no, yes: leaf("half"), no: leaf("full"))
  tree = ask("age", :below(:whole(18)), missing: :no, yes: leaf("free"), no: adult)
  expect tree.decide(Map.of_pairs([("age", :whole(9)), ("job", :whole(1))])) == "free"
  expect tree.decide(Map.of_pairs([("age", :whole(18)), ("job", :whole(1))])) fails WrongKind {
    field: "job",
    expected: :category,
    found: :whole,
  }
}
