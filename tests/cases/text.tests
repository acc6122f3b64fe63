// How things are shown as text.

import decisions { Condition, Test, Value, WrongKind, ask, leaf }

test "each condition is shown with its operator" {
  expect "{Condition.below(:whole(-3))}" == "< -3"
  expect "{Condition.at_most(:real(2.5))}" == "<= 2.5"
  expect "{Condition.above(:whole(7))}" == "> 7"
  expect "{Condition.at_least(:real(0.1))}" == ">= 0.1"
  expect "{Condition.one_of(["a, b", "c"])}" == `in ["a, b", "c"]`
  expect "{Condition.none_of([])}" == "not in []"
  expect "{Condition.present(:real)}" == "is present"
}

test "a test of absence is shown by what it lets through" {
  test = Test { label: "", field: "x", condition: :absent(:whole), missing: :yes }
  expect "{test}" == "x is missing"
  expect "{Test { ..test, missing: :no }}" == "x is missing and present"
}

test "a tree is shown as an outline" {
  adult = ask("job", :one_of(["student"]), missing: :no, yes: leaf("half"), no: leaf("full"))
  tree = ask("age", :at_least(:whole(18)), missing: :yes, yes: adult, no: leaf("free"), label: "Q1")
  expect "{tree}" == """
    Q1: age >= 18 or missing
      yes -> job in ["student"]
        yes -> half
        no -> full
      no -> free
    """
}

test "a value is shown as it's written in a condition" {
  expect "{Value.category("a")} {Value.whole(3)} {Value.real(0.5)}" == `"a" 3 0.5`
}

test "a mix of kinds names the field" {
  expect "{WrongKind { field: "age", expected: :whole, found: :real }}"
    == "age is used as a whole field and as a real field"
}
