// Simplifying with declarations, on examples.

import decisions {
  BadDeclaration, Condition, Declaration, Input, NotAllowed, Value, WrongKind, ask, declare, leaf,
  simplify_with,
}
import ./builders { TextTree, a, b, below }

fn question(label: Str, field: Str, condition: Condition, yes: TextTree, no: TextTree) -> TextTree {
  ask(field, condition, :no, yes, no, label)
}

fn input(pairs: List<(Text, Value)>) -> Input { Map.of_pairs(pairs) }

const age = declare("age", :whole(0, 120), required: true)
const smoker = declare("smoker", :category(["yes", "no"]), required: true)

fn insurance() -> TextTree {
  clear = question("D", "smoker", :one_of(["no"]), leaf("accept"), leaf("error"))
  adult = question("C", "smoker", :one_of(["yes"]), leaf("refer"), clear)
  born = question("B", "age", :below(:whole(18)), leaf("decline"), adult)
  question("A", "age", :below(:whole(0)), leaf("error"), born)
}

fn applicant(years: Int, smokes: Str) -> Input {
  input([("age", :whole(years)), ("smoker", :category(smokes))])
}

fn refusal(declarations: [Declaration]) -> Text {
  _ = simplify_with(insurance(), declarations) catch BadDeclaration(e) { return "{e}" }
  "accepted"
}

test "a bad declaration is refused, with its field and its problem" {
  expect refusal([age, smoker, age]) == "age is declared twice"
  expect refusal([declare("age", :whole(5, 4), true)])
    == "age is declared with a lowest value above its highest"
  expect refusal([age, declare("smoker", :category([]), true)])
    == "smoker is declared with an empty list"
  expect refusal([declare("age", :real(0.0, 120.0), true)])
    == "age is declared as a real field, but tested as a whole field"
}

test "a declaration is checked even if no test asks about it, and the first bad one is named" {
  bmi = declare("bmi", :real(0.5, 0.25), false)
  expect simplify_with(insurance(), [age, bmi, age]) fails BadDeclaration {
    field: "bmi",
    problem: :lowest_above_highest,
  }

  expect refusal([declare("pet", :category([]), false)]) == "pet is declared with an empty list"
  expect refusal([declare("bmi", :real(0.0, -0.0), false)]) == "accepted"
}

test "a tree that tests a field for two kinds is refused before its declarations" {
  tree = below("smoker", 0, a, insurance())
  expect simplify_with(tree, [age, age]) fails WrongKind { field: "smoker", .. }
}

test "the result checks every declaration before it decides" {
  result = simplify_with(insurance(), [age, smoker])
  var owner = applicant(120, "no")
  owner["pet"] = :category("cat")
  expect result.decide(owner) == "accept"
  expect result.decide(applicant(0, "no")) == "decline"
  expect result.decide(applicant(each(-1, 121), "no")) fails NotAllowed {
    field: "age",
    problem: :out_of_bounds,
  }

  expect result.decide(input([("age", :whole(10))])) fails NotAllowed {
    field: "smoker",
    problem: :missing,
  }

  expect result.decide(applicant(10, "maybe")) fails NotAllowed {
    field: "smoker",
    problem: :not_listed,
  }
}

test "the first declared of several broken fields is named" {
  broken = input([("smoker", :category("maybe")), ("age", :real(30.5))])
  expect simplify_with(insurance(), [age, smoker]).decide(broken) fails NotAllowed {
    field: "age",
    problem: :wrong_kind,
  }

  expect simplify_with(insurance(), [smoker, age]).decide(broken) fails NotAllowed {
    field: "smoker",
    problem: :not_listed,
  }
}

test "an undeclared field is only refused by a test that it meets" {
  result = simplify_with(below("x", 0, a, b), [declare("y", :whole(none, none), false)])
  expect result.decide(input([("z", :real(0.5))])) == "B"
  expect result.decide(input([("x", :real(0.5))])) fails WrongKind { field: "x", .. }
}

test "a refusal says what's wrong with the field" {
  expect "{NotAllowed { field: "x", problem: :missing }}" == "x is missing"
  expect "{NotAllowed { field: "x", problem: :wrong_kind }}" == "x is of the wrong kind"
  expect "{NotAllowed { field: "x", problem: :out_of_bounds }}" == "x is out of bounds"
  expect "{NotAllowed { field: "x", problem: :not_listed }}" == "x has a category that isn't listed"
}
