// Simplifying with typical values, on examples.

import decisions {
  BadDeclaration, BadTypicalValue, Declaration, Input, Value, WrongKind, ask, declare, leaf,
  simplify_with_typical,
}
import ./builders { TextTree, a, below }

fn input(pairs: List<(Text, Value)>) -> Input { Map.of_pairs(pairs) }

fn insurance() -> TextTree {
  clear = ask("bmi", :above(:real(35.0)), :no, leaf("review"), leaf("accept"), "C")
  adult = ask("smoker", :one_of(["yes"]), :no, leaf("refer"), clear, "B")
  ask("age", :below(:whole(18)), :no, leaf("decline"), adult, "A")
}

// Its only test of bmi is removed.
fn ignoring_bmi() -> TextTree {
  adult = ask("bmi", :above(:real(35.0)), :no, leaf("accept"), leaf("accept"), "B")
  ask("age", :below(:whole(18)), :no, leaf("decline"), adult, "A")
}

const age = declare("age", :whole(0, 120), required: true)

const form: List<Declaration> = [
  age,
  declare("smoker", :category(["yes", "no"]), required: true),
  declare("term", :whole(5, 30), required: true),
]

fn refusal(typical: List<(Text, Value)>, declarations: [Declaration]) -> Text {
  _ = simplify_with_typical(insurance(), input(typical), declarations) catch BadTypicalValue(e) {
    return "{e}"
  }

  "taken"
}

test "a typical value that breaks its declaration is refused, with its field and its problem" {
  expect refusal([("term", :whole(each(5, 30)))], form) == "taken"
  expect refusal([("term", :whole(each(4, 31)))], form) == "the typical term is out of bounds"
  expect refusal([("term", :real(20.5))], form) == "the typical term is of the wrong kind"
  expect refusal([("smoker", :category("maybe"))], form)
    == "the typical smoker has a category that isn't listed"
}

test "a typical value is refused even if no example would use it" {
  expect simplify_with_typical(
    insurance(),
    input([("age", :whole(121))]),
    form,
  ) fails BadTypicalValue { field: "age", problem: :out_of_bounds }
}

test "the first bad typical value that was given is named, whatever the declarations' order" {
  term: (Text, Value) = ("term", :whole(31))
  smoker: (Text, Value) = ("smoker", :category("maybe"))
  bmi: (Text, Value) = ("bmi", :whole(24))
  expect refusal([term, smoker], form) == refusal([term], form)
  expect refusal([smoker, term], form) == refusal([smoker], form)
  expect refusal([term, bmi], form) == "the typical term is out of bounds"
  expect refusal([bmi, term], form) == "the typical bmi is of the wrong kind"
}

test "a bad tree is refused first, then a bad declaration, and then a bad typical value" {
  typical = input([("term", :whole(20)), ("bmi", :whole(24))])
  expect simplify_with_typical(below("smoker", 0, a, insurance()), typical, [
    age,
    age,
  ]) fails WrongKind { field: "smoker", .. }
  expect simplify_with_typical(insurance(), typical, [age, age]) fails BadDeclaration {
    field: "age",
    problem: :declared_twice,
  }

  expect simplify_with_typical(insurance(), typical) fails BadTypicalValue {
    field: "bmi",
    problem: :wrong_kind,
  }
}

test "a typical value has to be of the kind that a removed test was for" {
  expect simplify_with_typical(
    ignoring_bmi(),
    input([("bmi", :category("normal"))]),
  ) fails BadTypicalValue { field: "bmi", problem: :wrong_kind }
}
