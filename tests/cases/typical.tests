// Simplifying with typical values, on examples.

import decisions {
  BadDeclaration, BadTypicalValue, Declaration, Input, NotAllowed, Value, WrongKind, ask, declare,
  leaf, simplify, simplify_with, simplify_with_typical,
}
import ../helpers/builders { TextTree, a, b, below, examples, input }

fn insurance() -> TextTree {
  clear = ask("bmi", :above(:real(35.0)), :no, leaf("review"), leaf("accept"), "C")
  adult = ask("smoker", :one_of(["yes"]), :no, leaf("refer"), clear, "B")
  ask("age", :below(:whole(18)), :no, leaf("decline"), adult, "A")
}

// Its only test of bmi is removed.
fn ignoring_bmi() -> TextTree {
  adult = ask("bmi", :above(:real(35.0)), :no, leaf("accept"), leaf("accept"), "B")
  ask("age", :below(:whole(18)), :no, leaf("decline"), adult, "A")
}

const age = declare("age", :whole(0, 120), required: true)

const form: List<Declaration> = [
  age,
  declare("smoker", :category(["yes", "no"]), required: true),
  declare("term", :whole(5, 30), required: true),
]

test "an example gets the typical value of each field that it lacks, and keeps its own" {
  typical = input([("age", :whole(40)), ("smoker", :category("no")), ("bmi", :real(24.5))])
  expect examples(simplify_with_typical(insurance(), typical)) == [
    `age 0, bmi 24.5, smoker "no" -> decline`,
    `age 18, bmi 24.5, smoker "yes" -> refer`,
    `age 18, bmi 36, smoker "other" -> review`,
    `age 18, bmi 0, smoker "other" -> accept`,
  ]
}

test "every example gets a field that's neither tested nor declared" {
  expect examples(simplify_with_typical(insurance(), input([("country", :category("UK"))]))) == [
    `age 0, country "UK" -> decline`,
    `age 18, country "UK", smoker "yes" -> refer`,
    `age 18, bmi 36, country "UK", smoker "other" -> review`,
    `age 18, bmi 0, country "UK", smoker "other" -> accept`,
  ]
}

test "an empty set of typical values changes nothing" {
  expect simplify_with_typical(insurance(), Input()) == simplify(insurance())
  expect simplify_with_typical(insurance(), Input(), form) == simplify_with(insurance(), form)
}

test "a typical value replaces one that's only there because it's required, but is no default" {
  typical = input([("smoker", :category("no")), ("term", :whole(20))])
  result = simplify_with_typical(insurance(), typical, form)
  expect examples(result) == [
    `age 0, smoker "no", term 20 -> decline`,
    `age 18, smoker "yes", term 20 -> refer`,
    `age 18, bmi 36, smoker "no", term 20 -> review`,
    `age 18, bmi 0, smoker "no", term 20 -> accept`,
  ]

  expect result.decide(input([("age", :whole(30)), ("smoker", :category("no"))])) fails NotAllowed {
    field: "term",
    problem: :missing,
  }
}

test "a required field with no typical value keeps its plain one" {
  result = simplify_with_typical(insurance(), input([("smoker", :category("no"))]), form)
  expect examples(result)[0] == `age 0, smoker "no", term 5 -> decline`
}

test "a test that was removed doesn't keep a typical value out" {
  declarations = each(List<Declaration>(), [declare("bmi", :real(10.0, 80.0), required: true)])
  result = simplify_with_typical(ignoring_bmi(), input([("bmi", :real(24.5))]), declarations)
  expect result.removals.map(removal => removal.test.label) == ["B"]
  expect examples(result) == ["age 0, bmi 24.5 -> decline", "age 18, bmi 24.5 -> accept"]
}

test "a field stays out of an example whose leaf needs it to be missing" {
  typical = input([("income", :whole(30_000)), ("term", :whole(20))])
  expected: List<Text> = ["income 0, term 20 -> A", "term 20 -> B"]
  expect examples(simplify_with_typical(ask("income", :present(:whole), :no, a, b), typical))
    == expected

  // Here it's only the declaration that leaves no number for the second leaf.
  income = declare("income", :whole(0, none), required: false)
  earns = ask("income", :at_least(:whole(0)), :no, a, b)
  expect examples(simplify_with_typical(earns, typical, [income])) == expected
}

fn refusal(typical: List<(Text, Value)>, declarations: [Declaration]) -> Text {
  _ = simplify_with_typical(insurance(), input(typical), declarations) catch BadTypicalValue(e) {
    return "{e}"
  }

  "taken"
}

test "a typical value that breaks its declaration is refused, with its field and its problem" {
  expect refusal([("term", :whole(each(5, 30)))], form) == "taken"
  expect refusal([("term", :whole(each(4, 31)))], form) == "the typical term is out of bounds"
  expect refusal([("term", :real(20.5))], form) == "the typical term is of the wrong kind"
  expect refusal([("smoker", :category("maybe"))], form)
    == "the typical smoker has a category that isn't listed"
}

test "a typical value is refused even if no example would use it" {
  expect simplify_with_typical(
    insurance(),
    input([("age", :whole(121))]),
    form,
  ) fails BadTypicalValue { field: "age", problem: :out_of_bounds }
}

test "the first bad typical value that was given is named, whatever the declarations' order" {
  term: (Text, Value) = ("term", :whole(31))
  smoker: (Text, Value) = ("smoker", :category("maybe"))
  bmi: (Text, Value) = ("bmi", :whole(24))
  expect refusal([term, smoker], form) == refusal([term], form)
  expect refusal([smoker, term], form) == refusal([smoker], form)
  expect refusal([term, bmi], form) == "the typical term is out of bounds"
  expect refusal([bmi, term], form) == "the typical bmi is of the wrong kind"
}

test "a bad tree is refused first, then a bad declaration, and then a bad typical value" {
  typical = input([("term", :whole(20)), ("bmi", :whole(24))])
  expect simplify_with_typical(below("smoker", 0, a, insurance()), typical, [
    age,
    age,
  ]) fails WrongKind { field: "smoker", .. }
  expect simplify_with_typical(insurance(), typical, [age, age]) fails BadDeclaration {
    field: "age",
    problem: :declared_twice,
  }

  expect simplify_with_typical(insurance(), typical) fails BadTypicalValue {
    field: "bmi",
    problem: :wrong_kind,
  }
}

test "a typical value has to be of the kind that a removed test was for" {
  expect simplify_with_typical(
    ignoring_bmi(),
    input([("bmi", :category("normal"))]),
  ) fails BadTypicalValue { field: "bmi", problem: :wrong_kind }
}
