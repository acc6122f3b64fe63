// Simplifying with declarations, on examples.

import decisions {
  BadDeclaration, Branch, Declaration, Input, NotAllowed, Simplified, WrongKind, declare, leaf,
  simplify_with,
}
import ../helpers/builders { TextTree, a, b, below, input, labeled, reasons }
import ../helpers/model { tests_of }

const age = declare("age", :whole(0, 120), required: true)
const smoker = declare("smoker", :category(["yes", "no"]), required: true)

// It has a branch for each answer that shouldn't be possible.
fn screening() -> TextTree {
  clear = labeled("D", "smoker", :one_of(["no"]), leaf("accept"), leaf("error"))
  adult = labeled("C", "smoker", :one_of(["yes"]), leaf("refer"), clear)
  born = labeled("B", "age", :below(:whole(18)), leaf("decline"), adult)
  labeled("A", "age", :below(:whole(0)), leaf("error"), born)
}

fn applicant(years: Int, smokes: Str) -> Input {
  input([("age", :whole(years)), ("smoker", :category(smokes))])
}

// The labels of the tests that stay, each of which has to be as it was written.
fn kept(result: Simplified<Text>, original: TextTree) -> List<Text> {
  expect tests_of(result.tree).all(test => tests_of(original).has(test))
  tests_of(result.tree).map(test => test.label)
}

fn example_pairs(result: Simplified<Text>) -> List<(Input, Text)> {
  result.examples.map(example => (example.input, example.outcome))
}

test "tests that the declarations settle go, and examples have every required field" {
  result = simplify_with(screening(), [age, smoker])
  expect kept(result, screening()) == ["B", "C"]
  expect result.removals.map(removal => removal.reason) == [
    :settled_by_declaration(:no, [], "age"),
    :settled_by_declaration(:yes, [Branch { label: "C", side: :no }], "smoker"),
  ]

  expect reasons(result) == [
    "A: age < 0; the answer is always no, by the declaration of age",
    `D: smoker in ["no"]; the answer is always yes, by the declaration of smoker and since C was no`,
  ]

  expect example_pairs(result) == [
    (applicant(0, "yes"), "decline"),
    (applicant(18, "yes"), "refer"),
    (applicant(18, "no"), "accept"),
  ]
}

test "a field that isn't required keeps its branch for missing values" {
  result = simplify_with(screening(), [age, Declaration { ..smoker, is_required: false }])
  expect kept(result, screening()) == ["B", "C", "D"]
  expect example_pairs(result) == [
    (input([("age", :whole(0))]), "decline"),
    (applicant(18, "yes"), "refer"),
    (applicant(18, "no"), "accept"),
    (input([("age", :whole(18))]), "error"),
  ]
}

test "branches are joined if they agree on allowed inputs" {
  young = labeled("B", "plan", :one_of(["basic"]), leaf("low"), leaf("high"))
  older = labeled("C", "plan", :one_of(["plus"]), leaf("high"), leaf("low"))
  tree = labeled("A", "age", :below(:whole(40)), young, older)
  result = simplify_with(tree, [declare("plan", :category(["basic", "plus"]), true)])
  expect kept(result, tree) == ["B"]
  expect reasons(result) == [
    "A: age < 40; its no branch was joined to the yes branch of A, which gives the same outcomes",
    `C: plan in ["plus"]; it's under the no branch of A, which was joined to another`,
  ]

  expect kept(simplify_with(tree, []), tree) == ["A", "B", "C"]
}

test "bounds settle tests and limit examples, also for a field that no test asks about" {
  thin = labeled("D", "bmi", :below(:real(90.0)), leaf("low"), leaf("error"))
  usual = labeled("C", "bmi", :below(:real(18.5)), thin, leaf("fine"))
  possible = labeled("B", "bmi", :at_least(:real(80.0)), leaf("refer"), usual)
  tree = labeled("A", "bmi", :above(:real(80.0)), leaf("error"), possible)
  result = simplify_with(tree, [
    declare("bmi", :real(10.0, 80.0), false),
    declare("term", :whole(5, 5), true),
  ])
  expect kept(result, tree) == ["B", "C"]
  expect reasons(result) == [
    "A: bmi > 80; the answer is always no, by the declaration of bmi",
    "D: bmi < 90; the answer is always yes, since C was yes",
  ]

  expect example_pairs(result) == [
    (input([("term", :whole(5)), ("bmi", :real(80.0))]), "refer"),
    (input([("term", :whole(5)), ("bmi", :real(10.0))]), "low"),
    (input([("term", :whole(5)), ("bmi", :real(18.5))]), "fine"),
  ]
}

test "a reason doesn't rest on the declaration if a removed test's answer is enough" {
  expect reasons(simplify_with(below("age", 0, a, below("age", -5, a, b)), [age])) == [
    "#1: age < 0; the answer is always no, by the declaration of age",
    "#2: age < -5; the answer is always no, since #1 was no",
  ]
}

test "an example takes a closed list's first name that fits, whatever the test's order" {
  tree = labeled("A", "x", :one_of(["s", "q"]), a, b)
  result = simplify_with(tree, [declare("x", :category(["r", "q", "p", "s", "r"]), true)])
  expect example_pairs(result)
    == [(input([("x", :category("q"))]), "A"), (input([("x", :category("r"))]), "B")]
}

const region = declare("region", :category(["north", "south", "east"]), required: true)

fn unknown(result: Simplified<Text>) -> List<(Text, Text)> {
  result.unknown_categories.map(category => (category.label, category.name))
}

test "a category that the closed list lacks is reported, and its test isn't rewritten" {
  rest = labeled("B", "region", :one_of(["west"]), leaf("2"), leaf("3"))
  tree = labeled("A", "region", :one_of(["North", "east"]), leaf("1"), rest)
  result = simplify_with(tree, [region])
  expect kept(result, tree) == ["A"]
  expect reasons(result)
    == [`B: region in ["west"]; the answer is always no, by the declaration of region`]
  expect unknown(result) == [("A", "North"), ("B", "west")]
  expect "{result.unknown_categories[0]}" == `A names "North", which isn't listed for region`
  expect example_pairs(result) == [
    (input([("region", :category("east"))]), "1"),
    (input([("region", :category("north"))]), "3"),
  ]
}

test "an unknown category is reported once for each test, even one that no input reaches" {
  dead = labeled("", "region", :none_of(["z", "south", "y", "z"]), a, b)
  undeclared = labeled("", "pet", :one_of(["z"]), a, b)
  tree = labeled("", "region", :one_of(["z"]), dead, undeclared)
  expect unknown(simplify_with(tree, [region])) == [("#1", "z"), ("#2", "z"), ("#2", "y")]
}

fn refusal(declarations: [Declaration]) -> Text {
  _ = simplify_with(screening(), declarations) catch BadDeclaration(e) { return "{e}" }
  "accepted"
}

test "a bad declaration is refused, with its field and its problem" {
  expect refusal([age, smoker, age]) == "age is declared twice"
  expect refusal([declare("age", :whole(5, 4), true)])
    == "age is declared with a lowest value above its highest"
  expect refusal([age, declare("smoker", :category([]), true)])
    == "smoker is declared with an empty list"
  expect refusal([declare("age", :real(0.0, 120.0), true)])
    == "age is declared as a real field, but tested as a whole field"
}

test "a declaration is checked even if no test asks about it, and the first bad one is named" {
  bmi = declare("bmi", :real(0.5, 0.25), false)
  expect simplify_with(screening(), [age, bmi, age]) fails BadDeclaration {
    field: "bmi",
    problem: :lowest_above_highest,
  }

  expect refusal([declare("pet", :category([]), false)]) == "pet is declared with an empty list"
  expect refusal([declare("bmi", :real(0.0, -0.0), false)]) == "accepted"
}

test "a tree that tests a field for two kinds is refused before its declarations" {
  tree = below("smoker", 0, a, screening())
  expect simplify_with(tree, [age, age]) fails WrongKind { field: "smoker", .. }
}

test "the result checks every declaration before it decides" {
  result = simplify_with(screening(), [age, smoker])
  var owner = applicant(120, "no")
  owner["pet"] = :category("cat")
  expect result.decide(owner) == "accept"
  expect result.decide(applicant(0, "no")) == "decline"
  expect result.decide(applicant(each(-1, 121), "no")) fails NotAllowed {
    field: "age",
    problem: :out_of_bounds,
  }

  expect result.decide(input([("age", :whole(10))])) fails NotAllowed {
    field: "smoker",
    problem: :missing,
  }

  expect result.decide(applicant(10, "maybe")) fails NotAllowed {
    field: "smoker",
    problem: :not_listed,
  }
}

test "the first declared of several broken fields is named" {
  broken = input([("smoker", :category("maybe")), ("age", :real(30.5))])
  expect simplify_with(screening(), [age, smoker]).decide(broken) fails NotAllowed {
    field: "age",
    problem: :wrong_kind,
  }

  expect simplify_with(screening(), [smoker, age]).decide(broken) fails NotAllowed {
    field: "smoker",
    problem: :not_listed,
  }
}

test "an undeclared field is only refused by a test that it meets" {
  result = simplify_with(below("x", 0, a, b), [declare("y", :whole(none, none), false)])
  expect result.decide(input([("z", :real(0.5))])) == "B"
  expect result.decide(input([("x", :real(0.5))])) fails WrongKind { field: "x", .. }
}

test "a refusal says what's wrong with the field" {
  expect "{NotAllowed { field: "x", problem: :missing }}" == "x is missing"
  expect "{NotAllowed { field: "x", problem: :wrong_kind }}" == "x is of the wrong kind"
  expect "{NotAllowed { field: "x", problem: :out_of_bounds }}" == "x is out of bounds"
  expect "{NotAllowed { field: "x", problem: :not_listed }}" == "x has a category that isn't listed"
}
