// Decision trees, and what they do with an input.

import ./value { Input, Kind, Number, Value, category_list }

pub type Side = yes | no

pub type Condition =
  | below(Number)
  | at_most(Number)
  | above(Number)
  | at_least(Number)
  | one_of(List<Text>)
  | none_of(List<Text>)
  // These two give missing values a branch of their own.
  | present(Kind)  // Every value meets it.
  | absent(Kind)   // No value meets it.

// `missing` is the branch for an input that doesn't have the field.
pub data Test { label: Text, field: Text, condition: Condition, missing: Side }

// A split is shared and not copied, so rebuilding one path of a tree costs only that path.
pub type Tree<Outcome: Owned> = leaf(Outcome) | split(Frozen<Split<Outcome>>)
pub data Split<Outcome: Owned> { test: Test, yes: Tree<Outcome>, no: Tree<Outcome> }

// A field was used with a kind of value other than the one that the tree tests it for.
pub data WrongKind { field: Text, expected: Kind, found: Kind }

WrongKind is Shown {
  fn text(self) -> Text {
    "{@field} is used as a {@expected} field and as a {@found} field"
  }
}

pub Condition is Shown {
  fn text(self) -> Text {
    match self {
      :below(limit) => "< {limit}"
      :at_most(limit) => "<= {limit}"
      :above(limit) => "> {limit}"
      :at_least(limit) => ">= {limit}"
      :one_of(names) => "in [{category_list(names)}]"
      :none_of(names) => "not in [{category_list(names)}]"
      :present(_) => "is present"
      :absent(_) => "is missing"
    }
  }
}

// Shows what makes the answer yes, as in `Q1: age < 18 or missing`.
pub Test is Shown {
  fn text(self) -> Text {
    prefix = if @label.is_empty() { "" } else { "{@label}: " }
    suffix = match (@condition, @missing) {
      (:absent(_), :yes) => ""
      (:absent(_), :no) => " and present"
      (_, :yes) => " or missing"
      (_, :no) => ""
    }

    "{prefix}{@field} {@condition}{suffix}"
  }
}

// Shows each test and leaf on a line, with a test's branches indented below it.
pub Tree<Outcome: Owned + Shown> is Shown {
  fn text(self) -> Text {
    var out = ""
    write_outline(self, "", edit out)
    out
  }
}

fn write_outline<Outcome: Owned + Shown>(tree: Tree<Outcome>, indent: Str, edit out: Text) {
  match tree {
    :leaf(outcome) => out.add("{outcome}")
    :split(node) => {
      inner = "{indent}  "
      out.add("{node.test}\n{inner}yes -> ")
      write_outline(node.yes, inner, edit out)
      out.add("\n{inner}no -> ")
      write_outline(node.no, inner, edit out)
    }
  }
}

pub fn Side.other(self) -> Side {
  if self == :yes { :no } else { :yes }
}

pub fn Split.branch(self, side: Side) -> read Tree<Outcome> {
  if side == :yes { @yes } else { @no }
}

pub fn Condition.kind(self) -> Kind {
  match self {
    :below(limit) | :at_most(limit) | :above(limit) | :at_least(limit) => limit.kind()
    :one_of(_) | :none_of(_) => :category
    :present(kind) | :absent(kind) => kind
  }
}

// The categories that it names, and the branch that they take. It's none for numbers.
internal fn Condition.listing(self) -> ([Text], Side)? {
  match self {
    :one_of(names) => (names, :yes)
    :none_of(names) => (names, :no)
    :present(:category) => ([], :no)
    :absent(:category) => ([], :yes)
    else => none
  }
}

internal fn Condition.is_met_by(self, value: Value) -> Bool {
  match self {
    :below(limit) => value.number() is some(number) and number.is_below(limit)
    :at_most(limit) => value.number() is some(number) and not limit.is_below(number)
    :above(limit) => value.number() is some(number) and limit.is_below(number)
    :at_least(limit) => value.number() is some(number) and not number.is_below(limit)
    :one_of(names) => value is :category(name) and names.has(name)
    :none_of(names) => value is :category(name) and not names.has(name)
    :present(_) => true
    :absent(_) => false
  }
}

// The branch for this value of the test's field. `decide` refuses a value of the wrong kind. Here
// one counts as missing, so that claims can be about every input.
internal fn Test.answer(self, value: Value?) -> Side {
  if value is some(given) and given.kind() == @condition.kind() {
    if @condition.is_met_by(given) { :yes } else { :no }
  } else {
    @missing
  }
}

pub fn split<Outcome: Owned>(
  take test: Test,
  take yes: Tree<Outcome>,
  take no: Tree<Outcome>,
) -> Tree<Outcome> {
  :split(Frozen.of(Split { test, yes, no }))
}

internal fn Tree.has_test_of(self, field: Str) -> Bool {
  :split(node) = self else return false
  node.test.field == field or node.yes.has_test_of(field) or node.no.has_test_of(field)
}

// Follows the tests down to a leaf, and returns its outcome. It fails if one of those tests meets a
// value of another kind, since any answer would be a guess.
pub fn Tree.decide<Outcome: Owned + Copy>(self, input: Input) -> Outcome fails WrongKind {
  claim if succeeds { identical(result, @outcome(input)) }
  claim if @accepts(input) { succeeds }
  claim fails == @meets_wrong_kind(input)

  match self {
    :leaf(outcome) => outcome
    :split(node) => {
      value = input.get(node.test.field)
      expected = node.test.condition.kind()
      if value is some(given) and given.kind() != expected {
        fail WrongKind { field: node.test.field, expected, found: given.kind() }
      }

      if node.test.answer(value) == :yes { node.yes.decide(input) } else { node.no.decide(input) }
    }
  }
}

pub fn Tree.test_count(self) -> Size {
  claim result == @tests()

  :split(node) = self else return 0
  1 + node.yes.test_count() + node.no.test_count()
}

// Fails if the tree tests a field for another kind than it has before, or than `kinds` gives it.
pub fn check_kinds<Outcome: Owned>(tree: Tree<Outcome>, edit kinds: Map<Text, Kind>)
    fails WrongKind {
  claim every all: Map<Text, Kind> {
    if tree.has_kinds(all) and (every field, kind in old kinds { all.get(field) == kind }) {
      succeeds and every field, kind in kinds { all.get(field) == kind }
    }
  }

  claim every field, kind in old kinds { kinds.get(field) == kind }
  claim every field, kind in kinds { (old kinds).has(field) or tree.asks(field, kind) }
  claim if succeeds {
    every field: Text {
      every kind: Kind {
        if tree.asks(field, kind) { kinds.get(field) == kind }
      }
    }
  }

  :split(node) = tree else return
  found = node.test.condition.kind()
  expected = kinds.get_or_insert(node.test.field, found)
  if found != expected { fail WrongKind { field: node.test.field, expected, found } }
  check_kinds(node.yes, edit kinds)
  check_kinds(node.no, edit kinds)
}

// The package's claims are written in terms of these definitions.

pub spec fn Test.passes(self, input: Input) -> Bool { @answer(input.get(@field)) == :yes }

pub spec fn Tree.outcome(self, input: Input) -> Outcome {
  match self {
    :leaf(outcome) => outcome
    :split(node) => {
      if node.test.passes(input) { node.yes.outcome(input) } else { node.no.outcome(input) }
    }
  }
}

// The number of tests that the input meets on its way to a leaf.
pub spec fn Tree.path_length(self, input: Input) -> Int {
  claim result >= 0

  :split(node) = self else return 0
  1 + if node.test.passes(input) { node.yes.path_length(input) } else { node.no.path_length(input) }
}

// Whether one of the tests that the input meets is of this field.
pub spec fn Tree.path_asks(self, input: Input, field: Text) -> Bool {
  :split(node) = self else return false
  node.test.field == field
    or if node.test.passes(input) {
      node.yes.path_asks(input, field)
    } else {
      node.no.path_asks(input, field)
    }
}

// Leaves are numbered from 0, with all of a test's yes branch before its no branch.
pub spec fn Tree.leaf_reached(self, input: Input) -> Int {
  claim 0 <= result < @leaves()

  :split(node) = self else return 0
  if node.test.passes(input) { return node.yes.leaf_reached(input) }
  node.yes.leaves() + node.no.leaf_reached(input)
}

// This is just `==`, except that an outcome with a NaN in it is the same as itself.
pub spec fn is_same_outcome<Outcome: Equal>(a: Outcome, b: Outcome) -> Bool {
  opaque
  a == b or identical(a, b)
}

// An outcome may be replaced several times, and only stays the same if this holds. The prover can't
// show it for every type, and a caller's release proves the package's claims for the caller's type.
// So those claims suppose it, and proved.stet proves it for the usual types.
pub spec fn is_equivalence<Outcome: Equal>() -> Bool {
  every a: Outcome {
    every b: Outcome {
      every c: Outcome {
        if is_same_outcome(a, b) {
          is_same_outcome(b, a) and is_same_outcome(a, c) == is_same_outcome(b, c)
        }
      }
    }
  }
}

// Whether this tree gives the input the other's outcome, in at most `slack` more tests.
pub spec fn Tree.stands_in_for<Outcome: Owned + Equal>(
  self,
  other: Tree<Outcome>,
  input: Input,
  slack: Int,
) -> Bool {
  @path_length(input) <= other.path_length(input) + slack
    and if is_equivalence<Outcome>() { is_same_outcome(@outcome(input), other.outcome(input)) }
}

// Whether one of the tree's tests is of this field, for this kind of value.
pub spec fn Tree.asks(self, field: Text, kind: Kind) -> Bool {
  :split(node) = self else return false
  (node.test.field == field and node.test.condition.kind() == kind)
    or node.yes.asks(field, kind)
    or node.no.asks(field, kind)
}

pub spec fn Tree.asks_no_more_than(self, other: Tree<Outcome>) -> Bool {
  claim if result { @accepts_all_of(other) }

  every field: Text {
    every kind: Kind {
      if @asks(field, kind) { other.asks(field, kind) }
    }
  }
}

// Whether each field that the tree tests is either missing or of the kind that it's tested for.
pub spec fn Tree.accepts(self, input: Input) -> Bool {
  claim result == every field, value in input {
    every kind: Kind {
      if @asks(field, kind) { value.kind() == kind }
    }
  }

  :split(node) = self else return true
  if input.get(node.test.field) is some(given) and given.kind() != node.test.condition.kind() {
    return false
  }

  node.yes.accepts(input) and node.no.accepts(input)
}

// Unlike `accepts`, this only looks at the tests on the input's own path.
pub spec fn Tree.meets_wrong_kind(self, input: Input) -> Bool {
  :split(node) = self else return false
  if input.get(node.test.field) is some(given) and given.kind() != node.test.condition.kind() {
    return true
  }

  if node.test.passes(input) {
    node.yes.meets_wrong_kind(input)
  } else {
    node.no.meets_wrong_kind(input)
  }
}

pub spec fn Tree.accepts_all_of(self, other: Tree<Outcome>) -> Bool {
  every input: Input {
    if other.accepts(input) { @accepts(input) }
  }
}

// Whether every test is for the kind that the map gives its field.
pub spec fn Tree.has_kinds(self, kinds: Map<Text, Kind>) -> Bool {
  :split(node) = self else return true
  kinds.get(node.test.field) == node.test.condition.kind()
    and node.yes.has_kinds(kinds)
    and node.no.has_kinds(kinds)
}

pub spec fn Tree.tests(self) -> Int {
  claim result >= 0

  :split(node) = self else return 0
  1 + node.yes.tests() + node.no.tests()
}

pub spec fn Tree.tests_labeled(self, label: Text) -> Int {
  claim result >= 0

  :split(node) = self else return 0
  Int(node.test.label == label) + node.yes.tests_labeled(label) + node.no.tests_labeled(label)
}

pub spec fn Tree.has_test(self, test: Test) -> Bool {
  self is :split(node) and (node.test == test or node.yes.has_test(test) or node.no.has_test(test))
}

pub spec fn Tree.leaves(self) -> Int { @tests() + 1 }
