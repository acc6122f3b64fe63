// This file is only here for its proofs. Generic code is proved for the types that it's used with,
// so these calls have the package's claims proved for the usual outcomes.

import ./core/declaration { is_allowed }
import ./core/tree { is_equivalence }
import ./decisions {
  Condition, Declaration, Input, Simplified, Test, Tree, Value, ask, leaf, simplify, simplify_with,
  simplify_with_typical,
}

// The claims that outcomes are kept suppose this, so for these types they suppose nothing.
claim is_equivalence<Text>() and is_equivalence<Int>() and is_equivalence<F64>()

pub fn simplify_texts(tree: Tree<Text>) -> Simplified<Text> { simplify(tree) }

pub fn simplify_ints(tree: Tree<Int>) -> Simplified<Int> { simplify(tree) }

pub fn simplify_floats(tree: Tree<F64>) -> Simplified<F64> { simplify(tree) }

pub fn fill_texts(tree: Tree<Text>, typical: Input) -> Simplified<Text> {
  simplify_with_typical(tree, typical)
}

pub fn fill_ints(tree: Tree<Int>, typical: Input) -> Simplified<Int> {
  simplify_with_typical(tree, typical)
}

pub fn fill_floats(tree: Tree<F64>, typical: Input) -> Simplified<F64> {
  simplify_with_typical(tree, typical)
}

pub fn decide_text(tree: Tree<Text>, input: Input) -> Text { tree.decide(input) }

pub fn decide_int(tree: Tree<Int>, input: Input) -> Int { tree.decide(input) }

pub fn decide_float(tree: Tree<F64>, input: Input) -> F64 { tree.decide(input) }

pub fn check_text(smaller: Simplified<Text>, input: Input) -> Text { smaller.decide(input) }

pub fn check_int(smaller: Simplified<Int>, input: Input) -> Int { smaller.decide(input) }

pub fn check_float(smaller: Simplified<F64>, input: Input) -> F64 { smaller.decide(input) }

// A caller's release proves the package's claims again, for the caller's own type of outcome. So no
// claim may need anything of `==`. This one isn't reflexive, symmetric or transitive.
pub type Lawless { rank: u8 }

Lawless is Equal {
  fn equals(self, other: Lawless) -> Bool { Int(@rank) + 1 == other.rank }
}

pub fn simplify_lawless(tree: Tree<Lawless>) -> Simplified<Lawless> { simplify(tree) }

pub fn decide_lawless(tree: Tree<Lawless>, typical: Input, input: Input) -> Lawless {
  simplify_with_typical(tree, typical).decide(input)
}

// The harm that matters most, in terms of the calls that a user makes: swapping in the smaller tree
// doesn't refuse an input that's of the right kinds, or decide it differently.
pub fn decides_the_same(tree: Tree<Text>, input: Input) -> Bool {
  claim if tree.accepts(input) { result }

  smaller = simplify(tree) catch _ { return true }
  (smaller.tree.decide(input) == tree.decide(input)) catch _ { false }
}

// A user who tries an example on either tree gets the outcome that it shows, and no refusal.
pub fn example_works(tree: Tree<Text>, leaf: Size) -> Bool {
  claim result

  smaller = simplify(tree) catch _ { return true }
  example = smaller.examples.get(leaf) else return true
  (smaller.tree.decide(example.input) == example.outcome
      and tree.decide(example.input) == example.outcome) catch _ {
    false
  }
}

// Whatever is declared and whatever the input, the result and the original never give two different
// outcomes.
pub fn never_disagrees(tree: Tree<Text>, declarations: [Declaration], input: Input) -> Bool {
  claim result

  smaller = simplify_with(tree, declarations) catch _ { return true }
  (smaller.decide(input) == tree.decide(input)) catch _ { true }
}

// The result refuses every input that breaks a declaration, and no other that's of the right kinds.
pub fn is_refused(tree: Tree<Text>, declarations: [Declaration], input: Input) -> Bool? {
  claim if not is_allowed(declarations, input) { result != false }
  claim if is_allowed(declarations, input) and tree.accepts(input) { result != true }

  smaller = simplify_with(tree, declarations) catch _ { return none }
  _ = smaller.decide(input) catch _ { return true }
  false
}

// A user who enters an example gets the outcome that it shows, from the result and the original.
pub fn example_is_taken(tree: Tree<Text>, declarations: [Declaration], leaf: Size) -> Bool {
  claim result

  smaller = simplify_with(tree, declarations) catch _ { return true }
  example = smaller.examples.get(leaf) else return true
  (smaller.decide(example.input) == example.outcome
      and tree.decide(example.input) == example.outcome) catch _ {
    false
  }
}

// So does one who enters an example that was filled out, whatever the typical values were.
pub fn filled_example_is_taken(
  tree: Tree<Text>,
  typical: Input,
  declarations: [Declaration],
  leaf: Size,
) -> Bool {
  claim result

  smaller = simplify_with_typical(tree, typical, declarations) catch _ { return true }
  example = smaller.examples.get(leaf) else return true
  (smaller.decide(example.input) == example.outcome
      and tree.decide(example.input) == example.outcome) catch _ {
    false
  }
}

// The other claims take a test's answer from the code. This one says what that answer has to be.
pub fn answer(test: Test, input: Input) -> Text {
  claim match input.get(test.field) {
    none => succeeds and result == if test.missing == :yes { "yes" } else { "no" }
    some(value) => match is_met(test.condition, value) {
      none => fails
      some(met) => succeeds and result == if met { "yes" } else { "no" }
    }
  }

  tree: Tree<Text> = ask(test.field, test.condition, test.missing, leaf("yes"), leaf("no"))
  tree.decide(input)
}

// It's none for a value of the wrong kind. This mustn't call the package's own helpers.
spec fn is_met(condition: Condition, value: Value) -> Bool? {
  match (condition, value) {
    (:below(:whole(limit)), :whole(n)) => n < limit
    (:at_most(:whole(limit)), :whole(n)) => n <= limit
    (:above(:whole(limit)), :whole(n)) => n > limit
    (:at_least(:whole(limit)), :whole(n)) => n >= limit
    (:below(:real(limit)), :real(x)) => x < limit
    (:at_most(:real(limit)), :real(x)) => x <= limit
    (:above(:real(limit)), :real(x)) => x > limit
    (:at_least(:real(limit)), :real(x)) => x >= limit
    (:one_of(names), :category(name)) => names.has(name)
    (:none_of(names), :category(name)) => not names.has(name)
    (:present(:whole), :whole(_))
      | (:present(:real), :real(_))
      | (:present(:category), :category(_)) => true
    (:absent(:whole), :whole(_))
      | (:absent(:real), :real(_))
      | (:absent(:category), :category(_)) => false
    else => none
  }
}
