// This file is only here for its proofs. Generic code is proved for the types that it's used with,
// so these calls have the package's claims proved for the usual outcomes.

import ./decisions { Input, Simplified, Tree, simplify }

pub fn simplify_texts(tree: Tree<Text>) -> Simplified<Text> { simplify(tree) }

pub fn simplify_ints(tree: Tree<Int>) -> Simplified<Int> { simplify(tree) }

pub fn simplify_floats(tree: Tree<F64>) -> Simplified<F64> { simplify(tree) }

pub fn decide_text(tree: Tree<Text>, input: Input) -> Text { tree.decide(input) }

pub fn decide_int(tree: Tree<Int>, input: Input) -> Int { tree.decide(input) }

pub fn decide_float(tree: Tree<F64>, input: Input) -> F64 { tree.decide(input) }

// The harm that matters most, in terms of the calls that a user makes: swapping in the smaller tree
// doesn't refuse an input that's of the right kinds, or decide it differently.
pub fn decides_the_same(tree: Tree<Text>, input: Input) -> Bool {
  claim if tree.accepts(input) { result }

  smaller = simplify(tree) catch _ { return true }
  (smaller.tree.decide(input) == tree.decide(input)) catch _ { false }
}

// A user who tries an example on either tree gets the outcome that it shows, and no refusal.
pub fn example_works(tree: Tree<Text>, leaf: Size) -> Bool {
  claim result

  smaller = simplify(tree) catch _ { return true }
  example = smaller.examples.get(leaf) else return true
  (smaller.tree.decide(example.input) == example.outcome
      and tree.decide(example.input) == example.outcome) catch _ {
    false
  }
}
