// This file is only here for its proofs. Generic code is proved for the types that it's used with,
// so these calls have the package's claims proved for the usual outcomes.

import ./decisions { Input, Simplified, Tree, simplify }

pub fn simplify_texts(tree: Tree<Text>) -> Simplified<Text> { simplify(tree) }

pub fn simplify_ints(tree: Tree<Int>) -> Simplified<Int> { simplify(tree) }

pub fn simplify_floats(tree: Tree<F64>) -> Simplified<F64> { simplify(tree) }

pub fn decide_text(tree: Tree<Text>, input: Input) -> Text { tree.decide(input) }

pub fn decide_int(tree: Tree<Int>, input: Input) -> Int { tree.decide(input) }

pub fn decide_float(tree: Tree<F64>, input: Input) -> F64 { tree.decide(input) }
