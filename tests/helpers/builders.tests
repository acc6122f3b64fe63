// Short ways to write trees and inputs in tests, and to read results.

import decisions { Condition, Input, Side, Simplified, Tree, Value, ask, leaf, simplify }

pub type TextTree = Tree<Text>

pub const a: TextTree = leaf("A")
pub const b: TextTree = leaf("B")
pub const c: TextTree = leaf("C")

pub fn below(field: Str, limit: Int, yes: TextTree, no: TextTree, missing: Side = :no) -> TextTree {
  ask(field, :below(:whole(limit)), missing, yes, no)
}

pub fn one_of(
  field: Str,
  names: List<Text>,
  yes: TextTree,
  no: TextTree,
  missing: Side = :no,
) -> TextTree {
  ask(field, :one_of(names), missing, yes, no)
}

pub fn labeled(
  label: Str,
  field: Str,
  condition: Condition,
  yes: TextTree,
  no: TextTree,
) -> TextTree {
  ask(field, condition, :no, yes, no, label)
}

pub fn input(pairs: List<(Text, Value)>) -> Input { Map.of_pairs(pairs) }

// The result has no labels, so that it can be compared with a tree that's built here.
pub fn simplified(tree: TextTree) -> TextTree { without_labels(simplify(tree).tree) }

// Each removed test, and then its reason.
pub fn reasons(result: Simplified<Text>) -> List<Text> {
  result.removals.map(removal => "{removal}")
}

// Each example, as in `age 0, smoker "no" -> decline`.
pub fn examples(result: Simplified<Text>) -> List<Text> {
  result.examples.map(example => {
    values = example.input.map((field, value) => "{field} {value}")
    "{values.sorted().join(", ")} -> {example.outcome}"
  })
}

// The example for the real numbers that meet both conditions.
pub fn example_between(first: Condition, second: Condition) -> F64 {
  tree = ask("x", first, :no, ask("x", second, :no, a, b), c)
  example =
    simplify(tree).examples.first_where(example => example.outcome == "A") else panic("it's there")
  some(:real(x)) = example.input.get("x") else panic("only real numbers get there")
  x
}

fn without_labels(tree: TextTree) -> TextTree {
  :split(node) = tree else return tree
  test = node.test
  ask(test.field, test.condition, test.missing, without_labels(node.yes), without_labels(node.no))
}
