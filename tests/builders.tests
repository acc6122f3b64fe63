// Short ways to write trees in tests.

import decisions { Side, Tree, ask, leaf, simplify }

pub type TextTree = Tree<Text>

pub const a: TextTree = leaf("A")
pub const b: TextTree = leaf("B")
pub const c: TextTree = leaf("C")

pub fn below(field: Str, limit: Int, yes: TextTree, no: TextTree, missing: Side = :no) -> TextTree {
  ask(field, :below(:whole(limit)), missing, yes, no)
}

pub fn one_of(
  field: Str,
  names: List<Text>,
  yes: TextTree,
  no: TextTree,
  missing: Side = :no,
) -> TextTree {
  ask(field, :one_of(names), missing, yes, no)
}

// The result has no labels, so that it can be compared with a tree that's built here.
pub fn simplified(tree: TextTree) -> TextTree { without_labels(simplify(tree).tree) }

pub fn reasons(tree: TextTree) -> List<Text> { simplify(tree).removals.map(removal => "{removal}") }

fn without_labels(tree: TextTree) -> TextTree {
  :split(node) = tree else return tree
  test = node.test
  ask(test.field, test.condition, test.missing, without_labels(node.yes), without_labels(node.no))
}
