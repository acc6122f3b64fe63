// Short ways to write trees in tests.

import decisions { Side, Tree, ask, leaf, simplify }

pub type TextTree = Tree<Text>

pub const a: TextTree = leaf("A")
pub const b: TextTree = leaf("B")
pub const c: TextTree = leaf("C")

pub fn below(field: Str, limit: Int, yes: TextTree, no: TextTree, missing: Side = :no) -> TextTree {
  ask(field, :below(:whole(limit)), missing, yes, no)
}

pub fn one_of(
  field: Str,
  names: List<Text>,
  yes: TextTree,
  no: TextTree,
  missing: Side = :no,
) -> TextTree {
  ask(field, :one_of(names), missing, yes, no)
}

pub fn simplified(tree: TextTree) -> TextTree { simplify(tree).tree }
