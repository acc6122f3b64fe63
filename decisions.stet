// Simplifies a tree of threshold and membership tests, without changing what it decides.

pub module

import ./core/tree as trees
import ./core/value

pub type Real = value.Real
pub type Value = value.Value
pub type Number = value.Number
pub type Kind = value.Kind
pub type Input = value.Input

pub type Side = trees.Side
pub type Condition = trees.Condition
pub type Test = trees.Test
pub type Split<Outcome: Owned> = trees.Split<Outcome>
pub type Tree<Outcome: Owned> = trees.Tree<Outcome>
pub type WrongKind = trees.WrongKind

pub fn leaf<Outcome: Owned>(take outcome: Outcome) -> Tree<Outcome> { :leaf(outcome) }

// Returns a tree that goes on to `yes` if the field meets the condition, and to `no` if it doesn't.
// `missing` says which of the two is for an input that doesn't have the field.
pub fn ask<Outcome: Owned>(
  take field: Text,
  take condition: Condition,
  missing: Side,
  take yes: Tree<Outcome>,
  take no: Tree<Outcome>,
  take label: Text = "",
) -> Tree<Outcome> {
  trees.split(Test { label, field, condition, missing }, yes, no)
}
