// A *run* is a test together with the tests of the same field that follow it directly, and its
// *exits* are the branches where it ends. Each of the field's values leads to one exit, so a value
// serves to name an exit, and goes on naming it while the run is changed around it.

import ./question { Question }
import ./removal { Branch }
import ./tree { Side, Tree, split }
import ./value { Value }

// Unlike a Tree, it shares its tests too, so rebuilding a path doesn't copy their lists.
pub type Run<Outcome: Owned> = exit(Tree<Outcome>) | junction(Frozen<Junction<Outcome>>)

pub data Junction<Outcome: Owned> {
  question: Frozen<Question>,
  yes: Run<Outcome>,
  no: Run<Outcome>,
}

pub spec fn Run.tree<Outcome: Owned + Copy>(self) -> Tree<Outcome> {
  match self {
    :exit(tree) => tree
    :junction(node) => split(node.question.test, node.yes.tree(), node.no.tree())
  }
}

// Whether the two values lead to one exit.
pub spec fn Run.has_one_exit_for(self, a: Value?, b: Value?) -> Bool {
  :junction(node) = self else return true
  side = node.question.test.answer(a)
  node.question.test.answer(b) == side
    and if side == :yes { node.yes.has_one_exit_for(a, b) } else { node.no.has_one_exit_for(a, b) }
}

pub fn run_of<Outcome: Owned + Copy>(tree: Tree<Outcome>, field: Str) -> Run<Outcome> {
  claim identical(result.tree(), tree)

  if tree is :split(node) and node.test.field == field {
    return junction(
      Frozen.of(Question(node.test)),
      :yes,
      run_of(node.yes, field),
      run_of(node.no, field),
    )
  }

  :exit(tree)
}

pub fn Run.to_tree<Outcome: Owned + Copy>(self) -> Tree<Outcome> {
  claim identical(result, @tree())

  match self {
    :exit(tree) => tree
    :junction(node) => split(node.question.test, node.yes.to_tree(), node.no.to_tree())
  }
}

// Puts `branch` on the given side, and `other` opposite it.
pub fn junction<Outcome: Owned>(
  take question: Frozen<Question>,
  side: Side,
  take branch: Run<Outcome>,
  take other: Run<Outcome>,
) -> Run<Outcome> {
  if side == :yes {
    :junction(Frozen.of(Junction { question, yes: branch, no: other }))
  } else {
    :junction(Frozen.of(Junction { question, yes: other, no: branch }))
  }
}

pub fn Junction.branch(self, side: Side) -> read Run<Outcome> {
  if side == :yes { @yes } else { @no }
}

// The last test that sends this value the same way as the categories that it lists.
pub fn Run.last_to_list(self, value: Value?) -> Frozen<Question>? {
  claim every other: Value? {
    if result is some(question) and @has_one_exit_for(value, other) {
      question.listed_side() == question.test.answer(other)
    }
  }

  :junction(node) = self else return none
  side = node.question.answer(value)
  node.branch(side).last_to_list(value)
    else if node.question.listed_side() == side { node.question } else { none }
}

pub fn Run.branch_to_exit(self, value: Value?) -> Branch {
  :junction(node) = self else panic("a run starts with a test")
  side = node.question.answer(value)
  next = node.branch(side)
  if next is :junction(_) { return next.branch_to_exit(value) }
  Branch { label: node.question.test.label, side }
}

// How many of its tests are above each exit, in the order that it shows them.
pub fn Run.depths(self) -> List<Int> {
  var depths = List<Int>()
  list_depths(self, 0, edit depths)
  depths
}

fn list_depths<Outcome: Owned>(run: Run<Outcome>, depth: Int, edit depths: List<Int>) {
  :junction(node) = run else return depths.push(depth)
  list_depths(node.yes, depth + 1, edit depths)
  list_depths(node.no, depth + 1, edit depths)
}
