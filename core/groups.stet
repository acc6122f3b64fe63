// Sorts many branches into groups, so that most pairs of them needn't be compared.

import ./known { Known }
import ./tree { Tree }
import ./value { Input }

// Returns each tree's group, as the position of its first member. Trees are only put in different
// groups if they give different outcomes to some input that fits `known`.
pub fn groups_of<Outcome: Owned + Copy + Equal>(
  trees: [Tree<Outcome>],
  edit known: Known,
) -> List<Size> {
  var groups = List.filled(trees.size, Size(0))
  for at, tree in trees {
    group = groups[at]
    if group == at { continue }

    // A longer search would cost more than comparing this tree with each of the others.
    var steps = trees.size * (tree.test_count() + 1)
    if difference(trees[group], tree, edit known, edit steps) is some(input) {
      divide(edit groups, group, trees, input)
    }
  }

  groups
}

// Divides one group by the outcomes that its trees give the input.
fn divide<Outcome: Owned + Copy + Equal>(
  edit groups: [Size],
  group: Size,
  trees: [Tree<Outcome>],
  input: Input,
) {
  var firsts = List<(Size, Outcome)>()
  for at, tree in trees {
    if groups[at] != group { continue }
    outcome = tree.decide(input) catch _ { panic("each field has one kind") }
    groups[at] = firsts.first_where(first => first.1 == outcome)?.0 else at
    if groups[at] == at { firsts.push((at, outcome)) }
  }
}

// Looks for an input that the two decide differently, until it runs out of steps. They take turns,
// and `known` ends as it began.
// allow(may-not-terminate): each call uses up a step.
fn difference<Outcome: Owned + Equal>(
  a: Tree<Outcome>,
  b: Tree<Outcome>,
  edit known: Known,
  edit steps: Int,
) -> Input? {
  if steps <= 0 { return none }
  steps -= 1
  match (a, b) {
    (:leaf(first), :leaf(second)) => if first == second { none } else { known.example() }
    (:leaf(_), :split(_)) => difference(b, a, edit known, edit steps)
    (:split(node), _) => {
      var found: Input? = none
      _ = known.on_all_sides(node.test, (there, side, _) => {
        found = difference(b, node.branch(side), edit there, edit steps)
        found is none
      })

      found
    }
  }
}
