// Finds out whether a branch has just one outcome.

import ./known { Known }
import ./tree { Tree, is_equivalence, is_same_outcome }
import ./value { Input }

// The one outcome of a branch, and the lengths of the paths that inputs take through it.
pub data Uniform<Outcome: Owned> { outcome: read Outcome, shortest: Int, longest: Int }

pub spec fn Uniform.describes<Outcome: Owned + Equal>(
  self,
  tree: Tree<Outcome>,
  input: Input,
) -> Bool {
  @shortest <= tree.path_length(input) <= @longest
    and if is_equivalence<Outcome>() { is_same_outcome(@outcome, tree.outcome(input)) }
}

// It's none if the inputs that fit `known` get several outcomes. `known` ends as it began.
pub fn survey<Outcome: Owned + Equal>(tree: Tree<Outcome>, edit known: Known) -> Uniform<Outcome>? {
  claim every input: Input {
    if result is some(uniform) and (old known).has(input) { uniform.describes(tree, input) }
  }

  claim known.allows_all_of(old known)

  match tree {
    :leaf(outcome) => Uniform { outcome, shortest: 0, longest: 0 }
    :split(node) => {
      var found: Uniform<Outcome>? = none
      _ = known.on_all_sides(node.test, (there, side, _) => {
        found = with_branch(found, survey(node.branch(side), edit there))
        found is not none
      })

      found
    }
  }
}

// Adds a branch to what's been found of a test, which is nothing before its first branch.
fn with_branch<Outcome: Owned + Equal>(
  test: Uniform<Outcome>?,
  branch: Uniform<Outcome>?,
) -> Uniform<Outcome>? {
  below = try branch
  (shortest, longest) = (below.shortest + 1, below.longest + 1)
  first = test else return Uniform { outcome: below.outcome, shortest, longest }
  if first.outcome != below.outcome { return none }
  Uniform {
    outcome: first.outcome,
    shortest: min(first.shortest, shortest),
    longest: max(first.longest, longest),
  }
}
