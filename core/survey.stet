// Finds out whether a branch has just one outcome.

import ./known { Known }
import ./tree { Tree, is_equivalence, is_same_outcome }
import ./value { Input }

// The one outcome of a branch, and the lengths of the paths that inputs take through it.
pub data Uniform<Outcome: Owned> { outcome: read Outcome, shortest: Int, longest: Int }

pub spec fn Uniform.describes<Outcome: Owned + Equal>(
  self,
  tree: Tree<Outcome>,
  input: Input,
) -> Bool {
  @shortest <= tree.path_length(input) <= @longest
    and if is_equivalence<Outcome>() { is_same_outcome(@outcome, tree.outcome(input)) }
}

// It's none if the inputs that fit `known` get several outcomes. `known` ends as it began.
pub fn survey<Outcome: Owned + Equal>(tree: Tree<Outcome>, edit known: Known) -> Uniform<Outcome>? {
  claim every input: Input {
    if result is some(uniform) and (old known).has(input) { uniform.describes(tree, input) }
  }

  claim known.allows_all_of(old known)

  match tree {
    :leaf(outcome) => Uniform { outcome, shortest: 0, longest: 0 }
    :split(node) => match known.narrow(node.test) {
      :settled(answer) => {
        below = try survey(node.branch(answer), edit known)
        Uniform { ..below, shortest: below.shortest + 1, longest: below.longest + 1 }
      }
      :open(no) => {
        first = survey(node.yes, edit known)
        yes = known.exchange(node.test.field, no)

        // What's known now fits each input that takes the no branch.
        prove every input: Input {
          if (old known).has(input) and not node.test.passes(input) { known.has(input) }
        }

        second = if first is none { none } else { survey(node.no, edit known) }
        known.widen(node.test.field, yes)
        above(try first, try second)
      }
    }
  }
}

// Describes a test that has these two branches.
fn above<Outcome: Owned + Equal>(yes: Uniform<Outcome>, no: Uniform<Outcome>) -> Uniform<Outcome>? {
  if yes.outcome != no.outcome { return none }
  Uniform {
    outcome: yes.outcome,
    shortest: min(yes.shortest, no.shortest) + 1,
    longest: max(yes.longest, no.longest) + 1,
  }
}
