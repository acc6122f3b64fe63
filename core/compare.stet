// Decides whether one branch can do another's job.

import ./known { Known }
import ./tree { Tree }
import ./value { Input }

// Whether `keeper` gives every input that fits `known` the outcome that `other` does, in at most
// `slack` more tests. The two may ask different questions, or ask them in a different order.
pub fn can_stand_in<Outcome: Owned + Equal>(
  keeper: Tree<Outcome>,
  other: Tree<Outcome>,
  take known: Known,
  slack: Int,
) -> Bool {
  claim every input: Input {
    if result and (old known).has(input) { keeper.stands_in_for(other, input, slack) }
  }

  var edited = take known
  compare(keeper, other, edit edited, slack)
}

// This narrows `known` in place and then widens it again, unless it returns false. A copy for each
// branch would cost as much as the path is long, at each test of each comparison.
fn compare<Outcome: Owned + Equal>(
  keeper: Tree<Outcome>,
  other: Tree<Outcome>,
  edit known: Known,
  slack: Int,
) -> Bool {
  claim every input: Input {
    if result and (old known).has(input) { keeper.stands_in_for(other, input, slack) }
  }

  claim if result { known.allows_all_of(old known) }

  // The slack makes the two take turns. So where they match, each one's test settles the other's,
  // and the walk visits each test once.
  match (keeper, other) {
    (:split(node), _) if slack > 0 => match known.narrow(node.test) {
      :settled(answer) => compare(node.branch(answer), other, edit known, slack - 1)
      :open(no) => {
        if not compare(node.yes, other, edit known, slack - 1) { return false }
        yes = known.exchange(node.test.field, no)
        prove every input: Input {
          if (old known).has(input) and not node.test.passes(input) { known.has(input) }
        }

        if not compare(node.no, other, edit known, slack - 1) { return false }
        known.widen(node.test.field, yes)
        true
      }
    }
    (_, :split(node)) => match known.narrow(node.test) {
      :settled(answer) => compare(keeper, node.branch(answer), edit known, slack + 1)
      :open(no) => {
        if not compare(keeper, node.yes, edit known, slack + 1) { return false }
        yes = known.exchange(node.test.field, no)
        prove every input: Input {
          if (old known).has(input) and not node.test.passes(input) { known.has(input) }
        }

        if not compare(keeper, node.no, edit known, slack + 1) { return false }
        known.widen(node.test.field, yes)
        true
      }
    }
    (:leaf(kept), :leaf(outcome)) => slack >= 0 and kept == outcome
    (:split(_), :leaf(_)) => false
  }
}
