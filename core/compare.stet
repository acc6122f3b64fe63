// Decides whether one branch can do another's job.

import ./known { Known }
import ./tree { Tree }
import ./value { Input }

// Whether `keeper` gives every input that fits `known` the outcome that `other` does, in at most
// `slack` more tests. The two may ask different questions, or ask them in a different order.
pub fn can_stand_in<Outcome: Owned + Equal>(
  keeper: Tree<Outcome>,
  other: Tree<Outcome>,
  take known: Known,
  slack: Int,
) -> Bool {
  claim every input: Input {
    if result and (old known).has(input) { keeper.stands_in_for(other, input, slack) }
  }

  // The slack makes the two take turns. So where they match, each one's test settles the other's,
  // and the walk visits each test once.
  match (keeper, other) {
    (:split(node), _) if slack > 0 => match known.fork(node.test) {
      :settled(answer, same) => can_stand_in(node.branch(answer), other, same, slack - 1)
      :open(if_yes, if_no) => {
        can_stand_in(node.yes, other, if_yes, slack - 1)
          and can_stand_in(node.no, other, if_no, slack - 1)
      }
    }
    (_, :split(node)) => match known.fork(node.test) {
      :settled(answer, same) => can_stand_in(keeper, node.branch(answer), same, slack + 1)
      :open(if_yes, if_no) => {
        can_stand_in(keeper, node.yes, if_yes, slack + 1)
          and can_stand_in(keeper, node.no, if_no, slack + 1)
      }
    }
    (:leaf(kept), :leaf(outcome)) => slack >= 0 and kept == outcome
    (:split(_), :leaf(_)) => false
  }
}
