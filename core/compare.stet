// Decides whether one branch can do another's job.

import ./known { Known }
import ./survey { survey }
import ./tree { Tree }
import ./value { Input }

// Whether `keeper` gives every input that fits `known` the outcome that `other` does, in at most
// `slack` more tests. The two may ask different questions, or ask them in a different order.
pub fn can_stand_in<Outcome: Owned + Equal>(
  keeper: Tree<Outcome>,
  other: Tree<Outcome>,
  take known: Known,
  slack: Int,
) -> Bool {
  claim every input: Input {
    if result and (old known).has(input) { keeper.stands_in_for(other, input, slack) }
  }

  var edited = take known
  compare(keeper, other, edit edited, slack, :keeper)
}

// The two trees take turns. So where they match, each one's test settles the other's, and the walk
// visits each test once. If neither test of a turn is settled, they've *parted*.
type Turn = keeper | other_after_settled | other_after_open | parted

// This narrows `known` in place and then widens it again, unless it returns false. A copy for each
// branch would cost as much as the path is long, at each test of each comparison.
fn compare<Outcome: Owned + Equal>(
  keeper: Tree<Outcome>,
  other: Tree<Outcome>,
  edit known: Known,
  slack: Int,
  turn: Turn,
) -> Bool {
  claim every input: Input {
    if result and (old known).has(input) { keeper.stands_in_for(other, input, slack) }
  }

  claim if result { known.allows_all_of(old known) }

  if turn == :parted and by_survey(keeper, other, edit known, slack) is some(verdict) {
    return verdict
  }

  is_keepers_turn = if other is :leaf(_) { slack > 0 } else { turn is :keeper | :parted }
  match (keeper, other) {
    (:split(node), _) if is_keepers_turn => match known.narrow(node.test) {
      :settled(answer) =>
        compare(node.branch(answer), other, edit known, slack - 1, :other_after_settled)
      :open(no) => {
        if not compare(node.yes, other, edit known, slack - 1, :other_after_open) { return false }
        yes = known.exchange(node.test.field, no)
        prove every input: Input {
          if (old known).has(input) and not node.test.passes(input) { known.has(input) }
        }

        if not compare(node.no, other, edit known, slack - 1, :other_after_open) { return false }
        known.widen(node.test.field, yes)
        true
      }
    }
    (_, :split(node)) => match known.narrow(node.test) {
      :settled(answer) => compare(keeper, node.branch(answer), edit known, slack + 1, :keeper)
      :open(no) => {
        next: Turn = if turn == :other_after_open { :parted } else { :keeper }
        if not compare(keeper, node.yes, edit known, slack + 1, next) { return false }
        yes = known.exchange(node.test.field, no)
        prove every input: Input {
          if (old known).has(input) and not node.test.passes(input) { known.has(input) }
        }

        if not compare(keeper, node.no, edit known, slack + 1, next) { return false }
        known.widen(node.test.field, yes)
        true
      }
    }
    (:leaf(kept), :leaf(outcome)) => slack >= 0 and kept == outcome
    (:split(_), :leaf(_)) => false
  }
}

// Trees that have parted pair each leaf of one with many of the other, which goes on for long if
// nearly all have one outcome. Looking at each tree by itself mostly decides those.
fn by_survey<Outcome: Owned + Equal>(
  keeper: Tree<Outcome>,
  other: Tree<Outcome>,
  edit known: Known,
  slack: Int,
) -> Bool? {
  claim every input: Input {
    if result == true and (old known).has(input) { keeper.stands_in_for(other, input, slack) }
  }

  claim known.allows_all_of(old known)

  kept = survey(keeper, edit known)
  replaced = survey(other, edit known)
  match (kept, replaced) {
    (none, none) => none
    (some(new), some(was)) if new.outcome == was.outcome => {
      if new.longest <= was.shortest + slack { true } else { none }
    }
    else => false
  }
}
