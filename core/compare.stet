// Decides whether one branch can do another's job.

import ./known { Known }
import ./survey { survey }
import ./tree { Tree }
import ./value { Input }

// The two trees take turns. So where they match, each one's test settles the other's, and the walk
// visits each test once. If neither test of a turn is settled, they've *parted*.
type Turn = keeper | other_after_settled | other_after_open | parted

// Whether `keeper` gives every input that fits `known` the outcome that `other` does, in at most
// `slack` more tests. The two may ask different questions, or ask them in a different order.
//
// This narrows `known` in place and then widens it again, so the next comparison can use it too. A
// copy would cost as much as all the answers on the path.
pub fn can_stand_in<Outcome: Owned + Equal>(
  keeper: Tree<Outcome>,
  other: Tree<Outcome>,
  edit known: Known,
  slack: Int,
  turn: Turn = :keeper,
  partings: Int = 0,
) -> Bool {
  claim every input: Input {
    if result and (old known).has(input) { keeper.stands_in_for(other, input, slack) }
  }

  claim known.allows_all_of(old known)

  // Surveys get rarer on the way down, or long chains would be walked again at each test.
  if turn == :parted
      and partings.is_power_of_two()
      and by_survey(keeper, other, edit known, slack) is some(verdict) {
    return verdict
  }

  is_keepers_turn = if other is :leaf(_) { slack > 0 } else { turn is :keeper | :parted }
  match (keeper, other) {
    (:split(node), _) if is_keepers_turn => match known.narrow(node.test) {
      :settled(answer) => can_stand_in(
        node.branch(answer),
        other,
        edit known,
        slack - 1,
        :other_after_settled,
        partings,
      )
      :open(no) => {
        var is_able =
          can_stand_in(node.yes, other, edit known, slack - 1, :other_after_open, partings)
        yes = known.exchange(node.test.field, no)
        prove every input: Input {
          if (old known).has(input) and not node.test.passes(input) { known.has(input) }
        }

        is_able = is_able
          and can_stand_in(node.no, other, edit known, slack - 1, :other_after_open, partings)
        known.widen(node.test.field, yes)
        is_able
      }
    }
    (_, :split(node)) => match known.narrow(node.test) {
      :settled(answer) =>
        can_stand_in(keeper, node.branch(answer), edit known, slack + 1, :keeper, partings)
      :open(no) => {
        next: Turn = if turn == :other_after_open { :parted } else { :keeper }
        count = partings + Int(next == :parted)
        var is_able = can_stand_in(keeper, node.yes, edit known, slack + 1, next, count)
        yes = known.exchange(node.test.field, no)
        prove every input: Input {
          if (old known).has(input) and not node.test.passes(input) { known.has(input) }
        }

        is_able = is_able and can_stand_in(keeper, node.no, edit known, slack + 1, next, count)
        known.widen(node.test.field, yes)
        is_able
      }
    }
    (:leaf(kept), :leaf(outcome)) => slack >= 0 and kept == outcome
    (:split(_), :leaf(_)) => false
  }
}

// Trees that have parted pair each leaf of one with many of the other, which goes on for long if
// nearly all have one outcome. Looking at each tree by itself mostly decides those.
fn by_survey<Outcome: Owned + Equal>(
  keeper: Tree<Outcome>,
  other: Tree<Outcome>,
  edit known: Known,
  slack: Int,
) -> Bool? {
  claim every input: Input {
    if result == true and (old known).has(input) { keeper.stands_in_for(other, input, slack) }
  }

  claim known.allows_all_of(old known)

  kept = survey(keeper, edit known)
  replaced = survey(other, edit known)
  match (kept, replaced) {
    (none, none) => none
    (some(new), some(was)) if new.outcome == was.outcome => {
      if new.longest <= was.shortest + slack { true } else { none }
    }
    else => false
  }
}
