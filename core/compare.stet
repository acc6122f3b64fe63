// Decides whether one branch can do another's job.

import ./known { Known }
import ./survey { survey }
import ./tree { Tree }
import ./value { Input }

// The two trees take turns. So where they match, each one's test settles the other's, and the walk
// visits each test once. If neither test of a turn is settled, they've *parted*.
type Turn = keeper | other_after_settled | other_after_open | parted

// Whether `keeper` gives every input that fits `known` the outcome that `other` does, in at most
// `slack` more tests. The two may ask different questions, or ask them in a different order.
// `known` ends as it began, so the next comparison can use it too.
pub fn can_stand_in<Outcome: Owned + Equal>(
  keeper: Tree<Outcome>,
  other: Tree<Outcome>,
  edit known: Known,
  slack: Int,
  turn: Turn = :keeper,
  partings: Int = 0,
) -> Bool {
  claim every input: Input {
    if result and (old known).has(input) { keeper.stands_in_for(other, input, slack) }
  }

  claim known.allows_all_of(old known)

  // Surveys get rarer on the way down, or long chains would be walked again at each test.
  if turn == :parted
      and partings.is_power_of_two()
      and by_survey(keeper, other, edit known, slack) is some(verdict) {
    return verdict
  }

  is_keepers_turn = if other is :leaf(_) { slack > 0 } else { turn is :keeper | :parted }
  match (keeper, other) {
    (:split(node), _) if is_keepers_turn => known.on_all_sides(
      node.test,
      (there, side, is_open) => {
        next: Turn = if is_open { :other_after_open } else { :other_after_settled }
        can_stand_in(node.branch(side), other, edit there, slack - 1, next, partings)
      },
    )
    (_, :split(node)) => known.on_all_sides(node.test, (there, side, is_open) => {
      next: Turn = if is_open and turn == :other_after_open { :parted } else { :keeper }
      count = partings + Int(next == :parted)
      can_stand_in(keeper, node.branch(side), edit there, slack + 1, next, count)
    })
    (:leaf(kept), :leaf(outcome)) => slack >= 0 and kept == outcome
    (:split(_), :leaf(_)) => false
  }
}

// Trees that have parted pair each leaf of one with many of the other, which goes on for long if
// nearly all have one outcome. Looking at each tree by itself mostly decides those.
fn by_survey<Outcome: Owned + Equal>(
  keeper: Tree<Outcome>,
  other: Tree<Outcome>,
  edit known: Known,
  slack: Int,
) -> Bool? {
  claim every input: Input {
    if result == true and (old known).has(input) { keeper.stands_in_for(other, input, slack) }
  }

  claim known.allows_all_of(old known)

  kept = survey(keeper, edit known)
  replaced = survey(other, edit known)
  match (kept, replaced) {
    (none, none) => none
    (some(new), some(was)) if new.outcome == was.outcome => {
      if new.longest <= was.shortest + slack { true } else { none }
    }
    else => false
  }
}
