// Decides whether one branch can do another's job.

import ./known { Known }
import ./tree { Tree }
import ./value { Input, Value }
import ./value_set { ValueSet }

// Whether `keeper` gives every input that fits `known` the outcome that `other` does, in at most
// `slack` more tests. The two may ask different questions, or ask them in a different order.
pub fn can_stand_in<Outcome: Owned + Equal>(
  keeper: Tree<Outcome>,
  other: Tree<Outcome>,
  take known: Known,
  slack: Int,
) -> Bool {
  claim every input: Input {
    if result and (old known).has(input) { keeper.stands_in_for(other, input, slack) }
  }

  var edited = take known
  compare(keeper, other, edit edited, slack)
}

// This narrows `known` in place and then widens it again, unless it returns false. A copy for each
// branch would cost as much as the path is long, at each test of each comparison.
fn compare<Outcome: Owned + Equal>(
  keeper: Tree<Outcome>,
  other: Tree<Outcome>,
  edit known: Known,
  slack: Int,
) -> Bool {
  claim every input: Input {
    if result and (old known).has(input) { keeper.stands_in_for(other, input, slack) }
  }

  claim if result { known.allows_all_of(old known) }

  // The slack makes the two take turns. So where they match, each one's test settles the other's,
  // and the walk visits each test once.
  match (keeper, other) {
    (:split(node), _) if slack > 0 => {
      field = node.test.field
      (yes, no) = known.forget(field, node.test.condition.kind()).split(node.test)
      first = compare_given(node.yes, other, edit known, field, yes, slack - 1) else return false
      second = compare_given(node.no, other, edit known, field, no, slack - 1) else return false
      known.set(field, first.joined_to(second))
      true
    }
    (_, :split(node)) => {
      field = node.test.field
      (yes, no) = known.forget(field, node.test.condition.kind()).split(node.test)
      first = compare_given(keeper, node.yes, edit known, field, yes, slack + 1) else return false
      second = compare_given(keeper, node.no, edit known, field, no, slack + 1) else return false
      known.set(field, first.joined_to(second))
      true
    }
    (:leaf(kept), :leaf(outcome)) => slack >= 0 and kept == outcome
    (:split(_), :leaf(_)) => false
  }
}

// Compares the two on these values of a field that `known` doesn't list. If the keeper can stand
// in, it gives the values back.
fn compare_given<Outcome: Owned + Equal>(
  keeper: Tree<Outcome>,
  other: Tree<Outcome>,
  edit known: Known,
  field: Text,
  take values: ValueSet,
  slack: Int,
) -> ValueSet? {
  claim every input: Input {
    if result is not none and (old known).has(input) and (old values).has(input.get(field)) {
      keeper.stands_in_for(other, input, slack)
    }
  }

  claim if result is some(back) {
    known.allows_all_of(old known) and every value: Value? {
      if (old values).has(value) { back.has(value) }
    }
  }

  if values.is_empty() { return values }
  kind = values.kind()
  known.set(field, values)
  if compare(keeper, other, edit known, slack) { known.forget(field, kind) } else { none }
}
