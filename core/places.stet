// Follows the exits of a run of categories through its merges.
//
// Any two of those may be paired, and a merge has to walk the run. So it would take cubic time if
// many pairs looked alike at first, and then were too far apart or had taken on other values.

import ./compare { can_stand_in }
import ./known { Known }
import ./tree { Tree }
import ./value_set { ValueSet }

// An exit, the values that lead to it, and how many of the run's tests they meet.
pub data Place<Outcome: Owned> { tree: Tree<Outcome>, values: Frozen<ValueSet>, depth: Int }

// It's only false if a merge would fail in both directions.
pub fn could_merge<Outcome: Owned + Equal>(
  a: Place<Outcome>,
  b: Place<Outcome>,
  field: Str,
  edit known: Known,
) -> Bool {
  // The test that's dropped may be above both.
  a.covers(b, field, edit known, b.depth - a.depth + 1)
    or b.covers(a, field, edit known, a.depth - b.depth + 1)
}

pub fn Place.covers<Outcome: Owned + Equal>(
  self,
  other: Place<Outcome>,
  field: Str,
  edit known: Known,
  slack: Int,
) -> Bool {
  known.set(field, other.values)
  can_stand_in(@tree, other.tree, edit known, slack)
}

// `places` is in the order that the run shows its exits, and has none for each that's gone.
// `depths` has the new depth of each that's left.
pub fn record_merge<Outcome: Owned>(
  edit places: [Place<Outcome>?],
  keeper: Size,
  gone: Size,
  take depths: List<Int>,
) {
  dropped = places[gone].take() else panic("an exit is only dropped once")
  edit kept = places[keeper] else panic("the keeper is still there")
  kept.values = Frozen.of(
    replace(edit kept.values, dropped.values).into_owned().joined_to(dropped.values.value)
  )
  for edit each in reverse places {
    if edit each is some(place) {
      place.depth = depths.pop() else panic("the run has this exit")
    }
  }
}
