// Proposes the pairs of a run's exits that are worth trying to merge.
//
// A merge has to walk the run, so trying every pair would take cubic time. There are two filters:
// - `look_alike` picks each exit's partners. It sees the exits as they were before any merge.
// - `could_stay` is asked just before a pair is tried, of each way to merge it. It sees the exits
//   as they are by then, when they may be too far apart or have taken on other values.

import ./compare { can_stand_in }
import ./groups { groups_of }
import ./known { Known }
import ./run { Run }
import ./tree { Test, Tree }
import ./value { Value }
import ./value_set { ValueSet }

// Which pairs of exits to try. An exit is *asking again* if it tests the run's field further down.
pub type Pairs = every_pair | asking_again

pub data Pair { earlier: Candidate, later: Candidate }

// One exit of a pair. `member` is a value that leads to it, and `could_stay` is only false if it
// can't take over from the other.
pub data Candidate { at: Size, member: Value?, could_stay: Bool }

// Goes through a run's exits, and pairs each with earlier ones that are still there.
pub type Pairing<Outcome: Owned> {
  field: Str,
  known: Known,  // All the comparisons share this one copy.
  // Ranges are in rising order, and categories in the order that the run shows them.
  exits: List<Exit<Outcome>>,
  reached: Size = 0,          // How many exits have had their turn, or are having it.
  kept: List<Size> = [],      // Those of them that are still there.
  partners: List<Size> = [],  // What's left to pair with the last of them. The next is at the end.
}

data Exit<Outcome: Owned> {
  tree: Tree<Outcome>,
  member: Value?,
  is_due: Bool,  // Whether `Pairs` asks for it. A pair is only tried if one of its exits is due.
  start: Place,
  // These two are for categories, where any two exits may be paired. A range only has its
  // neighbors.
  group: Size? = none,
  now: Place? = none,  // It's none again once the exit is dropped.
}

// The values that lead to an exit, and how many of the run's tests they meet.
data Place { values: Frozen<ValueSet>, depth: Int }

// It's none if no exit is due.
pub fn pairing_of<Outcome: Owned + Copy + Equal>(
  run: Tree<Outcome>,
  first: Test,
  known: Known,
  pairs: Pairs,
) -> Pairing<Outcome>? {
  (field, kind) = (first.field[..], first.condition.kind())
  var exits = List<Exit<Outcome>>()
  list_exits(run, field, known.values_of(field, kind), 0, pairs, edit exits)
  if not exits.any(exit => exit.is_due) { return none }

  var shared = copy known
  if kind == :category {
    for edit exit in exits { exit.now = exit.start }
    if pairs == :every_pair and exits.size > 2 { set_groups(edit exits, field, edit shared) }
  } else {
    exits.sort_with(is_lower)
  }

  Pairing { field, known: shared, exits }
}

fn list_exits<Outcome: Owned + Copy>(
  run: Tree<Outcome>,
  field: Str,
  take values: ValueSet,
  depth: Int,
  pairs: Pairs,
  edit exits: List<Exit<Outcome>>,
) {
  if run is :split(node) and node.test.field == field {
    (yes, no) = values.split(node.test)
    list_exits(node.yes, field, yes, depth + 1, pairs, edit exits)
    list_exits(node.no, field, no, depth + 1, pairs, edit exits)
  } else {
    exits.push(Exit {
      tree: run,
      member: values.example(),
      is_due: pairs == :every_pair or run.has_test_of(field),
      start: Place { values: Frozen.of(values), depth },
    })
  }
}

// An exit that's only for missing values counts as the highest range.
fn is_lower<Outcome: Owned>(a: Exit<Outcome>, b: Exit<Outcome>) -> Bool {
  first = a.member?.number() else return false
  second = b.member?.number() else return true
  first.is_below(second)
}

// An exit that's asking again gets no group, since what it decides depends on whose values it has.
fn set_groups<Outcome: Owned + Copy + Equal>(
  edit exits: [Exit<Outcome>],
  field: Str,
  edit known: Known,
) {
  plain = List.filled_by(exits.size, at => at).filter(at => not exits[at].tree.has_test_of(field))
  groups = groups_of(plain.map(at => exits[at].tree), edit known)
  for i, at in plain { exits[at].group = groups[i] }
}

pub spec fn Pairing.exits_left(self) -> Int { max(@exits.size - @reached, 0) }

pub spec fn Pairing.partners_left(self) -> Int { @partners.size }

// Returns the next pair to try. If that's merged, `record_merge` has to be called before the next.
pub fn Pairing.next<Outcome: Owned + Equal>(edit self) -> Pair? {
  claim if result is not none {
    @exits_left() < (old self).exits_left()
      or (@exits_left() == (old self).exits_left()
        and @partners_left() < (old self).partners_left())
  }

  loop {
    if @partners.pop() is some(earlier) {
      later = @reached - 1
      (keeps_earlier, keeps_later) = (@could_stay(earlier, later), @could_stay(later, earlier))
      if not keeps_earlier and not keeps_later { continue }
      return Pair {
        earlier: Candidate {
          at: earlier,
          member: @exits[earlier].member,
          could_stay: keeps_earlier,
        },
        later: Candidate { at: later, member: @exits[later].member, could_stay: keeps_later },
      }
    }

    if @reached == @exits.size { return none }
    @partners = partners_of(@exits[@reached], @exits, @kept, @field, edit @known)
    @kept.push(@reached)
    @reached += 1
  }
}

// The deepest are tried first, since dropping one shortens the paths below it, which leaves those
// less room to move.
fn partners_of<Outcome: Owned + Equal>(
  exit: Exit<Outcome>,
  exits: [Exit<Outcome>],
  kept: [Size],
  field: Str,
  edit known: Known,
) -> List<Size> {
  // A range can only join the one before it. Categories and missing values can join any exit.
  near = if exit.member?.number() is none { kept } else { kept.last_items(1) }
  var partners = near.filter(at => look_alike(exits[at], exit, field, edit known))
  partners.sort_by(at => (exits[at].start.depth, -at))
  partners
}

fn look_alike<Outcome: Owned + Equal>(
  a: Exit<Outcome>,
  b: Exit<Outcome>,
  field: Str,
  edit known: Known,
) -> Bool {
  if not a.is_due and not b.is_due { return false }
  if a.group is some(group) and (b.group else group) != group { return false }

  // Merges may yet move either of them up, so both get the slack that suits the higher one.
  slack = max(slack_for(a.start, b.start), slack_for(b.start, a.start))

  // A leaf isn't tried in place of a test, which would be a leaf by now if it had just one outcome.
  // Finding that out would be slow at each test of a long list such as "refuse if any is set".
  match (a.tree, b.tree) {
    (:leaf(first), :leaf(second)) => first == second
    (:leaf(_), :split(_)) => covers(b.tree, a.tree, a.start.values, field, edit known, slack)
    (:split(_), :leaf(_)) => covers(a.tree, b.tree, b.start.values, field, edit known, slack)
    (:split(_), :split(_)) => covers(a.tree, b.tree, b.start.values, field, edit known, slack)
      or covers(b.tree, a.tree, a.start.values, field, edit known, slack)
  }
}

fn Pairing.could_stay<Outcome: Owned + Equal>(edit self, keeper: Size, other: Size) -> Bool {
  (some(to), some(from)) = (@exits[keeper].now, @exits[other].now) else return true
  (kept, dropped, slack) = (@exits[keeper], @exits[other], slack_for(to, from))

  // Its own values go first, since those that it has taken on may be very many.
  covers(kept.tree, dropped.tree, dropped.start.values, @field, edit @known, slack)
    and covers(kept.tree, dropped.tree, from.values, @field, edit @known, slack)
}

// How many more tests the keeper's branch may have for an input than the other's did. That's what
// the input saves by moving, and one more in case the test that's dropped is above both.
fn slack_for(keeper: Place, other: Place) -> Int { other.depth - keeper.depth + 1 }

// Whether `keeper` can do the job that `other` does for these values of the field.
fn covers<Outcome: Owned + Equal>(
  keeper: Tree<Outcome>,
  other: Tree<Outcome>,
  values: Frozen<ValueSet>,
  field: Str,
  edit known: Known,
  slack: Int,
) -> Bool {
  known.set(field, values)
  can_stand_in(keeper, other, edit known, slack)
}

// Notes that the last pair was merged, which left this run.
pub fn Pairing.record_merge(edit self, keeper: Size, gone: Size, run: Run<Outcome>) {
  claim @exits_left() == (old self).exits_left() and @partners_left() <= (old self).partners_left()

  _ = @kept.remove(@kept.find_last_where(at => at == gone) else panic("it was still there"))
  if gone == @reached - 1 { @partners.clear() }

  dropped = @exits[gone].now.take() else return
  @known.set(@field, dropped.values)  // If it held the keeper's values, those would be copied.
  edit grown = @exits[keeper].now else panic("the keeper is still there")
  had = replace(edit grown.values, dropped.values)
  grown.values = Frozen.of(had.into_owned().joined_to(dropped.values.value))

  // The depths are in the order that the run shows its exits, as categories are here.
  var depths = run.depths()
  for edit exit in reverse @exits {
    if edit exit.now is some(place) {
      place.depth = depths.pop() else panic("the run has this exit")
    }
  }
}
