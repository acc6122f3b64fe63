// Rewrites a test, so that some values take its other branch.

import ./range { Range }
import ./tree { Condition, Side, Test }
import ./value { Number, Value }
import ./value_set { Present, Threshold, ValueSet, threshold_of }

// Returns a test that sends `moved` to `side`, and the rest of `arriving` where they went before.
// It's none if no one test can, as when the ranges on that side would have a gap between them.
pub fn redirect(test: Test, arriving: ValueSet, moved: ValueSet, side: Side) -> Test? {
  require arriving.kind() == test.condition.kind() and moved.kind() == test.condition.kind()
  claim if result is some(new) {
    new.label == test.label
      and new.field == test.field
      and new.condition.kind() == test.condition.kind()
  }

  claim every value: Value? {
    if result is some(new) {
      if moved.has(value) {
        new.answer(value) == side
      } else if arriving.has(value) {
        new.answer(value) == test.answer(value)
      }
    }
  }

  condition = if (arriving.present, moved.present) is (:numbers(here), :numbers(range)) {
    try move_threshold(test.condition, here, range, side)
  } else if moved.present is :rest(_) {
    move_rest(test.condition, arriving.present, moved.present, side)
  } else {
    move_categories(test.condition, moved.present, side)
  }

  Test { ..test, condition, missing: if moved.has_missing { side } else { test.missing } }
}

fn move_threshold(condition: Condition, arriving: Range, moved: Range, side: Side) -> Condition? {
  require arriving.from.limit.kind() == condition.kind(),
    moved.from.limit.kind() == condition.kind()
  claim if result is some(new) { new.kind() == condition.kind() }
  claim every number: Number {
    if result is some(new) {
      if moved.has(number) {
        new.is_met_by(number.value()) == (side == :yes)
      } else if arriving.has(number) {
        new.is_met_by(number.value()) == condition.is_met_by(number.value())
      }
    }
  }

  current = threshold_of(condition) else panic("a test of numbers has a threshold")
  if moved.is_within(current.range(side)) { return condition }

  staying = arriving.intersection(current.range(side))
  leaving = arriving.intersection(current.range(side.other()))

  // A test is only given limits that the tree had, and a declared bound isn't one.
  ends = moved.without_bounds()
  raised = Threshold { cut: ends.to, lower: side }
  lowered = Threshold { cut: ends.from, lower: side.other() }
  for threshold in [raised, lowered] {
    sent = threshold.range(side)
    if staying.is_within(sent) and leaving.intersection(sent).is_within(moved) {
      return condition_of(threshold)
    }
  }

  none
}

fn condition_of(threshold: Threshold) -> Condition {
  claim result.kind() == threshold.cut.limit.kind()
  claim every number: Number {
    if number.kind() == result.kind() {
      result.is_met_by(number.value()) == threshold.range(:yes).has(number)
    }
  }

  limit = threshold.cut.limit
  if threshold.range(:no).is_empty() { return :present(limit.kind()) }
  if threshold.range(:yes).is_empty() { return :absent(limit.kind()) }
  match (threshold.lower, threshold.cut.is_after) {
    (:yes, false) => :below(limit)
    (:yes, true) => :at_most(limit)
    (:no, true) => :above(limit)
    (:no, false) => :at_least(limit)
  }
}

// Any set of categories can be listed, so this always works.
fn move_categories(condition: Condition, moved: Present, side: Side) -> Condition {
  require condition.kind() == :category, moved.kind() == :category
  claim result.kind() == :category
  claim every name: Text {
    result.is_met_by(:category(name))
      == if moved.has(:category(name)) {
        side == :yes
      } else {
        condition.is_met_by(:category(name))
      }
  }

  (names, listed) = condition.listing() else panic("a threshold is for numbers")
  (new_names, new_listed) = match moved {
    :only(some_names) if side == listed => (names + unlisted(some_names, names), listed)
    :only(some_names) => (names.filter(name => not some_names.has(name)), listed)
    // All but a few categories go to `side` now, so the list is of those that don't.
    :except(others) if side == listed => (unlisted(others, names), side.other())
    :except(others) => (names.filter(name => others.has(name)), listed)
    :numbers(_) | :rest(_) => panic("these are moved another way")
  }

  // `list_condition` would reword an empty list, and the join would report that as a change.
  if new_names == names and new_listed == listed { return condition }
  list_condition(new_names, new_listed)
}

// Moves what's left of a closed list. The tree may never have named those categories, so they
// aren't added to a test's list. It lists the ones that take its other branch instead.
fn move_rest(condition: Condition, arriving: Present, moved: Present, side: Side) -> Condition {
  require condition.kind() == :category
  claim result.kind() == :category
  claim every name: Text {
    if moved.has(:category(name)) {
      result.is_met_by(:category(name)) == (side == :yes)
    } else if arriving.has(:category(name)) {
      result.is_met_by(:category(name)) == condition.is_met_by(:category(name))
    }
  }

  (names, listed) = condition.listing() else panic("a threshold is for numbers")
  if side != listed {
    staying = names.filter(name => not moved.has(:category(name)))
    return if staying == names { condition } else { list_condition(staying, listed) }
  }

  left = moved.names()
  if unlisted(left, names).is_empty() { return condition }
  list_condition(unlisted(arriving.names().difference(left), names), side.other())
}

fn list_condition(take names: List<Text>, listed: Side) -> Condition {
  match (listed, names.is_empty()) {
    (:yes, false) => :one_of(names)
    (:yes, true) => :absent(:category)
    (:no, false) => :none_of(names)
    (:no, true) => :present(:category)
  }
}

fn unlisted(candidates: Set<Text>, names: [Text]) -> List<Text> {
  claim every name: Text {
    result.has(name) == (candidates.has(name) and not names.has(name))
  }

  candidates.difference(Set.of(names.filter(name => candidates.has(name)))).keys()
}
