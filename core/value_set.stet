// Sets of the values that one field may have, and how a test divides one.

import ./range { Cut, Range, after, before }
import ./rest { Rest }
import ./tree { Condition, Side, Test }
import ./value { Kind, Value }

pub type Present = numbers(Range) | only(Set<Text>) | except(Set<Text>) | rest(Rest)
pub data ValueSet { present: Present, has_missing: Bool }

// A condition on numbers, as the place where it cuts them and the branch for the lower ones.
pub data Threshold { cut: Cut, lower: Side }

pub fn threshold_of(condition: Condition) -> Threshold? {
  match condition {
    :below(limit) => Threshold { cut: before(limit), lower: :yes }
    :at_most(limit) => Threshold { cut: after(limit), lower: :yes }
    :above(limit) => Threshold { cut: after(limit), lower: :no }
    :at_least(limit) => Threshold { cut: before(limit), lower: :no }
    :present(:whole) => Threshold { cut: Range.around(:whole(0)).from, lower: :no }
    :present(:real) => Threshold { cut: Range.around(:real(0.0)).from, lower: :no }
    :absent(:whole) => Threshold { cut: Range.around(:whole(0)).from, lower: :yes }
    :absent(:real) => Threshold { cut: Range.around(:real(0.0)).from, lower: :yes }
    :present(:category) | :absent(:category) | :one_of(_) | :none_of(_) => none
  }
}

// The numbers that go to this side.
pub fn Threshold.range(self, side: Side) -> Range {
  if side == @lower { Range.up_to(@cut) } else { Range.onward(@cut) }
}

pub fn Present.kind(self) -> Kind {
  if self is :numbers(range) { range.from.limit.kind() } else { :category }
}

pub fn Present.has(self, value: Value) -> Bool {
  match self {
    :numbers(range) => value.number() is some(number) and range.has(number)
    :only(names) => value is :category(name) and names.has(name)
    :except(names) => value is :category(name) and not names.has(name)
    :rest(left) => value is :category(name) and left.has(name)
  }
}

pub fn Present.is_empty(self) -> Bool {
  claim if result {
    every value: Value { not @has(value) }
  }

  match self {
    :numbers(range) => range.is_empty()
    :only(names) => names.is_empty()
    :except(_) => false
    :rest(left) => left.is_empty()
  }
}

// Returns the values that meet the condition, and those that don't.
fn Present.split(take self, condition: Condition) -> (Present, Present) {
  require @kind() == condition.kind()
  claim result.0.kind() == condition.kind() and result.1.kind() == condition.kind()
  claim if result.0.is_empty() and result.1.is_empty() { (old self).is_empty() }
  claim every value: Value {
    result.0.has(value) == ((old self).has(value) and condition.is_met_by(value))
  }

  claim every value: Value {
    result.1.has(value) == ((old self).has(value) and not condition.is_met_by(value))
  }

  if self is :numbers(range) and threshold_of(condition) is some(threshold) {
    yes: Present = :numbers(range.intersection(threshold.range(:yes)))
    no: Present = :numbers(range.intersection(threshold.range(:no)))
    prove if range.least() is some(least) { yes.has(least.value()) or no.has(least.value()) }
    return (yes, no)
  }

  var rest = take self
  match condition {
    :one_of(names) => {
      listed = rest.take_out(names)
      (listed, rest)
    }
    :none_of(names) => {
      listed = rest.take_out(names)
      (rest, listed)
    }
    :present(_) => (rest, :only(Set()))
    :absent(_) => (:only(Set()), rest)
    else => panic("a threshold is for numbers")
  }
}

// Removes these categories, and returns the ones that it had. This edits the set in place, so that
// a long chain of tests on one field doesn't copy it at every step.
fn Present.take_out(edit self, names: [Text]) -> Present {
  require @kind() == :category
  claim @kind() == :category and result.kind() == :category
  claim if @is_empty() and result.is_empty() { (old self).is_empty() }
  claim every value: Value {
    result.has(value) == ((old self).has(value) and value is :category(name) and names.has(name))
  }

  claim every value: Value {
    @has(value) == ((old self).has(value) and not result.has(value))
  }

  var taken = Set<Text>()
  match edit self {
    :only(kept) => for name in names {
      if kept.swap_remove(name) { taken.add(name) }
    }
    :except(excluded) => for name in names {
      if excluded.add(name) { taken.add(name) }
    }
    :rest(left) => for name in names {
      if left.remove(name) { taken.add(name) }
    }
    :numbers(_) => panic("a range has no categories")
  }

  :only(taken)
}

// Lists a set of categories that isn't endless.
pub fn Present.names(self) -> Set<Text> {
  claim every name: Text { result.has(name) == @has(:category(name)) }

  match self {
    :only(names) => names
    :rest(left) => left.names()
    :numbers(_) | :except(_) => panic("these can't be listed")
  }
}

// Undoes a split. Like that, it only visits the categories that the test listed.
fn Present.joined_to(take self, take other: Present) -> Present {
  require @kind() == other.kind()
  claim result.kind() == (old self).kind()
  claim every value: Value {
    if (old self).has(value) or (old other).has(value) { result.has(value) }
  }

  match (take self, take other) {
    (:numbers(first), :numbers(second)) => :numbers(first.span(second))
    (:only(first), :only(second)) => {
      :only(if first.size < second.size { second.union(first) } else { first.union(second) })
    }
    (:only(listed), :except(others)) | (:except(others), :only(listed)) => {
      var excluded = take others
      for name in listed { excluded.swap_remove(name) }
      :except(excluded)
    }
    (:only(listed), :rest(others)) | (:rest(others), :only(listed)) => {
      var left = take others
      left.put_back(listed)
      :rest(left)
    }
    else => panic("these aren't the two sides of a split")
  }
}

fn Present.example(self) -> Value? {
  claim (result is none) == @is_empty()
  claim if result is some(value) { @has(value) and value.kind() == @kind() }

  match self {
    :numbers(range) => (try range.example()).value()
    :only(names) => if names.is_empty() { none } else { :category(names.key_at(0)) }
    :except(names) => :category(unused_name(names))
    :rest(left) => @first_of(left.closed.value)
  }
}

// The first of these names that the set has.
pub fn Present.first_of(self, names: Set<Text>) -> Value? {
  claim if result is some(value) { @has(value) and value.kind() == :category }
  claim if result is none {
    every name in names { not @has(:category(name)) }
  }

  first_category(names, value => @has(value))
}

fn first_category(names: Set<Text>, fits: fn(Value) -> Bool) -> Value? {
  for name in names {
    value: Value = :category(name)
    if fits(value) { return value }
  }

  none
}

// A value that both sets have.
fn Present.shared_with(self, other: Present) -> Value? {
  require @kind() == other.kind()
  claim if result is some(value) { @has(value) and other.has(value) and value.kind() == @kind() }
  claim if result is none {
    every value: Value { not (@has(value) and other.has(value)) }
  }

  match (self, other) {
    (:numbers(first), :numbers(second)) => (try first.intersection(second).least()).value()
    (:only(names), _) => other.first_of(names)
    (_, :only(names)) => @first_of(names)
    (:except(first), :except(second)) => :category(unused_name(first.union(second)))
    (:rest(left), _) | (_, :rest(left)) =>
      first_category(left.closed.value, value => @has(value) and other.has(value))
    else => panic("these are of one kind")
  }
}

fn unused_name(used: Set<Text>) -> Text {
  claim not used.has(result)

  var name = "other", attempt = 1
  while used.has(name) {
    attempt += 1
    name = "other {attempt}"
  }

  name
}

pub fn ValueSet.all(kind: Kind) -> ValueSet {
  claim result.kind() == kind and not result.is_empty()
  claim every value: Value? { result.has(value) }

  present: Present = match kind {
    :whole => :numbers(Range.around(:whole(0)))
    :real => :numbers(Range.around(:real(0.0)))
    :category => :except(Set())
  }

  ValueSet { present, has_missing: true }
}

pub fn ValueSet.kind(self) -> Kind { @present.kind() }

// As in `Test.answer`, a value of the wrong kind counts as missing.
pub fn ValueSet.has(self, value: Value?) -> Bool {
  if value is some(given) and given.kind() == @kind() { @present.has(given) } else { @has_missing }
}

pub fn ValueSet.is_empty(self) -> Bool {
  claim if result {
    every value: Value? { not @has(value) }
  }

  not @has_missing and @present.is_empty()
}

pub fn ValueSet.overlaps(self, other: ValueSet) -> Bool {
  require @kind() == other.kind()
  claim result == any value: Value? { @has(value) and other.has(value) }

  value = @present.shared_with(other.present)  // If there's none, a missing value is tried.
  @has(value) and other.has(value)
}

// Returns the values that the test sends to its yes branch, and those that it sends to no.
pub fn ValueSet.split(take self, test: Test) -> (ValueSet, ValueSet) {
  require @kind() == test.condition.kind()
  claim result.0.kind() == test.condition.kind() and result.1.kind() == test.condition.kind()
  claim if result.0.is_empty() and result.1.is_empty() { (old self).is_empty() }
  claim every value: Value? {
    result.0.has(value) == ((old self).has(value) and test.answer(value) == :yes)
  }

  claim every value: Value? {
    result.1.has(value) == ((old self).has(value) and test.answer(value) == :no)
  }

  ValueSet { present, has_missing } = take self
  (yes, no) = present.split(test.condition)
  (
    ValueSet { present: yes, has_missing: has_missing and test.missing == :yes },
    ValueSet { present: no, has_missing: has_missing and test.missing == :no },
  )
}

// Puts the two sides of a split together again.
pub fn ValueSet.joined_to(take self, take other: ValueSet) -> ValueSet {
  claim every value: Value? {
    if (old self).has(value) or (old other).has(value) { result.has(value) }
  }

  has_missing = @has_missing or other.has_missing
  ValueSet { present: (take @present).joined_to(take other.present), has_missing }
}

// Returns the values that the test sends to this side, and then the rest.
pub fn ValueSet.split_toward(take self, test: Test, side: Side) -> (ValueSet, ValueSet) {
  (yes, no) = @split(test)
  if side == :yes { (yes, no) } else { (no, yes) }
}

// Returns a member of the set. That's none, which stands for a missing value, only if there's no
// other.
pub fn ValueSet.example(self) -> Value? {
  claim @has(result) == not @is_empty()
  claim if result is some(value) { value.kind() == @kind() }

  @present.example()
}
