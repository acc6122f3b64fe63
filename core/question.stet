// A test with an index of its categories, so that a long list isn't searched at each use.

import ./tree { Side, Test }
import ./value { Value }
import ./value_set { ValueSet }

pub type Question { pub readonly test: Test, names: Set<Text> }
  claim every name: Text {
    if @test.condition.listing() is some((listed, _)) { @names.has(name) == listed.has(name) }
  }

pub fn Question.new(take test: Test) -> Question {
  names = if test.condition.listing() is some((listed, _)) { Set.of(listed) } else { Set<Text>() }
  Question { test, names }
}

// The branch for the categories that it lists. It's none for numbers.
pub fn Question.listed_side(self) -> Side? { (try @test.condition.listing()).1 }

pub fn Question.answer(self, value: Value?) -> Side {
  claim result == @test.answer(value)

  if value is some(:category(name)) and @listed_side() is some(side) {
    if @names.has(name) { side } else { side.other() }
  } else {
    @test.answer(value)
  }
}

// Whether the values are some categories that it doesn't list, and all go to this side.
pub fn Question.passes_on(self, values: ValueSet, side: Side) -> Bool {
  claim every value: Value? {
    if result and values.has(value) { @test.answer(value) == side }
  }

  values.present is :only(names)
    and @listed_side() == side.other()
    and (@test.missing == side or not values.has_missing)
    and not @names.has_any(names)
}

// Returns the values that go to its listed side.
pub fn Question.listed_among(self, values: ValueSet) -> ValueSet {
  require values.kind() == :category
  claim every value: Value? {
    if values.has(value) and @listed_side() == @test.answer(value) { result.has(value) }
  }

  var names = copy @names
  names.retain(name => values.has(:category(name)))
  ValueSet {
    present: :only(names),
    has_missing: values.has_missing and @listed_side() == @test.missing,
  }
}

// Returns the values that go to this side.
pub fn Question.narrow(self, take values: ValueSet, side: Side) -> ValueSet {
  claim every value: Value? {
    result.has(value) == ((old values).has(value) and @test.answer(value) == side)
  }

  if @passes_on(values, side) { values } else { values.split_toward(@test, side).0 }
}
