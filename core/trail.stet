// The answers on the way to the test that's being looked at.

import ./removal { Branch }
import ./tree { Side, Test }
import ./value { Value }

// One answer. Its test is shared, since it may have a long list.
pub data Step { test: Frozen<Test>, side: Side }

pub spec fn Step.allows(self, value: Value?) -> Bool { @test.answer(value) == @side }

pub fn Step.branch(self) -> Branch { Branch { label: @test.label, side: @side } }

// Only answers about a test's own field can settle it, so each field's are kept apart.
pub type Trail { by_field: Map<Text, List<Step>> }

pub fn Trail.new() -> Trail { Trail { by_field: Map() } }

// The answers about one field, from the top down.
pub fn Trail.about(self, field: Str) -> [Step] {
  if @by_field.get(field) is some(steps) { steps } else { [] }
}

pub spec fn Trail.is_like(self, other: Trail) -> Bool {
  every field: Text { identical(@about(field), other.about(field)) }
}

pub fn Trail.push(edit self, take step: Step) {
  @by_field.get_or_insert(step.test.field, []).push(step)
}

// Changes the last answer about the field to no.
pub fn Trail.turn(edit self, field: Str) {
  edit steps = @by_field[field]
  steps[steps.size - 1].side = :no
}

// Takes back the last answer about the field.
pub fn Trail.pop(edit self, field: Str) { _ = @by_field[field].pop() }
