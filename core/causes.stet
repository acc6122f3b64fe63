// Finds the earlier answers that settle a test.
//
// The *doubtful* values are those that would give the test its other answer. One pass up the path
// picks the answers that rule them all out, and one pass down leaves out those that aren't needed.

import ./removal { Branch }
import ./tree { Side, Test }
import ./value { Value }
import ./value_set { ValueSet }

// An answer on the way to the test that's being looked at. The test is shared, since it may have a
// long list.
pub data Step { test: Frozen<Test>, side: Side }

pub spec fn Step.allows(self, field: Text, value: Value?) -> Bool {
  @test.field != field or @test.answer(value) == @side
}

pub fn Step.branch(self) -> Branch { Branch { label: @test.label, side: @side } }

// Returns the positions of the answers that settle a test, for the `possible` values of its field.
// It's none if the whole path isn't enough.
pub fn causes(test: Test, answer: Side, path: [Step], take possible: ValueSet) -> List<Size>? {
  claim (result is none) == any value: Value? {
    (old possible).has(value)
      and test.answer(value) != answer
      and every step in path { step.allows(test.field, value) }
  }

  // They're on the path, and are enough by themselves.
  claim if result is some(kept) {
    every at in kept { at < path.size }
  }

  claim every value: Value? {
    if result is some(kept)
        and (old possible).has(value)
        and every at in kept { path[at].allows(test.field, value) } {
      test.answer(value) == answer
    }
  }

  // Each rules out a doubtful value that none of the others does.
  claim if result is some(kept) {
    every at in kept {
      any value: Value? {
        (old possible).has(value)
          and test.answer(value) != answer
          and every other in kept { path[other].allows(test.field, value) == (other != at) }
      }
    }
  }

  needed(try pick(test, answer, path, possible), path, test)
}

// An answer's position on the path, and the doubtful values that it rules out and no later one
// does.
pub data Pick { at: Size, ruled_out: ValueSet }

// Goes up the path until no value is doubtful, and skips the answers that rule out none. The picks
// are in the path's order. It's none if some value is still doubtful at the top.
pub fn pick(test: Test, answer: Side, path: [Step], take possible: ValueSet) -> List<Pick>? {
  var doubtful = possible.split_toward(test, answer.other()).0, picks = List<Pick>()
  for at, step in reverse path {
    if doubtful.is_empty() { break }
    if step.test.field != test.field { continue }
    (left, ruled_out) = doubtful.split_toward(step.test, step.side)
    if not ruled_out.is_empty() { picks.push(Pick { at, ruled_out }) }
    doubtful = left
  }

  // Any value that's left shows that the path isn't enough.
  if doubtful.has(doubtful.example()) { return none }
  picks.reverse()
  picks
}

// Leaves out each pick whose values the earlier ones that are kept rule out too. So where there's a
// choice, the earliest is left out.
fn needed(picks: [Pick], path: [Step], test: Test) -> List<Size> {
  var allowed = ValueSet.all(test.condition.kind()), kept = List<Size>()
  for Pick { at, ruled_out } in picks {
    if ruled_out.overlaps(allowed) {
      kept.push(at)
      allowed = allowed.split_toward(path[at].test, path[at].side).0
    }
  }

  kept
}
