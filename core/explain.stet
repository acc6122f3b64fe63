// Says why a test is settled.

import ./known { Known }
import ./removal { Branch, Reason, Removal, times_reported }
import ./tree { Side, Test, Tree }
import ./value { Value }
import ./value_set { ValueSet }

// An answer on the way to the test that's being looked at.
pub data Step { test: Test, side: Side }

pub spec fn Step.allows(self, field: Text, value: Value?) -> Bool {
  @test.field != field or @test.answer(value) == @side
}

spec fn Step.branch(self) -> Branch { Branch { label: @test.label, side: @side } }

spec fn is_on(path: [Step], picked: [Branch]) -> Bool {
  every branch in picked {
    any step in path { step.branch() == branch }
  }
}

// Whether the value gives the picked answers.
spec fn fits(path: [Step], picked: [Branch], field: Text, value: Value?) -> Bool {
  every step in path { not picked.has(step.branch()) or step.allows(field, value) }
}

// Only turns to the field's declaration if the path isn't enough. It's none if both aren't.
pub fn explain(test: Test, answer: Side, path: [Step], known: Known) -> Reason? {
  claim if every value: Value? {
    if known.declares(test.field, value) and every step in path { step.allows(test.field, value) } {
      test.answer(value) == answer
    }
  } {
    result is not none
  }

  // A reason's answers are on the path, and settle the test, with the declaration if it says so.
  claim every value: Value? {
    match result {
      none => true
      some(:settled(given, because)) => {
        given == answer
          and is_on(path, because)
          and if fits(path, because, test.field, value) { test.answer(value) == answer }
      }
      some(:settled_by_declaration(given, because, field)) => {
        given == answer
          and field == test.field
          and is_on(path, because)
          and if known.declares(field, value) and fits(path, because, field, value) {
            test.answer(value) == answer
          }
      }
      else => false
    }
  }

  // It only rests on the declaration if some value fits the whole path and gets the other answer.
  claim if result is some(:settled_by_declaration(..)) {
    any value: Value? {
      test.answer(value) != answer and every step in path { step.allows(test.field, value) }
    }
  }

  kind = test.condition.kind()
  if causes(test, answer, path, ValueSet.all(kind)) is some(because) {
    return :settled(answer, because)
  }

  because = try causes(test, answer, path, known.declared_values(test.field, kind))
  :settled_by_declaration(answer, because, test.field)
}

// Picks the earlier answers that settle a test. It starts from the values that would get the other
// answer, and goes up the path until they're all ruled out, skipping answers that rule out none.
fn causes(test: Test, answer: Side, path: [Step], take possible: ValueSet) -> List<Branch>? {
  // It finds some if the whole path is enough.
  claim if every value: Value? {
    if (old possible).has(value) and every step in path { step.allows(test.field, value) } {
      test.answer(value) == answer
    }
  } {
    result is not none
  }

  // The answers that it picks are on the path, and are enough by themselves.
  claim if result is some(picked) { is_on(path, picked) }
  claim every value: Value? {
    if result is some(picked)
        and (old possible).has(value)
        and fits(path, picked, test.field, value) {
      test.answer(value) == answer
    }
  }

  var doubtful = possible.split_toward(test, answer.other()).0
  var found = List<Branch>()
  for at, step in reverse path {
    invariant every branch in found {
      any later in path { later.branch() == branch }
    }

    invariant every value: Value? {
      if doubtful.has(value) {
        (old possible).has(value)
          and test.answer(value) != answer
          and every i in at..path.size { path[i].allows(test.field, value) }
      } else {
        not (old possible).has(value) or test.answer(value) == answer or any later in path {
          found.has(later.branch()) and not later.allows(test.field, value)
        }
      }
    }

    if doubtful.is_empty() { break }
    if step.test.field != test.field { continue }
    (left, ruled_out) = doubtful.split_toward(step.test, step.side)
    if not ruled_out.is_empty() {
      found.push(Branch { label: step.test.label, side: step.side })
    }

    doubtful = left
  }

  // Any value that's left shows that the path isn't enough.
  if doubtful.has(doubtful.example()) { none } else { found.reversed() }
}

// A test is explained by its path at the moment that it's removed, when a join may have reworded a
// test above it, and a removed test's answer may have been enough without the declaration. This
// explains such tests again, by their paths in the user's own tree.
pub fn restate<Outcome: Owned>(
  original: Tree<Outcome>,
  known: Known,
  edit removals: List<Removal>,
) {
  var reworded = Set<Text>(), due = Map<Text, Due>()
  for at, removal in removals {
    match removal.reason {
      :joined(_, _, rewritten) => reworded.extend(rewritten)
      :settled(answer, because) => if because.any(branch => reworded.has(branch.label)) {
        due[removal.test.label] = Due { at, answer }
      }
      :settled_by_declaration(answer, _, _) => due[removal.test.label] = Due { at, answer }
      :unreachable(_) | :redundant(_) => {}
    }
  }

  if due.is_empty() { return }
  var path = List<Step>()
  restate_below(original, known, due, edit path, edit removals)
}

// A settled test that's to be explained again, and its position among the removals.
data Due { at: Size, answer: Side }

fn restate_below<Outcome: Owned>(
  tree: Tree<Outcome>,
  known: Known,
  due: Map<Text, Due>,
  edit path: List<Step>,
  edit removals: List<Removal>,
) {
  claim removals.size == old removals.size
  claim every label: Text {
    times_reported(removals, label) == times_reported(old removals, label)
  }

  :split(node) = tree else return
  if due.get(node.test.label) is some(Due { at, answer }) {
    removals[at].reason = explain(node.test, answer, path, known)
      else panic("a join only adds to the values that reach a test below it")
  }

  path.push(Step { test: node.test, side: :yes })
  restate_below(node.yes, known, due, edit path, edit removals)
  path[path.size - 1].side = :no
  restate_below(node.no, known, due, edit path, edit removals)
  _ = path.pop()
}
