// Says why each settled test is settled.
//
// A reason has to be true of the tests as the user wrote them, so they're all made last, in one
// walk of the user's tree. That walk can't tell which answers were still being asked when a test
// was removed. So until then, its removal holds those that settled it, as a *shortlist*.

import ./causes { causes, doubtful_values, pick }
import ./known { Known }
import ./removal { Branch, Reason, Removal, times_reported }
import ./trail { Step, Trail }
import ./tree { Side, Test, Tree }
import ./value { Value }
import ./value_set { ValueSet }

// `path` has the answers about the test's field as it's removed. The list is empty if they aren't
// enough.
pub fn shortlist(test: Test, answer: Side, path: [Step]) -> List<Branch> {
  doubtful = doubtful_values(test, answer, ValueSet.all(test.condition.kind()))
  picks = pick(path, doubtful) else return []
  picks.map(each => path[each.at].branch())
}

// Replaces each settled test's shortlist by its reason.
pub fn explain_settled<Outcome: Owned>(
  original: Tree<Outcome>,
  known: Known,
  edit removals: List<Removal>,
) {
  claim removals.size == old removals.size
  claim every label: Text {
    times_reported(removals, label) == times_reported(old removals, label)
  }

  var reworded = Set<Text>(), settled = Map<Text, Settled>()
  for at, removal in removals {
    if removal.reason is :joined(_, _, rewritten) { reworded.extend(rewritten) }
    :settled(answer, listed) = removal.reason else continue

    // An answer to a test that a join had reworded says nothing of the user's own test.
    has_shortlist = not listed.is_empty() and not listed.any(branch => reworded.has(branch.label))
    settled[removal.test.label] = Settled { at, answer, has_shortlist }
  }

  if settled.is_empty() { return }
  var trail = Trail()
  explain_below(original, known, settled, edit trail, edit removals)
}

// `at` is its position among the removals. With no shortlist, its whole path is searched.
data Settled { at: Size, answer: Side, has_shortlist: Bool }

fn explain_below<Outcome: Owned>(
  tree: Tree<Outcome>,
  known: Known,
  settled: Map<Text, Settled>,
  edit trail: Trail,
  edit removals: List<Removal>,
) {
  claim removals.size == old removals.size
  claim every label: Text {
    times_reported(removals, label) == times_reported(old removals, label)
  }

  :split(node) = tree else return
  removed = settled.get(node.test.label)
  if removed is some(Settled { at, answer, has_shortlist }) {
    path = trail.about(node.test.field)
    reason = if has_shortlist and removals[at].reason is :settled(_, listed) {
      explain(node.test, answer, steps_of(listed, path), known)
    } else {
      explain(node.test, answer, path, known)
    }

    removals[at].reason =
      reason else panic("a join only adds to the values that reach a test below it")
  }

  test = Frozen.of(node.test)
  for side in Side.all {
    // The tests that no input reaches aren't reported as settled.
    if node.branch(side) is :leaf(_) or removed?.answer == side.other() { continue }
    trail.push(Step { test, side })
    explain_below(node.branch(side), known, settled, edit trail, edit removals)
    trail.pop(test.field)
  }
}

// Finds some of the path's answers, which are listed in its order.
fn steps_of(listed: [Branch], path: [Step]) -> List<Step> {
  var steps = List<Step>(), end = path.size
  for branch in reverse listed {
    end = path[..end].find_last_where(step => step.test.label == branch.label)
      else panic("a test's path only loses answers")
    steps.push(path[end])
  }

  steps.reverse()
  steps
}

// `path` has answers about the test's field. This only turns to the field's declaration if they
// aren't enough, and it's none if both aren't.
fn explain(test: Test, answer: Side, path: [Step], known: Known) -> Reason? {
  claim if every value: Value? {
    if known.declares(test.field, value) and every step in path { step.allows(value) } {
      test.answer(value) == answer
    }
  } {
    result is not none
  }

  // A reason's answers are on the path, and settle the test, with the declaration if it says so.
  claim every value: Value? {
    match result {
      none => true
      some(:settled(given, because)) => {
        given == answer
          and is_on(path, because)
          and if fits(path, because, value) { test.answer(value) == answer }
      }
      some(:settled_by_declaration(given, because, field)) => {
        given == answer
          and field == test.field
          and is_on(path, because)
          and if known.declares(field, value) and fits(path, because, value) {
            test.answer(value) == answer
          }
      }
      else => false
    }
  }

  // It only rests on the declaration if some value fits the whole path and gets the other answer.
  claim if result is some(:settled_by_declaration(..)) {
    any value: Value? {
      test.answer(value) != answer and every step in path { step.allows(value) }
    }
  }

  kind = test.condition.kind()
  if causes(path, doubtful_values(test, answer, ValueSet.all(kind))) is some(kept) {
    return :settled(answer, kept.map(at => path[at].branch()))
  }

  declared = known.declared_values(test.field, kind)
  kept = try causes(path, doubtful_values(test, answer, declared))
  :settled_by_declaration(answer, kept.map(at => path[at].branch()), test.field)
}

spec fn is_on(path: [Step], picked: [Branch]) -> Bool {
  every branch in picked {
    any step in path { step.branch() == branch }
  }
}

// Whether the value gives the picked answers.
spec fn fits(path: [Step], picked: [Branch], value: Value?) -> Bool {
  every step in path { not picked.has(step.branch()) or step.allows(value) }
}
