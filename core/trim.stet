// Leaves out the answers that a settled test's reason can do without.

import ./known { Known }
import ./removal { Branch, Reason, Removal, times_reported }
import ./tree { Side, Test, Tree }
import ./value { Value }
import ./value_set { ValueSet }

// This comes after `restate`, when each reason is about the original's tests.
pub fn trim_reasons<Outcome: Owned>(
  original: Tree<Outcome>,
  known: Known,
  edit removals: List<Removal>,
) {
  claim removals.size == old removals.size
  claim every label: Text {
    times_reported(removals, label) == times_reported(old removals, label)
  }

  var labels = Set<Text>(), tests = Map<Text, Test>()
  for removal in removals {
    if removal.reason is :settled(_, because) | :settled_by_declaration(_, because, _) {
      for branch in because { labels.add(branch.label) }
    }
  }

  find_tests(original, labels, edit tests)
  for at in 0..removals.size {
    if trimmed(removals[at], known, tests) is some(reason) { removals[at].reason = reason }
  }
}

fn find_tests<Outcome: Owned>(tree: Tree<Outcome>, labels: Set<Text>, edit tests: Map<Text, Test>) {
  :split(node) = tree else return
  if labels.has(node.test.label) { tests[node.test.label] = node.test }
  find_tests(node.yes, labels, edit tests)
  find_tests(node.no, labels, edit tests)
}

// It's none if the test wasn't settled.
fn trimmed(removal: Removal, known: Known, tests: Map<Text, Test>) -> Reason? {
  test = removal.test
  kind = test.condition.kind()
  match removal.reason {
    :settled(answer, because) =>
      :settled(answer, needed_of(because, tests, test, answer, ValueSet.all(kind)))
    :settled_by_declaration(answer, because, field) => {
      fewer = needed_of(because, tests, test, answer, known.declared_values(field, kind))
      :settled_by_declaration(answer, fewer, field)
    }
    :unreachable(_) | :joined(..) | :redundant(_) => none
  }
}

fn needed_of(
  because: [Branch],
  tests: Map<Text, Test>,
  test: Test,
  answer: Side,
  take possible: ValueSet,
) -> List<Branch> {
  answers = because.map(branch => Answer {
    test: tests.get(branch.label) else panic("the original has this test"),
    side: branch.side,
  })

  needed(answers, possible.split_toward(test, answer.other()).0).map(at => because[at])
}

// An earlier answer about the settled test's field.
data Answer { test: read Test, side: Side }

spec fn Answer.allows(self, value: Value?) -> Bool { @test.answer(value) == @side }

// Returns the positions of the answers that are needed to rule out the `doubtful` values. Where
// there's a choice, the earliest is left out.
fn needed(answers: [Answer], take doubtful: ValueSet) -> List<Size> {
  claim every at in result { at < answers.size }

  // They rule out as many of those values as all the answers do.
  claim every value: Value? {
    if (old doubtful).has(value) and every at in result { answers[at].allows(value) } {
      every answer in answers { answer.allows(value) }
    }
  }

  // Each rules out one that none of the others does.
  claim every at in result {
    any value: Value? {
      (old doubtful).has(value)
        and every other in result { answers[other].allows(value) == (other != at) }
    }
  }

  var allowed = ValueSet.all(doubtful.kind()), kept = List<Size>()
  shares = last_ruled_out(answers, doubtful)
  for at, answer in answers {
    invariant every i in kept { i < at }
    invariant every value: Value? {
      allowed.has(value) == every i in kept { answers[i].allows(value) }
    }

    invariant every value: Value? {
      if allowed.has(value) {
        every i in 0..at { not shares[i].has(value) }
      }
    }

    invariant every i in kept {
      any value: Value? {
        shares[i].has(value) and every j in kept { j >= i or answers[j].allows(value) }
      }
    }

    if shares[at].overlaps(allowed) {
      kept.push(at)
      allowed = allowed.split_toward(answer.test, answer.side).0
    }
  }

  kept
}

spec fn allow_from(answers: [Answer], first: Int, value: Value?) -> Bool {
  every at, answer in answers { at < first or answer.allows(value) }
}

spec fn is_share(share: ValueSet, at: Int, answers: [Answer], values: ValueSet) -> Bool {
  0 <= at < answers.size and every value: Value? {
    share.has(value)
      == (values.has(value)
        and not answers[at].allows(value)
        and allow_from(answers, at + 1, value))
  }
}

// For each answer, the values that it rules out and no later one does.
fn last_ruled_out(answers: [Answer], take values: ValueSet) -> List<ValueSet> {
  claim result.size == answers.size
  claim every at, share in result { is_share(share, at, answers, old values) }
  claim every value: Value? {
    if (old values).has(value) and every share in result { not share.has(value) } {
      allow_from(answers, 0, value)
    }
  }

  var left = take values, shares = List<ValueSet>()
  for at, answer in reverse answers {
    invariant shares.size == answers.size - at
    invariant every i, each in shares { is_share(each, answers.size - 1 - i, answers, old values) }
    invariant every value: Value? {
      left.has(value) == ((old values).has(value) and allow_from(answers, at, value))
    }

    invariant every value: Value? {
      if (old values).has(value) and every each in shares { not each.has(value) } {
        left.has(value)
      }
    }

    (allowed, share) = left.split_toward(answer.test, answer.side)
    shares.push(share)
    left = allowed
  }

  shares.reverse()
  shares
}
