// The tests that were removed, and why.

import ./tree { Side, Split, Test, Tree }

pub data Removal { test: Test, reason: Reason }

// One branch of the test that has this label.
pub data Branch { label: Text, side: Side }

// Where there are declarations, these speak of the allowed inputs.
pub type Reason =
  // Every input that gets to the test has this answer, since it has taken those earlier branches.
  // That's true of the tests as the user wrote them.
  | settled(answer: Side, because: List<Branch>)
  // The same, but the answers on its path aren't enough without this field's declaration.
  | settled_by_declaration(answer: Side, because: List<Branch>, field: Text)
  // The test is under a branch that no input takes.
  | unreachable(under: Branch)
  // The inputs that took this side of the test now take `into`, which gives them the same outcomes.
  // The tests with the labels in `rewritten` were changed to send them there.
  | joined(side: Side, into: Branch, rewritten: List<Text>)
  // The test is under a branch that was joined to another.
  | redundant(under: Branch)

pub Branch is Shown {
  fn text(self) -> Text { "the {@side} branch of {@label}" }
}

pub Reason is Shown {
  fn text(self) -> Text {
    match self {
      :settled(answer, []) => "the answer is {answer} for every input"
      :settled(answer, because) => "the answer is always {answer}, since {answers(because)}"
      :settled_by_declaration(answer, because, field) => {
        more = if because.is_empty() { "" } else { " and since {answers(because)}" }
        "the answer is always {answer}, by the declaration of {field}{more}"
      }
      :unreachable(under) => "it's under {under}, which no input takes"
      :joined(side, into, rewritten) => {
        how = if rewritten.is_empty() { "" } else { ", by changing {rewritten.join(" and ")}" }
        "its {side} branch was joined to {into}, which gives the same outcomes{how}"
      }
      :redundant(under) => "it's under {under}, which was joined to another"
    }
  }
}

fn answers(branches: [Branch]) -> Text {
  branches.map(branch => "{branch.label} was {branch.side}").join(" and ")
}

pub Removal is Shown {
  fn text(self) -> Text { "{@test}; {@reason}" }
}

// Reports a settled test, and the tests of the branch that no input takes. `explain_settled` turns
// the shortlist into the test's reason.
pub fn report_settled<Outcome: Owned>(
  node: Split<Outcome>,
  answer: Side,
  take shortlist: List<Branch>,
  edit removals: List<Removal>,
) {
  claim removals.size == old removals.size + 1 + node.branch(answer.other()).tests()

  removals.push(Removal { test: node.test, reason: :settled(answer, shortlist) })
  dead = Branch { label: node.test.label, side: answer.other() }
  report_all(node.branch(dead.side), :unreachable(dead), edit removals)
}

// Reports every test of a branch that's being dropped.
pub fn report_all<Outcome: Owned>(
  tree: Tree<Outcome>,
  reason: Reason,
  edit removals: List<Removal>,
) {
  claim removals.size == old removals.size + tree.tests()
  claim every label: Text {
    times_reported(removals, label)
      == times_reported(old removals, label) + tree.tests_labeled(label)
  }

  :split(node) = tree else return
  removals.push(Removal { test: node.test, reason: copy reason })
  report_all(node.yes, reason, edit removals)
  report_all(node.no, reason, edit removals)
}

pub spec fn times_reported(removals: [Removal], label: Text) -> Int {
  removals.count(removal => removal.test.label == label)
}

// Whether the removals that were added are for just the tests that `before` has and `after` lacks.
pub spec fn reports_the_difference<Outcome: Owned>(
  earlier: [Removal],
  removals: [Removal],
  before: Tree<Outcome>,
  after: Tree<Outcome>,
) -> Bool {
  every label: Text {
    times_reported(removals, label) - times_reported(earlier, label)
      == before.tests_labeled(label) - after.tests_labeled(label)
  }
}
