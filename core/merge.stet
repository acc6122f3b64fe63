// Merges two exits of a run.

import ./compare { can_stand_in }
import ./known { Known }
import ./question { Question }
import ./redirect { redirect }
import ./run { Run, junction }
import ./tree { Side, Test, Tree }
import ./value { Input, Value }
import ./value_set { ValueSet }

// An exit that has been cut off, along with the test that led to it.
pub data Dropped<Outcome: Owned> {
  test: Test,
  side: Side,
  exit: Tree<Outcome>,
  values: ValueSet,  // The values that led to it.
  depth: Int,        // How many of the run's tests they met.
}

pub spec fn Dropped.tests_labeled(self, label: Text) -> Int {
  Int(@test.label == label) + @exit.tests_labeled(label)
}

// Whether its tests are just the ones that `before` has and `after` lacks.
pub spec fn Dropped.is_the_difference(self, before: Tree<Outcome>, after: Tree<Outcome>) -> Bool {
  every label: Text {
    @tests_labeled(label) == before.tests_labeled(label) - after.tests_labeled(label)
  }
}

pub data Merge<Outcome: Owned> {
  run: Run<Outcome>,
  dropped: Dropped<Outcome>,
  rewritten: List<Text>,  // The labels of the tests that had to change.
}

// Drops the exit for the value `from`, and sends its inputs to the exit for `into`. It's none if
// that would change an outcome or lengthen a path, or the run's tests can't send them there.
pub fn merge<Outcome: Owned + Copy + Equal>(
  run: Run<Outcome>,
  known: Known,
  from: Value?,
  into: Value?,
) -> Merge<Outcome>? {
  claim every input: Input {
    if result is some(merged) and known.has(input) {
      merged.run.tree().stands_in_for(run.tree(), input, 0)
    }
  }

  claim if result is some(merged) {
    merged.run.tree().tests() == run.tree().tests() - 1 - merged.dropped.exit.tests()
      and merged.run.tree().asks_no_more_than(run.tree())
      and merged.dropped.is_the_difference(run.tree(), merged.run.tree())
  }

  // It names each test that it changes.
  claim every test: Test {
    if result is some(merged) and merged.run.tree().has_test(test) {
      run.tree().has_test(test) or merged.rewritten.has(test.label)
    }
  }

  :junction(top) = run else return none
  field = top.question.test.field
  arriving = known.values_of(field, top.question.test.condition.kind())

  // Starting from the few categories that a test lists saves ruling out those of each test above.
  candidates = if run.last_to_list(from) is some(question) {
    question.listed_among(arriving)
  } else {
    copy arriving
  }

  (rest, dropped) = drop_exit(run, field, candidates, from)

  var rewritten = List<Text>()
  request = Request { field, known, dropped, into }
  merged = try take_over(rest, request, arriving, dropped.depth, edit rewritten)
  Merge { run: merged, dropped, rewritten }
}

// Returns the run without the exit for this value, which is right for all other values. Of the
// values that arrive, only those for that exit have to be given.
fn drop_exit<Outcome: Owned + Copy + Equal>(
  run: Run<Outcome>,
  field: Str,
  take arriving: ValueSet,
  value: Value?,
) -> (Run<Outcome>, Dropped<Outcome>) {
  require run is :junction(top) and top.question.test.field == field
  claim result.0.tree().asks_no_more_than(run.tree())
  claim result.0.tree().tests() == run.tree().tests() - 1 - result.1.exit.tests()
  claim result.1.is_the_difference(run.tree(), result.0.tree())
  claim every test: Test {
    if result.0.tree().has_test(test) { run.tree().has_test(test) }
  }

  claim every other: Value? {
    if result.1.values.has(other) { (old arriving).has(other) }
  }

  claim every input: Input {
    if result.1.values.has(input.get(field)) {
      result.1.exit.stands_in_for(run.tree(), input, -result.1.depth)
    } else if (old arriving).has(input.get(field))
        or not run.has_one_exit_for(value, input.get(field)) {
      result.0.tree().stands_in_for(run.tree(), input, 0)
    }
  }

  :junction(node) = run else panic("a run starts with a test")
  side = node.question.answer(value)
  values = node.question.narrow(arriving, side)
  next = node.branch(side)
  other = node.branch(side.other())
  if next is :exit(exit) {
    return (other, Dropped { test: node.question.test, side, exit, values, depth: 1 })
  }

  (rest, dropped) = drop_exit(next, field, values, value)
  depth = dropped.depth + 1
  (junction(node.question, side, rest, other), Dropped { ..dropped, depth })
}

// The exit for the value `into` is asked to take over from one that was dropped.
data Request<Outcome: Owned> {
  field: Str,
  known: read Known,
  dropped: read Dropped<Outcome>,
  into: read Value?,
}

// Redirects each test on the way to that exit. The dropped values may meet `slack` more tests than
// the dropped exit itself had for them.
fn take_over<Outcome: Owned + Copy + Equal>(
  run: Run<Outcome>,
  request: Request<Outcome>,
  take arriving: ValueSet,
  slack: Int,
  edit rewritten: List<Text>,
) -> Run<Outcome>? {
  require not (run is :junction(top) and top.question.test.field != request.field)
  claim if result is some(merged) {
    merged.tree().tests() == run.tree().tests() and merged.tree().asks_no_more_than(run.tree())
  }

  claim every label: Text {
    if result is some(merged) {
      merged.tree().tests_labeled(label) == run.tree().tests_labeled(label)
    }
  }

  claim every label in old rewritten { rewritten.has(label) }
  claim every test: Test {
    if result is some(merged) and merged.tree().has_test(test) {
      run.tree().has_test(test) or rewritten.has(test.label)
    }
  }

  claim every input: Input {
    if result is some(merged) and request.known.has(input) {
      if request.dropped.values.has(input.get(request.field)) {
        merged.tree().stands_in_for(request.dropped.exit, input, slack)
      } else if (old arriving).has(input.get(request.field)) {
        merged.tree().stands_in_for(run.tree(), input, 0)
      }
    }
  }

  dropped = request.dropped
  match run {
    :exit(exit) => {
      var known = copy request.known
      known.set(request.field, Frozen.of(copy dropped.values))
      if can_stand_in(exit, dropped.exit, edit known, slack) { run } else { none }
    }
    :junction(node) => {
      side = node.question.answer(request.into)
      question = try redirected(node.question, arriving, dropped.values, side, edit rewritten)

      // Moving a list of categories doesn't depend on which others arrive.
      values = if dropped.values.present is :only(_) {
        arriving
      } else {
        node.question.narrow(arriving, side)
      }

      branch = try take_over(node.branch(side), request, values, slack - 1, edit rewritten)
      junction(question, side, branch, node.branch(side.other()))
    }
  }
}

fn redirected(
  question: Frozen<Question>,
  arriving: ValueSet,
  moved: ValueSet,
  side: Side,
  edit rewritten: List<Text>,
) -> Frozen<Question>? {
  if question.passes_on(moved, side) { return question }
  test = try redirect(question.test, arriving, moved, side)
  if test == question.test { return question }
  rewritten.push(test.label)
  Frozen.of(Question(test))
}
