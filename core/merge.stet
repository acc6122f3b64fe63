// Merges two exits of a run.
//
// A *run* is a test together with the tests of the same field that follow it directly, and its
// *exits* are the branches where it ends. Each of the field's values leads to one exit, so a value
// serves to name an exit, and goes on naming it while the run is changed around it.

import ./compare { can_stand_in }
import ./known { Known }
import ./redirect { redirect }
import ./tree { Side, Split, Test, Tree, split_with }
import ./value { Input, Value }
import ./value_set { ValueSet }

// An exit that has been cut off, along with the test that led to it.
pub data Dropped<Outcome: Owned> {
  test: Test,
  side: Side,
  exit: Tree<Outcome>,
  values: ValueSet,  // The values that led to it.
  depth: Int,        // How many of the run's tests they met.
}

pub spec fn Dropped.tests_labeled(self, label: Text) -> Int {
  Int(@test.label == label) + @exit.tests_labeled(label)
}

// Whether its tests are just the ones that `before` has and `after` lacks.
pub spec fn Dropped.is_the_difference(self, before: Tree<Outcome>, after: Tree<Outcome>) -> Bool {
  every label: Text {
    @tests_labeled(label) == before.tests_labeled(label) - after.tests_labeled(label)
  }
}

pub data Merge<Outcome: Owned> {
  run: Tree<Outcome>,
  dropped: Dropped<Outcome>,
  rewritten: List<Text>,  // The labels of the tests that had to change.
}

// Drops the exit for the value `from`, and sends its inputs to the exit for `into`. It's none if
// that would change an outcome or lengthen a path, or the run's tests can't send them there.
pub fn merge<Outcome: Owned + Copy + Equal>(
  run: Tree<Outcome>,
  known: Known,
  from: Value?,
  into: Value?,
) -> Merge<Outcome>? {
  claim every input: Input {
    if result is some(merged) and known.has(input) { merged.run.stands_in_for(run, input, 0) }
  }

  claim if result is some(merged) {
    merged.run.tests() == run.tests() - 1 - merged.dropped.exit.tests()
      and merged.run.asks_no_more_than(run)
      and merged.dropped.is_the_difference(run, merged.run)
  }

  // It names each test that it changes.
  claim every test: Test {
    if result is some(merged) and merged.run.has_test(test) {
      run.has_test(test) or merged.rewritten.has(test.label)
    }
  }

  :split(top) = run else return none
  field = top.test.field
  arriving = known.values_of(field, top.test.condition.kind())
  (rest, dropped) = drop_exit(run, field, copy arriving, from)

  var rewritten = List<Text>()
  request = Request { field, known, dropped, into }
  merged = try take_over(rest, request, arriving, dropped.depth, edit rewritten)
  Merge { run: merged, dropped, rewritten }
}

// Returns the run without the exit for this value, which is right for all other values.
fn drop_exit<Outcome: Owned + Copy + Equal>(
  run: Tree<Outcome>,
  field: Str,
  take arriving: ValueSet,
  value: Value?,
) -> (Tree<Outcome>, Dropped<Outcome>) {
  proved require run is :split(top) and top.test.field == field
  claim result.0.asks_no_more_than(run)
  claim result.0.tests() == run.tests() - 1 - result.1.exit.tests()
  claim result.1.is_the_difference(run, result.0)
  claim every test: Test {
    if result.0.has_test(test) { run.has_test(test) }
  }

  claim every other: Value? {
    if result.1.values.has(other) { (old arriving).has(other) }
  }

  claim every input: Input {
    if result.1.values.has(input.get(field)) {
      result.1.exit.stands_in_for(run, input, -result.1.depth)
    } else if (old arriving).has(input.get(field)) {
      result.0.stands_in_for(run, input, 0)
    }
  }

  :split(node) = run else panic("a run starts with a test")
  side = node.test.answer(value)
  values = arriving.split_toward(node.test, side).0
  next = node.branch(side)
  other = node.branch(side.other())
  if not next.starts_with_test_of(field) {
    return (other, Dropped { test: node.test, side, exit: next, values, depth: 1 })
  }

  (rest, dropped) = drop_exit(next, field, values, value)
  depth = dropped.depth + 1
  (split_with(node.test, side, rest, other), Dropped { ..dropped, depth })
}

// The exit for the value `into` is asked to take over from one that was dropped.
data Request<Outcome: Owned> {
  field: Str,
  known: read Known,
  dropped: read Dropped<Outcome>,
  into: read Value?,
}

// Redirects each test on the way to that exit. The dropped values may meet `slack` more tests than
// the dropped exit itself had for them.
fn take_over<Outcome: Owned + Copy + Equal>(
  run: Tree<Outcome>,
  request: Request<Outcome>,
  take arriving: ValueSet,
  slack: Int,
  edit rewritten: List<Text>,
) -> Tree<Outcome>? {
  claim if result is some(merged) {
    merged.tests() == run.tests() and merged.asks_no_more_than(run)
  }

  claim every label: Text {
    if result is some(merged) { merged.tests_labeled(label) == run.tests_labeled(label) }
  }

  claim every label in old rewritten { rewritten.has(label) }
  claim every test: Test {
    if result is some(merged) and merged.has_test(test) {
      run.has_test(test) or rewritten.has(test.label)
    }
  }

  claim every input: Input {
    if result is some(merged) and request.known.has(input) {
      if request.dropped.values.has(input.get(request.field)) {
        merged.stands_in_for(request.dropped.exit, input, slack)
      } else if (old arriving).has(input.get(request.field)) {
        merged.stands_in_for(run, input, 0)
      }
    }
  }

  dropped = request.dropped
  if run is :split(node) and node.test.field == request.field {
    side = node.test.answer(request.into)
    test = try redirect(node.test, arriving, dropped.values, side)
    if test != node.test { rewritten.push(test.label) }
    values = arriving.split_toward(node.test, side).0
    branch = try take_over(node.branch(side), request, values, slack - 1, edit rewritten)
    return split_with(test, side, branch, node.branch(side.other()))
  }

  var known = request.known.given(request.field, dropped.values)
  if can_stand_in(run, dropped.exit, edit known, slack) { run } else { none }
}
