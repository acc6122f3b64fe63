// A plain reading of when two branches can be joined. It calls none of the package's logic.

import decisions { Branch, Input, Side, Tree }
import ./model { first_test, side_of, subtree, takes, test_at, tests_of, walk }

// What a join would do.
pub data Join { tests_dropped: Int, tests_rewritten: Int }

// Returns none unless the inputs at the end of the route `from` can be sent to the end of `into`.
pub fn try_join(tree: Tree<Int>, from: [Branch], into: [Branch], inputs: [Input]) -> Join? {
  gone = from[from.size - 1].label
  depth = into.count(step => step.label != gone)
  moved = inputs.filter(input => takes(tree, from, input))
  for input in moved {
    (was, now) = (walk(tree, input), walk(subtree(tree, into), input))
    if now.outcome != was.outcome or depth + now.route.size > was.route.size { return none }
  }

  var tests_rewritten = 0
  for i, step in into {
    test = test_at(tree, into[..i])
    if step.label == gone or moved.all(input => side_of(test, input) == step.side) { continue }

    arriving =
      inputs.filter(input => takes(tree, into[..i], input) and not takes(tree, from, input))
    answers =
      moved.map(input => (input, step.side)) + arriving.map(input => (input, side_of(test, input)))

    if not fits_one_test(test.field, answers) { return none }
    tests_rewritten += 1
  }

  Join { tests_dropped: 1 + tests_of(subtree(tree, from)).size, tests_rewritten }
}

// Any categories can be listed, but a threshold's answer only changes once as its number rises.
fn fits_one_test(field: Str, answers: [(Input, Side)]) -> Bool {
  var sides = answers
    .filter_map(((input, side)) => (try rank(input, field), side))
    .sorted_by(pair => pair.0)
    .map(pair => pair.1)

  sides.dedup()
  sides.size <= 2
}

// Puts the inputs in the order of this field's numbers. It's none for a category or a missing
// value.
pub fn rank(input: Input, field: Str) -> F64? {
  match try input.get(field) {
    :whole(n) => F64(n)
    :real(x) => x
    :category(_) => none
  }
}

// For each stretch of consecutive tests of one field, the routes to the branches where it ends.
pub fn runs_of(tree: Tree<Int>) -> List<List<List<Branch>>> { runs_from(tree, []) }

fn runs_from(tree: Tree<Int>, route: [Branch]) -> List<List<List<Branch>>> {
  first = first_test(subtree(tree, route)) else return []
  ends = ends_of(tree, route, first.field)
  [ends] + ends.flat_map(end => runs_from(tree, end))
}

fn ends_of(tree: Tree<Int>, route: [Branch], field: Str) -> List<List<Branch>> {
  if first_test(subtree(tree, route)) is some(test) and test.field == field {
    return Side.all.flat_map(
      side => ends_of(tree, route + [Branch { label: test.label, side }], field)
    )
  }

  [copy route]
}
