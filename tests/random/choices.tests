// Which of two joined branches is kept, and what a join may write in a test.

import decisions { Branch, Input, Tree }
import ../helpers/joinable { rank, try_join }
import ../helpers/model { takes, tests_of }
import ../helpers/replay { replay, route_along }
import ../helpers/sample { each_sample }

test "each join keeps the better of its two branches" (seed: u64) {
  sample = each_sample(seed)
  inputs = sample.inputs()
  for change in replay(sample) {
    :joined(_, into, _) = change.removal.reason else continue
    (tree, dropped) = (change.before, change.dropped)
    kept = route_along(tree, into)
    made = try_join(tree, dropped, kept, inputs) else panic("the model allows no such join")
    other = try_join(tree, kept, dropped, inputs) else continue
    is_later = not comes_first(tree, change.removal.test.field, kept, dropped, inputs)
    expect (-made.tests_dropped, made.tests_rewritten, is_later)
      < (-other.tests_dropped, other.tests_rewritten, not is_later)
  }
}

// Whether the first route is for lower numbers than the second, or else is shown before it.
fn comes_first(
  tree: Tree<Int>,
  field: Str,
  first: [Branch],
  second: [Branch],
  inputs: [Input],
) -> Bool {
  match (lowest(tree, field, first, inputs), lowest(tree, field, second, inputs)) {
    (some(one), some(other)) => one < other
    (some(_), none) => true
    (none, some(_)) => false
    (none, none) => first[first.count(step => second.has(step))].side == :yes
  }
}

fn lowest(tree: Tree<Int>, field: Str, route: [Branch], inputs: [Input]) -> F64? {
  inputs
    .filter(input => takes(tree, route, input))
    .filter_map(input => rank(input, field))
    .min_by(x => x)
}

test "a rewritten test has only limits and categories that its field's tests had" (seed: u64) {
  sample = each_sample(seed)
  for change in replay(sample) {
    had = Set.of(mentioned(change.before))
    expect mentioned(change.after).all(each => had.has(each))
  }
}

// Each limit and category, with its field.
fn mentioned(tree: Tree<Int>) -> List<(Text, Text)> {
  tests_of(tree).flat_map(test => {
    words: List<Text> = match test.condition {
      :below(limit) | :at_most(limit) | :above(limit) | :at_least(limit) => ["{limit}"]
      :one_of(names) | :none_of(names) => names
      :present(_) | :absent(_) => []
    }

    words.map(word => (test.field, word))
  })
}
