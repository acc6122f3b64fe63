// Times the simplifying of one large tree, and checks the result.

import ../decisions { Declaration, Tree, simplify_with }

pub fn check(
  name: Str,
  tree: Tree<Int>,
  expected_tests: Int?,
  declarations: [Declaration] = [],
) -> ignorable Duration {
  start = Clock.monotonic()
  result = simplify_with(tree, declarations)
  time = Clock.monotonic() - start

  (before, after) = (tree.test_count(), result.tree.test_count())
  Console.print("{name}: {before} tests became {after}, in {time}")
  if expected_tests is some(count) and after != count { panic("expected {count} tests") }
  for example in result.examples {
    if tree.decide(example.input) != example.outcome { panic("an outcome has changed") }
    if result.decide(example.input) != example.outcome { panic("an example is wrong") }
  }

  time
}

// The limit comes from README.md.
pub fn check_in_seconds(
  name: Str,
  tree: Tree<Int>,
  expected_tests: Int?,
  declarations: [Declaration] = [],
  limit: Duration = 10s,
) {
  if check(name, tree, expected_tests, declarations) > limit { panic("too slow: {name}") }
}
