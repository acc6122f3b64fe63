import ../tests/helpers/builders { a, b, below, c }
import ../tests/helpers/model { every_input, field_mixes, random_tree, walk }
import ./tree { split }

fn stands_in<Outcome: Owned + Equal>(
  keeper: Tree<Outcome>,
  other: Tree<Outcome>,
  slack: Int = 0,
  take known: Known = Known.only(Map()),
) -> Bool {
  can_stand_in(keeper, other, edit known, slack)
}

test "trees that ask the same questions in another order stand in for each other" {
  x_first = below("x", 0, below("y", 0, a, b), below("y", 0, c, a))
  y_first = below("y", 0, below("x", 0, a, c), below("x", 0, b, a))
  expect stands_in(x_first, y_first) and stands_in(y_first, x_first)
}

test "trees that differ only on a missing value don't" {
  expect not stands_in(below("x", 0, a, b, missing: :yes), below("x", 0, a, b), 9)
}

test "a tree that's slower for some input needs slack" {
  x_first = below("x", 0, a, below("y", 0, a, b))
  y_first = below("y", 0, a, below("x", 0, a, b))
  expect not stands_in(x_first, y_first) and stands_in(x_first, y_first, 1)
  expect not stands_in(a, a, -1) and stands_in(a, below("x", 0, a, a), -1)
}

test "only the inputs that fit what's known are compared" {
  tree = below("x", 0, a, b)
  :split(node) = tree else panic("it has a test")
  :open(negative, rest) = Known.only(Map()).fork(node.test) else panic("nothing settles it")
  expect stands_in(a, tree, known: negative) and not stands_in(a, tree, known: rest)
}

// Gives most leaves the outcome 0, so that unrelated trees often decide alike.
fn mostly_zero(tree: Tree<Int>) -> Tree<Int> {
  match tree {
    :leaf(outcome) => :leaf(outcome / 3)
    :split(node) => split(node.test, mostly_zero(node.yes), mostly_zero(node.no))
  }
}

test "a tree stands in just if each input keeps its outcome, within the slack" (seed: u64) {
  fields = each(field_mixes)
  (keeper, other) =
    (mostly_zero(random_tree(seed, fields)), mostly_zero(random_tree(~seed, fields)))
  walks = every_input(fields).map(input => (walk(keeper, input), walk(other, input)))
  is_alike = walks.all(((new, was)) => new.outcome == was.outcome)
  needed =
    walks.map(((new, was)) => new.route.size - was.route.size).max() else panic("there are inputs")
  expect stands_in(keeper, other, needed) == is_alike
  expect not stands_in(keeper, other, needed - 1)
}
