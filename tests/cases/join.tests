// Which branches are joined.

import decisions { Input, WrongKind, ask, leaf, simplify }
import ../helpers/builders { a, b, below, c, one_of, reasons, simplified }

test "a test whose branches are the same is removed, with one of the copies" {
  twin = below("y", 0, a, b)
  tree = below("x", 10, twin, twin)
  expect simplified(tree) == twin
  expect reasons(simplify(tree)) == [
    "#1: x < 10; its no branch was joined to the yes branch of #1, which gives the same outcomes",
    "#3: y < 0; it's under the no branch of #1, which was joined to another",
  ]
}

test "branches are joined if they only differ in how they're written" {
  mirrored = ask("y", :above(:whole(-1)), :yes, b, a)
  expect simplified(below("x", 10, below("y", 0, a, b), mirrored)) == below("y", 0, a, b)
}

test "copies of a branch are joined, even if each has a test that its own range settles" {
  twin = below("y", 0, below("x", 5, a, b), below("x", 15, b, c))
  expect simplified(below("x", 10, twin, twin)) == twin
  expect simplified(below("x", 10, twin, below("x", 20, twin, a))) == below("x", 20, twin, a)
}

test "a branch takes over before it loses the test that lets it" {
  general = below("y", 0, below("x", 5, a, b), c)
  expect simplified(below("x", 5, below("y", 0, a, c), general)) == general
}

test "a join leaves the other tests as they were written, if it can" {
  tree = below("x", 10, a, below("x", 20, a, b))
  expect reasons(simplify(tree)) == [
    "#1: x < 10; its yes branch was joined to the yes branch of #2, which gives the same outcomes",
  ]
}

test "the branch that leaves fewer tests is kept, whether it comes first or last" {
  // These two decide alike, and each can take over from the other.
  small = below("q", 0, below("p", 0, a, c), b)
  large = below("p", 0, below("q", 0, a, b), below("q", 0, c, b))
  expect simplified(below("x", 10, small, large)) == small
  expect simplified(below("x", 10, large, small)) == small
}

test "neighboring ranges on the two sides of a test are joined" {
  tree = below("x", 10, below("x", 5, b, a), below("x", 20, a, c))
  expect simplified(tree) == below("x", 20, below("x", 5, b, a), c)
  expect reasons(simplify(tree)) == [
    "#3: x < 20; its yes branch was joined to the no branch of #2, which gives the same outcomes, "
      + "by changing #1",
  ]
}

test "ranges that aren't neighbors stay apart" {
  tree = below("x", 10, a, below("x", 20, b, a))
  expect simplified(tree) == tree
}

test "categories with the same outcome are gathered in one test" {
  tree =
    one_of("x", ["p"], a, one_of("x", ["q"], b, one_of("x", ["r"], a, one_of("x", ["s"], b, c))))
  expect simplified(tree) == one_of("x", ["p", "r"], a, one_of("x", ["q", "s"], b, c))
}

test "a branch for missing values becomes a route if a range has the same outcome" {
  tree = ask("x", :absent(:whole), :yes, a, below("x", 10, a, b))
  expect simplified(tree) == below("x", 10, a, b, missing: :yes)
}

test "a branch that asks about the field again can do the other's job" {
  general = below("y", 0, below("x", 20, a, c), b)
  expect simplified(below("x", 10, below("y", 0, a, b), general)) == general
}

test "a branch that asks about the field again can take over from a leaf" {
  general = below("y", 0, one_of("x", ["p", "s"], a, b), one_of("x", ["p", "t"], a, c))
  tree = one_of("x", ["p", "q", "r"], one_of("x", ["q"], b, one_of("x", ["r"], c, a)), general)
  expect simplified(tree) == one_of("x", ["q", "r"], one_of("x", ["q"], b, c), general)
}

test "equivalent branches stay apart if joining them would lengthen a path" {
  p_first = below("p", 0, a, below("q", 0, a, below("r", 0, a, b)))
  r_first = below("r", 0, a, below("q", 0, a, below("p", 0, a, b)))
  tree = below("x", 10, p_first, r_first)
  expect simplified(tree) == tree
}

// README.md has this as a limit.
test "a join can ask an input about a new field, and so refuse a value of the wrong kind" {
  p_first = below("p", 0, a, below("q", 0, a, b))
  q_first = below("q", 0, a, below("p", 0, a, b))
  tree = below("x", 10, p_first, q_first)
  input: Input = Map.of_pairs([("x", :whole(10)), ("q", :whole(-1)), ("p", :category("n/a"))])
  expect tree.decide(input) == "A"
  expect simplified(tree).decide(input) fails WrongKind {
    field: "p",
    expected: :whole,
    found: :category,
  }
}

test "a join can expose another" {
  tree = below("x", 10, a, below("y", 0, below("x", 20, a, b), below("x", 20, a, b)))
  expect simplified(tree) == below("x", 20, a, b)
}

test "outcomes can be of any type that has ==" {
  tree = ask(
    "x",
    :below(:real(0.5)),
    :no,
    leaf(1.5),
    ask("x", :below(:real(0.75)), :no, leaf(1.5), leaf(2.0)),
  )
  expect "{simplify(tree).tree}" == "#2: x < 0.75\n  yes -> 1.5\n  no -> 2"
}

test "a test with an empty list isn't reworded by a join below it" {
  tree = one_of("x", [], a, one_of("x", ["p"], b, b), missing: :yes)
  expect simplified(tree) == one_of("x", [], a, b, missing: :yes)
  expect reasons(simplify(tree)) == [
    `#2: x in ["p"]; its no branch was joined to the yes branch of #2, which gives the same outcomes`,
  ]
}

test "a join that was too costly is made once a later one has shortened its path" {
  general = below("y", 0, below("x", 2, a, b), b)
  tree = below("x", 5, below("x", 1, below("y", 0, a, b), below("x", 3, general, c)), c)
  expect simplified(tree) == below("x", 3, general, c)
}

test "0.0 and -0.0 are the same outcome, and two NaNs aren't" {
  zeros = ask("x", :below(:whole(0)), :no, leaf(0.0), leaf(-0.0))
  expect simplify(zeros).tree.test_count() == 0

  nans = ask("x", :below(:whole(0)), :no, leaf(0.0 / 0.0), leaf(0.0 / 0.0))
  expect simplify(nans).tree.test_count() == 1
}
