// The reasons and labels that a result gives.

import decisions { Branch, ask, declare, leaf, simplify, simplify_with }
import ../helpers/builders { TextTree, a, b, below, c, labeled, one_of, reasons, simplified }

test "a settled test names the answer that settles it, and the tests that it cuts off" {
  tree = below("x", 10, below("x", 20, a, one_of("y", ["p"], b, c)), c)
  expect reasons(simplify(tree)) == [
    "#2: x < 20; the answer is always yes, since #1 was yes",
    `#3: y in ["p"]; it's under the no branch of #2, which no input takes`,
  ]
}

test "a reason leaves out the answers that play no part" {
  last = one_of("x", ["p", "r"], b, c)
  tree = one_of("x", ["p"], a, one_of("x", ["q"], b, below("y", 0, a, one_of("x", ["r"], b, last))))
  expect reasons(simplify(tree))
    == [`#5: x in ["p", "r"]; the answer is always no, since #1 was no and #4 was no`]
}

// A chain of tests of x, labeled A, B and so on, that each go on by their no branch.
fn lettered(lists: [List<Text>]) -> TextTree {
  var tree = leaf("last")
  for i, names in reverse lists {
    tree = labeled("ABCD"[i..i + 1], "x", :one_of(names), leaf("{i}"), tree)
  }

  tree
}

test "a reason leaves out an answer that an earlier one makes needless" {
  expect reasons(simplify(lettered([["p", "q"], ["p", "r"], ["p", "q"]])))
    == [`C: x in ["p", "q"]; the answer is always no, since A was no`]
  expect reasons(simplify(lettered([["p", "q"], ["p", "r"], ["q", "r"]])))
    == [`C: x in ["q", "r"]; the answer is always no, since A was no and B was no`]
}

test "if either of two answers could go, the earlier one does" {
  expect reasons(simplify(lettered([["p", "r"], ["p", "q"], ["q", "s"], ["p", "q", "r"]])))
    == [`D: x in ["p", "q", "r"]; the answer is always no, since A was no and C was no`]
}

test "a reason leaves out an answer that the declaration makes needless" {
  x = declare("x", :category(["p", "q", "r", "s"]), required: true)
  expect reasons(simplify_with(lettered([["p", "q"], ["p", "r"], ["r", "s"]]), [x]))
    == [`C: x in ["r", "s"]; the answer is always yes, by the declaration of x and since A was no`]
}

test "a reason names every answer that it needs, however far up" {
  codes = List.filled_by(30, i => "code {i}")
  var tree = one_of("x", codes, a, b)
  for code in reverse codes { tree = one_of("x", [code], leaf(code), tree) }

  because = List.filled_by(30, i => Branch { label: "#{i + 1}", side: :no })
  expect simplify(tree).removals.map(removal => removal.reason) == [:settled(:no, because)]
}

test "a reason names the answer that rules out a missing value" {
  tree = below("x", 30, below("x", 10, below("x", 20, a, b), b, missing: :yes), c)
  expect reasons(simplify(tree))
    == ["#3: x < 20; the answer is always yes, since #1 was yes and #2 was yes"]
}

test "a test can be settled with no earlier answer" {
  expect reasons(simplify(one_of("x", [], a, b)))
    == ["#1: x in []; the answer is no for every input"]
}

test "a reason names a test that's still there, if that's enough" {
  tree = below("x", 10, below("x", 20, below("x", 30, a, b), b), c)
  expect reasons(simplify(tree)) == [
    "#2: x < 20; the answer is always yes, since #1 was yes",
    "#3: x < 30; the answer is always yes, since #1 was yes",
  ]
}

test "a reason doesn't rest on the wording that a join gave to an earlier test" {
  block = one_of("member", ["yes"], c, below("age", 65, c, a))
  tree = below("age", 30, c, below("age", 65, block, block))
  expect simplified(tree) == below("age", 65, c, one_of("member", ["yes"], c, a))
  expect reasons(simplify(tree)).has("#6: age < 65; the answer is always no, since #2 was no")
}

test "labels are kept, and are made unique where they have to be" {
  shared = ask("y", :below(:whole(0)), :no, a, b, label: "Q2")
  tree = ask("x", :below(:whole(0)), :no, shared, below("z", 0, c, shared), label: "Q1")
  expect "{simplify(tree).tree}" == """
    Q1: x < 0
      yes -> Q2: y < 0
        yes -> A
        no -> B
      no -> #3: z < 0
        yes -> C
        no -> Q2#4: y < 0
          yes -> A
          no -> B
    """
}

test "a result that's edited and simplified again keeps its labels" {
  first = simplify(below("x", 10, a, b)).tree
  expect reasons(simplify(below("x", 5, first, c)))
    == ["#1: x < 10; the answer is always yes, since #1#1 was yes"]
}
