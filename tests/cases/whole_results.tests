// Small trees, each with all that a user sees of its result.

import decisions {
  Input, NotAllowed, WrongKind, ask, declare, leaf, simplify, simplify_with, simplify_with_typical,
}
import ../helpers/builders { examples, input, labeled, reasons }

test "a join across two tests rewrites both" {
  yes = labeled("B", "x", :one_of(["p"]), leaf("a"), leaf("b"))
  no = labeled("C", "x", :one_of(["r"]), leaf("a"), leaf("c"))
  result = simplify(labeled("A", "x", :one_of(["p", "q"]), yes, no))
  expect "{result.tree}" == """
    A: x in ["p", "q", "r"]
      yes -> B: x in ["p", "r"]
        yes -> a
        no -> b
      no -> c
    """

  expect reasons(result) == [
    `C: x in ["r"]; its yes branch was joined to the yes branch of B, `
      + "which gives the same outcomes, by changing A and B",
  ]
}

test "the rest of a closed list is joined without being named" {
  third = labeled("C", "x", :one_of(["r"]), leaf("c"), leaf("a"))
  second = labeled("B", "x", :one_of(["q"]), leaf("b"), third)
  tree = labeled("A", "x", :one_of(["p"]), leaf("a"), second)
  result = simplify_with(tree, [declare("x", :category(["p", "q", "r", "s"]), required: true)])
  expect "{result.tree}" == """
    A: x not in ["q", "r"]
      yes -> a
      no -> B: x in ["q"]
        yes -> b
        no -> c
    """

  expect reasons(result) == [
    `C: x in ["r"]; its no branch was joined to the yes branch of A, `
      + "which gives the same outcomes, by changing A",
  ]

  expect examples(result) == [`x "p" -> a`, `x "q" -> b`, `x "r" -> c`]
}

test "a reason names tests by the labels that they were given" {
  third = labeled("", "x", :one_of(["q", "r"]), leaf("c"), leaf("d"))
  second = labeled("Q", "x", :one_of(["r"]), leaf("b"), third)
  result = simplify(labeled("Q", "x", :one_of(["p", "q"]), leaf("a"), second))
  expect reasons(result)
    == [`#3: x in ["q", "r"]; the answer is always no, since Q was no and Q#2 was no`]
}

test "scores are the same outcome in whichever order they were entered" {
  a_first: Map<Text, F64> = Map.of_pairs([("a", 0.25), ("b", 0.75)])
  b_first: Map<Text, F64> = Map.of_pairs([("b", 0.75), ("a", 0.25)])
  even: Map<Text, F64> = Map.of_pairs([("a", 0.5), ("b", 0.5)])
  second = ask("x", :below(:whole(10)), :no, leaf(b_first), leaf(even), "B")
  result = simplify(ask("x", :below(:whole(0)), :no, leaf(a_first), second, "A"))
  expect result.tree == second and result.examples[0].outcome.keys() == ["b", "a"]
  expect result.removals.map(removal => "{removal}")
    == ["A: x < 0; its yes branch was joined to the yes branch of B, which gives the same outcomes"]

  expect result.examples.map(example => example.input)
    == [input([("x", :whole(0))]), input([("x", :whole(10))])]
}

test "a removed test no longer refuses the wrong kind, unless its field is declared" {
  tree = labeled("A", "x", :below(:whole(0)), leaf("a"), leaf("a"))
  odd = input([("x", :category("n/a"))])
  expect (tree.decide(odd) catch WrongKind(e) { "{e}" })
    == "x is used as a whole field and as a category field"
  expect simplify(tree).decide(odd) == "a"

  declared = simplify_with(tree, [declare("x", :whole(none, none), required: false)])
  expect (declared.decide(odd) catch NotAllowed(e) { "{e}" }) == "x is of the wrong kind"
  expect declared.decide(Input()) == "a"
}

test "the bare tree decides an input that the result refuses" {
  born = labeled("B", "age", :below(:whole(18)), leaf("decline"), leaf("accept"))
  tree = labeled("A", "age", :below(:whole(0)), leaf("error"), born)
  result = simplify_with(tree, [declare("age", :whole(0, 120), required: true)])
  unborn = input([("age", :whole(-1))])
  expect tree.decide(unborn) == "error"
  expect result.tree.decide(unborn) == "decline"
  expect (result.decide(unborn) catch NotAllowed(e) { "{e}" }) == "age is out of bounds"
}

test "a misspelled field in a declaration is taken for another field" {
  tree = labeled("A", "smoker", :one_of(["Yes"]), leaf("refer"), leaf("accept"))
  result = simplify_with(tree, [declare("Smoker", :category(["yes", "no"]), required: true)])
  expect result.tree == tree and result.removals.is_empty() and result.unknown_categories.is_empty()
  expect examples(result)
    == [`Smoker "yes", smoker "Yes" -> refer`, `Smoker "yes", smoker "other" -> accept`]
}

test "a leaf that no number reaches gets no typical number" {
  second = labeled("B", "x", :at_least(:whole(5)), leaf("b"), leaf("c"))
  tree = labeled("A", "x", :below(:whole(5)), leaf("a"), second)
  result = simplify_with_typical(tree, input([("x", :whole(7)), ("term", :whole(20))]))
  expect examples(result) == ["term 20, x 0 -> a", "term 20, x 5 -> b", "term 20 -> c"]
}
