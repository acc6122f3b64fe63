import decisions { ask, simplify }
import ./builders { a, b, below, c, one_of, reasons }

test "a settled test names the answer that settles it, and the tests that it cuts off" {
  tree = below("x", 10, below("x", 20, a, one_of("y", ["p"], b, c)), c)
  expect reasons(tree) == [
    "#2: x < 20; the answer is always yes, since #1 was yes",
    `#3: y in ["p"]; it's under the no branch of #2, which no input takes`,
  ]
}

test "a reason leaves out the answers that play no part" {
  last = one_of("x", ["p", "r"], b, c)
  tree = one_of("x", ["p"], a, one_of("x", ["q"], b, below("y", 0, a, one_of("x", ["r"], b, last))))
  expect reasons(tree)
    == [`#5: x in ["p", "r"]; the answer is always no, since #1 was no and #4 was no`]
}

test "a reason names the answer that rules out a missing value" {
  tree = below("x", 30, below("x", 10, below("x", 20, a, b), b, missing: :yes), c)
  expect reasons(tree) == ["#3: x < 20; the answer is always yes, since #1 was yes and #2 was yes"]
}

test "a test can be settled with no earlier answer" {
  expect reasons(one_of("x", [], a, b)) == ["#1: x in []; the answer is no for every input"]
}

test "labels are kept, and are made unique where they have to be" {
  shared = ask("y", :below(:whole(0)), :no, a, b, label: "Q2")
  tree = ask("x", :below(:whole(0)), :no, shared, below("z", 0, c, shared), label: "Q1")
  expect "{simplify(tree).tree}" == """
    Q1: x < 0
      yes -> Q2: y < 0
        yes -> A
        no -> B
      no -> #3: z < 0
        yes -> C
        no -> Q2#4: y < 0
          yes -> A
          no -> B
    """
}
