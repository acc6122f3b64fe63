// What an example input looks like.

import decisions { Input, ask, simplify }
import ../helpers/builders { a, b, below, c, example_between, one_of }

test "each leaf gets an example, which leaves out a field only if it has to" {
  tree = below("x", 10, one_of("y", ["p"], a, b), ask("x", :present(:whole), :no, c, a))
  expect simplify(tree).examples.map(example => (example.input, example.outcome)) == [
    (Map.of_pairs([("x", :whole(0)), ("y", :category("p"))]), "A"),
    (Map.of_pairs([("x", :whole(0)), ("y", :category("other"))]), "B"),
    (Map.of_pairs([("x", :whole(10))]), "C"),
    (Input(), "A"),
  ]
}

test "a tree that's just a leaf is reached by an empty input" {
  expect simplify(a).examples.map(example => example.input) == [Input()]
}

test "an example between two fractions, or beyond a huge limit, is round" {
  expect example_between(:above(:real(0.2)), :at_most(:real(0.7))) == 0.3
  expect example_between(:above(:real(0.1)), :at_most(:real(0.2))) == 0.2
  expect example_between(:above(:real(1e17)), :present(:real)) == 2e17
}
