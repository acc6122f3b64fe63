// Which tests are settled by earlier answers.

import decisions { WrongKind, ask, simplify }
import ../helpers/builders { a, b, below, c, one_of, simplified }

test "a threshold that an earlier one implies is removed" {
  expect simplified(below("x", 10, below("x", 20, a, b), c)) == below("x", 10, a, c)
}

test "what's known is carried past tests of other fields" {
  tree = below("x", 10, below("y", 0, below("x", 20, a, c), b), c)
  expect simplified(tree) == below("x", 10, below("y", 0, a, b), c)
}

test "a test stays if only a missing value takes its other branch" {
  tree = below("x", 10, below("x", 20, a, b), c, missing: :yes)
  expect simplified(tree) == tree
}

test "17 and 18 are neighbors as whole numbers, but not as real ones" {
  whole = ask("x", :at_most(:whole(17)), :no, a, below("x", 18, b, c))
  expect simplified(whole).test_count() == 1

  real = ask("x", :at_most(:real(17.0)), :no, a, ask("x", :below(:real(18.0)), :no, b, c))
  expect simplified(real).test_count() == 2
}

test "a category that was ruled out isn't asked about again" {
  tree = one_of("x", ["p", "q"], a, one_of("x", ["q"], b, c))
  expect simplified(tree) == one_of("x", ["p", "q"], a, c)
}

test "a test that nothing can pass is removed" {
  expect simplified(one_of("x", [], a, b)) == b
  expect simplified(below("x", Int.min_value(), a, b)) == b
}

test "a field that's tested for two kinds is refused, even on different paths" {
  tree = below("y", 0, below("x", 1, a, b), one_of("x", ["p"], a, b))
  expect simplify(tree) fails WrongKind { field: "x", expected: :whole, found: :category }
}

test "fields and categories that are spelled differently settle nothing" {
  fields = below("age", 10, below("Age", 20, a, b), c)
  expect simplified(fields) == fields

  categories = one_of("x", ["p"], a, one_of("x", ["P", "p "], b, c))
  expect simplified(categories) == categories
}
