import ../tests/helpers/builders { a, b, below, c, one_of, simplified }
import ../decisions { ask, leaf }

// The last branch looks up every code, so it can do the job of each of the others.
test "a branch takes over from many earlier ones in one pass" {
  var by_code = c, lookup = b, codes = List<Text>()
  is_deepest_first = each(true, false)
  for i in 0..each(1..=8) {
    (code, outcome) = ("code {i}", leaf("outcome {i}"))
    codes.push(code)
    branch = below("y", 0, outcome, a)
    by_code = if is_deepest_first {
      ask("x", :none_of([code]), :yes, by_code, branch)
    } else {
      one_of("x", [code], branch, by_code)
    }

    lookup = one_of("x", [code, "old {code}"], outcome, lookup)
  }

  general = below("y", 0, lookup, a)
  tree = one_of("x", codes + ["unused"], by_code, general)
  smallest = one_of("x", ["unused"], c, general)
  expect simplified(tree) == smallest
  expect join_pass(tree, Known.only(Map())).0 == smallest
}
