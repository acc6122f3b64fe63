import ../tests/helpers/builders { TextTree, a, b, below, c, one_of }
import ./run { run_of }

fn merged(run: TextTree, from: Value?, into: Value?) -> TextTree? {
  (try merge(run_of(run, "x"), Known.only(Map()), from, into)).run.to_tree()
}

test "either of two neighboring ranges can take over from the other" {
  run = below("x", 10, a, below("x", 20, a, b))
  expect merged(run, :whole(0), :whole(10)) == below("x", 20, a, b)
  expect merged(run, :whole(10), :whole(0)) == below("x", 20, a, b)
}

test "a deep exit can't take over from a shallow one" {
  run = below("x", 10, a, below("x", 20, below("x", 15, a, b), c))
  expect merged(run, :whole(0), :whole(10)) is none
  expect merged(run, :whole(10), :whole(0)) == below("x", 15, a, below("x", 20, b, c))
}

test "exits with different outcomes aren't merged" {
  expect merged(below("x", 10, a, b), :whole(0), :whole(10)) is none
}

test "ranges with another between them aren't merged" {
  run = below("x", 10, a, below("x", 20, b, a))
  expect merged(run, :whole(20), :whole(0)) is none and merged(run, :whole(0), :whole(20)) is none
}

test "missing values move with the exit that they were in" {
  run = below("x", 10, a, below("x", 20, a, b, missing: :yes))
  expect merged(run, :whole(10), :whole(0)) == below("x", 20, a, b, missing: :yes)
}

test "any two categories are neighbors" {
  run = one_of("x", ["p"], a, one_of("x", ["q"], b, one_of("x", ["r"], a, c)))
  expect merged(run, :category("r"), :category("p"))
    == one_of("x", ["p", "r"], a, one_of("x", ["q"], b, c))
}
