// The parts that the scripts build their large trees from.

import ../decisions { Declaration, Side, Tree, ask, declare, leaf }

// An if-else chain. `link` makes each test from its position and the rest of the chain.
pub fn chain(
  length: Int,
  link: fn(Int, Tree<Int>) -> Tree<Int>,
  take end: Tree<Int> = leaf(-1),
) -> Tree<Int> {
  var tree = take end
  for i in reverse 0..length { tree = link(i, tree) }
  tree
}

// Sends these categories to `branch`. Everything else goes on to `rest`, by the side `onward`.
pub fn one_of(
  field: Str,
  names: [Text],
  branch: Tree<Int>,
  rest: Tree<Int>,
  onward: Side = :no,
) -> Tree<Int> {
  match onward {
    :no => ask(field, :one_of(names), :no, branch, rest)
    :yes => ask(field, :none_of(names), :yes, rest, branch)
  }
}

// The same, for the numbers below a limit.
pub fn below(
  field: Str,
  limit: Int,
  branch: Tree<Int>,
  rest: Tree<Int>,
  onward: Side = :no,
) -> Tree<Int> {
  match onward {
    :no => ask(field, :below(:whole(limit)), :no, branch, rest)
    :yes => ask(field, :at_least(:whole(limit)), :yes, rest, branch)
  }
}

pub fn code(i: Int) -> Text { "code {i}" }

pub fn codes(count: Int, first: Int = 0) -> List<Text> {
  List.filled_by(count, i => code(first + i))
}

// Declares that the field is always one of so many codes.
pub fn closed_list(field: Str, count: Int) -> Declaration {
  declare(field, :category(codes(count)), required: true)
}

// Has a branch for each code of x.
pub fn by_code(length: Int, branch: fn(Int) -> Tree<Int>) -> Tree<Int> {
  chain(length, (i, rest) => one_of("x", [code(i)], branch(i), rest))
}

// Has a branch for each number of x.
pub fn by_number(length: Int, branch: fn(Int) -> Tree<Int>) -> Tree<Int> {
  chain(length, (i, rest) => below("x", i, branch(i), rest))
}

// Asks about a new field each time, and goes to one branch if any of them is set.
pub fn checklist(length: Int, if_set: Tree<Int>, otherwise: Tree<Int> = leaf(-1)) -> Tree<Int> {
  chain(length, (i, rest) => one_of("flag {i}", ["yes"], if_set, rest), otherwise)
}

// One more question, about y.
pub fn follow_up(limit: Int = 0, outcome: Int = 1) -> Tree<Int> {
  below("y", limit, leaf(0), leaf(outcome))
}
