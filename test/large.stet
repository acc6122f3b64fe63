// Simplifies trees far larger than the other tests do, in each of the shapes that costs the most.

import ../decisions {
  Condition, Declaration, Input, Tree, Value, ask, declare, leaf, simplify, simplify_with,
  simplify_with_typical,
}
import ./timed { check }

// A binary search over the numbers `from..to`, where each three neighbors have one outcome.
// allow(may-not-terminate): each call halves the range.
fn search(from: Int, to: Int) -> Tree<Int> {
  if to - from <= 1 { return leaf(from / 3) }
  middle = (from + to) / 2
  ask("x", :below(:whole(middle)), :no, search(from, middle), search(middle, to))
}

// An if-else chain.
fn chain(length: Int, condition: fn(Int) -> Condition, branch: fn(Int) -> Tree<Int>) -> Tree<Int> {
  var tree = leaf(-1)
  for i in reverse 0..length { tree = ask("x", condition(i), :no, branch(i), tree) }
  tree
}

fn rising(i: Int) -> Condition { :below(:whole(i)) }

fn code(i: Int) -> Condition { :one_of(["code {i}"]) }

fn follow_up(limit: Int) -> Tree<Int> { ask("y", rising(limit), :no, leaf(0), leaf(1)) }

fn code_follow_up(i: Int) -> Tree<Int> { ask("y", code(i), :no, leaf(0), leaf(1)) }

fn codes(field: Str, count: Int) -> Declaration {
  declare(field, :category(List.filled_by(count, i => "code {i}")), required: true)
}

// A closed list settles the last test of a chain that has one for each of its names.
fn check_closed_lists(n: Int) {
  x = codes("x", n)
  times = [
    check("a closed list", chain(n, code, i => leaf(i % 10)), 9, [x]),
    check("a closed list of distinct leaves", chain(n, code, i => leaf(i)), n - 1, [x]),
    check("a closed list, backward", chain(n, i => code(n - 1 - i), i => leaf(i % 10)), 9, [x]),
    check("a closed list with follow-ups", chain(n, code, follow_up), 2 * n - 1, [x]),
    check("two closed lists", chain(n, code, code_follow_up), 2 * n - 1, [x, codes("y", n)]),
    check("a closed list that's too short", chain(n, code, i => leaf(i)), 0, [codes("x", 1)]),
  ]

  if times.any(time => time > 20s) { panic("a closed list takes more than seconds") }
}

// Asks about a new field each time, and goes to one branch if any of them is set.
fn checklist(length: Int, if_set: Tree<Int>) -> Tree<Int> {
  var tree = leaf(-1)
  for i in 0..length { tree = ask("flag {i}", :one_of(["set"]), :no, if_set, tree) }
  tree
}

// The longest path, where only an input that passes every test gets the outcome 1.
fn hurdles(prefix: Str) -> Tree<Int> {
  var tree = leaf(1)
  for i in reverse 0..70_000 {
    tree = ask("{prefix}{i % 2}", :at_least(:whole(i)), :yes, tree, leaf(0))
  }

  tree
}

// Every example of these trees has room for all of the typical values.
fn check_typical(name: Str, tree: Tree<Int>, typical: Input, declarations: [Declaration] = []) {
  start = Clock.monotonic()
  result = simplify_with_typical(tree, typical, declarations)
  Console.print("{name}, with {typical.size} typical values: {Clock.monotonic() - start}")
  for example in result.examples {
    if not typical.all((field, _) => example.input.has(field)) { panic("an example has a gap") }
  }

  // Trying each example of a long path would take too long.
  last = result.examples.last() else panic("a tree has a leaf")
  if result.decide(last.input) != last.outcome { panic("an example is wrong") }
}

fn same_for_all(prefix: Str, count: Int, value: Value) -> Input {
  Map.of_pairs(List.filled_by(count, i => ("{prefix}{i}", value)))
}

fn main() {
  n = 2000  // The length of each chain.
  check("a search", search(0, 90_000), 29_999)
  check("a chain of ranges", chain(n, rising, i => leaf(i / 2)), n / 2)
  check("a chain of ranges with follow-ups", chain(n, rising, i => follow_up(i / 2)), n)
  twin = chain(n, rising, i => leaf(i))
  check("twin chains", ask("y", rising(0), :no, twin, twin), n)
  check("a chain of categories", chain(n, code, i => leaf(i % 10)), 10)
  check("a chain of distinct categories", chain(n, code, i => leaf(i)), n)
  check("a chain of categories with follow-ups", chain(n, code, i => follow_up(i)), 2 * n)
  plain = check("a checklist", checklist(n, leaf(1)), n)
  if check("a checklist with a follow-up", checklist(n, follow_up(0)), 2 * n) > plain * 20 {
    panic("a follow-up makes a checklist far slower")
  }

  check_closed_lists(n)

  // The longest path that README.md promises. Trying each of its examples would take too long.
  deep = chain(70_000, rising, i => leaf(i))
  if simplify(ask("y", rising(0), :no, deep, deep)).tree.test_count() != 70_000 {
    panic("the deep twins weren't joined")
  }

  shorter = simplify_with(deep, [declare("x", :whole(0, 69_998), required: true)])
  if shorter.tree.test_count() != 69_998 { panic("the deep chain's ends weren't settled") }
  if not simplify_with(deep, [codes("y", 1)]).unknown_categories.is_empty() {
    panic("the deep chain names no category")
  }

  start = Clock.monotonic()
  apart = simplify(ask("z", rising(0), :no, hurdles("x"), hurdles("y")))
  if apart.tree.test_count() != 140_001 { panic("the deep hurdles weren't all kept") }
  if Clock.monotonic() - start > 10s { panic("deep chains with a rare outcome are slow") }

  var deep_by_yes = leaf(-1)
  for i in reverse 0..70_000 {
    deep_by_yes = ask("x", :at_least(:whole(i)), :no, deep_by_yes, leaf(i))
  }

  halves = same_for_all("f", 20, :real(0.5))
  check_typical("the deep chain", deep, halves)
  check_typical("a deep chain of yes branches", deep_by_yes, halves)
  check_typical("a search", search(0, 90_000), halves)
  check_typical("a checklist", checklist(n, leaf(1)), same_for_all("flag ", n, :category("no")))
  many = List.filled_by(100_000, i => declare("f{i}", :whole(0, 9), required: true))
  check_typical("a long form", follow_up(0), same_for_all("f", many.size, :whole(5)), many)
}
