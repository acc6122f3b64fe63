// Simplifies trees far larger than the other tests do, in each of the shapes that costs the most.

import ../decisions {
  Declaration, Input, Tree, Value, ask, declare, leaf, simplify, simplify_with,
  simplify_with_typical,
}
import ./chains {
  below, by_code, by_number, chain, checklist, closed_list, code, follow_up, one_of,
}
import ./timed { check }

// A binary search over the numbers `from..to`, where each three neighbors have one outcome.
// allow(may-not-terminate): each call halves the range.
fn search(from: Int, to: Int) -> Tree<Int> {
  if to - from <= 1 { return leaf(from / 3) }
  middle = (from + to) / 2
  below("x", middle, search(from, middle), search(middle, to))
}

fn code_follow_up(i: Int) -> Tree<Int> { one_of("y", [code(i)], leaf(0), leaf(1)) }

// A closed list settles the last test of a chain that has one for each of its names.
fn check_closed_lists(n: Int) {
  x = closed_list("x", n)
  backward = chain(n, (i, rest) => one_of("x", [code(n - 1 - i)], leaf(i % 10), rest))
  times = [
    check("a closed list", by_code(n, i => leaf(i % 10)), 9, [x]),
    check("a closed list of distinct leaves", by_code(n, i => leaf(i)), n - 1, [x]),
    check("a closed list, backward", backward, 9, [x]),
    check("a closed list with follow-ups", by_code(n, i => follow_up(i)), 2 * n - 1, [x]),
    check("two closed lists", by_code(n, code_follow_up), 2 * n - 1, [x, closed_list("y", n)]),
    check("a closed list that's too short", by_code(n, i => leaf(i)), 0, [closed_list("x", 1)]),
  ]

  if times.any(time => time > 20s) { panic("a closed list takes more than seconds") }
}

// The longest path, where only an input that passes every test gets the outcome 1.
fn hurdles(prefix: Str) -> Tree<Int> {
  chain(70_000, (i, rest) => below("{prefix}{i % 2}", i, leaf(0), rest, onward: :yes), leaf(1))
}

// Every example of these trees has room for all of the typical values.
fn check_typical(name: Str, tree: Tree<Int>, typical: Input, declarations: [Declaration] = []) {
  start = Clock.monotonic()
  result = simplify_with_typical(tree, typical, declarations)
  Console.print("{name}, with {typical.size} typical values: {Clock.monotonic() - start}")
  for example in result.examples {
    if not typical.all((field, _) => example.input.has(field)) { panic("an example has a gap") }
  }

  // Trying each example of a long path would take too long.
  last = result.examples.last() else panic("a tree has a leaf")
  if result.decide(last.input) != last.outcome { panic("an example is wrong") }
}

fn same_for_all(prefix: Str, count: Int, value: Value) -> Input {
  Map.of_pairs(List.filled_by(count, i => ("{prefix}{i}", value)))
}

fn main() {
  n = 2000  // The length of each chain.
  check("a search", search(0, 90_000), 29_999)
  check("a chain of ranges", by_number(n, i => leaf(i / 2)), n / 2)
  check("a chain of ranges with follow-ups", by_number(n, i => follow_up(i / 2)), n)
  twin = by_number(n, i => leaf(i))
  check("twin chains", below("y", 0, twin, twin), n)
  check("a chain of categories", by_code(n, i => leaf(i % 10)), 10)
  check("a chain of distinct categories", by_code(n, i => leaf(i)), n)
  check("a chain of categories with follow-ups", by_code(n, i => follow_up(i)), 2 * n)
  plain = check("a checklist", checklist(n, leaf(1)), n)
  if check("a checklist with a follow-up", checklist(n, follow_up()), 2 * n) > plain * 20 {
    panic("a follow-up makes a checklist far slower")
  }

  check_closed_lists(n)

  // The longest path that README.md promises. Trying each of its examples would take too long.
  deep = by_number(70_000, i => leaf(i))
  if simplify(below("y", 0, deep, deep)).tree.test_count() != 70_000 {
    panic("the deep twins weren't joined")
  }

  shorter = simplify_with(deep, [declare("x", :whole(0, 69_998), required: true)])
  if shorter.tree.test_count() != 69_998 { panic("the deep chain's ends weren't settled") }
  if not simplify_with(deep, [closed_list("y", 1)]).unknown_categories.is_empty() {
    panic("the deep chain names no category")
  }

  start = Clock.monotonic()
  apart = simplify(below("z", 0, hurdles("x"), hurdles("y")))
  if apart.tree.test_count() != 140_001 { panic("the deep hurdles weren't all kept") }
  if Clock.monotonic() - start > 10s { panic("deep chains with a rare outcome are slow") }

  deep_by_yes = chain(70_000, (i, rest) => ask("x", :at_least(:whole(i)), :no, rest, leaf(i)))
  halves = same_for_all("f", 20, :real(0.5))
  check_typical("the deep chain", deep, halves)
  check_typical("a deep chain of yes branches", deep_by_yes, halves)
  check_typical("a search", search(0, 90_000), halves)
  check_typical("a checklist", checklist(n, leaf(1)), same_for_all("flag ", n, :category("no")))
  many = List.filled_by(100_000, i => declare("f{i}", :whole(0, 9), required: true))
  check_typical("a long form", follow_up(), same_for_all("f", many.size, :whole(5)), many)
}
