// Simplifies trees that have 2,000 branches for one field's categories.

import ../decisions { Tree, ask, declare, leaf }
import ./timed { check_in_seconds }

const n = 2000

fn codes(count: Int, first: Int = 0) -> List<Text> {
  List.filled_by(count, i => "code {first + i}")
}

// Has a branch for each product.
fn products(count: Int, branch: fn(Int) -> Tree<Int>) -> Tree<Int> {
  var tree = leaf(-1)
  for i in reverse 0..count {
    tree = ask("product", :one_of(["code {i}"]), :no, branch(i), tree)
  }

  tree
}

fn by_postcode(i: Int) -> Tree<Int> {
  ask("postcode", :one_of(["home"]), :no, leaf(2 * i), leaf(2 * i + 1))
}

fn by_age(i: Int) -> Tree<Int> {
  ask("age", :below(:whole(18)), :no, leaf(2 * i), leaf(2 * i + 1))
}

fn refusing(field: Str, names: [Text], rest: Tree<Int>) -> Tree<Int> {
  ask(field, :one_of(names), :no, leaf(-2), rest)
}

fn after_checklist(length: Int, rest: Tree<Int>) -> Tree<Int> {
  var tree = rest
  for i in reverse 0..length { tree = refusing("flag {i}", ["yes"], tree) }
  tree
}

fn check_price_lists() {
  prices = refusing("postcode", codes(n), products(n, by_postcode))
  check_in_seconds("prices after many postcodes", prices, 4001)

  product = declare("product", :category(codes(n)), required: true)
  postcode = declare("postcode", :category(codes(n) + ["home", "away"]), required: true)
  check_in_seconds("the same with closed lists", prices, 4000, [product, postcode])

  var one_by_one = products(1000, by_postcode)
  for code in reverse codes(1000) { one_by_one = refusing("postcode", [code], one_by_one) }
  check_in_seconds("prices after a test for each postcode", one_by_one, 2001)
  check_in_seconds("prices after a checklist", after_checklist(n, products(n, by_age)), 6000)
}

fn check_large_branches() {
  var zones = leaf(-1)
  for i in reverse 0..n {
    zones = ask("postcode", :one_of(codes(100, 100 * i)), :no, leaf(i % 10), zones)
  }

  check_in_seconds("100 postcodes in each branch", zones, 10)

  questions = products(n, i => after_checklist(20, leaf(i)))
  check_in_seconds("20 questions under each branch", questions, 42_000)
}

fn main() {
  check_price_lists()
  check_large_branches()
}
