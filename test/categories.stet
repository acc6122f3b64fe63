// Simplifies trees that have 2,000 branches for one field's categories.

import ../decisions { Tree, declare, leaf }
import ./chains { below, by_code, chain, checklist, closed_list, code, codes, one_of }
import ./timed { check_in_seconds }

const n = 2000

const refused: Tree<Int> = leaf(-2)

fn by_postcode(i: Int) -> Tree<Int> { one_of("postcode", ["home"], leaf(2 * i), leaf(2 * i + 1)) }

fn by_age(i: Int) -> Tree<Int> { below("age", 18, leaf(2 * i), leaf(2 * i + 1)) }

// A price list has a branch for each product's code.
fn check_price_lists() {
  prices = one_of("postcode", codes(n), refused, by_code(n, by_postcode))
  check_in_seconds("prices after many postcodes", prices, 4001)

  postcode = declare("postcode", :category(codes(n) + ["home", "away"]), required: true)
  check_in_seconds("the same with closed lists", prices, 4000, [closed_list("x", n), postcode])

  one_by_one = chain(
    1000,
    (i, rest) => one_of("postcode", [code(i)], refused, rest),
    by_code(1000, by_postcode),
  )
  check_in_seconds("prices after a test for each postcode", one_by_one, 2001)
  check_in_seconds("prices after a checklist", checklist(n, refused, by_code(n, by_age)), 6000)
}

fn check_large_branches() {
  zones = chain(n, (i, rest) => one_of("postcode", codes(100, 100 * i), leaf(i % 10), rest))
  check_in_seconds("100 postcodes in each branch", zones, 10)

  questions = by_code(n, i => checklist(20, refused, leaf(i)))
  check_in_seconds("20 questions under each branch", questions, 42_000)
}

fn main() {
  check_price_lists()
  check_large_branches()
}
