// Checks README.md's time for 2,000 branches of categories, whatever those hold.

import ../decisions { Side, Tree, declare, leaf }
import ./chains { below, chain, codes, one_of }
import ./timed { check_in_seconds }

const n = 2000

// What tells one sort of branch from another. All but a bare leaf have 20 questions.
pub type Difference = bare_leaf | last_outcome | last_limit | one_answer | last_outcome_and_order

fn branch(difference: Difference, sort: Int) -> Tree<Int> {
  if difference == :bare_leaf { return leaf(sort) }
  last = leaf(if difference is :last_outcome | :last_outcome_and_order { sort } else { -3 })
  chain(20, (j, rest) => {
    field = if difference == :last_outcome_and_order { (j + sort) % 20 } else { j }
    limit = if difference == :last_limit and j == 19 { sort } else { 0 }
    outcome = if difference == :one_answer and j == sort % 20 { sort } else { -2 }
    below("score {field}", limit, leaf(outcome), rest)
  }, last)
}

// Each branch is for `names` categories, and one of each of the `sorts` is left in the end.
pub fn check_chain(
  difference: Difference,
  names: Int,
  sorts: Int,
  onward: Side,
  is_closed: Bool = false,
  limit: Duration = 10s,
) {
  tree = chain(n, (i, rest) => {
    one_of("x", codes(names, i * names), branch(difference, i % sorts), rest, onward)
  })

  check_in_seconds(
    "{sorts} sorts by {difference}, {names} names, on by {onward}, closed {is_closed}",
    tree,
    sorts * (1 + branch(difference, 0).test_count()),
    [declare("x", :category(if is_closed { codes(n * names) } else { none }), required: false)],
    limit,
  )
}

fn main() {
  for difference in Difference.all {
    for sorts in [10, n / 2, n] { check_chain(difference, 1, sorts, :no) }
  }

  check_chain(:bare_leaf, 100, 10, :no, is_closed: true)
  check_chain(:bare_leaf, 10, 2, :no)
  check_chain(:bare_leaf, 10, 10, :yes)
  check_chain(:bare_leaf, 100, n / 2, :no)
  check_chain(:last_outcome, 100, 10, :no)
  check_chain(:last_outcome, 100, n, :yes)
}
