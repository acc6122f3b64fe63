// Checks that time grows with no more than the square of a chain's length, whatever its shape.

import ../decisions { Declaration, Domain, Side, Tree, ask, declare, leaf, simplify_with }
import ./chains { below, chain, checklist, code, codes, follow_up, one_of }

type Fields = one_field | two_fields | new_fields
type Tests = ranges | categories
type Branches = distinct_leaves | paired_leaves | one_follow_up | distinct_follow_ups

// Each test sends a few values to a branch of its own, and the rest to the side that goes on.
fn shaped(
  length: Int,
  fields: Fields,
  tests: Tests,
  onward: Side,
  branches: Branches,
) -> Tree<Int> {
  chain(length, (i, rest) => {
    field = match fields {
      :one_field => "x"
      :two_fields => "x{i % 2}"
      :new_fields => "x{i}"
    }

    branch = match branches {
      :distinct_leaves => leaf(i)
      :paired_leaves => leaf(i / 2)
      :one_follow_up => follow_up()
      :distinct_follow_ups => follow_up(outcome: i + 1)
    }

    match tests {
      :ranges => below(field, i, branch, rest, onward)
      :categories => one_of(field, [code(i)], branch, rest, onward)
    }
  })
}

// One branch looks up each code and its old name, so it can do the job of every branch of a chain.
fn takeover(length: Int, general_side: Side, onward: Side) -> Tree<Int> {
  lookup = chain(length, (i, rest) => one_of("x", [code(i), "old {code(i)}"], leaf(i + 1), rest))
  particular = shaped(length, :one_field, :categories, onward, :distinct_follow_ups)
  one_of("x", codes(length + 1), particular, below("y", 0, leaf(0), lookup), general_side)
}

// What's asked before a chain. Each leaves as much to be known as the chain is long.
type Opening = long_list | test_for_each | long_list_kept | own_field | checklist

// What's under each of a chain's categories.
type Sequel = prices | prices_asking_again | half_general

fn mixed(length: Int, opening: Opening, sequel: Sequel) -> Tree<Int> {
  tree = chain(length, (i, rest) => {
    price = match sequel {
      :prices => leaf(i)
      :prices_asking_again => one_of("x", [code(i), "spare"], leaf(i), leaf(-3))
      // Each of the later half could do the job of each earlier one, if it weren't so far down.
      :half_general if i < length / 2 => one_of("x", [code(i)], leaf(-3), leaf(i))
      :half_general if i < length / 2 + 5 => leaf(i)
      :half_general => one_of("x", [code(i)], leaf(i), leaf(-3))
    }

    one_of("x", [code(i)], one_of("x0", [code(0)], price, leaf(-4)), rest)
  })

  (names, refused) = (codes(length - 2, first: 2), leaf(-2))
  match opening {
    :long_list => one_of("x0", names, refused, tree)
    :test_for_each =>
      chain(names.size, (i, rest) => one_of("x0", [code(length - 1 - i)], refused, rest), tree)
    :long_list_kept => one_of("x0", names + [code(0)], tree, refused)
    :own_field => one_of("x", names.map(name => "old {name}"), refused, tree)
    :checklist => checklist(names.size, refused, tree)
  }
}

// Rules out one code at a time, and then asks for the last of them again and again. With a closed
// list, each of those tests is settled, and its reason needs every answer.
fn long_reasons(length: Int) -> Tree<Int> {
  last = length - 1
  asking_again = chain(length, (i, rest) => {
    ask("y", :above(:whole(last - i)), :no, one_of("x", [code(0)], leaf(last - i), leaf(-2)), rest)
  })

  chain(
    last,
    (i, rest) => one_of("x", [code(last - i)], leaf(length + last - i), rest),
    asking_again,
  )
}

// Gives the fields that a chain repeats just the values that it asks about.
fn declarations_for(length: Int, tests: Tests) -> List<Declaration> {
  holds: Domain = if tests == :ranges { :whole(0, length - 1) } else { :category(codes(length)) }
  ["x", "x0", "x1"].map(field => declare(field, holds, required: true))
}

fn time_of(tree: Tree<Int>, declarations: [Declaration]) -> Duration {
  start = Clock.monotonic()
  _ = simplify_with(tree, declarations) catch e { panic("{e}") }
  Clock.monotonic() - start
}

// Eight times the length takes 64 times as long by the square, and 512 times by the cube. A busy
// machine may slow one run, so there are three tries.
fn grows_gently(name: Str, tests: Tests, tree_of: fn(Int) -> Tree<Int>) -> Bool {
  is_gentle(name, length => time_of(tree_of(length), []))
    and is_gentle(
      "{name}, declared",
      length => time_of(tree_of(length), declarations_for(length, tests)),
    )
}

fn is_gentle(name: Str, time_for: fn(Int) -> Duration) -> Bool {
  for _ in 0..3 {
    (short, long) = (time_for(100), time_for(800))
    Console.print("{name}: {short}, then {long}")
    if long <= short * 200 { return true }
  }

  Log.line("too slow: {name}")
  false
}

fn main() -> u8 {
  var too_slow = 0
  for fields in Fields.all {
    for tests in Tests.all {
      for onward in Side.all {
        for branches in Branches.all {
          name = "{fields}, {tests}, on by {onward}, {branches}"
          if not grows_gently(
            name,
            tests,
            length => shaped(length, fields, tests, onward, branches),
          ) {
            too_slow += 1
          }
        }
      }
    }
  }

  for side in Side.all {
    for onward in Side.all {
      name = "a takeover by the {side} branch, on by {onward}"
      if not grows_gently(name, :categories, length => takeover(length, side, onward)) {
        too_slow += 1
      }
    }
  }

  for opening in Opening.all {
    for sequel in Sequel.all {
      name = "{sequel} after {opening}"
      if not grows_gently(name, :categories, length => mixed(length, opening, sequel)) {
        too_slow += 1
      }
    }
  }

  if not grows_gently("long reasons", :categories, long_reasons) { too_slow += 1 }
  if too_slow == 0 { 0 } else { 1 }
}
