// Checks that time grows with no more than the square of a chain's length, whatever its shape.

import ../decisions {
  Condition, Declaration, Domain, Side, Tree, ask, declare, leaf, simplify_with,
}

type Fields = one_field | two_fields | new_fields
type Tests = ranges | categories
type Branches = distinct_leaves | paired_leaves | one_follow_up | distinct_follow_ups

// Each test sends a few values to a branch of its own, and the rest to the side that goes on.
fn chain(length: Int, fields: Fields, tests: Tests, onward: Side, branches: Branches) -> Tree<Int> {
  var tree = leaf(-1)
  for i in reverse 0..length {
    field = match fields {
      :one_field => "x"
      :two_fields => "x{i % 2}"
      :new_fields => "x{i}"
    }

    condition: Condition = match (tests, onward) {
      (:ranges, :yes) => :at_least(:whole(i))
      (:ranges, :no) => :below(:whole(i))
      (:categories, :yes) => :none_of(["code {i}"])
      (:categories, :no) => :one_of(["code {i}"])
    }

    branch = match branches {
      :distinct_leaves => leaf(i)
      :paired_leaves => leaf(i / 2)
      :one_follow_up => follow_up(1)
      :distinct_follow_ups => follow_up(i + 1)
    }

    (yes, no) = if onward == :yes { (tree, branch) } else { (branch, tree) }
    tree = ask(field, condition, missing: onward, yes, no)
  }

  tree
}

// One branch looks up each code and its old name, so it can do the job of every branch of a chain.
fn takeover(length: Int, general_side: Side, onward: Side) -> Tree<Int> {
  var lookup = leaf(-1)
  for i in reverse 0..length {
    lookup = ask("x", :one_of(["code {i}", "old code {i}"]), :no, leaf(i + 1), lookup)
  }

  general = ask("y", :below(:whole(0)), :no, leaf(0), lookup)
  by_code = chain(length, :one_field, :categories, onward, :distinct_follow_ups)
  codes = List.filled_by(length + 1, i => "code {i}")
  if general_side == :yes {
    ask("x", :none_of(codes), :yes, general, by_code)
  } else {
    ask("x", :one_of(codes), :no, by_code, general)
  }
}

fn follow_up(outcome: Int) -> Tree<Int> { ask("y", :below(:whole(0)), :no, leaf(0), leaf(outcome)) }

// What's asked before a chain. Each leaves as much to be known as the chain is long.
type Opening = long_list | test_for_each | long_list_kept | own_field | checklist

// What's under each of a chain's categories.
type Sequel = prices | prices_asking_again | half_general

fn mixed(length: Int, opening: Opening, sequel: Sequel) -> Tree<Int> {
  var tree = leaf(-1)
  for i in reverse 0..length {
    price = match sequel {
      :prices => leaf(i)
      :prices_asking_again => listing("x", ["code {i}", "spare"], leaf(i), leaf(-3))
      // Each of the later half could do the job of each earlier one, if it weren't so far down.
      :half_general if i < length / 2 => listing("x", ["code {i}"], leaf(-3), leaf(i))
      :half_general if i < length / 2 + 5 => leaf(i)
      :half_general => listing("x", ["code {i}"], leaf(i), leaf(-3))
    }

    tree = listing("x", ["code {i}"], listing("x0", ["code 0"], price, leaf(-4)), tree)
  }

  names = List.filled_by(length - 2, i => "code {i + 2}")
  match opening {
    :long_list => tree = listing("x0", names, leaf(-2), tree)
    :test_for_each => for name in names { tree = listing("x0", [name], leaf(-2), tree) }
    :long_list_kept => tree = listing("x0", names + ["code 0"], tree, leaf(-2))
    :own_field => tree = listing("x", names.map(name => "old {name}"), leaf(-2), tree)
    :checklist => for name in names { tree = listing(name, ["yes"], leaf(-2), tree) }
  }

  tree
}

fn listing(field: Str, names: [Text], yes: Tree<Int>, no: Tree<Int>) -> Tree<Int> {
  ask(field, :one_of(names), :no, yes, no)
}

// Rules out one code at a time, and then asks for the last of them again and again. With a closed
// list, each of those tests is settled, and its reason needs every answer.
fn long_reasons(length: Int) -> Tree<Int> {
  var tree = leaf(-1)
  for i in 0..length {
    tree = ask("y", :above(:whole(i)), :no, listing("x", ["code 0"], leaf(i), leaf(-2)), tree)
  }

  for i in 1..length { tree = listing("x", ["code {i}"], leaf(length + i), tree) }
  tree
}

// Gives the fields that a chain repeats just the values that it asks about.
fn declarations_for(length: Int, tests: Tests) -> List<Declaration> {
  codes = List.filled_by(length, i => "code {i}")
  holds: Domain = if tests == :ranges { :whole(0, length - 1) } else { :category(codes) }
  ["x", "x0", "x1"].map(field => declare(field, holds, required: true))
}

fn time_of(tree: Tree<Int>, declarations: [Declaration]) -> Duration {
  start = Clock.monotonic()
  _ = simplify_with(tree, declarations) catch e { panic("{e}") }
  Clock.monotonic() - start
}

// Eight times the length takes 64 times as long by the square, and 512 times by the cube. A busy
// machine may slow one run, so there are three tries.
fn grows_gently(name: Str, tests: Tests, tree_of: fn(Int) -> Tree<Int>) -> Bool {
  is_gentle(name, length => time_of(tree_of(length), []))
    and is_gentle(
      "{name}, declared",
      length => time_of(tree_of(length), declarations_for(length, tests)),
    )
}

fn is_gentle(name: Str, time_for: fn(Int) -> Duration) -> Bool {
  for _ in 0..3 {
    (short, long) = (time_for(100), time_for(800))
    Console.print("{name}: {short}, then {long}")
    if long <= short * 200 { return true }
  }

  Log.line("too slow: {name}")
  false
}

fn main() -> u8 {
  var too_slow = 0
  for fields in Fields.all {
    for tests in Tests.all {
      for onward in Side.all {
        for branches in Branches.all {
          name = "{fields}, {tests}, on by {onward}, {branches}"
          if not grows_gently(
            name,
            tests,
            length => chain(length, fields, tests, onward, branches),
          ) {
            too_slow += 1
          }
        }
      }
    }
  }

  for side in Side.all {
    for onward in Side.all {
      name = "a takeover by the {side} branch, on by {onward}"
      if not grows_gently(name, :categories, length => takeover(length, side, onward)) {
        too_slow += 1
      }
    }
  }

  for opening in Opening.all {
    for sequel in Sequel.all {
      name = "{sequel} after {opening}"
      if not grows_gently(name, :categories, length => mixed(length, opening, sequel)) {
        too_slow += 1
      }
    }
  }

  if not grows_gently("long reasons", :categories, long_reasons) { too_slow += 1 }
  if too_slow == 0 { 0 } else { 1 }
}
