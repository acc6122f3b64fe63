// A plain reading of what a tree means, and random trees to try it on. It calls none of the
// package's logic.

import decisions { Branch, Condition, Input, Number, Side, Test, Tree, Value, ask, leaf }
import random

pub data Walk { route: List<Branch>, outcome: Int }

pub fn walk(tree: Tree<Int>, input: Input) -> Walk {
  match tree {
    :leaf(outcome) => Walk { route: [], outcome }
    :split(node) => {
      side = side_of(node.test, input)
      rest = if side == :yes { walk(node.yes, input) } else { walk(node.no, input) }
      Walk { route: [Branch { label: node.test.label, side }] + rest.route, outcome: rest.outcome }
    }
  }
}

pub fn side_of(test: Test, input: Input) -> Side {
  value = input.get(test.field) else return test.missing
  is_met = match test.condition {
    :below(limit) => order(value, limit) < 0
    :at_most(limit) => order(value, limit) <= 0
    :above(limit) => order(value, limit) > 0
    :at_least(limit) => order(value, limit) >= 0
    :one_of(names) => names.any(name => value == :category(name))
    :none_of(names) => names.all(name => value != :category(name))
    :present(_) => true
    :absent(_) => false
  }

  if is_met { :yes } else { :no }
}

fn order(value: Value, limit: Number) -> Int {
  match (value, limit) {
    (:whole(a), :whole(b)) => if a < b { -1 } else if a > b { 1 } else { 0 }
    (:real(a), :real(b)) => if a < b { -1 } else if a > b { 1 } else { 0 }
    else => panic("a value is of the wrong kind")
  }
}

// In the order that the tree shows them.
pub fn tests_of<Outcome: Owned>(tree: Tree<Outcome>) -> List<Test> {
  :split(node) = tree else return []
  [node.test] + tests_of(node.yes) + tests_of(node.no)
}

pub fn routes_to_leaves(tree: Tree<Int>) -> List<List<Branch>> {
  :split(node) = tree else return [[]]
  label = node.test.label
  routes_to_leaves(node.yes).map(route => [Branch { label, side: :yes }] + route)
    + routes_to_leaves(node.no).map(route => [Branch { label, side: :no }] + route)
}

pub type Field = whole | real | category | second_whole | code

pub const field_mixes: List<List<Field>> = [
  [:whole, :real, :category],
  [:whole, :second_whole],  // Only their names tell these apart.
  [:code],                  // It has enough categories for long runs of tests that aren't settled.
]

// The limits include the ends of each kind, and neighbors.
const whole_limits: List<Int> = [Int.min_value(), 0, 1, 2, 4, Int.max_value()]

const real_limits: List<F64> = [
  -F64.infinity(),
  -0.0,
  0.0,
  1.0,
  1.0 + F64.epsilon(),
  F64.infinity(),
]

const categories: List<Text> = ["p", "q", "r", "other"]
const codes: List<Text> = List.filled_by(24, i => "code {i}")

// Every value behaves as one of these does, in any tree that's made here. Numbers are in order.
pub fn values_of(field: Field) -> List<Value> {
  match field {
    :whole | :second_whole =>
      [Int.min_value(), -1, 0, 1, 2, 3, 4, 5, Int.max_value()].map(n => Value.whole(n))
    :real => {
      reals = [-F64.infinity(), -1.0, 0.0, 0.5, 1.0, 1.0 + F64.epsilon(), 2.0, F64.infinity()]
      reals.map(x => Value.real(x))
    }
    :category => (categories + ["unnamed"]).map(name => Value.category(name))
    :code => (codes + ["other", "unnamed"]).map(name => Value.category(name))
  }
}

// Every combination of those values, with each field also missing.
pub fn every_input(fields: [Field]) -> List<Input> {
  var inputs: List<Input> = [Input()]
  for field in fields {
    for input in copy inputs {
      for value in values_of(field) {
        var more = copy input
        more[field.name] = value
        inputs.push(more)
      }
    }
  }

  inputs
}

// Its tests are labeled T1, T2 and so on.
pub fn random_tree(seed: u64, fields: [Field]) -> Tree<Int> {
  var rng = random.new(seed), count = 0
  outcomes = 2 + rng.below(3)
  with_labels(grow(edit rng, fields, outcomes, 1 + rng.below(7)), edit count)
}

fn grow(edit rng: random.Rng, fields: [Field], outcomes: Int, depth: Int) -> Tree<Int> {
  if depth == 0 or rng.below(8) == 0 { return leaf(rng.below(outcomes)) }

  field = pick(edit rng, fields)
  condition = random_condition(edit rng, field)
  yes = grow(edit rng, fields, outcomes, depth - 1)

  // Twins are rare by chance, and are pruned differently on their two sides.
  no = match rng.below(8) {
    0 => copy yes
    1 => reordered(edit rng, yes)
    else => grow(edit rng, fields, outcomes, depth - 1)
  }

  ask(field.name, condition, pick(edit rng, Side.all), yes, no)
}

// Decides as the tree does, but asks one of its questions first. So it's often of another size.
fn reordered(edit rng: random.Rng, tree: Tree<Int>) -> Tree<Int> {
  if tree is :leaf(_) { return tree }
  first = pick(edit rng, tests_of(tree))
  ask(first.field, first.condition, first.missing, tree, tree)
}

fn random_condition(edit rng: random.Rng, field: Field) -> Condition {
  if rng.below(10) == 0 {
    kind = values_of(field)[0].kind()
    return if rng.below(2) == 0 { :present(kind) } else { :absent(kind) }
  }

  limit: Number = match field {
    :whole | :second_whole => :whole(pick(edit rng, whole_limits))
    :real => :real(pick(edit rng, real_limits))
    :category | :code => {
      choices = if field == :code { codes } else { categories }
      names = List.filled_by(rng.below(choices.size), _ => pick(edit rng, choices))
      return if rng.below(2) == 0 { :one_of(names) } else { :none_of(names) }
    }
  }

  thresholds: List<Condition> = [:below(limit), :at_most(limit), :above(limit), :at_least(limit)]
  pick(edit rng, thresholds)
}

fn pick<T: Copy + Owned>(edit rng: random.Rng, choices: [T]) -> T {
  choices[rng.below(choices.size)]
}

fn with_labels(tree: Tree<Int>, edit count: Int) -> Tree<Int> {
  :split(node) = tree else return tree
  count += 1
  label = "T{count}"
  yes = with_labels(node.yes, edit count)
  no = with_labels(node.no, edit count)
  ask(node.test.field, node.test.condition, node.test.missing, yes, no, label)
}

// The branches above the test that has this label, from the top down.
pub fn route_to(tree: Tree<Int>, label: Str) -> List<Branch>? {
  :split(node) = tree else return none
  if node.test.label == label { return [] }
  if route_to(node.yes, label) is some(rest) {
    return [Branch { label: node.test.label, side: :yes }] + rest
  }

  [Branch { label: node.test.label, side: :no }] + try route_to(node.no, label)
}

// What's at the end of a route.
pub fn subtree(tree: Tree<Int>, route: [Branch]) -> Tree<Int> {
  step = route.first() else return tree
  :split(node) = tree else panic("the route goes past a leaf")
  subtree(if step.side == :yes { node.yes } else { node.no }, route[1..])
}

pub fn with_subtree(tree: Tree<Int>, route: [Branch], new: Tree<Int>) -> Tree<Int> {
  step = route.first() else return new
  :split(node) = tree else panic("the route goes past a leaf")
  yes = if step.side == :yes { with_subtree(node.yes, route[1..], new) } else { node.yes }
  no = if step.side == :no { with_subtree(node.no, route[1..], new) } else { node.no }
  ask(node.test.field, node.test.condition, node.test.missing, yes, no, node.test.label)
}

pub fn first_test(tree: Tree<Int>) -> Test? {
  :split(node) = tree else return none
  node.test
}

// The test at the end of a route that stops short of a leaf.
pub fn test_at(tree: Tree<Int>, route: [Branch]) -> Test {
  first_test(subtree(tree, route)) else panic("the route ends at a leaf")
}

pub fn takes(tree: Tree<Int>, route: [Branch], input: Input) -> Bool {
  step = route.first() else return true
  :split(node) = tree else panic("the route goes past a leaf")
  side_of(node.test, input) == step.side and takes(subtree(tree, route[..1]), route[1..], input)
}
