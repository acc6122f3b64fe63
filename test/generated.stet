// Simplifies large trees such as a learner might grow.

import random
import ../decisions { Declaration, Input, Tree, ask, declare, leaf, simplify }
import ./timed { check, check_in_seconds }

// A learner draws each limit from what its path has left of the field's range.
type Limits = anywhere | learned

// A chance is one in so many, or none for never.
data Growth {
  one_in: Int? = 2,       // The chance that a leaf has the outcome 1, and not 0.
  stops_in: Int? = none,  // The chance that a branch ends early.
  limits: Limits = :anywhere,
}

fn happens(edit rng: random.Rng, chance: Int?) -> Bool {
  chance is some(n) and rng.below(n) == n - 1
}

// A tree with 20 real fields and two classes.
fn grown(edit rng: random.Rng, depth: Int, growth: Growth = Growth {}) -> Tree<Int> {
  grown_within(edit rng, depth, growth, [(0, 1000); 20])
}

// `spans` has the thousandths that each field's limits are drawn from.
// allow(may-not-terminate): the depth counts down to 0.
fn grown_within(
  edit rng: random.Rng,
  depth: Int,
  growth: Growth,
  spans: [(Int, Int); 20],
) -> Tree<Int> {
  if depth <= 0 or happens(edit rng, growth.stops_in) {
    return leaf(Int(happens(edit rng, growth.one_in)))
  }

  field = rng.below(20)
  (low, high) = spans[field]
  limit = low + rng.below(high - low)
  var lower = spans, upper = spans
  if growth.limits == :learned {
    lower[field] = (low, limit + 1)
    upper[field] = (limit, high)
  }

  ask(
    "f{field}",
    :at_most(:real(F64(limit) / 1000.0)),
    missing: if rng.below(2) == 0 { :yes } else { :no },
    yes: grown_within(edit rng, depth - 1, growth, lower),
    no: grown_within(edit rng, depth - 1, growth, upper),
  )
}

fn check_rare_outcomes() {
  var rng = random.new(2)
  for limits in Limits.all {
    tree = grown(edit rng, 18, Growth { one_in: 10_000, limits })
    check_in_seconds("a rare outcome, with limits {limits}", tree, none)
  }

  plain = grown(edit rng, 16, Growth { one_in: none })
  check_in_seconds("one outcome", plain, 0)
  result = simplify(plain)
  if result.tree != leaf(0)
      or result.removals.size != 65_535
      or result.examples.map(example => example.input) != [Input()] {
    panic("a tree with one outcome didn't become that leaf")
  }
}

// However its outcomes are mixed, a tree should take about as long as a full one with an even mix.
fn check_every_mix(bounds: [Declaration]) {
  var rng = random.new(3)
  even = check("an even mix", grown(edit rng, 16, Growth { limits: :learned }), none)
  chances: List<Int?> = [300, 20_000, none]
  for limits in Limits.all {
    for one_in in chances {
      for stops_in in chances {
        growth = Growth { one_in, stops_in, limits }
        declarations = bounds.first_items(rng.below(2) * bounds.size)
        plain = grown(edit rng, 16, growth)
        (yes, no) = (screened(grown(edit rng, 15, growth)), screened(grown(edit rng, 15, growth)))
        for tree in [plain, ask("f0", :at_most(:real(0.5)), :no, yes, no)] {
          if check("{growth}", tree, none, declarations) > even * 10 { panic("this mix is slow") }
        }
      }
    }
  }
}

// Two branches that start this way have several outcomes, and agree on many inputs.
fn screened(tree: Tree<Int>) -> Tree<Int> { ask("blocked", :one_of(["yes"]), :no, leaf(1), tree) }

fn main() {
  var rng = random.new(1)
  check("a grown tree", grown(edit rng, 18), none)
  bounds = List.filled_by(20, i => declare("f{i}", :real(0.1, 0.9), required: i % 2 == 0))
  check("a grown tree with bounds", grown(edit rng, 18), none, bounds)
  check_rare_outcomes()
  check_every_mix(bounds)
}
