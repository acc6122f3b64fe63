// What an example input looks like. That it reaches its leaf is in rules.tests.

import decisions { Condition, Test, Value }
import ../helpers/allowed { closed_list }
import ../helpers/builders { example_between }
import ../helpers/model { routes_to_leaves, takes, test_at }
import ../helpers/sample { each_sample }

test "an example has a plain value for each field that's required or asked about" (seed: u64) {
  sample = each_sample(seed)
  result = sample.simplified()
  inputs = sample.inputs()
  for leaf, route in routes_to_leaves(result.tree) {
    example = result.examples[leaf].input
    tests = List.filled_by(route.size, i => test_at(result.tree, route[..i]))
    reaching = inputs.filter(input => takes(result.tree, route, input))
    for field in sample.fields {
      asked = tests.filter(test => test.field == field.name)
      fitting = reaching.filter_map(input => input.get(field.name))
      is_required = sample.declarations.any(each => each.field == field.name and each.is_required)
      expect example.has(field.name)
        == (is_required or (not asked.is_empty() and not fitting.is_empty()))
      value = example.get(field.name) else continue
      if closed_list(sample.declarations, field.name) is some(names) {
        expect value
          == names.map(name => Value.category(name)).first_where(each => fitting.has(each))
      } else {
        expect is_plain(value, fitting, asked)
      }
    }
  }
}

fn is_plain(value: Value, fitting: [Value], asked: [Test]) -> Bool {
  match value {
    :whole(n) => not fitting.any(other => other is :whole(m) and F64(m).abs() < F64(n).abs())
    :real(x) if fitting.has(:real(0.0)) => x == 0.0
    :real(x) => x.is_finite() or fitting.all(other => other == value)
    :category(name) if fitting.has(:category("unnamed")) => {
      name == if fitting.has(:category("other")) { "other" } else { "other 2" }
    }
    :category(name) => asked.any(test => {
      test.condition is :one_of(names) | :none_of(names) and names.has(name)
    })
  }
}

type Hundredths = Int where -300 <= it <= 300

test "a real example is zero, its limit, or else has the fewest decimal places and is nearest zero" (
  one: Hundredths,
  other: Hundredths,
) {
  if one == other { return }
  (low, high) = (min(one, other) * 10, max(one, other) * 10)
  (has_low, has_high, exponent) = (each(false, true), each(false, true), each(-3, -7, -300))

  // Counting in thousandths leaves room for a number between any two limits.
  fitting = List
    .filled_by(high - low + 1, i => low + i)
    .filter(n => (has_low or n != low) and (has_high or n != high))
  nearest = fitting.min_by(n => n.abs()) else panic("there's room")
  best = if nearest == low or nearest == high {
    nearest
  } else {
    fitting.min_by(n => (places(n, exponent), n.abs())) else panic("there's room")
  }

  (from, to) = (F64.from_decimal(low, exponent), F64.from_decimal(high, exponent))
  first: Condition = if has_low { :at_least(:real(from)) } else { :above(:real(from)) }
  second: Condition = if has_high { :at_most(:real(to)) } else { :below(:real(to)) }
  expect example_between(first, second) == F64.from_decimal(best, exponent)
}

// How many decimal places it takes to write `digits` times 10 to the `exponent`.
fn places(digits: Int, exponent: Int) -> Int {
  if digits == 0 or exponent == 0 { return 0 }
  if digits % 10 == 0 { places(digits / 10, exponent + 1) } else { -exponent }
}

test "a real example beyond a limit of any size stays near it" (x: F64) {
  limit = x.abs()
  if not (limit < F64.max_value()) { return }
  above = example_between(:above(:real(limit)), :present(:real))
  expect above.is_finite() and above <= max(2.0 * limit, limit + 1.0)
  expect example_between(:below(:real(-limit)), :present(:real)) == -above
}
