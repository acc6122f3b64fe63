// A plain reading of what declarations allow, and random ones to try. It calls none of the
// package's logic.

import decisions { Declaration, Domain, Input, InputProblem, Value }
import random
import ./model { Field, every_input, values_of }

pub fn problem_of(declaration: Declaration, input: Input) -> InputProblem? {
  match (declaration.holds, input.get(declaration.field)) {
    (_, none) => if declaration.is_required { :missing } else { none }
    (:whole(low, high), some(:whole(n))) => if (low else n) <= n <= (high else n) {
      none
    } else {
      :out_of_bounds
    }
    (:real(low, high), some(:real(x))) => if (low else x) <= x <= (high else x) {
      none
    } else {
      :out_of_bounds
    }
    (:category(names), some(:category(name))) => if (names else [name]).has(name) {
      none
    } else {
      :not_listed
    }
    else => :wrong_kind
  }
}

pub fn is_allowed(declarations: [Declaration], input: Input) -> Bool {
  declarations.all(declaration => problem_of(declaration, input) is none)
}

pub fn allowed_inputs(fields: [Field], declarations: [Declaration]) -> List<Input> {
  every_input(fields).filter(input => is_allowed(declarations, input))
}

pub fn closed_list(declarations: [Declaration], field: Str) -> List<Text>? {
  declaration = try declarations.first_where(declaration => declaration.field == field)
  if declaration.holds is :category(names) { names } else { none }
}

// Runs the test twice: with no declarations, and with random ones.
pub fn none_or_random(seed: u64, fields: [Field]) -> List<Declaration> {
  if each(false, true) { random_declarations(seed, fields) } else { [] }
}

// Bounds and names come from `values_of`, so those values still stand for all. Some of them are in
// no test.
pub fn random_declarations(seed: u64, fields: [Field]) -> List<Declaration> {
  var rng = random.new(~seed), declarations = List<Declaration>()
  for field in fields {
    if rng.below(5) == 0 { continue }
    holds = random_domain(edit rng, values_of(field))
    declarations.push(Declaration { field: field.name, holds, is_required: rng.below(2) == 0 })
  }

  rng.shuffle(edit declarations)
  declarations
}

fn random_domain(edit rng: random.Rng, values: [Value]) -> Domain {
  (one, other) = (rng.below(values.size), rng.below(values.size))
  (has_low, has_high) = (rng.below(4) > 0, rng.below(4) > 0)
  match (values[min(one, other)], values[max(one, other)]) {
    (:whole(low), :whole(high)) =>
      :whole(if has_low { low } else { none }, if has_high { high } else { none })
    (:real(low), :real(high)) =>
      :real(if has_low { low } else { none }, if has_high { high } else { none })
    else => {
      if rng.below(6) == 0 { return :category(none) }
      :category(List.filled_by(1 + rng.below(2 * values.size), _ => {
        :category(name) = values[rng.below(values.size)] else panic("a field has one kind")
        name
      }))
    }
  }
}
