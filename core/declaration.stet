// What the user says that each field can hold.

import ./range { Range }
import ./rest { Rest }
import ./value { Input, Kind, Real, Value }
import ./value_set { Present, ValueSet }

// A required field is never missing.
pub data Declaration { field: Text, holds: Domain, is_required: Bool }

// Bounds are inclusive. A bound or a list that's none rules nothing out.
pub type Domain =
  | whole(lowest: Int?, highest: Int?)
  | real(lowest: Real?, highest: Real?)
  | category(names: List<Text>?)

pub data BadDeclaration { field: Text, problem: DeclarationProblem }

pub type DeclarationProblem =
  | declared_twice
  | lowest_above_highest
  | empty_list
  | wrong_kind(declared: Kind, tested: Kind)

// An input breaks this field's declaration.
pub data NotAllowed { field: Text, problem: InputProblem }
pub type InputProblem = missing | wrong_kind | out_of_bounds | not_listed

pub BadDeclaration is Shown {
  fn text(self) -> Text {
    match @problem {
      :declared_twice => "{@field} is declared twice"
      :lowest_above_highest => "{@field} is declared with a lowest value above its highest"
      :empty_list => "{@field} is declared with an empty list"
      :wrong_kind(declared, tested) =>
        "{@field} is declared as a {declared} field, but tested as a {tested} field"
    }
  }
}

pub NotAllowed is Shown {
  fn text(self) -> Text {
    match @problem {
      :missing => "{@field} is missing"
      :wrong_kind => "{@field} is of the wrong kind"
      :out_of_bounds => "{@field} is out of bounds"
      :not_listed => "{@field} has a category that isn't listed"
    }
  }
}

pub fn Domain.kind(self) -> Kind {
  match self {
    :whole(..) => :whole
    :real(..) => :real
    :category(_) => :category
  }
}

fn Declaration.values(self) -> ValueSet {
  claim @is_for(result)
  claim if @holds.is_sound() { not result.is_empty() }

  present: Present = match @holds {
    :whole(lowest, highest) => :numbers(
      Range.declared(:whole(lowest else Int.min_value()), :whole(highest else Int.max_value()))
    )
    :real(lowest, highest) => :numbers(
      Range.declared(:real(lowest else -F64.infinity()), :real(highest else F64.infinity()))
    )
    :category(some(names)) => :rest(Rest(names))
    :category(none) => :except(Set())
  }

  ValueSet { present, has_missing: not @is_required }
}

// Returns the values that each declared field may have, or fails for the first bad declaration.
// `kinds` has the kind that the tree tests each field for.
pub fn declared_values(declarations: [Declaration], kinds: Map<Text, Kind>) -> Map<Text, ValueSet>
    fails BadDeclaration {
  claim succeeds == are_valid(declarations, kinds)
  claim if succeeds { are_for(declarations, result) }

  var declared = Map<Text, ValueSet>()
  for declaration in declarations {
    field = declaration.field
    if declared.has(field) { fail BadDeclaration { field, problem: :declared_twice } }
    if declaration.holds.problem(kinds.get(field)) is some(problem) {
      fail BadDeclaration { field, problem }
    }

    declared[field] = declaration.values()
  }

  declared
}

fn Domain.problem(self, tested: Kind?) -> DeclarationProblem? {
  match self {
    :whole(some(lowest), some(highest)) if lowest > highest => :lowest_above_highest
    :real(some(lowest), some(highest)) if lowest > highest => :lowest_above_highest
    :category(some([])) => :empty_list
    else => if tested is some(kind) and kind != @kind() { :wrong_kind(@kind(), kind) } else { none }
  }
}

// Fails for the first declaration that the input breaks.
pub fn check_input(declarations: [Declaration], input: Input) fails NotAllowed {
  claim succeeds == is_allowed(declarations, input)

  for declaration in declarations {
    if declaration.problem_with(input.get(declaration.field)) is some(problem) {
      fail NotAllowed { field: declaration.field, problem }
    }
  }
}

fn Declaration.problem_with(self, value: Value?) -> InputProblem? {
  given = value else return if @is_required { :missing } else { none }
  match (@holds, given) {
    (:whole(some(lowest), _), :whole(n)) if n < lowest => :out_of_bounds
    (:whole(_, some(highest)), :whole(n)) if n > highest => :out_of_bounds
    (:real(some(lowest), _), :real(x)) if x < lowest => :out_of_bounds
    (:real(_, some(highest)), :real(x)) if x > highest => :out_of_bounds
    (:category(some(names)), :category(name)) if not names.has(name) => :not_listed
    else => if given.kind() == @holds.kind() { none } else { :wrong_kind }
  }
}

// The package's claims are written in terms of these definitions.

pub spec fn is_allowed(declarations: [Declaration], input: Input) -> Bool {
  every declaration in declarations { declaration.allows(input.get(declaration.field)) }
}

pub spec fn Declaration.allows(self, value: Value?) -> Bool {
  match (@holds, value) {
    (_, none) => not @is_required
    (:whole(lowest, highest), some(:whole(n))) => (lowest else n) <= n <= (highest else n)
    (:real(lowest, highest), some(:real(x))) => (lowest else x) <= x <= (highest else x)
    (:category(none), some(:category(_))) => true
    (:category(some(names)), some(:category(name))) => names.has(name)
    else => false
  }
}

// Whether the set has just the allowed values. A set takes a value of another kind for missing.
internal spec fn Declaration.is_for(self, values: ValueSet) -> Bool {
  values.kind() == @holds.kind() and every value: Value? {
    if not (value is some(given) and given.kind() != values.kind()) {
      values.has(value) == @allows(value)
    }
  }
}

// Whether the map has just the declared fields, each with its allowed values.
pub spec fn are_for(declarations: [Declaration], declared: Map<Text, ValueSet>) -> Bool {
  declared.size == declarations.size and every i, declaration in declarations {
    declared.key_at(i) == declaration.field
      and declaration.is_for(declared.value_at(i))
      and not declared.value_at(i).is_empty()
  }
}

// `kinds` has the kind of each field that's tested.
pub spec fn are_valid(declarations: [Declaration], kinds: Map<Text, Kind>) -> Bool {
  every i, declaration in declarations {
    declaration.holds.is_sound()
      and (kinds.get(declaration.field) else declaration.holds.kind()) == declaration.holds.kind()
      and every j in 0..i { declarations[j].field != declaration.field }
  }
}

pub spec fn Domain.is_sound(self) -> Bool {
  match self {
    :whole(some(lowest), some(highest)) => lowest <= highest
    :real(some(lowest), some(highest)) => lowest <= highest
    :category(some(names)) => names.size > 0
    else => true
  }
}
