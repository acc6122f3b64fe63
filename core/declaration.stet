// What the user says that each field can hold.

import ./range { Range }
import ./rest { Rest }
import ./value { Input, Kind, Real, Value }
import ./value_set { Present, ValueSet }

// A required field is never missing.
pub data Declaration { field: Text, holds: Domain, is_required: Bool }

// Bounds are inclusive. A bound or a list that's none rules nothing out.
pub type Domain =
  | whole(lowest: Int?, highest: Int?)
  | real(lowest: Real?, highest: Real?)
  | category(names: List<Text>?)

pub data BadDeclaration { field: Text, problem: DeclarationProblem }

pub type DeclarationProblem =
  | declared_twice
  | lowest_above_highest
  | empty_list
  | wrong_kind(declared: Kind, tested: Kind)

// An input breaks this field's declaration.
pub data NotAllowed { field: Text, problem: InputProblem }
pub type InputProblem = missing | wrong_kind | out_of_bounds | not_listed

pub BadDeclaration is Shown {
  fn text(self) -> Text {
    match @problem {
      :declared_twice => "{@field} is declared twice"
      :lowest_above_highest => "{@field} is declared with a lowest value above its highest"
      :empty_list => "{@field} is declared with an empty list"
      :wrong_kind(declared, tested) =>
        "{@field} is declared as a {declared} field, but tested as a {tested} field"
    }
  }
}

pub NotAllowed is Shown {
  fn text(self) -> Text {
    match @problem {
      :missing => "{@field} is missing"
      :wrong_kind => "{@field} is of the wrong kind"
      :out_of_bounds => "{@field} is out of bounds"
      :not_listed => "{@field} has a category that isn't listed"
    }
  }
}

fn Domain.kind(self) -> Kind {
  match self {
    :whole(..) => :whole
    :real(..) => :real
    :category(_) => :category
  }
}

fn Declaration.values(self) -> ValueSet {
  present: Present = match @holds {
    :whole(lowest, highest) => :numbers(
      Range.declared(:whole(lowest else Int.min_value()), :whole(highest else Int.max_value()))
    )
    :real(lowest, highest) => :numbers(
      Range.declared(:real(lowest else -F64.infinity()), :real(highest else F64.infinity()))
    )
    :category(some(names)) => :rest(Rest(names))
    :category(none) => :except(Set())
  }

  ValueSet { present, has_missing: not @is_required }
}

// Returns the values that each declared field may have, or fails for the first bad declaration.
// `kinds` has the kind that the tree tests each field for.
pub fn declared_values(declarations: [Declaration], kinds: Map<Text, Kind>) -> Map<Text, ValueSet>
    fails BadDeclaration {
  var declared = Map<Text, ValueSet>()
  for declaration in declarations {
    field = declaration.field
    if declared.has(field) { fail BadDeclaration { field, problem: :declared_twice } }
    if declaration.holds.problem(kinds.get(field)) is some(problem) {
      fail BadDeclaration { field, problem }
    }

    declared[field] = declaration.values()
  }

  declared
}

fn Domain.problem(self, tested: Kind?) -> DeclarationProblem? {
  match self {
    :whole(some(lowest), some(highest)) if lowest > highest => :lowest_above_highest
    :real(some(lowest), some(highest)) if lowest > highest => :lowest_above_highest
    :category(some([])) => :empty_list
    else => if tested is some(kind) and kind != @kind() { :wrong_kind(@kind(), kind) } else { none }
  }
}

// Fails for the first declaration that the input breaks.
pub fn check_input(declarations: [Declaration], input: Input) fails NotAllowed {
  for declaration in declarations {
    if declaration.problem_with(input.get(declaration.field)) is some(problem) {
      fail NotAllowed { field: declaration.field, problem }
    }
  }
}

fn Declaration.problem_with(self, value: Value?) -> InputProblem? {
  given = value else return if @is_required { :missing } else { none }
  match (@holds, given) {
    (:whole(some(lowest), _), :whole(n)) if n < lowest => :out_of_bounds
    (:whole(_, some(highest)), :whole(n)) if n > highest => :out_of_bounds
    (:real(some(lowest), _), :real(x)) if x < lowest => :out_of_bounds
    (:real(_, some(highest)), :real(x)) if x > highest => :out_of_bounds
    (:category(some(names)), :category(name)) if not names.has(name) => :not_listed
    else => if given.kind() == @holds.kind() { none } else { :wrong_kind }
  }
}
