// The values that the user would usually enter, which fill out the examples.

import ./declaration { InputProblem, NotAllowed }
import ./value { Input, Kind, Value }
import ./value_set { ValueSet }

// This field's typical value could never be entered. The problem is never `:missing`.
pub data BadTypicalValue { field: Text, problem: InputProblem }

pub BadTypicalValue is Shown {
  fn text(self) -> Text {
    "the typical {NotAllowed { field: @field, problem: @problem }}"
  }
}

// Fails for the first value that could never be entered. `kinds` has the kind that the tree tests
// each field for, and `declared` has the values that each declared field may have.
pub fn check_values(typical: Input, kinds: Map<Text, Kind>, declared: Map<Text, ValueSet>)
    fails BadTypicalValue {
  for field, value in typical {
    if kinds.get(field) is some(tested) and value.kind() != tested {
      fail BadTypicalValue { field, problem: :wrong_kind }
    }

    if declared.get(field) is some(values) and problem_with(value, values) is some(problem) {
      fail BadTypicalValue { field, problem }
    }
  }
}

fn problem_with(value: Value, declared: ValueSet) -> InputProblem? {
  if value.kind() != declared.kind() { return :wrong_kind }
  if declared.has(value) { return none }
  if value is :category(_) { :not_listed } else { :out_of_bounds }
}
