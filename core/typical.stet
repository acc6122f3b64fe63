// The values that the user would usually enter, which fill out the examples.

import ./declaration { InputProblem, NotAllowed }
import ./prune { Example }
import ./tree { Tree }
import ./value { Input, Kind, Value }
import ./value_set { ValueSet }

// This field's typical value could never be entered. The problem is never `:missing`.
pub data BadTypicalValue { field: Text, problem: InputProblem }

pub BadTypicalValue is Shown {
  fn text(self) -> Text {
    "the typical {NotAllowed { field: @field, problem: @problem }}"
  }
}

// Fails for the first value that could never be entered. `kinds` has the kind that the tree tests
// each field for, and `declared` has the values that each declared field may have.
pub fn check_values(typical: Input, kinds: Map<Text, Kind>, declared: Map<Text, ValueSet>)
    fails BadTypicalValue {
  for field, value in typical {
    if kinds.get(field) is some(tested) and value.kind() != tested {
      fail BadTypicalValue { field, problem: :wrong_kind }
    }

    if declared.get(field) is some(values) and problem_with(value, values) is some(problem) {
      fail BadTypicalValue { field, problem }
    }
  }
}

fn problem_with(value: Value, declared: ValueSet) -> InputProblem? {
  if value.kind() != declared.kind() { return :wrong_kind }
  if declared.has(value) { return none }
  if value is :category(_) { :not_listed } else { :out_of_bounds }
}

// Gives each leaf's example the typical value of every field that its path doesn't ask about. A
// field that it does ask about is left as it is, even if that's missing, since the leaf depends on
// it. The tree's examples start at `first`, and this returns where they end.
pub fn fill_out<Outcome: Owned>(
  tree: Tree<Outcome>,
  typical: Input,
  edit examples: [Example<Outcome>],
  first: Size = 0,
) -> Size {
  :split(node) = tree else {
    for field, value in typical { examples[first].input[field] = value }
    return first + 1
  }

  unasked = typical.filter((field, _) => field != node.test.field)
  middle = fill_out(node.yes, unasked, edit examples, first)
  fill_out(node.no, unasked, edit examples, middle)
}
