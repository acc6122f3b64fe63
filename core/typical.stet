// The values that the user would usually enter, which fill out the examples.

import ./declaration { InputProblem, NotAllowed }
import ./examples { Example }
import ./tree { Tree }
import ./value { Input, Kind, Value }
import ./value_set { ValueSet }

// This field's typical value could never be entered. The problem is never `:missing`.
pub data BadTypicalValue { field: Text, problem: InputProblem }

pub BadTypicalValue is Shown {
  fn text(self) -> Text {
    "the typical {NotAllowed { field: @field, problem: @problem }}"
  }
}

// Fails for the first value that could never be entered. `kinds` has the kind that the tree tests
// each field for, and `declared` has the values that each declared field may have.
pub fn check_values(typical: Input, kinds: Map<Text, Kind>, declared: Map<Text, ValueSet>)
    fails BadTypicalValue {
  claim succeeds == every field, value in typical {
    (kinds.get(field) else value.kind()) == value.kind()
      and if declared.get(field) is some(values) {
        values.kind() == value.kind() and values.has(value)
      } else {
        true
      }
  }

  for field, value in typical {
    if kinds.get(field) is some(tested) and value.kind() != tested {
      fail BadTypicalValue { field, problem: :wrong_kind }
    }

    if declared.get(field) is some(values) and problem_with(value, values) is some(problem) {
      fail BadTypicalValue { field, problem }
    }
  }
}

fn problem_with(value: Value, declared: ValueSet) -> InputProblem? {
  if value.kind() != declared.kind() { return :wrong_kind }
  if declared.has(value) { return none }
  if value is :category(_) { :not_listed } else { :out_of_bounds }
}

// Gives each leaf's example the typical value of every field that its path doesn't ask about. A
// field that it does ask about is left as it is, even if that's missing, since the leaf depends on
// it. The tree's examples start at `first`, and this returns where they end.
pub fn fill_out<Outcome: Owned>(
  tree: Tree<Outcome>,
  typical: Input,
  edit examples: [Example<Outcome>],
  first: Size = 0,
) -> Size {
  spec end = first + tree.leaves()

  proved require end <= examples.size
  proved require every i in first..end { tree.leaf_reached(examples[i].input) == i - first }
  claim result == end
  claim every i, example in examples {
    if first <= i < end {
      is_filled(example, (old examples)[i], tree, typical)
    } else {
      identical(example, (old examples)[i])
    }
  }

  :split(node) = tree else {
    overwrite(edit examples[first].input, typical)
    return first + 1
  }

  unasked = typical.filter((field, _) => field != node.test.field)
  middle = fill_out(node.yes, unasked, edit examples, first)
  fill_out(node.no, unasked, edit examples, middle)
}

fn overwrite(edit input: Input, values: Input) {
  claim every field: Text {
    identical(
      input.get(field),
      if values.has(field) { values.get(field) } else { (old input).get(field) },
    )
  }

  for field, value in values { input[field] = value }
}

// Whether this is the plain example, with the typical value of each field that's off its path.
pub spec fn is_filled<Outcome: Owned>(
  example: Example<Outcome>,
  plain: Example<Outcome>,
  tree: Tree<Outcome>,
  typical: Input,
) -> Bool {
  identical(example.outcome, plain.outcome) and every field: Text {
    if typical.has(field) and not tree.path_asks(plain.input, field) {
      identical(example.input.get(field), typical.get(field))
    } else {
      identical(example.input.get(field), plain.input.get(field))
    }
  }
}

// An input's path only depends on the fields that it asks about.
pub proof fn same_path<Outcome: Owned>(tree: Tree<Outcome>, plain: Input, filled: Input) {
  require every field: Text {
    if tree.path_asks(plain, field) { identical(filled.get(field), plain.get(field)) }
  }

  claim tree.leaf_reached(filled) == tree.leaf_reached(plain)
  claim identical(tree.outcome(filled), tree.outcome(plain))

  :split(node) = tree else return
  if node.test.passes(plain) {
    same_path(node.yes, plain, filled)
  } else {
    same_path(node.no, plain, filled)
  }
}
