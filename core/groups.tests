import ../tests/helpers/allowed { allowed_inputs, none_or_random }
import ../tests/helpers/builders { a, b, below, c }
import ../tests/helpers/model { field_mixes, random_tree, walk }
import ./declaration { declared_values }

test "branches are grouped by what they decide" {
  x_first = below("x", 0, a, below("y", 0, a, b))
  y_first = below("y", 0, a, below("x", 0, a, b))
  trees = [x_first, c, below("x", 0, a, below("y", 1, a, b)), y_first, below("x", 0, c, c)]
  var known = Known.only(Map())
  expect groups_of(trees, edit known) == [0, 1, 2, 0, 1]
}

test "branches that decide the allowed inputs alike are never put apart" (seed: u64) {
  fields = each(field_mixes)
  declarations = none_or_random(seed, fields)
  inputs = allowed_inputs(fields, declarations)
  trees = List.filled_by(8, i => random_tree(seed +% u64(i), fields))
  outcomes = trees.map(tree => inputs.map(input => walk(tree, input).outcome))

  var known = Known.only(declared_values(declarations, Map()))
  groups = groups_of(trees, edit known)
  for i in 0..trees.size {
    for j in 0..i { expect groups[i] == groups[j] or outcomes[i] != outcomes[j] }
  }
}
