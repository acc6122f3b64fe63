// A random tree and its declarations, which most random tests begin with.

import decisions { Declaration, Input, Simplified, Tree, simplify_with }
import ./allowed { allowed_inputs, none_or_random, random_declarations }
import ./model { Field, field_mixes, random_tree }

pub data Sample { fields: List<Field>, declarations: List<Declaration>, tree: Tree<Int> }

// Runs the test for each mix of fields, with no declarations and with random ones.
pub fn each_sample(seed: u64, mixes: [List<Field>] = field_mixes) -> Sample {
  fields = each(mixes)
  Sample { fields, declarations: none_or_random(seed, fields), tree: random_tree(seed, fields) }
}

// The same, but only with random declarations.
pub fn each_declared_sample(seed: u64) -> Sample {
  fields = each(field_mixes)
  Sample {
    fields,
    declarations: random_declarations(seed, fields),
    tree: random_tree(seed, fields),
  }
}

pub fn Sample.simplified(self) -> Simplified<Int> { simplify_with(@tree, @declarations) }

// Every allowed input that the tree can tell apart.
pub fn Sample.inputs(self) -> List<Input> { allowed_inputs(@fields, @declarations) }
