// Gives each test a label of its own, so that a reason can name it.

import ./tree { Test, Tree, split }
import ./value { Input }

// A test keeps its label, unless that's empty or an earlier test has it. Then its position is
// added, as in "#3" or "Q2#7". Tests are counted from 1, in the order that the tree shows them.
pub fn with_unique_labels<Outcome: Owned + Copy + Equal>(
  tree: Tree<Outcome>,
  edit used: Set<Text>,
) -> Tree<Outcome> {
  claim every input: Input { result.stands_in_for(tree, input, 0) }
  claim result.accepts_all_of(tree)
  claim result.tests() == tree.tests()

  :split(node) = tree else return tree
  var label = copy node.test.label
  while label.is_empty() or used.has(label) { label.add("#{used.size + 1}") }
  used.add(label)

  yes = with_unique_labels(node.yes, edit used)
  no = with_unique_labels(node.no, edit used)
  split(Test { ..node.test, label }, yes, no)
}
