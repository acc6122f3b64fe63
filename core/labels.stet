// Gives each test a label of its own, so that a reason can name it.

import ./tree { Test, Tree, split }
import ./value { Input }

// A test keeps its label, unless that's empty or an earlier test has it. Then its position is
// added, as in "#3" or "Q2#7". Tests are counted from 1, in the order that the tree shows them.
pub fn with_unique_labels<Outcome: Owned + Copy + Equal>(tree: Tree<Outcome>) -> Tree<Outcome> {
  claim every label: Text { result.tests_labeled(label) <= 1 }
  claim result.tests_labeled("") == 0

  // A label that the user wrote is still there, and on a test that had it.
  claim every label: Text {
    if not label.is_empty() and tree.tests_labeled(label) > 0 { result.tests_labeled(label) > 0 }
  }

  claim every test: Test {
    if result.has_test(test) and tree.tests_labeled(test.label) > 0 { tree.has_test(test) }
  }

  var written = Set<Text>(), used = Set<Text>()
  collect_labels(tree, edit written)
  relabel(tree, written, edit used)
}

fn collect_labels<Outcome: Owned>(tree: Tree<Outcome>, edit labels: Set<Text>) {
  claim every label: Text {
    labels.has(label) == ((old labels).has(label) or tree.tests_labeled(label) > 0)
  }

  :split(node) = tree else return
  labels.add(node.test.label)
  collect_labels(node.yes, edit labels)
  collect_labels(node.no, edit labels)
}

// `written` has the labels of the whole original tree, and `used` those given out so far.
fn relabel<Outcome: Owned + Copy + Equal>(
  tree: Tree<Outcome>,
  written: Set<Text>,
  edit used: Set<Text>,
) -> Tree<Outcome> {
  claim every input: Input { result.stands_in_for(tree, input, 0) }
  claim result.asks_no_more_than(tree)
  claim result.tests() == tree.tests()
  claim result.tests_labeled("") == 0
  claim every label: Text {
    Int(used.has(label)) == Int((old used).has(label)) + result.tests_labeled(label)
  }

  claim every label: Text {
    if not label.is_empty() and tree.tests_labeled(label) > 0 { used.has(label) }
  }

  claim every test: Test {
    if result.has_test(test) and written.has(test.label) { tree.has_test(test) }
  }

  :split(node) = tree else return tree
  var label = copy node.test.label
  if label.is_empty() or used.has(label) {
    while label.is_empty() or used.has(label) or written.has(label) {
      label.add("#{used.size + 1}")
    }
  }

  used.add(label)
  yes = relabel(node.yes, written, edit used)
  no = relabel(node.no, written, edit used)
  split(Test { ..node.test, label }, yes, no)
}
