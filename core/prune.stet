// Removes the tests that earlier answers settle, and finds an example for each leaf that's left.

import ./known { Known }
import ./tree { Tree, split }
import ./value { Input }

// An input that reaches one leaf, and that leaf's outcome.
pub data Example<Outcome: Owned> { input: Input, outcome: Outcome }

// Adds an example to the list for each of the result's leaves, in order.
pub fn prune<Outcome: Owned + Copy>(
  tree: Tree<Outcome>,
  take known: Known,
  edit examples: List<Example<Outcome>>,
) -> Tree<Outcome> {
  spec first = old examples.size

  claim every input: Input {
    if (old known).has(input) { result.stands_in_for(tree, input, 0) }
  }

  claim result.tests() <= tree.tests()
  claim examples.size == first + result.leaves()
  claim every i in 0..first { identical(examples[i], (old examples)[i]) }
  claim every i in first..examples.size {
    (old known).has(examples[i].input) and examples[i].reaches(result, i - first)
  }

  match tree {
    :leaf(outcome) => {
      examples.push(Example { input: known.example(), outcome })
      tree
    }
    :split(node) => match known.fork(node.test) {
      :settled(:yes, same) => prune(node.yes, same, edit examples)
      :settled(:no, same) => prune(node.no, same, edit examples)
      :open(if_yes, if_no) => {
        yes = prune(node.yes, if_yes, edit examples)
        no = prune(node.no, if_no, edit examples)
        split(node.test, yes, no)
      }
    }
  }
}

pub spec fn Example.reaches(self, tree: Tree<Outcome>, leaf: Int) -> Bool {
  tree.leaf_reached(@input) == leaf and identical(tree.outcome(@input), @outcome)
}
