// Finds an example for each leaf.

import ./known { Known }
import ./removal { Removal, report_settled, reports_the_difference }
import ./tree { Tree, split }
import ./value { Input }

// An input that reaches one leaf, and that leaf's outcome.
pub data Example<Outcome: Owned> { input: Input, outcome: Outcome }

// Adds an example for each leaf, in order, and returns the tree that they're for.
//
// That's the tree that it was given, since `descend` has removed the settled tests and no join
// settles another. But that isn't proved, and the proof that every leaf has an example needs it. So
// this would remove a settled test if it met one.
pub fn find_examples<Outcome: Owned + Copy + Equal>(
  tree: Tree<Outcome>,
  take known: Known,
  edit removals: List<Removal>,
  edit examples: List<Example<Outcome>>,
) -> Tree<Outcome> {
  proved require known.keeps_declarations()

  spec first = old examples.size

  claim every input: Input {
    if (old known).has(input) { result.stands_in_for(tree, input, 0) }
  }

  claim result.asks_no_more_than(tree)
  claim result.tests() <= tree.tests()
  claim removals.size - old removals.size == tree.tests() - result.tests()
  claim reports_the_difference(old removals, removals, tree, result)
  claim examples.size == first + result.leaves()
  claim every i in 0..first { identical(examples[i], (old examples)[i]) }
  claim every i in first..examples.size {
    (old known).has(examples[i].input) and examples[i].reaches(result, i - first)
  }

  claim every i in first..examples.size {
    every field, value in examples[i].input {
      (old known).kind_of(field) == value.kind() or tree.asks(field, value.kind())
    }
  }

  match tree {
    :leaf(outcome) => {
      examples.push(Example { input: known.example(), outcome })
      tree
    }
    :split(node) => match known.fork(node.test) {
      :settled(answer, same) => {
        report_settled(node, answer, shortlist: [], edit removals)
        find_examples(node.branch(answer), same, edit removals, edit examples)
      }
      :open(if_yes, if_no) => {
        yes = find_examples(node.yes, if_yes, edit removals, edit examples)
        no = find_examples(node.no, if_no, edit removals, edit examples)
        split(node.test, yes, no)
      }
    }
  }
}

pub spec fn Example.reaches(self, tree: Tree<Outcome>, leaf: Int) -> Bool {
  tree.leaf_reached(@input) == leaf and identical(tree.outcome(@input), @outcome)
}
