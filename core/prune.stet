// Removes the tests that earlier answers settle, and finds an example for each leaf that's left.

import ./causes { Step }
import ./explain { shortlist }
import ./known { Known }
import ./removal { Branch, Reason, Removal, report_all, reports_the_difference }
import ./tree { Side, Split, Tree, split }
import ./value { Input, Value }

// An input that reaches one leaf, and that leaf's outcome.
pub data Example<Outcome: Owned> { input: Input, outcome: Outcome }

// Returns the tree without its settled tests, and an example for each of its leaves, in order.
pub fn prune<Outcome: Owned + Copy + Equal>(
  tree: Tree<Outcome>,
  known: Known,
  edit removals: List<Removal>,
) -> (Tree<Outcome>, List<Example<Outcome>>) {
  proved require shows([], known), known.keeps_declarations()

  var path = List<Step>(), examples = List<Example<Outcome>>()
  pruned = prune_below(tree, known, edit path, edit removals, edit examples)
  (pruned, examples)
}

// Whether the declarations and the answers in `path` are enough to show all that's `known`.
pub spec fn shows(path: [Step], known: Known) -> Bool {
  every field: Text {
    every value: Value? {
      if known.declares(field, value) and every step in path { step.allows(field, value) } {
        known.allows(field, value)
      }
    }
  }
}

fn prune_below<Outcome: Owned + Copy + Equal>(
  tree: Tree<Outcome>,
  take known: Known,
  edit path: List<Step>,
  edit removals: List<Removal>,
  edit examples: List<Example<Outcome>>,
) -> Tree<Outcome> {
  proved require shows(path, known), known.keeps_declarations()

  spec first = old examples.size

  claim identical(path, old path)
  claim every input: Input {
    if (old known).has(input) { result.stands_in_for(tree, input, 0) }
  }

  claim result.asks_no_more_than(tree)
  claim result.tests() <= tree.tests()
  claim removals.size - old removals.size == tree.tests() - result.tests()
  claim reports_the_difference(old removals, removals, tree, result)
  claim examples.size == first + result.leaves()
  claim every i in 0..first { identical(examples[i], (old examples)[i]) }
  claim every i in first..examples.size {
    (old known).has(examples[i].input) and examples[i].reaches(result, i - first)
  }

  claim every i in first..examples.size {
    every field, value in examples[i].input {
      (old known).kind_of(field) == value.kind() or tree.asks(field, value.kind())
    }
  }

  match tree {
    :leaf(outcome) => {
      examples.push(Example { input: known.example(), outcome })
      tree
    }
    :split(node) => match known.fork(node.test) {
      :settled(answer, same) => {
        report_settled(node, answer, path, same, edit removals)
        prune_below(node.branch(answer), same, edit path, edit removals, edit examples)
      }
      :open(if_yes, if_no) => {
        path.push(Step { test: Frozen.of(node.test), side: :yes })
        yes = prune_below(node.yes, if_yes, edit path, edit removals, edit examples)
        path[path.size - 1].side = :no
        no = prune_below(node.no, if_no, edit path, edit removals, edit examples)
        _ = path.pop()
        split(node.test, yes, no)
      }
    }
  }
}

// Reports a settled test, and the tests of the branch that no input takes.
pub fn report_settled<Outcome: Owned>(
  node: Split<Outcome>,
  answer: Side,
  path: [Step],
  known: Known,
  edit removals: List<Removal>,
) {
  proved require every value: Value? {
    if known.declares(node.test.field, value)
        and every step in path { step.allows(node.test.field, value) } {
      node.test.answer(value) == answer
    }
  }

  claim removals.size == old removals.size + 1 + node.branch(answer.other()).tests()

  reason: Reason = :settled(answer, shortlist(node.test, answer, path))
  removals.push(Removal { test: node.test, reason })
  dead = Branch { label: node.test.label, side: answer.other() }
  report_all(node.branch(dead.side), :unreachable(dead), edit removals)
}

pub spec fn Example.reaches(self, tree: Tree<Outcome>, leaf: Int) -> Bool {
  tree.leaf_reached(@input) == leaf and identical(tree.outcome(@input), @outcome)
}
