// Simplifies a tree of threshold and membership tests, without changing what it decides.

pub module

import ./core/declaration { is_allowed }
import ./core/descend { descend }
import ./core/examples as leaves { find_examples }
import ./core/explain
import ./core/join
import ./core/known { Known }
import ./core/labels
import ./core/removal
import ./core/tree as trees
import ./core/typical as typicals
import ./core/unknown
import ./core/value

pub type Real = value.Real
pub type Value = value.Value
pub type Number = value.Number
pub type Kind = value.Kind
pub type Input = value.Input

pub type Side = trees.Side
pub type Condition = trees.Condition
pub type Test = trees.Test
pub type Split<Outcome: Owned> = trees.Split<Outcome>
pub type Tree<Outcome: Owned> = trees.Tree<Outcome>
pub type WrongKind = trees.WrongKind

pub type Declaration = declaration.Declaration
pub type Domain = declaration.Domain
pub type BadDeclaration = declaration.BadDeclaration
pub type DeclarationProblem = declaration.DeclarationProblem
pub type NotAllowed = declaration.NotAllowed
pub type InputProblem = declaration.InputProblem
pub type UnknownCategory = unknown.UnknownCategory
pub type BadTypicalValue = typicals.BadTypicalValue

pub type Example<Outcome: Owned> = leaves.Example<Outcome>
pub type Removal = removal.Removal
pub type Reason = removal.Reason
pub type Branch = removal.Branch

pub data Simplified<Outcome: Owned> {
  tree: Tree<Outcome>,
  // One for each test that's gone, in the order that they were removed.
  removals: List<Removal>,
  // One for each leaf, in the order that the tree shows them.
  examples: List<Example<Outcome>>,
  // Each category that a test of the original names and its field's closed list lacks.
  unknown_categories: List<UnknownCategory> = [],
  // The tree is only right for the inputs that keep these.
  declarations: List<Declaration> = [],
}

// Checks the input against every declaration, which `tree.decide` doesn't, and then decides it.
pub fn Simplified.decide<Outcome: Owned + Copy>(self, input: Input) -> Outcome
    fails NotAllowed | WrongKind {
  claim (fails NotAllowed) == not is_allowed(@declarations, input)
  claim if is_allowed(@declarations, input) { fails == @tree.meets_wrong_kind(input) }
  claim if succeeds { identical(result, @tree.outcome(input)) }

  declaration.check_input(@declarations, input)
  @tree.decide(input)
}

pub fn leaf<Outcome: Owned>(take outcome: Outcome) -> Tree<Outcome> { :leaf(outcome) }

// Returns a tree that goes on to `yes` if the field meets the condition, and to `no` if it doesn't.
// `missing` says which of the two is for an input that doesn't have the field.
pub fn ask<Outcome: Owned>(
  take field: Text,
  take condition: Condition,
  missing: Side,
  take yes: Tree<Outcome>,
  take no: Tree<Outcome>,
  take label: Text = "",
) -> Tree<Outcome> {
  trees.split(Test { label, field, condition, missing }, yes, no)
}

// Says what a field can hold, as in `declare("age", :whole(0, 120), required: true)`.
pub fn declare(take field: Text, take holds: Domain, required: Bool) -> Declaration {
  Declaration { field, holds, is_required: required }
}

// Removes the tests that the tree doesn't need. It fails if the tree tests one field for two kinds
// of value.
pub fn simplify<Outcome: Owned + Copy + Equal>(tree: Tree<Outcome>) -> Simplified<Outcome>
    fails WrongKind {
  // A tree that gives each field one kind is never refused.
  claim every kinds: Map<Text, Kind> {
    if tree.has_kinds(kinds) { succeeds }
  }

  // A tree that tests a field for two kinds always is.
  claim every field: Text {
    every first: Kind {
      every second: Kind {
        if tree.asks(field, first) and tree.asks(field, second) and first != second { fails }
      }
    }
  }

  // Every input keeps its outcome.
  claim if succeeds and trees.is_equivalence<Outcome>() {
    every input: Input {
      trees.is_same_outcome(result.tree.outcome(input), tree.outcome(input))
    }
  }

  // An input whose values are of the right kinds for the tree is still never refused.
  claim if succeeds { result.tree.accepts_all_of(tree) }

  // No input meets more tests than it did.
  claim if succeeds {
    every input: Input { result.tree.path_length(input) <= tree.path_length(input) }
  }

  // The tree has no more tests than it had.
  claim if succeeds { result.tree.tests() <= tree.tests() }

  // There are as many reasons as tests were removed.
  claim if succeeds { result.removals.size == tree.tests() - result.tree.tests() }

  // Each test is either kept or reported, and no two have the same label.
  claim if succeeds {
    every label: Text {
      result.tree.tests_labeled(label) + removal.times_reported(result.removals, label)
        == labels.with_unique_labels(tree).tests_labeled(label)
        <= if label.is_empty() { 0 } else { 1 }
    }
  }

  // Each leaf has an example, which reaches it.
  claim if succeeds {
    result.examples.size == result.tree.leaves()
      and every leaf, example in result.examples { example.reaches(result.tree, leaf) }
  }

  // An example's values are of the right kinds, so neither tree's `decide` refuses it.
  claim if succeeds {
    every example in result.examples {
      tree.accepts(example.input) and result.tree.accepts(example.input)
    }
  }

  simplify_with(tree, []) catch BadDeclaration(_) { panic("nothing is declared") }
}

// Like `simplify`, but for just the inputs that keep the declarations. It also fails if one of
// those is bad.
pub fn simplify_with<Outcome: Owned + Copy + Equal>(
  tree: Tree<Outcome>,
  declarations: [Declaration],
) -> Simplified<Outcome> fails WrongKind | BadDeclaration {
  // It's never refused if each field has one kind, and the declarations are sound and agree.
  claim every kinds: Map<Text, Kind> {
    if tree.has_kinds(kinds) and declaration.are_valid(declarations, kinds) { succeeds }
  }

  // Otherwise it always is.
  claim every field: Text {
    every first: Kind {
      every second: Kind {
        if tree.asks(field, first) and tree.asks(field, second) and first != second { fails }
      }
    }
  }

  claim if succeeds {
    every i, each in declarations {
      each.holds.is_sound()
        and (every j in 0..i { declarations[j].field != each.field })
        and every kind: Kind {
          if tree.asks(each.field, kind) { kind == each.holds.kind() }
        }
    }
  }

  // Every allowed input keeps its outcome, and meets no more tests than it did.
  claim if succeeds {
    every input: Input {
      if is_allowed(declarations, input) { result.tree.stands_in_for(tree, input, 0) }
    }
  }

  // Every example is allowed.
  claim if succeeds {
    every example in result.examples { is_allowed(declarations, example.input) }
  }

  // The result checks inputs against these same declarations.
  claim if succeeds { identical(result.declarations, declarations) }

  // The rest is as for `simplify`.
  claim if succeeds { result.tree.accepts_all_of(tree) }
  claim if succeeds { result.tree.tests() <= tree.tests() }
  claim if succeeds { result.removals.size == tree.tests() - result.tree.tests() }

  claim if succeeds {
    every label: Text {
      result.tree.tests_labeled(label) + removal.times_reported(result.removals, label)
        == labels.with_unique_labels(tree).tests_labeled(label)
        <= if label.is_empty() { 0 } else { 1 }
    }
  }

  claim if succeeds {
    result.examples.size == result.tree.leaves()
      and every leaf, example in result.examples { example.reaches(result.tree, leaf) }
  }

  claim if succeeds {
    every example in result.examples {
      tree.accepts(example.input) and result.tree.accepts(example.input)
    }
  }

  var kinds = Map<Text, Kind>()
  trees.check_kinds(tree, edit kinds)
  known = Known.only(declaration.declared_values(declarations, kinds))
  labeled = labels.with_unique_labels(tree)

  var removals = List<Removal>(), examples = List<Example<Outcome>>()
  pruned = descend(labeled, known, edit removals)
  joined = join.join_branches(pruned, known, edit removals)
  smallest = find_examples(joined, known, edit removals, edit examples)
  explain.explain_settled(labeled, known, edit removals)

  // The claims about kinds follow from these, and take the prover much longer without them.
  prove smallest.asks_no_more_than(tree)
  prove every example in examples {
    every field, value in example.input {
      known.kind_of(field) == value.kind() or tree.asks(field, value.kind())
    }
  }

  unknown_categories = unknown.unknown_categories(labeled, declarations)
  Simplified { tree: smallest, removals, examples, unknown_categories, declarations }
}

// Like `simplify_with`, but each example has the typical value of every field that its path doesn't
// ask about. It also fails if one of those values could never be entered.
pub fn simplify_with_typical<Outcome: Owned + Copy + Equal>(
  tree: Tree<Outcome>,
  typical: Input,
  declarations: [Declaration] = [],
) -> Simplified<Outcome> fails WrongKind | BadDeclaration | BadTypicalValue {
  // It's never refused if `simplify_with` wouldn't be, and each typical value could be entered.
  claim every kinds: Map<Text, Kind> {
    if tree.has_kinds(kinds)
        and declaration.are_valid(declarations, kinds)
        and can_be_entered(typical, tree, declarations) {
      succeeds
    }
  }

  // Otherwise it always is.
  claim if succeeds { simplify_with(tree, declarations) succeeds }
  claim if succeeds { can_be_entered(typical, tree, declarations) }

  // Typical values change nothing but the examples.
  claim if succeeds {
    identical(result, Simplified { ..simplify_with(tree, declarations), examples: result.examples })
  }

  // An example has the typical values that are off its path, and is otherwise as it was.
  claim if succeeds {
    plain = simplify_with(tree, declarations).examples
    result.examples.size == plain.size and every leaf, example in result.examples {
      typicals.is_filled(example, plain[leaf], result.tree, typical)
    }
  }

  // Each leaf still has an example which reaches it, is allowed and is of the right kinds.
  claim if succeeds {
    result.examples.size == result.tree.leaves()
      and every leaf, example in result.examples { example.reaches(result.tree, leaf) }
  }

  claim if succeeds {
    every example in result.examples { is_allowed(declarations, example.input) }
  }

  claim if succeeds {
    every example in result.examples {
      tree.accepts(example.input) and result.tree.accepts(example.input)
    }
  }

  var kinds = Map<Text, Kind>()
  trees.check_kinds(tree, edit kinds)
  typicals.check_values(typical, kinds, declaration.declared_values(declarations, kinds))

  var simplified = simplify_with(tree, declarations)
  spec plain = simplified.examples
  _ = typicals.fill_out(simplified.tree, typical, edit simplified.examples)
  prove every leaf, example in simplified.examples { example.reaches(simplified.tree, leaf) } by {
    typicals.same_path(simplified.tree, plain[leaf].input, example.input)
  }

  simplified
}

// Whether each value is of the kind that the tree tests for, and keeps its field's declaration.
spec fn can_be_entered<Outcome: Owned>(
  typical: Input,
  tree: Tree<Outcome>,
  declarations: [Declaration],
) -> Bool {
  tree.accepts(typical) and every each in declarations {
    if typical.get(each.field) is some(value) { each.allows(value) }
  }
}
