// Simplifies a tree of threshold and membership tests, without changing what it decides.

pub module

import ./core/declaration { is_allowed }
import ./core/descend { descend }
import ./core/examples as leaves
import ./core/explain
import ./core/join
import ./core/known { Known }
import ./core/labels
import ./core/removal
import ./core/tree as trees
import ./core/typical as typicals
import ./core/unknown
import ./core/value
import ./core/value_set { ValueSet }

pub type Real = value.Real
pub type Value = value.Value
pub type Number = value.Number
pub type Kind = value.Kind
pub type Input = value.Input

pub type Side = trees.Side
pub type Condition = trees.Condition
pub type Test = trees.Test
pub type Split<Outcome: Owned> = trees.Split<Outcome>
pub type Tree<Outcome: Owned> = trees.Tree<Outcome>
pub type WrongKind = trees.WrongKind

pub type Declaration = declaration.Declaration
pub type Domain = declaration.Domain
pub type BadDeclaration = declaration.BadDeclaration
pub type DeclarationProblem = declaration.DeclarationProblem
pub type NotAllowed = declaration.NotAllowed
pub type InputProblem = declaration.InputProblem
pub type UnknownCategory = unknown.UnknownCategory
pub type BadTypicalValue = typicals.BadTypicalValue

pub type Example<Outcome: Owned> = leaves.Example<Outcome>
pub type Removal = removal.Removal
pub type Reason = removal.Reason
pub type Branch = removal.Branch

pub data Simplified<Outcome: Owned> {
  tree: Tree<Outcome>,
  // One for each test that's gone, in the order that they were removed.
  removals: List<Removal>,
  // One for each leaf, in the order that the tree shows them.
  examples: List<Example<Outcome>>,
  // Each category that a test of the original names and its field's closed list lacks.
  unknown_categories: List<UnknownCategory> = [],
  // The tree is only right for the inputs that keep these.
  declarations: List<Declaration> = [],
}

// Checks the input against every declaration, which `tree.decide` doesn't, and then decides it.
pub fn Simplified.decide<Outcome: Owned + Copy>(self, input: Input) -> Outcome
    fails NotAllowed | WrongKind {
  claim (fails NotAllowed) == not is_allowed(@declarations, input)
  claim if is_allowed(@declarations, input) { fails == @tree.meets_wrong_kind(input) }
  claim if succeeds { identical(result, @tree.outcome(input)) }

  declaration.check_input(@declarations, input)
  @tree.decide(input)
}

pub fn leaf<Outcome: Owned>(take outcome: Outcome) -> Tree<Outcome> { :leaf(outcome) }

// Returns a tree that goes on to `yes` if the field meets the condition, and to `no` if it doesn't.
// `missing` says which of the two is for an input that doesn't have the field.
pub fn ask<Outcome: Owned>(
  take field: Text,
  take condition: Condition,
  missing: Side,
  take yes: Tree<Outcome>,
  take no: Tree<Outcome>,
  take label: Text = "",
) -> Tree<Outcome> {
  trees.split(Test { label, field, condition, missing }, yes, no)
}

// Says what a field can hold, as in `declare("age", :whole(0, 120), required: true)`.
pub fn declare(take field: Text, take holds: Domain, required: Bool) -> Declaration {
  Declaration { field, holds, is_required: required }
}

// Removes the tests that the tree doesn't need. It fails if the tree tests one field for two kinds
// of value.
pub fn simplify<Outcome: Owned + Copy + Equal>(tree: Tree<Outcome>) -> Simplified<Outcome>
    fails WrongKind {
  claim if is_well_formed(tree, []) { succeeds }
  claim if succeeds { has_no_fault(tree, []) and keeps_the_rules(result, tree, []) }

  simplify_with(tree, []) catch BadDeclaration(_) { panic("nothing is declared") }
}

// Like `simplify`, but for just the inputs that keep the declarations. It also fails if one of
// those is bad.
pub fn simplify_with<Outcome: Owned + Copy + Equal>(
  tree: Tree<Outcome>,
  declarations: [Declaration],
) -> Simplified<Outcome> fails WrongKind | BadDeclaration {
  claim if is_well_formed(tree, declarations) { succeeds }
  claim if succeeds {
    has_no_fault(tree, declarations) and keeps_the_rules(result, tree, declarations)
  }

  simplify_checked(tree, declarations, check_fields(tree, declarations))
}

// Like `simplify_with`, but each example has the typical value of every field that its path doesn't
// ask about. It also fails if one of those values could never be entered.
pub fn simplify_with_typical<Outcome: Owned + Copy + Equal>(
  tree: Tree<Outcome>,
  typical: Input,
  declarations: [Declaration] = [],
) -> Simplified<Outcome> fails WrongKind | BadDeclaration | BadTypicalValue {
  claim if is_well_formed(tree, declarations) and can_be_entered(typical, tree, declarations) {
    succeeds
  }

  claim if succeeds {
    has_no_fault(tree, declarations) and keeps_the_rules(result, tree, declarations)
  }

  // It refuses all that `simplify_with` does, and any value that could never be entered.
  claim if succeeds { simplify_with(tree, declarations) succeeds }
  claim if succeeds { can_be_entered(typical, tree, declarations) }

  // Typical values change nothing but the examples.
  claim if succeeds {
    identical(result, Simplified { ..simplify_with(tree, declarations), examples: result.examples })
  }

  // An example has the typical values that are off its path, and is otherwise as it was.
  claim if succeeds {
    plain = simplify_with(tree, declarations).examples
    result.examples.size == plain.size and every leaf, example in result.examples {
      typicals.is_filled(example, plain[leaf], result.tree, typical)
    }
  }

  fields = check_fields(tree, declarations)
  typicals.check_values(typical, fields.kinds, fields.declared)

  var simplified = simplify_checked(tree, declarations, fields)
  spec plain = simplified.examples
  _ = typicals.fill_out(simplified.tree, typical, edit simplified.examples)
  prove every leaf, example in simplified.examples { example.reaches(simplified.tree, leaf) } by {
    typicals.same_path(simplified.tree, plain[leaf].input, example.input)
  }

  simplified
}

// The kind that the tree tests each field for, and the values that each declared field may have.
data Fields { kinds: Map<Text, Kind>, declared: Map<Text, ValueSet> }

fn check_fields<Outcome: Owned>(tree: Tree<Outcome>, declarations: [Declaration]) -> Fields {
  var kinds = Map<Text, Kind>()
  trees.check_kinds(tree, edit kinds)
  Fields { declared: declaration.declared_values(declarations, kinds), kinds }
}

fn simplify_checked<Outcome: Owned + Copy + Equal>(
  tree: Tree<Outcome>,
  declarations: [Declaration],
  take fields: Fields,
) -> Simplified<Outcome> {
  proved require has_no_fault(tree, declarations),
    declaration.are_for(declarations, fields.declared)
  claim keeps_the_rules(result, tree, declarations)

  known = Known.only(take fields.declared)
  labeled = labels.with_unique_labels(tree)

  var removals = List<Removal>(), examples = List<Example<Outcome>>()
  pruned = descend(labeled, known, edit removals)
  joined = join.join_branches(pruned, known, edit removals)
  smallest = leaves.find_examples(joined, known, edit removals, edit examples)
  explain.explain_settled(labeled, known, edit removals)

  // The claims about kinds follow from these, and take the prover much longer without them.
  prove smallest.asks_no_more_than(tree)
  prove every example in examples {
    every field, value in example.input {
      known.kind_of(field) == value.kind() or tree.asks(field, value.kind())
    }
  }

  prove every example in examples { is_allowed(declarations, example.input) }
  prove every example in examples { tree.accepts(example.input) }

  unknown_categories = unknown.unknown_categories(labeled, declarations)
  Simplified { tree: smallest, removals, examples, unknown_categories, declarations }
}

// The rules, which each of the three ways to simplify claims.

spec fn keeps_the_rules<Outcome: Owned + Copy + Equal>(
  smaller: Simplified<Outcome>,
  tree: Tree<Outcome>,
  declarations: [Declaration],
) -> Bool {
  // The result checks inputs against these same declarations.
  identical(smaller.declarations, declarations)
    and decides_alike(smaller, tree)
    and accounts_for_each_test(smaller, tree)
    and has_an_example_for_each_leaf(smaller, tree)
}

// Every allowed input keeps its outcome, and meets no more tests than it did. One whose values are
// of the right kinds for the tree is still never refused.
spec fn decides_alike<Outcome: Owned + Equal>(
  smaller: Simplified<Outcome>,
  tree: Tree<Outcome>,
) -> Bool {
  smaller.tree.accepts_all_of(tree) and every input: Input {
    if is_allowed(smaller.declarations, input) { smaller.tree.stands_in_for(tree, input, 0) }
  }
}

// The tree has no more tests than it had. Each is either kept or reported, and no two have the same
// label.
spec fn accounts_for_each_test<Outcome: Owned + Copy + Equal>(
  smaller: Simplified<Outcome>,
  tree: Tree<Outcome>,
) -> Bool {
  smaller.tree.tests() <= tree.tests()
    and smaller.removals.size == tree.tests() - smaller.tree.tests()
    and every label: Text {
      smaller.tree.tests_labeled(label) + removal.times_reported(smaller.removals, label)
        == labels.with_unique_labels(tree).tests_labeled(label)
        <= if label.is_empty() { 0 } else { 1 }
    }
}

// Each example reaches its leaf and is allowed. Its values are of the right kinds, so neither
// tree's `decide` refuses it.
spec fn has_an_example_for_each_leaf<Outcome: Owned>(
  smaller: Simplified<Outcome>,
  tree: Tree<Outcome>,
) -> Bool {
  smaller.examples.size == smaller.tree.leaves()
    and (every leaf, example in smaller.examples { example.reaches(smaller.tree, leaf) })
    and (every example in smaller.examples { is_allowed(smaller.declarations, example.input) })
    and every example in smaller.examples {
      tree.accepts(example.input) and smaller.tree.accepts(example.input)
    }
}

// This is enough to be accepted: each field has one kind, and the declarations are sound and agree
// with it.
spec fn is_well_formed<Outcome: Owned>(tree: Tree<Outcome>, declarations: [Declaration]) -> Bool {
  any kinds: Map<Text, Kind> {
    tree.has_kinds(kinds) and declaration.are_valid(declarations, kinds)
  }
}

// And this is needed: no field is tested for two kinds, and no declaration is unsound, repeated or
// of another kind than its tests.
spec fn has_no_fault<Outcome: Owned>(tree: Tree<Outcome>, declarations: [Declaration]) -> Bool {
  (every field: Text {
    every first: Kind {
      every second: Kind {
        if tree.asks(field, first) and tree.asks(field, second) { first == second }
      }
    }
  })
    and every i, each in declarations {
      each.holds.is_sound()
        and (every j in 0..i { declarations[j].field != each.field })
        and every kind: Kind {
          if tree.asks(each.field, kind) { kind == each.holds.kind() }
        }
    }
}

// Whether each value is of the kind that the tree tests for, and keeps its field's declaration.
spec fn can_be_entered<Outcome: Owned>(
  typical: Input,
  tree: Tree<Outcome>,
  declarations: [Declaration],
) -> Bool {
  tree.accepts(typical) and every each in declarations {
    if typical.get(each.field) is some(value) { each.allows(value) }
  }
}
