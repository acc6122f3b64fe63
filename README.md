# decisions
A Stet package that simplifies a tree of threshold and membership tests. It carries what's known down
each path, removes the tests that this settles, and joins branches that give the same outcomes. You get
the smaller tree, a reason for each test that's gone, and an example input for each leaf.

Add it to your program with `stet add PATH/TO/THIS/FOLDER local/decisions`.

```stet
import local/decisions { Input, ask, leaf, simplify }

fn main() {
  senior = ask("age", :at_least(:whole(65)), missing: :no, yes: leaf("half"), no: leaf("free"))
  teen = ask("age", :below(:whole(18)), missing: :no, yes: leaf("free"), no: leaf("full"))
  tree = ask("age", :below(:whole(12)), missing: :no, yes: senior, no: teen)

  result = simplify(tree)
  Console.print("{result.tree}")
  for removal in result.removals { Console.print("{removal}") }
  for example in result.examples { Console.print("{example.input} -> {example.outcome}") }

  var input = Input()
  input["age"] = :whole(15)
  Console.print(result.tree.decide(input))
}
```

```text
#3: age < 18
  yes -> free
  no -> full
#2: age >= 65; the answer is always no, since #1 was yes
#1: age < 12; its yes branch was joined to the yes branch of #3, which gives the same outcomes
Map { "age": 0 } -> free
Map { "age": 18 } -> full
free
```

demo/main.stet is a longer example.

## Trees
A tree is a `leaf(outcome)`, or a test made by `ask(field, condition, missing, yes, no, label = "")`.
`missing` is `:yes` or `:no`, the branch for an input that doesn't have the field. An outcome can be of
any type that has `==` and can be copied, and your release needs no proof of yours for it. If you give a
type an `equals` of your own, make it symmetric and transitive, since equal outcomes replace each other.

| Condition | For |
|-|-|
| `:below(n)`, `:at_most(n)`, `:above(n)`, `:at_least(n)` | An ordered field. `n` is `:whole(18)` or `:real(0.5)`. |
| `:one_of(names)`, `:none_of(names)` | A categorical field. |
| `:present(kind)` with `missing: :no`, or `:absent(kind)` with `missing: :yes` | Giving missing values a branch of their own. `kind` is `:whole`, `:real` or `:category`. |

An `Input` is a map from a field's name to `:whole(n)`, `:real(x)` or `:category(name)`. A field that it
doesn't have is missing. A real number can't be NaN, so leave such a field out.

- `tree.decide(input)` returns the outcome. It fails with `WrongKind` if a test meets a value of another
  kind, such as a whole number for a real limit.
- `simplify(tree)` fails with `WrongKind` if the tree tests one field for two kinds.
- `tree.test_count()` counts the tests, and `"{tree}"` shows them. To convert a tree to your own form,
  match on `:leaf(outcome)` and `:split(node)`, where `node` has `test`, `yes` and `no`.

## Declarations
If you know what a field can hold, say so with `simplify_with`. It removes more tests and joins more
branches, and its examples are inputs that your form would take.

```stet
import local/decisions { Input, ask, declare, leaf, simplify_with }

fn main() {
  clear = ask("smoker", :one_of(["no"]), missing: :no, yes: leaf("accept"), no: leaf("error"))
  smokes = ask("smoker", :one_of(["yes", "Yes"]), missing: :no, yes: leaf("refer"), no: clear)
  tree = ask("age", :below(:whole(0)), missing: :no, yes: leaf("error"), no: smokes)

  age = declare("age", :whole(0, 120), required: true)
  smoker = declare("smoker", :category(["yes", "no"]), required: true)
  result = simplify_with(tree, [age, smoker])
  for removal in result.removals { Console.print("{removal}") }
  for unknown in result.unknown_categories { Console.print("{unknown}") }

  var input = Input()
  input["age"] = :whole(30)
  Console.print(result.decide(input) catch e { "refused: {e}" })
}
```

```text
#1: age < 0; the answer is always no, by the declaration of age
#3: smoker in ["no"]; the answer is always yes, by the declaration of smoker and since #2 was no
#2 names "Yes", which isn't listed for smoker
refused: smoker is missing
```

**Warning: decide with `result.decide`, and not `result.tree.decide`.** The bare tree checks no
declaration, and may give a wrong outcome, with no failure, for an input that breaks one.

| A field holds | Meaning |
|-|-|
| `:whole(lowest, highest)`, `:real(lowest, highest)` | A number within these bounds, inclusive. Either can be `none`. |
| `:category(names)` | One of a closed list, where a repeated name counts once. `:category(none)` is any category. |

A required field is never missing. An input is *allowed* if it keeps every declaration, kinds included.
Undeclared fields are free, and you can declare a field that no test asks about.

- `simplify_with(tree, declarations)` fails as `simplify` does, or with `BadDeclaration`. That has the
  `field` and its `problem`: `:declared_twice`, `:lowest_above_highest`, `:empty_list` or
  `:wrong_kind(declared, tested)`.
- `result.decide(input)` checks every declaration, whatever the input's path. It fails with `NotAllowed`
  for the first that's broken. That has the `field` and its `problem`: `:missing`, `:wrong_kind`,
  `:out_of_bounds` or `:not_listed`. An undeclared field can still fail with `WrongKind`.
- When a form changes, simplify your original tree again. A settled test's reason says if it rests on a
  declaration, but a join can rest on one too, and doesn't say so.

## Typical values
An example only has the fields that it needs. To have the rest filled in, give `simplify_with_typical` an
`Input` of typical values, for as many fields as you like. You can leave out the declarations.

```stet
import local/decisions { Input, ask, declare, leaf, simplify_with_typical }

fn main() {
  adult = ask("income", :present(:whole), missing: :no, yes: leaf("accept"), no: leaf("refer"))
  tree = ask("age", :below(:whole(18)), missing: :no, yes: leaf("decline"), no: adult)

  var typical = Input()
  typical["age"] = :whole(40)
  typical["income"] = :whole(30_000)
  typical["term"] = :whole(20)

  result = simplify_with_typical(tree, typical, [declare("term", :whole(5, 30), required: true)])
  for example in result.examples { Console.print("{example.input} -> {example.outcome}") }
}
```

```text
Map { "term": 20, "age": 0, "income": 30000 } -> decline
Map { "term": 20, "age": 18, "income": 0 } -> accept
Map { "term": 20, "age": 18 } -> refer
```

- An example gets the typical value of every field that its path in the smaller tree doesn't ask about,
  whether or not that field is tested elsewhere, declared or required.
- A field that its path does ask about keeps the example's own value. If the leaf is only reached with
  that field missing, as "refer" is here, it stays missing.
- Typical values are only for the examples. They're no defaults for `decide`.
- `simplify_with_typical(tree, typical, declarations = [])` fails as `simplify_with` does, or else with
  `BadTypicalValue` for the first value in `typical` that could never be entered, even if no example would
  use it. That has the `field` and its `problem`: `:wrong_kind` if the field is declared as another kind or
  your original tree tests it for another, and otherwise `:out_of_bounds` or `:not_listed`.

## The result
`tree` is the smaller tree. Each test keeps its label. If that was empty or already used, the test's
position in the original is added, as in `#3` or `Q2#7`.

`examples` has an `input` and its `outcome` for each leaf, in the order that the tree shows them.

`unknown_categories` has the test's `label`, its `field` and the `name` of each category that one of your
tests names and its field's closed list lacks, even if that test was removed. They're in the order of your
tree and then of the test's names. Look here for misspellings, since one can make a branch vanish.

`removals` has the `test` and a `reason` for each test that's gone:

| Reason | Meaning |
|-|-|
| `:settled(answer, because)` | The earlier answers in `because` leave only this answer. |
| `:settled_by_declaration(answer, because, field)` | The field's declaration does, with any answers in `because`. The answers on the test's path aren't enough by themselves. |
| `:unreachable(under)` | It's under a branch of a settled test that no input takes. |
| `:joined(side, into, rewritten)` | The inputs on this side now take the branch `into`, which gives them the same outcomes. The tests named in `rewritten` were changed to send them there. |
| `:redundant(under)` | It's under a branch that was joined to another. |

Where there are declarations, reasons speak of allowed inputs. A settled test's reason is true of the tests
as you wrote them, so `because` may name one that was removed or rewritten. It needs each answer that it
names. A join's reason is about the tree as it was after the removals before it. So `into` may be gone by
the end, or be the other branch of the removed test itself.

Branches are joined when they hang from consecutive tests of one field, and are for neighboring ranges,
for categories, or for missing values. They're compared by what they decide, so they needn't be written
alike, and an input may be asked about other fields than before. Tests of different fields are never
reordered, and a join is never undone for a better one, so the result isn't always the smallest possible.

## What's proved
These are proved for every tree whose outcomes are of type Text, Int or F64. For another type, the claims
that outcomes are kept suppose that its `==` is symmetric and transitive, which isn't proved. The claims are
in decisions.stet, proved.stet and core/. Two limits apply to all of them:
- Outcomes count as the same if they're `==`, so 0.0 and -0.0 may replace each other.
- The proofs are about calls that return. That simplifying ends without a panic, and how long it takes,
  are only tested.

**Simplifying.** With no declarations, every input is allowed.
- Every allowed input gets the same outcome as before, whichever fields are missing, if its values are of
  the kinds that the original tests for. Any other allowed input may be refused by one tree and decided by
  the other, but never gets two different outcomes.
- No allowed input meets more tests than before, and the tree has no more tests than before.
- Each leaf has one example, which is allowed, reaches it and has its outcome. So no dead branch is left.
  `decide` accepts the example, on the original tree, on the smaller one and on the result.
- Before anything is removed, each test gets a label of its own, and each label that you wrote stays on a
  test that had it. Each label then ends up in the smaller tree or in one removal, and never in both. That
  it's still on the same test there is only tested.
- `simplify` refuses a tree if it tests a field for two kinds, and only then. `simplify_with` also refuses
  a bad declaration of one of the four sorts above, and nothing else.

**Deciding.**
- Each condition means what its name says, and a missing field takes the test's route.
- A tree's `decide` refuses an input if a test on its path meets a value of the wrong kind, and only then.
- The result's `decide` fails with `NotAllowed` if the input breaks a declaration, and only then. If the
  result and the original tree both decide an input, they give the same outcome.

**Typical values.**
- They change nothing in the result but its examples, so it decides the same.
- An example has the typical value of each field that its path in the smaller tree doesn't ask about. Every
  other field is as it is without typical values, even if that's missing. The example is still allowed,
  reaches its leaf and is accepted by `decide`.
- `simplify_with_typical` refuses what `simplify_with` does. It also refuses a typical value that breaks its
  field's declaration or is of another kind than the original tree tests it for, and nothing else.

**Reasons and joins.** That the reasons in the result are true, and that branches are joined whenever they
can be, is only tested. What's proved is these single steps on the way:
- The earlier answers that are picked for a settled test are on its path, and are enough to settle it,
  with the declaration if the reason says so. It says so only if the whole path isn't enough.
- The step that then leaves answers out keeps enough to rule out the same values, and each one that it keeps
  is needed. Finding those answers' tests by their labels is only tested.
- The step that joins two branches lists every test that it rewrites.
- If it finds that either branch could be kept, it keeps the one that leaves fewer tests. In a tie, it
  rewrites as few as it can.
- The search for joins is repeated until it finds no more.

## What's only tested
These are tried on examples and on random trees, against a plain model, with every input that a tree can
tell apart, both with random declarations and with none.
- Each reason is true, and names the right tests. Every settled reason is checked on the original tree, and
  has to need each of its answers. The removals are also made one at a time, each is checked on the tree as
  it was then, and they have to end at the result.
- No two branches are left that could be joined. A tree of one field ends with one leaf for each outcome,
  or for each stretch of numbers with one outcome, and one more if missing numbers can't be joined.
  Simplifying a result again changes nothing.
- Of the copies of a block that hang from consecutive tests of one field, one is left for each stretch of
  numbers, or for all the categories, even if the block asks about that field again.
- Each join keeps the branch that NOTES.md says, and writes no new limit or category.
- An example has only the required fields and those that its path asks about, with plain values, or the
  first name of a closed list that fits, before any typical values are filled in.
- A typical value only replaces one that was there because its field is required, and is only left out if
  it would send the example to another leaf. `BadTypicalValue` names the first bad value and its problem.
- The unknown categories are all listed, in order, and `NotAllowed` names the first broken declaration and
  its problem.

How a new label is spelled, which of two tests keeps a label that they share, which field and kinds a
`WrongKind` names, what a `BadDeclaration` names, which failure comes first, and how things are shown as
text are tested on examples alone. slow/release.sh releases a program with each of five types of outcome:
texts, scores by class, inputs, formulas and trees.

## Size
These times were measured with `stet build`. The scripts in test/ and slow/ check most of them.

**Generated trees.** A random tree of a million tests, of which 150,000 stay, takes about 3 seconds and
under 1 GB. It takes no longer if one outcome is rare, or if there's only one. It's slow if large branches
ask unrelated questions and still give several outcomes alike: 65,535 tests take about 20 seconds if every
path ends in the same test, and only that one matters.

**Chains.** Time grows with the square of the length of an if-else chain, counting what's asked before it.
test/growth.stet checks that for 68 shapes of chain, with and without declarations. If each test asks about
a new field, the examples also take memory by the square: 2 GB for 5,000 tests. A path can be 70,000 tests
long, but one of 100,000 may overflow the stack, which is a panic.

**Categories.** The time for one field's branches depends on three things:
- the square of their number, times the tests on a path through one;
- the number of joins times the names that each one moves, passes or copies, so long lists cost the most
  when they're gathered into very few;
- whether the branches ask about that same field again further down, since every pair of those is compared.

| 2,000 branches | Seconds |
|-|-|
| One name each, with or without a closed list | 0.1 |
| A price list, after 2,000 postcodes are refused, or after a checklist of 2,000 | 0.2 to 2 |
| 20 questions under each | 0.2 to 1.5 |
| 100 names each, with 10 or 1,000 outcomes | 1.5 to 3 |
| 100 names each, with 2 outcomes | 20 |
| 100 names each, with 10 outcomes, in a chain of `:none_of` that goes on by its yes branches | 14 |
| The same, if all other names have one of those outcomes too | 80 |
| 20 questions under each, and then the same field again | 21 |

**Typical values** add time and memory by their number times the number of examples: 2,000 of them in each
of 2,000 examples take about a second.
