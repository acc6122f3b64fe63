# decisions
This Stet package simplifies decision trees. Hand-edited questionnaires and generated trees collect tests
whose answers are already implied, and branches that do the same thing. The package removes those tests and
joins those branches, without changing any outcome. You get the smaller tree, a reason for each test that's
gone, and an example input for each leaf.

## Simplifying a tree
Add the package with `stet add PATH/TO/THIS/FOLDER local/decisions`. Build a tree from `ask` and `leaf`, and
pass it to `simplify`. Each test says which branch an input takes if its field is missing.

```stet
import local/decisions { Input, ask, leaf, simplify }

fn main() {
  senior = ask("age", :at_least(:whole(65)), missing: :no, yes: leaf("half"), no: leaf("free"))
  teen = ask("age", :below(:whole(18)), missing: :no, yes: leaf("free"), no: leaf("full"))
  tree = ask("age", :below(:whole(12)), missing: :no, yes: senior, no: teen)

  result = simplify(tree)
  Console.print("{result.tree}")
  for removal in result.removals { Console.print("{removal}") }
  for example in result.examples { Console.print("{example.input} -> {example.outcome}") }

  var input = Input()
  input["age"] = :whole(15)
  Console.print(result.tree.decide(input))
}
```

```text
#3: age < 18
  yes -> free
  no -> full
#2: age >= 65; the answer is always no, since #1 was yes
#1: age < 12; its yes branch was joined to the yes branch of #3, which gives the same outcomes
Map { "age": 0 } -> free
Map { "age": 18 } -> full
free
```

Tests without labels are named by their positions. demo/main.stet is a longer example.

If you know what a field can hold, declare it and call `simplify_with`. That removes more tests, and its
examples are inputs that your form would take. An input is *allowed* if it keeps every declaration.

```stet
import local/decisions { Input, ask, declare, leaf, simplify_with }

fn main() {
  clear = ask("smoker", :one_of(["no"]), missing: :no, yes: leaf("accept"), no: leaf("error"))
  smokes = ask("smoker", :one_of(["yes", "Yes"]), missing: :no, yes: leaf("refer"), no: clear)
  tree = ask("age", :below(:whole(0)), missing: :no, yes: leaf("error"), no: smokes)

  age = declare("age", :whole(0, 120), required: true)
  smoker = declare("smoker", :category(["yes", "no"]), required: true)
  result = simplify_with(tree, [age, smoker])
  for removal in result.removals { Console.print("{removal}") }
  for unknown in result.unknown_categories { Console.print("{unknown}") }

  var input = Input()
  input["age"] = :whole(30)
  Console.print(result.decide(input) catch e { "refused: {e}" })
}
```

```text
#1: age < 0; the answer is always no, by the declaration of age
#3: smoker in ["no"]; the answer is always yes, by the declaration of smoker and since #2 was no
#2 names "Yes", which isn't listed for smoker
refused: smoker is missing
```

**Warning: decide with `result.decide`, and not `result.tree.decide`.** The bare tree checks no
declaration, and may give a wrong outcome, with no failure, for an input that breaks one.

## What's proved, and what's only tested
These are proved for every tree whose outcomes are Text, Int or F64. For another type, the proof that
outcomes are kept supposes that its `==` is symmetric and transitive.

- Every allowed input gets the same outcome as before, whichever fields are missing, if its values are of
  the kinds that your tree tests for. No input gets one outcome from your tree and another from the result.
- The tree has no more tests than before, and no allowed input meets more.
- Each leaf has an example, which is allowed, reaches it and gets the same outcome from your tree.
- Each test gets a label of its own, and each label ends up in the smaller tree or in one removal.
- Each condition means what its name says, and a missing field takes the branch that you chose.
- The result refuses every input that isn't allowed. Trees, declarations, typical values and inputs are
  refused for the causes given below, and for no others.
- Typical values change only the examples, and only the fields that an example's path doesn't ask about.

The rest is only tested, on examples and against a plain model on random trees:

- Each reason is true, names the right tests, and names no answer that it doesn't need.
- No two branches are left that could be joined, and simplifying a result again changes nothing.
- A join keeps the branch that leaves fewer tests, and writes no new limit or category.
- Each label stays on its own test, examples have plain values, and every unknown category is listed.
- Failures name the right field and problem, and results are shown as text correctly.
- Simplifying ends without a panic, in about the times given below.

## Limits
- The result isn't always the smallest possible. Branches are only joined if they hang from consecutive
  tests of one field, and ranges only if they're neighbors. Tests of different fields are never reordered.
- Joined branches needn't be written alike, so an input may be asked about other fields than before. If one
  holds the wrong kind, such as "n/a" for a number, one tree may refuse an input that the other decides.
  A declared field is always checked.
- Outcomes are the same if they're `==`. So 0.0 may replace -0.0, and two NaN leaves are never joined.
- Fields and categories are matched by their exact spelling. A misspelled field in a declaration isn't
  reported, since you may declare a field that no test asks about.
- A join can rest on a declaration without saying so. When a form changes, simplify your original again.
- A path can be 70,000 tests long. One of 100,000 may overflow the stack, which is a panic.
- A very long closed list slows a large tree. A million tests take 36 seconds with a list of 40,000 names,
  and 2.5 without it.

## Reference
### Trees
A tree is a `leaf(outcome)`, or a test made by `ask(field, condition, missing, yes, no, label = "")`. An
outcome can be of any type that has `==` and can be copied, and your release needs no proof of yours for it.

| Condition | For |
|-|-|
| `:below(n)`, `:at_most(n)`, `:above(n)`, `:at_least(n)` | An ordered field. `n` is `:whole(18)` or `:real(0.5)`. |
| `:one_of(names)`, `:none_of(names)` | A categorical field. |
| `:present(kind)` with `missing: :no`, or `:absent(kind)` with `missing: :yes` | Giving missing values a branch of their own. `kind` is `:whole`, `:real` or `:category`. |

An `Input` maps a field's name to `:whole(n)`, `:real(x)` or `:category(name)`. A field that it doesn't have
is missing. A real number can't be NaN, so leave such a field out.

- `tree.decide(input)` returns the outcome. It fails with `WrongKind` if a test meets a value of another kind.
- `simplify(tree)` fails with `WrongKind` if the tree tests one field for two kinds.
- `tree.test_count()` counts the tests. To convert a tree to your own form, match on `:leaf(outcome)` and
  `:split(node)`, where `node` has `test`, `yes` and `no`.

### Declarations
`declare(field, holds, required)` says what a field holds, and whether it has to be there.

| A field holds | Meaning |
|-|-|
| `:whole(lowest, highest)`, `:real(lowest, highest)` | A number within these bounds, inclusive. Either can be `none`. |
| `:category(names)` | One of a *closed list*, where a repeated name counts once. `:category(none)` is any category. |

- `simplify_with(tree, declarations)` fails as `simplify` does, or with `BadDeclaration`. That has the
  `field` and its `problem`: `:declared_twice`, `:lowest_above_highest`, `:empty_list` or
  `:wrong_kind(declared, tested)`.
- `result.decide(input)` fails with `NotAllowed` for the first declaration that the input breaks, whatever
  its path. That has the `field` and its `problem`: `:missing`, `:wrong_kind`, `:out_of_bounds` or
  `:not_listed`. An undeclared field can still fail with `WrongKind`.

### Typical values
An example only has the fields that it needs. `simplify_with_typical(tree, typical, declarations = [])` takes
an `Input` of typical values, and gives each example those that its path in the smaller tree doesn't ask
about. They aren't defaults for `decide`.

```stet
import local/decisions { Input, ask, declare, leaf, simplify_with_typical }

fn main() {
  adult = ask("income", :present(:whole), missing: :no, yes: leaf("accept"), no: leaf("refer"))
  tree = ask("age", :below(:whole(18)), missing: :no, yes: leaf("decline"), no: adult)

  var typical = Input()
  typical["age"] = :whole(40)
  typical["income"] = :whole(30_000)
  typical["term"] = :whole(20)

  result = simplify_with_typical(tree, typical, [declare("term", :whole(5, 30), required: true)])
  for example in result.examples { Console.print("{example.input} -> {example.outcome}") }
}
```

```text
Map { "term": 20, "age": 0, "income": 30000 } -> decline
Map { "term": 20, "age": 18, "income": 0 } -> accept
Map { "term": 20, "age": 18 } -> refer
```

It fails as `simplify_with` does, or with `BadTypicalValue` for the first value that breaks its declaration or
is of another kind than your tree tests it for, even if no example would use it. That has the `field` and its
`problem`: `:wrong_kind`, `:out_of_bounds` or `:not_listed`.

### The result
- `tree` is the smaller tree. A test whose label was empty or already used has its position in the original
  added, as in `#3` or `Q2#7`.
- `examples` has an `input` and its `outcome` for each leaf, in the order that the tree shows them.
- `unknown_categories` has the `label`, `field` and `name` for each category that one of your tests names and
  its closed list lacks, in the order of your tree and then of the test's names. Look here for misspellings,
  since one can make a branch vanish.
- `removals` has the `test` and a `reason` for each test that's gone.

| Reason | Meaning |
|-|-|
| `:settled(answer, because)` | The earlier answers in `because` leave only this answer. |
| `:settled_by_declaration(answer, because, field)` | The field's declaration does, with any answers in `because`. The answers on the test's path in your tree aren't enough by themselves. |
| `:unreachable(under)` | It's under a branch of a settled test that no input takes. |
| `:joined(side, into, rewritten)` | The inputs on this side now take the branch `into`, which gives them the same outcomes. The tests named in `rewritten` were changed to send them there. |
| `:redundant(under)` | It's under a branch that was joined to another. |

Reasons speak of allowed inputs. A settled test's reason is about the tests as you wrote them, so it may name
one that was removed or rewritten. A join's reason is about the tree as it was by then, so `into` may be gone
by the end, or be the other branch of the removed test itself.

### Times
These were measured with `stet build`, and the scripts in test/ and slow/ check most of them.

A random tree of a million tests, of which 150,000 stay, takes about 3 seconds and under 1 GB, even if one
outcome is rare. Large branches that ask unrelated questions and still decide alike are slow: 65,535 tests
take about 20 seconds if every path ends in the same test, and only that one matters.

Time grows with the square of the length of an if-else chain, counting what's asked before it. If each test
asks about a new field, so does memory, which is 2 GB for 5,000 tests. Typical values cost their number times
the number of examples, which is about a second for 2,000 of each.

The time for one field's categories grows with the square of the number of branches. It's longest if long
lists are gathered into very few, or if the branches ask about that field again.

| 2,000 branches | Seconds |
|-|-|
| One name each, with or without a closed list | 0.1 |
| A price list, after 2,000 postcodes are refused, or after a checklist of 2,000 | 0.2 to 2 |
| 20 questions under each | 0.2 to 1.5 |
| 100 names each, with 10 or 1,000 outcomes | 1.5 to 3 |
| 100 names each, with 2 outcomes | 20 |
| 100 names each, with 10 outcomes, in a chain of `:none_of` that goes on by its yes branches | 14 |
| The same, if all other names have one of those outcomes too | 80 |
| 20 questions under each, and then the same field again | 21 |
