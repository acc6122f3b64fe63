# Reviews

## 2027-01-07, at eed7c4f
One bug was found, in speed. No wrong answer or panic was.

Tried, from a program that adds the package:
- Typical values at and past their bounds, of the wrong kind, with odd names, for a removed test, for a
  field that has to be missing and for a bare leaf, and several failures at once.
- Limits at the ends of Int and F64, and -0.0.
- 150,000 random trees of up to five fields, with pasted blocks, clashing labels and declarations. None
  panicked, or changed when it was simplified again. The tests in tests/ also pass with deeper random trees.
- Nine shapes of path with 70,000 tests, some with a join at the far end. Eight work. The other, with a
  branch for missing values and two alternating outcomes, was stopped after two minutes. It grows by the
  square, as is allowed, and takes 2 s for 8,000.
- Chains that mix two shapes, at several lengths.

### Bug: a chain of categories takes cubic time if it comes after many other answers
Input: a price list that first refuses `n` postcodes, and then has a follow-up for each of `n` products.

```stet
var tree: Tree<Int> = leaf(-1)
for i in reverse 0..n {
  price = ask("postcode", :one_of(["home"]), :no, leaf(2 * i), leaf(2 * i + 1))
  tree = ask("product", :one_of(["code {i}"]), :no, price, tree)
}

tree = ask("postcode", :one_of(List.filled_by(n, i => "code {i}")), :no, leaf(-2), tree)
_ = simplify(tree)
```

Right answer: the same tree, in seconds. NOTES.md says that a chain "may take time by the square of its
length, and no more", and that a closed list of 2,000 takes "seconds at most". README.md gives up to 10
seconds for a chain of 2,000, and 3 for such a closed list.

What it did: twice the length takes about eight times as long, and 4,000 products take over six minutes.
These times are from `stet build`.

| Input | n = 500 | 1,000 | 2,000 | 4,000 |
|-|-|-|-|-|
| As above | 0.8 s | 6.0 s | 44 s | 393 s |
| With both fields required, and closed lists of the codes (and "home" and "away" for postcode) | 0.8 s | 5.1 s | 43 s | not run |
| n/2 postcodes, each refused by a test of its own, and then n/2 products | 0.1 s | 0.8 s | 5.7 s | 67 s |
| A checklist of n/2 different fields, and then n/2 products whose follow-up is `age < 18` | 0.1 s | 0.8 s | 6.2 s | 49 s |
| For comparison, the first input without its first test | 0.05 s | 0.2 s | 0.7 s | 2.4 s |

### For the owner to decide
NOTES.md or README.md names each of these, so none is a bug. Each was seen, and could hurt a user.
- **The result can refuse an input that the original decided.** Take `x < 0`, whose yes branch asks `p < 0`
  and then `q < 0`, and whose no branch asks them in the other order. In both, a yes gives "a", and two nos
  give "b". The original gives {x 1, q -1, p "n/a"} the outcome "a", and the result fails with `WrongKind`.
- **The result can decide an input that the original refused.** If `x < 0` gives "a" on both sides, the
  original refuses {x "n/a"}, and the result gives "a". Declaring the field keeps the check.
- **The bare tree decides an input that isn't allowed.** With age declared from 0 to 120, and `age < 0`
  giving "error" before `age < 18` gives "decline", `result.tree.decide` gives "decline" for an age of -1.
- **An outcome of -0.0 can become 0.0.** If `x < 0` gives 0.0, else -0.0, then one divided by the outcome
  for {x 1} goes from -Infinity to Infinity.
- **An example can lack a field that has a typical value,** which is the open question in NOTES.md. If
  `x < 5` gives "a", else `x >= 5` gives "b", else "c", the example for "c" is {} with a typical x of 7.
  No value of x reaches that leaf, so this looks right.

## 2027-01-07, a second review, at 2153282
Three more bugs were found: one stops a caller's release, and two are in speed. No wrong answer or panic
was. The code hasn't changed since the review above, so its bug is still open.

Tried, from programs that add the package:
- Outcomes that are Bools, optionals, variants, records, sets, decimals and trees, and `stet release` of a
  caller with each of eleven types of outcome.
- Paths of 70,000 tests with Text and records as outcomes, inside tasks, and in a `--dev` build. All work.
- Large trees with one rare outcome, tests with many names, long follow-ups, a closed list of 40,000, and
  a branch that takes over from 2,000 ranges.
- Empty and odd names and labels, tests that every input or none passes, and examples between neighboring
  real numbers.

### Bug: a program can't be released if its outcomes are maps of F64
Input: add the package to a new tool, make this its main file, and run `stet release`. Each leaf has a score
for each class, as a generated tree's leaves often do.

```stet
import local/decisions { ask, leaf, simplify }

type Outcome = Map<Text, F64>

fn main() {
  a: Outcome = Map.of_pairs([("a", 0.5)])
  b: Outcome = Map()
  Console.print("{simplify(ask("x", :below(:whole(0)), :no, leaf(a), leaf(b))).tree.test_count()}")
}
```

Right answer: a release that prints 1, as the program from `stet build` does. README.md says that an outcome
"can be of any type that has `==` and can be copied". It says that only three types are proved, but not
that another may keep a program from shipping. This caller has no claim or `must` line of its own.

What it did, after two minutes:

```text
release: FAILED: the claim at deps/local.decisions/core/join.stet:95 isn't proved.
```

| Outcome | `stet release` |
|-|-|
| `Map<Text, F64>`, or the package's own `Input` | Fails at core/join.stet:95 |
| A formula, `fixed(F64) \| sum(Outcome, Outcome)`, or the package's own `Tree<Int>` | Fails at core/merge.stet:48 |
| `Text`, `List<F64>`, `Set<Text>`, `Map<Text, Text>`, `Map<Text, Int>`, a record of a Text and an F64, or that formula with Int | Passes |

### Bug: a large tree takes minutes if nearly all of its leaves have one outcome
Input: the tree that `grown` in test/large.stet makes from `random.new(1)`, but with each leaf as
`leaf(Int(rng.below(rare) == 0))`. That's like a generated tree for something rare, such as fraud.

Right answer: the same result, in seconds. README.md gives about 3 seconds for a random tree of a million
tests, of which 150,000 stay, and only warns of chains and categories. These trees have neither, no path is
over 20 tests long, and far fewer tests stay.

What it did, from `stet build`:

| Leaves with the rare outcome | 65,535 tests (depth 16) | 262,143 (18) | 1,048,575 (20) |
|-|-|-|-|
| 1 in 2, for comparison | 0.2 s | 0.8 s | 2.9 s |
| 1 in 1,000 | 2.5 s | 7.7 s | 26 s |
| 1 in 10,000 | 13 s | 41 s | 108 s |

With one outcome at every leaf, it takes 26 s at depth 16 and 64 s at depth 17 to return that leaf. If each
limit is within what its path has left, as a learner's is, 1 in 10,000 at depth 18 takes 92 s, against 2 s
for 1 in 2.

### Bug: 2,000 branches of categories take over a minute if their lists or follow-ups are longer
Input: either of these trees, with `n` as 2,000. The first puts each 100 postcodes in one of ten zones. The
second asks the same 20 questions about each product, and then gives its price.

```stet
var zones: Tree<Int> = leaf(-1), products: Tree<Int> = leaf(-1)
for i in reverse 0..n {
  codes = List.filled_by(100, j => "code {100 * i + j}")
  zones = ask("postcode", :one_of(codes), :no, leaf(i % 10), zones)

  var price: Tree<Int> = leaf(i)
  for j in reverse 0..20 { price = ask("flag {j}", :one_of(["yes"]), :no, leaf(-2), price) }
  products = ask("product", :one_of(["code {i}"]), :no, price, products)
}
```

Right answer: README.md says of the branches for one field's categories that "2,000 take up to 10 seconds",
and sets no limit on what they hold.

What it did: `zones` took 94 s (15 s for 1,000), and `products` took 67 s (16 s for 1,000), though it removes
no test. Just 500 products with 100 questions each took 72 s. Unlike the first review's bug, these need no
earlier answers, and grow by about the square, so it's README.md's figure that they break.

### For the owner to decide
None of these breaks a rule. Each was seen, and could hurt a user.
- **A long closed list slows a large tree that hardly asks about it.** Put `zip in ["code 39999"]` above the
  million tests of the table's first row, with those on its yes branch. That takes 2.4 s, but 58 s once zip
  is declared as required, with the 40,000 names "code 0" to "code 39999". Only lists of 2,000 are promised.
- **A reason can name an answer that it doesn't need.** If #1 is `x in [p, q]`, else #2 is `x in [p, r]`,
  else #3 repeats #1, then #3 is "always no, since #1 was no and #2 was no". That's true, but #1 is enough,
  and the reader is sent to look at #2 for nothing.
- **A misspelled field in a declaration isn't reported,** since a field that no test asks about may be
  declared. With the test `smoker in ["Yes"]`, and "Smoker" declared as yes or no, no unknown category is
  listed, and the examples are {smoker "Yes"} and {smoker "other"}.
