# Reviews

## 2027-01-07, at eed7c4f
One bug was found, in speed. No wrong answer or panic was.

Tried, from a program that adds the package:
- Typical values at and past their bounds, of the wrong kind, with odd names, for a removed test, for a
  field that has to be missing and for a bare leaf, and several failures at once.
- Limits at the ends of Int and F64, and -0.0.
- 150,000 random trees of up to five fields, with pasted blocks, clashing labels and declarations. None
  panicked, or changed when it was simplified again. The tests in tests/ also pass with deeper random trees.
- Nine shapes of path with 70,000 tests, some with a join at the far end. Eight work. The other, with a
  branch for missing values and two alternating outcomes, was stopped after two minutes. It grows by the
  square, as is allowed, and takes 2 s for 8,000.
- Chains that mix two shapes, at several lengths.

### Bug: a chain of categories takes cubic time if it comes after many other answers
Input: a price list that first refuses `n` postcodes, and then has a follow-up for each of `n` products.

```stet
var tree: Tree<Int> = leaf(-1)
for i in reverse 0..n {
  price = ask("postcode", :one_of(["home"]), :no, leaf(2 * i), leaf(2 * i + 1))
  tree = ask("product", :one_of(["code {i}"]), :no, price, tree)
}

tree = ask("postcode", :one_of(List.filled_by(n, i => "code {i}")), :no, leaf(-2), tree)
_ = simplify(tree)
```

Right answer: the same tree, in seconds. NOTES.md says that a chain "may take time by the square of its
length, and no more", and that a closed list of 2,000 takes "seconds at most". README.md gives up to 10
seconds for a chain of 2,000, and 3 for such a closed list.

What it did: twice the length takes about eight times as long, and 4,000 products take over six minutes.
These times are from `stet build`.

| Input | n = 500 | 1,000 | 2,000 | 4,000 |
|-|-|-|-|-|
| As above | 0.8 s | 6.0 s | 44 s | 393 s |
| With both fields required, and closed lists of the codes (and "home" and "away" for postcode) | 0.8 s | 5.1 s | 43 s | not run |
| n/2 postcodes, each refused by a test of its own, and then n/2 products | 0.1 s | 0.8 s | 5.7 s | 67 s |
| A checklist of n/2 different fields, and then n/2 products whose follow-up is `age < 18` | 0.1 s | 0.8 s | 6.2 s | 49 s |
| For comparison, the first input without its first test | 0.05 s | 0.2 s | 0.7 s | 2.4 s |

### For the owner to decide
NOTES.md or README.md names each of these, so none is a bug. Each was seen, and could hurt a user.
- **The result can refuse an input that the original decided.** Take `x < 0`, whose yes branch asks `p < 0`
  and then `q < 0`, and whose no branch asks them in the other order. In both, a yes gives "a", and two nos
  give "b". The original gives {x 1, q -1, p "n/a"} the outcome "a", and the result fails with `WrongKind`.
- **The result can decide an input that the original refused.** If `x < 0` gives "a" on both sides, the
  original refuses {x "n/a"}, and the result gives "a". Declaring the field keeps the check.
- **The bare tree decides an input that isn't allowed.** With age declared from 0 to 120, and `age < 0`
  giving "error" before `age < 18` gives "decline", `result.tree.decide` gives "decline" for an age of -1.
- **An outcome of -0.0 can become 0.0.** If `x < 0` gives 0.0, else -0.0, then one divided by the outcome
  for {x 1} goes from -Infinity to Infinity.
- **An example can lack a field that has a typical value,** which is the open question in NOTES.md. If
  `x < 5` gives "a", else `x >= 5` gives "b", else "c", the example for "c" is {} with a typical x of 7.
  No value of x reaches that leaf, so this looks right.
