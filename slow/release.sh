#!/bin/sh
# Releases a program that adds the package, once for each type of outcome. A release proves the
# package's claims again for the caller's type, without proofs/, so this takes some minutes.
set -eu

package=$(cd "$(dirname "$0")/.." && pwd)
work=$(mktemp -d)
trap 'rm -rf "$work"' EXIT
failures=0

# Takes a name, the type of the outcomes, and two values of it that differ.
check() {
  stet new "$work/$1" tool empty >/dev/null
  cd "$work/$1"
  stet add "$package" local/decisions >log 2>&1
  cat >src/main.stet <<END
import local/decisions { ask, leaf, simplify }

type Outcome = $2

fn main() {
  a: Outcome = $3
  b: Outcome = $4
  tree = ask("x", :below(:whole(0)), :no, leaf(a), leaf(b))
  Console.print("{simplify(tree).tree.test_count()}")
}
END

  if stet release -o out/caller >log 2>&1 && [ "$(out/caller)" = 1 ]; then
    echo "$1: released"
  else
    echo "$1: $(tail -n 1 log)"
    failures=$((failures + 1))
  fi
}

check texts 'Text' '"a"' '"b"'
check scores 'Map<Text, F64>' 'Map.of_pairs([("a", 0.5)])' 'Map()'
check inputs 'decisions.Input' 'Map.of_pairs([("a", :whole(1))])' 'Map()'
check formulas 'fixed(F64) | sum(Outcome, Outcome)' ':fixed(1.0)' ':sum(:fixed(1.0), :fixed(2.0))'
check trees 'decisions.Tree<Int>' 'leaf(1)' 'leaf(2)'

[ "$failures" = 0 ]
