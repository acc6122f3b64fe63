import ../tests/helpers/model { tests_of }

// Returns the new labels of a chain of tests that had these.
fn relabeled(labels: [Text]) -> List<Text> {
  var tree: Tree<Int> = :leaf(0)
  for label in reverse labels {
    tree =
      split(Test { label, field: "x", condition: :present(:whole), missing: :no }, :leaf(1), tree)
  }

  tests_of(with_unique_labels(tree)).map(test => test.label)
}

test "a position is added again if that makes another test's label" {
  expect relabeled(["Q", "Q#3", "Q"]) == ["Q", "Q#3", "Q#3#3"]
  expect relabeled(["#3", "#3#3", ""]) == ["#3", "#3#3", "#3#3#3"]
}

test "labels that clash in any way are made unique, and the others are kept" {
  choices: List<Text> = ["", "Q", "#2", "#4", "Q#2", "Q#3", "Q#4", "Q#4#4"]
  labels = List.filled_by(4, _ => each(choices))
  new = relabeled(labels)
  expect Set.of(new).size == 4 and not new.has("")
  for i, label in labels {
    if label.is_empty() or labels[..i].has(label) {
      expect new[i].starts_with("{label}#{i + 1}")
    } else {
      expect new[i] == label
    }
  }
}
