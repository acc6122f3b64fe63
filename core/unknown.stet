// Finds the categories that a test names and its field's closed list lacks.

import json
import ./declaration { Declaration }
import ./tree { Tree }

// `label` is the test that names it.
pub data UnknownCategory { label: Text, field: Text, name: Text }

pub UnknownCategory is Shown {
  fn text(self) -> Text {
    "{@label} names {json.quote(@name)}, which isn't listed for {@field}"
  }
}

// They're in the order that the tree shows its tests, and then in the order of each test's names.
pub fn unknown_categories<Outcome: Owned>(
  tree: Tree<Outcome>,
  declarations: [Declaration],
) -> List<UnknownCategory> {
  var lists = Map<Text, Set<Text>>(), found = List<UnknownCategory>()
  for declaration in declarations {
    if declaration.holds is :category(some(names)) { lists[declaration.field] = Set.of(names) }
  }

  if not lists.is_empty() { collect(tree, lists, edit found) }
  found
}

fn collect<Outcome: Owned>(
  tree: Tree<Outcome>,
  lists: Map<Text, Set<Text>>,
  edit found: List<UnknownCategory>,
) {
  :split(node) = tree else return
  test = node.test
  if test.condition is :one_of(names) | :none_of(names) and lists.get(test.field) is some(listed) {
    for name in Set.of(names).difference(listed) {
      found.push(UnknownCategory { label: test.label, field: test.field, name })
    }
  }

  collect(node.yes, lists, edit found)
  collect(node.no, lists, edit found)
}
