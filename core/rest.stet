// What's left of a closed list of categories. The list is shared, so a long one costs nothing to
// copy.

pub type Rest { pub readonly closed: Frozen<Set<Text>>, excluded: Set<Text> }
  claim every name in @excluded { @closed.has(name) }

pub fn Rest.new(names: [Text]) -> Rest {
  Rest { closed: Frozen.of(Set.of(names)), excluded: Set() }
}

pub fn Rest.has(self, name: Str) -> Bool { @closed.has(name) and not @excluded.has(name) }

pub fn Rest.is_empty(self) -> Bool {
  claim result == every name in @closed.value { @excluded.has(name) }

  proof pigeonhole(@excluded.keys(), name => name, @closed.keys())
  prove if every name in @closed.value { @excluded.has(name) } { @closed.size <= @excluded.size }

  @excluded.size == @closed.size
}

pub fn Rest.names(self) -> Set<Text> { @closed.difference(@excluded) }

// Returns whether it had the name.
pub fn Rest.remove(edit self, name: Str) -> Bool {
  claim result == (old self).has(name)
  claim every other: Text { @has(other) == ((old self).has(other) and other != name) }

  @closed.has(name) and @excluded.add(name)
}

pub fn Rest.put_back(edit self, names: Set<Text>) {
  claim every name: Text { @has(name) == ((old self).has(name) or names.has(name)) }

  if not @closed.has_all(names) { panic("these didn't come from the list") }
  for name in names { @excluded.swap_remove(name) }  // `remove_all` would visit the others too.
}
