// Finds the earlier answers that settle a test.
//
// A `path` here has just the answers about that test's field. The *doubtful* values are those that
// would give the test its other answer. One pass up the path picks the answers that rule them all
// out, and one pass down leaves out those that aren't needed.

import ./trail { Step }
import ./tree { Side, Test }
import ./value { Value }
import ./value_set { ValueSet }

// Those of the `possible` values of a test's field that wouldn't give it this answer.
pub fn doubtful_values(test: Test, answer: Side, take possible: ValueSet) -> ValueSet {
  possible.split_toward(test, answer.other()).0
}

// Returns the positions of the answers that are needed to rule out the doubtful values.
// It's none if the whole path isn't enough.
pub fn causes(path: [Step], take doubtful: ValueSet) -> List<Size>? {
  claim (result is none) == any value: Value? {
    (old doubtful).has(value) and every step in path { step.allows(value) }
  }

  // They're on the path, and are enough by themselves.
  claim if result is some(kept) {
    every at in kept { at < path.size }
  }

  claim every value: Value? {
    if result is some(kept) and (old doubtful).has(value) {
      any at in kept { not path[at].allows(value) }
    }
  }

  // Each rules out a value that none of the others does.
  claim if result is some(kept) {
    every at in kept {
      any value: Value? {
        (old doubtful).has(value)
          and every other in kept { path[other].allows(value) == (other != at) }
      }
    }
  }

  var allowed = ValueSet.all(doubtful.kind()), kept = List<Size>()
  picks = try pick(path, doubtful)
  for n, each in picks {
    invariant every at in kept {
      at < path.size and every later in n..picks.size { at < picks[later].at }
    }

    invariant every value: Value? {
      allowed.has(value) == every at in kept { path[at].allows(value) }
    }

    invariant every value: Value? {
      if allowed.has(value) {
        every i in 0..n { not picks[i].ruled_out.has(value) }
      }
    }

    invariant every at in kept {
      any value: Value? {
        (old doubtful).has(value)
          and is_last_to_rule_out(path, at, value)
          and every other in kept { other >= at or path[other].allows(value) }
      }
    }

    // It's left out if the earlier ones that are kept rule out its values too. So where there's a
    // choice, the earliest is left out.
    if each.ruled_out.overlaps(allowed) {
      kept.push(each.at)
      allowed = allowed.split_toward(path[each.at].test, path[each.at].side).0
    }
  }

  kept
}

// An answer's position on the path, and the doubtful values that it's the last to rule out.
pub data Pick { at: Size, ruled_out: ValueSet }

// Goes up the path until no value is doubtful, and skips the answers that rule out none. The picks
// are in the path's order. It's none if some value is still doubtful at the top.
pub fn pick(path: [Step], take doubtful: ValueSet) -> List<Pick>? {
  claim (result is none) == any value: Value? {
    (old doubtful).has(value) and every step in path { step.allows(value) }
  }

  claim if result is some(picks) {
    every i, each in picks {
      each.is_right(path, old doubtful) and every j in 0..i { picks[j].at < each.at }
    }
  }

  claim every value: Value? {
    if result is some(picks) and (old doubtful).has(value) {
      any each in picks { each.ruled_out.has(value) }
    }
  }

  var left = take doubtful, picks = List<Pick>()
  for at, step in reverse path {
    invariant every i, each in picks {
      each.at >= at
        and each.is_right(path, old doubtful)
        and every j in 0..i { picks[j].at > each.at }
    }

    invariant every value: Value? {
      left.has(value) == ((old doubtful).has(value) and allow_from(path, at, value))
    }

    invariant every value: Value? {
      if (old doubtful).has(value) and not left.has(value) {
        any each in picks { each.ruled_out.has(value) }
      }
    }

    if left.is_empty() { break }
    (allowed, ruled_out) = left.split_toward(step.test, step.side)
    if not ruled_out.is_empty() { picks.push(Pick { at, ruled_out }) }
    left = allowed
  }

  // Any value that's left shows that the path isn't enough.
  if left.has(left.example()) { return none }
  picks.reverse()
  picks
}

spec fn allow_from(path: [Step], first: Int, value: Value?) -> Bool {
  every at, step in path { at < first or step.allows(value) }
}

spec fn is_last_to_rule_out(path: [Step], at: Int, value: Value?) -> Bool {
  0 <= at < path.size and not path[at].allows(value) and allow_from(path, at + 1, value)
}

spec fn Pick.is_right(self, path: [Step], doubtful: ValueSet) -> Bool {
  @at < path.size and every value: Value? {
    @ruled_out.has(value) == (doubtful.has(value) and is_last_to_rule_out(path, @at, value))
  }
}
