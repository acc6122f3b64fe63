// What the declarations, and the answers along a path, have shown about an input.

import ./tree { Side, Test }
import ./value { Input, Kind, Value }
import ./value_set { ValueSet }

// The values that each field may still have. `fields` has those that the path has asked about. Any
// other may have its declared values, which are kept apart so that a fork doesn't copy them.
pub type Known { declared: Frozen<Map<Text, ValueSet>>, fields: Map<Text, Frozen<ValueSet>> }
  // Some input always fits, so a path that's followed is never a dead one.
  claim every _, values in @fields { not values.is_empty() }
  claim every _, values in @declared.value { not values.is_empty() }

// Where a test sends the inputs that reach it, and what's known of them there.
pub type Fork = settled(Side, Known) | open(Known, Known)

// Like a Fork, but an open test's yes branch has been taken, and these values were set aside for
// no. They're behind a pointer since a deep walk holds one for each test, on the stack.
type Narrowed = settled(Side) | open(Frozen<ValueSet>)

pub spec fn Known.has(self, input: Input) -> Bool {
  (every field, values in @declared.value { values.has(input.get(field)) })
    and every field, values in @fields { values.has(input.get(field)) }
}

pub spec fn Known.declares(self, field: Text, value: Value?) -> Bool {
  if @declared.get(field) is some(values) { values.has(value) } else { true }
}

pub spec fn Known.allows(self, field: Text, value: Value?) -> Bool {
  @declares(field, value)
    and if @fields.get(field) is some(values) { values.has(value) } else { true }
}

pub spec fn Known.allows_all_of(self, other: Known) -> Bool {
  every field: Text {
    every value: Value? {
      if other.allows(field, value) { @allows(field, value) }
    }
  }
}

// Whether the input would fit if this field hadn't been asked about.
pub spec fn Known.has_apart_from(self, field: Text, input: Input) -> Bool {
  @declares(field, input.get(field))
    and every other: Text { other == field or @allows(other, input.get(other)) }
}

// It's none for a field that isn't declared, and that the path hasn't asked about.
pub spec fn Known.kind_of(self, field: Text) -> Kind? {
  if @fields.get(field) is some(values) { values.kind() } else { (try @declared.get(field)).kind() }
}

// Whether the fields that have been asked about are left with declared values alone.
pub spec fn Known.keeps_declarations(self) -> Bool {
  every field, values in @fields {
    every value: Value? {
      if values.has(value) { @declares(field, value) }
    }
  }
}

pub spec fn Known.follows(self, earlier: Known) -> Bool {
  identical(@declared, earlier.declared)
    and if earlier.keeps_declarations() { @keeps_declarations() }
}

// What's known before any test is asked.
pub fn Known.only(take declared: Map<Text, ValueSet>) -> Known {
  proved require every _, values in declared { not values.is_empty() }

  // With no declarations, nothing is known.
  claim if (old declared).is_empty() {
    (every input: Input { result.has(input) }) and every field: Text {
      result.kind_of(field) is none and every value: Value? { result.allows(field, value) }
    }
  }

  Known { declared: Frozen.of(declared), fields: Map() }
}

pub fn Known.fork(take self, test: Test) -> Fork {
  claim every input: Input {
    match result {
      :settled(answer, same) => {
        same.has(input) == (old self).has(input)
          and if same.has(input) { test.passes(input) == (answer == :yes) }
      }
      :open(yes, no) => {
        yes.has(input) == ((old self).has(input) and test.passes(input))
          and no.has(input) == ((old self).has(input) and not test.passes(input))
      }
    }
  }

  // A value is only ruled out by an answer about its own field.
  claim every field: Text {
    every value: Value? {
      if (old self).allows(field, value) {
        match result {
          :settled(answer, same) =>
            same.allows(field, value) and (field != test.field or test.answer(value) == answer)
          :open(yes, no) => {
            (yes.allows(field, value) or (field == test.field and test.answer(value) == :no))
              and (no.allows(field, value) or (field == test.field and test.answer(value) == :yes))
          }
        }
      }
    }
  }

  claim match result {
    :settled(_, same) => same.follows(old self)
    :open(yes, no) => yes.follows(old self) and no.follows(old self)
  }

  claim every field: Text {
    kind: Kind? = if field == test.field {
      test.condition.kind()
    } else {
      (old self).kind_of(field)
    }

    match result {
      :settled(_, same) => same.kind_of(field) == kind
      :open(yes, no) => yes.kind_of(field) == kind and no.kind_of(field) == kind
    }
  }

  var narrowed = take self
  match narrowed.narrow(test) {
    :settled(answer) => :settled(answer, narrowed)
    :open(no) => {
      var other = copy narrowed
      other.set(test.field, no)
      :open(narrowed, other)
    }
  }
}

// Asks whether something holds on each side of the test that an input takes, with what's known
// there. It starts with yes, and stops at the first side where it doesn't.
//
// Unlike `fork`, this makes no copy, which would cost as much as all the answers on the path. It
// narrows what's known in place and widens it again, so `holds` has to leave that as it finds it.
pub inline fn Known.on_all_sides(
  edit self,
  test: Test,
  holds: fn(edit there: Known, side: Side, is_open: Bool) -> Bool,
) -> Bool {
  match @narrow(test) {
    :settled(answer) => holds(edit self, answer, false)
    :open(no) => {
      var has_held = holds(edit self, :yes, true)
      yes = @exchange(test.field, no)
      has_held = has_held and holds(edit self, :no, true)
      @widen(test.field, yes)
      has_held
    }
  }
}

// Takes the first side of the test that some input does.
fn Known.narrow(edit self, test: Test) -> Narrowed {
  claim every input: Input {
    if (old self).has(input) {
      match result {
        :settled(answer) => @has(input) and test.passes(input) == (answer == :yes)
        :open(no) => if test.passes(input) { @has(input) } else { no.has(input.get(test.field)) }
      }
    }
  }

  claim every input: Input {
    if (old self).has(input) { @has_apart_from(test.field, input) }
  }

  (yes, no) = @forget(test.field, test.condition.kind()).split(test)
  if yes.is_empty() {
    @set(test.field, Frozen.of(no))
    return :settled(:no)
  }

  @set(test.field, Frozen.of(yes))
  if no.is_empty() { :settled(:yes) } else { :open(Frozen.of(no)) }
}

// Replaces a field's values, and returns the ones that it had.
fn Known.exchange(edit self, field: Str, take values: Frozen<ValueSet>) -> Frozen<ValueSet> {
  require not values.is_empty()
  claim every input: Input {
    if (old self).has_apart_from(field, input) and (old values).has(input.get(field)) {
      @has(input)
    }
  }

  edit held = @fields.get(field) else panic("the field has been narrowed")
  replace(edit held, values)
}

// Gives a field back the values for the other side of the test that last divided it.
fn Known.widen(edit self, field: Str, take values: Frozen<ValueSet>) {
  had = @forget(field, values.kind())
  @set(field, Frozen.of(had.joined_to(values.into_owned())))
}

pub fn Known.values_of(self, field: Str, kind: Kind) -> ValueSet {
  claim every input: Input {
    if @has(input) { result.has(input.get(field)) }
  }

  if @fields.get(field) is some(values) { values.value } else { @declared_values(field, kind) }
}

pub fn Known.declared_values(self, field: Str, kind: Kind) -> ValueSet {
  if @declared.get(field) is some(values) { values } else { ValueSet.all(kind) }
}

// Replaces what's known of one field.
pub fn Known.set(edit self, field: Str, take values: Frozen<ValueSet>) {
  require not values.is_empty()
  claim every input: Input {
    if (old self).has(input) and (old values).has(input.get(field)) { @has(input) }
  }

  @fields[field] = values
}

// Takes out what's known of one field.
fn Known.forget(edit self, field: Str, kind: Kind) -> ValueSet {
  claim not @fields.has(field) and not result.is_empty()
  claim every input: Input {
    (old self).has(input) == (@has(input) and result.has(input.get(field)))
  }

  if @fields.swap_remove(field) is some(values) {
    values.into_owned()
  } else {
    @declared_values(field, kind)
  }
}

// Returns an input that fits. It has only the required fields, and those that the path has asked
// about.
pub fn Known.example(self) -> Input {
  claim if @keeps_declarations() { @has(result) }
  claim every field, value in result { @kind_of(field) == value.kind() }

  var input = @unasked_example()
  for field, values in @fields {
    invariant every other, declared in @declared.value {
      @fields.has(other) or declared.has(input.get(other))
    }

    invariant every other, left in @fields {
      if _rest.has(other) { not input.has(other) } else { left.has(input.get(other)) }
    }

    invariant every other, value in input { @kind_of(other) == value.kind() }

    if @example_of(field, values) is some(value) { input[field] = value }
  }

  input
}

// Gives a value to each required field that the path hasn't asked about.
fn Known.unasked_example(self) -> Input {
  claim every field, values in @declared.value {
    @fields.has(field) or values.has(result.get(field))
  }

  claim every field, value in result { not @fields.has(field) and @kind_of(field) == value.kind() }

  var input = Input()
  for field, values in @declared.value {
    if values.has_missing or @fields.has(field) { continue }
    if values.example() is some(value) { input[field] = value }
  }

  input
}

// Tests reorder the categories that they pick out, so a closed list is searched in its own order.
fn Known.example_of(self, field: Str, values: ValueSet) -> Value? {
  claim values.has(result) == not values.is_empty()
  claim if result is some(value) { value.kind() == values.kind() }

  if @declared.get(field) is some(declared)
      and declared.present is :rest(all)
      and values.present.first_of(all.closed.value) is some(value) {
    return value
  }

  values.example()
}
