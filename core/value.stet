// The values that an input's fields can have.

import json

// A NaN is neither below nor above a limit, so it can't be a value. Leave such a field out.
pub type Real = F64 where not it.is_nan()

// Whole numbers are a kind of their own because they have gaps: `> 17` settles `>= 18`.
pub type Value = whole(Int) | real(Real) | category(Text)
pub type Number = whole(Int) | real(Real)
pub type Kind = whole | real | category

// A field that the map doesn't have is missing.
pub type Input = Map<Text, Value>

pub Value is Shown {
  fn text(self) -> Text {
    match self {
      :whole(n) => "{n}"
      :real(x) => "{x}"
      :category(name) => json.quote(name)
    }
  }
}

pub Number is Shown {
  fn text(self) -> Text { @value().text() }
}

// Writes categories as in `"red", "blue"`.
internal fn category_list(names: [Text]) -> Text { names.map(name => json.quote(name)).join(", ") }

pub fn Value.kind(self) -> Kind {
  match self {
    :whole(_) => :whole
    :real(_) => :real
    :category(_) => :category
  }
}

pub fn Value.number(self) -> Number? {
  match self {
    :whole(n) => :whole(n)
    :real(x) => :real(x)
    :category(_) => none
  }
}

pub fn Number.value(self) -> Value {
  match self {
    :whole(n) => :whole(n)
    :real(x) => :real(x)
  }
}

pub fn Number.kind(self) -> Kind {
  match self {
    :whole(_) => :whole
    :real(_) => :real
  }
}

// Numbers of different kinds never meet in a tree. Putting all the whole ones first makes this a
// total order anyway.
pub fn Number.is_below(self, other: Number) -> Bool {
  match (self, other) {
    (:whole(a), :whole(b)) => a < b
    (:real(a), :real(b)) => a < b
    (:whole(_), :real(_)) => true
    (:real(_), :whole(_)) => false
  }
}
