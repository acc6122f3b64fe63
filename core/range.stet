// Ranges of numbers. Each end keeps the limit of the test that it came from, so that reasons and
// joined tests show the user's own numbers and not their neighbors.

import ./value { Number, Real }

// The place just before or just after a limit. A declared one is a field's bound, and not a test's.
pub data Cut { limit: Number, is_after: Bool, is_declared: Bool = false }

// The numbers between two cuts. It's empty if they're the wrong way round.
pub data Range { from: Cut, to: Cut } where from.limit.kind() == to.limit.kind()

const all_whole = Range {
  from: before(:whole(Int.min_value())),
  to: after(:whole(Int.max_value())),
}

const all_real = Range { from: before(:real(-F64.infinity())), to: after(:real(F64.infinity())) }

const last_place = -324  // The smallest F64 above zero is 5e-324.

pub fn before(limit: Number) -> Cut { Cut { limit, is_after: false } }

pub fn after(limit: Number) -> Cut { Cut { limit, is_after: true } }

pub fn Cut.precedes(self, number: Number) -> Bool {
  if @is_after { @limit.is_below(number) } else { not number.is_below(@limit) }
}

pub fn Cut.is_before(self, other: Cut) -> Bool {
  if other.is_after { @precedes(other.limit) } else { @limit.is_below(other.limit) }
}

// Every number of the same kind as this one.
pub fn Range.around(number: Number) -> Range {
  if number is :whole(_) { all_whole } else { all_real }
}

pub fn Range.up_to(cut: Cut) -> Range { Range { from: Range.around(cut.limit).from, to: cut } }

pub fn Range.onward(cut: Cut) -> Range { Range { from: cut, to: Range.around(cut.limit).to } }

// The numbers from one declared bound to the other, inclusive.
pub fn Range.declared(lowest: Number, highest: Number) -> Range {
  Range {
    from: Cut { ..before(lowest), is_declared: true },
    to: Cut { ..after(highest), is_declared: true },
  }
}

// Moves each end that's a declared bound out to the end of its kind.
pub fn Range.without_bounds(self) -> Range {
  all = Range.around(@from.limit)
  Range {
    from: if @from.is_declared { all.from } else { @from },
    to: if @to.is_declared { all.to } else { @to },
  }
}

pub fn Range.has(self, number: Number) -> Bool {
  @from.precedes(number) and not @to.precedes(number)
}

pub fn Range.intersection(self, other: Range) -> Range {
  require @from.limit.kind() == other.from.limit.kind()
  claim result.from.limit.kind() == @from.limit.kind()
  claim every number: Number { result.has(number) == (@has(number) and other.has(number)) }

  Range {
    from: if @from.is_before(other.from) { other.from } else { @from },
    to: if other.to.is_before(@to) { other.to } else { @to },
  }
}

// Both ranges, and any numbers between them.
pub fn Range.span(self, other: Range) -> Range {
  require @from.limit.kind() == other.from.limit.kind()
  claim result.from.limit.kind() == @from.limit.kind()
  claim every number: Number {
    if @has(number) or other.has(number) { result.has(number) }
  }

  Range {
    from: if @from.is_before(other.from) { @from } else { other.from },
    to: if other.to.is_before(@to) { @to } else { other.to },
  }
}

// Returns none if the range is empty, as it also is between two neighboring numbers.
pub fn Range.least(self) -> Number? {
  claim if result is some(number) { @has(number) }
  claim if result is none {
    every number: Number { not @has(number) }
  }

  first = if @from.is_after { try next_after(@from.limit) } else { @from.limit }
  if @has(first) { first } else { none }
}

fn next_after(number: Number) -> Number? {
  match number {
    :whole(n) => :whole(try n.checked_add(1))
    :real(x) => :real(try Real.of(x.nextafter(F64.infinity())))
  }
}

pub fn Range.is_empty(self) -> Bool { @least() is none }

pub fn Range.is_within(self, other: Range) -> Bool {
  require @from.limit.kind() == other.from.limit.kind()
  claim every number: Number {
    if result and @has(number) { other.has(number) }
  }

  @intersection(Range.up_to(other.from)).is_empty()
    and @intersection(Range.onward(other.to)).is_empty()
}

// Returns a number in the range that's easy to read, if there's any number in it.
pub fn Range.example(self) -> Number? {
  claim if result is some(number) { @has(number) }
  claim (result is none) == @is_empty()

  least = try @least()
  if @plain_number() is some(number) and @has(number) { number } else { least }
}

// Guesses at an example: zero, or the limit that's nearer to zero, or a round number beyond that.
fn Range.plain_number(self) -> Number? {
  match (@from.limit, @to.limit) {
    (:whole(_), :whole(high)) => {
      // Above zero, the range's least number is already the best.
      if high > 0 { return :whole(0) }
      if @has(:whole(high)) { :whole(high) } else { :whole(try high.checked_sub(1)) }
    }
    (:real(low), :real(high)) => {
      if @has(:real(0.0)) { return :real(0.0) }
      (near, sign) = if high <= 0.0 { (high, -1.0) } else { (low, 1.0) }
      if @has(:real(near)) { return :real(near) }
      size = roundest_above(near.abs(), x => Real.of(sign * x) is some(y) and @has(:real(y)))
        else near.abs().nextafter(F64.infinity())
      :real(try Real.of(sign * size))
    }
    else => panic("a range's ends are of one kind")
  }
}

// Tries the next whole number, then the next tenth and so on, until one fits. Whole numbers that
// are too large to tell apart start at their first digit instead.
fn roundest_above(limit: F64, fits: fn(F64) -> Bool) -> F64? {
  (digits, exponent) = try limit.decimal_digits()
  first_place = if limit < 1e15 { 0 } else { exponent + "{digits}".size - 1 }
  for place in reverse last_place..=first_place {
    units = if digits == 0 {
      0
    } else if place <= exponent {
      try digits.checked_mul(try 10.checked_pow(exponent - place))
    } else if 10.checked_pow(place - exponent) is some(unit) {
      digits / unit
    } else {
      0  // The unit is larger than any Int, and so than the digits.
    }

    next = F64.from_decimal(try units.checked_add(1), place)
    if next.is_finite() and fits(next) { return next }
  }

  none
}
