fn between(from: Cut, to: Cut) -> Range { Range { from, to } }

test "there's nothing between neighboring numbers" {
  expect between(after(:whole(17)), before(:whole(18))).is_empty()
  expect between(after(:real(1.0)), before(:real(1.0 + F64.epsilon()))).is_empty()
  expect between(after(:real(-0.0)), after(:real(0.0))).is_empty()
  expect not between(after(:real(17.0)), before(:real(18.0))).is_empty()
}

test "there's nothing beyond the ends of a kind" {
  expect Range.up_to(before(:whole(Int.min_value()))).is_empty()
  expect Range.onward(after(:whole(Int.max_value()))).is_empty()
  expect Range.up_to(before(:real(-F64.infinity()))).is_empty()
  expect Range.onward(after(:real(F64.infinity()))).is_empty()
}

test "an intersection keeps the tighter end" {
  five: Number = :whole(5)
  both = Range.up_to(after(five)).intersection(Range.up_to(before(five)))
  expect both.to == before(five)
  expect both.intersection(Range.onward(before(five))).is_empty()
}

test "a whole example is as near to zero as it can be" {
  expect Range.up_to(before(:whole(18))).example() == :whole(0)
  expect Range.onward(after(:whole(17))).example() == :whole(18)
  expect Range.up_to(before(:whole(0))).example() == :whole(-1)
  expect Range.up_to(after(:whole(-4))).example() == :whole(-4)
  expect Range.up_to(after(:whole(Int.min_value()))).example() == :whole(Int.min_value())
}

test "a real example is a round number if there is one" {
  expect Range.onward(before(:real(2.5))).example() == :real(2.5)
  expect Range.onward(after(:real(2.5))).example() == :real(3.0)
  expect Range.up_to(after(:real(-2.5))).example() == :real(-2.5)
  expect Range.up_to(before(:real(-2.5))).example() == :real(-3.0)
  expect between(after(:real(2.25)), before(:real(2.75))).example() == :real(2.3)
}

test "a real example is only infinite if it has to be" {
  expect Range.onward(after(:real(1e300))).example() is some(:real(x)) and x.is_finite()
  expect Range.up_to(before(:real(-1e300))).example() is some(:real(y)) and y.is_finite()
  expect Range.onward(after(:real(F64.max_value()))).example() == :real(F64.infinity())
  expect Range.up_to(before(:real(-1.7e308))).example() == :real(-1.71e308)
  last = F64.max_value().nextafter(0.0)
  expect Range.up_to(before(:real(-last))).example() == :real(-F64.max_value())
}
