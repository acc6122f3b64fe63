import ./range { after, before }
import ./rest { Rest }

fn shown(condition: Condition, arriving: ValueSet, moved: ValueSet, side: Side) -> Text? {
  test = Test { label: "", field: "x", condition, missing: :no }
  "{try redirect(test, arriving, moved, side)}"
}

fn from_to(from: Int, to: Int) -> ValueSet {
  range = Range { from: before(:whole(from)), to: before(:whole(to)) }
  ValueSet { present: :numbers(range), has_missing: false }
}

fn only(names: [Text]) -> ValueSet {
  ValueSet { present: :only(Set.of(names)), has_missing: false }
}

fn except(names: [Text]) -> ValueSet {
  ValueSet { present: :except(Set.of(names)), has_missing: true }
}

test "a threshold moves past a range that's next to it" {
  all = ValueSet.all(:whole)
  expect shown(:below(:whole(10)), all, from_to(10, 20), :yes) == "x < 20"
  expect shown(:below(:whole(10)), all, from_to(5, 10), :no) == "x < 5"
  expect shown(:above(:whole(9)), all, from_to(5, 10), :yes) == "x >= 5"
}

test "a threshold stays if the range already goes the right way" {
  expect shown(:at_most(:whole(9)), ValueSet.all(:whole), from_to(0, 5), :yes) == "x <= 9"
}

test "a threshold can't jump a gap that has values in it" {
  expect shown(:below(:whole(10)), ValueSet.all(:whole), from_to(11, 20), :yes) is none
  expect shown(:below(:whole(10)), from_to(11, 99), from_to(11, 20), :yes) == "x < 20"
}

test "missing values only change the test's route" {
  moved = ValueSet { ..from_to(0, 0), has_missing: true }
  expect shown(:below(:whole(10)), ValueSet.all(:whole), moved, :yes) == "x < 10 or missing"
}

test "a threshold that takes every number becomes a test of presence" {
  rest = ValueSet { present: :numbers(Range.onward(after(:whole(9)))), has_missing: false }
  expect shown(:below(:whole(10)), ValueSet.all(:whole), rest, :yes) == "x is present"
}

test "categories are added to a list, or taken off it" {
  all = ValueSet.all(:category)
  expect shown(:one_of(["p"]), all, only(["q"]), :yes) == `x in ["p", "q"]`
  expect shown(:one_of(["p", "q"]), all, only(["p"]), :no) == `x in ["q"]`
  expect shown(:none_of(["p"]), all, only(["q"]), :no) == `x not in ["p", "q"]`
  expect shown(:one_of(["p"]), all, except(["p", "q"]), :yes) == `x not in ["q"] or missing`
  expect shown(:one_of(["p", "q"]), all, except(["q"]), :no) == `x in ["q"]`
}

test "a threshold that takes every number up to a declared bound becomes a test of presence" {
  ages = ValueSet { present: :numbers(Range.declared(:whole(0), :whole(120))), has_missing: false }
  (young, rest) =
    ages.split(Test { label: "", field: "x", condition: :below(:whole(10)), missing: :no })
  expect shown(:below(:whole(10)), ages, rest, :yes) == "x is present"
  expect shown(:at_least(:whole(10)), ages, young, :yes) == "x is present"
}

// What's left of the closed list of p, q, r and s.
fn rest(excluded: [Text]) -> ValueSet {
  var left = Rest(["p", "q", "r", "s"])
  for name in excluded { expect left.remove(name) }
  ValueSet { present: :rest(left), has_missing: false }
}

test "the rest of a closed list is moved without being named" {
  expect shown(:one_of(["p"]), rest([]), rest(["p", "q"]), :yes) == `x not in ["q"]`
  expect shown(:one_of(["p", "s", "typo"]), rest([]), rest(["p"]), :no) == `x in ["p", "typo"]`
}

test "a list stays if the rest of a closed list already goes the right way" {
  moved = rest(["p", "q"])
  expect shown(:one_of(["s", "typo", "r"]), rest([]), moved, :yes) == `x in ["s", "typo", "r"]`
  expect shown(:one_of(["p", "typo"]), rest([]), moved, :no) == `x in ["p", "typo"]`
}
