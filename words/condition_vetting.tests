import ../logic/value { Bound }
import ../tests/helpers/conditions { check_of, n, new_year }
import ../tests/helpers/sample_table { sample_table }

fn fault(field: Str, comparison: Comparison) -> ConditionFault? {
  vet(:field(field, comparison), sample_table()) catch e { return e.reason }
  none
}

test "a value has to suit its field" {
  expect fault("age", :at_least(n(18))) is none
  expect fault("age", :equal(:text("18"))) == :wrong_type
  expect fault("age", :none_of([n(1), :text("2")])) == :wrong_type
  expect fault("joined", :less_than(n(2027))) == :wrong_type
  expect fault("country", :one_of([:text("FR"), :text("XX")])) == :unknown_choice("XX")

  number = Bound { value: n(1), is_included: true }
  text = Bound { value: :text("9"), is_included: true }
  expect fault("age", each(Comparison.between(number, text), Comparison.between(text, number)))
    == :wrong_type
}

test "text has no bounds" {
  expect fault(each("email", "country"), :at_least(:text("FR"))) == :unordered
}

// Chooses among all the places where a bound can have `value`. Any other place has `other`.
fn each_bound_with(value: Value, other: Value) -> Comparison {
  end = Bound { value, is_included: each(true, false) }
  other_end = Bound { value: other, is_included: each(true, false) }
  each(
    Comparison.less_than(value),
    Comparison.at_most(value),
    Comparison.more_than(value),
    Comparison.at_least(value),
    Comparison.between(end, other_end),
    Comparison.between(other_end, end),
  )
}

// The same, for a comparison that's only about being equal.
fn each_match_with(value: Value, other: Value) -> Comparison {
  values: List<Value> = each([value, other, other], [other, value, other], [other, other, value])
  each(
    Comparison.equal(value),
    Comparison.not_equal(value),
    Comparison.one_of(values),
    Comparison.none_of(values),
  )
}

test "every end of every bound is vetted, whether it's included or not" {
  (name, right, wrong) = each(
    ("age", n(1), Value.text("1")),
    ("age", n(1), new_year),
    ("joined", new_year, n(2027)),
    ("joined", new_year, Value.text("2027-01-01")),
  )

  expect fault(name, each_bound_with(wrong, right)) == :wrong_type
}

test "a bound of the right type is accepted on a number or a date, and on nothing else" {
  (name, value, expected) = each<(Text, Value, ConditionFault?)>(
    ("age", n(1), none),
    ("joined", new_year, none),
    ("email", Value.text("a"), :unordered),
    ("country", Value.text("FR"), :unordered),
  )

  expect fault(name, each_bound_with(value, value)) == expected
}

test "every value of a list is vetted" {
  (name, right, wrong, expected) = each(
    ("age", n(1), new_year, ConditionFault.wrong_type),
    ("joined", new_year, n(1), ConditionFault.wrong_type),
    ("email", Value.text("a"), n(1), ConditionFault.wrong_type),
    ("country", Value.text("FR"), new_year, ConditionFault.wrong_type),
    ("country", Value.text("FR"), Value.text("France"), ConditionFault.unknown_choice("France")),
  )

  expect fault(name, each_match_with(wrong, right)) == expected
}

test "each refusal has its own message" {
  (reason, message) = each(
    (ConditionFault.unknown_field, "the phrase table has no field age"),
    (ConditionFault.wrong_type, "age is compared with a value of another type"),
    (ConditionFault.unordered, "age has a bound, but isn't a number or a date"),
    (ConditionFault.unknown_choice("XX"), "age has no choice XX"),
    (ConditionFault.unknown_check("even"), "age has no check even"),
    (
      ConditionFault.wrong_operand("even"),
      "the check even on age lacks its operand, or takes none",
    ),
  )

  expect "{ConditionError { field: "age", reason }}" == message
}

test "a check has to be one of its field's, with the operand that its phrases expect" {
  expect fault("email", :passes(check_of("contains", "@"))) is none
  expect fault("age", :passes(check_of("contains", "@"))) == :unknown_check("contains")
  expect fault("email", :does_not_pass(Check { name: "contains" })) == :wrong_operand("contains")
  expect fault("email", :passes(check_of("verified", "yes"))) == :wrong_operand("verified")
  expect fault("country", :passes(check_of("borders", "XX"))) == :unknown_choice("XX")
}

test "a mistake is found in a part that can't affect the answer" {
  condition = Condition.any_of([:all_of([]), :negated(:field("agee", :missing))])
  expect vet(condition, sample_table()) fails ConditionError {
    field: "agee",
    reason: :unknown_field,
  }
}
