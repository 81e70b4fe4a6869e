import ../logic/value { Bound }
import ./sample_table { check_of, n, sample_table }

fn fault(field: Str, comparison: Comparison) -> ConditionFault? {
  vet(:field(field, comparison), sample_table()) catch e { return e.reason }
  none
}

test "a value has to suit its field" {
  expect fault("age", :at_least(n(18))) is none
  expect fault("age", :equal(:text("18"))) == :wrong_type
  expect fault("age", :none_of([n(1), :text("2")])) == :wrong_type
  expect fault("joined", :less_than(n(2027))) == :wrong_type
  expect fault("country", :one_of([:text("FR"), :text("XX")])) == :unknown_choice("XX")

  number = Bound { value: n(1), is_included: true }
  text = Bound { value: :text("9"), is_included: true }
  expect fault("age", each(Comparison.between(number, text), Comparison.between(text, number)))
    == :wrong_type
}

test "text has no bounds" {
  expect fault(each("email", "country"), :at_least(:text("FR"))) == :unordered
}

test "a check has to be one of its field's, with the operand that its phrases expect" {
  expect fault("email", :passes(check_of("contains", "@"))) is none
  expect fault("age", :passes(check_of("contains", "@"))) == :unknown_check("contains")
  expect fault("email", :does_not_pass(Check { name: "contains" })) == :wrong_operand("contains")
  expect fault("email", :passes(check_of("verified", "yes"))) == :wrong_operand("verified")
  expect fault("country", :passes(check_of("borders", "XX"))) == :unknown_choice("XX")
}

test "a mistake is found in a part that can't affect the answer" {
  condition = Condition.any_of([:all_of([]), :negated(:field("agee", :missing))])
  expect vet(condition, sample_table()) fails ConditionError {
    field: "agee",
    reason: :unknown_field,
  }
}
