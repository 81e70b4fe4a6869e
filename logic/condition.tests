fn aged(years: Int) -> Case { Map.of_pairs([("age", Entry { value: Value.whole(years) })]) }

fn accepted_ages(comparison: Comparison) -> List<Int> {
  [17, 18, 19].filter(years => Condition.field("age", comparison).accepts(aged(years), :sql))
}

test "each comparison treats its bound as its name says" {
  limit = Value.whole(18)
  expect accepted_ages(:less_than(limit)) == [17]
  expect accepted_ages(:at_most(limit)) == [17, 18]
  expect accepted_ages(:more_than(limit)) == [19]
  expect accepted_ages(:at_least(limit)) == [18, 19]
  expect accepted_ages(:equal(limit)) == [18]
  expect accepted_ages(:not_equal(limit)) == [17, 19]
  expect accepted_ages(:one_of([Value.whole(19), limit])) == [18, 19]
  expect accepted_ages(:none_of([Value.whole(19), limit])) == [17]

  low = Bound { value: Value.whole(17), is_included: true }
  high = Bound { value: Value.whole(19), is_included: false }
  expect accepted_ages(:between(low, high)) == [17, 18]
}

test "a negated comparison accepts a missing value only in two-valued logic" {
  adult = Condition.field("age", :at_least(Value.whole(18)))
  expect not adult.accepts(Map(), each(Logic.all))
  expect Condition.negated(adult).accepts(Map(), :two_valued)
  expect not Condition.negated(adult).accepts(Map(), :sql)
}

test "a negative comparison is the negation of its positive one, even for a missing value" {
  logic = each(Logic.all)
  five = Value.whole(5)
  even = Check { name: "even" }
  (positive, negative) = each(
    (Comparison.equal(five), Comparison.not_equal(five)),
    (Comparison.one_of([five]), Comparison.none_of([five])),
    (Comparison.passes(even), Comparison.does_not_pass(even)),
  )

  expect Condition.field("age", negative).accepts(Map(), logic) == (logic is :two_valued)
  expect Condition.negated(:field("age", positive)).accepts(Map(), logic) == (logic is :two_valued)
}

test "a missing value isn't in an empty list, even in SQL" {
  expect Condition.field("age", :none_of([])).accepts(Map(), each(Logic.all))
  expect Condition.negated(:field("age", :one_of([]))).accepts(Map(), each(Logic.all))
}

test "in SQL, a part that's known can settle a group with an unknown part" {
  unknown = Condition.field("age", :equal(Value.whole(18)))
  expect Condition.any_of([unknown, :field("age", :missing)]).accepts(Map(), :sql)
  expect Condition.negated(:all_of([unknown, :field("age", :present)])).accepts(Map(), :sql)
  expect not Condition.negated(:any_of([unknown, :field("age", :present)])).accepts(Map(), :sql)
}

test "an empty all_of accepts, and an empty any_of doesn't" {
  expect Condition.all_of([]).accepts(Map(), each(Logic.all))
  expect not Condition.any_of([]).accepts(Map(), each(Logic.all))
}
