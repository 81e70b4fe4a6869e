import ../tests/helpers/conditions { adult }
import ../tests/helpers/samples { draw_case, draw_condition }

fn aged(years: Int) -> Case { Map.of_pairs([("age", Entry { value: Value.whole(years) })]) }

fn accepted_ages(comparison: Comparison) -> List<Int> {
  [17, 18, 19].filter(years => Condition.field("age", comparison).accepts(aged(years), :sql))
}

test "each comparison treats its bound as its name says" {
  limit = Value.whole(18)
  expect accepted_ages(:less_than(limit)) == [17]
  expect accepted_ages(:at_most(limit)) == [17, 18]
  expect accepted_ages(:more_than(limit)) == [19]
  expect accepted_ages(:at_least(limit)) == [18, 19]
  expect accepted_ages(:equal(limit)) == [18]
  expect accepted_ages(:not_equal(limit)) == [17, 19]
  expect accepted_ages(:one_of([Value.whole(19), limit])) == [18, 19]
  expect accepted_ages(:none_of([Value.whole(19), limit])) == [17]

  low = Bound { value: Value.whole(17), is_included: true }
  high = Bound { value: Value.whole(19), is_included: false }
  expect accepted_ages(:between(low, high)) == [17, 18]
}

test "a negated comparison accepts a missing value only in two-valued logic" {
  expect not adult.accepts(Map(), each(Logic.all))
  expect Condition.negated(adult).accepts(Map(), :two_valued)
  expect not Condition.negated(adult).accepts(Map(), :sql)
}

test "a negative comparison is the negation of its positive one, even for a missing value" {
  logic = each(Logic.all)
  five = Value.whole(5)
  even = Check { name: "even" }
  (positive, negative) = each(
    (Comparison.equal(five), Comparison.not_equal(five)),
    (Comparison.one_of([five]), Comparison.none_of([five])),
    (Comparison.passes(even), Comparison.does_not_pass(even)),
  )

  expect Condition.field("age", negative).accepts(Map(), logic) == (logic is :two_valued)
  expect Condition.negated(:field("age", positive)).accepts(Map(), logic) == (logic is :two_valued)
}

test "a missing value isn't in an empty list, even in SQL" {
  expect Condition.field("age", :none_of([])).accepts(Map(), each(Logic.all))
  expect Condition.negated(:field("age", :one_of([]))).accepts(Map(), each(Logic.all))
}

test "in SQL, a part that's known can settle a group with an unknown part" {
  unknown = Condition.field("age", :equal(Value.whole(18)))
  expect Condition.any_of([unknown, :field("age", :missing)]).accepts(Map(), :sql)
  expect Condition.negated(:all_of([unknown, :field("age", :present)])).accepts(Map(), :sql)
  expect not Condition.negated(:any_of([unknown, :field("age", :present)])).accepts(Map(), :sql)
}

test "an empty all_of accepts, and an empty any_of doesn't" {
  expect Condition.all_of([]).accepts(Map(), each(Logic.all))
  expect not Condition.any_of([]).accepts(Map(), each(Logic.all))
}

// The proofs all rest on `accepts`, so it's compared with a model that shares none of its code. An
// answer is 0 for false, 1 for unknown or 2 for true, which makes "and" the least and "or" the
// most.
fn model_answer(condition: Condition, case: Case, logic: Logic) -> Int {
  match condition {
    :all_of(parts) => parts.map(part => model_answer(part, case, logic)).min() else 2
    :any_of(parts) => parts.map(part => model_answer(part, case, logic)).max() else 0
    :negated(inner) => 2 - model_answer(inner, case, logic)
    :field(name, :present) => if case.has(name) { 2 } else { 0 }
    :field(name, :missing) => 2 - model_answer(:field(name, :present), case, logic)
    :field(name, :not_equal(value)) => 2 - model_answer(:field(name, :equal(value)), case, logic)
    :field(name, :none_of(values)) => 2 - model_answer(:field(name, :one_of(values)), case, logic)
    :field(name, :does_not_pass(check)) =>
      2 - model_answer(:field(name, :passes(check)), case, logic)
    :field(name, :one_of(values)) =>
      model_answer(:any_of(values.map(value => Condition.field(name, :equal(value)))), case, logic)
    :field(name, comparison) => {
      entry = case.get(name) else return if logic is :sql { 1 } else { 0 }
      if model_holds(comparison, entry) { 2 } else { 0 }
    }
  }
}

fn model_holds(comparison: Comparison, entry: Entry) -> Bool {
  number = int_of(entry.value)
  match comparison {
    :equal(value) => number == int_of(value)
    :less_than(value) => number < int_of(value)
    :at_most(value) => number <= int_of(value)
    :more_than(value) => number > int_of(value)
    :at_least(value) => number >= int_of(value)
    :between(low, high) => {
      first = int_of(low.value) + if low.is_included { 0 } else { 1 }
      last = int_of(high.value) - if high.is_included { 0 } else { 1 }
      first <= number <= last
    }
    :passes(check) => entry.passed.any(passed => passed == check)
    else => panic("model_answer deals with the rest")
  }
}

fn int_of(value: Value) -> Int {
  :number(number) = value else panic("only numbers are drawn")
  number.digits().to_int() else panic("only whole numbers are drawn")
}

test "a condition accepts what a plain three-valued model does" (logic: Logic) {
  for depth in 0..4 {
    condition = draw_condition(depth, field_count: 3)
    for _ in 0..20 {
      case = draw_case(Set())
      expect condition.accepts(case, logic) == (model_answer(condition, case, logic) == 2)
    }
  }
}

test "passing a check with one operand says nothing about another" {
  near = Check { name: "near", operand: Value.whole(2) }
  case: Case = Map.of_pairs([("age", Entry { value: Value.whole(3), passed: [near] })])
  expect Condition.field("age", :passes(near)).accepts(case, :sql)
  expect not Condition.field("age", :passes(Check { ..near, operand: Value.whole(9) }))
    .accepts(case, :sql)
}
