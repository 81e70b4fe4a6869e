import ../tests/helpers/conditions { adult }
import ../tests/helpers/samples { draw_condition }
import ./value { Bound, Value }

const under_65 = Condition.field("age", :less_than(Value.whole(65)))
const no_score = Condition.field("score", :missing)

fn age_clause(accepts_missing: Bool, comparison: Comparison) -> Simplified {
  :leaf(Clause { field: "age", accepts_missing, predicate: :leaf(comparison) })
}

test "negation flips a bound, and the logic decides about a missing value" {
  minor = Comparison.less_than(Value.whole(18))
  expect simplified(:negated(adult), :two_valued, Set()) == age_clause(true, minor)
  expect simplified(:negated(adult), :sql, Set()) == age_clause(false, minor)
}

test "bounds merge across other fields, nested groups and negations" {
  condition = Condition.all_of([adult, :negated(:any_of([:negated(no_score), :negated(under_65)]))])
  low = Bound { value: Value.whole(18), is_included: true }
  high = Bound { value: Value.whole(65), is_included: false }
  expect simplified(condition, :sql, Set())
    == :group(:all_of, [age_clause(false, :between(low, high)), simplified(no_score, :sql, Set())])
}

test "bounds that cover every value still reject a missing one, unless the field is required" {
  condition = Condition.any_of([adult, under_65])
  expect simplified(condition, each(Logic.all), Set())
    == simplified(:field("age", :present), :sql, Set())
  expect simplified(condition, each(Logic.all), Set.of(["age"])).is_constant(true)
}

test "a contradiction drops out of an 'or', and empties an 'and'" {
  impossible = Condition.all_of([adult, :negated(adult)])
  expect simplified(:any_of([impossible, no_score]), :sql, Set())
    == simplified(no_score, :sql, Set())
  expect simplified(:all_of([impossible, no_score]), :sql, Set()).is_constant(false)
}

fn expect_tidy(tree: Simplified) {
  :group(joiner, parts) = tree else return
  expect parts.size >= 2

  var seen = Set<Text>()
  for part in parts {
    expect_tidy(part)
    match part {
      :leaf(clause) => {
        expect not seen.has(clause.field)
        seen.add(clause.field)
      }
      :group(inner, _) => expect inner != joiner
    }
  }
}

test "groups alternate, have several parts, and name each field once" (logic: Logic) {
  tree = simplified(draw_condition(depth: 4, field_count: 3), logic, Set.of(["age"]))
  if not tree.is_constant(true) and not tree.is_constant(false) { expect_tidy(tree) }
}
