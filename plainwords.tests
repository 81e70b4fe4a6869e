import ./logic/samples { draw_condition }

test "a simplified condition says for itself what happens to a missing value" {
  not_adult = Condition.negated(:field("age", :at_least(Value.whole(18))))
  minor = Condition.field("age", :less_than(Value.whole(18)))
  expect simplify(not_adult, :two_valued) == :any_of([:field("age", :missing), minor])
  expect simplify(not_adult, :two_valued, required: Set.of(["age"])) == minor
  expect simplify(not_adult, :sql) == minor
}

fn has_negation(tree: Condition) -> Bool {
  match tree {
    :negated(_) => true
    :all_of(parts) | :any_of(parts) => parts.any(has_negation)
    :field(_, _) => false
  }
}

test "simplifying leaves no negation, and nothing more to simplify" (logic: Logic) {
  once = simplify(draw_condition(depth: 4, field_count: 3), logic)
  expect not has_negation(once)
  expect simplify(once, logic) == once
}
