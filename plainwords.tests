import ./tests/helpers/samples { draw_condition }

test "a simplified condition says for itself what happens to a missing value" {
  not_adult = Condition.negated(:field("age", :at_least(Value.whole(18))))
  minor = Condition.field("age", :less_than(Value.whole(18)))
  expect simplify(not_adult, :two_valued) == :any_of([:field("age", :missing), minor])
  expect simplify(not_adult, :two_valued, required: Set.of(["age"])) == minor
  expect simplify(not_adult, :sql) == minor
}

fn has_negation(tree: Condition) -> Bool {
  match tree {
    :negated(_) => true
    :all_of(parts) | :any_of(parts) => parts.any(has_negation)
    :field(_, _) => false
  }
}

test "simplifying leaves no negation, and nothing more to simplify" (logic: Logic) {
  once = simplify(draw_condition(depth: 4, field_count: 3), logic)
  expect not has_negation(once)
  expect simplify(once, logic) == once
}

fn without_checks(tree: Condition) -> Condition {
  match tree {
    :all_of(parts) => :all_of(parts.map(without_checks))
    :any_of(parts) => :any_of(parts.map(without_checks))
    :negated(inner) => :negated(without_checks(inner))
    :field(name, :passes(_) | :does_not_pass(_)) => :field(name, :present)
    :field(_, _) => tree
  }
}

// Drawn conditions name the even numbers from 0 to 6, so an odd one stands for all of its stretch.
fn stretch_around(number: Int) -> Comparison {
  (below, above) = (Value.whole(number - 1), Value.whole(number + 1))
  match number {
    -1 => :less_than(above)
    1 | 3 | 5 => :between(
      Bound { value: below, is_included: false },
      Bound { value: above, is_included: false },
    )
    7 => :more_than(below)
    else => :equal(Value.whole(number))
  }
}

// If anything were left unmerged, two ways of writing one rule would come out differently.
test "rules about one field that accept the same cases simplify to the same thing" (logic: Logic) {
  rule = without_checks(draw_condition(depth: 4, field_count: 1))

  var accepted = List<Condition>()
  if rule.accepts(Map(), logic) { accepted.push(:field("age", :missing)) }
  for number in -1..=7 {
    case: Case = Map.of_pairs([("age", Entry { value: Value.whole(number) })])
    if rule.accepts(case, logic) { accepted.push(:field("age", stretch_around(number))) }
  }

  expect simplify(rule, logic) == simplify(:any_of(accepted), logic)
}
