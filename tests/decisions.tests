// Checks `explain_case` on drawn applications, against a plain model and by reading its English.

import plainwords { Case, Comparison, Condition, Logic, explain, explain_case, simplify }
import ./applications { Application, draw_application }
import ./reader { read_back }

type Depth = Int where 1 <= it <= 4
type FieldCount = Int where 1 <= it <= 3

fn fields_of(condition: Condition) -> List<Text> {
  match condition {
    :all_of(parts) | :any_of(parts) => Set.of(parts.flat_map(fields_of)).keys()
    :negated(inner) => fields_of(inner)
    :field(name, _) => [name]
  }
}

fn simplified_for(app: Application, condition: Condition, logic: Logic) -> Condition {
  simplify(condition, logic, app.phrase_table.required_fields())
}

// The model, which keeps the parts of a simplified rule that give the case this answer.
fn kept(rule: Condition, case: Case, answer: Bool) -> Condition {
  if fields_of(rule).size <= 1 { return rule }
  (:all_of(parts) | :any_of(parts)) = rule else panic("a simplified rule has no negation")
  deciding =
    parts.filter(part => part.accepts(case, :sql) == answer).map(part => kept(part, case, answer))
  if rule is :all_of(_) { :all_of(deciding) } else { :any_of(deciding) }
}

test "the reasons read as the deciding parts would, if they were a rule of their own" (
  logic: Logic,
  depth: Depth,
  field_count: FieldCount,
) {
  app = draw_application()
  for _ in 0..6 {
    rule = app.draw_condition(depth, field_count)
    simple = simplified_for(app, rule, logic)
    for _ in 0..6 {
      case = app.draw_case()
      is_accepted = rule.accepts(case, logic)
      decision = explain_case(rule, app.phrase_table, logic, case)
      expect (decision.verdict is :accepted) == is_accepted
      expect decision.reasons == explain(kept(simple, case, is_accepted), app.phrase_table, logic)
    }
  }
}

// Whether the rule gives the case this answer, and so does each part that's about several fields,
// and each field's share of a group.
fn is_unanimous(rule: Condition, case: Case, answer: Bool) -> Bool {
  if rule.accepts(case, :sql) != answer { return false }
  (:all_of(parts) | :any_of(parts)) = rule else return true
  fields_of(rule).size <= 1 or parts.all(part => is_unanimous(part, case, answer))
}

test "the reasons, read as English, are enough, and have no part that goes the other way" (
  logic: Logic,
  depth: Depth,
  is_lenient: Bool,
) {
  app = draw_application()
  cases = List.filled_by(30, _ => app.draw_case())
  for _ in 0..4 {
    rule = app.draw_condition(depth, field_count: 3)
    for case in cases[..3] {
      decision = explain_case(rule, app.phrase_table, logic, case)
      answer = decision.verdict is :accepted
      reasons = read_back("{decision.reasons}", app.topics, is_lenient)
      expect is_unanimous(simplified_for(app, reasons, :two_valued), case, answer)
      for other in cases {
        if reasons.accepts(other, :two_valued) == answer {
          expect rule.accepts(other, logic) == answer
        }
      }
    }
  }
}

test "the facts, read as English, are the case's values in the order of the reasons' text" (
  logic: Logic,
  depth: Depth,
) {
  app = draw_application()
  for _ in 0..10 {
    case = app.draw_case()
    decision =
      explain_case(app.draw_condition(depth, field_count: 3), app.phrase_table, logic, case)
    reasons = read_back("{decision.reasons}", app.topics, is_lenient: false)
    expect decision.facts.map(fact => fact.field) == fields_of(reasons)
    for fact in decision.facts {
      truth: Comparison = if case.get(fact.field) is some(entry) {
        :equal(entry.value)
      } else {
        :missing
      }

      // If a table words a list as "is <values>", then "is 5" is also a list of one.
      understood = read_back(fact.text, app.topics, is_lenient: false)
      expect simplify(understood, :two_valued) == :field(fact.field, truth)
    }
  }
}
