// Checks `explain_case` on drawn applications, against a plain model and by reading its English.

import plainwords {
  Case, Check, CheckPhrases, Comparison, Condition, Decision, Entry, Field, Logic, PhraseTable,
  explain, explain_case, simplify,
}
import sim
import ./helpers/applications { Application, draw_application }
import ./helpers/glossary { Topic, topic_of }
import ./helpers/reader { read_back }
import ./helpers/samples { Depth, FieldCount }

fn fields_of(condition: Condition) -> List<Text> {
  match condition {
    :all_of(parts) | :any_of(parts) => Set.of(parts.flat_map(fields_of)).keys()
    :negated(inner) => fields_of(inner)
    :field(name, _) => [name]
  }
}

fn simplified_for(app: Application, condition: Condition, logic: Logic) -> Condition {
  simplify(condition, logic, app.phrase_table.required_fields())
}

// The model, which keeps the parts of a simplified rule that give the case this answer.
fn kept(rule: Condition, case: Case, answer: Bool) -> Condition {
  if fields_of(rule).size <= 1 { return rule }
  (:all_of(parts) | :any_of(parts)) = rule else panic("a simplified rule has no negation")
  deciding =
    parts.filter(part => part.accepts(case, :sql) == answer).map(part => kept(part, case, answer))
  if rule is :all_of(_) { :all_of(deciding) } else { :any_of(deciding) }
}

test "the reasons read as the deciding parts would, if they were a rule of their own" (
  logic: Logic,
  depth: Depth,
  field_count: FieldCount,
) {
  app = draw_application()
  for _ in 0..6 {
    rule = app.draw_condition(depth, field_count)
    simple = simplified_for(app, rule, logic)
    for _ in 0..6 {
      case = app.draw_case()
      is_accepted = rule.accepts(case, logic)
      decision = explain_case(rule, app.phrase_table, logic, case)
      expect (decision.verdict is :accepted) == is_accepted
      expect decision.reasons == explain(kept(simple, case, is_accepted), app.phrase_table, logic)
    }
  }
}

// Whether the rule gives the case this answer, and so does each part that's about several fields,
// and each field's share of a group.
fn is_unanimous(rule: Condition, case: Case, answer: Bool) -> Bool {
  if rule.accepts(case, :sql) != answer { return false }
  (:all_of(parts) | :any_of(parts)) = rule else return true
  fields_of(rule).size <= 1 or parts.all(part => is_unanimous(part, case, answer))
}

test "the reasons, read as English, are enough, and have no part that goes the other way" (
  logic: Logic,
  depth: Depth,
  is_lenient: Bool,
) {
  app = draw_application()
  cases = List.filled_by(30, _ => app.draw_case())
  for _ in 0..4 {
    rule = app.draw_condition(depth, field_count: 3)
    for case in cases[..3] {
      decision = explain_case(rule, app.phrase_table, logic, case)
      answer = decision.verdict is :accepted
      reasons = read_back("{decision.reasons}", app.topics, is_lenient)
      expect is_unanimous(simplified_for(app, reasons, :two_valued), case, answer)
      for other in cases {
        if reasons.accepts(other, :two_valued) == answer {
          expect rule.accepts(other, logic) == answer
        }
      }
    }
  }
}

// Each comparison in a condition, with its field.
fn comparisons_of(condition: Condition) -> List<(Text, Comparison)> {
  match condition {
    :all_of(parts) | :any_of(parts) => parts.flat_map(comparisons_of)
    :negated(inner) => comparisons_of(inner)
    :field(name, comparison) => [(name, comparison)]
  }
}

// The model, which says what the facts about one field should come to. The reader gives every check
// as `:passes`, and keeps the order of the text.
fn truths_about(name: Str, reasons: Condition, case: Case) -> List<Condition> {
  entry = case.get(name) else return [:field(name, :missing)]
  said = comparisons_of(reasons)
    .filter(((field, comparison)) => field == name and comparison is not :missing | :present)
    .map(pair => pair.1)
  yes_or_no = said.filter(comparison => comparison is :passes(Check { operand: none, .. }))

  var truths = List<Condition>()
  if yes_or_no.is_empty() or yes_or_no != said { truths.push(:field(name, :equal(entry.value))) }
  for comparison in yes_or_no {
    passes = Condition.field(name, comparison)
    failed = Condition.all_of([:field(name, :present), :negated(passes)])
    truths.push_unique(if comparison.holds(entry) { passes } else { simplify(failed, :two_valued) })
  }

  truths
}

fn expect_true_facts(decision: Decision, case: Case, topics: [Topic]) {
  reasons = read_back("{decision.reasons}", topics, is_lenient: false)
  truths = fields_of(reasons).flat_map(name => truths_about(name, reasons, case))
  expect decision.facts.map(fact => fact.field) == truths.flat_map(fields_of)
  for at, fact in decision.facts {
    // If a table words a list as "is <values>", then "is 5" is also a list of one.
    understood = read_back(fact.text, topics, is_lenient: false)
    expect simplify(understood, :two_valued) == truths[at]
    expect understood.accepts(case, :two_valued)
  }
}

test "the facts, read as English, are the case's values and checks in the order of the reasons' text" (
  logic: Logic,
  depth: Depth,
) {
  app = draw_application()
  for _ in 0..10 {
    case = app.draw_case()
    rule = app.draw_condition(depth, field_count: 3)
    expect_true_facts(explain_case(rule, app.phrase_table, logic, case), case, app.topics)
  }
}

const flags: List<Check> = ["red", "big", "new", "hot"].map(name => Check { name })

const flagged_fields: List<Field> = ["car", "van"].map(name => Field {
  name,
  subject: name,
  kind: :text,
  checks: flags.map(flag => CheckPhrases {
    name: flag.name,
    passes: if flag.name == "hot" { "is warm or hot" } else { "is {flag.name}" },
    does_not_pass: "is not {flag.name}",
  }),
})

fn draw_flagged_rule(depth: Size, field_count: Int) -> Condition {
  if depth == 0 or Sim.below(3) == 0 {
    return :field(flagged_fields[Sim.below(field_count)].name, match Sim.below(10) {
      0 => sim.one_of([Comparison.missing, :present, :equal(:text("A"))])
      1 | 2 => :does_not_pass(sim.one_of(flags))
      else => :passes(sim.one_of(flags))
    })
  }

  parts = List.filled_by(2 + Sim.below(2), _ => draw_flagged_rule(depth - 1, field_count))
  if Sim.below(2) == 0 { :all_of(parts) } else { :any_of(parts) }
}

// Drawn applications have only one check with no operand, so they can't show the order of several.
test "the facts for many yes-or-no checks are in the order of the text, in a sentence or an outline" (
  logic: Logic,
) {
  phrase_table = PhraseTable(flagged_fields)
  topics = flagged_fields.map(field => topic_of(field))
  for _ in 0..30 {
    case: Case = Map.of(
      flagged_fields.filter(_ => Sim.below(6) != 0),
      field => (
        field.name,
        Entry { value: :text(""), passed: flags.filter(_ => Sim.below(2) == 0) },
      ),
    )

    rule = draw_flagged_rule(depth: 2 + Sim.below(2), field_count: 1 + Sim.below(2))
    expect_true_facts(explain_case(rule, phrase_table, logic, case), case, topics)
  }
}
