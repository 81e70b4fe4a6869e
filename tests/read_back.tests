import plainwords {
  Case, CheckPhrases, Condition, Field, Logic, PhraseTable, Unit, explain, outline,
}
import sim
import ./helpers/applications { draw_application }
import ./helpers/glossary { Topic, topic_of }
import ./helpers/reader { read_back }
import ./helpers/samples { Depth, FieldCount, draw_case, draw_condition, fields }

const checks: List<CheckPhrases> = [
  CheckPhrases { name: "lucky", passes: "is lucky", does_not_pass: "is not lucky" },
  CheckPhrases {
    name: "near",
    passes: "lies near <value>",
    does_not_pass: "does not lie near <value>",
  },
]

const required = Set<Text>.of(["height"])

const number_fields: List<Field> = fields.map(name => Field {
  name,
  subject: name,
  kind: :number(Unit {}),
  can_be_missing: not required.has(name),
  checks,
})

test "the text, read as English, accepts the same cases" (
  logic: Logic,
  depth: Depth,
  field_count: FieldCount,
) {
  phrase_table = PhraseTable(number_fields)
  topics = number_fields.map(field => topic_of(field))
  cases = List.filled_by(30, _ => draw_case(required))
  for _ in 0..25 {
    expect_same_cases(draw_condition(depth, field_count), phrase_table, topics, logic, cases)
  }
}

// Sentences with a marked group are rare among drawn trees, so this draws only that shape.
test "a group inside another is read as it was meant" (logic: Logic) {
  phrase_table = PhraseTable(number_fields)
  topics = number_fields.map(field => topic_of(field))
  cases = List.filled_by(30, _ => draw_case(required))
  for _ in 0..25 {
    inner = List.filled_by(2 + Sim.below(3), _ => draw_condition(depth: 0, field_count: 3))
    other = draw_condition(depth: 0, field_count: 3)
    expect_same_cases(:all_of([:any_of(inner), other]), phrase_table, topics, logic, cases)
    expect_same_cases(:any_of([:all_of(inner), other]), phrase_table, topics, logic, cases)
  }
}

test "the text accepts the same cases, whatever the kinds of field and the phrases" (
  logic: Logic,
  depth: Depth,
  field_count: FieldCount,
) {
  for _ in 0..4 {
    app = draw_application()
    cases = List.filled_by(30, _ => app.draw_case())
    for _ in 0..6 {
      condition = app.draw_condition(depth, field_count)
      expect_same_cases(condition, app.phrase_table, app.topics, logic, cases)
    }
  }
}

test "a group inside another is read as it was meant, whatever the phrases" (
  logic: Logic,
  field_count: FieldCount,
) {
  for _ in 0..4 {
    app = draw_application()
    cases = List.filled_by(30, _ => app.draw_case())
    for _ in 0..6 {
      inner = List.filled_by(2 + Sim.below(2), _ => app.draw_condition(depth: 0, field_count))
      other = app.draw_condition(depth: 0, field_count: 3)
      for condition in [
        Condition.all_of([:any_of(inner), other]),
        :any_of([:all_of(inner), other]),
      ] {
        expect_same_cases(condition, app.phrase_table, app.topics, logic, cases)
      }
    }
  }
}

fn expect_same_cases(
  condition: Condition,
  phrase_table: PhraseTable,
  topics: [Topic],
  logic: Logic,
  cases: [Case],
) {
  explanations = [explain(condition, phrase_table, logic), outline(condition, phrase_table, logic)]
  for explanation in explanations {
    for is_lenient in [false, true] {
      understood = read_back("{explanation}", topics, is_lenient)
      for case in cases {
        expect understood.accepts(case, :two_valued) == condition.accepts(case, logic)
      }
    }
  }
}
