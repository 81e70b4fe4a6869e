import plainwords { CheckPhrases, Field, Logic, PhraseTable, Unit, explain, outline }
import ../logic/samples { draw_case, draw_condition, fields }
import ./reader { read_back }

type Depth = Int where 1 <= it <= 4
type FieldCount = Int where 1 <= it <= 3

const checks: List<CheckPhrases> = [
  CheckPhrases { name: "lucky", passes: "is lucky", does_not_pass: "is not lucky" },
  CheckPhrases {
    name: "near",
    passes: "lies near <value>",
    does_not_pass: "does not lie near <value>",
  },
]

const required = Set<Text>.of(["height"])

test "the text, read as English, accepts the same cases" (
  logic: Logic,
  depth: Depth,
  field_count: FieldCount,
) {
  phrase_table = PhraseTable(fields.map(name => Field {
    name,
    subject: name,
    kind: :number(Unit {}),
    can_be_missing: not required.has(name),
    checks,
  }))

  condition = draw_condition(depth, field_count)
  cases = List.filled_by(40, _ => draw_case(required))
  for explanation in [
    explain(condition, phrase_table, logic),
    outline(condition, phrase_table, logic),
  ] {
    for is_lenient in [false, true] {
      understood = read_back("{explanation}", is_lenient)
      for case in cases {
        expect understood.accepts(case, :two_valued) == condition.accepts(case, logic)
      }
    }
  }
}
