// A phrase mustn't read as a condition on another field.

import plainwords {
  Check, CheckPhrases, Condition, Field, PhraseTable, TableError, Unit, Value, explain,
}

fn text_field(subject: Str) -> Field { Field { name: subject, subject, kind: :text } }

fn with_check(subject: Str, passes: Str) -> Field {
  does_not_pass = if passes.contains("<value>") { "fails <value>" } else { "fails" }
  Field { ..text_field(subject), checks: [CheckPhrases { name: "own", passes, does_not_pass }] }
}

test "a check that begins like a condition on another field is refused" {
  fields: List<Field> = [text_field("country"), with_check("employer", "country is <value>")]
  expect PhraseTable(each(fields, fields.reversed())) fails TableError {
    field: "employer",
    words: "country is <value>",
    ..,
  }
}

test "a check that turns its subject into another field's is refused" {
  fields: List<Field> = [text_field("email domain"), with_check("email", "domain is <value>")]
  expect PhraseTable(each(fields, fields.reversed())) fails TableError {
    field: "email",
    words: "domain is <value>",
    ..,
  }
}

test "a phrase or a subject that only begins with another subject is accepted" {
  matches = Field { name: "matches", subject: "matches", kind: :number(Unit {}) }
  phrase_table =
    PhraseTable([text_field("email domain"), matches, with_check("email", "matches <value>")])
  rule = Condition.all_of([
    :field("email", :passes(Check { name: "own", operand: Value.text("x") })),
    :field("email domain", :equal(:text("y"))),
  ])

  expect explain(rule, phrase_table, :two_valued)
    == :sentence(`Email matches "x" and email domain is "y".`)
}
