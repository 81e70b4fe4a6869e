// Fields that many tests use, and ways to vary them.

import ../../words/phrases { CheckPhrases, Field, Kind, Phrase, PhraseTable, Unit }

pub fn text_field(subject: Str) -> Field { Field { name: subject, subject, kind: :text } }

pub fn number_field(subject: Str) -> Field {
  Field { name: subject, subject, kind: :number(Unit {}) }
}

pub const age = number_field("age")
pub const country = Field { ..text_field("country"), can_be_missing: false }

// A choice whose codes are A and B.
pub fn choice_of(first: Str, second: Str) -> Kind {
  :choice(Map.of_pairs([("A", Text(first)), ("B", Text(second))]))
}

pub fn with_phrase(field: Field, phrase: Phrase, template: Str) -> Field {
  Field { ..field, phrases: Map.of_pairs([(phrase, Text(template))]) }
}

pub fn with_check(field: Field, passes: Str, does_not_pass: Str, name: Str = "own") -> Field {
  Field { ..field, checks: [CheckPhrases { name, passes, does_not_pass }] }
}

pub fn yes_or_no(name: Str) -> CheckPhrases {
  CheckPhrases { name, passes: "is {name}", does_not_pass: "is not {name}" }
}

pub const contains = CheckPhrases {
  name: "contains",
  passes: "contains <value>",
  does_not_pass: "does not contain <value>",
}

pub const borders = CheckPhrases {
  name: "borders",
  passes: "borders <value>",
  does_not_pass: "does not border <value>",
}

// Returns the message, or none if the table is accepted.
pub fn refusal_of(fields: List<Field>, phrases: Map<Phrase, Text> = Map()) -> Text? {
  _ = PhraseTable(fields, phrases) catch e { return "{e}" }
  none
}
