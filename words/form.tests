import ../logic/condition { Condition }
import ../logic/value { Bound }
import ./draft { drafted }
import ./outline { indented, outline_of }
import ./phrases { Phrase, PhraseTable, Unit }
import ./sample_table { n }
import ./sentence { sentence_of }

const age = Field { name: "age", subject: "age", kind: :number(Unit {}) }

const range = Comparison.between(
  Bound { value: n(1), is_included: true },
  Bound { value: n(5), is_included: true },
)

fn age_with(phrase: Phrase, template: Str) -> Field {
  Field { ..age, phrases: Map.of_pairs([(phrase, Text(template))]) }
}

test "a joiner in a subject, a unit or a phrase makes it loose" {
  expect form_of(Field { ..age, subject: "Terms And conditions" }, :present) == :loose
  expect form_of(Field { ..age, subject: "city, state" }, :present) == :loose
  expect form_of(Field { ..age, kind: :number(Unit { after: " or so" }) }, range) == :loose
  expect form_of(age_with(:at_least, "is <value> and/or more"), :at_least(n(1))) == :loose
  expect form_of(Field { ..age, subject: "brand color order" }, :present) == :plain
}

test "only 'between' excuses an 'and', and only its own" {
  expect form_of(age, range) == :plain
  expect form_of(age_with(:between_including_both, "runs from <low> through <high>"), range)
    == :plain
  expect form_of(age_with(:between_including_both, "is over <low> and <high> at most"), range)
    == :loose
  expect form_of(age_with(:between_including_both, "is between <low> and <high> or on them"), range)
    == :loose
}

test "a list needs its marker" {
  expect form_of(age_with(:one_of, "is any of <values>"), :one_of([n(1), n(2)])) == :list
  expect form_of(age_with(:one_of, "is <values>"), :one_of([n(1), n(2)])) == :loose
}

test "a loose phrase makes a sentence only by itself, and otherwise gets its own line" {
  phrase_table = PhraseTable([age_with(:at_least, "is <value> or more")])
  adult = Condition.field("age", :at_least(n(18)))
  expect sentence_of(drafted(adult, phrase_table, :sql)) == "Age is 18 or more."

  draft = drafted(:all_of([adult, :field("age", :not_equal(n(30)))]), phrase_table, :sql)
  expect sentence_of(draft) is none
  expect indented(outline_of(draft)) == """
    For age, all of these are true:
    - is 18 or more
    - is not 30
    """
}
