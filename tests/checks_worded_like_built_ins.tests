// Which words an application can give its own checks.

import plainwords { Comparison, Field, Kind, Phrase, PhraseTable, TableError, Unit, Value, explain }
import ./helpers/conditions { march }
import ./helpers/fields { with_check }
import ./helpers/glossary { topic_of }

// Each built-in phrase whose placeholders a check could have too.
fn each_phrase(value: Value) -> (Phrase, Comparison) {
  each<(Phrase, Comparison)>(
    (:missing, :missing),
    (:present, :present),
    (:equal, :equal(value)),
    (:not_equal, :not_equal(value)),
    (:less_than, :less_than(value)),
    (:at_most, :at_most(value)),
    (:more_than, :more_than(value)),
    (:at_least, :at_least(value)),
  )
}

test "a check can have a built-in phrase's words just when its field can't have that comparison" {
  (kind, value) = each<(Kind, Value)>(
    (:number(Unit {}), Value.whole(1)),
    (:date, march),
    (:text, :text("A")),
    (:choice(Map.of_pairs([("A", Text("first"))])), :text("A")),
  )

  (phrase, comparison) = each_phrase(value)
  slot = if comparison is :missing | :present { "" } else { " <value>" }
  replaced = each(Map<Phrase, Text>(), Map.of_pairs([(phrase, "is like{slot}")]))
  field = Field { name: "grade", subject: "grade", kind }
  wording = topic_of(field, replaced).wordings
      .first_where(said => said.meaning == :built_in(phrase))
    else panic("the glossary has every phrase")

  (passes, does_not_pass) =
    each((wording.template, "is unlike{slot}"), ("is unlike{slot}", wording.template))
  checked = with_check(field, passes, does_not_pass)

  _ = explain(:field("grade", comparison), PhraseTable([field], replaced), :sql) catch _ {
    expect PhraseTable([checked], replaced) succeeds
    return
  }

  expect PhraseTable([checked], replaced) fails TableError { reason: :repeated, .. }
}
