import ../tests/helpers/fields { age, with_phrase }

test "a field's phrase comes before the table's, and that before the built-in one" {
  shared = Map.of_pairs([(Phrase.at_least, Text("reaches <value>")), (:missing, "is unknown")])
  phrase_table = PhraseTable([with_phrase(age, :missing, "wasn't given")], shared)
  field = phrase_table.field("age") else panic("it was just added")
  expect field.template(:missing) == "wasn't given"
  expect field.template(:at_least) == "reaches <value>"
  expect field.template(:at_most) == "is at most <value>"
}
