const age = Field { name: "age", subject: "age", kind: :number(Unit {}) }

fn age_with(phrase: Phrase, template: Str) -> Field {
  Field { ..age, phrases: Map.of_pairs([(phrase, Text(template))]) }
}

test "the built-in phrases pass their own checks" {
  kind = each(Kind.number(Unit {}), Kind.date, Kind.text)
  expect PhraseTable([Field { ..age, kind }]).field("age") is not none
}

test "a field's phrase comes before the table's, and that before the built-in one" {
  shared = Map.of_pairs([(Phrase.at_least, Text("reaches <value>")), (:missing, "is unknown")])
  phrase_table = PhraseTable([age_with(:missing, "wasn't given")], shared)
  field = phrase_table.field("age") else panic("it was just added")
  expect field.template(:missing) == "wasn't given"
  expect field.template(:at_least) == "reaches <value>"
  expect field.template(:at_most) == "is at most <value>"
}

test "no two phrases may read alike" {
  changed = each(Phrase.all)
  other = each(Phrase.all)
  if changed == other { return }
  expect PhraseTable([age_with(changed, other.usual)]) fails TableError { .. }
}

test "case and spacing don't tell an included bound from an excluded one" {
  expect PhraseTable([age_with(:more_than, " is At  least <value>")]) fails TableError {
    field: "age",
    reason: :repeated,
    ..,
  }
}

test "a phrase has to show each of its values once" {
  template = each("is from <low>", "is <low> to <value>", "is <low> to <high>, so <high>")
  expect PhraseTable([age_with(:between_including_both, template)]) fails TableError {
    reason: :wrong_slots,
    ..,
  }
}

test "a check needs its own name and words, and the same operand in both phrases" {
  even = CheckPhrases { name: "even", passes: "is even", does_not_pass: "is odd" }
  expect PhraseTable([Field { ..age, checks: [even, even] }]) fails TableError {
    words: "even",
    reason: :repeated,
    ..,
  }

  expect PhraseTable([
    Field { ..age, checks: [CheckPhrases { ..even, passes: "is present" }] },
  ]) fails TableError { reason: :repeated, .. }
  expect PhraseTable([
    Field { ..age, checks: [CheckPhrases { ..even, passes: "has <value>" }] },
  ]) fails TableError { words: "is odd", reason: :wrong_slots, .. }
}

test "names, subjects and labels can't be repeated" {
  expect PhraseTable([age, Field { ..age, subject: "years" }]) fails TableError {
    reason: :repeated,
    ..,
  }

  expect PhraseTable([age, Field { ..age, name: "years", subject: "Age" }]) fails TableError {
    field: "years",
    reason: :repeated,
    ..,
  }

  labels = Map<Text, Text>.of_pairs([("CG", "Congo"), ("CD", "Congo")])
  expect PhraseTable([Field { ..age, kind: :choice(labels) }]) fails TableError {
    words: "Congo",
    reason: :repeated,
    ..,
  }
}

test "words can't be blank, or break a line" {
  expect PhraseTable([Field { ..age, subject: " " }]) fails TableError { reason: :blank, .. }
  expect PhraseTable([Field { ..age, subject: "age\n- score" }]) fails TableError {
    reason: :unprintable,
    ..,
  }

  expect PhraseTable([Field { ..age, kind: :number(Unit { after: "\n" }) }]) fails TableError {
    reason: :unprintable,
    ..,
  }
}
