import ../tests/helpers/fields { age, choice_of, with_check, with_phrase }
import ./phrases { CheckPhrases, Kind, PhraseTable, Unit }

test "the built-in phrases pass their own checks" {
  kind = each(Kind.number(Unit {}), Kind.date, Kind.text)
  expect PhraseTable([Field { ..age, kind }]).field("age") is not none
}

test "no two phrases may read alike" {
  changed = each(Phrase.all)
  other = each(Phrase.all)
  if changed == other { return }
  expect PhraseTable([with_phrase(age, changed, other.usual)]) fails TableError { .. }
}

test "case and spacing don't tell an included bound from an excluded one" {
  expect PhraseTable([with_phrase(age, :more_than, " is At  least <value>")]) fails TableError {
    field: "age",
    reason: :repeated,
    ..,
  }
}

test "a character that doesn't show doesn't tell two things apart" {
  hidden = each("\u{ad}", "\u{200b}", "\u{200d}", "\u{2060}", "\u{fe0f}", "\u{feff}")
  labels = Map<Text, Text>.of_pairs([("CG", "Congo"), ("CD", "Congo{hidden}")])
  fields = each<List<Field>>(
    [with_phrase(age, :more_than, "is at le{hidden}ast <value>")],
    [with_phrase(age, :more_than, "is at {hidden} least <value>")],
    [age, Field { ..age, name: "years", subject: "{hidden}age" }],
    [Field { ..age, kind: :choice(labels) }],
  )

  expect PhraseTable(fields) fails TableError { reason: :repeated, .. }
}

test "words that don't show are blank" {
  expect PhraseTable([Field { ..age, subject: "\u{200b}" }]) fails TableError { reason: :blank, .. }
}

test "a phrase has to show each of its values once" {
  template = each("is from <low>", "is <low> to <value>", "is <low> to <high>, so <high>")
  expect PhraseTable([with_phrase(age, :between_including_both, template)]) fails TableError {
    reason: :wrong_slots,
    ..,
  }
}

test "a check needs its own name and words, and the same operand in both phrases" {
  even = CheckPhrases { name: "even", passes: "is even", does_not_pass: "is odd" }
  expect PhraseTable([Field { ..age, checks: [even, even] }]) fails TableError {
    words: "even",
    reason: :repeated,
    ..,
  }

  expect PhraseTable([
    Field { ..age, checks: [CheckPhrases { ..even, passes: "is present" }] },
  ]) fails TableError { reason: :repeated, .. }
  expect PhraseTable([
    Field { ..age, checks: [CheckPhrases { ..even, passes: "has <value>" }] },
  ]) fails TableError { words: "is odd", reason: :wrong_slots, .. }
}

test "names, subjects and labels can't be repeated" {
  expect PhraseTable([age, Field { ..age, subject: "years" }]) fails TableError {
    reason: :repeated,
    ..,
  }

  expect PhraseTable([age, Field { ..age, name: "years", subject: "Age" }]) fails TableError {
    field: "years",
    reason: :repeated,
    ..,
  }

  labels = Map<Text, Text>.of_pairs([("CG", "Congo"), ("CD", "Congo")])
  expect PhraseTable([Field { ..age, kind: :choice(labels) }]) fails TableError {
    words: "Congo",
    reason: :repeated,
    ..,
  }
}

test "'ß' reads like 'ss', but a full-width letter doesn't read like the usual one" {
  expect PhraseTable([Field { ..age, kind: choice_of("Gießen", "Giessen") }]) fails TableError {
    reason: :repeated,
    ..,
  }

  expect PhraseTable([Field { ..age, kind: choice_of("A1", "\u{ff21}1") }]) succeeds
}

test "words can't be blank, or break a line" {
  expect PhraseTable([Field { ..age, subject: " " }]) fails TableError { reason: :blank, .. }
  expect PhraseTable([Field { ..age, subject: "age\n- score" }]) fails TableError {
    reason: :unprintable,
    ..,
  }

  expect PhraseTable([Field { ..age, kind: :number(Unit { after: "\n" }) }]) fails TableError {
    reason: :unprintable,
    ..,
  }
}

// Chooses among all the places where a field can have words of the application's own.
fn each_field_with(words: Str) -> Field {
  each(
    Field { ..age, subject: words },
    Field { ..age, kind: :number(Unit { before: words }) },
    Field { ..age, kind: :number(Unit { after: words }) },
    Field { ..age, kind: :number(Unit { after_one: Text(words) }) },
    Field { ..age, kind: choice_of("first", words) },
    with_check(age, words, "is odd"),
    with_check(age, "is even", words),
    with_phrase(age, :missing, words),
    with_phrase(age, :between_excluding_both, "<low> {words} <high>"),
  )
}

test "a line break or a control character is refused wherever it is" {
  unsafe = each("\n", "\r", "\t", "\u{1b}", "\u{85}", "\u{2028}", "\u{202e}")
  expect PhraseTable([each_field_with("a{unsafe}b")]) fails TableError { reason: :unprintable, .. }
}

test "ordinary words are accepted in all of those places" {
  expect PhraseTable([each_field_with(each("a b", "größe", "年齢"))]) succeeds
}

test "the table's own phrases are vetted as a field's are" {
  (template, expected) = each(
    ("is at least <value>", TableFault.repeated),
    ("is over\n<value>", TableFault.unprintable),
    ("is over", TableFault.wrong_slots),
    ("", TableFault.blank),
  )

  _ = PhraseTable([age], Map.of_pairs([(Phrase.more_than, Text(template))])) catch e {
    expect e == TableError { field: "age", words: template, reason: expected }
    return
  }

  panic("the table was accepted")
}

test "a phrase is compared with the built-in ones for its own kind of field" {
  field = with_phrase(age, :at_most, "is before <value>")
  expect PhraseTable([field]) succeeds
  expect PhraseTable([Field { ..field, kind: :date }]) fails TableError { reason: :repeated, .. }
}

test "no phrase may lose a placeholder, or gain one" {
  phrase = each(Phrase.all)
  slot = each("<value>", "<values>", "<low>", "<high>")
  expect PhraseTable([with_phrase(age, phrase, "{phrase.usual} {slot}")]) fails TableError {
    reason: :wrong_slots,
    ..,
  }

  if phrase.usual.contains(slot) {
    expect PhraseTable([
      with_phrase(age, phrase, phrase.usual.replace(slot, "it")),
    ]) fails TableError { reason: :wrong_slots, .. }
  }
}

test "either phrase of a check has its operand once, and no other placeholder" {
  wrong = each("is near <value> <value>", "is near <value> <values>", "is near <value> <low>")
  field = each(
    with_check(age, wrong, "is far from <value>"),
    with_check(age, "is far from <value>", wrong),
  )
  expect PhraseTable([field]) fails TableError { reason: :wrong_slots, .. }
}

test "a check's phrases can't read like each other, or like another check's" {
  expect PhraseTable([with_check(age, "is even", "Is  even")]) fails TableError {
    reason: :repeated,
    ..,
  }

  even = CheckPhrases { name: "even", passes: "is even", does_not_pass: "is odd" }
  odd = CheckPhrases { name: "odd", passes: "is odd", does_not_pass: "is not odd" }
  expect PhraseTable([Field { ..age, checks: [even, odd] }]) fails TableError {
    words: "is odd",
    reason: :repeated,
    ..,
  }
}
