// A phrase mustn't read as a condition on another field.

import plainwords {
  Check, CheckPhrases, Condition, Field, Phrase, PhraseTable, TableError, Value, explain,
}
import sim
import ./helpers/fields { age, choice_of, number_field, refusal_of, text_field, with_check }
import ./helpers/glossary { topic_of }

fn field_that(subject: Str, passes: Str) -> Field {
  with_check(
    text_field(subject),
    passes,
    if passes.contains("<value>") { "fails <value>" } else { "fails" },
  )
}

test "a check that begins like a condition on another field is refused" {
  fields: List<Field> = [text_field("country"), field_that("employer", "country is <value>")]
  expect PhraseTable(each(fields, fields.reversed())) fails TableError {
    field: "employer",
    words: "country is <value>",
    ..,
  }
}

test "a check that turns its subject into another field's is refused" {
  fields: List<Field> = [text_field("email domain"), field_that("email", "domain is <value>")]
  expect PhraseTable(each(fields, fields.reversed())) fails TableError {
    field: "email",
    words: "domain is <value>",
    ..,
  }
}

test "a phrase or a subject that only begins with another subject is accepted" {
  matches = number_field("matches")
  phrase_table =
    PhraseTable([text_field("email domain"), matches, field_that("email", "matches <value>")])
  rule = Condition.all_of([
    :field("email", :passes(Check { name: "own", operand: Value.text("x") })),
    :field("email domain", :equal(:text("y"))),
  ])

  expect explain(rule, phrase_table, :two_valued)
    == :sentence(`Email matches "x" and email domain is "y".`)
}

// Subjects and phrases are drawn from so few words that they often run into each other.
const nouns: List<Text> = ["email", "domain", "matches"]
const verbs: List<Text> = ["is", "has", "matches", "island"]

fn draw_nouns(count: Size) -> List<Text> { List.filled_by(count, _ => sim.one_of(nouns)) }

fn draw_phrase(end: Str) -> Text {
  (draw_nouns(Sim.below(3)) + [sim.one_of(verbs), Text(end)]).join(" ")
}

fn draw_fields() -> List<Field> {
  subjects = Set.of(List.filled_by(3, _ => draw_nouns(1 + Sim.below(2)).join(" ")))
  subjects.map(subject => Field {
    ..field_that(subject, draw_phrase("set")),
    can_be_missing: false,
    phrases: if Sim.below(2) == 0 {
      Map()
    } else {
      Map.of_pairs([(Phrase.equal, draw_phrase("<value>"))])
    },
  })
}

test "if a table is accepted, different rules have different texts" {
  for _ in 0..20 {
    fields = draw_fields()
    phrase_table = PhraseTable(fields) catch _ { continue }

    var parts = List<Condition>()
    for field in fields {
      parts.push(:field(field.name, :equal(:text("x"))))
      parts.push(:field(field.name, :passes(Check { name: "own" })))
    }

    var rules = copy parts
    for at, first in parts {
      for second in parts[at + 1..] { rules.push(:all_of([first, second])) }
    }

    texts = rules.map(rule => "{explain(rule, phrase_table, :sql)}")
    expect Set.of(texts).keys() == texts
  }
}

// The model, which has each field's name with each of its phrases that could mislead.
fn misleading_phrases(fields: [Field]) -> List<(Text, Text)> {
  var found = List<(Text, Text)>()
  for field in fields {
    others = fields.filter(other => other.name != field.name)
    openings = others.flat_map(other => topic_of(other).wordings
      .map(wording => { "{other.subject} {wording.template.cut(' ').0} " }))

    for wording in topic_of(field).wordings {
      lines = ["{wording.template} ", "{field.subject} {wording.template} "]
      begins_like_other = lines.any(line => openings.any(opening => line.starts_with(opening)))

      // It's the same clash if another field's conditions all begin as this phrase's do.
      start = "{field.subject} {wording.template.cut(' ').0} "
      if begins_like_other or others.any(other => "{other.subject} ".starts_with(start)) {
        found.push((field.name, wording.template))
      }
    }
  }

  found
}

test "a table is refused just when a phrase begins like a condition on another field" {
  for _ in 0..20 {
    fields = draw_fields()
    misleading = misleading_phrases(fields)
    _ = PhraseTable(fields) catch e {
      expect misleading.has((e.field, e.words))
      continue
    }

    expect misleading == []
  }
}

test "case, spacing and what doesn't show can't hide the other field" {
  words = each(
    "Country IS <value>",
    " country \u{a0}is <value>",
    "coun\u{ad}try is <value>",
    "\u{ff43}ountry is <value>",
    "country is: <value>",
    "country is",
  )

  expect refusal_of([text_field("country"), field_that("employer", words)])
    == "in the phrases for employer, \"{words}\" reads as a condition on another field"
}

test "a check's opposite counts, and so does a phrase that the table replaces" {
  abroad = CheckPhrases { name: "home", passes: "is local", does_not_pass: "country is foreign" }
  employer = text_field("employer")
  expect PhraseTable([
    text_field("country"),
    Field { ..employer, checks: [abroad] },
  ]) fails TableError { field: "employer", words: "country is foreign", .. }

  shared = Map.of_pairs([(Phrase.missing, Text("country is unknown"))])
  expect PhraseTable([text_field("country"), employer], shared) fails TableError {
    field: "employer",
    words: "country is unknown",
    ..,
  }
}

test "the first word of the other field's phrase may be a sign, or have an apostrophe" {
  (own, similar) =
    each(("= <value>", "<value>"), ("can't ship", "can ship"), ("<value> up", "value up"))
  country = field_that("country", own)
  expect refusal_of([country, field_that("employer", "country {own}")]) is not none
  expect refusal_of([country, field_that("employer", "country {similar}")]) is none
}

test "a table is accepted if no phrase that it can use begins like that" {
  expect refusal_of([text_field("tax"), text_field(each("tax %", "tax (%)", "#tax", "tax issue"))])
    is none
  expect refusal_of([text_field("area m2"), text_field("area m²")]) is none
  expect refusal_of([field_that("country", "country is <value>")]) is none
  expect refusal_of([text_field("country"), field_that("employer", "says country is <value>")])
    is none

  count = number_field("count")
  bound = Map.of_pairs([(Phrase.at_least, Text("count is at least <value>"))])
  expect refusal_of([count, text_field("name")], bound) is none
}

test "any other fault in the table is reported first" {
  fields: List<Field> = [
    text_field("country"),
    field_that("employer", "country is <value>"),
    text_field(" "),
  ]
  expect PhraseTable(fields) fails TableError { reason: :blank, .. }
}

test "if a subject begins like a condition on another field, the refusal names what to reword" {
  fields: List<Field> = [
    field_that("email domain", "is free"),
    field_that("email", "domain ends with <value>"),
  ]
  expect PhraseTable(each(fields, fields.reversed())) fails TableError {
    field: "email",
    words: "domain ends with <value>",
    ..,
  }

  expect PhraseTable([text_field("email"), text_field("email is valid")]) fails TableError {
    field: "email is valid",
    words: "email is valid",
    ..,
  }
}

fn note_with(first_label: Str, second_label: Str, passes: Str) -> Field {
  Field {
    ..field_that("note", passes),
    kind: choice_of(first_label, second_label),
    prefers_plain_labels: true,
  }
}

const either_note = Condition.field("note", :one_of([:text("A"), :text("B")]))

test "punctuation after a subject gets a phrase accepted, but doesn't make a label plain" {
  tax = number_field("tax")
  phrase_table = PhraseTable([tax, note_with("tax: is due", "tax free", "tax: is <value>")])
  expect explain(either_note, phrase_table, :two_valued)
    == :sentence(`Note is one of "tax: is due" or tax free.`)

  expect PhraseTable([
    tax,
    note_with("tax: is due", "tax free", "tax is <value>"),
  ]) fails TableError { field: "note", words: "tax is <value>", reason: :about_another_field }
}

test "a text's phrase for a bound doesn't get a phrase refused, but does get a label quoted" {
  shared = Map.of_pairs([(Phrase.at_least, Text("reaches <value>"))])
  name = text_field("name")
  of_name = note_with("name reaches far", "name fits", "name reaches <value>")
  expect explain(either_note, PhraseTable([name, age, of_name], shared), :two_valued)
    == :sentence(`Note is one of "name reaches far" or name fits.`)

  of_age = note_with("name reaches far", "name fits", "age reaches <value>")
  expect PhraseTable([name, age, of_age], shared) fails TableError {
    field: "note",
    words: "age reaches <value>",
    reason: :about_another_field,
  }
}
