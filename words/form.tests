import ../logic/condition { Check, Condition }
import ../logic/value { Bound }
import ../tests/helpers/conditions { adult, n }
import ../tests/helpers/fields { age, with_phrase }
import ../tests/helpers/quote_marks { quote_marks }
import ./draft { drafted }
import ./outline { indented, outline_of }
import ./phrases { CheckPhrases, Phrase, PhraseTable, Unit }
import ./sentence { sentence_of }

const range = Comparison.between(
  Bound { value: n(1), is_included: true },
  Bound { value: n(5), is_included: true },
)

test "a joiner in a subject, a unit or a phrase makes it loose" {
  expect form_of(Field { ..age, subject: "Terms And conditions" }, :present) == :loose
  expect form_of(Field { ..age, subject: "city, state" }, :present) == :loose
  expect form_of(Field { ..age, kind: :number(Unit { after: " or so" }) }, range) == :loose
  expect form_of(with_phrase(age, :at_least, "is <value> and/or more"), :at_least(n(1))) == :loose
  expect form_of(Field { ..age, subject: "brand color order" }, :present) == :plain
}

// Chooses among all the places where the application's words can reach the line that `range` is on.
fn each_field_with(words: Str) -> Field {
  each(
    Field { ..age, subject: "age {words} grade" },
    Field { ..age, kind: :number(Unit { before: "{words} " }) },
    Field { ..age, kind: :number(Unit { after: " {words}" }) },
    Field { ..age, kind: :number(Unit { after_one: Text(" {words}") }) },
    with_phrase(age, :between_including_both, "is {words} between <low> and <high>"),
    with_phrase(age, :between_including_both, "is between <low> {words} 2 and <high>"),
    with_phrase(age, :between_including_both, "is between <low> and <high> {words} 2"),
    with_phrase(age, :between_including_both, "is between <low> to <high> {words} 2"),
    with_phrase(age, :between_including_both, "is from <low> {words} up to <high>"),
  )
}

// These are listed here too, so that one can't be dropped from the package unnoticed.
const joiners = "and or nor but either neither both unless except OR (Unless)"
const marks = ", ; & {quote_marks.map(mark => "{mark}").join(" ")}"

test "every word or mark that could group is found, wherever it is" {
  words = each("{joiners} {marks}".words().map(word => Text(word)))
  expect form_of(each_field_with(words), range) == :loose
}

test "a joiner is found even with a character that doesn't show" {
  words = each("a\u{ad}nd", "o\u{200b}r", "o\u{200d}r", "red\u{200b}or")
  expect form_of(each_field_with(words), range) == :loose
}

test "a joiner is found in its full-width form, or one that looks the same" {
  words = each("\u{ff4f}\u{ff52}", "\u{ff0c}", "\u{ff06}", "\u{3001}", "\u{37e}")
  expect form_of(each_field_with(words), range) == :loose
}

test "a word that only contains a joiner is plain" {
  expect form_of(each_field_with(each("order", "brand", "north", "orée")), range) == :plain
}

test "a joiner makes any phrase loose" {
  one = n(1)
  (phrase, comparison) = each<(Phrase, Comparison)>(
    (:missing, :missing),
    (:present, :present),
    (:equal, :equal(one)),
    (:not_equal, :not_equal(one)),
    (:one_of, :one_of([one, n(2)])),
    (:none_of, :none_of([one, n(2)])),
    (:less_than, :less_than(one)),
    (:at_most, :at_most(one)),
    (:more_than, :more_than(one)),
    (:at_least, :at_least(one)),
  )

  expect form_of(age, comparison) != :loose
  expect form_of(with_phrase(age, phrase, "{phrase.usual} or so"), comparison) == :loose
  expect form_of(Field { ..age, subject: "age or grade" }, comparison) == :loose
}

test "each of a check's two phrases has its own form" {
  lit = CheckPhrases { name: "lit", passes: "is red or amber", does_not_pass: "is green" }
  expect form_of(Field { ..age, checks: [lit] }, :passes(Check { name: "lit" })) == :loose
  expect form_of(Field { ..age, checks: [lit] }, :does_not_pass(Check { name: "lit" })) == :plain
}

test "only 'between' excuses an 'and', and only its own" {
  expect form_of(age, range) == :plain
  expect form_of(with_phrase(age, :between_including_both, "runs from <low> through <high>"), range)
    == :plain
  expect form_of(
    with_phrase(age, :between_including_both, "is over <low> and <high> at most"),
    range,
  ) == :loose
  expect form_of(
    with_phrase(age, :between_including_both, "is between <low> and <high> or on them"),
    range,
  ) == :loose
}

test "a list needs its marker" {
  expect form_of(with_phrase(age, :one_of, "is any of <values>"), :one_of([n(1), n(2)])) == :list
  expect form_of(with_phrase(age, :one_of, "is <values>"), :one_of([n(1), n(2)])) == :loose
}

test "a loose phrase makes a sentence only by itself, and otherwise gets its own line" {
  phrase_table = PhraseTable([with_phrase(age, :at_least, "is <value> or more")])
  expect sentence_of(drafted(adult, phrase_table, :sql)) == "Age is 18 or more."

  draft = drafted(:all_of([adult, :field("age", :not_equal(n(30)))]), phrase_table, :sql)
  expect sentence_of(draft) is none
  expect indented(outline_of(draft)) == """
    For age, all of these are true:
    - is 18 or more
    - is not 30
    """
}

test "loose words inside a subgroup rule out a sentence" {
  terms = Field { name: "terms", subject: "terms and conditions", kind: :text }
  phrase_table = PhraseTable([age, Field { ..age, name: "score", subject: "score" }, terms])
  inner: List<Condition> = [:field("score", :equal(n(1))), :field("terms", :missing)]
  rule = each(Condition.all_of([adult, :any_of(inner)]), Condition.any_of([adult, :all_of(inner)]))

  expect sentence_of(drafted(rule, phrase_table, :sql)) is none
}
