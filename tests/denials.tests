// What's said of a missing value when the application's own phrase has a "not".

import plainwords {
  Case, Check, Condition, Entry, Field, Logic, Phrase, PhraseTable, Unit, Value, explain,
  explain_case, simplify,
}
import ./helpers/conditions { adult, french }
import ./helpers/fields { age, country, text_field, with_check, with_phrase }

const valid = Condition.field("card", :passes(Check { name: "valid" }))

fn card_that(passes: Str) -> Field {
  with_check(text_field("card"), passes, "is expired", name: "valid")
}

fn say(rule: Condition, field: Field, logic: Logic = :two_valued) -> Text {
  "{explain(rule, PhraseTable([field, country]), logic)}"
}

test "a check that says 'is not' doesn't hide that a missing value fails" {
  card = card_that("is not expired")
  expect say(:all_of([valid, french]), card, each(:two_valued, :sql))
    == `Card is present and is not expired, and country is "France".`
  expect say(:negated(valid), card) == "Card is missing or is expired."
}

const debt = Field {
  name: "debt",
  subject: "debt",
  kind: :number(Unit { before: "$" }),
  phrases: Map.of_pairs([(Phrase.at_most, Text("is not more than <value>"))]),
}

const low_debt = Condition.field("debt", :at_most(Value.whole(500)))

test "a replaced phrase that says 'is not' doesn't hide why a missing value was rejected" {
  expect "{explain_case(low_debt, PhraseTable([debt]), :two_valued, Map())}" == """
    Rejected, because it does not meet this:
    Debt is present and is not more than $500.
    In this case:
    - debt is missing
    """
}

test "each denying word counts, however it's typed" {
  words = each(
    "has no arrears",
    "never lapsed",
    "cannot lapse",
    "isn't stale",
    "hasn’t lapsed",
    "is NOT stale",
    "is (not) stale",
    "is 'not stale'",
    "is n\u{ad}ot stale",
    "is \u{ff4e}ot stale",
    "lapsed\u{a0}never",
  )

  expect say(valid, card_that(words)) == "Card is present and {words}."
}

test "other wordings don't count" {
  words = each("is notarized", "is a knot", "is nonzero", "is unexpired", "lacks NO2", "is Ann's")
  expect say(valid, card_that(words)) == "Card {words}."
}

test "only a phrase's words count, and not a subject, a unit or a value" {
  invoice = Field { name: "invoice", subject: "invoice no", kind: :number(Unit { before: "no " }) }
  expect say(:field("invoice", :equal(Value.whole(5))), invoice) == "Invoice no is no 5."
  expect say(:field("card", :equal(:text("not set"))), card_that("is not expired"))
    == `Card is "not set".`
}

test "the phrases for missing and present are exempt" {
  phrases = Map<Phrase, Text>.of_pairs([(:missing, "is not known"), (:present, "is not blank")])
  card = Field { ..card_that("is not expired"), phrases }
  expect say(:field("card", :present), card) == "Card is not blank."
  expect say(:field("card", :missing), card) == "Card is not known."
  expect say(valid, card) == "Card is not blank and is not expired."
}

test "'is present' is added just where the built-in 'is not' would get it" {
  card = card_that("is not expired")
  visa = Condition.field("card", :equal(:text("Visa")))
  expect say(:all_of([visa, valid]), card) == `Card is "Visa" and is not expired.`
  expect say(:any_of([visa, valid]), card)
    == `Card is present, and is either "Visa" or not expired.`
  expect say(:all_of([:negated(visa), valid]), card)
    == `Card is present, is not "Visa", and is not expired.`
  expect say(:any_of([:field("card", :missing), valid]), card)
    == "Card is missing or is not expired."
  expect say(valid, Field { ..card, can_be_missing: false }) == "Card is not expired."
}

test "a denial counts only where its phrase is said, so not in `simplify` or in a range" {
  field = with_phrase(age, :at_least, "cannot be under <value>")
  expect say(adult, field) == "Age is present and cannot be under 18."
  expect simplify(adult, :two_valued) == adult
  expect say(:all_of([adult, :field("age", :at_most(Value.whole(65)))]), field)
    == "Age is between 18 and 65 inclusive."
}

fn decide_card(passed: Str) -> Text {
  case: Case =
    Map.of_pairs([("card", Entry { value: :text("A1"), passed: [Check { name: passed }] })])
  "{explain_case(valid, PhraseTable([card_that("is not expired")]), :two_valued, case)}"
}

test "'is present' gets no fact of its own, and a misspelled check counts as not passed" {
  expect decide_card("valid") == """
    Accepted, because it meets this:
    Card is present and is not expired.
    In this case:
    - card is not expired
    """
  expect decide_card("vaild") == """
    Rejected, because it does not meet this:
    Card is present and is not expired.
    In this case:
    - card is expired
    """
}
