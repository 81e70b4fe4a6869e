// What's said of a missing value when the application's own phrase has a "not".

import plainwords {
  Check, CheckPhrases, Condition, Field, Logic, Phrase, PhraseTable, Unit, Value, explain,
  explain_case,
}

const country = Field { name: "country", subject: "country", kind: :text, can_be_missing: false }
const french = Condition.field("country", :equal(:text("France")))
const valid = Condition.field("card", :passes(Check { name: "valid" }))

fn card_that(passes: Str) -> Field {
  check = CheckPhrases { name: "valid", passes, does_not_pass: "is expired" }
  Field { name: "card", subject: "card", kind: :text, checks: [check] }
}

fn say(rule: Condition, field: Field, logic: Logic = :two_valued) -> Text {
  "{explain(rule, PhraseTable([field, country]), logic)}"
}

test "a check that says 'is not' doesn't hide that a missing value fails" {
  card = card_that("is not expired")
  expect say(:all_of([valid, french]), card, each(:two_valued, :sql))
    == `Card is present and is not expired, and country is "France".`
  expect say(:negated(valid), card) == "Card is missing or is expired."
}

const debt = Field {
  name: "debt",
  subject: "debt",
  kind: :number(Unit { before: "$" }),
  phrases: Map.of_pairs([(Phrase.at_most, Text("is not more than <value>"))]),
}

const low_debt = Condition.field("debt", :at_most(Value.whole(500)))

test "a replaced phrase that says 'is not' doesn't hide why a missing value was rejected" {
  expect "{explain_case(low_debt, PhraseTable([debt]), :two_valued, Map())}" == """
    Rejected, because it does not meet this:
    Debt is present and is not more than $500.
    In this case:
    - debt is missing
    """
}
