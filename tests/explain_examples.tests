// Uses the package as an application would.

import time
import plainwords {
  Bound, Check, CheckPhrases, Condition, ConditionError, Field, Line, Phrase, PhraseTable, Unit,
  Value, explain, outline,
}
import ./helpers/conditions { adult, french, retired }
import ./helpers/fields { age, country }

fn phrases() -> PhraseTable { PhraseTable([age, country]) }

test "a condition is a sentence if it can be" {
  rule = Condition.all_of([adult, french, :negated(retired)])
  expect explain(rule, phrases(), each(:sql, :two_valued))
    == :sentence(`Age is between 18 and 65 inclusive and country is "France".`)
}

test "the text shows where the two logics differ" {
  expect explain(:negated(adult), phrases(), :sql) == :sentence("Age is less than 18.")
  expect explain(:negated(adult), phrases(), :two_valued)
    == :sentence("Age is missing or is less than 18.")
}

test "'is not' never leaves a missing value to be guessed" {
  not_30 = Condition.field("age", :not_equal(Value.whole(30)))
  expect explain(not_30, phrases(), :sql) == :sentence("Age is present and is not 30.")
  expect explain(not_30, phrases(), :two_valued) == :sentence("Age is missing or is not 30.")
}

test "a condition is an outline if it has to be" {
  rule = Condition.any_of([:all_of([adult, french]), :all_of([retired, :negated(french)])])
  expect "{explain(rule, phrases(), :sql)}" == """
    At least one of these is true:
    - all of these are true:
      - age is at least 18
      - country is "France"
    - all of these are true:
      - age is more than 65
      - country is not "France"
    """
}

test "an outline can be asked for, and drawn from its lines" {
  expect outline(:all_of([adult, french]), phrases(), :sql) == :outline([
    Line { depth: 0, text: "All of these are true:" },
    Line { depth: 1, text: "age is at least 18" },
    Line { depth: 1, text: `country is "France"` },
  ])
}

test "a field that the table lacks is refused" {
  expect explain(:any_of([adult, :field("agee", :missing)]), phrases(), :sql) fails ConditionError {
    field: "agee",
    reason: :unknown_field,
  }
}

test "a refusal says what's wrong, and where" {
  message = "{explain(:field("country", :at_most(:text("M"))), phrases(), :sql)}" catch e { "{e}" }
  expect message == "country has a bound, but isn't a number or a date"

  _ = PhraseTable([Field { name: "age", subject: "", kind: :date }]) catch e {
    expect "{e}" == `in the phrases for age, "" is blank`
    return
  }

  panic("the table was accepted")
}

fn day(text: Str) -> Value { :date(time.Date.parse(text) else panic("that's a date")) }

test "bounds on a date merge in calendar order" {
  dates = PhraseTable([Field { name: "due", subject: "due date", kind: :date }])
  rule = Condition.all_of([
    :field("due", :less_than(day("9999-01-01"))),
    :field("due", :at_least(day("2026-12-31"))),
    :field("due", :at_least(day("2027-01-01"))),
  ])

  expect explain(rule, dates, :sql)
    == :sentence("Due date is between 2027-01-01 (included) and 9999-01-01 (excluded).")
}

test "a value isn't run together with a range or a check that begins with one" {
  code = Field {
    name: "code",
    subject: "code",
    kind: :number(Unit {}),
    can_be_missing: false,
    phrases: Map.of_pairs([(Phrase.between_including_both, Text("is <low> to <high> inclusive"))]),
    checks: [
      CheckPhrases { name: "short", passes: "is 3 digits long", does_not_pass: "is longer" },
    ],
  }

  ends = [10, 20].map(number => Bound { value: Value.whole(number), is_included: true })
  (other, words) = each(
    (Condition.field("code", :between(ends[0], ends[1])), "10 to 20 inclusive"),
    (Condition.field("code", :passes(Check { name: "short" })), "3 digits long"),
  )

  rule = Condition.all_of([:any_of([:field("code", :equal(Value.whole(5))), other]), french])
  expect explain(rule, PhraseTable([code, country]), :sql)
    == :sentence("Code either is 5 or is {words}, and country is \"France\".")
}

test "a list that nothing marks doesn't share a line with an 'and'" {
  citizen = Field {
    ..country,
    subject: "applicant",
    phrases: Map.of_pairs([(Phrase.one_of, Text("is a citizen of <values>"))]),
  }

  rule = Condition.all_of([adult, :field("country", :one_of([:text("France"), :text("Spain")]))])
  expect "{explain(rule, PhraseTable([age, citizen]), :sql)}" == """
    All of these are true:
    - age is at least 18
    - applicant is a citizen of "France" or "Spain"
    """
}

test "a choice can be ranked by a check that's worded like a bound" {
  priority = Field {
    name: "priority",
    subject: "priority",
    kind: :choice(Map.of_pairs([("1", Text("Low")), ("2", Text("High"))])),
    checks: [
      CheckPhrases {
        name: "minimum",
        passes: "is at least <value>",
        does_not_pass: "is less than <value>",
      },
    ],
  }

  rule = Condition.field("priority", :passes(Check { name: "minimum", operand: Value.text("2") }))
  expect explain(rule, PhraseTable([priority]), :sql) == :sentence(`Priority is at least "High".`)
}

test "a Greek letter that begins a sentence stays the letter that it was" {
  subject = each("β cell count", "µg per dose")
  phrase_table = PhraseTable([Field { name: "lab", subject, kind: :number(Unit {}) }])
  expect explain(:field("lab", :at_least(Value.whole(5))), phrase_table, :sql)
    == :sentence("{subject} is at least 5.")
}

test "a text can't pass for two comparisons by using a mark that looks like a quote" {
  mark = '\u{2ba}'
  rule =
    Condition.all_of([:field("country", :equal(:text("A{mark} or country is {mark}B"))), adult])
  expect explain(rule, phrases(), :sql)
    == :sentence("Country is \"A\\{mark} or country is \\{mark}B\" and age is at least 18.")
}

test "a pasted text doesn't pass for the one that it looks like" {
  (pasted, shown) =
    each(("New\u{a0}Zealand", `New\u{00a0}Zealand`), ("France\u{200d}", `France\u{200d}`))

  expect explain(:field("country", :not_equal(:text(pasted))), phrases(), :sql)
    == :sentence("Country is not \"{shown}\".")
}

test "an abbreviation's full stop also ends the sentence" {
  weight = Field { name: "weight", subject: "weight", kind: :number(Unit { after: " lbs." }) }
  expect explain(:field("weight", :at_least(Value.whole(5))), PhraseTable([weight]), :sql)
    == :sentence("Weight is at least 5 lbs.")
}
