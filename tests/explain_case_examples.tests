// Asks why a lender's applicants were accepted or rejected, as an application would.

import plainwords {
  Case, CaseError, Check, CheckPhrases, Condition, ConditionError, Decision, Entry, Fact, Field,
  Logic, PhraseTable, Unit, Value, explain_case,
}
import ./helpers/conditions { Thousandths, adult, at_least, retired }
import ./helpers/fields { age }

fn phrases() -> PhraseTable {
  countries = Map<Text, Text>.of_pairs([("FR", "France"), ("ES", "Spain")])
  ends_with = CheckPhrases {
    name: "ends with",
    passes: "ends with <value>",
    does_not_pass: "does not end with <value>",
  }

  PhraseTable([
    age,
    Field {
      name: "pay",
      subject: "monthly pay",
      kind: :number(Unit { before: "$", min_places: 2 }),
    },
    Field { name: "country", subject: "country", kind: :choice(countries), can_be_missing: false },
    Field { name: "email", subject: "email", kind: :text, checks: [ends_with] },
  ])
}

const academic = Check { name: "ends with", operand: Value.text(".edu") }
const minor = Condition.field("age", :less_than(Value.whole(18)))

const loan = Condition.all_of([
  adult,
  :negated(retired),
  :field("country", :one_of([:text("FR"), :text("ES")])),
  :any_of([
    at_least("pay", 2500),
    :all_of([:field("email", :passes(academic)), :field("age", :less_than(Value.whole(26)))]),
  ]),
])

const card = Condition.any_of([
  :all_of([adult, at_least("pay", 2000)]),
  :all_of([at_least("age", 21), at_least("pay", 1000)]),
])

fn number(value: Int) -> Entry { Entry { value: Value.whole(value) } }

fn text(value: Str) -> Entry { Entry { value: :text(value) } }

const campus_email = Entry { value: :text("ann@example.edu"), passed: [academic] }

fn decide(rule: Condition, entries: List<(Text, Entry)>, logic: Logic = :two_valued) -> Decision {
  case: Case = Map.of_pairs(entries)
  explain_case(rule, phrases(), logic, case)
}

test "a rejection gives only what the case fails" {
  decision = decide(loan, [("age", number(17)), ("country", text("FR")), ("pay", number(3000))])
  expect "{decision}" == """
    Rejected, because it does not meet this:
    Age is between 18 and 65 inclusive.
    In this case:
    - age is 17
    """
}

test "a rejection gives all that the case fails, at every level" {
  pay = Entry { value: Value.decimal(Thousandths.units(2_499_999)) }
  decision = decide(loan, [
    ("age", number(30)),
    ("country", text("DE")),
    ("pay", pay),
    ("email", campus_email),
  ])

  expect "{decision}" == """
    Rejected, because it does not meet this:
    Country is one of "Spain" or "France", and either monthly pay is at least $2500.00 or age is less than 26.
    In this case:
    - country has the unlisted code "DE"
    - monthly pay is $2499.999
    - age is 30
    """
}

test "an acceptance gives the way in that the case took" {
  decision = decide(loan, [("age", number(22)), ("country", text("ES")), ("email", campus_email)])
  expect "{decision}" == """
    Accepted, because it meets this:
    Age is between 18 (included) and 26 (excluded), and country is one of "Spain" or "France", and email ends with ".edu".
    In this case:
    - age is 22
    - country is "Spain"
    - email is "ann@example.edu"
    """
}

test "the logic decides about a missing value" {
  expect "{decide(:negated(adult), [], :two_valued)}" == """
    Accepted, because it meets this:
    Age is missing or is less than 18.
    In this case:
    - age is missing
    """
  expect "{decide(:negated(adult), [], :sql)}" == """
    Rejected, because it does not meet this:
    Age is less than 18.
    In this case:
    - age is missing
    """
}

test "ways in that fail on the same field merge" {
  decision = decide(card, [("age", number(17)), ("pay", number(3000)), ("shoe", number(42))])
  expect "{decision}" == """
    Rejected, because it does not meet this:
    Age is at least 18.
    In this case:
    - age is 17
    """
}

test "the reasons are an outline if they have to be" {
  expect "{decide(card, [("age", number(17)), ("pay", number(500))])}" == """
    Rejected, because it does not meet this:
    At least one of these is true:
    - all of these are true:
      - age is at least 18
      - monthly pay is at least $2000.00
    - all of these are true:
      - age is at least 21
      - monthly pay is at least $1000.00
    In this case:
    - age is 17
    - monthly pay is $500.00
    """
}

test "the verdict, the reasons and the facts can be taken separately" {
  expect decide(card, [("age", number(30)), ("pay", number(500))]) == Decision {
    verdict: :rejected,
    reasons: :sentence("Monthly pay is at least $1000.00."),
    facts: [Fact { field: "pay", text: "monthly pay is $500.00" }],
  }
}

test "reasons that come to no case have no facts" {
  decision = decide(:all_of([retired, minor]), [("age", number(40))])
  expect decision
    == Decision { verdict: :rejected, reasons: :sentence("No case matches."), facts: [] }
  expect "{decision}" == "Rejected, because no case matches."
}

test "reasons that come to every case have no facts" {
  not_in = ["FR", "ES"].map(code => Condition.field("country", :not_equal(:text(code))))
  decision = decide(:any_of(not_in), [("country", text("DE"))])
  expect decision
    == Decision { verdict: :accepted, reasons: :sentence("Every case matches."), facts: [] }
  expect "{decision}" == "Accepted, because every case matches."
}

test "a value of the wrong type is refused, even in a part that's simplified away" {
  expect decide(:all_of([retired, minor]), [("age", text("40"))]) fails CaseError {
    field: "age",
    reason: :wrong_type,
  }
}

test "a refusal names the first bad field, and a bad condition comes before a bad case" {
  expect decide(loan, [("age", number(30)), ("pay", number(3000))]) fails CaseError {
    field: "country",
    reason: :missing,
  }

  entries: List<(Text, Entry)> = [("pay", number(3000)), ("age", text("30"))]
  expect decide(loan, entries) fails CaseError { field: "age", reason: :wrong_type }
  expect decide(:all_of([loan, at_least("height", 150)]), entries) fails ConditionError {
    field: "height",
    reason: :unknown_field,
  }
}
