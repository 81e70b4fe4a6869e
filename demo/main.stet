// Reads back the eligibility rules of a made-up lender.

import plainwords { Check, CheckPhrases, Condition, Field, PhraseTable, Unit, Value, explain }
import time

type Usd = Decimal(2)

fn lender_phrases() -> PhraseTable {
  countries =
    Map<Text, Text>.of_pairs([("FR", "France"), ("ES", "Spain"), ("TT", "Trinidad and Tobago")])
  ends_with = CheckPhrases {
    name: "ends_with",
    passes: "ends with <value>",
    does_not_pass: "does not end with <value>",
  }

  PhraseTable([
    Field { name: "age", subject: "age", kind: :number(Unit {}) },
    Field {
      name: "income",
      subject: "monthly income",
      kind: :number(Unit { before: "$", min_places: 2 }),
    },
    Field { name: "country", subject: "country", kind: :choice(countries), can_be_missing: false },
    Field { name: "joined", subject: "joining date", kind: :date },
    Field { name: "email", subject: "email", kind: :text, checks: [ends_with] },
  ])
}

fn main() {
  phrases = lender_phrases()
  new_year = time.Date.of(2027, 1, 1) else panic("that's a date")
  threshold: Usd = 2499.50

  adult = Condition.field("age", :at_least(Value.whole(18)))
  retired = Condition.field("age", :more_than(Value.whole(65)))
  earns_enough = Condition.field("income", :at_least(Value.decimal(threshold)))
  is_new = Condition.field("joined", :at_least(:date(new_year)))
  is_student =
    Condition.field("email", :passes(Check { name: "ends_with", operand: Value.text(".edu") }))
  is_served = Condition.any_of([
    :field("country", :equal(:text("FR"))),
    :field("country", :equal(:text("TT"))),
  ])

  rules: List<Condition> = [
    :all_of([adult, is_served, :negated(retired)]),
    :negated(:all_of([adult, :negated(retired)])),
    :all_of([:any_of([earns_enough, is_student]), adult]),
    :all_of([:negated(is_student), :negated(is_new)]),
    :all_of([
      is_served,
      :any_of([:all_of([adult, earns_enough]), :negated(:any_of([is_new, retired]))]),
    ]),
    :all_of([retired, :negated(adult)]),
  ]

  for rule in rules { Console.print("{explain(rule, phrases, :two_valued)}\n") }
}
