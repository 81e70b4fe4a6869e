// The facts for a check that has no operand, such as a yes-or-no field.

import plainwords {
  Case, Check, CheckPhrases, Condition, Entry, Field, PhraseTable, Unit, Value, explain_case,
}

fn yes_or_no(name: Str) -> CheckPhrases {
  CheckPhrases { name, passes: "is {name}", does_not_pass: "is not {name}" }
}

const contains = CheckPhrases {
  name: "contains",
  passes: "contains <value>",
  does_not_pass: "does not contain <value>",
}

const fields: List<Field> = [
  Field {
    name: "account",
    subject: "account",
    kind: :text,
    checks: [yes_or_no("verified"), yes_or_no("overdue"), yes_or_no("shared")],
  },
  Field { name: "age", subject: "age", kind: :number(Unit {}) },
  Field {
    name: "email",
    subject: "email",
    kind: :text,
    checks: [contains, yes_or_no("confirmed")],
  },
]

const verified = Condition.field("account", :passes(Check { name: "verified" }))
const paid_up = Condition.field("account", :does_not_pass(Check { name: "overdue" }))
const adult = Condition.field("age", :at_least(Value.whole(18)))

fn minor_with(passed: List<Text>) -> Case {
  Map.of_pairs([
    ("account", Entry { value: :text(""), passed: passed.map(name => Check { name }) }),
    ("age", Entry { value: Value.whole(17) }),
  ])
}

test "a yes-or-no field's facts say how its checks came out, and leave out its value" {
  rule = Condition.all_of([verified, paid_up, adult])
  expect "{explain_case(rule, PhraseTable(fields), :two_valued, minor_with(["verified", "overdue"]))}"
    == """
      Rejected, because it does not meet this:
      Account is verified and is not overdue, and age is at least 18.
      In this case:
      - account is verified
      - account is overdue
      - age is 17
      """
}

test "a check's fact follows the value, if the reasons say more of the field" {
  has_at = Check { name: "contains", operand: Value.text("@") }
  rule = Condition.all_of([
    :field("email", :passes(has_at)),
    :field("email", :passes(Check { name: "confirmed" })),
  ])
  case: Case =
    Map.of_pairs([("email", Entry { value: :text("ann@example.org"), passed: [has_at] })])
  expect "{explain_case(rule, PhraseTable(fields), :two_valued, case)}" == """
    Rejected, because it does not meet this:
    Email contains "@" and is confirmed.
    In this case:
    - email is "ann@example.org"
    - email is not confirmed
    """
}
