// The facts for a check that has no operand, such as a yes-or-no field.

import plainwords { Case, Check, Condition, Entry, Field, PhraseTable, Value, explain_case }
import ./helpers/conditions { adult }
import ./helpers/fields { age, contains, yes_or_no }

const applicant_fields: List<Field> = [
  Field {
    name: "account",
    subject: "account",
    kind: :text,
    checks: [yes_or_no("verified"), yes_or_no("overdue"), yes_or_no("shared")],
  },
  age,
  Field {
    name: "email",
    subject: "email",
    kind: :text,
    checks: [contains, yes_or_no("confirmed")],
  },
]

fn account_is(name: Str) -> Condition { :field("account", :passes(Check { name })) }

const verified = account_is("verified")
const paid_up = Condition.field("account", :does_not_pass(Check { name: "overdue" }))

fn minor_with(passed: List<Text>) -> Case {
  Map.of_pairs([
    ("account", Entry { value: :text(""), passed: passed.map(name => Check { name }) }),
    ("age", Entry { value: Value.whole(17) }),
  ])
}

test "a yes-or-no field's facts say how its checks came out, and leave out its value" {
  rule = Condition.all_of([verified, paid_up, adult])
  expect "{explain_case(rule, PhraseTable(applicant_fields), :two_valued, minor_with(["verified", "overdue"]))}"
    == """
      Rejected, because it does not meet this:
      Account is verified and is not overdue, and age is at least 18.
      In this case:
      - account is verified
      - account is overdue
      - age is 17
      """
}

test "a check's fact follows the value, if the reasons say more of the field" {
  has_at = Check { name: "contains", operand: Value.text("@") }
  rule = Condition.all_of([
    :field("email", :passes(has_at)),
    :field("email", :passes(Check { name: "confirmed" })),
  ])
  case: Case =
    Map.of_pairs([("email", Entry { value: :text("ann@example.org"), passed: [has_at] })])
  expect "{explain_case(rule, PhraseTable(applicant_fields), :two_valued, case)}" == """
    Rejected, because it does not meet this:
    Email contains "@" and is confirmed.
    In this case:
    - email is "ann@example.org"
    - email is not confirmed
    """
}

fn facts(rule: Condition, case: Case) -> List<Text> {
  explain_case(rule, PhraseTable(applicant_fields), :two_valued, case).facts.map(fact => fact.text)
}

test "a missing field keeps its one fact, and so does one whose checks aren't in the reasons" {
  expect facts(:all_of([verified, paid_up]), Map()) == ["account is missing"]
  expect facts(:all_of([verified, adult]), minor_with(["verified"])) == ["age is 17"]
  expect facts(:field("account", :present), minor_with(["verified"])) == [`account is ""`]
}

test "a check has one fact, however often the reasons mention it" {
  rule = Condition.any_of([
    :all_of([verified, adult]),
    :all_of([:negated(verified), :negated(paid_up), adult]),
  ])
  expect facts(rule, minor_with([]))
    == ["account is not verified", "account is not overdue", "age is 17"]
}

test "the facts follow a sentence that moves a group to its end" {
  rule = Condition.all_of([:any_of([verified, account_is("shared")]), paid_up])
  expect "{explain_case(rule, PhraseTable(applicant_fields), :two_valued, minor_with(["shared"]))}"
    == """
      Accepted, because it meets this:
      Account is not overdue, and is either verified or shared.
      In this case:
      - account is not overdue
      - account is not verified
      - account is shared
      """
}

test "a group's facts come first in an outline, and last once it fits in a sentence" {
  account = Field {
    name: "account",
    subject: "account",
    kind: :text,
    can_be_missing: false,
    checks: ["verified", "shared", "joint", "overdue"].map(name => yes_or_no(name)),
  }

  (is_shared, joint, overdue) = (account_is("shared"), account_is("joint"), account_is("overdue"))
  case: Case = Map.of_pairs([("account", Entry { value: :text("") })])

  of_three = Condition.any_of([:all_of([verified, is_shared, joint]), overdue])
  expect "{explain_case(of_three, PhraseTable([account]), :two_valued, case)}" == """
    Rejected, because it does not meet this:
    For account, at least one of these is true:
    - all of these are true:
      - is verified
      - is shared
      - is joint
    - is overdue
    In this case:
    - account is not verified
    - account is not shared
    - account is not joint
    - account is not overdue
    """

  of_two = Condition.any_of([:all_of([verified, is_shared]), overdue])
  expect "{explain_case(of_two, PhraseTable([account]), :two_valued, case)}" == """
    Rejected, because it does not meet this:
    Account is overdue, or is both verified and shared.
    In this case:
    - account is not overdue
    - account is not verified
    - account is not shared
    """
}
