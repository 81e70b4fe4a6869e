// Uses choices that prefer plain labels, as an application would.

import plainwords {
  Case, Check, Condition, Entry, Field, Logic, PhraseTable, Value, explain, explain_case, outline,
}
import sim
import unicode
import ./helpers/applications { Application, draw_application }
import ./helpers/conditions { adult }
import ./helpers/fields { age, borders, refusal_of }

fn choice(name: Str, labels: List<(Text, Text)>) -> Field {
  Field { name, subject: name, kind: :choice(Map.of_pairs(labels)), prefers_plain_labels: true }
}

const employment = Field {
  ..choice("employment", [("E", "employed"), ("R", "retired"), ("S", "self-employed")]),
  can_be_missing: false,
}

const plain_country = Field {
  ..choice("country", [("ES", "Spain"), ("FR", "France"), ("NZ", "New Zealand")]),
  checks: [borders],
}

fn phrases() -> PhraseTable {
  plans = Map<Text, Text>.of_pairs([("B", "Basic"), ("G", "Gold")])
  PhraseTable([
    age,
    Field { name: "city", subject: "city", kind: :text },
    employment,
    plain_country,
    Field { name: "plan", subject: "plan", kind: :choice(plans) },
  ])
}

fn equals(name: Str, code: Str) -> Condition { :field(name, :equal(:text(code))) }

fn one_of(name: Str, codes: List<Text>) -> Condition {
  :field(name, :one_of(codes.map(code => Value.text(code))))
}

fn bordering(operand: Value) -> Condition {
  :field("country", :passes(Check { name: "borders", operand }))
}

fn case_of(codes: List<(Text, Text)>) -> Case {
  Map.of(codes, ((name, code)) => (name, Entry { value: :text(code) }))
}

fn say(rule: Condition, phrase_table: PhraseTable = phrases()) -> Text {
  "{explain(rule, phrase_table, :two_valued)}"
}

test "a plain label reads as the application's other words do" {
  expect say(:all_of([adult, equals("employment", "S")]))
    == "Age is at least 18 and employment is self-employed."
}

test "plain labels are listed in the order of their codes" {
  expect say(one_of("country", ["NZ", "FR", "ES"]))
    == "Country is one of Spain, France, or New Zealand."
}

test "a denied label still says what happens to a missing value" {
  rule = Condition.negated(equals("country", "FR"))
  expect explain(rule, phrases(), :two_valued) == :sentence("Country is missing or is not France.")
  expect explain(rule, phrases(), :sql) == :sentence("Country is present and is not France.")
}

test "a text is still quoted, and so is the label of a field that doesn't ask" {
  expect say(:all_of([equals("country", "FR"), equals("plan", "G"), equals("city", "Paris")]))
    == `Country is France, plan is "Gold", and city is "Paris".`
}

test "labels are plain in an outline, and as the operand of a check" {
  rule = Condition.any_of([
    :all_of([one_of("employment", ["R", "E"]), adult]),
    :all_of([equals("employment", "S"), bordering(:text("ES"))]),
  ])

  expect outline(rule, phrases(), :two_valued) == explain(rule, phrases(), :two_valued)
  expect say(rule) == """
    At least one of these is true:
    - all of these are true:
      - employment is one of employed or retired
      - age is at least 18
    - all of these are true:
      - employment is self-employed
      - country borders Spain
    """
}

test "labels are plain in reasons and facts, but an unlisted code is quoted" {
  rule = Condition.all_of([one_of("employment", ["E", "S"]), equals("country", "FR")])
  case = case_of([("employment", "R"), ("country", "DE")])
  expect "{explain_case(rule, phrases(), :two_valued, case)}" == """
    Rejected, because it does not meet this:
    Employment is one of employed or self-employed, and country is France.
    In this case:
    - employment is retired
    - country has the unlisted code "DE"
    """
}

test "the preference does nothing for a text" {
  city = Field { name: "city", subject: "city", kind: :text, prefers_plain_labels: true }
  expect say(equals("city", "Paris"), PhraseTable([city])) == `City is "Paris".`
}

test "a plain label is spelled as the table spells it" {
  label = each("iPhone", "USA", `A\B`, "10\u{a0}kg", "<value>", "<values>", "Côte d'Ivoire", "東京")
  phrase_table = PhraseTable([choice("tag", [("A", label), ("B", "other")])])
  expect say(equals("tag", "A"), phrase_table) == "Tag is {label}."
  expect say(one_of("tag", ["A", "B"]), phrase_table) == "Tag is one of {label} or other."
}

test "a label with a joiner keeps its quote marks, and the field's others don't" {
  phrase_table = PhraseTable([
    employment,
    choice("country", [("ES", "Spain"), ("KR", "Korea, South"), ("TT", "Trinidad and Tobago")]),
  ])

  expect say(one_of("country", ["ES", "KR", "TT"]), phrase_table)
    == `Country is one of Spain, "Korea, South", or "Trinidad and Tobago".`
  expect say(:any_of([equals("country", "TT"), equals("employment", "R")]), phrase_table)
    == `Country is "Trinidad and Tobago" or employment is retired.`

  decision = explain_case(equals("country", "ES"), phrase_table, :sql, case_of([("country", "TT")]))
  expect decision.facts.map(fact => fact.text) == [`country is "Trinidad and Tobago"`]
}

test "a label can't pass for a missing value, or for a denial" {
  phrase_table =
    PhraseTable([choice("form", [("F", "filed"), ("M", "missing"), ("N", "not filed")])])
  expect say(:field("form", :missing), phrase_table) == "Form is missing."
  expect say(equals("form", "M"), phrase_table) == `Form is "missing".`
  expect say(equals("form", "N"), phrase_table) == `Form is "not filed".`
  expect say(:negated(equals("form", "F")), phrase_table) == "Form is missing or is not filed."

  decision = explain_case(equals("form", "F"), phrase_table, :sql, case_of([("form", "M")]))
  expect decision.facts.map(fact => fact.text) == [`form is "missing"`]
}

test "a label with the word 'missing' doesn't suggest that a missing value passes" {
  status = choice("status", [
    ("A", "absent"),
    ("E", "employed"),
    ("M", "Missing/Unknown"),
    ("N", "missing data"),
  ])
  expect say(one_of("status", ["A", "E", "M", "N"]), PhraseTable([status]))
    == `Status is one of absent, employed, "Missing/Unknown", or "missing data".`
}

const gaps: List<Char> = " /-_()[]:.!?*#'+=~—…’«»·。\u{ff0f}\u{ff08}".char_list()

fn draw_capitals(word: Str) -> Text {
  Text.from_chars(word.chars.map(char => if Sim.below(2) == 0 {
    char
  } else {
    unicode.upper_char(char)
  }))
}

// Every other piece is between quote marks.
fn outside_quotes(text: Str) -> Text {
  pieces = text.replace(`\\`, "").replace(`\"`, "").split('"').list()
  pieces.chunks(2).map(pair => pair[0]).join(" ")
}

test "no label puts the word 'missing' outside quote marks, in a rule, a reason or a fact" (
  before: Text,
  after: Text,
) {
  start = each("", "{before}{sim.one_of(gaps)}")
  end = each("", "{sim.one_of(gaps)}{after}")
  label = "{start}{draw_capitals("missing")}{end}"
  if label.chars.any(char => char.is_unsafe_to_print()) { return }

  field = Field {
    ..plain_country,
    kind: :choice(Map.of_pairs([("X", label), ("Y", Text("Spain"))])),
  }

  rule = each(equals("country", "X"), one_of("country", ["X", "Y"]), bordering(:text("X")))
  decision = explain_case(rule, PhraseTable([field]), :two_valued, case_of([("country", "X")]))
  for text in [say(rule, PhraseTable([field])), "{decision}"] {
    expect not outside_quotes(text).lower_ascii().contains("missing")
  }
}

test "a label can't pass for a condition on another field" {
  reason = choice("reason", [("F", "fraud"), ("R", "employment is retired")])
  expect say(one_of("reason", ["F", "R"]), PhraseTable([reason, employment]))
    == `Reason is one of fraud or "employment is retired".`
}

fn country_called(label: Str) -> PhraseTable {
  PhraseTable([Field { ..plain_country, kind: :choice(Map.of_pairs([("X", Text(label))])) }])
}

test "a label that reads as a number or a date is quoted only as an operand, which could be one" {
  label = each("2", "-2", "2.5", "2027-03-01")
  expect say(equals("country", "X"), country_called(label)) == "Country is {label}."
  expect say(bordering(:text("X")), country_called(label)) == "Country borders \"{label}\"."
  expect say(bordering(Value.whole(2)), country_called(label)) == "Country borders 2."
}

test "any other label with digits is plain as an operand" {
  label = each("18-25", "2nd", "1.2.3", "zone 2", "-")
  expect say(bordering(:text("X")), country_called(label)) == "Country borders {label}."
}

fn with_preference(app: Application, prefers_plain_labels: Bool) -> PhraseTable {
  PhraseTable(app.topics.map(topic => {
    field = app.phrase_table.field(topic.field.name) else panic("each topic has its field")
    Field { ..field, prefers_plain_labels }
  }))
}

fn without_quoting(text: Str) -> Text { text.replace("\"", "").replace(`\`, "") }

test "the preference changes nothing but the quoting, so never a verdict" (logic: Logic) {
  app = draw_application()
  (plain, quoted) = (with_preference(app, true), with_preference(app, false))
  for _ in 0..10 {
    (rule, case) = (app.draw_condition(depth: 3, field_count: 3), app.draw_case())
    expect without_quoting("{explain(rule, plain, logic)}")
      == without_quoting("{explain(rule, quoted, logic)}")

    (first, second) =
      (explain_case(rule, plain, logic, case), explain_case(rule, quoted, logic, case))
    expect first.verdict == second.verdict
    expect without_quoting("{first}") == without_quoting("{second}")
  }
}

test "the preference never decides whether a table is accepted" (
  subject: Text,
  first: Text,
  second: Text,
) {
  field = Field { ..choice("tag", [("A", first), ("B", second)]), subject: each(subject, "tag") }
  expect refusal_of([field]) == refusal_of([Field { ..field, prefers_plain_labels: false }])
}
