// Explains one case under very large rules, in a built program, and compares the time with that of
// reading each rule back.

import plainwords {
  Case, Check, CheckPhrases, Condition, Entry, Field, PhraseTable, Unit, Value, explain,
  explain_case,
}

const width = 1_000_000
const depth = 100_000
const count = 100_000

// Rules and cases name fields from f0 up. This case has 0 for the first two, and lacks the rest.
const zeros: Case = Map.of_pairs([("f0", Entry { value: n(0) }), ("f1", Entry { value: n(0) })])

data WrongAnswer { about: Text }
data TooSlow { about: Text, reading: Duration, deciding: Duration }

fn n(number: Int) -> Value { Value.whole(number) }

fn equals(field: Str, number: Int) -> Condition { :field(field, :equal(n(number))) }

fn numbered_fields(size: Size) -> PhraseTable {
  near = CheckPhrases {
    name: "near",
    passes: "is near <value>",
    does_not_pass: "is far from <value>",
  }

  valid = CheckPhrases { name: "valid", passes: "is not void", does_not_pass: "is void" }
  PhraseTable(List.filled_by(size, i => Field {
    name: "f{i}",
    subject: "f{i}",
    kind: :number(Unit {}),
    checks: [near, valid],
  }))
}

// "Or" and "and" alternate. Each "or" offers another value of f0, and each "and" asks f1 to be
// this.
fn alternating(f1: Int) -> Condition {
  var rule = equals("f0", 1)
  for level in 0..depth {
    var parts = List<Condition>()
    parts.push(rule)
    parts.push(if level % 2 == 0 { equals("f0", level / 2 + 2) } else { equals("f1", f1) })
    rule = if level % 2 == 0 { :any_of(parts) } else { :all_of(parts) }
  }

  rule
}

fn values_up_to(last: Int) -> Condition {
  :field("f0", :one_of(List.filled_by(last, i => n(i + 1))))
}

// The reasons have to read as `expected` does.
fn check(about: Str, rule: Condition, phrases: PhraseTable, case: Case, expected: Condition) {
  start = Clock.monotonic()
  _ = explain(rule, phrases, :sql)
  middle = Clock.monotonic()
  decision = explain_case(rule, phrases, :sql, case)
  (reading, deciding) = (middle - start, Clock.monotonic() - middle)

  if decision.reasons != explain(expected, phrases, :sql) { fail WrongAnswer { about } }

  // The extra second is for a busy machine. A step that took n² would need far longer.
  if deciding > reading * 4 + 1s { fail TooSlow { about, reading, deciding } }
}

fn main() {
  phrases = numbered_fields(2)

  ways_in = Condition.any_of(List.filled_by(width / 2, i => Condition.all_of([
    equals("f0", i * 7919 % (width / 2) + 1),
    equals("f1", 0),
  ])))
  check("ways in that merge", ways_in, phrases, zeros, values_up_to(width / 2))

  check("levels that merge", alternating(f1: 0), phrases, zeros, values_up_to(depth / 2 + 1))
  check("levels that are kept", alternating(f1: 1), phrases, zeros, alternating(f1: 1))

  every_field = Condition.all_of(List.filled_by(count, i => equals("f{i}", 1)))
  many_fields = numbered_fields(count)
  check("many facts", every_field, many_fields, zeros, every_field)

  all_valid = Condition.all_of(List.filled_by(count, i => Condition.field("f{i}", :passes(Check {
    name: "valid",
  }))))

  void: Case = Map.of_pairs(List.filled_by(count, i => ("f{i}", Entry { value: n(0) })))
  check("many yes-or-no fields", all_valid, many_fields, void, all_valid)

  facts = explain_case(all_valid, many_fields, :sql, void).facts.map(fact => fact.text)
  if facts != List.filled_by(count, i => "f{i} is void") {
    fail WrongAnswer { about: "their facts" }
  }

  passed = List.filled_by(count, i => Check { name: "near", operand: n(i) })
  every_check = Condition.all_of(passed.map(near => Condition.field("f0", :passes(near))))
  passing: Case = Map.of_pairs([("f0", Entry { value: n(0), passed })])
  check("many checks", every_check, phrases, passing, every_check)
}
