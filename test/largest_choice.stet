// Makes very large tables that prefer plain labels, and explains with them, in a built program.

import plainwords { CheckPhrases, Condition, Field, PhraseTable, Value, explain }

const width = 1_000_000
const count = 100_000
const check_count = 1000

data WrongText { about: Text }

fn code(number: Int) -> Value { :text(number.zero_pad(7)) }

fn choice(name: Str, size: Size) -> Field {
  labels = Map.of_pairs(List.filled_by(size, i => (i.zero_pad(7), "zone {i}")))
  Field { name, subject: name, kind: :choice(labels), prefers_plain_labels: true }
}

fn check(about: Str, fields: [Field], rule: Condition, expected: Str) {
  if explain(rule, PhraseTable(fields), :sql) != :sentence(expected) { fail WrongText { about } }
}

fn main() {
  widest = Condition.any_of(List.filled_by(width, i => {
    Condition.field("f0", :equal(code(i * 7919 % count)))
  }))

  listed = List.filled_by(count - 1, i => "zone {i}").join(", ")
  check("many labels", [choice("f0", count)], widest, "F0 is one of {listed}, or zone {count - 1}.")

  first = Condition.field("f0", :equal(code(0)))
  check("many fields", List.filled_by(count, i => choice("f{i}", 2)), first, "F0 is zone 0.")

  checks = List.filled_by(check_count, i => CheckPhrases {
    name: "c{i}",
    passes: "is {i} miles from <value>",
    does_not_pass: "is not {i} miles from <value>",
  })

  check("many checks", [Field { ..choice("f0", 1000), checks }], first, "F0 is zone 0.")

  long = "far ".repeat(count) + "away"
  wordy = Field { ..choice("f0", 0), kind: :choice(Map.of_pairs([(0.zero_pad(7), long)])) }
  check("a long label", [wordy], first, "F0 is {long}.")

  distant = Field { name: "distant", subject: long, kind: :text }
  check("a long subject", [choice("f0", 1), distant], first, "F0 is zone 0.")
}
