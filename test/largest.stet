// Explains conditions of the sizes that README.md names, in a built program.

import plainwords { Condition, Field, PhraseTable, Unit, Value, explain }

const width = 1_000_000
const depth = 100_000

data WrongText { about: Text }

fn age_is(number: Int) -> Condition { :field("age", :equal(Value.whole(number))) }

fn widest() -> Condition {
  :any_of(List.filled_by(width, i => age_is(i * 7919 % width)))
}

// Each level is a negation or a group, and the negations cancel.
fn deepest() -> Condition {
  var rule = age_is(0)
  for _ in 0..depth / 2 {
    var parts = List<Condition>()
    parts.push(:negated(rule))
    rule = :all_of(parts)
  }

  rule
}

fn main() {
  phrases = PhraseTable([Field { name: "age", subject: "age", kind: :number(Unit {}) }])

  listed = List.filled_by(width - 1, i => "{i}").join(", ")
  if explain(widest(), phrases, :sql) != :sentence("Age is one of {listed}, or {width - 1}.") {
    fail WrongText { about: "the widest condition" }
  }

  if explain(deepest(), phrases, :sql) != :sentence("Age is 0.") {
    fail WrongText { about: "the deepest condition" }
  }
}
