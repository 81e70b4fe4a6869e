import plainwords { Condition, Field, PhraseTable, Unit, Value, explain }

const count = 20_000

fn numbered_fields(size: Size) -> PhraseTable {
  PhraseTable(List.filled_by(size, i => Field {
    name: "f{i}",
    subject: "f{i}",
    kind: :number(Unit {}),
  }))
}

fn equals(field: Str, number: Int) -> Condition { :field(field, :equal(Value.whole(number))) }

test "many values of one field become one list" {
  rule = Condition.any_of(List.filled_by(count, i => equals("f0", i * 7919 % count)))
  listed = List.filled_by(count - 1, i => "{i}").join(", ")
  expect explain(rule, numbered_fields(1), :sql)
    == :sentence("F0 is one of {listed}, or {count - 1}.")
}

test "a long chain of two-part groups is one flat group" {
  links = count / 4
  var rule = equals("f0", 1)
  for i in 1..links {
    var parts = List<Condition>()
    parts.push(rule)
    parts.push(equals("f{i}", 1))
    rule = :all_of(parts)
  }

  listed = List.filled_by(links - 2, i => "f{i + 1} is 1").join(", ")
  expect explain(rule, numbered_fields(links), :sql)
    == :sentence("F0 is 1, {listed}, and f{links - 1} is 1.")
}

// This takes the parts one by one, since a list literal would copy them.
fn alone(take part: Condition) -> List<Condition> {
  var parts = List<Condition>()
  parts.push(part)
  parts
}

test "a chain is as quick when each link is inside a group of one" {
  links = 15_000
  var rule = equals("f0", 0)
  for i in 1..links {
    var parts = alone(:all_of(alone(rule)))
    parts.push(equals("f0", i))
    rule = :any_of(parts)
  }

  listed = List.filled_by(links - 1, i => "{i}").join(", ")
  expect explain(rule, numbered_fields(1), :sql)
    == :sentence("F0 is one of {listed}, or {links - 1}.")
}
