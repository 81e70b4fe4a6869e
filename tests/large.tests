import plainwords { Condition, Field, PhraseTable, Unit, Value, explain }

const count = 20_000

fn numbered_fields(size: Size) -> PhraseTable {
  PhraseTable(List.filled_by(size, i => Field {
    name: "f{i}",
    subject: "f{i}",
    kind: :number(Unit {}),
  }))
}

fn equals(field: Str, number: Int) -> Condition { :field(field, :equal(Value.whole(number))) }

test "many values of one field become one list" {
  rule = Condition.any_of(List.filled_by(count, i => equals("f0", i * 7919 % count)))
  listed = List.filled_by(count - 1, i => "{i}").join(", ")
  expect explain(rule, numbered_fields(1), :sql)
    == :sentence("F0 is one of {listed}, or {count - 1}.")
}

test "a long chain of two-part groups is one flat group" {
  links = count / 4
  var rule = equals("f0", 1)
  for i in 1..links {
    var parts = List<Condition>()
    parts.push(rule)
    parts.push(equals("f{i}", 1))
    rule = :all_of(parts)
  }

  listed = List.filled_by(links - 2, i => "f{i + 1} is 1").join(", ")
  expect explain(rule, numbered_fields(links), :sql)
    == :sentence("F0 is 1, {listed}, and f{links - 1} is 1.")
}

// This takes the parts one by one, since a list literal would copy them.
fn alone(take part: Condition) -> List<Condition> {
  var parts = List<Condition>()
  parts.push(part)
  parts
}

// The ways to wrap a condition in groups of one and in negations, without changing its meaning.
type Wrapper = all_of | any_of | both_groups | negations | negated_all_of | negated_any_of

fn wrapped(take rule: Condition, wrapper: Wrapper) -> Condition {
  match wrapper {
    :all_of => :all_of(alone(rule))
    :any_of => :any_of(alone(rule))
    :both_groups => :any_of(alone(:all_of(alone(rule))))
    :negations => :negated(:negated(rule))
    :negated_all_of => :negated(:all_of(alone(:negated(rule))))
    :negated_any_of => :negated(:any_of(alone(:negated(rule))))
  }
}

test "a chain is as quick however each link is wrapped" {
  (wrapper, is_any_of) = (each(Wrapper.all), each(true, false))
  links = 15_000
  var rule = Condition.field("f0", :one_of([]))
  if not is_any_of { rule = :negated(rule) }
  for i in 0..links {
    var parts = alone(wrapped(rule, wrapper))
    parts.push(if is_any_of { equals("f0", i) } else { :negated(equals("f0", i)) })
    rule = if is_any_of { :any_of(parts) } else { :all_of(parts) }
  }

  listed = "{List.filled_by(links - 1, i => "{i}").join(", ")}, or {links - 1}"
  start = if is_any_of { "F0 is one of" } else { "F0 is present, and is none of" }
  expect explain(rule, numbered_fields(1), :sql) == :sentence("{start} {listed}.")
}
