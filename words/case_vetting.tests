import ../logic/condition { Entry }
import ../logic/value { Value }
import ../tests/helpers/conditions { n, new_year, present }
import ../tests/helpers/sample_table { sample_table }

fn refusal(condition: Condition, values: [(Text, Value)]) -> CaseError? {
  case: Case = Map.of(values, ((name, value)) => (name, Entry { value }))
  _ = vet_case(case, condition, sample_table()) catch e { return e }
  none
}

test "a value has to have its field's type, and a code needn't be listed" {
  code = Value.text("DE")
  (field, suitable) = each(("age", n(1)), ("joined", new_year), ("email", code), ("country", code))
  value = each(n(1), new_year, code)
  expected: CaseError? = if value == suitable {
    none
  } else {
    CaseError { field, reason: :wrong_type }
  }

  expect refusal(present(field), [(field, value)]) == expected
}

test "a field has to be there only if it can't be missing" {
  expect refusal(present("age"), []) is none
  expect refusal(:field("score", each(:present, :missing)), [])
    == CaseError { field: "score", reason: :missing }
}

test "fields that the condition doesn't mention are ignored" {
  expect refusal(present("age"), [("email", n(1)), ("shoe", n(42))]) is none
}

test "a field counts even in a part that's simplified away" {
  always = Condition.any_of([:all_of([]), :negated(:field("age", :one_of([]))), present("score")])
  expect refusal(always, [("age", :text("1"))]) == CaseError { field: "age", reason: :wrong_type }
  expect refusal(always, []) == CaseError { field: "score", reason: :missing }
}

test "the first bad field in the condition is named, however deep and whatever its fault" {
  values: List<(Text, Value)> = [("email", n(1)), ("age", :text("1"))]
  (age, score, email) = (present("age"), present("score"), present("email"))
  expect refusal(:all_of([:any_of([:negated(score), age]), email]), values)
    == CaseError { field: "score", reason: :missing }
  expect refusal(:all_of([:any_of([age, score]), email, age]), values)
    == CaseError { field: "age", reason: :wrong_type }
}

test "a refusal says what's wrong, and where" {
  expect "{CaseError { field: "age", reason: :wrong_type }}"
    == "in this case, age has a value of the wrong type"
  expect "{CaseError { field: "score", reason: :missing }}"
    == "in this case, score can't be missing"
}
