import ../logic/value { Value }
import ../tests/helpers/conditions { n, new_year }
import ../tests/helpers/sample_table { sample_table }
import ./sentence { sentence_of }

test "a field of any kind says what happens when it's missing" {
  (name, value, subject, shown) = each(
    ("balance", n(5), "Balance", "$5.00"),
    ("joined", new_year, "Joining date", "2027-01-01"),
    ("email", Value.text("missing"), "Email", `"missing"`),
    ("country", Value.text("FR"), "Country", `"France"`),
  )

  differs = Condition.field(name, :not_equal(value))
  expect sentence_of(drafted(differs, sample_table(), :two_valued))
    == "{subject} is missing or is not {shown}."
  expect sentence_of(drafted(differs, sample_table(), :sql))
    == "{subject} is present and is not {shown}."
}

test "a negated bound on a date lets a missing one through only in two-valued logic" {
  not_new = Condition.negated(:field("joined", :at_least(new_year)))
  expect sentence_of(drafted(not_new, sample_table(), :two_valued))
    == "Joining date is missing or is before 2027-01-01."
  expect sentence_of(drafted(not_new, sample_table(), :sql)) == "Joining date is before 2027-01-01."
}
