import ../logic/condition { Condition }
import ./draft { drafted }
import ./sample_table { n, sample_table }

fn outline(condition: Condition) -> Text {
  indented(outline_of(drafted(condition, sample_table(), :two_valued)))
}

test "each group has a heading, and each subject is stated once" {
  condition = Condition.all_of([
    :any_of([:field("score", :more_than(n(7))), :field("country", :equal(:text("FR")))]),
    :negated(:field("age", :at_least(n(18)))),
  ])

  expect outline(condition) == """
    All of these are true:
    - for age, at least one of these is true:
      - is missing
      - is less than 18
    - at least one of these is true:
      - score is more than 7
      - country is "France"
    """
}

test "a field that can't be missing is never said to be missing or present" {
  expect outline(:negated(:field("score", :at_least(n(7))))) == "Score is less than 7"
  expect outline(:field("score", :not_equal(n(7)))) == "Score is not 7"
  expect outline(:field("score", :present)) == "Every case matches"
  expect outline(:field("score", :missing)) == "No case matches"
}

expect capitalized("âge is 3") == "Âge is 3"
expect capitalized("iPhone model is 3") == "iPhone model is 3"
