import ../logic/condition { Condition }
import ../tests/helpers/conditions { n }
import ../tests/helpers/sample_table { sample_table }
import ./draft { drafted }

fn outline(condition: Condition) -> Text {
  indented(outline_of(drafted(condition, sample_table(), :two_valued)))
}

test "each group has a heading, and each subject is stated once" {
  condition = Condition.all_of([
    :any_of([:field("score", :more_than(n(7))), :field("country", :equal(:text("FR")))]),
    :negated(:field("age", :at_least(n(18)))),
  ])

  expect outline(condition) == """
    All of these are true:
    - age is missing or is less than 18
    - at least one of these is true:
      - score is more than 7
      - country is "France"
    """
}

test "a field that can't be missing is never said to be missing or present" {
  expect outline(:negated(:field("score", :at_least(n(7))))) == "Score is less than 7"
  expect outline(:field("score", :not_equal(n(7)))) == "Score is not 7"
  expect outline(:field("score", :present)) == "Every case matches"
  expect outline(:field("score", :missing)) == "No case matches"
}

test "what can't be said of a subject on one line is listed under it" {
  gap = Condition.any_of([:field("score", :less_than(n(1))), :field("score", :more_than(n(5)))])
  expect outline(:all_of([gap, :field("score", :none_of([n(0), n(9)]))])) == """
    For score, at least one of these is true:
    - all of these are true:
      - is less than 1
      - is not 0
    - all of these are true:
      - is more than 5
      - is not 9
    """
}
