import ../logic/condition { Check, Comparison, Condition }
import ../tests/helpers/conditions { adult, check_of, june, march, n }
import ../tests/helpers/fields { number_field, with_check, with_phrase }
import ../tests/helpers/sample_table { sample_table }
import ./draft { drafted }
import ./phrases { Field, PhraseTable, Unit }

const in_france = Condition.field("country", :equal(:text("FR")))
const nearby = Condition.field("country", :one_of([:text("FR"), :text("ES")]))
const good = Condition.field("score", :more_than(n(7)))
const in_debt = Condition.field("balance", :less_than(n(0)))

fn sentence(condition: Condition) -> Text? {
  sentence_of(drafted(condition, sample_table(), :two_valued))
}

test "one joiner needs no marker" {
  expect sentence(:all_of([adult, in_france, good, :field("age", :at_most(n(65)))]))
    == `Age is between 18 and 65 inclusive, country is "France", and score is more than 7.`
  expect sentence(:negated(adult)) == "Age is missing or is less than 18."
  expect sentence(:any_of([:negated(adult), good]))
    == "Age is missing or is less than 18, or score is more than 7."
}

test "a subgroup is marked, and goes last" {
  expect sentence(:all_of([:any_of([in_france, good]), adult]))
    == `Age is at least 18, and either country is "France" or score is more than 7.`
  expect sentence(:any_of([:all_of([in_france, good]), adult]))
    == `Age is at least 18, or both country is "France" and score is more than 7.`
}

test "a group about one subject is marked, and ends at the next subject" {
  expect sentence(:all_of([:negated(adult), :negated(in_france), good]))
    == `Age is either missing or less than 18, and country is either missing or not "France", and score is more than 7.`
  expect sentence(:all_of([:negated(:field("email", :passes(check_of("contains", "@")))), good]))
    == `Email either is missing or does not contain "@", and score is more than 7.`
}

test "the words after one value can't be taken to cover another" {
  from_june = Condition.field("joined", :at_least(june))
  expect sentence(:all_of([:any_of([:field("joined", :equal(march)), from_june]), good]))
    == "Joining date either is 2027-03-01 or is 2027-06-01 at the earliest, and score is more than 7."
  expect sentence(:all_of([:any_of([:field("joined", :missing), from_june]), good]))
    == "Joining date is either missing or 2027-06-01 at the earliest, and score is more than 7."
}

test "a list of values is set apart from what follows it" {
  expect sentence(:all_of([nearby, adult]))
    == `Country is one of "Spain" or "France", and age is at least 18.`
  expect sentence(:all_of([adult, :any_of([good, nearby])]))
    == `Age is at least 18, and either score is more than 7 or country is one of "Spain" or "France".`
}

test "there's no sentence where a group's end wouldn't show" {
  expect sentence(:all_of([:any_of([adult, in_france]), :any_of([good, in_debt])])) is none
  expect sentence(:all_of([adult, :any_of([in_france, :all_of([good, in_debt])])])) is none
  expect sentence(:any_of([adult, :all_of([in_france, good, in_debt])])) is none
  expect sentence(:all_of([good, :any_of([:negated(adult), in_france])])) is none
  expect sentence(:all_of([adult, :any_of([nearby, good])])) is none
}

test "a condition that's always true or always false says so" {
  expect sentence(:any_of([adult, :negated(adult)])) == "Every case matches."
  expect sentence(:all_of([adult, :negated(adult)])) == "No case matches."
}

expect capitalized("âge is 3") == "Âge is 3"
expect capitalized("iPhone model is 3") == "iPhone model is 3"

test "a sentence ends with one full stop, whoever's words come last" {
  words = each("approx", "approx.", "sq. ft", "sq. ft.")
  plain = number_field("area")
  (field, comparison) = each<(Field, Comparison)>(
    (Field { ..plain, kind: :number(Unit { after: " {words}" }) }, :at_least(n(2))),
    (Field { ..plain, kind: :number(Unit { after_one: " {words}" }) }, :one_of([n(0), n(1)])),
    (with_phrase(plain, :present, "is in {words}"), :present),
    (with_check(plain, words, "no"), :passes(Check { name: "own" })),
  )

  text = sentence_of(drafted(:field("area", comparison), PhraseTable([field]), :sql))
    else panic("one comparison is always a sentence")
  expect text.ends_with(" {words.trim_suffix(".")}.")
}
