// When a marked group says "is" once, and when each of its parts says its own.

import plainwords {
  Bound, Check, CheckPhrases, Comparison, Condition, Field, Phrase, PhraseTable, Unit, explain,
}
import ./helpers/conditions { french, june, march, n }
import ./helpers/fields { country, number_field, with_phrase }

// Each check is named by its phrase.
fn number_with(name: Str, phrases: List<Text>) -> Field {
  checks =
    phrases.map(words => CheckPhrases { name: words, passes: words, does_not_pass: "un{words}" })
  Field { ..number_field(name), checks }
}

fn passes(words: Str, operand: Int) -> Comparison {
  :passes(Check { name: words, operand: if words.contains("<value>") { n(operand) } else { none } })
}

fn say_either(field: Field, parts: List<Comparison>) -> Text {
  group = Condition.any_of(parts.map(part => Condition.field(field.name, part)))
  "{explain(:all_of([group, french]), PhraseTable([field, country]), :two_valued)}"
}

const digits = "is <value> digits long"

test "a check's last words don't seem to cover a bound" {
  reference = number_with("reference", [digits])
  expect say_either(reference, [:less_than(n(5)), passes(digits, 8)])
    == `Reference either is less than 5 or is 8 digits long, and country is "France".`
  expect say_either(reference, [:missing, passes(digits, 8)])
    == `Reference is either missing or 8 digits long, and country is "France".`
}

test "a check's last words don't seem to cover a single value" {
  overdue = "is more than <value> days overdue"
  expect say_either(number_with("balance", [overdue]), [:equal(n(0)), passes(overdue, 30)])
    == `Balance either is 0 or is more than 30 days overdue, and country is "France".`
}

// What a reader finds in a phrase.
type Reading = no_value | ends_with_value | words_after_value

const readings: List<(Text, Reading)> = [
  ("is odd", :no_value),
  ("is on the list", :no_value),
  ("is near <value>", :ends_with_value),
  ("is approx. <value>.", :ends_with_value),
  ("is close (to <value>) ", :ends_with_value),
  ("is like <value>\u{200b}", :ends_with_value),
  ("is over 18", :ends_with_value),
  ("is over 1.5", :ends_with_value),
  ("is as of 2027-03-01", :ends_with_value),
  ("is at most <value> digits long", :words_after_value),
  ("is over <value>kg", :words_after_value),
  ("is up <value>%", :words_after_value),
  ("is rated <value>/10", :words_after_value),
  ("is due <value> (net)", :words_after_value),
  ("is over 30 days overdue", :words_after_value),
  ("is over 5kg", :words_after_value),
  ("is under \u{ff15} 年", :words_after_value),
  ("is within 3 miles of <value>", :words_after_value),
  ("is within <value> km of depot 7", :words_after_value),
]

test "two checks share their 'is' unless the words after one's value could cover the other's" {
  ((first, one), (second, other)) = (each(readings), each(readings))
  if first == second { return }

  text = say_either(number_with("code", [first, second]), [passes(first, 1), passes(second, 2)])
  could_cover = not [one, other].has(:no_value) and [one, other].has(:words_after_value)
  expect text.starts_with(if could_cover { "Code either is " } else { "Code is either " })
}

const code = number_field("code")

test "a replaced phrase's last words count as a check's do" {
  expect say_either(with_phrase(code, :more_than, "is over <value> net"), [
    :equal(n(1)),
    :more_than(n(5)),
  ]) == `Code either is 1 or is over 5 net, and country is "France".`
}

test "'both' says each 'is' too, even before a list" {
  field = with_phrase(code, :none_of, "is none of <values> net")
  rule = Condition.all_of([:field("code", :at_least(n(1))), :field("code", :none_of([n(2), n(3)]))])
  expect explain(:any_of([rule, french]), PhraseTable([field, country]), :sql)
    == :sentence(`Code both is at least 1 and is none of 2 or 3 net, or country is "France".`)
}

const teens = Comparison.between(
  Bound { value: n(13), is_included: true },
  Bound { value: n(19), is_included: true },
)

test "a range is one value, and built-in words and units still share their 'is'" {
  (field, words) = each(
    (code, "is either 1 or between 13 and 19 inclusive"),
    (
      with_phrase(code, :between_including_both, Phrase.between_including_both.usual),
      "is either 1 or between 13 and 19 inclusive",
    ),
    (
      Field { ..code, kind: :number(Unit { after: " kg" }) },
      "is either 1 kg or between 13 kg and 19 kg inclusive",
    ),
    (
      with_phrase(code, :between_including_both, "is from <low> through <high>"),
      "is either 1 or from 13 through 19",
    ),
    (
      with_phrase(code, :between_including_both, "is from <low> through <high> net"),
      "either is 1 or is from 13 through 19 net",
    ),
  )

  expect say_either(field, [:equal(n(1)), teens]) == "Code {words}, and country is \"France\"."
}

test "a date's last words share their 'is' only while they're the built-in ones" {
  joined = Field { name: "joined", subject: "joining date", kind: :date }
  parts: List<Comparison> = [:less_than(march), :at_least(june)]

  same = with_phrase(joined, :at_least, "is <value> at the earliest")
  expect say_either(each(joined, same), parts)
    == `Joining date is either before 2027-03-01 or 2027-06-01 at the earliest, and country is "France".`

  expect say_either(with_phrase(joined, :at_least, "is <value> at the soonest"), parts)
    == `Joining date either is before 2027-03-01 or is 2027-06-01 at the soonest, and country is "France".`
}

test "a range that begins with either of its ends isn't put beside another value" {
  (template, words) =
    each(("is <low> to <high>", "13 to 19"), ("is <high> down to <low>", "19 down to 13"))
  expect say_either(with_phrase(code, :between_including_both, template), [:equal(n(1)), teens])
    == "Code either is 1 or is {words}, and country is \"France\"."
}
