import ../tests/helpers/fields { choice_of, with_check, with_phrase }
import ../tests/helpers/quote_marks { quote_marks }
import ./phrases { CheckPhrases, PhraseTable, Unit }

const status = Field { name: "status", subject: "status", kind: :text, prefers_plain_labels: true }

const age_at_entry = Field {
  name: "age",
  subject: "age at entry",
  kind: :number(Unit {}),
  phrases: Map.of_pairs([(Phrase.more_than, Text("exceeds <value>"))]),
  checks: [CheckPhrases { name: "proved", passes: "has proof", does_not_pass: "lacks proof" }],
}

fn is_plain(label: Str, field: Field = status) -> Bool {
  choice = Field { ..field, kind: choice_of(label, "other") }
  codes = PhraseTable([choice, age_at_entry]).plain_codes("status").keys()
  expect codes.has("B")
  codes.has("A")
}

test "a label with any joiner or quote mark is quoted" {
  joiners = "and or nor but either neither both unless except OR , ; & o\u{ad}r \u{ff4f}\u{ff52}"
  joiner = each(joiners.words().map(word => Text(word)) + quote_marks.map(mark => "{mark}"))
  expect not is_plain("red {joiner} amber")
}

test "a label that reads as a built-in phrase is quoted" {
  label = each("missing", "present", "not employed", "not missing", "one of us", "none of these")
  expect not is_plain(label)
  expect not is_plain("is {label}")
}

test "case, spacing, punctuation and what doesn't show can't hide a phrase" {
  expect not is_plain(
    each(
      "Missing",
      " missing ",
      "missing.",
      "(missing)",
      "-- MISSING --",
      "mis\u{ad}sing",
      "\u{ff4d}issing",
      "Not\u{a0}stated",
      "not ?",
    )
  )
}

test "a label with the word 'missing' is quoted, even if the field is never missing" {
  label = each(
    "missing in action",
    "non-missing",
    "data_MISSING",
    "mis\u{ad}sing data",
    "\u{ff4d}issing data",
  )
  expect not is_plain(label, each(status, Field { ..status, can_be_missing: false }))
}

test "a label that only resembles a phrase is plain" {
  expect is_plain(
    each(
      "notary",
      "non-resident",
      "none",
      "one",
      "presenter",
      "dismissing",
      "missingness",
      "absent",
      "Isle of Man",
      "Andorra",
      "St. Lucia",
      "U.S.",
      "A+",
      "+",
      "2",
      "at least 5 years",
    )
  )
}

test "a built-in phrase counts even if it's replaced, or the field is never missing" {
  expect not is_plain(
    "missing",
    each(
      with_phrase(status, :missing, "wasn't given"),
      with_phrase(status, :equal, "equals <value>"),
      Field { ..status, can_be_missing: false },
    ),
  )
}

test "a label that reads as one of the field's own phrases is quoted" {
  (label, field) = each(
    ("unknown", with_phrase(status, :missing, "is unknown")),
    ("unknown", with_phrase(status, :missing, "is blank or unknown")),
    ("blank", with_phrase(status, :missing, "is blank or unknown")),
    ("known", with_phrase(status, :present, "is given and known")),
    ("wasn't given", with_phrase(status, :missing, "wasn't given")),
    ("other than new", with_phrase(status, :not_equal, "is other than <value>")),
    ("non-resident", with_phrase(status, :not_equal, "is non-<value>")),
    ("verified", with_check(status, "is verified", "is unverified")),
    ("unverified", with_check(status, "is verified", "is unverified")),
    ("pending rev", with_check(status, "is pending rev.", "is done")),
    ("at least Gold", with_check(status, "is at least <value>", "is below <value>")),
    ("Gold at best", with_check(status, "is <value> at best", "beats <value>")),
    ("borders Spain", with_check(status, "borders <value>", "does not border <value>")),
    ("no pets", with_check(status, "allows <value>", "allows no <value>")),
  )

  expect is_plain(label)
  expect not is_plain(label, field)
}

test "the table's own phrases count as a field's do" {
  field = Field { ..status, kind: :choice(Map.of_pairs([("A", Text("unknown"))])) }
  phrase_table = PhraseTable([field], Map.of_pairs([(Phrase.missing, Text("is unknown"))]))
  expect not phrase_table.plain_codes("status").has("A")
}

test "a label is quoted if a list that has it could spell a phrase" {
  unmarked = with_phrase(status, :one_of, "is <values>")
  label = each("red", "amber")
  expect not is_plain(label, with_check(unmarked, "is red or amber", "is green"))
  expect is_plain(label, with_check(status, "is red or amber", "is green"))
  expect not is_plain("better", with_check(status, "is <value> or better", "is below <value>"))
}

test "a label that says something of a field is quoted" {
  expect not is_plain(
    each(
      "age at entry is under 18",
      "Age at Entry exceeds 65",
      "your age at entry lacks proof",
      "new (status is old)",
      "new. Age at entry is 5",
    )
  )
}

test "a label that only names a field is plain" {
  expect is_plain(each("age at entry", "age at entry limit", "status quo", "wage at entry is low"))
}

test "a label is quoted if it ends like a heading, or like a sentence with another label" {
  expect not is_plain(each("other.", "Other. ", "as follows:"))
  expect is_plain(each("others.", "other!", "16:9"))
}
