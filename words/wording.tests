import time
import ../logic/condition { Check }
import ../logic/value { Bound }
import ../tests/helpers/conditions { Cents, Thousandths, check_of, n }
import ../tests/helpers/quote_marks { quote_marks }
import ../tests/helpers/sample_table { sample_table }

fn say(name: Str, comparison: Comparison) -> Text {
  phrase_table = sample_table()
  worded(phrase_table.field(name) else panic("no such field"), comparison)
}

fn ages(includes_low: Bool, includes_high: Bool) -> Text {
  low = Bound { value: n(18), is_included: includes_low }
  say("age", :between(low, Bound { value: n(65), is_included: includes_high }))
}

test "each bound says whether it's included" {
  expect say("age", :less_than(n(18))) == "is less than 18"
  expect say("age", :at_most(n(18))) == "is at most 18"
  expect say("age", :more_than(n(18))) == "is more than 18"
  expect say("age", :at_least(n(18))) == "is at least 18"
  expect ages(true, true) == "is between 18 and 65 inclusive"
  expect ages(true, false) == "is between 18 (included) and 65 (excluded)"
  expect ages(false, true) == "is between 18 (excluded) and 65 (included)"
  expect ages(false, false) == "is between 18 (excluded) and 65 (excluded)"
}

test "dates have their own words for bounds" {
  day = Value.date(time.Date.of(2027, 3, 1) else panic("that's a date"))
  expect say("joined", :less_than(day)) == "is before 2027-03-01"
  expect say("joined", :at_most(day)) == "is 2027-03-01 at the latest"
  expect say("joined", :more_than(day)) == "is after 2027-03-01"
  expect say("joined", :at_least(day)) == "is 2027-03-01 at the earliest"
}

test "a number has its unit, and keeps all of its digits" {
  expect say("balance", :equal(Value.decimal(Cents.units(-950)))) == "is -$9.50"
  expect say("balance", :equal(Value.decimal(Thousandths.units(9999)))) == "is $9.999"
  expect say("stay", :one_of([n(1), n(2), n(1000)]))
    == "is one of 1 night, 2 nights, or 1000 nights"
}

test "only exactly 1 takes the singular unit" {
  digits = each("-1", "0", "10", "11", "21", "101")
  expect say("stay", :equal(n(digits.to_int() else panic("that's a number"))))
    == "is {digits} nights"
  expect say("stay", :equal(Value.decimal(Cents.units(150)))) == "is 1.5 nights"
}

test "a unit that looks like a placeholder isn't filled in" {
  field = Field { name: "tag", subject: "tag", kind: :number(Unit { after: " <low><high>" }) }
  ends = [1, 2].map(number => Bound { value: n(number), is_included: true })
  expect worded(field, :between(ends[0], ends[1]))
    == "is between 1 <low><high> and 2 <low><high> inclusive"
}

test "a choice is shown by its label" {
  expect say("country", :none_of([:text("FR"), :text("TT")]))
    == `is none of "France" or "Trinidad and Tobago"`
  expect say("country", :passes(check_of("borders", "ES"))) == `borders "Spain"`
}

test "a check uses the application's words" {
  expect say("email", :does_not_pass(check_of("contains", "<value>")))
    == `does not contain "<value>"`
  expect say("email", :passes(Check { name: "contains", operand: n(7) })) == "contains 7"
  expect say("email", :passes(Check { name: "verified" })) == "is verified"
}

test "a text can't end its quote or its line, or hide a character" {
  expect quoted(`a" or "b\`) == `"a\" or \"b\\"`
  expect quoted("a” or “b") == `"a\” or \“b"`
  expect quoted("a\n- b\u{202e}\u{200b}") == `"a\n- b\u{202e}\u{200b}"`
  expect quoted("") == `""`
}

test "every kind of quote mark is escaped" {
  mark = each(quote_marks)
  expect quoted("a{mark}b") == "\"a\\{mark}b\""
  expect quoted_label("a{mark}b\\") == "\"a\\{mark}b\\\\\""
}

// Every character that shows as nothing or as a gap, other than the ordinary space.
fn unicode_blanks() -> List<Char> {
  var found = List<Char>()
  for code in 0x21..0xe1000 {
    char = Char.of(u32(code)) else continue
    is_blank_braille = code == 0x2800
    if unicode.is_default_ignorable(char) or char.is_space() or is_blank_braille {
      found.push(char)
    }
  }

  found
}

test "nothing can hide in or beside a word of an alphabet that has no use for it" {
  blanks = unicode_blanks()
  expect blanks.size > 4000

  (before, after) = each(
    ("", ""),
    ("", "admin"),
    ("ad", "min"),
    ("José", ""),
    ("Jose\u{301}", ""),
    ("route 66", ""),
    ("Москва", ""),
    ("Αθήνα", ""),
    ("東京 office", ""),
  )

  for blank in blanks {
    expect not quoted("{before}{blank}{blank}{after}").chars.any(char => char == blank)
  }
}

test "the invisible characters that scripts and emoji need are left alone" {
  text = each(
    "\u{645}\u{6cc}\u{200c}\u{631}\u{648}\u{645}",  // Persian.
    "\u{d05}\u{d35}\u{d28}\u{d4d}\u{200d}",         // Malayalam.
    "\u{795e}\u{fe00}",                             // A variant of a Chinese character.
    "山田\u{3000}太郎",
    "I \u{2764}\u{fe0f}\u{200d}\u{1f525} it",  // A heart on fire.
    "1\u{fe0f}\u{20e3}",                       // A key with a 1 on it.
  )

  expect quoted(text) == "\"{text}\""
}

test "a label keeps its own spacing" {
  label = each("10\u{a0}kg", "Auf\u{200c}lage", "Bundes\u{ad}land")
  field = Field { name: "size", subject: "size", kind: :choice(Map.of_pairs([("A", Text(label))])) }
  expect worded(field, :equal(:text("A"))) == "is \"{label}\""
}

test "different texts are quoted differently, on one line" (a: Text, b: Text) {
  expect (quoted(a) == quoted(b)) == (a == b)
  expect not quoted(a).chars.any(char => char.is_unsafe_to_print())
}
