// Puts one comparison into words, such as "is at least $9.50".

import unicode
import ../logic/condition { Comparison }
import ../logic/value { Number, Value }
import ./labels { reads_as_number_or_date }
import ./phrases { Field, Phrase, PhraseTable, Unit, high_slot, low_slot, value_slot, values_slot }
import ./spelling { read_alike }

// The comparison has to have passed `vet`. A label is quoted unless its code is in `plain_codes`.
pub fn worded(field: Field, comparison: Comparison, plain_codes: Set<Text> = Set()) -> Text {
  template = template_for(field, comparison)
  match comparison {
    :missing | :present => template
    :equal(value)
        | :not_equal(value)
        | :less_than(value)
        | :at_most(value)
        | :more_than(value)
        | :at_least(value) => {
      template.replace(value_slot, shown(field, value, plain_codes))
    }
    :one_of(values) | :none_of(values) => {
      template.replace(
        values_slot,
        series(values.map(value => shown(field, value, plain_codes)), "or"),
      )
    }
    :between(low, high) => {
      // Splitting first keeps a placeholder from being found in what was put in for the other.
      pieces = template.split_text(low_slot)
        .map(piece => piece.replace(high_slot, shown(field, high.value, plain_codes)))
      pieces.join(shown(field, low.value, plain_codes))
    }
    :passes(check) | :does_not_pass(check) => match check.operand {
      // An operand needn't be in the field's unit, as in "has <value> digits".
      some(:number(number)) => template.replace(value_slot, number.digits())
      some(operand) => template.replace(value_slot, shown_operand(field, operand, plain_codes))
      none => template
    }
  }
}

// Says what value a case has. Unlike a rule, a case may use a code that the choice doesn't list.
pub fn worded_value(field: Field, value: Value, plain_codes: Set<Text>) -> Text {
  if field.kind is :choice(labels) and value is :text(code) and not labels.has(code) {
    return "has the unlisted code {quoted(code)}"
  }

  worded(field, :equal(value), plain_codes)
}

pub fn template_for(field: Field, comparison: Comparison) -> Str {
  match comparison {
    :missing => field.template(:missing)
    :present => field.template(:present)
    :equal(_) => field.template(:equal)
    :not_equal(_) => field.template(:not_equal)
    :one_of(_) => field.template(:one_of)
    :none_of(_) => field.template(:none_of)
    :less_than(_) => field.template(:less_than)
    :at_most(_) => field.template(:at_most)
    :more_than(_) => field.template(:more_than)
    :at_least(_) => field.template(:at_least)
    :between(low, high) => field.template(range_phrase(low.is_included, high.is_included))
    :passes(check) => field.check(check.name)?.passes else panic("the check was vetted")
    :does_not_pass(check) =>
      field.check(check.name)?.does_not_pass else panic("the check was vetted")
  }
}

// Whether the application chose the words for this comparison.
pub fn has_own_words(field: Field, comparison: Comparison) -> Bool {
  comparison is :passes(_) | :does_not_pass(_) or field.phrases.any((phrase, own) => {
    own == template_for(field, comparison) and own != field.built_in(phrase)
  })
}

table range_phrase(includes_low: Bool, includes_high: Bool) -> Phrase {
  true  | true  => :between_including_both
  true  | false => :between_including_low
  false | true  => :between_including_high
  false | false => :between_excluding_both
}

// Whatever phrases a table has, two bounds get phrases that read alike only if they have the same
// ends and include the same ones.
pub proof fn bounds_can_be_told_apart(
  phrase_table: PhraseTable,
  name: Text,
  a: Comparison,
  b: Comparison,
) {
  claim if phrase_table.field(name) is some(field)
      and included_ends(a) is some(ends_of_a)
      and included_ends(b) is some(ends_of_b) {
    read_alike(template_for(field, a), template_for(field, b)) == (ends_of_a == ends_of_b)
  }
}

// Whether a bound includes its low end, and its high end. An end that it lacks is none.
spec fn included_ends(comparison: Comparison) -> (Bool?, Bool?)? {
  match comparison {
    :less_than(_) => (none, false)
    :at_most(_) => (none, true)
    :more_than(_) => (false, none)
    :at_least(_) => (true, none)
    :between(low, high) => (low.is_included, high.is_included)
    else => none
  }
}

// Writes "a or b", or "a, b, or c".
pub fn series(items: [Text], conjunction: Str) -> Text {
  if items.size <= 2 { return items.join(" {conjunction} ") }
  "{items[..items.size - 1].join(", ")}, {conjunction} {items[items.size - 1]}"
}

fn shown(field: Field, value: Value, plain_codes: Set<Text>) -> Text {
  match (value, field.kind) {
    (:number(number), :number(unit)) => with_unit(number, unit)
    (:number(number), _) => number.digits()
    (:date(date), _) => "{date}"
    (:text(code), :choice(labels)) => {
      label = labels.get(code) else panic("the choice was vetted")
      if plain_codes.has(code) { label } else { quoted_label(label) }
    }
    (:text(text), _) => quoted(text)
  }
}

// An operand may be of any type, so here a label such as "2" could pass for a number.
fn shown_operand(field: Field, operand: Value, plain_codes: Set<Text>) -> Text {
  words = shown(field, operand, plain_codes)
  is_plain_label = operand is :text(code) and plain_codes.has(code)
  if is_plain_label and reads_as_number_or_date(words) { quoted_label(words) } else { words }
}

// There are no separators for thousands, since those would look like the commas of a list.
fn with_unit(number: Number, unit: Unit) -> Text {
  digits = number.digits(unit.min_places)
  after = if digits == "1" { unit.after_one else unit.after } else { unit.after }
  if digits.strip_prefix("-") is some(size) {
    "-{unit.before}{size}{after}"
  } else {
    "{unit.before}{digits}{after}"
  }
}

// A text is always quoted, and nothing in it can end the quote or the line. So a value such as
// "Trinidad and Tobago" or "missing" can't be read as part of the condition.
fn quoted(text: Str) -> Text {
  var out = "\"", may_need_shaping = false
  chars = text.char_list()
  for at, char in chars {
    is_keycap = char == '\u{fe0f}' and chars.get(at + 1) == '\u{20e3}'
    is_needed = is_keycap or (may_need_shaping and is_for_shaping(char))
    if char == '\n' {
      out.add(`\n`)
    } else if char.is_unsafe_to_print() or (is_invisible(char) and not is_needed) {
      out.add("\\u\{{Int(char).hex(4)}}")
    } else {
      push_escaping_quotes(edit out, char)
      script = unicode.script(char)
      if script is not :inherited {
        may_need_shaping = Int(char) > 0x7f and script is not :latin | :greek | :cyrillic
      }
    }
  }

  out + "\""
}

// A label needs fewer escapes, since a table has none with a line break, and no two that read
// alike.
fn quoted_label(label: Str) -> Text {
  var out = "\""
  for char in label.chars { push_escaping_quotes(edit out, char) }
  out + "\""
}

fn push_escaping_quotes(edit out: Text, char: Char) {
  if char == '\\' or is_quote_mark(char) { out.push('\\') }
  out.push_char(char)
}

// Whether a reader could take the character for the " that ends a text.
pub fn is_quote_mark(char: Char) -> Bool {
  match Int(char) {
    0x22 | 0x201c..=0x201f | 0x2e42 | 0x301d..=0x301f | 0xff02 => true  // Quotation marks.
    0x275d | 0x275e | 0x2760 | 0x1f676..=0x1f678 => true  // Their ornamental forms.
    0x2ba | 0x2033 | 0x2036 => true  // Double primes.
    0x2dd | 0x2ee | 0x2f5 | 0x2f6 => true  // Double accents and apostrophes.
    0x5f4 | 0x3003 => true  // The gershayim and the ditto mark.
    else => false
  }
}

// Whether the character shows as nothing, or could be taken for an ordinary space.
fn is_invisible(char: Char) -> Bool {
  is_blank_braille = char == '\u{2800}'
  unicode.is_default_ignorable(char) or (char.is_space() and char != ' ') or is_blank_braille
}

// Some scripts and emoji need joiners, variation selectors and the wide space.
fn is_for_shaping(char: Char) -> Bool { Int(char) is 0x200c | 0x200d | 0xfe00..=0xfe0f | 0x3000 }
