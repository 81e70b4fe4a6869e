// Finds the words in a phrase table that could be mistaken for the condition's own grouping.

import ../logic/condition { Comparison }
import ./phrases { Field, high_slot, low_slot, values_slot }
import ./spelling { letter_runs, undisguised }
import ./wording { is_quote_mark, template_for }

// A list has an "or" of its own, which its "one of" or "none of" marks. A loose phrase has a joiner
// that nothing marks, as "is red or amber" does, so it never shares a line with another.
pub type Form = plain | list | loose

const grouping_words: List<Text> = [
  "and", "or", "nor", "but", "either", "neither", "both", "unless", "except",
]

pub fn form_of(field: Field, comparison: Comparison) -> Form {
  claim (result is :loose) == has_unmarked_joiner(field, comparison)
  claim if result is not :loose {
    (result is :list) == (comparison is :one_of(_) | :none_of(_))
  }

  template = template_for(field, comparison)
  if could_group(field.subject) or has_loose_unit(field) { return :loose }

  match comparison {
    :one_of(_) | :none_of(_) => if marks_its_list(template) and not could_group(template) {
      :list
    } else {
      :loose
    }
    :between(_, _) => if could_group(without_range_joiner(template)) { :loose } else { :plain }
    else => if could_group(template) { :loose } else { :plain }
  }
}

// Whether the line for this comparison has something that could group, and nothing to mark it.
pub spec fn has_unmarked_joiner(field: Field, comparison: Comparison) -> Bool {
  if could_group(field.subject) { return true }
  if field.kind is :number(unit) {
    if could_group(unit.before) or could_group(unit.after) { return true }
    if unit.after_one is some(words) and could_group(words) { return true }
  }

  template = template_for(field, comparison)
  match comparison {
    :between(_, _) => could_group(without_range_joiner(template))
    :one_of(_) | :none_of(_) => could_group(template)
      or not (template.contains(" one of <values>")
        or template.contains(" any of <values>")
        or template.contains(" none of <values>"))
    else => could_group(template)
  }
}

// "Of" isn't enough by itself, as "is a citizen of" shows.
fn marks_its_list(template: Str) -> Bool {
  ["one", "any", "none"].any(count => template.contains(" {count} of {values_slot}"))
}

fn has_loose_unit(field: Field) -> Bool {
  :number(unit) = field.kind else return false
  could_group(unit.before)
    or could_group(unit.after)
    or (unit.after_one is some(words) and could_group(words))
}

// In "between 1 and 5", the "between" marks the "and".
fn without_range_joiner(template: Str) -> Text {
  (start, rest) = template.cut_text("between {low_slot}")
  (middle, end) = (rest else return template).cut_text(" and {high_slot}")
  "{start} {middle} {end else ""}"
}

// A joiner still counts if it has a soft hyphen inside it, or is typed in full-width letters.
pub fn could_group(words: Str) -> Bool {
  has_joiner(words) or (not words.bytes.is_ascii() and has_joiner(undisguised(words)))
}

// A quote mark counts, since it could make the rest of the line look like a value.
fn has_joiner(words: Str) -> Bool {
  words.chars.any(char => char is ',' | '、' | ';' | '&' or is_quote_mark(char))
    or letter_runs(words)
      .any(word => grouping_words.any(joiner => word.equals_no_case_ascii(joiner)))
}
