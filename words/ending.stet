// Finds the application's words after a phrase's value, since a reader could take them to be about
// a value in a neighboring phrase too.

import unicode
import ../logic/condition { Comparison }
import ./phrases { Field, high_slot, low_slot, value_slot, values_slot }
import ./spelling { visible }
import ./wording { has_own_words, template_for }

// A phrase's own digits count as a value, so "is 3 digits long" has `own_words`. The last words of
// a built-in phrase, such as "inclusive", count as part of its value.
pub type Ending = no_value | value | own_words

pub fn ending_of(field: Field, comparison: Comparison) -> Ending {
  if not has_own_words(field, comparison) {
    return if comparison is :missing | :present { :no_value } else { :value }
  }

  template = with_one_slot(visible(template_for(field, comparison)))
  rest = after_first_value(template) else return :no_value
  if rest.chars.all(char => char.is_space() or char is '.' | ')' | ']') {
    :value
  } else {
    :own_words
  }
}

// Returns none if the phrase has no value.
fn after_first_value(template: Str) -> Str? {
  (before, after) = template.cut_text(value_slot)
  (_, from_digit) = unicode.split_prefix_where(before, char => not unicode.is_digit(char))
  if from_digit.is_empty() { return after }

  from_number = template[before.size - from_digit.size..]
  unicode.split_prefix_where(
    from_number,
    char => unicode.is_digit(char) or char is '.' | '-' | ':',
  ).1
}

// A list counts as one value, and so does a range with all that's between its ends.
fn with_one_slot(take template: Text) -> Text {
  if not template.contains(values_slot) and not template.contains(low_slot) { return template }
  same = template
    .replace(values_slot, value_slot)
    .replace(low_slot, value_slot)
    .replace(high_slot, value_slot)
  [before, _, after] = same.split_text(value_slot) else return same
  "{before}{value_slot}{after}"
}
