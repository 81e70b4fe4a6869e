// Decides whether a marked group says "is" once. "Is either missing or 5" reads better than "either
// is missing or is 5", but under one "is", the words around one value can seem to cover another.

import unicode
import ../logic/condition { Comparison }
import ./draft { Draft }
import ./phrases { Field, high_slot, low_slot, value_slot, values_slot }
import ./spelling { visible }
import ./wording { has_own_words, template_for }

// Where a phrase has its value: whether that's in the word after "is", as in "is $<low> up", and
// whether the application's own words go on after it. A built-in phrase's last words, such as
// "inclusive", count as part of its value.
pub data ValuePlace { is_first: Bool, has_words_after: Bool }

pub fn can_share_is(parts: [Draft]) -> Bool {
  var places = List<ValuePlace>()
  for part in parts {
    :phrase(phrasing) = part else return false
    if not phrasing.words.starts_with("is ") { return false }
    if phrasing.value_place is some(place) { places.push(place) }
  }

  // In "is either May 1 or June 1 at the earliest", the last words could be about both dates.
  are_side_by_side = places.count(place => place.is_first) > 1

  // "Is either less than 5 or 8 digits long" would read as "less than 5 digits long". That works
  // forward too, as in "is either 8 digits long or over 12".
  could_cover_another = places.size > 1 and places.any(place => place.has_words_after)

  not are_side_by_side and not could_cover_another
}

// Returns none if the phrase has no value.
pub fn value_place_of(field: Field, comparison: Comparison) -> ValuePlace? {
  template = template_for(field, comparison)

  // A list begins with words such as "one of", so it's never first.
  is_first = comparison is not :one_of(_) | :none_of(_) and has_value_after_is(template)
  if has_own_words(field, comparison) {
    after = try after_first_value(visible(template))
    has_words_after = after.chars.any(char => not char.is_space() and char is not '.' | ')' | ']')
    return ValuePlace { is_first, has_words_after }
  }

  if comparison is :missing | :present { return none }
  ValuePlace { is_first, has_words_after: false }
}

fn has_value_after_is(template: Str) -> Bool {
  rest = template.strip_prefix("is ") else return false
  (_, from_word) = unicode.split_prefix_where(rest, char => char.is_space())
  (word, _) = unicode.split_prefix_where(from_word, char => not char.is_space())

  // A range may begin with its high end.
  after_first_value(word.replace(high_slot, value_slot)) is not none
}

// Returns none if the words have no value. Their own digits count as one, as in "is 3 digits long".
fn after_first_value(take words: Text) -> Text? {
  whole = with_one_slot(words)
  (before, after) = whole.cut_text(value_slot)
  (_, from_digit) = unicode.split_prefix_where(before, char => not unicode.is_digit(char))
  if from_digit.is_empty() { return try after }

  from_number = whole[before.size - from_digit.size..]
  unicode.split_prefix_where(
    from_number,
    char => unicode.is_digit(char) or char is '.' | '-' | ':',
  ).1
}

// A list counts as one value, and so does a range with all that's between its ends.
fn with_one_slot(take template: Text) -> Text {
  if not template.contains(values_slot) and not template.contains(low_slot) { return template }
  same = template
    .replace(values_slot, value_slot)
    .replace(low_slot, value_slot)
    .replace(high_slot, value_slot)
  [before, _, after] = same.split_text(value_slot) else return same
  "{before}{value_slot}{after}"
}
