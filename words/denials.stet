// Finds the phrases that a reader could take to be true of a missing value, as some take "is not".

import ../logic/condition { Comparison }
import ../logic/predicate { Predicate }
import ./phrases { Field }
import ./spelling { any_word_with_apostrophes, key_ignoring_width }
import ./wording { has_own_words, template_for }

const denying_words: List<Text> = ["not", "no", "never", "cannot"]

// Whether such a reader would expect a missing value to pass, going by the field's own words as
// well as by the comparisons that they stand for.
pub fn sounds_true_of_missing(predicate: Predicate, field: Field) -> Bool {
  claim terminates

  match predicate {
    :leaf(comparison) =>
      comparison.answer_if_missing(:two_valued) == true or is_worded_as_denial(field, comparison)
    :group(:all_of, parts) => parts.all(part => sounds_true_of_missing(part, field))
    :group(:any_of, parts) => parts.any(part => sounds_true_of_missing(part, field))
  }
}

// "Is not blank" says outright what happens to a missing value.
fn is_worded_as_denial(field: Field, comparison: Comparison) -> Bool {
  comparison is not :missing | :present
    and has_own_words(field, comparison)
    and has_denial(template_for(field, comparison))
}

fn has_denial(template: Str) -> Bool {
  // This runs for each comparison, and most phrases can be ruled out without finding their words.
  if template.bytes.is_ascii() {
    lower = template.lower_ascii()
    if not lower.contains("n't") and not denying_words.any(word => lower.contains(word)) {
      return false
    }
  }

  any_word_with_apostrophes(key_ignoring_width(template), word => {
    denying_words.has(word) or word.ends_with("n't")
  })
}
