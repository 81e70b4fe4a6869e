// Finds the phrases that a reader could take to be true of a missing value, as some take "is not".

import ../logic/condition { Comparison }
import ../logic/missing { Words }
import ./phrases { Field }
import ./spelling { any_word_with_apostrophes, key_ignoring_width }
import ./wording { has_own_words, template_for }

const denying_words: List<Text> = ["not", "no", "never", "cannot"]

pub data FieldWords { field: read Field }

pub FieldWords is Words {
  fn is_denial(self, comparison: Comparison) -> Bool {
    has_own_words(@field, comparison) and has_denial(template_for(@field, comparison))
  }
}

fn has_denial(template: Str) -> Bool {
  // This runs for each comparison, and most phrases can be ruled out without finding their words.
  if template.bytes.is_ascii() {
    lower = template.lower_ascii()
    if not lower.contains("n't") and not denying_words.any(word => lower.contains(word)) {
      return false
    }
  }

  any_word_with_apostrophes(key_ignoring_width(template), word => {
    denying_words.has(word) or word.ends_with("n't")
  })
}
