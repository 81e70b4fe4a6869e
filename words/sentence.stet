// Lays a draft out as a sentence, if that can be read in only one way.
//
// The top level has one joiner. A group with the other joiner begins with "either" or "both", and
// has to end where a reader can see it end: at the next subject, or at the end of the sentence.

import unicode
import ../logic/joiner { Joiner }
import ./draft { Draft }
import ./form { Form }
import ./wording { series }

pub fn sentence_of(draft: Draft) -> Text? { capitalized(try run_together(draft)) + "." }

// The words of the sentence, without its capital or its full stop.
pub fn run_together(draft: Draft) -> Text? {
  claim terminates

  match draft {
    :phrase(words, _) => words
    // allow(deep-input): it's no deeper than the tree that the caller built.
    :about(subject, inner) => "{subject} {try run_together(inner)}"
    :group(:all_of, []) => "every case matches"
    :group(:any_of, []) => "no case matches"
    :group(joiner, parts) => if has_loose_words(draft) { none } else { unmarked(joiner, parts) }
  }
}

fn has_loose_words(draft: Draft) -> Bool {
  match draft {
    :phrase(_, form) => form is :loose
    :about(_, inner) => has_loose_words(inner)
    :group(_, parts) => parts.any(has_loose_words)
  }
}

fn unmarked(joiner: Joiner, parts: [Draft]) -> Text? {
  // Nothing would show where a subgroup ends if more followed it, so there's room for one, last.
  subgroups = parts.filter(part => part is :group(_, _))
  if subgroups.size > 1 { return none }

  var items = List<Text>()
  for part in parts.filter(part => part is not :group(_, _)) + subgroups {
    items.push(try as_part_of(joiner, part))
  }

  // Items that have joiners of their own are set apart more firmly.
  if parts.all(part => single_form(part) == :plain) {
    series(items, joiner.word)
  } else {
    items.join(", {joiner.word} ")
  }
}

fn as_part_of(outer: Joiner, draft: Draft) -> Text? {
  match draft {
    :phrase(words, _) => words
    :about(subject, inner) => "{subject} {try as_part_of(outer, inner)}"
    :group(joiner, parts) => if joiner == outer {
      unmarked(joiner, parts)
    } else {
      marked(joiner, parts)
    }
  }
}

// A reader takes the first "or" after "either" to begin the last alternative. So each part is one
// comparison, and only the last may list values. "Both" can't introduce more than two.
fn marked(joiner: Joiner, parts: [Draft]) -> Text? {
  if joiner is :all_of and parts.size > 2 { return none }

  var items = List<Text>()
  for at, part in parts {
    form = try single_form(part)
    if form is :list and at < parts.size - 1 { return none }
    items.push(try run_together(part))
  }

  // "Is either missing or 5" reads better than "either is missing or is 5".
  if parts.all(part => part is :phrase(words, _) and words.starts_with("is ")) {
    return "is {joiner.marker} {series(items.map(item => Text(item.trim_prefix("is "))), joiner.word)}"
  }

  "{joiner.marker} {series(items, joiner.word)}"
}

// Returns none unless the draft is a single comparison.
fn single_form(draft: Draft) -> Form? {
  match draft {
    :phrase(_, form) => form
    :about(_, inner) => single_form(inner)
    :group(_, _) => none
  }
}

// A first word that has capitals of its own, such as "iPhone" or "pH", is left as it is.
pub fn capitalized(text: Str) -> Text {
  (first_word, _) = text.cut(' ')
  first = first_word.chars.first() else return text
  if first_word.chars.any(char => unicode.is_upper(char)) { return text }
  "{unicode.title_char(first)}{text[first.utf8_size()..]}"
}
