// Lays a draft out as a sentence, if that can be read in only one way.
//
// The top level has one joiner. A group with the other joiner begins with "either" or "both", and
// has to end where a reader can see it end: at the next subject, or at the end of the sentence.

import unicode
import ../logic/joiner { Joiner }
import ./draft { Draft }
import ./form { Form }
import ./shared_is { can_share_is }
import ./wording { series }

pub fn sentence_of(draft: Draft) -> Text? {
  claim (result is not none) == fits_on_a_line(draft)

  // The full stop of an abbreviation, such as "lbs.", also ends the sentence.
  words = capitalized(try run_together(draft))
  if words.ends_with(".") { words } else { words + "." }
}

// The words of the sentence, without its capital or its full stop.
pub fn run_together(draft: Draft) -> Text? {
  claim terminates
  claim (result is not none) == fits_on_a_line(draft)

  match draft {
    :phrase(phrasing) => phrasing.words
    // allow(deep-input): it's no deeper than the tree that the caller built.
    :about(subject, inner) => "{subject} {try run_together(inner)}"
    :group(:all_of, []) => "every case matches"
    :group(:any_of, []) => "no case matches"
    :group(joiner, parts) => if has_loose_words(draft) { none } else { unmarked(joiner, parts) }
  }
}

fn has_loose_words(draft: Draft) -> Bool {
  claim result == not is_free_of_loose_words(draft)

  match draft {
    :phrase(phrasing) => phrasing.form is :loose
    :about(_, inner) => has_loose_words(inner)
    :group(_, parts) => parts.any(has_loose_words)
  }
}

fn unmarked(joiner: Joiner, parts: [Draft]) -> Text? {
  claim (result is not none)
    == (parts.count(part => part is :group(_, _)) <= 1
      and parts.all(part => fits_under(joiner, part)))

  // Nothing would show where a subgroup ends if more followed it, so there's room for one, last.
  subgroups = parts.filter(part => part is :group(_, _))
  if subgroups.size > 1 { return none }

  var items = List<Text>()
  for part in parts.filter(part => part is not :group(_, _)) + subgroups {
    items.push(try as_part_of(joiner, part))
  }

  // Items that have joiners of their own are set apart more firmly.
  if parts.all(part => single_form(part) is some(:plain)) {
    series(items, joiner.word)
  } else {
    items.join(", {joiner.word} ")
  }
}

fn as_part_of(outer: Joiner, draft: Draft) -> Text? {
  claim (result is not none) == fits_under(outer, draft)
  claim if draft is :group(joiner, _) and joiner != outer and result is some(text) {
    begins_with_marker(text, joiner)
  }

  match draft {
    :phrase(phrasing) => phrasing.words
    :about(subject, inner) => "{subject} {try as_part_of(outer, inner)}"
    :group(joiner, parts) => if joiner == outer {
      unmarked(joiner, parts)
    } else {
      marked(joiner, parts)
    }
  }
}

// A reader takes the first "or" after "either" to begin the last alternative. So each part is one
// comparison, and only the last may list values. "Both" can't introduce more than two.
fn marked(joiner: Joiner, parts: [Draft]) -> Text? {
  claim (result is not none) == can_be_marked(joiner, parts)
  claim if result is some(text) { begins_with_marker(text, joiner) }

  if joiner is :all_of and parts.size > 2 { return none }

  var items = List<Text>()
  for at, part in parts {
    form = try single_form(part)
    if form is :list and at < parts.size - 1 { return none }
    items.push(try run_together(part))
  }

  if can_share_is(parts) {
    return "is {joiner.marker} {series(items.map(item => Text(item.trim_prefix("is "))), joiner.word)}"
  }

  "{joiner.marker} {series(items, joiner.word)}"
}

// Returns none unless the draft is a single comparison.
fn single_form(draft: Draft) -> Form? {
  claim (result is not none) == is_single(draft)
  claim if result is some(form) { (form is :list) == is_list(draft) }
  claim if result is not none { fits_on_a_line(draft) }

  match draft {
    :phrase(phrasing) => phrasing.form
    :about(_, inner) => single_form(inner)
    :group(_, _) => none
  }
}

// A first word that has capitals of its own, such as "iPhone" or "pH", is left as it is. So is a
// letter of another script, since the capital of "β" or "µ" would be read as a B or an M.
pub fn capitalized(text: Str) -> Text {
  (first_word, _) = text.cut(' ')
  first = first_word.chars.first() else return text
  if unicode.script(first) is not :latin { return text }
  if first_word.chars.any(char => unicode.is_upper(char)) { return text }
  "{unicode.title_char(first)}{text[first.utf8_size()..]}"
}

// The rule for a sentence, as README.md gives it.
pub spec fn fits_on_a_line(draft: Draft) -> Bool {
  match draft {
    :phrase(_) => true
    :about(_, inner) => fits_on_a_line(inner)
    :group(joiner, _) => is_free_of_loose_words(draft) and fits_under(joiner, draft)
  }
}

spec fn is_free_of_loose_words(draft: Draft) -> Bool {
  match draft {
    :phrase(phrasing) => phrasing.form is :plain | :list
    :about(_, inner) => is_free_of_loose_words(inner)
    :group(_, parts) => parts.all(part => is_free_of_loose_words(part))
  }
}

// Whether each group has the line's own joiner, or can be marked where it begins and ends.
spec fn fits_under(top: Joiner, draft: Draft) -> Bool {
  match draft {
    :phrase(_) => true
    :about(_, inner) => fits_under(top, inner)
    :group(joiner, parts) if joiner != top => can_be_marked(joiner, parts)
    :group(_, parts) =>
      parts.count(part => part is :group(_, _)) <= 1 and parts.all(part => fits_under(top, part))
  }
}

spec fn can_be_marked(joiner: Joiner, parts: [Draft]) -> Bool {
  (joiner is :any_of or parts.size <= 2) and every i, part in parts {
    is_single(part) and (i == parts.size - 1 or not is_list(part))
  }
}

spec fn is_single(draft: Draft) -> Bool {
  draft is :phrase(_) or (draft is :about(_, inner) and is_single(inner))
}

spec fn is_list(draft: Draft) -> Bool {
  (draft is :phrase(phrasing) and phrasing.form is :list)
    or (draft is :about(_, inner) and is_list(inner))
}

spec fn begins_with_marker(text: Str, joiner: Joiner) -> Bool {
  match joiner {
    :all_of => text.starts_with("both ") or text.starts_with("is both ")
    :any_of => text.starts_with("either ") or text.starts_with("is either ")
  }
}
