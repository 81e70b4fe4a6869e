// Lays a draft out as a sentence, if it fits on a line.

import unicode
import ../logic/joiner { Joiner }
import ./draft { Draft }
import ./fit { can_run_together, fits_on_a_line, single_form }
import ./order { line_order }
import ./shared_is { can_share_is }
import ./wording { series }

pub fn sentence_of(draft: Draft) -> Text? {
  claim (result is not none) == fits_on_a_line(draft)

  if not can_run_together(draft) { return none }

  // The full stop of an abbreviation, such as "lbs.", also ends the sentence.
  words = capitalized(run_together(draft))
  if words.ends_with(".") { words } else { words + "." }
}

// The words of the sentence, without its capital or its full stop.
pub fn run_together(draft: Draft) -> Text {
  proved require fits_on_a_line(draft)
  claim terminates

  match draft {
    :phrase(phrasing) => phrasing.words
    // allow(deep-input): it's no deeper than the tree that the caller built.
    :about(subject, inner) => "{subject.words} {run_together(inner)}"
    :group(:all_of, []) => "every case matches"
    :group(:any_of, []) => "no case matches"
    :group(joiner, parts) => unmarked(joiner, parts)
  }
}

fn unmarked(joiner: Joiner, parts: [Draft]) -> Text {
  claim terminates

  items = line_order(parts).map(at => as_part_of(joiner, parts[at]))

  // Items that have joiners of their own are set apart more firmly.
  if parts.all(part => single_form(part) is some(:plain)) {
    series(items, joiner.word)
  } else {
    items.join(", {joiner.word} ")
  }
}

fn as_part_of(outer: Joiner, draft: Draft) -> Text {
  claim if draft is :group(joiner, _) and joiner != outer { begins_with_marker(result, joiner) }

  match draft {
    :phrase(phrasing) => phrasing.words
    :about(subject, inner) => "{subject.words} {as_part_of(outer, inner)}"
    :group(joiner, parts) => if joiner == outer {
      unmarked(joiner, parts)
    } else {
      marked(joiner, parts)
    }
  }
}

fn marked(joiner: Joiner, parts: [Draft]) -> Text {
  claim begins_with_marker(result, joiner)

  items = parts.map(part => as_part_of(joiner, part))
  if can_share_is(parts) {
    return "is {joiner.marker} {series(items.map(item => Text(item.trim_prefix("is "))), joiner.word)}"
  }

  "{joiner.marker} {series(items, joiner.word)}"
}

// A first word that has capitals of its own, such as "iPhone" or "pH", is left as it is. So is a
// letter of another script, since the capital of "β" or "µ" would be read as a B or an M.
pub fn capitalized(text: Str) -> Text {
  (first_word, _) = text.cut(' ')
  first = first_word.chars.first() else return text
  if unicode.script(first) is not :latin { return text }
  if first_word.chars.any(char => unicode.is_upper(char)) { return text }
  "{unicode.title_char(first)}{text[first.utf8_size()..]}"
}

spec fn begins_with_marker(text: Str, joiner: Joiner) -> Bool {
  match joiner {
    :all_of => text.starts_with("both ") or text.starts_with("is both ")
    :any_of => text.starts_with("either ") or text.starts_with("is either ")
  }
}
