// Decides whether a draft fits on a line, which it does if the line can be read in only one way.
//
// The line has one joiner. A group with the other joiner is marked by "either" or "both", and has
// to end where a reader can see it end: at the next subject, or at the end of the line.

import ../logic/joiner { Joiner }
import ./draft { Draft }
import ./form { Form }

pub fn can_run_together(draft: Draft) -> Bool {
  claim terminates
  claim result == fits_on_a_line(draft)

  match draft {
    :phrase(_) => true
    // allow(deep-input): it's no deeper than the tree that the caller built.
    :about(_, inner) => can_run_together(inner)
    :group(joiner, _) => not has_loose_words(draft) and can_go_under(joiner, draft)
  }
}

// In an outline, only what's said about a single subject shares a line.
pub fn gets_one_outline_line(draft: Draft) -> Bool {
  draft is not :group(_, [_, ..]) and can_run_together(draft)
}

fn has_loose_words(draft: Draft) -> Bool {
  claim result == not is_free_of_loose_words(draft)

  match draft {
    :phrase(phrasing) => phrasing.form is :loose
    :about(_, inner) => has_loose_words(inner)
    :group(_, parts) => parts.any(has_loose_words)
  }
}

fn can_go_under(outer: Joiner, draft: Draft) -> Bool {
  claim result == fits_under(outer, draft)

  match draft {
    :phrase(_) => true
    :about(_, inner) => can_go_under(outer, inner)
    :group(joiner, parts) => {
      if joiner != outer { return can_mark(joiner, parts) }

      // Nothing would show where a subgroup ends if more followed it, so there's room for one.
      if parts.count(part => part is :group(_, _)) > 1 { return false }
      parts.all(part => can_go_under(outer, part))
    }
  }
}

// A reader takes the first "or" after "either" to begin the last alternative. So each part is one
// comparison, and only the last may list values. "Both" can't introduce more than two.
fn can_mark(joiner: Joiner, parts: [Draft]) -> Bool {
  claim result == can_be_marked(joiner, parts)

  if joiner is :all_of and parts.size > 2 { return false }
  for at, part in parts {
    form = single_form(part) else return false
    if form is :list and at < parts.size - 1 { return false }
  }

  true
}

// Returns none unless the draft is a single comparison.
pub fn single_form(draft: Draft) -> Form? {
  claim (result is not none) == is_single(draft)
  claim if result is some(form) { (form is :list) == is_list(draft) }
  claim if result is not none { fits_on_a_line(draft) }

  match draft {
    :phrase(phrasing) => phrasing.form
    :about(_, inner) => single_form(inner)
    :group(_, _) => none
  }
}

// The rule for a sentence, as README.md gives it.
pub spec fn fits_on_a_line(draft: Draft) -> Bool {
  match draft {
    :phrase(_) => true
    :about(_, inner) => fits_on_a_line(inner)
    :group(joiner, _) => is_free_of_loose_words(draft) and fits_under(joiner, draft)
  }
}

spec fn is_free_of_loose_words(draft: Draft) -> Bool {
  match draft {
    :phrase(phrasing) => phrasing.form is :plain | :list
    :about(_, inner) => is_free_of_loose_words(inner)
    :group(_, parts) => parts.all(part => is_free_of_loose_words(part))
  }
}

// Whether each group has the line's own joiner, or can be marked where it begins and ends.
spec fn fits_under(top: Joiner, draft: Draft) -> Bool {
  match draft {
    :phrase(_) => true
    :about(_, inner) => fits_under(top, inner)
    :group(joiner, parts) if joiner != top => can_be_marked(joiner, parts)
    :group(_, parts) =>
      parts.count(part => part is :group(_, _)) <= 1 and parts.all(part => fits_under(top, part))
  }
}

spec fn can_be_marked(joiner: Joiner, parts: [Draft]) -> Bool {
  (joiner is :any_of or parts.size <= 2) and every i, part in parts {
    is_single(part) and (i == parts.size - 1 or not is_list(part))
  }
}

spec fn is_single(draft: Draft) -> Bool {
  draft is :phrase(_) or (draft is :about(_, inner) and is_single(inner))
}

spec fn is_list(draft: Draft) -> Bool {
  (draft is :phrase(phrasing) and phrasing.form is :list)
    or (draft is :about(_, inner) and is_list(inner))
}
