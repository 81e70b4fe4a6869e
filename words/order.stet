// The order in which the text gives a draft's comparisons. It's the draft's own, except in a group
// whose parts share a line.

import ./draft { Draft, Phrasing }
import ./fit { can_run_together, gets_one_outline_line }

// The positions of a group's parts, as they come on a shared line. Nothing would show where a
// subgroup ends if more followed it, so it goes last.
pub fn line_order(parts: [Draft]) -> List<Size> {
  var order = List<Size>.filled_by(parts.size, at => at)
  order.sort_by(at => parts[at] is :group(_, _))
  order
}

// Visits each phrase with its field's name, as they come in the draft's sentence, or in its outline
// if it has no sentence.
pub fn visit_in_text_order(draft: Draft, visit: fn(Str, Phrasing)) {
  visit_under(draft, field: "", shares_a_line: can_run_together(draft), visit)
}

fn visit_under(draft: Draft, field: Str, shares_a_line: Bool, visit: fn(Str, Phrasing)) {
  match draft {
    :phrase(phrasing) => visit(field, phrasing)
    :about(subject, inner) =>
      visit_under(inner, subject.field, shares_a_line or gets_one_outline_line(draft), visit)
    :group(_, parts) => if shares_a_line {
      for at in line_order(parts) { visit_under(parts[at], field, shares_a_line, visit) }
    } else {
      for part in parts { visit_under(part, field, shares_a_line, visit) }
    }
  }
}
