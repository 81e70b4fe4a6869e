// Lays a draft out as an outline, where each group has a heading and its parts are indented.

import ../logic/joiner { Joiner }
import ./draft { Draft }
import ./fit { gets_one_outline_line }
import ./sentence { capitalized, run_together }

// A line belongs to the nearest one above it that has a smaller depth. Only the first has depth 0.
pub data Line { depth: Size, text: Text }

pub fn outline_of(draft: Draft) -> List<Line> {
  claim is_nested_under(result, 0)

  var lines = List<Line>()
  add_lines(edit lines, draft, depth: 0)
  lines[0].text = capitalized(lines[0].text)
  lines
}

fn add_lines(edit lines: List<Line>, draft: Draft, depth: Size) {
  claim lines.size > (old lines).size and lines[..(old lines).size] == old lines
  claim is_nested_under(lines[(old lines).size..], depth)

  if gets_one_outline_line(draft) { return lines.push(Line { depth, text: run_together(draft) }) }

  (text, parts) = match draft {
    :group(joiner, parts) => (Text(heading(joiner)), parts[..])
    :about(subject, :group(joiner, parts)) => ("for {subject.words}, {heading(joiner)}", parts[..])
    :about(_, _) | :phrase(_) => panic("a single comparison always fits on a line")
  }

  lines.push(Line { depth, text })
  for part in parts { add_lines(edit lines, part, depth + 1) }
}

// Whether the first line has this depth, and the rest are under it with no level skipped.
spec fn is_nested_under(lines: [Line], depth: Int) -> Bool {
  lines.size > 0
    and lines[0].depth == depth
    and every i in 1..lines.size { depth < lines[i].depth <= lines[i - 1].depth + 1 }
}

table heading(joiner: Joiner) -> Str {
  :all_of => "all of these are true:"
  :any_of => "at least one of these is true:"
}

pub fn indented(lines: [Line]) -> Text {
  lines
    .map(line => if line.depth == 0 {
      line.text
    } else {
      "{"  ".repeat(line.depth - 1)}- {line.text}"
    })
    .join("\n")
}
