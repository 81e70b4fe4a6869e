// Lays a draft out as an outline, where each group has a heading and its parts are indented.

import unicode
import ../logic/joiner { Joiner }
import ./draft { Draft }

// A line belongs to the nearest one above it that has a smaller depth. Only the first has depth 0.
pub data Line { depth: Size, text: Text }

pub fn outline_of(draft: Draft) -> List<Line> {
  var lines = List<Line>()
  add_lines(edit lines, draft, depth: 0)
  lines[0].text = capitalized(lines[0].text)
  lines
}

fn add_lines(edit lines: List<Line>, draft: Draft, depth: Size) {
  lines.push(Line { depth, text: first_line(draft) })
  (:group(_, parts) | :about(_, :group(_, parts))) = draft else return
  for part in parts { add_lines(edit lines, part, depth + 1) }
}

fn first_line(draft: Draft) -> Text {
  match draft {
    :phrase(words) => words
    :group(:all_of, []) => "every case matches"
    :group(:any_of, []) => "no case matches"
    :group(joiner, _) => heading(joiner)
    :about(subject, :group(joiner, _)) => "for {subject}, {heading(joiner)}"
    :about(subject, phrase) => "{subject} {first_line(phrase)}"
  }
}

table heading(joiner: Joiner) -> Str {
  :all_of => "all of these are true:"
  :any_of => "at least one of these is true:"
}

// A first word that has capitals of its own, such as "iPhone" or "pH", is left as it is.
pub fn capitalized(text: Str) -> Text {
  (first_word, _) = text.cut(' ')
  first = first_word.chars.first() else return text
  if first_word.chars.any(char => unicode.is_upper(char)) { return text }
  "{unicode.title_char(first)}{text[first.utf8_size()..]}"
}

pub fn indented(lines: [Line]) -> Text {
  lines
    .map(line => if line.depth == 0 {
      line.text
    } else {
      "{"  ".repeat(line.depth - 1)}- {line.text}"
    })
    .join("\n")
}
