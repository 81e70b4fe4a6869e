// Refuses a phrase that reads as a condition on another field. A subject is stated once for all
// that a group says about it, so a phrase can come straight after a joiner, where a subject could.

import unicode
import ./phrases { Field, TableError }
import ./spelling { key_of }

// How a condition on a field begins, as keys. Punctuation counts, since "tax" isn't "tax %".
data Opening { subject: Text, verb: Text }

// Knowing the subjects' sizes saves looking up every start of a long phrase.
data Openings { all: Set<Opening> = Set(), subject_sizes: Set<Int> = Set() }

pub fn vet_openings(fields: Map<Text, Field>) fails TableError {
  // Most fields have the same phrases, so each one's key is kept.
  var keys = Map<Text, Text>(), openings = Openings {}
  for _, field in fields {
    subject = key_of(field.subject)
    openings.subject_sizes.add(subject.size)
    openings.all.add(Opening { subject, verb: "is" })
    for template in field.usable_templates() {
      verb = first_word(keys.get_or_insert_by(template, () => key_of(template)))
      if verb != "is" { openings.all.add(Opening { subject, verb }) }
    }
  }

  for name, field in fields {
    own = key_of(field.subject)
    for template in field.usable_templates() {
      key = keys[template]
      found = openings.find(key, own) else openings.find("{own} {key}", own, from: own.size)
      if found is not none { fail refusal(name, template) }
    }
  }

  // A subject that has a whole opening in it would put that before each of its phrases.
  for _, field in fields {
    own = key_of(field.subject)
    if openings.find(own, own) is some(opening) { fail refusal_for_subject(field, opening, fields) }
  }
}

// Finds an opening that the line begins with. Its subject isn't `own`, and has at least `from`
// bytes.
fn Openings.find(self, line: Str, own: Str, from: Size = 0) -> Opening? {
  for at in from..line.size {
    if line[at] != ' ' or not @subject_sizes.has(at) or line[..at] == own { continue }
    opening = Opening { subject: line[..at], verb: first_word(line[at + 1..]) }
    if @all.has(opening) { return opening }
  }

  none
}

// Rewording the field's own phrases wouldn't help, so this names the other field's, as "has
// <value>" on "account" for the subject "account has card". Only the subject can get rid of an "is".
fn refusal_for_subject(field: Field, opening: Opening, fields: Map<Text, Field>) -> TableError {
  for name, other in fields {
    if opening.verb == "is" or key_of(other.subject) != opening.subject { continue }
    for template in other.usable_templates() {
      if first_word(key_of(template)) == opening.verb { return refusal(name, template) }
    }
  }

  refusal(field.name, field.subject)
}

fn refusal(field: Str, words: Str) -> TableError {
  TableError { field, words, reason: :about_another_field }
}

// A placeholder or a sign, such as ">=", is a word too.
fn first_word(key: Str) -> Str {
  (up_to_space, _) = key.cut(' ')
  (word, _) = unicode.split_prefix_where(up_to_space, char => {
    char is '\'' | '’' | '-' or not unicode.is_punctuation_or_symbol(char)
  })

  if word.is_empty() { up_to_space } else { word }
}
