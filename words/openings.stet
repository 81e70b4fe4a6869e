// Finds words that begin like a condition on a field. Such an opening is the field's subject, and
// then "is" or the first word of one of its phrases.

import ./phrases { Field, Phrase }
import ./spelling { first_word, key_ignoring_width, words_of }
import ./table_vetting { TableError }

// The two searches differ on purpose. A phrase that's found gets its table refused, so only a real
// clash counts: "tax" isn't "tax %", and a text or a choice never uses its phrases for bounds. A
// label that's found only keeps its quote marks, so a near miss such as "tax: is due" counts too.
table Search | ignores_punctuation: Bool | counts_unused_bounds: Bool {
  in_phrases | false                     | false
  in_labels  | true                      | true
}

// Turns a key into the line that this search looks at.
fn Search.line(self, key: Str) -> Text {
  if @ignores_punctuation { words_of(key).join(" ") } else { key }
}

fn Search.verb(self, key: Str) -> Str {
  if @ignores_punctuation { words_of(key).first() else "" } else { first_word(key) }
}

fn Search.templates(self, field: Field) -> List<Str> {
  field.templates(if @counts_unused_bounds { Phrase.all } else { field.usable_phrases() })
}

data Opening { subject: Text, verb: Text }

// "Is" counts after any subject, so it needn't be listed. Knowing the subjects' sizes saves looking
// up every start of a long line.
pub type Openings {
  verbs_by_subject: Map<Text, Set<Text>> = Map(),
  subject_sizes: Set<Int> = Set(),
  longest_subject: Size = 0,
}

// Most fields have the same phrases, so `keys` keeps each one's key.
fn openings_of(fields: Map<Text, Field>, search: Search, edit keys: Map<Text, Text>) -> Openings {
  var openings = Openings {}
  for _, field in fields {
    subject = search.line(key_ignoring_width(field.subject))
    openings.subject_sizes.add(subject.size)
    openings.longest_subject = max(openings.longest_subject, subject.size)
    edit verbs = openings.verbs_by_subject.get_or_insert(subject, Set())
    for template in search.templates(field) {
      if template.starts_with("is ") { continue }
      key = keys.get_or_insert_by(template, () => key_ignoring_width(template))
      verbs.add(search.verb(key))
    }
  }

  openings
}

// Finds an opening that the line begins with. Its subject isn't `own`, and has at least `from`
// bytes.
fn Openings.find(self, line: Str, own: Str = "", from: Size = 0) -> Opening? {
  for at in from..min(line.size, @longest_subject + 1) {
    if line[at] != ' ' or not @subject_sizes.has(at) or line[..at] == own { continue }
    verbs = @verbs_by_subject.get(line[..at]) else continue
    verb = first_word(line[at + 1..])
    if verb == "is" or verbs.has(verb) { return Opening { subject: line[..at], verb } }
  }

  none
}

pub fn openings_for_labels(fields: Map<Text, Field>) -> Openings {
  var keys = Map<Text, Text>()
  openings_of(fields, :in_labels, edit keys)
}

// Whether an opening begins at any of a label's words. "Reason is one of fraud or age is under 18"
// would seem to ask something of the age.
pub fn Openings.has_one_in_label(self, key: Str) -> Bool {
  line = Search.in_labels.line(key)
  var rest = line[..]
  while @find(rest) is none { rest = rest.cut(' ').1 else return false }
  true
}

// Refuses a phrase that reads as a condition on another field. A subject is stated once for all
// that a group says about it, so a phrase can come straight after a joiner, where a subject could.
pub fn vet_openings(fields: Map<Text, Field>) fails TableError {
  var keys = Map<Text, Text>()
  openings = openings_of(fields, :in_phrases, edit keys)
  for name, field in fields {
    own = key_ignoring_width(field.subject)
    for template in Search.in_phrases.templates(field) {
      key = keys.get_or_insert_by(template, () => key_ignoring_width(template))
      found = openings.find(key, own) else openings.find("{own} {key}", own, from: own.size)
      if found is not none { fail refusal(name, template) }
    }
  }

  // A subject that has a whole opening in it would put that before each of its phrases.
  for _, field in fields {
    own = key_ignoring_width(field.subject)
    if openings.find(own, own) is some(opening) { fail refusal_for_subject(field, opening, fields) }
  }
}

// Rewording the field's own phrases wouldn't help, so this names the other field's, as "has
// <value>" on "account" for the subject "account has card". Only the subject can get rid of an "is".
fn refusal_for_subject(field: Field, opening: Opening, fields: Map<Text, Field>) -> TableError {
  for name, other in fields {
    if opening.verb == "is" or key_ignoring_width(other.subject) != opening.subject { continue }
    for template in Search.in_phrases.templates(other) {
      if first_word(key_ignoring_width(template)) == opening.verb { return refusal(name, template) }
    }
  }

  refusal(field.name, field.subject)
}

fn refusal(field: Str, words: Str) -> TableError {
  TableError { field, words, reason: :about_another_field }
}
