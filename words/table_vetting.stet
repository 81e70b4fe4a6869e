// Refuses a field whose words couldn't be printed, filled in or told apart. Once every field has
// passed, openings.stet compares each one's phrases with the others' subjects.

import ./phrases { Field, Phrase, high_slot, low_slot, value_slot, values_slot }
import ./spelling { key_keeping_width }

const slots: List<Text> = [value_slot, values_slot, low_slot, high_slot]

pub data TableError { field: Text, words: Text, reason: TableFault }

pub table TableFault  | complaint: Str {
  blank               | "is blank"
  unprintable         | "has a line break or a control character"
  wrong_slots         | "lacks a placeholder that it needs, or has one too many"
  repeated            | "is used for two different things"
  about_another_field | "reads as a condition on another field"
}

TableError is Shown {
  fn text(self) -> Text {
    "in the phrases for {@field}, \"{@words}\" {@reason.complaint}"
  }
}

// `subjects` has the keys of the earlier fields' subjects, and gains this one's.
pub fn vet_field(field: Field, earlier: Map<Text, Field>, edit subjects: Set<Text>)
    fails TableError {
  if earlier.has(field.name) { refuse(field, field.name, :repeated) }
  reserve(field, field.subject, edit subjects)
  vet_phrases(field)
  vet_checks(field)
  vet_kind(field)
}

// No two comparisons may read alike. Above all, that keeps an included bound from looking like an
// excluded one.
fn vet_phrases(field: Field) {
  claim if succeeds { has_legible_phrases(field) }

  var templates = Set<Text>()
  for at, phrase in Phrase.all {
    invariant every done: Phrase {
      if Int(done) < at {
        is_printable(field.template(done))
          and has_slots_of(field.template(done), done.usual)
          and templates.has(key_keeping_width(field.template(done)))
      }
    }

    invariant every done: Phrase, other: Phrase {
      if Int(done) < at and Int(other) < at and done != other {
        key_keeping_width(field.template(done)) != key_keeping_width(field.template(other))
      }
    }

    template = field.template(phrase)
    reserve(field, template, edit templates)
    vet_slots(field, template, like: phrase.usual)
  }
}

// A field that can't have bounds is ranked by a check, so it leaves their words free for one.
fn vet_checks(field: Field) {
  claim if succeeds { has_legible_checks(field) }

  var templates =
    Set.of(field.usable_phrases().map(phrase => key_keeping_width(field.template(phrase))))
  var check_names = Set<Text>()
  for check in field.checks {
    if check_names.has(check.name) { refuse(field, check.name, :repeated) }
    check_names.add(check.name)

    model = if check.passes.contains(value_slot) { value_slot } else { "" }
    for template in [check.passes, check.does_not_pass] {
      reserve(field, template, edit templates)
      vet_slots(field, template, like: model)
    }
  }
}

fn vet_kind(field: Field) {
  claim if succeeds { has_legible_kind(field) }

  match field.kind {
    :number(unit) => {
      for words in [unit.before, unit.after, unit.after_one else ""] { vet_printable(field, words) }
    }
    :choice(labels) => {
      var seen = Set<Text>()
      for _, label in labels {
        invariant every code, done in labels {
          _rest.has(code) or (is_printable(done) and seen.has(key_keeping_width(done)))
        }

        invariant every code, done in labels {
          every other_code, other in labels {
            _rest.has(code)
              or _rest.has(other_code)
              or code == other_code
              or key_keeping_width(done) != key_keeping_width(other)
          }
        }

        reserve(field, label, edit seen)
      }
    }
    :date | :text => {}
  }
}

// Adds words to those in use.
fn reserve(field: Field, words: Str, edit in_use: Set<Text>) {
  claim if succeeds {
    is_printable(words) and not (old in_use).has(key_keeping_width(words))
  }

  claim if succeeds {
    every used: Text {
      in_use.has(used) == ((old in_use).has(used) or used == key_keeping_width(words))
    }
  }

  vet_printable(field, words)
  key = key_keeping_width(words)
  if key.is_empty() { refuse(field, words, :blank) }
  if in_use.has(key) { refuse(field, words, :repeated) }
  in_use.add(key)
}

// A line break could pass for another line of an outline.
fn vet_printable(field: Field, words: Str) {
  claim succeeds == is_printable(words)

  if words.chars.any(char => char.is_unsafe_to_print()) { refuse(field, words, :unprintable) }
}

fn vet_slots(field: Field, template: Str, like: Str) {
  claim succeeds == has_slots_of(template, like)

  if slots.any(slot => template.count(slot) != like.count(slot)) {
    refuse(field, template, :wrong_slots)
  }
}

fn refuse(field: Field, words: Str, reason: TableFault) {
  fail TableError { field: field.name, words, reason }
}

pub spec fn have_distinct_subjects(fields: Map<Text, Field>) -> Bool {
  every name, field in fields {
    every other_name, other in fields {
      name == other_name or key_keeping_width(field.subject) != key_keeping_width(other.subject)
    }
  }
}

pub spec fn has_legible_words(field: Field) -> Bool {
  is_printable(field.subject)
    and has_legible_phrases(field)
    and has_legible_checks(field)
    and has_legible_kind(field)
}

spec fn has_legible_phrases(field: Field) -> Bool {
  every phrase: Phrase {
    is_printable(field.template(phrase))
      and has_slots_of(field.template(phrase), phrase.usual)
      and every other: Phrase {
        phrase == other
          or key_keeping_width(field.template(phrase)) != key_keeping_width(field.template(other))
      }
  }
}

spec fn has_legible_checks(field: Field) -> Bool {
  every check in field.checks {
    is_printable(check.passes) and is_printable(check.does_not_pass)
  }
}

spec fn has_legible_kind(field: Field) -> Bool {
  match field.kind {
    :number(unit) => is_printable(unit.before)
      and is_printable(unit.after)
      and if unit.after_one is some(words) { is_printable(words) } else { true }
    :choice(labels) => every code, label in labels {
      is_printable(label) and every other_code, other in labels {
        code == other_code or key_keeping_width(label) != key_keeping_width(other)
      }
    }
    :date | :text => true
  }
}

spec fn is_printable(words: Str) -> Bool {
  every char in words.chars { not char.is_unsafe_to_print() }
}

spec fn has_slots_of(template: Str, model: Str) -> Bool {
  template.count(value_slot) == model.count(value_slot)
    and template.count(values_slot) == model.count(values_slot)
    and template.count(low_slot) == model.count(low_slot)
    and template.count(high_slot) == model.count(high_slot)
}
