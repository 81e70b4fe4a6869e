// The phrase table: what the application calls its fields, and how it words each comparison.

import ./labels { may_be_plain, plain_codes_of }
import ./openings { vet_openings }
import ./spelling { key_keeping_width }

pub const value_slot = "<value>"
pub const values_slot = "<values>"
pub const low_slot = "<low>"
pub const high_slot = "<high>"

const slots: List<Text> = [value_slot, values_slot, low_slot, high_slot]

// The built-in phrases. Each way of including a range's ends has its own.
pub table Phrase         | usual: Str {
  missing                | "is missing"
  present                | "is present"
  equal                  | "is <value>"
  not_equal              | "is not <value>"
  one_of                 | "is one of <values>"
  none_of                | "is none of <values>"
  less_than              | "is less than <value>"
  at_most                | "is at most <value>"
  more_than              | "is more than <value>"
  at_least               | "is at least <value>"
  between_including_both | "is between <low> and <high> inclusive"
  between_including_low  | "is between <low> (included) and <high> (excluded)"
  between_including_high | "is between <low> (excluded) and <high> (included)"
  between_excluding_both | "is between <low> (excluded) and <high> (excluded)"
}

// "On or after" would bring an "or" of its own into the sentence.
fn Phrase.for_dates(self) -> Str {
  match self {
    :less_than => "is before <value>"
    :at_most => "is <value> at the latest"
    :more_than => "is after <value>"
    :at_least => "is <value> at the earliest"
    else => @usual
  }
}

internal fn Phrase.is_bound(self) -> Bool {
  self is not :missing | :present | :equal | :not_equal | :one_of | :none_of
}

// How a number is written, as in "$9.50" or "18 years". `after_one` replaces `after` for 1.
pub data Unit { before: Text = "", after: Text = "", after_one: Text? = none, min_places: u8 = 0 }

// A choice is a text from a fixed list, and maps each to the label that people see.
pub type Kind = number(Unit) | date | text | choice(Map<Text, Text>)

// Applications sort text in many ways, so merging bounds on it could change what's accepted.
pub fn Kind.can_have_bounds(self) -> Bool { self is :number(_) | :date }

// The words for one of the application's own checks. Both have <value> if it takes an operand.
pub data CheckPhrases { name: Text, passes: Text, does_not_pass: Text }

pub data Field {
  name: Text,
  subject: Text,
  kind: Kind,
  can_be_missing: Bool = true,
  phrases: Map<Phrase, Text> = Map(),
  checks: List<CheckPhrases> = [],
  prefers_plain_labels: Bool = false,  // A label that could be misread is quoted even so.
}

pub fn Field.template(self, phrase: Phrase) -> Str {
  if @phrases.get(phrase) is some(own) { own } else { @built_in(phrase) }
}

internal fn Field.built_in(self, phrase: Phrase) -> Str {
  if @kind is :date { phrase.for_dates() } else { phrase.usual }
}

pub fn Field.check(self, name: Str) -> read CheckPhrases? {
  @checks.first_where(check => check.name == name)
}

// A field that can't have bounds never uses their phrases.
internal fn Field.usable_phrases(self) -> List<Phrase> {
  Phrase.all.filter(phrase => @kind.can_have_bounds() or not phrase.is_bound())
}

// The field's words for these phrases, and for its checks.
internal fn Field.templates(self, phrases: [Phrase]) -> List<Str> {
  from self

  var templates = phrases.map(phrase => @template(phrase))
  for check in @checks {
    templates.extend([check.passes[..], check.does_not_pass[..]])
  }

  templates
}

pub data TableError { field: Text, words: Text, reason: TableFault }

pub table TableFault  | complaint: Str {
  blank               | "is blank"
  unprintable         | "has a line break or a control character"
  wrong_slots         | "lacks a placeholder that it needs, or has one too many"
  repeated            | "is used for two different things"
  about_another_field | "reads as a condition on another field"
}

TableError is Shown {
  fn text(self) -> Text {
    "in the phrases for {@field}, \"{@words}\" {@reason.complaint}"
  }
}

// Only `new` makes one, so each table has passed its checks.
pub type PhraseTable { fields: Map<Text, Field>, plain_codes_by_name: Map<Text, Set<Text>> }
  claim every name, field in @fields { field.name == name and field.is_legible() }
  claim have_distinct_subjects(@fields)
  claim every name, codes in @plain_codes_by_name {
    @fields.get(name) is some(field) and may_be_plain(codes, field)
  }

// `phrases` replaces built-in phrases for every field that doesn't have its own.
pub fn PhraseTable.new(fields: [Field], phrases: Map<Phrase, Text> = Map()) -> PhraseTable
    fails TableError {
  claim if succeeds {
    every given in fields {
      result.field(given.name) is some(kept) and kept.describes_as(given)
    }
  }

  var by_name = Map<Text, Field>(), subjects = Set<Text>()
  for at, given in fields {
    invariant every name, kept in by_name { kept.name == name and kept.is_legible() }
    invariant every _, kept in by_name { subjects.has(key_keeping_width(kept.subject)) }
    invariant have_distinct_subjects(by_name)
    invariant every done in fields[..at] {
      by_name.get(done.name) is some(kept) and kept.describes_as(done)
    }

    var field = given
    for phrase, template in phrases { _ = field.phrases.get_or_insert(phrase, template) }

    if by_name.has(field.name) { field.refuse(field.name, :repeated) }
    field.reserve(field.subject, edit subjects)
    field.vet_phrases()
    field.vet_checks()
    field.vet_kind()
    by_name[field.name] = field
  }

  vet_openings(by_name)
  PhraseTable { plain_codes_by_name: plain_codes_of(by_name), fields: by_name }
}

pub fn PhraseTable.field(self, name: Str) -> read Field? { @fields.get(name) }

const no_codes = Set<Text>()

// The codes whose labels go without quote marks.
internal fn PhraseTable.plain_codes(self, name: Str) -> read Set<Text> {
  claim if @field(name) is some(field) { may_be_plain(result, field) }

  @plain_codes_by_name.get(name) else no_codes
}

pub fn PhraseTable.required_fields(self) -> Set<Text> {
  claim every name: Text {
    result.has(name) == (@field(name) is some(field) and not field.can_be_missing)
  }

  Set.of(@fields.filter_map((name, field) => if field.can_be_missing { none } else { some(name) }))
}

// No two comparisons may read alike. Above all, that keeps an included bound from looking like an
// excluded one.
fn Field.vet_phrases(self) {
  claim if succeeds { @has_legible_phrases() }

  var templates = Set<Text>()
  for at, phrase in Phrase.all {
    invariant every done: Phrase {
      if Int(done) < at {
        is_printable(@template(done))
          and has_slots_of(@template(done), done.usual)
          and templates.has(key_keeping_width(@template(done)))
      }
    }

    invariant every done: Phrase, other: Phrase {
      if Int(done) < at and Int(other) < at and done != other {
        key_keeping_width(@template(done)) != key_keeping_width(@template(other))
      }
    }

    template = @template(phrase)
    @reserve(template, edit templates)
    @vet_slots(template, like: phrase.usual)
  }
}

// A field that can't have bounds is ranked by a check, so it leaves their words free for one.
fn Field.vet_checks(self) {
  claim if succeeds { @has_legible_checks() }

  var templates = Set.of(@usable_phrases().map(phrase => key_keeping_width(@template(phrase))))
  var check_names = Set<Text>()
  for check in @checks {
    if check_names.has(check.name) { @refuse(check.name, :repeated) }
    check_names.add(check.name)

    model = if check.passes.contains(value_slot) { value_slot } else { "" }
    for template in [check.passes, check.does_not_pass] {
      @reserve(template, edit templates)
      @vet_slots(template, like: model)
    }
  }
}

fn Field.vet_kind(self) {
  claim if succeeds { @has_legible_kind() }

  match @kind {
    :number(unit) => {
      for words in [unit.before, unit.after, unit.after_one else ""] { @vet_printable(words) }
    }
    :choice(labels) => {
      var seen = Set<Text>()
      for _, label in labels {
        invariant every code, done in labels {
          _rest.has(code) or (is_printable(done) and seen.has(key_keeping_width(done)))
        }

        invariant every code, done in labels {
          every other_code, other in labels {
            _rest.has(code)
              or _rest.has(other_code)
              or code == other_code
              or key_keeping_width(done) != key_keeping_width(other)
          }
        }

        @reserve(label, edit seen)
      }
    }
    :date | :text => {}
  }
}

// Adds words to those in use.
fn Field.reserve(self, words: Str, edit in_use: Set<Text>) {
  claim if succeeds {
    is_printable(words) and not (old in_use).has(key_keeping_width(words))
  }

  claim if succeeds {
    every used: Text {
      in_use.has(used) == ((old in_use).has(used) or used == key_keeping_width(words))
    }
  }

  @vet_printable(words)
  key = key_keeping_width(words)
  if key.is_empty() { @refuse(words, :blank) }
  if in_use.has(key) { @refuse(words, :repeated) }
  in_use.add(key)
}

// A line break could pass for another line of an outline.
fn Field.vet_printable(self, words: Str) {
  claim succeeds == is_printable(words)

  if words.chars.any(char => char.is_unsafe_to_print()) { @refuse(words, :unprintable) }
}

fn Field.vet_slots(self, template: Str, like: Str) {
  claim succeeds == has_slots_of(template, like)

  if slots.any(slot => template.count(slot) != like.count(slot)) { @refuse(template, :wrong_slots) }
}

fn Field.refuse(self, words: Str, reason: TableFault) {
  fail TableError { field: @name, words, reason }
}

spec fn have_distinct_subjects(fields: Map<Text, Field>) -> Bool {
  every name, field in fields {
    every other_name, other in fields {
      name == other_name or key_keeping_width(field.subject) != key_keeping_width(other.subject)
    }
  }
}

// Whether the two are the same, apart from their replaced phrases.
pub spec fn Field.describes_as(self, other: Field) -> Bool {
  @subject == other.subject
    and identical(@kind, other.kind)
    and @can_be_missing == other.can_be_missing
    and @checks == other.checks
    and @prefers_plain_labels == other.prefers_plain_labels
}

// Whether each of the field's words stays on one line, and its phrases show their values and can be
// told apart.
pub spec fn Field.is_legible(self) -> Bool {
  is_printable(@subject)
    and @has_legible_phrases()
    and @has_legible_checks()
    and @has_legible_kind()
}

spec fn Field.has_legible_phrases(self) -> Bool {
  every phrase: Phrase {
    is_printable(@template(phrase))
      and has_slots_of(@template(phrase), phrase.usual)
      and every other: Phrase {
        phrase == other
          or key_keeping_width(@template(phrase)) != key_keeping_width(@template(other))
      }
  }
}

spec fn Field.has_legible_checks(self) -> Bool {
  every check in @checks {
    is_printable(check.passes) and is_printable(check.does_not_pass)
  }
}

spec fn Field.has_legible_kind(self) -> Bool {
  match @kind {
    :number(unit) => is_printable(unit.before)
      and is_printable(unit.after)
      and if unit.after_one is some(words) { is_printable(words) } else { true }
    :choice(labels) => every code, label in labels {
      is_printable(label) and every other_code, other in labels {
        code == other_code or key_keeping_width(label) != key_keeping_width(other)
      }
    }
    :date | :text => true
  }
}

spec fn is_printable(words: Str) -> Bool {
  every char in words.chars { not char.is_unsafe_to_print() }
}

spec fn has_slots_of(template: Str, model: Str) -> Bool {
  template.count(value_slot) == model.count(value_slot)
    and template.count(values_slot) == model.count(values_slot)
    and template.count(low_slot) == model.count(low_slot)
    and template.count(high_slot) == model.count(high_slot)
}
