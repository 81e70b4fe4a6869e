// The phrase table: what the application calls its fields, and how it words each comparison.

import ./labels { may_be_plain, plain_codes_of }
import ./openings { vet_openings }
import ./spelling { key_keeping_width }
import ./table_vetting { TableError, has_legible_words, have_distinct_subjects, vet_field }

pub const value_slot = "<value>"
pub const values_slot = "<values>"
pub const low_slot = "<low>"
pub const high_slot = "<high>"

// The built-in phrases. Each way of including a range's ends has its own.
pub table Phrase         | usual: Str {
  missing                | "is missing"
  present                | "is present"
  equal                  | "is <value>"
  not_equal              | "is not <value>"
  one_of                 | "is one of <values>"
  none_of                | "is none of <values>"
  less_than              | "is less than <value>"
  at_most                | "is at most <value>"
  more_than              | "is more than <value>"
  at_least               | "is at least <value>"
  between_including_both | "is between <low> and <high> inclusive"
  between_including_low  | "is between <low> (included) and <high> (excluded)"
  between_including_high | "is between <low> (excluded) and <high> (included)"
  between_excluding_both | "is between <low> (excluded) and <high> (excluded)"
}

// "On or after" would bring an "or" of its own into the sentence.
fn Phrase.for_dates(self) -> Str {
  match self {
    :less_than => "is before <value>"
    :at_most => "is <value> at the latest"
    :more_than => "is after <value>"
    :at_least => "is <value> at the earliest"
    else => @usual
  }
}

internal fn Phrase.is_bound(self) -> Bool {
  self is not :missing | :present | :equal | :not_equal | :one_of | :none_of
}

// How a number is written, as in "$9.50" or "18 years". `after_one` replaces `after` for 1.
pub data Unit { before: Text = "", after: Text = "", after_one: Text? = none, min_places: u8 = 0 }

// A choice is a text from a fixed list, and maps each to the label that people see.
pub type Kind = number(Unit) | date | text | choice(Map<Text, Text>)

// Applications sort text in many ways, so merging bounds on it could change what's accepted.
pub fn Kind.can_have_bounds(self) -> Bool { self is :number(_) | :date }

// The words for one of the application's own checks. Both have <value> if it takes an operand.
pub data CheckPhrases { name: Text, passes: Text, does_not_pass: Text }

pub data Field {
  name: Text,
  subject: Text,
  kind: Kind,
  can_be_missing: Bool = true,
  phrases: Map<Phrase, Text> = Map(),
  checks: List<CheckPhrases> = [],
  prefers_plain_labels: Bool = false,  // A label that could be misread is quoted even so.
}

pub fn Field.template(self, phrase: Phrase) -> Str {
  if @phrases.get(phrase) is some(own) { own } else { @built_in(phrase) }
}

internal fn Field.built_in(self, phrase: Phrase) -> Str {
  if @kind is :date { phrase.for_dates() } else { phrase.usual }
}

pub fn Field.check(self, name: Str) -> read CheckPhrases? {
  @checks.first_where(check => check.name == name)
}

// A field that can't have bounds never uses their phrases.
internal fn Field.usable_phrases(self) -> List<Phrase> {
  Phrase.all.filter(phrase => @kind.can_have_bounds() or not phrase.is_bound())
}

// The field's words for these phrases, and for its checks.
internal fn Field.templates(self, phrases: [Phrase]) -> List<Str> {
  from self

  var templates = phrases.map(phrase => @template(phrase))
  for check in @checks {
    templates.extend([check.passes[..], check.does_not_pass[..]])
  }

  templates
}

// Only `new` makes one, so each table has passed its checks.
pub type PhraseTable { fields: Map<Text, Field>, plain_codes_by_name: Map<Text, Set<Text>> }
  claim every name, field in @fields { field.name == name and field.is_legible() }
  claim have_distinct_subjects(@fields)
  claim every name, codes in @plain_codes_by_name {
    @fields.get(name) is some(field) and may_be_plain(codes, field)
  }

// `phrases` replaces built-in phrases for every field that doesn't have its own.
pub fn PhraseTable.new(fields: [Field], phrases: Map<Phrase, Text> = Map()) -> PhraseTable
    fails TableError {
  claim if succeeds {
    every given in fields {
      result.field(given.name) is some(kept) and kept.describes_as(given)
    }
  }

  var by_name = Map<Text, Field>(), subjects = Set<Text>()
  for given in fields {
    invariant every name, kept in by_name { kept.name == name and kept.is_legible() }
    invariant every _, kept in by_name { subjects.has(key_keeping_width(kept.subject)) }
    invariant have_distinct_subjects(by_name)

    var field = given
    for phrase, template in phrases { _ = field.phrases.get_or_insert(phrase, template) }

    vet_field(field, earlier: by_name, edit subjects)
    by_name[field.name] = field
  }

  vet_openings(by_name)
  PhraseTable { plain_codes_by_name: plain_codes_of(by_name), fields: by_name }
}

pub fn PhraseTable.field(self, name: Str) -> read Field? { @fields.get(name) }

const no_codes = Set<Text>()

// The codes whose labels go without quote marks.
internal fn PhraseTable.plain_codes(self, name: Str) -> read Set<Text> {
  claim if @field(name) is some(field) { may_be_plain(result, field) }

  @plain_codes_by_name.get(name) else no_codes
}

pub fn PhraseTable.required_fields(self) -> Set<Text> {
  claim every name: Text {
    result.has(name) == (@field(name) is some(field) and not field.can_be_missing)
  }

  Set.of(@fields.filter_map((name, field) => if field.can_be_missing { none } else { some(name) }))
}

// Whether the two are the same, apart from their replaced phrases.
pub spec fn Field.describes_as(self, other: Field) -> Bool {
  @subject == other.subject
    and identical(@kind, other.kind)
    and @can_be_missing == other.can_be_missing
    and @checks == other.checks
    and @prefers_plain_labels == other.prefers_plain_labels
}

// Whether each of the field's words stays on one line, and its phrases show their values and can be
// told apart.
pub spec fn Field.is_legible(self) -> Bool { has_legible_words(self) }
