// The phrase table: what the application calls its fields, and how it words each comparison.

import unicode

pub const value_slot = "<value>"
pub const values_slot = "<values>"
pub const low_slot = "<low>"
pub const high_slot = "<high>"

const slots: List<Text> = [value_slot, values_slot, low_slot, high_slot]

// The built-in phrases. Each way of including a range's ends has its own.
pub table Phrase         | usual: Str {
  missing                | "is missing"
  present                | "is present"
  equal                  | "is <value>"
  not_equal              | "is not <value>"
  one_of                 | "is one of <values>"
  none_of                | "is none of <values>"
  less_than              | "is less than <value>"
  at_most                | "is at most <value>"
  more_than              | "is more than <value>"
  at_least               | "is at least <value>"
  between_including_both | "is between <low> and <high> inclusive"
  between_including_low  | "is between <low> (included) and <high> (excluded)"
  between_including_high | "is between <low> (excluded) and <high> (included)"
  between_excluding_both | "is between <low> (excluded) and <high> (excluded)"
}

// "On or after" would bring an "or" of its own into the sentence.
fn Phrase.for_dates(self) -> Str {
  match self {
    :less_than => "is before <value>"
    :at_most => "is <value> at the latest"
    :more_than => "is after <value>"
    :at_least => "is <value> at the earliest"
    else => @usual
  }
}

// How a number is written, as in "$9.50" or "18 years". `after_one` replaces `after` for 1.
pub data Unit { before: Text = "", after: Text = "", after_one: Text? = none, min_places: u8 = 0 }

// A choice is a text from a fixed list, and maps each to the label that people see.
pub type Kind = number(Unit) | date | text | choice(Map<Text, Text>)

// The words for one of the application's own checks. Both have <value> if it takes an operand.
pub data CheckPhrases { name: Text, passes: Text, does_not_pass: Text }

pub data Field {
  name: Text,
  subject: Text,
  kind: Kind,
  can_be_missing: Bool = true,
  phrases: Map<Phrase, Text> = Map(),
  checks: List<CheckPhrases> = [],
}

pub fn Field.template(self, phrase: Phrase) -> Str {
  if @phrases.get(phrase) is some(own) { return own }
  if @kind is :date { phrase.for_dates() } else { phrase.usual }
}

pub fn Field.check(self, name: Str) -> read CheckPhrases? {
  @checks.first_where(check => check.name == name)
}

pub data TableError { field: Text, words: Text, reason: TableFault }

pub table TableFault | complaint: Str {
  blank              | "is blank"
  unprintable        | "has a line break or a control character"
  wrong_slots        | "lacks a placeholder that it needs, or has one too many"
  repeated           | "is used for two different things"
}

TableError is Shown {
  fn text(self) -> Text {
    "in the phrases for {@field}, \"{@words}\" {@reason.complaint}"
  }
}

// Only `new` makes one, so each table has passed its checks.
pub type PhraseTable { fields: Map<Text, Field> }

// `phrases` replaces built-in phrases for every field that doesn't have its own.
pub fn PhraseTable.new(fields: [Field], phrases: Map<Phrase, Text> = Map()) -> PhraseTable
    fails TableError {
  var by_name = Map<Text, Field>(), subjects = Set<Text>()
  for given in fields {
    var field = given
    for phrase, template in phrases { _ = field.phrases.get_or_insert(phrase, template) }

    if by_name.has(field.name) { field.refuse(field.name, :repeated) }
    field.reserve(field.subject, edit subjects)
    field.vet_templates()
    field.vet_kind()
    by_name[field.name] = field
  }

  PhraseTable { fields: by_name }
}

pub fn PhraseTable.field(self, name: Str) -> read Field? { @fields.get(name) }

pub fn PhraseTable.required_fields(self) -> Set<Text> {
  Set.of(@fields.filter_map((name, field) => if field.can_be_missing { none } else { some(name) }))
}

// No two comparisons may read alike. Above all, that keeps an included bound from looking like an
// excluded one.
fn Field.vet_templates(self) {
  var templates = Set<Text>(), check_names = Set<Text>()
  for phrase in Phrase.all {
    template = @template(phrase)
    @reserve(template, edit templates)
    @vet_slots(template, like: phrase.usual)
  }

  for check in @checks {
    if check_names.has(check.name) { @refuse(check.name, :repeated) }
    check_names.add(check.name)

    model = if check.passes.contains(value_slot) { value_slot } else { "" }
    for template in [check.passes, check.does_not_pass] {
      @reserve(template, edit templates)
      @vet_slots(template, like: model)
    }
  }
}

fn Field.vet_kind(self) {
  match @kind {
    :number(unit) => {
      for words in [unit.before, unit.after, unit.after_one else ""] { @vet_printable(words) }
    }
    :choice(labels) => {
      var seen = Set<Text>()
      for _, label in labels { @reserve(label, edit seen) }
    }
    :date | :text => {}
  }
}

// Adds words to those in use. A reader wouldn't notice a difference of case or spacing.
fn Field.reserve(self, words: Str, edit in_use: Set<Text>) {
  @vet_printable(words)
  key = unicode.name_key(unicode.words(words).join(" "))
  if key.is_empty() { @refuse(words, :blank) }
  if in_use.has(key) { @refuse(words, :repeated) }
  in_use.add(key)
}

// A line break could pass for another line of an outline.
fn Field.vet_printable(self, words: Str) {
  if words.chars.any(char => char.is_unsafe_to_print()) { @refuse(words, :unprintable) }
}

fn Field.vet_slots(self, template: Str, like: Str) {
  if slots.any(slot => template.count(slot) != like.count(slot)) { @refuse(template, :wrong_slots) }
}

fn Field.refuse(self, words: Str, reason: TableFault) {
  fail TableError { field: @name, words, reason }
}
