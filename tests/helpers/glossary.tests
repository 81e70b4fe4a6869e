// What a person who reads an explanation knows: the application's words, and what the built-in
// phrases mean in English. It shares no code with the package's wording.

import plainwords { Field, Phrase }

pub type Meaning = built_in(Phrase) | passes(Text) | does_not_pass(Text)

// `is_own` says that the application chose the words.
pub data Wording { template: Text, meaning: Meaning, is_own: Bool = true }

pub fn Wording.has_value(self) -> Bool { shows_value(@template) }

// Whether the application's words go on after the value, as in "is 8 digits long".
pub fn Wording.has_words_after_value(self) -> Bool {
  @is_own and @has_value() and not shows_value(@template.words().last() else "")
}

fn shows_value(words: Str) -> Bool { words.bytes.any(byte => byte == '<' or byte.is_digit()) }

// Whether the words deny something, whatever they stand for.
pub fn Wording.sounds_negative(self) -> Bool {
  if @meaning is :built_in(:missing | :present) { return false }
  words = " {@template.lower_ascii()} "
  [" not ", " no ", " never ", " cannot ", "n't ", "n’t "].any(denial => words.contains(denial))
}

// A field, and all that might be said of it.
pub data Topic { field: Field, wordings: List<Wording> }

// `shared` has the phrases that the whole table replaces.
pub fn topic_of(field: Field, shared: Map<Phrase, Text> = Map()) -> Topic {
  built_in = Phrase.all.map(phrase => Wording {
    template: field.phrases.get(phrase)
      else shared.get(phrase)
      else english(phrase, is_date: field.kind is :date),
    meaning: :built_in(phrase),
    is_own: field.phrases.has(phrase) or shared.has(phrase),
  })

  passes =
    field.checks.map(check => Wording { template: check.passes, meaning: :passes(check.name) })
  does_not_pass = field.checks.map(check => Wording {
    template: check.does_not_pass,
    meaning: :does_not_pass(check.name),
  })

  Topic { field, wordings: built_in + passes + does_not_pass }
}

// Whether saying this of the field brings in a joiner that nothing marks.
pub fn Topic.has_loose_words(self, wording: Wording) -> Bool {
  template = wording.template
  if template.cut_text("<values>") is (start, some(_)) {
    // Only words that say how many of the values count show where the list's "or" belongs.
    if start.words().list() is not [.., "one" | "any" | "none", "of"] { return true }
  }

  var words = "{@field.subject} "
  words.add(
    if template.contains("between") { template.replace("and <high>", "") } else { template }
  )
  if @field.kind is :number(unit) {
    words.add(" {unit.before} {unit.after} {unit.after_one else ""}")
  }

  words.contains(",") or words.words().any(word => word is "and" | "or" | "nor" | "but" | "&")
}

// Each end of a range has to say whether it's included.
table english(phrase: Phrase, is_date: Bool) -> Str {
  :missing                | _     => "is missing"
  :present                | _     => "is present"
  :equal                  | _     => "is <value>"
  :not_equal              | _     => "is not <value>"
  :one_of                 | _     => "is one of <values>"
  :none_of                | _     => "is none of <values>"
  :less_than              | false => "is less than <value>"
  :less_than              | true  => "is before <value>"
  :at_most                | false => "is at most <value>"
  :at_most                | true  => "is <value> at the latest"
  :more_than              | false => "is more than <value>"
  :more_than              | true  => "is after <value>"
  :at_least               | false => "is at least <value>"
  :at_least               | true  => "is <value> at the earliest"
  :between_including_both | _     => "is between <low> and <high> inclusive"
  :between_including_low  | _     => "is between <low> (included) and <high> (excluded)"
  :between_including_high | _     => "is between <low> (excluded) and <high> (included)"
  :between_excluding_both | _     => "is between <low> (excluded) and <high> (excluded)"
}
