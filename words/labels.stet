// Decides which labels go without quote marks. A field can only prefer that, since a label that
// could be misread has to keep them.

import time
import ./form { could_group }
import ./openings { Openings, openings_for_labels }
import ./phrases { Field, Phrase, value_slot, values_slot }
import ./spelling { key_ignoring_width, trimmed_to_words, words_of }

// For each choice that prefers plain labels, the codes of those that are plain.
pub fn plain_codes_of(fields: Map<Text, Field>) -> Map<Text, Set<Text>> {
  claim every name, codes in result {
    fields.get(name) is some(field) and may_be_plain(codes, field)
  }

  var by_name = Map<Text, Set<Text>>()
  if not fields.any((_, field) => field.prefers_plain_labels) { return by_name }

  openings = openings_for_labels(fields)
  for name, field in fields {
    if field.prefers_plain_labels and field.kind is :choice(labels) {
      by_name[name] = codes_that_read_well(field, labels, openings)
    }
  }

  by_name
}

// Whether the field asked for each of these labels to be plain, and none of them has a joiner.
pub spec fn may_be_plain(codes: Set<Text>, field: Field) -> Bool {
  every code in codes {
    field.prefers_plain_labels
      and field.kind is :choice(labels)
      and labels.get(code) is some(label)
      and not could_group(label)
  }
}

fn codes_that_read_well(field: Field, labels: Map<Text, Text>, openings: Openings) -> Set<Text> {
  claim every code in result { labels.get(code) is some(label) and not could_group(label) }

  mix_ups = mix_ups_of(field)
  keys = Set.of(labels.map((_, label) => key_ignoring_width(label)))
  var codes = Set<Text>()
  for code, label in labels {
    key = key_ignoring_width(label)
    could_mislead = could_group(label)
      or suggests_missing(key)
      or could_pass_for_phrase(key, mix_ups)
      or openings.has_one_in_label(key)
      or has_misleading_end(key, keys)
    if not could_mislead { codes.add(code) }
  }

  codes
}

// "Status is missing data" would seem to let a missing status through.
fn suggests_missing(key: Str) -> Bool { words_of(key).has("missing") }

// A colon ends the headings of an outline, and a full stop could be the sentence's own.
fn has_misleading_end(key: Str, keys: Set<Text>) -> Bool {
  key.ends_with(":") or (key.strip_suffix(".") is some(shorter) and keys.has(shorter))
}

pub fn reads_as_number_or_date(label: Str) -> Bool {
  key = key_ignoring_width(label)
  words = key.trim_suffix(".")
  (whole, places) = words.trim_prefix("-").cut('.')
  (is_digits(whole) and is_digits(places else "0")) or time.Date.parse(words) is not none
}

fn is_digits(text: Str) -> Bool {
  not text.is_empty() and text.bytes.all(byte => byte.is_digit())
}

// How a phrase reads on each side of its value. If it has no value, it's all in `before`.
data Frame { before: Text, after: Text, has_value: Bool }

// A label could make one phrase read as another, as "not yet" would in "is <value>".
data MixUp { meant: Frame, taken_for: Frame }

fn could_pass_for_phrase(key: Str, mix_ups: [MixUp]) -> Bool {
  // Punctuation around a label, as in "(missing)", doesn't change what it says.
  [key, trimmed_to_words(key)].any(words => {
    mix_ups.any(mix_up => mix_up.taken_for.fits(mix_up.meant.filled(words)))
  })
}

fn mix_ups_of(field: Field) -> List<MixUp> {
  frames = templates_for_misreading(field).map(template => frame_of(template))

  // After an "or", a label could also be taken for a whole phrase.
  places = frames.filter(frame => frame.has_value) + [frame_of(value_slot)]
  places.flat_map(
    meant => frames
      .filter(other => meant.starts_like(other) and other.has_more_words_than(meant))
      .map(taken_for => MixUp { meant, taken_for })
  )
}

// The built-in phrases count even if they're replaced, since English keeps their meaning.
fn templates_for_misreading(field: Field) -> List<Text> {
  built_in = Phrase.all.filter(phrase => not phrase.is_bound())
  own = field.templates(built_in).map(template => Text(template))

  // Each side of "is blank or unknown" suggests a missing value. The sides of any other phrase
  // matter only if a list of labels could spell it.
  lists = [Phrase.one_of, :none_of].map(phrase => frame_of(field.template(phrase)))
  compound = own.filter(
    template => template == field.template(:missing)
      or template == field.template(:present)
      or lists.any(list => list.starts_like(frame_of(template)))
  )

  usual = built_in.map(phrase => Text(phrase.usual))
  Set.of(own + usual + compound.flat_map(template => sides_of(template))).keys()
}

fn sides_of(template: Str) -> List<Text> {
  key_ignoring_width(template)
    .replace(" or ", ",")
    .replace(" and ", ",")
    .split(',')
    .map(side => Text(side))
}

fn frame_of(template: Str) -> Frame {
  // A sentence ends with a full stop whether or not its last phrase has one.
  whole = template.trim_suffix(".").replace(values_slot, value_slot)
  (before, rest) = whole.cut_text(value_slot)
  after = rest else return Frame { before: key_ignoring_width(whole), after: "", has_value: false }

  // The bar keeps the space that's next to the value.
  Frame {
    before: key_ignoring_width("{before}|").trim_suffix("|"),
    after: key_ignoring_width("|{after}").trim_prefix("|"),
    has_value: true,
  }
}

fn Frame.filled(self, words: Str) -> Text { "{@before}{words}{@after}".trim_suffix(".") }

fn Frame.fits(self, words: Str) -> Bool {
  if not @has_value { return words == @before }
  words.strip_prefix(@before)?.strip_suffix(@after) is some(value) and not value.is_empty()
}

// Whether some value would make this phrase begin as the other does.
fn Frame.starts_like(self, other: Frame) -> Bool {
  other.before.starts_with(@before) or (other.has_value and @before.starts_with(other.before))
}

// "Is not France" also fits "is <value>", but that's no fault of "France". It's the label that
// would supply a phrase's own words, here "not France", that has to be quoted.
fn Frame.has_more_words_than(self, other: Frame) -> Bool {
  @before.size > other.before.size or @after.size > other.after.size
}
