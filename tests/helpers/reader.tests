// Reads an explanation back into a condition, knowing only its English and a glossary. It fails the
// test wherever the grouping would have to be guessed. It shares no code with the package's
// wording.

import plainwords { Bound, Check, Comparison, Condition, Value }
import ./glossary { Meaning, Topic, Wording }
import ./value_reader { read_operand, read_plain_label, read_value }

type Reader {
  topics: [Topic],
  // A lenient reader takes any denial, such as "is not 5", to be true of a missing value.
  is_lenient: Bool,
  rest: Str = "",
  subject: Int? = none,  // The position of the topic that was named last.
  comparison_count: Int = 0,
  has_met_loose_words: Bool = false,
  plain_size: Int = 0,  // How much of the current phrase was taken for plain labels.
}

// The values that stood in a phrase's placeholders.
data Filling { values: List<Value> = [], low: Value? = none, high: Value? = none }

// The result is meant for two-valued logic.
pub fn read_back(text: Str, topics: [Topic], is_lenient: Bool) -> Condition {
  uncapitalized = "{text[..1].lower_ascii()}{text[1..]}"
  lines = uncapitalized.lines()
  reader = Reader { topics, is_lenient }
  if lines.size == 1 {
    return read_line(Reader { ..reader, rest: lines[0].trim_suffix(".") })
  }

  var at = 0
  condition = read_outline(lines, edit at, indent: "", reader)
  expect at == lines.size
  condition
}

fn read_outline(lines: [Str], edit at: Int, indent: Str, outer: Reader) -> Condition {
  var reader = Reader { ..outer, rest: lines[at].trim_start().trim_prefix("- ") }
  at += 1
  if not reader.rest.ends_with(":") { return read_line(reader) }
  if reader.eat("for ") { expect reader.eat_subject(then: ", ") }

  var parts = List<Condition>()
  while at < lines.size and lines[at].starts_with("{indent}- ") {
    parts.push(read_outline(lines, edit at, "{indent}  ", reader))
  }

  expect parts.size >= 2
  if reader.rest == "all of these are true:" { return :all_of(parts) }
  expect reader.rest == "at least one of these is true:"
  :any_of(parts)
}

fn read_line(start: Reader) -> Condition {
  if start.rest == "every case matches" { return :all_of([]) }
  if start.rest == "no case matches" { return :any_of([]) }

  var reader = start
  var parts: List<Condition> = [reader.item()], joiners = Set<Text>()
  while not reader.rest.is_empty() {
    if reader.eat_joiner("and") {
      joiners.add("and")
    } else if reader.eat_joiner("or") {
      joiners.add("or")
    } else {
      expect reader.eat(", ")
    }

    parts.push(reader.item())
  }

  // This is the rule that "and" and "or" never mix at one level.
  expect joiners.size == if parts.size > 1 { 1 } else { 0 }

  // A joiner in the application's own words would mix with the line's.
  expect reader.comparison_count == 1 or not reader.has_met_loose_words
  if joiners.has("or") { :any_of(parts) } else { :all_of(parts) }
}

fn Reader.item(edit self) -> Condition {
  _ = @eat_subject()
  for verb in ["is ", ""] {
    if @eat("{verb}either ") { return @marked("or", verb) }
    if @eat("{verb}both ") { return @marked("and", verb) }
  }

  @comparison(verb: "").0
}

// A marked group ends with the part that follows its first joiner.
fn Reader.marked(edit self, joiner: Str, verb: Str) -> Condition {
  has_own_subjects = @is_at_subject()
  var parts = List<Condition>(), is_last = false, has_bare_value = false
  var with_values = List<Wording>()
  loop {
    if has_own_subjects { expect @eat_subject() }

    start = @rest
    (part, wording) = @comparison(verb)
    parts.push(part)

    // In "is either 1 or 5 at worst", the last words could be about both values.
    said = wording.template.trim_prefix(verb).trim()
    begins_with_value = said.starts_with("<") or not start.trim()[0].is_letter()
    expect not (has_bare_value and begins_with_value)
    if said == "<value>" { has_bare_value = true }
    if wording.has_value() { with_values.push(wording) }
    if is_last { break }

    // The "or" of a list could be taken for the group's.
    expect not wording.template.contains("<values>")
    is_last = @eat_joiner(joiner)
    expect is_last or @eat(", ")
  }

  // Under one "is", the words after a value could be about any other, as in "is either less than 5
  // or 8 digits long".
  if verb == "is " and with_values.size > 1 {
    expect not with_values.any(wording => wording.has_words_after_value())
  }

  // Whatever follows has to be something that couldn't continue the group.
  if not @rest.is_empty() {
    expect not has_own_subjects

    var ahead = copy self
    expect ahead.eat(", and ") or ahead.eat(", or ")
    _ = ahead.eat("either ") or ahead.eat("both ")
    expect ahead.is_at_subject()
  }

  expect joiner == "or" or parts.size == 2
  if joiner == "or" { :any_of(parts) } else { :all_of(parts) }
}

// Reads the longest phrase that fits. `verb` is how it begins, if that has been read already.
// Words are only taken for a plain label if they can't be taken for the phrase's own, so a label
// "missing" that lacked its quote marks would be misread.
fn Reader.comparison(edit self, verb: Str) -> (Condition, Wording) {
  var found = List<((Int, Int), Wording, Filling)>()
  for wording in @topic().wordings {
    template = wording.template.strip_prefix(verb) else continue
    var ahead = copy self
    filling = ahead.fill(template, is_check: wording.meaning is not :built_in(_)) else continue
    if ahead.is_between_items() {
      found.push(((@rest.size - ahead.rest.size, -ahead.plain_size), wording, filling))
    }
  }

  (fit, wording, filling) =
    found.max_by(each_found => each_found.0) else panic("no phrase fits {@rest}")
  expect found.count(each_found => each_found.0 == fit) == 1
  @rest = @rest[fit.0..]
  @comparison_count += 1
  if @topic().has_loose_words(wording) { @has_met_loose_words = true }
  understood = @understand(wording.meaning, filling)
  takes_in_missing = @is_lenient and wording.sounds_negative()
  (if takes_in_missing { :any_of([@about(:missing), understood]) } else { understood }, wording)
}

fn Reader.understand(self, meaning: Meaning, filling: Filling) -> Condition {
  values = filling.values
  match meaning {
    :passes(name) => @about(:passes(Check { name, operand: values.first() }))
    :does_not_pass(name) => @denial(:passes(Check { name, operand: values.first() }))
    :built_in(:missing) => @about(:missing)
    :built_in(:present) => @about(:present)
    :built_in(:equal | :one_of) => @about(:one_of(values))
    :built_in(:not_equal | :none_of) => @denial(:one_of(values))
    :built_in(:less_than) => @about(:less_than(values[0]))
    :built_in(:at_most) => @about(:at_most(values[0]))
    :built_in(:more_than) => @about(:more_than(values[0]))
    :built_in(:at_least) => @about(:at_least(values[0]))
    :built_in(:between_including_both) => @about(filling.range(true, true))
    :built_in(:between_including_low) => @about(filling.range(true, false))
    :built_in(:between_including_high) => @about(filling.range(false, true))
    :built_in(:between_excluding_both) => @about(filling.range(false, false))
  }
}

fn Filling.range(self, includes_low: Bool, includes_high: Bool) -> Comparison {
  :between(
    Bound { value: @low else panic("the range has no low end"), is_included: includes_low },
    Bound { value: @high else panic("the range has no high end"), is_included: includes_high },
  )
}

fn Reader.about(self, comparison: Comparison) -> Condition {
  :field(@topic().field.name, comparison)
}

fn Reader.denial(self, comparison: Comparison) -> Condition {
  denied = Condition.negated(@about(comparison))
  if @is_lenient { denied } else { :all_of([@about(:present), denied]) }
}

// Reads a template's words, and a value for each placeholder. Returns none if they aren't next.
fn Reader.fill(edit self, template: Str, is_check: Bool) -> Filling? {
  var filling = Filling {}, left = template
  loop {
    (words, from_slot) = left.cut('<')
    if not @eat(words) { return none }

    (slot, after) = (from_slot else return filling).cut('>')
    match slot {
      "low" => filling.low = try @value()
      "high" => filling.high = try @value()
      "values" => filling.values = try @values()
      else => filling.values = [try @value(is_check)]
    }

    left = after else panic("a placeholder isn't closed")
  }
}

fn Reader.values(edit self) -> List<Value>? {
  var values: List<Value> = [try @value()]
  while not @eat_joiner("or") {
    if not @eat(", ") { return none }
    values.push(try @value())
  }

  if @is_at_subject() or @is_at_phrase() { return none }
  values + [try @value()]
}

// Whether a phrase's own words are next, with or without its "is". After an "or", they begin
// another part, even if a label has the same words.
fn Reader.is_at_phrase(self) -> Bool {
  for wording in @topic().wordings {
    for template in [wording.template[..], wording.template.trim_prefix("is ")] {
      if template.trim().starts_with("<") { continue }
      var ahead = copy self
      filling = ahead.fill(template, is_check: wording.meaning is not :built_in(_))
      if filling is not none and ahead.is_between_items() { return true }
    }
  }

  false
}

fn Reader.value(edit self, is_operand: Bool = false) -> Value? {
  kind = @topic().field.kind
  usual = if is_operand { read_operand(@rest, kind) } else { read_value(@rest, kind) }
  plain = if @topic().field.prefers_plain_labels { read_plain_label(@rest, kind) } else { none }
  (value, rest) = try (usual else plain)
  if usual is none { @plain_size += @rest.size - rest.size }
  @rest = @rest[@rest.size - rest.size..]
  value
}

fn Reader.topic(self) -> read Topic { @topics[@subject else panic("there's no subject yet")] }

fn Reader.eat_subject(edit self, then: Str = " ") -> Bool {
  at = @topics.find_where(topic => @rest.starts_with("{topic.field.subject}{then}"))
    else return false
  @subject = at
  @rest = @rest[@topics[at].field.subject.size + then.size..]
  true
}

fn Reader.is_at_subject(self) -> Bool {
  @topics.any(topic => @rest.starts_with("{topic.field.subject} "))
}

fn Reader.is_between_items(self) -> Bool {
  @rest.is_empty() or [", ", " and ", " or "].any(gap => @rest.starts_with(gap))
}

fn Reader.eat_joiner(edit self, joiner: Str) -> Bool { @eat(", {joiner} ") or @eat(" {joiner} ") }

fn Reader.eat(edit self, words: Str) -> Bool {
  if not @rest.starts_with(words) { return false }
  @rest = @rest[words.size..]
  true
}
