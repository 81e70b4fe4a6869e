// Reads an explanation back into a condition, knowing only its English. It fails the test wherever
// the grouping would have to be guessed. It shares no code with the package's wording.

import plainwords { Bound, Check, Comparison, Condition, Value }

// A lenient reader takes "is not 5" to be true of a missing value.
type Reader { words: List<Text>, at: Int = 0, subject: Text = "", is_lenient: Bool }

const subjects: List<Text> = ["age", "height", "score"]

// The result is meant for two-valued logic.
pub fn read_back(text: Str, is_lenient: Bool) -> Condition {
  lines = text.lower_ascii().lines().map(line => Text(line))
  if lines.size == 1 { return read_line(lines[0].trim_suffix("."), "", is_lenient) }

  var at = 0
  condition = read_outline(lines, edit at, indent: "", subject: "", is_lenient)
  expect at == lines.size
  condition
}

fn read_outline(
  lines: [Text],
  edit at: Int,
  indent: Str,
  subject: Str,
  is_lenient: Bool,
) -> Condition {
  line = lines[at].trim_start().trim_prefix("- ")
  at += 1
  if not line.ends_with(":") { return read_line(line, subject, is_lenient) }

  (own_subject, heading) = if line.strip_prefix("for ") is some(rest) {
    rest.cut_text(", ")
  } else {
    (subject, some(line))
  }

  var parts = List<Condition>()
  while at < lines.size and lines[at].starts_with("{indent}- ") {
    parts.push(read_outline(lines, edit at, "{indent}  ", own_subject, is_lenient))
  }

  expect parts.size >= 2
  if heading == "all of these are true:" { return :all_of(parts) }
  expect heading == "at least one of these is true:"
  :any_of(parts)
}

fn read_line(line: Str, subject: Str, is_lenient: Bool) -> Condition {
  if line == "every case matches" { return :all_of([]) }
  if line == "no case matches" { return :any_of([]) }

  words = line.replace(",", " ,").words().map(word => Text(word))
  var reader = Reader { words, subject, is_lenient }
  var parts: List<Condition> = [reader.item()], joiners = Set<Text>()
  while reader.at < reader.words.size {
    has_comma = reader.eat(",")
    if reader.peek(0) is "and" | "or" { joiners.add(reader.next()) } else { expect has_comma }
    parts.push(reader.item())
  }

  // This is the rule that "and" and "or" never mix at one level.
  expect joiners.size == if parts.size > 1 { 1 } else { 0 }
  if joiners.has("or") { :any_of(parts) } else { :all_of(parts) }
}

fn Reader.item(edit self) -> Condition {
  @read_subject()
  if @peek(0) == "is" and @peek(1) is "either" | "both" {
    @at += 1
    return @marked(verb: "is")
  }

  if @peek(0) is "either" | "both" { @marked(verb: "") } else { @comparison(@next()) }
}

// A marked group ends with the part that follows its first joiner.
fn Reader.marked(edit self, verb: Str) -> Condition {
  joiner = if @next() == "either" { "or" } else { "and" }
  has_own_subjects = subjects.has(@peek(0))
  var parts = List<Condition>(), is_last = false
  loop {
    if has_own_subjects {
      expect subjects.has(@peek(0))
      @read_subject()
    }

    start = @at
    parts.push(@comparison(if verb.is_empty() { @next() } else { Text(verb) }))
    if is_last { break }

    // The "or" of a list could be taken for the group's.
    expect not @words[start..@at].has("or")
    has_comma = @eat(",")
    is_last = @eat(joiner)
    expect has_comma or is_last
  }

  // Whatever follows has to be something that couldn't continue the group.
  if @at < @words.size {
    expect not has_own_subjects
    expect @peek(0) == ","
    expect subjects.has(@peek(if @peek(2) is "either" | "both" { 3 } else { 2 }))
  }

  expect joiner == "or" or parts.size == 2
  if joiner == "or" { :any_of(parts) } else { :all_of(parts) }
}

fn Reader.comparison(edit self, verb: Str) -> Condition {
  lucky = Check { name: "lucky" }
  if verb == "lies" and @eat("near") { return @about(:passes(@near())) }
  if verb == "does" and @eat("not lie near") { return @denial(:passes(@near())) }
  expect verb == "is"

  if @eat("missing") { return @about(:missing) }
  if @eat("present") { return @about(:present) }
  if @eat("lucky") { return @about(:passes(lucky)) }
  if @eat("not lucky") { return @denial(:passes(lucky)) }
  if @eat("not") { return @denial(:equal(@number())) }
  if @eat("one of") { return @about(:one_of(@numbers())) }
  if @eat("none of") { return @denial(:one_of(@numbers())) }
  if @eat("less than") { return @about(:less_than(@number())) }
  if @eat("at most") { return @about(:at_most(@number())) }
  if @eat("more than") { return @about(:more_than(@number())) }
  if @eat("at least") { return @about(:at_least(@number())) }
  if @eat("between") { return @about(@range()) }
  @about(:equal(@number()))
}

// Each end has to say whether it's included.
fn Reader.range(edit self) -> Comparison {
  (low, includes_low) = (@number(), @inclusion())
  expect @eat("and")
  (high, includes_high) = (@number(), @inclusion())
  is_inclusive = includes_low is none and includes_high is none and @eat("inclusive")
  expect is_inclusive or (includes_low is not none and includes_high is not none)
  :between(
    Bound { value: low, is_included: is_inclusive or includes_low == true },
    Bound { value: high, is_included: is_inclusive or includes_high == true },
  )
}

fn Reader.inclusion(edit self) -> Bool? {
  if @eat("(included)") { true } else if @eat("(excluded)") { false } else { none }
}

fn Reader.numbers(edit self) -> List<Value> {
  var values: List<Value> = [@number()]
  while not @eat(", or") and not @eat("or") {
    expect @eat(",")
    values.push(@number())
  }

  values + [@number()]
}

fn Reader.near(edit self) -> Check { Check { name: "near", operand: @number() } }

fn Reader.number(edit self) -> Value {
  Value.whole(@next().to_int() else panic("expected a number"))
}

fn Reader.about(self, comparison: Comparison) -> Condition {
  expect not @subject.is_empty()
  :field(@subject, comparison)
}

fn Reader.denial(self, comparison: Comparison) -> Condition {
  denied = Condition.negated(@about(comparison))
  if @is_lenient { denied } else { :all_of([@about(:present), denied]) }
}

fn Reader.read_subject(edit self) {
  if subjects.has(@peek(0)) { @subject = @next() }
}

fn Reader.peek(self, ahead: Int) -> Text { @words.get(@at + ahead) else "" }

fn Reader.next(edit self) -> Text {
  @at += 1
  @words[@at - 1]
}

fn Reader.eat(edit self, phrase: Str) -> Bool {
  wanted = phrase.words().list()
  for ahead, word in wanted {
    if @peek(ahead) != word { return false }
  }

  @at += wanted.size
  true
}
