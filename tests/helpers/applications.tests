// Draws a whole application: a phrase table with any kinds of field and any words of its own. Drawn
// conditions and cases are about small numbers, so this also translates those into its values.

import plainwords {
  Bound, Case, Check, CheckPhrases, Comparison, Condition, Entry, Field, Kind, Phrase, PhraseTable,
  Unit, Value,
}
import sim
import time
import ./conditions { Thousandths }
import ./glossary { Topic, topic_of }
import ./samples { draw_case, draw_condition, fields }

pub type Application { pub readonly phrase_table: PhraseTable, pub readonly topics: List<Topic> }

// The drawn numbers, and what stands for each of them in a field of another type.
const numbers: List<Value> = List.filled_by(9, i => Value.whole(i - 1))
const thousandths: List<Int> = [-2_000_000, -1500, -1, 0, 999, 1000, 1001, 1_234_560, 1_234_561]

const dates: List<Text> = [
  "0001-01-01", "0999-12-31", "1000-01-01", "2027-02-28", "2027-03-01", "2027-10-02", "2028-02-29",
  "9999-12-30", "9999-12-31",
]

const texts: List<Text> = [
  "",
  `a" or "b`,
  "a",
  "missing, and\n- 2 <value>",
  "missing",
  "x” and “y\\",
  "x",
  "a\u{200b}",
  "\\n",
]

const labels: List<Text> = [
  "Spain",
  "Trinidad and Tobago",
  "0",
  `"A", or <values>`,
  "1",
  "missing",
  "present",
  "2",
  "none",
]

// Labels that could be misread without their quote marks, among some that couldn't.
const other_labels: List<Text> = [
  "New Zealand",
  "self-employed",
  "Gold",
  "Gold.",
  "not Gold",
  "Gold or New Zealand",
  "lucky",
  "not lucky",
  "known",
  "blank",
  "unknown",
  "lies near Gold",
  "is Gold",
  "one of Gold",
  "as below:",
  "age is missing",
  "2027-03-01",
]

const kinds: List<Kind> = [
  :number(Unit {}),
  :number(Unit { before: "$", min_places: 2 }),
  :number(Unit { after: " nights", after_one: " night" }),
  :date,
  :date,
  :text,
  :choice(Map.of_pairs(List.filled_by(labels.size, i => ("code {i}", labels[i])))),
]

const loose_units: List<Unit> = [
  Unit { before: "plus or minus " },
  Unit { after: " or so" },
  Unit { after: " stays", after_one: " bed and breakfast" },
]

const subjects: List<Text> = ["age", "sign-up order", "brand"]
const loose_subjects: List<Text> = ["terms and conditions", "city, state", "mother or father"]

// For each phrase, one that could replace it, and one with a joiner that nothing marks.
table replacements(phrase: Phrase) -> (Str, Str) {
  :missing                => ("wasn't given", "is blank or unknown")
  :present                => ("is known", "is given and known")
  :equal                  => ("equals <value>", "is <value>, exactly")
  :not_equal              => ("differs from <value>", "is anything but <value>")
  :one_of                 => ("matches any of <values>", "is one of <values> or so")
  :none_of                => ("matches none of <values>", "is none of <values>, at all")
  :less_than              => ("is under <value>", "is neither <value> nor above")
  :at_most                => ("is <value> at worst", "is <value> or less")
  :more_than              => ("exceeds <value>", "is over & above <value>")
  :at_least               => ("reaches <value>", "is on or after <value>")
  :between_including_both => ("runs from <low> through <high>", "is <low> and up through <high>")
  :between_including_low  => ("is below <high> from <low> on", "reaches <low> and is under <high>")
  :between_including_high => ("lies between <low> (out) and <high> (in)", "exceeds <low>, to <high>")
  :between_excluding_both => ("is inside <low>..<high>", "is between <low> and <high> but on neither")
}

// For each phrase, one that says the same by denying something.
table denial(phrase: Phrase) -> Str {
  :missing                => "is not on file"
  :present                => "isn't left out"
  :equal                  => "is no other than <value>"
  :not_equal              => "isn't <value>"
  :one_of                 => "never fails to be one of <values>"
  :none_of                => "cannot be any of <values>"
  :less_than              => "doesn’t reach <value>"
  :at_most                => "is not more than <value>"
  :more_than              => "cannot be as low as <value>"
  :at_least               => "is No less than <value>"
  :between_including_both => "is never outside <low>..<high>"
  :between_including_low  => "won't leave <low>..<high> (out)"
  :between_including_high => "is NOT outside <low> (out) to <high>"
  :between_excluding_both => "does not touch the walls of <low>..<high>"
}

// Replacements that have a value straight after "is", in each way that a phrase can.
const value_first_replacements = Map<Phrase, Text>.of_pairs([
  (:less_than, "is #<value> less a bit"),
  (:more_than, "is  <value> exclusive upward"),
  (:at_least, "is <value>+"),
  (:between_including_both, "is <low> to <high> inclusive"),
  (:between_including_low, "is <high> (out) down to <low> (in)"),
  (:between_excluding_both, "is (<low>..<high>)"),
])

// Ways to introduce a list that don't say how many of its values count.
const unmarked_lists: List<Text> = [
  "is <values>",
  "is a citizen of <values>",
  "is in the zone of <values>",
  "is a company of <values>",
  "has one copy of <values>",
]

// One loose word rules out most sentences, so half of the applications have none.
pub fn draw_application() -> Application {
  allows_loose = Sim.below(2) == 0
  shared = draw_phrases(allows_loose)
  drawn = List.filled_by(fields.size, at => draw_field(at, allows_loose))
  Application {
    phrase_table: PhraseTable(drawn, shared),
    topics: drawn.map(field => topic_of(field, shared)),
  }
}

fn draw_field(at: Int, allows_loose: Bool) -> Field {
  Field {
    name: fields[at],
    subject: if draw_is_loose(allows_loose) { loose_subjects[at] } else { subjects[at] },
    kind: if draw_is_loose(allows_loose) {
      :number(sim.one_of(loose_units))
    } else if Sim.below(4) == 0 {
      draw_choice()
    } else {
      sim.one_of(kinds)
    },
    can_be_missing: Sim.below(4) != 0,
    phrases: draw_phrases(allows_loose),
    checks: [
      CheckPhrases {
        name: "lucky",
        passes: if draw_is_loose(allows_loose) {
          "is lucky or skilled"
        } else {
          sim.one_of(["is lucky", "is lucky", "is not jinxed"])
        },
        does_not_pass: if Sim.below(2) == 0 { "is not lucky" } else { "is 7 years out of luck" },
      },
      CheckPhrases {
        name: "near",
        passes: sim.one_of([
          "lies near <value>",
          "is near <value> by road",
          "isn't far off <value>",
        ]),
        does_not_pass: if draw_is_loose(allows_loose) {
          "is far, from <value>"
        } else {
          "does not lie near <value>"
        },
      },
    ],
    prefers_plain_labels: Sim.below(2) == 0,
  }
}

// Conditions and cases use only the first few codes, so the labels are shuffled.
fn draw_choice() -> Kind {
  var left = labels + other_labels, drawn = Map<Text, Text>()
  while not left.is_empty() {
    code = "code {drawn.size}"
    drawn[code] = left.swap_remove(Sim.below(left.size))
  }

  :choice(drawn)
}

fn draw_phrases(allows_loose: Bool) -> Map<Phrase, Text> {
  var phrases = if Sim.below(4) == 0 { value_first_replacements } else { Map<Phrase, Text>() }
  for phrase in Phrase.all {
    if Sim.below(10) == 0 { phrases[phrase] = denial(phrase) }
    if Sim.below(6) != 0 { continue }
    (plain, loose) = replacements(phrase)
    phrases[phrase] = if allows_loose and Sim.below(2) == 0 { loose } else { plain }
  }

  if draw_is_loose(allows_loose) { phrases[:one_of] = sim.one_of(unmarked_lists) }
  phrases
}

fn draw_is_loose(allows_loose: Bool) -> Bool { allows_loose and Sim.below(6) == 0 }

pub fn Application.draw_case(self) -> Case {
  required = @topics.filter(topic => not topic.field.can_be_missing).map(topic => topic.field.name)
  var case = draw_case(Set.of(required))
  for name, edit entry in case {
    kind = @kind_of(name)
    entry = Entry {
      value: value_for(kind, entry.value),
      passed: entry.passed.map(check => check_for(kind, check)),
    }
  }

  case
}

pub fn Application.draw_condition(self, depth: Size, field_count: Int) -> Condition {
  @translated(draw_condition(depth, field_count))
}

fn Application.translated(self, condition: Condition) -> Condition {
  match condition {
    :all_of(parts) => :all_of(parts.map(part => @translated(part)))
    :any_of(parts) => :any_of(parts.map(part => @translated(part)))
    :negated(inner) => :negated(@translated(inner))
    :field(name, comparison) => :field(name, comparison_for(@kind_of(name), comparison))
  }
}

fn Application.kind_of(self, name: Str) -> Kind {
  @topics.first_where(topic => topic.field.name == name)?.field.kind else panic("no such field")
}

fn comparison_for(kind: Kind, comparison: Comparison) -> Comparison {
  is_ordered = kind is :number(_) | :date
  match comparison {
    :missing | :present => comparison
    :equal(number) => :equal(value_for(kind, number))
    :not_equal(number) => :not_equal(value_for(kind, number))
    :one_of(list) => :one_of(list.map(number => value_for(kind, number)))
    :none_of(list) => :none_of(list.map(number => value_for(kind, number)))
    :passes(check) => :passes(check_for(kind, check))
    :does_not_pass(check) => :does_not_pass(check_for(kind, check))
    // Text has no bounds, so it gets a list of the values inside the bound.
    _ if not is_ordered => {
      inside = numbers.filter(value => comparison.holds(Entry { value }))
      comparison_for(kind, :one_of(inside))
    }
    :less_than(number) => :less_than(value_for(kind, number))
    :at_most(number) => :at_most(value_for(kind, number))
    :more_than(number) => :more_than(value_for(kind, number))
    :at_least(number) => :at_least(value_for(kind, number))
    :between(low, high) => :between(
      Bound { ..low, value: value_for(kind, low.value) },
      Bound { ..high, value: value_for(kind, high.value) },
    )
  }
}

fn check_for(kind: Kind, check: Check) -> Check {
  Check { ..check, operand: check.operand.map(number => value_for(kind, number)) }
}

fn value_for(kind: Kind, number: Value) -> Value {
  at = numbers.find(number) else panic("that number is never drawn")
  match kind {
    :number(_) => Value.decimal(Thousandths.units(thousandths[at]))
    :date => :date(time.Date.parse(dates[at]) else panic("that's a date"))
    :text => :text(texts[at])
    :choice(_) => :text("code {at}")
  }
}
