// Says what a case has for each field that the reasons mention, and how its yes-or-no checks came
// out. Those are the checks that have no operand.

import ../logic/condition { Case, Check }
import ./draft { Draft, Question }
import ./order { visit_in_text_order }
import ./phrases { PhraseTable }
import ./wording { worded, worded_value }

// `field` is the field's name, and `text` is one line, such as "age is 17".
pub data Fact { field: Text, text: Text }

// What the reasons ask of one field: its yes-or-no checks in the order of the text, and whether
// anything is about its value.
data Mentions { checks: Set<Check> = Set(), asks_about_value: Bool = false }

// The case has to have passed `vet_case`.
pub fn facts_of(reasons: Draft, case: Case, phrase_table: PhraseTable) -> List<Fact> {
  var by_field = Map<Text, Mentions>()
  visit_in_text_order(reasons, (name, phrasing) => {
    by_field.get_or_insert(name, Mentions {}).add(phrasing.question)
  })

  var facts = List<Fact>()
  for name, mentions in by_field {
    facts.append(facts_about(name, mentions, case, phrase_table))
  }

  facts
}

fn Mentions.add(edit self, question: Question) {
  match question {
    :presence => {}
    :yes_or_no(name) => @checks.add(Check { name })
    :value => @asks_about_value = true
  }
}

fn facts_about(name: Str, mentions: Mentions, case: Case, phrase_table: PhraseTable) -> List<Fact> {
  field = phrase_table.field(name) else panic("the field was vetted")
  var statements = List<Text>()
  if case.get(name) is some(entry) {
    if mentions.asks_about_value or mentions.checks.is_empty() {
      statements.push(worded_value(field, entry.value, phrase_table.plain_codes(name)))
    }

    passed = Set.of(entry.passed.filter(check => mentions.checks.has(check)))
    for check in mentions.checks {
      statements.push(
        worded(field, if passed.has(check) { :passes(check) } else { :does_not_pass(check) })
      )
    }
  } else {
    statements.push(worded(field, :missing))
  }

  statements.map(words => Fact { field: name, text: "{field.subject} {words}" })
}
