// Says what a case has for each field that the reasons mention, and how its yes-or-no checks came
// out. Those are the checks that have no operand.

import ../logic/condition { Case, Check }
import ../logic/predicate { Predicate }
import ../logic/simplify { Clause, Simplified }
import ./draft { draft_of }
import ./fit { can_run_together }
import ./phrases { PhraseTable }
import ./wording { worded, worded_value }

// `field` is the field's name, and `text` is one line, such as "age is 17".
pub data Fact { field: Text, text: Text }

// What the reasons say of one field: its yes-or-no checks in the order of the text, and whether
// there's anything besides those, "missing" and "present".
data Mentions { checks: Set<Check> = Set(), has_more: Bool = false }

// The case has to have passed `vet_case`.
pub fn facts_of(reasons: Simplified, case: Case, phrase_table: PhraseTable) -> List<Fact> {
  var by_field = Map<Text, Mentions>()
  add_fields(edit by_field, reasons, phrase_table)

  var facts = List<Fact>()
  for name, mentions in by_field {
    facts.append(facts_about(name, mentions, case, phrase_table))
  }

  facts
}

// The tree's order is also the text's. A sentence moves a subgroup to the end, but in a simplified
// tree it's there already.
fn add_fields(edit by_field: Map<Text, Mentions>, tree: Simplified, phrase_table: PhraseTable) {
  match tree {
    :leaf(clause) =>
      by_field.get_or_insert(clause.field, Mentions {}).add_clause(clause, phrase_table)
    :group(_, parts) => for part in parts { add_fields(edit by_field, part, phrase_table) }
  }
}

// Within a clause, a check can follow a subgroup. If they share a line, the text has the check
// first.
fn Mentions.add_clause(edit self, clause: Clause, phrase_table: PhraseTable) {
  if clause.predicate is :group(_, parts) and parts.any(part => part is :group(_, _)) {
    checks = parts.filter_map(yes_or_no_check)
    if not checks.is_empty() and can_run_together(draft_of(:leaf(clause), phrase_table)) {
      @checks.extend(checks)
    }
  }

  @add(clause.predicate)
}

fn Mentions.add(edit self, predicate: Predicate) {
  match predicate {
    :group(_, parts) => for part in parts { @add(part) }
    :leaf(:missing | :present) => {}
    :leaf(_) => if yes_or_no_check(predicate) is some(check) {
      @checks.add(check)
    } else {
      @has_more = true
    }
  }
}

fn yes_or_no_check(predicate: Predicate) -> Check? {
  :leaf(:passes(check) | :does_not_pass(check)) = predicate else return none
  if check.operand is none { check } else { none }
}

fn facts_about(name: Str, mentions: Mentions, case: Case, phrase_table: PhraseTable) -> List<Fact> {
  field = phrase_table.field(name) else panic("the field was vetted")
  var statements = List<Text>()
  if case.get(name) is some(entry) {
    if mentions.has_more or mentions.checks.is_empty() {
      statements.push(worded_value(field, entry.value, phrase_table.plain_codes(name)))
    }

    passed = Set.of(entry.passed.filter(check => mentions.checks.has(check)))
    for check in mentions.checks {
      statements.push(
        worded(field, if passed.has(check) { :passes(check) } else { :does_not_pass(check) })
      )
    }
  } else {
    statements.push(worded(field, :missing))
  }

  statements.map(words => Fact { field: name, text: "{field.subject} {words}" })
}
