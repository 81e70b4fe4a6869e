// Says what a case has for each field that the reasons mention.

import ../logic/condition { Case }
import ../logic/simplify { Simplified }
import ./phrases { PhraseTable }
import ./wording { worded, worded_value }

// `field` is the field's name, and `text` is one line, such as "age is 17".
pub data Fact { field: Text, text: Text }

// The case has to have passed `vet_case`.
pub fn facts_of(reasons: Simplified, case: Case, phrase_table: PhraseTable) -> List<Fact> {
  var names = Set<Text>()
  add_fields(edit names, reasons)
  names.map(name => fact_about(name, case, phrase_table))
}

// The tree's order is also the text's. A sentence moves a subgroup to the end, but in a simplified
// tree it's there already.
fn add_fields(edit names: Set<Text>, tree: Simplified) {
  match tree {
    :leaf(clause) => names.add(clause.field)
    :group(_, parts) => for part in parts { add_fields(edit names, part) }
  }
}

fn fact_about(name: Str, case: Case, phrase_table: PhraseTable) -> Fact {
  field = phrase_table.field(name) else panic("the field was vetted")
  words = match case.get(name) {
    some(entry) => worded_value(field, entry.value, phrase_table.plain_codes(name))
    none => worded(field, :missing)
  }

  Fact { field: name, text: "{field.subject} {words}" }
}
