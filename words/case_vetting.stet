// Refuses a case that doesn't suit the fields which a condition mentions. This looks at the
// condition as it was given, so that a field counts even in a part that would be simplified away.

import ../logic/condition { Case, Condition }
import ./phrases { Field, PhraseTable }

pub data CaseError { field: Text, reason: CaseFault }

pub table CaseFault | complaint: Str {
  wrong_type        | "has a value of the wrong type"
  missing           | "can't be missing"
}

CaseError is Shown {
  fn text(self) -> Text { "in this case, {@field} {@reason.complaint}" }
}

// Returns the fields that the condition mentions and that can't be missing. The condition has to
// have passed `vet`.
pub fn vet_case(case: Case, condition: Condition, phrase_table: PhraseTable) -> Set<Text>
    fails CaseError {
  var mentioned = Set<Text>(), required = Set<Text>()
  add_fields(edit mentioned, condition)
  for name in mentioned {
    field = phrase_table.field(name) else panic("the field was vetted")
    if case_fault(field, case) is some(reason) { fail CaseError { field: name, reason } }
    if not field.can_be_missing { required.add(name) }
  }

  required
}

// Adds the condition's fields in order of first mention.
fn add_fields(edit names: Set<Text>, condition: Condition) {
  match condition {
    :all_of(parts) | :any_of(parts) => for part in parts { add_fields(edit names, part) }
    :negated(inner) => add_fields(edit names, inner)
    :field(name, _) => names.add(name)
  }
}

// A choice's list needn't be complete, so any text will do as its code.
fn case_fault(field: Field, case: Case) -> CaseFault? {
  entry = case.get(field.name) else return if field.can_be_missing { none } else { :missing }
  match (field.kind, entry.value) {
    (:number(_), :number(_)) | (:date, :date(_)) | (:text | :choice(_), :text(_)) => none
    else => :wrong_type
  }
}
