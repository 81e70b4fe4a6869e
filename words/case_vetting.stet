// Refuses a case that doesn't suit the fields which a condition mentions. This looks at the
// condition as it was given, so that a field counts even in a part that would be simplified away.

import ../logic/condition { Case, Condition }
import ../logic/simplify { has_all }
import ../logic/value { Value }
import ./phrases { Field, Kind, PhraseTable }

pub data CaseError { field: Text, reason: CaseFault }

pub table CaseFault | complaint: Str {
  wrong_type        | "has a value of the wrong type"
  missing           | "can't be missing"
}

CaseError is Shown {
  fn text(self) -> Text { "in this case, {@field} {@reason.complaint}" }
}

// Whether the case could be decided, going by each field that the condition mentions.
pub spec fn is_suitable(case: Case, condition: Condition, phrase_table: PhraseTable) -> Bool {
  every name: Text {
    if mentions(condition, name) and phrase_table.field(name) is some(field) {
      match case.get(name) {
        some(entry) => has_type_of(field.kind, entry.value)
        none => field.can_be_missing
      }
    }
  }
}

spec fn mentions(condition: Condition, name: Text) -> Bool {
  match condition {
    :all_of(parts) | :any_of(parts) => parts.any(part => mentions(part, name))
    :negated(inner) => mentions(inner, name)
    :field(own_name, _) => own_name == name
  }
}

spec fn has_type_of(kind: Kind, value: Value) -> Bool {
  match kind {
    :number(_) => value is :number(_)
    :date => value is :date(_)
    :text | :choice(_) => value is :text(_)
  }
}

// Returns the fields that the condition mentions and that can't be missing. The condition has to
// have passed `vet`.
pub fn vet_case(case: Case, condition: Condition, phrase_table: PhraseTable) -> Set<Text>
    fails CaseError {
  claim succeeds == is_suitable(case, condition, phrase_table)
  claim if succeeds {
    every other: Case {
      if is_suitable(other, condition, phrase_table) { has_all(other, result) }
    }
  }

  var mentioned = Set<Text>(), required = Set<Text>()
  add_fields(edit mentioned, condition)
  for name in mentioned {
    field = phrase_table.field(name) else panic("the field was vetted")
    if case_fault(field, case) is some(reason) { fail CaseError { field: name, reason } }
    if not field.can_be_missing { required.add(name) }
  }

  required
}

// Adds the condition's fields in order of first mention.
fn add_fields(edit names: Set<Text>, condition: Condition) {
  claim every name: Text {
    names.has(name) == ((old names).has(name) or mentions(condition, name))
  }

  match condition {
    :all_of(parts) | :any_of(parts) => for part in parts { add_fields(edit names, part) }
    :negated(inner) => add_fields(edit names, inner)
    :field(name, _) => names.add(name)
  }
}

// A choice's list needn't be complete, so any text will do as its code.
fn case_fault(field: Field, case: Case) -> CaseFault? {
  entry = case.get(field.name) else return if field.can_be_missing { none } else { :missing }
  match (field.kind, entry.value) {
    (:number(_), :number(_)) | (:date, :date(_)) | (:text | :choice(_), :text(_)) => none
    else => :wrong_type
  }
}
