// A simplified condition whose comparisons are in words, but whose layout isn't chosen yet.

import ../logic/condition { Case, Comparison, Condition, Entry, Logic }
import ../logic/joiner { Joiner }
import ../logic/missing { leaves_doubt, lets_missing_through, spelled_out }
import ../logic/predicate { Predicate }
import ../logic/simplify { Clause, Simplified, simplified }
import ./condition_vetting { ConditionError, is_describable, vet }
import ./denials { FieldWords }
import ./form { Form, form_of }
import ./phrases { Field, PhraseTable }
import ./shared_is { ValuePlace, value_place_of }
import ./wording { worded }

// Each phrase is somewhere under one `about`, which has its subject. Only a whole draft can be an
// empty group.
pub type Draft = phrase(Phrasing) | about(Subject, Draft) | group(Joiner, List<Draft>)

// `field` is the field's name, and `words` is what people call it.
pub data Subject { field: Text, words: Text }

// One comparison in words, with what the layouts and the facts have to know about it.
pub data Phrasing { words: Text, form: Form, value_place: ValuePlace?, question: Question }

// What a comparison asks of a case. A check with no operand is a yes-or-no one, and has its name.
pub type Question = presence | yes_or_no(Text) | value

fn question_of(comparison: Comparison) -> Question {
  match comparison {
    :missing | :present => :presence
    :passes(check) | :does_not_pass(check) if check.operand is none => :yes_or_no(check.name)
    else => :value
  }
}

pub fn drafted(condition: Condition, phrase_table: PhraseTable, logic: Logic) -> Draft
    fails ConditionError {
  claim succeeds == is_describable(condition, phrase_table)
  claim if succeeds { result.describes(condition, phrase_table, logic) }

  vet(condition, phrase_table)
  draft_of(simplified(condition, logic, phrase_table.required_fields()), phrase_table)
}

// The tree has to come from a condition that has passed `vet`.
pub fn draft_of(tree: Simplified, phrase_table: PhraseTable) -> Draft {
  claim result.states(tree, phrase_table)

  match tree {
    :group(joiner, parts) => :group(joiner, parts.map(part => draft_of(part, phrase_table)))
    :leaf(clause) => {
      field = phrase_table.field(clause.field) else panic("the field was vetted")
      predicate = as_said(clause, field)
      subject = Subject { field: clause.field, words: field.subject }
      :about(subject, phrases_of(predicate, field, phrase_table.plain_codes(clause.field)))
    }
  }
}

fn as_said(clause: Clause, field: Field) -> Predicate {
  claim reads_as(result, clause, field)

  if not field.can_be_missing { return clause.predicate }
  spelled_out(clause, FieldWords { field })
}

fn phrases_of(predicate: Predicate, field: Field, plain_codes: Set<Text>) -> Draft {
  claim result.is_wording_of(predicate, field, plain_codes)

  match predicate {
    :group(joiner, parts) => :group(joiner, parts.map(part => phrases_of(part, field, plain_codes)))
    :leaf(comparison) => :phrase(Phrasing {
      words: worded(field, comparison, plain_codes),
      form: form_of(field, comparison),
      value_place: value_place_of(field, comparison),
      question: question_of(comparison),
    })
  }
}

// Whether the draft states something that accepts exactly the condition's cases.
pub spec fn Draft.describes(
  self,
  condition: Condition,
  phrase_table: PhraseTable,
  logic: Logic,
) -> Bool {
  any tree: Simplified {
    @states(tree, phrase_table) and every case: Case {
      if has_required_fields(case, phrase_table) {
        tree.holds(case) == condition.accepts(case, logic)
      }
    }
  }
}

spec fn has_required_fields(case: Case, phrase_table: PhraseTable) -> Bool {
  every name: Text {
    if phrase_table.field(name) is some(field) { field.can_be_missing or case.has(name) }
  }
}

// Whether the draft has the tree's groups, and puts each clause into words under its own subject.
pub spec fn Draft.states(self, tree: Simplified, phrase_table: PhraseTable) -> Bool {
  match self {
    :group(joiner, drafts) => tree is :group(own_joiner, parts)
      and own_joiner == joiner
      and drafts.size == parts.size
      and every i in 0..drafts.size { drafts[i].states(parts[i], phrase_table) }
    :about(subject, inner) => tree is :leaf(clause)
      and phrase_table.field(clause.field) is some(field)
      and subject.field == clause.field
      and subject.words == field.subject
      and any said: Predicate {
        inner.is_wording_of(said, field, phrase_table.plain_codes(clause.field))
          and reads_as(said, clause, field)
      }
    :phrase(_) => false
  }
}

// Whether every reader takes what's said to accept just what the clause does.
spec fn reads_as(said: Predicate, clause: Clause, field: Field) -> Bool {
  (every entry: Entry { said.holds(entry) == clause.predicate.holds(entry) })
    and if field.can_be_missing {
      (every reader: Logic { lets_missing_through(said, reader) == clause.accepts_missing })
        and (clause.accepts_missing or never_suggests_missing(said, field))
    } else {
      true
    }
}

spec fn never_suggests_missing(said: Predicate, field: Field) -> Bool {
  if leaves_doubt(said, FieldWords { field }) returns is_suggested { not is_suggested }
}

spec fn Draft.is_wording_of(
  self,
  predicate: Predicate,
  field: Field,
  plain_codes: Set<Text>,
) -> Bool {
  match self {
    :group(joiner, drafts) => predicate is :group(own_joiner, parts)
      and own_joiner == joiner
      and drafts.size == parts.size
      and every i in 0..drafts.size { drafts[i].is_wording_of(parts[i], field, plain_codes) }
    :phrase(phrasing) => predicate is :leaf(comparison)
      and worded(field, comparison, plain_codes) returns _
      and form_of(field, comparison) returns _
      and phrasing.words == worded(field, comparison, plain_codes)
      and phrasing.form == form_of(field, comparison)
    :about(_, _) => false
  }
}
