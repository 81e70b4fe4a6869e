// A simplified condition whose comparisons are in words, but whose layout isn't chosen yet.

import ../logic/condition { Condition, Logic }
import ../logic/joiner { Joiner }
import ../logic/missing { spelled_out }
import ../logic/predicate { Predicate }
import ../logic/simplify { Simplified, simplified }
import ./form { Form, form_of }
import ./phrases { Field, PhraseTable }
import ./vetting { ConditionError, is_describable, vet }
import ./wording { worded }

// Each phrase is somewhere under one `about`, which has its subject. Only a whole draft can be an
// empty group.
pub type Draft = phrase(Text, Form) | about(Text, Draft) | group(Joiner, List<Draft>)

pub fn drafted(condition: Condition, phrase_table: PhraseTable, logic: Logic) -> Draft
    fails ConditionError {
  claim succeeds == is_describable(condition, phrase_table)

  vet(condition, phrase_table)
  draft_of(simplified(condition, logic, phrase_table.required_fields()), phrase_table)
}

fn draft_of(tree: Simplified, phrase_table: PhraseTable) -> Draft {
  match tree {
    :group(joiner, parts) => :group(joiner, parts.map(part => draft_of(part, phrase_table)))
    :leaf(clause) => {
      field = phrase_table.field(clause.field) else panic("the field was vetted")
      predicate = if field.can_be_missing { spelled_out(clause) } else { clause.predicate }
      :about(field.subject, phrases_of(predicate, field))
    }
  }
}

fn phrases_of(predicate: Predicate, field: Field) -> Draft {
  match predicate {
    :group(joiner, parts) => :group(joiner, parts.map(part => phrases_of(part, field)))
    :leaf(comparison) => :phrase(worded(field, comparison), form_of(field, comparison))
  }
}
