// Refuses a condition that the phrase table can't describe. This looks at the condition as it was
// given, so that a mistake is reported even in a part that would be simplified away.

import ../logic/condition { Check, Comparison, Condition }
import ../logic/value { Value }
import ./phrases { Field, Kind, PhraseTable, value_slot }

pub data ConditionError { field: Text, reason: ConditionFault }

pub type ConditionFault =
  | unknown_field
  | wrong_type
  | unordered
  | unknown_choice(Text)
  | unknown_check(Text)
  | wrong_operand(Text)

ConditionError is Shown {
  fn text(self) -> Text {
    match @reason {
      :unknown_field => "the phrase table has no field {@field}"
      :wrong_type => "{@field} is compared with a value of another type"
      :unordered => "{@field} has a bound, but isn't a number or a date"
      :unknown_choice(code) => "{@field} has no choice {code}"
      :unknown_check(name) => "{@field} has no check {name}"
      :wrong_operand(name) => "the check {name} on {@field} lacks its operand, or takes none"
    }
  }
}

// Whether the table has words for every comparison in the condition.
pub spec fn is_describable(condition: Condition, phrase_table: PhraseTable) -> Bool {
  match condition {
    :all_of(parts) | :any_of(parts) => parts.all(part => is_describable(part, phrase_table))
    :negated(inner) => is_describable(inner, phrase_table)
    :field(name, comparison) =>
      phrase_table.field(name) is some(field) and has_words_for(field, comparison)
  }
}

spec fn has_words_for(field: Field, comparison: Comparison) -> Bool {
  is_ordered = field.kind is :number(_) | :date
  match comparison {
    :missing | :present => true
    :equal(value) | :not_equal(value) => can_hold(field.kind, value)
    :one_of(values) | :none_of(values) => values.all(value => can_hold(field.kind, value))
    :less_than(value) | :at_most(value) | :more_than(value) | :at_least(value) =>
      is_ordered and can_hold(field.kind, value)
    :between(low, high) =>
      is_ordered and can_hold(field.kind, low.value) and can_hold(field.kind, high.value)
    :passes(check) | :does_not_pass(check) => has_words_for_check(field, check)
  }
}

spec fn can_hold(kind: Kind, value: Value) -> Bool {
  match value {
    :number(_) => kind is :number(_)
    :date(_) => kind is :date
    :text(text) => kind is :text or (kind is :choice(labels) and labels.has(text))
  }
}

spec fn has_words_for_check(field: Field, check: Check) -> Bool {
  phrases = field.check(check.name) else return false
  takes_operand = phrases.passes.contains(value_slot)
  match (check.operand, field.kind) {
    (none, _) => not takes_operand
    (some(:text(code)), :choice(labels)) => takes_operand and labels.has(code)
    else => takes_operand
  }
}

pub fn vet(condition: Condition, phrase_table: PhraseTable) fails ConditionError {
  claim succeeds == is_describable(condition, phrase_table)

  match condition {
    :all_of(parts) | :any_of(parts) => for part in parts { vet(part, phrase_table) }
    :negated(inner) => vet(inner, phrase_table)
    :field(name, comparison) => {
      field = phrase_table.field(name)
        else fail ConditionError { field: name, reason: :unknown_field }
      if comparison_fault(field, comparison) is some(reason) {
        fail ConditionError { field: name, reason }
      }
    }
  }
}

fn comparison_fault(field: Field, comparison: Comparison) -> ConditionFault? {
  claim (result is none) == has_words_for(field, comparison)

  match comparison {
    :missing | :present => none
    :equal(value) | :not_equal(value) => value_fault(field, value)
    :one_of(values) | :none_of(values) => {
      value_fault(field, try values.first_where(value => value_fault(field, value) is not none))
    }
    :less_than(value) | :at_most(value) | :more_than(value) | :at_least(value) =>
      bound_fault(field, value)
    :between(low, high) => bound_fault(field, low.value) else bound_fault(field, high.value)
    :passes(check) | :does_not_pass(check) => check_fault(field, check)
  }
}

fn value_fault(field: Field, value: Value) -> ConditionFault? {
  match (field.kind, value) {
    (:number(_), :number(_)) | (:date, :date(_)) | (:text, :text(_)) => none
    (:choice(labels), :text(code)) => if labels.has(code) { none } else { :unknown_choice(code) }
    else => :wrong_type
  }
}

fn bound_fault(field: Field, value: Value) -> ConditionFault? {
  if field.kind.can_have_bounds() { value_fault(field, value) } else { :unordered }
}

fn check_fault(field: Field, check: Check) -> ConditionFault? {
  phrases = field.check(check.name) else return :unknown_check(check.name)
  if phrases.passes.contains(value_slot) != (check.operand is not none) {
    return :wrong_operand(check.name)
  }

  // An operand may be of any type, but a choice is shown by its label.
  operand = try check.operand
  if field.kind is :choice(_) and operand is :text(_) { value_fault(field, operand) } else { none }
}
