// The tree that an application passes in, and what it means. The proofs measure the simplified
// condition against `Condition.accepts`, so keep that plain.

import ./tree { Test }
import ./value { Bound, Value }

pub type Condition =
  | all_of(List<Condition>)
  | any_of(List<Condition>)
  | negated(Condition)
  | field(Text, Comparison)

pub type Comparison =
  | missing
  | present
  | equal(Value)
  | not_equal(Value)
  | one_of(List<Value>)
  | none_of(List<Value>)
  | less_than(Value)
  | at_most(Value)
  | more_than(Value)
  | at_least(Value)
  | between(Bound, Bound)
  | passes(Check)
  | does_not_pass(Check)

// A comparison of the application's own, such as "contains". Only its name and operand are known.
pub data Check { name: Text, operand: Value? = none }

// What comparing a missing value gives. In two-valued logic it's false, so its negation is true,
// and so are `not_equal`, `none_of` and `does_not_pass`. In SQL all of those are unknown.
pub type Logic = two_valued | sql

// One thing that a condition accepts or rejects, such as an applicant. A field with no entry is
// missing.
pub type Case = Map<Text, Entry>

// A field's value, and those of the application's own checks that it passes.
pub data Entry { value: Value, passed: List<Check> = [] }

pub fn Comparison.holds(self, entry: Entry) -> Bool {
  value = entry.value
  match self {
    :missing => false
    :present => true
    :equal(other) => value == other
    :not_equal(other) => value != other
    :one_of(values) => values.has(value)
    :none_of(values) => not values.has(value)
    :less_than(limit) => value.is_below(limit)
    :at_most(limit) => not limit.is_below(value)
    :more_than(limit) => limit.is_below(value)
    :at_least(limit) => not value.is_below(limit)
    :between(low, high) => low.admits_as_low(value) and high.admits_as_high(value)
    :passes(check) => entry.passed.has(check)
    :does_not_pass(check) => not entry.passed.has(check)
  }
}

pub Comparison is Test {
  Input = Entry
  spec fn is_true_of(self, entry: Entry) -> Bool { @holds(entry) }
}

// Returns none for SQL's unknown.
pub fn Comparison.answer_if_missing(self, logic: Logic) -> Bool? {
  match self {
    :missing => true
    :present => false
    // Even in SQL, it's known that nothing is in an empty list.
    :one_of([]) => false
    :none_of([]) => true
    :not_equal(_) | :none_of(_) | :does_not_pass(_) => if logic is :sql { none } else { true }
    else => if logic is :sql { none } else { false }
  }
}

pub fn Condition.accepts(self, case: Case, logic: Logic) -> Bool { @gives(true, case, logic) }

// Whether the condition has this answer for the case. One that's unknown has neither answer.
pub fn Condition.gives(self, answer: Bool, case: Case, logic: Logic) -> Bool {
  match self {
    :all_of(parts) if answer => parts.all(part => part.gives(true, case, logic))
    :all_of(parts) => parts.any(part => part.gives(false, case, logic))
    :any_of(parts) if answer => parts.any(part => part.gives(true, case, logic))
    :any_of(parts) => parts.all(part => part.gives(false, case, logic))
    :negated(inner) => inner.gives(not answer, case, logic)
    :field(name, comparison) => match case.get(name) {
      some(entry) => comparison.holds(entry) == answer
      none => comparison.answer_if_missing(logic) == answer
    }
  }
}
