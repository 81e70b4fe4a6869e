// Explains a tree of and, or and not conditions as a sentence or an outline.

pub module

import ./logic/condition
import ./logic/rebuild { rebuilt }
import ./logic/simplify as simplifier { has_all, simplified }
import ./logic/value

pub type Condition = condition.Condition
pub type Comparison = condition.Comparison
pub type Check = condition.Check
pub type Logic = condition.Logic
pub type Case = condition.Case
pub type Entry = condition.Entry
pub type Value = value.Value
pub type Number = value.Number
pub type Bound = value.Bound

// Returns an equivalent condition that has no negation, and whose comparisons are merged.
// `required` has the fields that are never missing.
pub fn simplify(original: Condition, logic: Logic, required: Set<Text> = Set()) -> Condition {
  claim every case: Case, any_logic: Logic {
    if has_all(case, required) {
      result.accepts(case, any_logic) == original.accepts(case, logic)
    }
  }

  rebuilt(simplified(original, logic, required), required)
}
