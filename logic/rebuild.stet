// Turns the simplified form back into a condition, for callers who want to store or run it.

import ./condition { Case, Condition, Logic }
import ./joiner { Joiner }
import ./missing { NoWords, lets_missing_through, spelled_out }
import ./predicate { Predicate }
import ./simplify { Simplified, has_all }

// The result spells out what it does with missing values, so it accepts the same cases in either
// logic.
pub fn rebuilt(tree: Simplified, required: Set<Text>) -> Condition {
  claim terminates
  claim has_no_negation(result)
  claim every case: Case, logic: Logic {
    if has_all(case, required) { result.accepts(case, logic) == tree.holds(case) }
  }

  match tree {
    :leaf(clause) if required.has(clause.field) => about(clause.field, clause.predicate)
    :leaf(clause) => about(clause.field, spelled_out(clause, NoWords {}))
    :group(joiner, parts) => grouped(joiner, parts.map(part => rebuilt(part, required)))
  }
}

fn about(field: Str, predicate: Predicate) -> Condition {
  claim terminates
  claim has_no_negation(result)
  claim every case: Case, logic: Logic {
    result.accepts(case, logic) == match case.get(field) {
      some(entry) => predicate.holds(entry)
      none => lets_missing_through(predicate, logic)
    }
  }

  match predicate {
    :leaf(comparison) => :field(field, comparison)
    :group(joiner, parts) => grouped(joiner, parts.map(part => about(field, part)))
  }
}

fn grouped(joiner: Joiner, take parts: List<Condition>) -> Condition {
  match joiner {
    :all_of => :all_of(parts)
    :any_of => :any_of(parts)
  }
}

pub spec fn has_no_negation(condition: Condition) -> Bool {
  match condition {
    :all_of(parts) | :any_of(parts) => parts.all(part => has_no_negation(part))
    :negated(_) => false
    :field(_, _) => true
  }
}
