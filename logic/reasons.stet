// Finds the parts of a simplified condition that decide one case.

import ./condition { Case, Check, Entry }
import ./predicate { Predicate }
import ./simplify { Clause, Simplified, regrouped }

// The case meets every part of the reasons if it meets the tree, and otherwise it fails them all.
pub data Judgment { is_met: Bool, reasons: Simplified }

// The checks that each of a case's fields passes. An entry lists them too, but searching its list
// for each of a rule's n checks would take n² steps.
type Passed = Map<Text, Set<Check>>

// `required` has the fields that are never missing.
pub fn judged(take tree: Simplified, case: Case, required: Set<Text>) -> Judgment {
  var passed = Map<Text, Set<Check>>()
  for field, entry in case { passed[field] = Set.of(entry.passed) }

  Judgment { is_met, reasons } = pruned(tree, case, passed)
  Judgment { is_met, reasons: regrouped(reasons, required) }
}

// Each group keeps the parts that have its own answer. Answers are passed up, since asking each
// subtree for its answer would visit a leaf once for every level above it.
fn pruned(take tree: Simplified, case: Case, passed: Passed) -> Judgment {
  match take tree {
    :leaf(clause) => Judgment { is_met: meets(clause, case, passed), reasons: :leaf(clause) }
    :group(joiner, parts) => {
      var met = List<Simplified>(), failed = List<Simplified>()
      for part in take parts {
        Judgment { is_met, reasons } = pruned(part, case, passed)
        if is_met { met.push(reasons) } else { failed.push(reasons) }
      }

      is_met = match joiner {
        :all_of => failed.is_empty()
        :any_of => not met.is_empty()
      }

      Judgment { is_met, reasons: :group(joiner, if is_met { met } else { failed }) }
    }
  }
}

fn meets(clause: Clause, case: Case, passed: Passed) -> Bool {
  entry = case.get(clause.field) else return clause.accepts_missing
  checks = passed.get(clause.field) else panic("each of the case's fields has its checks")
  satisfies(clause.predicate, entry, checks)
}

fn satisfies(predicate: Predicate, entry: Entry, passed: Set<Check>) -> Bool {
  match predicate {
    :leaf(:passes(check)) => passed.has(check)
    :leaf(:does_not_pass(check)) => not passed.has(check)
    :leaf(comparison) => comparison.holds(entry)
    :group(:all_of, parts) => parts.all(part => satisfies(part, entry, passed))
    :group(:any_of, parts) => parts.any(part => satisfies(part, entry, passed))
  }
}
