// Finds the parts of a simplified condition that decide one case.

import ./condition { Case, Check, Entry }
import ./predicate { Predicate }
import ./simplify { Clause, Simplified, regrouped }

// The case meets every part of the reasons if it meets the tree, and otherwise it fails them all.
pub data Judgment { is_met: Bool, reasons: Simplified }

// The checks that each of a case's fields passes. An entry lists them too, but searching its list
// for each of a rule's n checks would take n² steps.
type Passed = Map<Text, Set<Check>>

// `required` has the fields that are never missing.
pub fn judged(take tree: Simplified, case: Case, required: Set<Text>) -> Judgment {
  var passed = Map<Text, Set<Check>>()
  for field, entry in case { passed[field] = Set.of(entry.passed) }

  is_met = prune(edit tree, case, passed)
  Judgment { is_met, reasons: regrouped(tree, required) }
}

// Leaves each group with the parts that have its own answer, and returns whether the case meets the
// tree. Answers are passed up, since asking each subtree for its answer would visit a leaf once for
// every level above it. Working in place keeps the stack as small as reading the rule back does.
fn prune(edit tree: Simplified, case: Case, passed: Passed) -> Bool {
  match edit tree {
    :leaf(clause) => meets(clause, case, passed)
    :group(joiner, parts) => {
      var answers = List<Bool>()
      for edit part in parts { answers.push(prune(edit part, case, passed)) }
      is_met = match joiner {
        :all_of => not answers.has(false)
        :any_of => answers.has(true)
      }

      parts = with_answer(replace(edit parts, []), answers, is_met)
      is_met
    }
  }
}

fn with_answer(take parts: List<Simplified>, answers: [Bool], wanted: Bool) -> List<Simplified> {
  var kept = List<Simplified>()
  for at, part in take parts {
    if answers[at] == wanted { kept.push(part) }
  }

  kept
}

fn meets(clause: Clause, case: Case, passed: Passed) -> Bool {
  entry = case.get(clause.field) else return clause.accepts_missing
  checks = passed.get(clause.field) else panic("each of the case's fields has its checks")
  satisfies(clause.predicate, entry, checks)
}

fn satisfies(predicate: Predicate, entry: Entry, passed: Set<Check>) -> Bool {
  match predicate {
    :leaf(:passes(check)) => passed.has(check)
    :leaf(:does_not_pass(check)) => not passed.has(check)
    :leaf(comparison) => comparison.holds(entry)
    :group(:all_of, parts) => parts.all(part => satisfies(part, entry, passed))
    :group(:any_of, parts) => parts.any(part => satisfies(part, entry, passed))
  }
}
