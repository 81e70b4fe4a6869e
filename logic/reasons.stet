// Finds the parts of a simplified condition that decide one case.

import ./condition { Case, Check, Entry }
import ./predicate { Predicate }
import ./simplify { Clause, Simplified, has_all, regrouped }
import ./tree { group_holds }

// The case meets every part of the reasons if it meets the tree, and otherwise it fails them all.
pub data Judgment { is_met: Bool, reasons: Simplified }

// The checks that each of a case's fields passes. An entry lists them too, but searching its list
// for each of a rule's n checks would take n² steps.
type Passed = Map<Text, Set<Check>>

spec fn lists_checks_of(passed: Passed, case: Case) -> Bool {
  every field, entry in case {
    passed.get(field) is some(checks) and has_checks_of(checks, entry)
  }
}

spec fn has_checks_of(checks: Set<Check>, entry: Entry) -> Bool {
  every check: Check { checks.has(check) == entry.passed.has(check) }
}

// `required` has the fields that are never missing.
pub fn judged(take tree: Simplified, case: Case, required: Set<Text>) -> Judgment {
  claim result.is_met == (old tree).holds(case)
  claim if has_all(case, required) { result.reasons.is_unanimous(case, result.is_met) }
  claim every other: Case {
    if has_all(other, required) and result.reasons.holds(other) == result.is_met {
      (old tree).holds(other) == result.is_met
    }
  }

  var passed = Map<Text, Set<Check>>()
  for field, entry in case { passed[field] = Set.of(entry.passed) }

  is_met = prune(edit tree, case, passed)
  Judgment { is_met, reasons: regrouped(tree, required) }
}

// Leaves each group with the parts that have its own answer, and returns whether the case meets the
// tree. Answers are passed up, since asking each subtree for its answer would visit a leaf once for
// every level above it. Working in place keeps the stack as small as reading the rule back does.
fn prune(edit tree: Simplified, case: Case, passed: Passed) -> Bool {
  proved require lists_checks_of(passed, case)
  claim terminates
  claim result == (old tree).holds(case)
  claim tree.is_unanimous(case, result)
  claim every other: Case {
    if tree.holds(other) == result { (old tree).holds(other) == result }
  }

  match edit tree {
    :leaf(clause) => meets(clause, case, passed)
    :group(joiner, parts) => {
      var answers = List<Bool>()
      spec whole = parts
      prove every other: Case { (old tree).holds(other) == group_holds(joiner, whole, other) }
      for at, edit part in parts {
        invariant answers.size == at and parts.size == whole.size and parts[at..] == whole[at..]

        // allow(deep-input): it's no deeper than the tree that the caller built.
        answers.push(prune(edit part, case, passed))
      }

      is_met = match joiner {
        :all_of => not answers.has(false)
        :any_of => answers.has(true)
      }

      parts = with_answer(replace(edit parts, []), answers, is_met)
      is_met
    }
  }
}

fn with_answer(take parts: List<Simplified>, answers: [Bool], wanted: Bool) -> List<Simplified> {
  proved require answers.size == parts.size
  claim every i, part in old parts {
    if answers[i] == wanted { result.has(part) }
  }

  claim every part in result {
    any i in 0..answers.size { answers[i] == wanted and (old parts)[i] == part }
  }

  var kept = List<Simplified>()
  for at, part in take parts {
    if answers[at] == wanted { kept.push(part) }
  }

  kept
}

fn meets(clause: Clause, case: Case, passed: Passed) -> Bool {
  proved require lists_checks_of(passed, case)
  claim result == clause.is_true_of(case)

  entry = case.get(clause.field) else return clause.accepts_missing
  checks = passed.get(clause.field) else panic("each of the case's fields has its checks")
  satisfies(clause.predicate, entry, checks)
}

fn satisfies(predicate: Predicate, entry: Entry, passed: Set<Check>) -> Bool {
  proved require has_checks_of(passed, entry)
  claim result == predicate.holds(entry)

  match predicate {
    :leaf(:passes(check)) => passed.has(check)
    :leaf(:does_not_pass(check)) => not passed.has(check)
    :leaf(comparison) => comparison.holds(entry)
    :group(:all_of, parts) => parts.all(part => satisfies(part, entry, passed))
    :group(:any_of, parts) => parts.any(part => satisfies(part, entry, passed))
  }
}
