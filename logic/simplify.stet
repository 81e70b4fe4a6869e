// Pushes a condition's negations inward, and merges what each group says about the same field.

import ./condition { Case, Comparison, Condition, Entry, Logic }
import ./joiner { Joiner }
import ./predicate { Predicate, merged }
import ./tree { Test, Tree, are_unanimous, flattened, group_holds }

// All that a group says about one field. A missing value is settled here, so the predicate is only
// about values that are present, and it can be negated and merged by ordinary logic.
pub data Clause { field: Text, accepts_missing: Bool, predicate: Predicate }

pub Clause is Test {
  Input = Case
  spec fn is_true_of(self, case: Case) -> Bool {
    if case.get(@field) is some(entry) { @predicate.holds(entry) } else { @accepts_missing }
  }
}

pub type Simplified = Tree<Clause>

// `required` has the fields that are never missing.
pub fn simplified(condition: Condition, logic: Logic, required: Set<Text>) -> Simplified {
  claim every case: Case {
    if has_all(case, required) { result.holds(case) == condition.accepts(case, logic) }
  }

  var parts = List<Simplified>()
  add_parts(edit parts, :all_of, answer: true, condition, logic, required)
  gathered(:all_of, parts, required)
}

pub spec fn has_all(case: Case, fields: Set<Text>) -> Bool {
  every field in fields { case.has(field) }
}

// Adds parts to a group, to describe the cases for which the condition has this answer. A nested
// group with the same joiner, or with one part, adds to the same list. Otherwise a long chain of
// two-part groups, as a fold builds, would be merged again at each level.
fn add_parts(
  edit group: List<Simplified>,
  joiner: Joiner,
  answer: Bool,
  condition: Condition,
  logic: Logic,
  required: Set<Text>,
) {
  claim terminates
  claim every case: Case {
    if has_all(case, required) {
      group_holds(joiner, group, case)
        == joiner.apply(group_holds(joiner, old group, case), condition.gives(answer, case, logic))
    }
  }

  match condition {
    :negated(inner) => add_parts(edit group, joiner, not answer, inner, logic, required)
    :field(field, comparison) => {
      accepts_missing = comparison.answer_if_missing(logic) == answer
      predicate: Predicate = if answer { :leaf(comparison) } else { negation(comparison) }
      group.push(
        settled(
          Clause { field, accepts_missing, predicate: merged(:all_of, [predicate]) },
          required,
        )
      )
    }
    :all_of([only]) | :any_of([only]) =>
      add_parts(edit group, joiner, answer, only, logic, required)
    :all_of(parts) | :any_of(parts) => {
      own_joiner: Joiner = if (condition is :all_of(_)) == answer { :all_of } else { :any_of }
      var trees = if own_joiner == joiner { replace(edit group, []) } else { List<Simplified>() }
      spec start = trees
      for at, part in parts {
        invariant every case: Case {
          if has_all(case, required) {
            group_holds(own_joiner, trees, case) == own_joiner.apply(
              group_holds(own_joiner, start, case),
              parts_give(own_joiner, answer, parts[..at], case, logic),
            )
          }
        }

        add_parts(edit trees, own_joiner, answer, part, logic, required)
      }

      if own_joiner == joiner {
        group = trees
      } else {
        group.push(gathered(own_joiner, trees, required))
      }
    }
  }
}

spec fn parts_give(
  joiner: Joiner,
  answer: Bool,
  parts: [Condition],
  case: Case,
  logic: Logic,
) -> Bool {
  match joiner {
    :all_of => parts.all(part => part.gives(answer, case, logic))
    :any_of => parts.any(part => part.gives(answer, case, logic))
  }
}

fn negation(comparison: Comparison) -> Predicate {
  claim every entry: Entry { result.holds(entry) == not comparison.holds(entry) }

  match comparison {
    :missing => :leaf(:present)
    :present => :leaf(:missing)
    :equal(value) => :leaf(:not_equal(value))
    :not_equal(value) => :leaf(:equal(value))
    :one_of(values) => :leaf(:none_of(values))
    :none_of(values) => :leaf(:one_of(values))
    :less_than(value) => :leaf(:at_least(value))
    :at_most(value) => :leaf(:more_than(value))
    :more_than(value) => :leaf(:at_most(value))
    :at_least(value) => :leaf(:less_than(value))
    :passes(check) => :leaf(:does_not_pass(check))
    :does_not_pass(check) => :leaf(:passes(check))
    :between(low, high) => :group(:any_of, [
      :leaf(if low.is_included { :less_than(low.value) } else { :at_most(low.value) }),
      :leaf(if high.is_included { :more_than(high.value) } else { :at_least(high.value) }),
    ])
  }
}

// Replaces a clause that accepts every case, or none, with a constant.
fn settled(take clause: Clause, required: Set<Text>) -> Simplified {
  claim every case: Case {
    if has_all(case, required) { result.holds(case) == (old clause).is_true_of(case) }
  }

  claim every case: Case { result.is_unanimous(case, result.holds(case)) }

  for answer in [true, false] {
    if clause.predicate.is_constant(answer)
        and (clause.accepts_missing == answer or required.has(clause.field)) {
      return Tree.constant(answer)
    }
  }

  :leaf(clause)
}

// Merges a tree again, after some of its parts were dropped.
pub fn regrouped(take tree: Simplified, required: Set<Text>) -> Simplified {
  claim every case: Case {
    if has_all(case, required) { result.holds(case) == (old tree).holds(case) }
  }

  claim every case: Case, answer: Bool {
    if has_all(case, required) and (old tree).is_unanimous(case, answer) {
      result.is_unanimous(case, answer)
    }
  }

  var parts = List<Simplified>()
  add_regrouped(edit parts, :all_of, [tree], required)
  gathered(:all_of, parts, required)
}

// Like `add_parts`, this looks through a group that has the same joiner, or one part.
fn add_regrouped(
  edit group: List<Simplified>,
  joiner: Joiner,
  take trees: List<Simplified>,
  required: Set<Text>,
) {
  claim terminates
  claim every case: Case {
    if has_all(case, required) {
      group_holds(joiner, group, case)
        == joiner.apply(group_holds(joiner, old group, case), group_holds(joiner, old trees, case))
    }
  }

  claim every case: Case, answer: Bool {
    if has_all(case, required)
        and are_unanimous(old group, case, answer)
        and are_unanimous(old trees, case, answer) {
      are_unanimous(group, case, answer)
    }
  }

  for at, tree in take trees {
    invariant every case: Case {
      if has_all(case, required) {
        group_holds(joiner, group, case) == joiner.apply(
          group_holds(joiner, old group, case),
          group_holds(joiner, (old trees)[..at], case),
        )
      }
    }

    match take tree {
      :group(own_joiner, parts) => if own_joiner == joiner or parts.size == 1 {
        // allow(deep-input): it's no deeper than the tree that the caller built.
        add_regrouped(edit group, joiner, parts, required)
      } else {
        var subgroup = List<Simplified>()
        add_regrouped(edit subgroup, own_joiner, parts, required)
        group.push(gathered(own_joiner, subgroup, required))
      }
      leaf => group.push(leaf)
    }
  }
}

// Makes a group with one clause for each field, in order of first mention, and then its subgroups.
fn gathered(joiner: Joiner, take trees: List<Simplified>, required: Set<Text>) -> Simplified {
  claim every case: Case {
    if has_all(case, required) { result.holds(case) == group_holds(joiner, old trees, case) }
  }

  claim every case: Case, answer: Bool {
    if has_all(case, required)
        and are_unanimous(old trees, case, answer)
        and group_holds(joiner, old trees, case) == answer {
      result.is_unanimous(case, answer)
    }
  }

  var clauses = List<Clause>(), subgroups = List<Simplified>()
  flat = flattened(joiner, trees)
  spec all = flat
  for at, tree in take flat {
    invariant every case: Case {
      group_holds(joiner, all[..at], case)
        == joiner.apply(clauses_hold(joiner, clauses, case), group_holds(joiner, subgroups, case))
    }

    invariant every case: Case, answer: Bool {
      if are_unanimous(all, case, answer) {
        clauses.all(clause => clause.is_true_of(case) == answer)
          and are_unanimous(subgroups, case, answer)
      }
    }

    match take tree {
      :leaf(clause) => clauses.push(clause)
      subgroup => subgroups.push(subgroup)
    }
  }

  Tree.joined(joiner, merged_by_field(joiner, clauses, required) + subgroups)
}

fn merged_by_field(joiner: Joiner, clauses: [Clause], required: Set<Text>) -> List<Simplified> {
  claim every case: Case {
    if has_all(case, required) {
      group_holds(joiner, result, case) == clauses_hold(joiner, clauses, case)
    }
  }

  claim every case: Case, answer: Bool {
    if has_all(case, required) and clauses.all(clause => clause.is_true_of(case) == answer) {
      are_unanimous(result, case, answer)
    }
  }

  groups = clauses.group_by(clause => clause.field).entry_list()
  prove every clause in clauses {
    any group in groups { group.value.has(clause) }
  }

  prove every group in groups {
    every clause in group.value { clause.field == group.key and clauses.has(clause) }
  }

  parts = groups.map(group => settled(merged_clause(joiner, group.key, group.value), required))
  prove every i in 0..groups.size {
    every case: Case {
      if has_all(case, required) {
        parts[i].holds(case) == clauses_hold(joiner, groups[i].value, case)
      }
    }
  }

  prove every group in groups { group.value.size > 0 and clauses.has(group.value[0]) }
  prove every i in 0..groups.size {
    every case: Case, answer: Bool {
      if has_all(case, required) and clauses.all(clause => clause.is_true_of(case) == answer) {
        parts[i].is_unanimous(case, answer)
      }
    }
  }

  parts
}

spec fn clauses_hold(joiner: Joiner, clauses: [Clause], case: Case) -> Bool {
  match joiner {
    :all_of => clauses.all(clause => clause.is_true_of(case))
    :any_of => clauses.any(clause => clause.is_true_of(case))
  }
}

fn merged_clause(joiner: Joiner, field: Str, clauses: [Clause]) -> Clause {
  proved require every clause in clauses { clause.field == field }
  claim every case: Case {
    result.is_true_of(case) == clauses_hold(joiner, clauses, case)
  }

  if clauses.size == 1 { return clauses[0] }
  accepts_missing = match joiner {
    :all_of => clauses.all(clause => clause.accepts_missing)
    :any_of => clauses.any(clause => clause.accepts_missing)
  }

  Clause {
    field,
    accepts_missing,
    predicate: merged(joiner, clauses.map(clause => clause.predicate)),
  }
}
