// Explains a tree of and, or and not conditions as a sentence or an outline.
//
// Make a `PhraseTable` once, and pass it to `explain` with each `Condition`. `explain_case` says
// why one case was accepted or rejected. README.md has examples.

pub module

import ./logic/condition as conditions
import ./logic/reasons { judged }
import ./logic/rebuild { has_no_negation, rebuilt }
import ./logic/simplify as simplifier { Simplified, has_all, simplified }
import ./logic/value
import ./words/case_vetting { is_suitable, vet_case }
import ./words/condition_vetting { is_describable, vet }
import ./words/draft { Draft, draft_of, drafted }
import ./words/facts { facts_of }
import ./words/outline as outlines { indented, outline_of }
import ./words/phrases
import ./words/sentence { sentence_of }
import ./words/table_vetting

pub type Condition = conditions.Condition
pub type Comparison = conditions.Comparison
pub type Check = conditions.Check
pub type Logic = conditions.Logic
pub type Case = conditions.Case
pub type Entry = conditions.Entry
pub type Value = value.Value
pub type Number = value.Number
pub type Bound = value.Bound

pub type PhraseTable = phrases.PhraseTable
pub type Field = phrases.Field
pub type Kind = phrases.Kind
pub type Unit = phrases.Unit
pub type Phrase = phrases.Phrase
pub type CheckPhrases = phrases.CheckPhrases
pub type Line = outlines.Line
pub type Fact = facts.Fact

pub type TableError = table_vetting.TableError
pub type TableFault = table_vetting.TableFault
pub type ConditionError = condition_vetting.ConditionError
pub type ConditionFault = condition_vetting.ConditionFault
pub type CaseError = case_vetting.CaseError
pub type CaseFault = case_vetting.CaseFault

// Print it as it is, or match on it to draw an outline as nested lists.
pub type Explanation = sentence(Text) | outline(List<Line>)

Explanation is Shown {
  fn text(self) -> Text {
    match self {
      :sentence(text) => text
      :outline(lines) => indented(lines)
    }
  }
}

// Returns a sentence if that can be read in only one way, and otherwise an outline. `logic` is how
// the application treats a missing value.
pub fn explain(condition: Condition, phrase_table: PhraseTable, logic: Logic) -> Explanation
    fails ConditionError {
  claim succeeds == is_describable(condition, phrase_table)
  claim if succeeds {
    any draft: Draft {
      draft.describes(condition, phrase_table, logic) and result.is_layout_of(draft)
    }
  }

  laid_out(drafted(condition, phrase_table, logic))
}

fn laid_out(draft: Draft) -> Explanation {
  if sentence_of(draft) is some(text) { :sentence(text) } else { :outline(outline_of(draft)) }
}

spec fn Explanation.is_layout_of(self, draft: Draft) -> Bool {
  match self {
    :sentence(text) => sentence_of(draft) == text
    :outline(lines) => sentence_of(draft) is none and lines == outline_of(draft)
  }
}

// Returns an outline even where a sentence would do, which suits a long condition.
pub fn outline(condition: Condition, phrase_table: PhraseTable, logic: Logic) -> Explanation
    fails ConditionError {
  claim succeeds == is_describable(condition, phrase_table)
  claim if succeeds {
    any draft: Draft {
      draft.describes(condition, phrase_table, logic)
        and result is :outline(lines)
        and lines == outline_of(draft)
    }
  }

  :outline(outline_of(drafted(condition, phrase_table, logic)))
}

// Returns an equivalent condition that has no negation, and whose comparisons are merged.
// `required` has the fields that are never missing.
pub fn simplify(condition: Condition, logic: Logic, required: Set<Text> = Set()) -> Condition {
  claim has_no_negation(result)
  claim every case: Case, any_logic: Logic {
    if has_all(case, required) {
      result.accepts(case, any_logic) == condition.accepts(case, logic)
    }
  }

  rebuilt(simplified(condition, logic, required), required)
}

pub type Verdict = accepted | rejected

// The reasons are the parts of the rule that decided the case, and the facts are what the case has
// for their fields and for their checks that have no operand. There are no facts if the reasons
// come to every case or to no case.
pub data Decision { verdict: Verdict, reasons: Explanation, facts: List<Fact> }

Decision is Shown {
  fn text(self) -> Text {
    opening = opening_line(@verdict, has_facts: not @facts.is_empty())
    if @facts.is_empty() { return opening }
    listed = @facts.map(fact => "- {fact.text}").join("\n")
    "{opening}\n{@reasons}\nIn this case:\n{listed}"
  }
}

table opening_line(verdict: Verdict, has_facts: Bool) -> Str {
  :accepted | true  => "Accepted, because it meets this:"
  :rejected | true  => "Rejected, because it does not meet this:"
  :accepted | false => "Accepted, because every case matches."
  :rejected | false => "Rejected, because no case matches."
}

// Says whether the condition accepts the case, and why. A bad condition is refused before the case
// is looked at.
pub fn explain_case(
  condition: Condition,
  phrase_table: PhraseTable,
  logic: Logic,
  case: Case,
) -> Decision fails ConditionError | CaseError {
  claim (fails ConditionError) == not is_describable(condition, phrase_table)
  claim succeeds
    == (is_describable(condition, phrase_table) and is_suitable(case, condition, phrase_table))

  spec is_accepted = condition.accepts(case, logic)
  claim if succeeds { (result.verdict is :accepted) == is_accepted }
  claim if succeeds {
    any tree: Simplified, draft: Draft {
      result.reasons.is_layout_of(draft)
        and draft.states(tree, phrase_table)
        and tree.is_unanimous(case, is_accepted)
        and every other: Case {
          if is_suitable(other, condition, phrase_table) and tree.holds(other) == is_accepted {
            condition.accepts(other, logic) == is_accepted
          }
        }
    }
  }

  vet(condition, phrase_table)
  required = vet_case(case, condition, phrase_table)
  judgment = judged(simplified(condition, logic, required), case, required)
  reasons = draft_of(judgment.reasons, phrase_table)
  Decision {
    verdict: if judgment.is_met { :accepted } else { :rejected },
    reasons: laid_out(reasons),
    facts: facts_of(reasons, case, phrase_table),
  }
}
