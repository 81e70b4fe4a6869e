// Explains a tree of and, or and not conditions as a sentence or an outline.
//
// Make a `PhraseTable` once, and pass it to `explain` with each `Condition`. README.md has an
// example.

pub module

import ./logic/condition as conditions
import ./logic/rebuild { has_no_negation, rebuilt }
import ./logic/simplify as simplifier { has_all, simplified }
import ./logic/value
import ./words/draft { Draft, drafted }
import ./words/outline as outlines { indented, outline_of }
import ./words/phrases
import ./words/sentence { sentence_of }
import ./words/vetting { is_describable }

pub type Condition = conditions.Condition
pub type Comparison = conditions.Comparison
pub type Check = conditions.Check
pub type Logic = conditions.Logic
pub type Case = conditions.Case
pub type Entry = conditions.Entry
pub type Value = value.Value
pub type Number = value.Number
pub type Bound = value.Bound

pub type PhraseTable = phrases.PhraseTable
pub type Field = phrases.Field
pub type Kind = phrases.Kind
pub type Unit = phrases.Unit
pub type Phrase = phrases.Phrase
pub type CheckPhrases = phrases.CheckPhrases
pub type Line = outlines.Line

pub type TableError = phrases.TableError
pub type TableFault = phrases.TableFault
pub type ConditionError = vetting.ConditionError
pub type ConditionFault = vetting.ConditionFault

// Print it as it is, or match on it to draw an outline as nested lists.
pub type Explanation = sentence(Text) | outline(List<Line>)

Explanation is Shown {
  fn text(self) -> Text {
    match self {
      :sentence(text) => text
      :outline(lines) => indented(lines)
    }
  }
}

// Returns a sentence if that can be read in only one way, and otherwise an outline. `logic` is how
// the application treats a missing value.
pub fn explain(condition: Condition, phrase_table: PhraseTable, logic: Logic) -> Explanation
    fails ConditionError {
  claim succeeds == is_describable(condition, phrase_table)
  claim if succeeds {
    any draft: Draft {
      draft.describes(condition, phrase_table, logic) and match result {
        :sentence(text) => sentence_of(draft) == text
        :outline(lines) => sentence_of(draft) is none and lines == outline_of(draft)
      }
    }
  }

  words = drafted(condition, phrase_table, logic)
  if sentence_of(words) is some(text) { :sentence(text) } else { :outline(outline_of(words)) }
}

// Returns an outline even where a sentence would do, which suits a long condition.
pub fn outline(condition: Condition, phrase_table: PhraseTable, logic: Logic) -> Explanation
    fails ConditionError {
  claim succeeds == is_describable(condition, phrase_table)
  claim if succeeds {
    any draft: Draft {
      draft.describes(condition, phrase_table, logic)
        and result is :outline(lines)
        and lines == outline_of(draft)
    }
  }

  :outline(outline_of(drafted(condition, phrase_table, logic)))
}

// Returns an equivalent condition that has no negation, and whose comparisons are merged.
// `required` has the fields that are never missing.
pub fn simplify(condition: Condition, logic: Logic, required: Set<Text> = Set()) -> Condition {
  claim has_no_negation(result)
  claim every case: Case, any_logic: Logic {
    if has_all(case, required) {
      result.accepts(case, any_logic) == condition.accepts(case, logic)
    }
  }

  rebuilt(simplified(condition, logic, required), required)
}
