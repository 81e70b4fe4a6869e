// Spells out what a clause does with a missing value, so that a reader needn't know the logic.

import ./condition { Comparison, Entry, Logic }
import ./joiner { Joiner }
import ./predicate { Predicate }
import ./simplify { Clause }

// The words that a reader gets for each comparison. A doubt can come from those, as it does from
// "is not expired", even where the comparison itself leaves none.
pub trait Words { is_denial(self, comparison: Comparison) -> Bool }

// `simplify` returns a condition and no words, so only its comparisons can leave a doubt.
pub data NoWords {}

pub NoWords is Words {
  fn is_denial(self, _comparison: Comparison) -> Bool { false }
}

// Adds "is missing or" or "is present and" wherever a reader could otherwise get it wrong.
pub fn spelled_out<W: Words>(clause: Clause, words: W) -> Predicate {
  claim every entry: Entry { result.holds(entry) == clause.predicate.holds(entry) }
  claim every logic: Logic {
    lets_missing_through(result, logic) == clause.accepts_missing
  }

  claim clause.accepts_missing or not leaves_doubt(result, words)

  if clause.accepts_missing { return led_by(:missing, :any_of, clause.predicate) }

  // Searching the words is slow, so the comparisons are first tried by themselves.
  is_in_doubt = leaves_doubt(clause.predicate, NoWords {}) or leaves_doubt(clause.predicate, words)
  if is_in_doubt { led_by(:present, :all_of, clause.predicate) } else { clause.predicate }
}

// Whether any reader could expect a missing value to pass. Some take "is not 5" to be true of one,
// as two-valued logic does, and would take any other denial the same way.
pub fn leaves_doubt<W: Words>(predicate: Predicate, words: W) -> Bool {
  claim terminates
  claim every logic: Logic {
    if lets_missing_through(predicate, logic) { result }
  }

  match predicate {
    // "Is not blank" says outright what happens to a missing value.
    :leaf(:present) => false
    :leaf(comparison) =>
      comparison.answer_if_missing(:two_valued) == true or words.is_denial(comparison)
    :group(:all_of, parts) => parts.all(part => leaves_doubt(part, words))
    :group(:any_of, parts) => parts.any(part => leaves_doubt(part, words))
  }
}

fn led_by(first: Comparison, joiner: Joiner, rest: Predicate) -> Predicate {
  match rest {
    :group(inner, []) if inner == joiner => :leaf(first)
    :group(inner, parts) if inner == joiner => :group(joiner, [Predicate.leaf(first)] + parts)
    else => :group(joiner, [:leaf(first), rest])
  }
}

// What the predicate really does with a missing value, if it's run in this logic.
pub spec fn lets_missing_through(predicate: Predicate, logic: Logic) -> Bool {
  match predicate {
    :leaf(comparison) => comparison.answer_if_missing(logic) == true
    :group(:all_of, parts) => parts.all(part => lets_missing_through(part, logic))
    :group(:any_of, parts) => parts.any(part => lets_missing_through(part, logic))
  }
}
