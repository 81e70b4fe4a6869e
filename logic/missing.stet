// Spells out what a clause does with a missing value, so that a reader needn't know the logic.

import ./condition { Comparison, Entry, Logic }
import ./joiner { Joiner }
import ./predicate { Predicate }
import ./simplify { Clause }

// Some people take "is not 5" to be true of a missing value, as two-valued logic does, and some
// don't, as in SQL. This says whether a reader of one kind would expect a missing value to pass.
pub fn seems_to_accept_missing(predicate: Predicate, reader: Logic) -> Bool {
  claim terminates

  match predicate {
    :leaf(comparison) => comparison.answer_if_missing(reader) == true
    :group(:all_of, parts) => parts.all(part => seems_to_accept_missing(part, reader))
    :group(:any_of, parts) => parts.any(part => seems_to_accept_missing(part, reader))
  }
}

// Adds "is missing or" or "is present and" wherever a reader could otherwise get it wrong.
pub fn spelled_out(clause: Clause) -> Predicate {
  claim every entry: Entry { result.holds(entry) == clause.predicate.holds(entry) }
  claim every reader: Logic {
    seems_to_accept_missing(result, reader) == clause.accepts_missing
  }

  proof two_valued_accepts_more(clause.predicate)
  if clause.accepts_missing {
    led_by(:missing, :any_of, clause.predicate)
  } else if seems_to_accept_missing(clause.predicate, :two_valued) {
    led_by(:present, :all_of, clause.predicate)
  } else {
    clause.predicate
  }
}

pub fn led_by(first: Comparison, joiner: Joiner, rest: Predicate) -> Predicate {
  match rest {
    :group(inner, []) if inner == joiner => :leaf(first)
    :group(inner, parts) if inner == joiner => :group(joiner, [Predicate.leaf(first)] + parts)
    else => :group(joiner, [:leaf(first), rest])
  }
}

proof fn two_valued_accepts_more(predicate: Predicate) {
  claim if seems_to_accept_missing(predicate, :sql) {
    seems_to_accept_missing(predicate, :two_valued)
  }

  if predicate is :group(_, parts) {
    prove every part in parts {
      if seems_to_accept_missing(part, :sql) { seems_to_accept_missing(part, :two_valued) }
    } by {
      two_valued_accepts_more(part)
    }
  }
}
