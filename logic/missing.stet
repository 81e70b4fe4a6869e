// Spells out what a clause does with a missing value, so that a reader needn't know the logic.

import ./condition { Comparison, Entry }
import ./joiner { Joiner }
import ./predicate { Predicate }
import ./simplify { Clause }

// Some people take "is not 5" to be true of a missing value, and some don't.
pub type Reader = strict | lenient

// Whether this reader would take the predicate to accept a missing value.
pub fn seems_to_accept_missing(predicate: Predicate, reader: Reader) -> Bool {
  claim terminates

  match predicate {
    :leaf(:missing) => true
    :leaf(:not_equal(_) | :none_of(_) | :does_not_pass(_)) => reader is :lenient
    :leaf(_) => false
    :group(:all_of, parts) => parts.all(part => seems_to_accept_missing(part, reader))
    :group(:any_of, parts) => parts.any(part => seems_to_accept_missing(part, reader))
  }
}

// Adds "is missing or" or "is present and" wherever a reader could otherwise get it wrong.
pub fn spelled_out(clause: Clause) -> Predicate {
  claim every entry: Entry { result.holds(entry) == clause.predicate.holds(entry) }
  claim every reader: Reader {
    seems_to_accept_missing(result, reader) == clause.accepts_missing
  }

  proof lenient_accepts_more(clause.predicate)
  if clause.accepts_missing {
    led_by(:missing, :any_of, clause.predicate)
  } else if seems_to_accept_missing(clause.predicate, :lenient) {
    led_by(:present, :all_of, clause.predicate)
  } else {
    clause.predicate
  }
}

fn led_by(first: Comparison, joiner: Joiner, rest: Predicate) -> Predicate {
  match rest {
    :group(inner, []) if inner == joiner => :leaf(first)
    :group(inner, parts) if inner == joiner => :group(joiner, [Predicate.leaf(first)] + parts)
    else => :group(joiner, [:leaf(first), rest])
  }
}

proof fn lenient_accepts_more(predicate: Predicate) {
  claim if seems_to_accept_missing(predicate, :strict) {
    seems_to_accept_missing(predicate, :lenient)
  }

  if predicate is :group(_, parts) {
    prove every part in parts {
      if seems_to_accept_missing(part, :strict) { seems_to_accept_missing(part, :lenient) }
    } by {
      lenient_accepts_more(part)
    }
  }
}
