// What's asked of one field's value, and how several such demands merge into the fewest
// comparisons.

import ./condition { Comparison, Entry }
import ./joiner { Joiner }
import ./tree { Tree, flattened, group_holds }
import ./value { Bound, Value }
import ./value_set { ValueSet, combine_all, has_highest, marks_have, sets_have }

pub type Predicate = Tree<Comparison>

// The values that a comparison accepts, or none if that's up to the application.
fn values_of(comparison: Comparison) -> ValueSet? {
  claim if result is some(set) {
    every entry: Entry { set.has(entry.value) == comparison.holds(entry) }
  }

  match comparison {
    :missing => ValueSet.uniform(false)
    :present => ValueSet.uniform(true)
    :equal(value) => listed([value], is_accepted: true)
    :not_equal(value) => listed([value], is_accepted: false)
    :one_of(values) => listed(values, is_accepted: true)
    :none_of(values) => listed(values, is_accepted: false)
    :less_than(value) => up_to(Bound { value, is_included: false })
    :at_most(value) => up_to(Bound { value, is_included: true })
    :more_than(value) => starting_at(Bound { value, is_included: false })
    :at_least(value) => starting_at(Bound { value, is_included: true })
    :between(low, high) => starting_at(low).combined(:all_of, up_to(high))
    :passes(_) | :does_not_pass(_) => none
  }
}

fn listed(values: [Value], is_accepted: Bool) -> ValueSet {
  claim every value: Value { result.has(value) == (values.has(value) == is_accepted) }

  sets = values.map(value => ValueSet.around(value, not is_accepted, is_accepted, not is_accepted))
  combine_all(if is_accepted { :any_of } else { :all_of }, sets)
}

fn starting_at(low: Bound) -> ValueSet {
  ValueSet.around(low.value, below: false, at: low.is_included, above: true)
}

fn up_to(high: Bound) -> ValueSet {
  ValueSet.around(high.value, below: true, at: high.is_included, above: false)
}

// A stretch of values, less some single ones inside it. An end that's none is open.
data Span { low: Bound?, high: Bound? = none, holes: List<Value> = [] }

spec fn Span.has(self, value: Value) -> Bool {
  (if @low is some(low) { low.admits_as_low(value) } else { true })
    and (if @high is some(high) { high.admits_as_high(value) } else { true })
    and not @holes.has(value)
}

// A set as people would say it: some single values, and some spans.
data Pieces { points: List<Value> = [], spans: List<Span> = [] }

spec fn Pieces.has(self, value: Value) -> Bool {
  @points.has(value) or @spans.any(span => span.has(value))
}

fn pieces_of(set: ValueSet) -> Pieces {
  claim every value: Value { result.has(value) == set.has(value) }

  var pieces = Pieces {}
  var open: Span? = if set.has_lowest { Span { low: none } } else { none }
  for at, mark in set.marks {
    invariant (open is not none) == has_highest(set.has_lowest, set.marks[..at])
    invariant every value: Value {
      if at == 0 or set.marks[at - 1].value.is_below(value) { not pieces.has(value) }
    }

    invariant every value: Value {
      marks_have(set.has_lowest, set.marks[..at], value)
        == (pieces.has(value) or (open is some(span) and span.has(value)))
    }

    bound = Bound { value: mark.value, is_included: mark.has_value }
    match (open.take(), mark.has_above) {
      (none, true) => open = Span { low: bound }
      (none, false) => if mark.has_value { pieces.points.push(mark.value) }
      (some(span), true) => {
        var longer = span
        if not mark.has_value { longer.holes.push(mark.value) }
        open = longer
      }
      (some(span), false) => pieces.spans.push(Span { ..span, high: bound })
    }
  }

  if open is some(span) { pieces.spans.push(span) }
  pieces
}

fn Span.predicate(self) -> Predicate {
  claim every entry: Entry { result.holds(entry) == @has(entry.value) }

  range: Predicate = match (@low, @high) {
    (none, none) => Tree.constant(true)
    (some(low), none) =>
      :leaf(if low.is_included { :at_least(low.value) } else { :more_than(low.value) })
    (none, some(high)) =>
      :leaf(if high.is_included { :at_most(high.value) } else { :less_than(high.value) })
    (some(low), some(high)) => :leaf(:between(low, high))
  }

  holes: Predicate = match @holes {
    [] => Tree.constant(true)
    [hole] => :leaf(:not_equal(hole))
    else => :leaf(:none_of(@holes))
  }

  Tree.joined(:all_of, [range, holes])
}

fn predicate_of(set: ValueSet) -> Predicate {
  claim every entry: Entry { result.holds(entry) == set.has(entry.value) }

  pieces = pieces_of(set)
  points: Predicate = match pieces.points {
    [] => Tree.constant(false)
    [point] => :leaf(:equal(point))
    else => :leaf(:one_of(pieces.points))
  }

  Tree.joined(:any_of, [points] + pieces.spans.map(span => span.predicate()))
}

// The values that a predicate accepts, or none if it has a check of the application's own.
fn values_accepted(predicate: Predicate) -> ValueSet? {
  claim terminates
  claim if result is some(set) {
    every entry: Entry { set.has(entry.value) == predicate.holds(entry) }
  }

  match predicate {
    :leaf(comparison) => values_of(comparison)
    :group(joiner, parts) => {
      var sets = List<ValueSet>()
      for at, part in parts {
        invariant sets.size == at
        invariant every i in 0..at {
          every entry: Entry { sets[i].has(entry.value) == parts[i].holds(entry) }
        }

        sets.push(try values_accepted(part))
      }

      combine_all(joiner, sets)
    }
  }
}

// Joins predicates about one field. All that they say about the value itself is merged, and the
// application's own checks follow that.
pub fn merged(joiner: Joiner, take predicates: List<Predicate>) -> Predicate {
  claim every entry: Entry {
    result.holds(entry) == group_holds(joiner, old predicates, entry)
  }

  var sets = List<ValueSet>(), others = Set<Predicate>()
  flat = flattened(joiner, predicates)
  for at, predicate in flat {
    invariant every entry: Entry {
      group_holds(joiner, flat[..at], entry) == joiner.apply(
        sets_have(joiner, sets, entry.value),
        group_holds(joiner, others.keys(), entry),
      )
    }

    match values_accepted(predicate) {
      some(set) => sets.push(set)
      none => others.add(predicate)
    }
  }

  Tree.joined(joiner, [predicate_of(combine_all(joiner, sets))] + others.keys())
}
