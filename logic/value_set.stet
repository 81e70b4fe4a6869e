// Sets of values that comparisons can describe. Merging comparisons is the union or intersection of
// their sets.
//
// Nothing here assumes that two values have none between them, so "more than 17" never turns into
// "at least 18".

import ./joiner { Joiner }
import ./value { Value }

// A place where membership changes. It says whether the set has this value, and whether it has
// those from here to the next mark.
pub data Mark { value: Value, has_value: Bool, has_above: Bool }

pub type ValueSet {
  pub readonly has_lowest: Bool,  // Whether it has the values below the first mark.
  pub readonly marks: List<Mark>,
}
  claim are_ascending(@marks)

pub spec fn are_ascending(marks: [Mark]) -> Bool {
  every i in 1..marks.size { marks[i - 1].value.is_below(marks[i].value) }
}

pub spec fn marks_have(has_lowest: Bool, marks: [Mark], value: Value) -> Bool {
  last = marks.last() else return has_lowest
  if last.value.is_below(value) { return last.has_above }
  if last.value == value { return last.has_value }
  marks_have(has_lowest, marks[..marks.size - 1], value)
}

pub spec fn ValueSet.has(self, value: Value) -> Bool { marks_have(@has_lowest, @marks, value) }

// Every value, or none.
pub fn ValueSet.uniform(has_all: Bool) -> ValueSet {
  claim every value: Value { result.has(value) == has_all }

  ValueSet { has_lowest: has_all, marks: [] }
}

// Chooses among the values below the pivot, the pivot itself and the values above it.
pub fn ValueSet.around(pivot: Value, below: Bool, at: Bool, above: Bool) -> ValueSet {
  claim every value: Value {
    result.has(value)
      == if value == pivot { at } else if value.is_below(pivot) { below } else { above }
  }

  ValueSet { has_lowest: below, marks: [Mark { value: pivot, has_value: at, has_above: above }] }
}

// The intersection or the union. The result has no mark that changes nothing.
pub fn ValueSet.combined(self, joiner: Joiner, other: ValueSet) -> ValueSet {
  claim every value: Value {
    result.has(value) == joiner.apply(@has(value), other.has(value))
  }

  has_lowest = joiner.apply(@has_lowest, other.has_lowest)
  var marks = List<Mark>(), i = 0, j = 0
  while i < @marks.size or j < other.marks.size {
    invariant all_precede(marks, @marks, i) and all_precede(marks, other.marks, j)
    invariant all_precede(@marks[..i], other.marks, j) and all_precede(other.marks[..j], @marks, i)

    // This is why `has_below` can be read from the result, and not worked out from both sets.
    invariant has_highest(has_lowest, marks) == joiner.apply(
      has_highest(@has_lowest, @marks[..i]),
      has_highest(other.has_lowest, other.marks[..j]),
    )
    invariant every value: Value {
      marks_have(has_lowest, marks, value) == joiner.apply(
        marks_have(@has_lowest, @marks[..i], value),
        marks_have(other.has_lowest, other.marks[..j], value),
      )
    }

    decreases @marks.size - i + other.marks.size - j

    is_mine_next =
      j == other.marks.size or (i < @marks.size and @marks[i].value.is_below(other.marks[j].value))
    next = if is_mine_next { @marks[i].value } else { other.marks[j].value }
    mine = @read_mark(edit i, next)
    theirs = other.read_mark(edit j, next)

    has_below = has_highest(has_lowest, marks)
    has_value = joiner.apply(mine.has_value, theirs.has_value)
    has_above = joiner.apply(mine.has_above, theirs.has_above)
    if has_value != has_below or has_above != has_below {
      marks.push(Mark { value: next, has_value, has_above })
    }
  }

  ValueSet { has_lowest, marks }
}

// Says what the set does at a value that's no higher than the mark at `position`, and moves past
// that mark if it's the value's own.
fn ValueSet.read_mark(self, edit position: Int, value: Value) -> Mark {
  if position < @marks.size and @marks[position].value == value {
    position += 1
    return @marks[position - 1]
  }

  is_inside = has_highest(@has_lowest, @marks[..position])
  Mark { value, has_value: is_inside, has_above: is_inside }
}

// Whether the values above all of these marks are in the set.
pub fn has_highest(has_lowest: Bool, marks: [Mark]) -> Bool {
  marks.last()?.has_above else has_lowest
}

// Whether the marks that are done come before the one at `next`, if there is one.
spec fn all_precede(done: [Mark], marks: [Mark], next: Int) -> Bool {
  if done.size > 0 and 0 <= next < marks.size {
    done[done.size - 1].value.is_below(marks[next].value)
  } else {
    true
  }
}

pub spec fn sets_have(joiner: Joiner, sets: [ValueSet], value: Value) -> Bool {
  match joiner {
    :all_of => sets.all(set => set.has(value))
    :any_of => sets.any(set => set.has(value))
  }
}

// Combines in halves, since adding n sets one at a time would take n² steps.
pub fn combine_all(joiner: Joiner, sets: [ValueSet]) -> ValueSet {
  claim terminates
  claim every value: Value { result.has(value) == sets_have(joiner, sets, value) }

  if sets.is_empty() { return ValueSet.uniform(joiner.neutral()) }
  if sets.size == 1 { return sets[0] }
  half = sets.size / 2

  // allow(deep-input): each level halves the list.
  combine_all(joiner, sets[..half]).combined(joiner, combine_all(joiner, sets[half..]))
}
