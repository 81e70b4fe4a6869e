// Pivots are even, so that the odd numbers stand for the values between them.
type Pivot = Int where 0 <= it <= 4
data Piece { pivot: Pivot, below: Bool, at: Bool, above: Bool }

fn Piece.set(self) -> ValueSet {
  ValueSet.around(Value.whole(2 * @pivot), @below, @at, @above)
}

fn Piece.has(self, number: Int) -> Bool {
  if number < 2 * @pivot { @below } else if number == 2 * @pivot { @at } else { @above }
}

fn has_number(set: ValueSet, number: Int) -> Bool {
  value = Value.whole(number)
  mark = set.marks.last_where(each_mark => not value.is_below(each_mark.value))
    else return set.has_lowest
  if mark.value == value { mark.has_value } else { mark.has_above }
}

test "sets combine as their members do" (joiner: Joiner, pieces: List<Piece>) {
  set = combine_all(joiner, pieces.map(piece => piece.set()))
  for number in -1..=9 {
    expect has_number(set, number) == match joiner {
      :all_of => pieces.all(piece => piece.has(number))
      :any_of => pieces.any(piece => piece.has(number))
    }
  }
}

test "ranges that meet leave no mark where they met" {
  below = ValueSet.around(Value.whole(18), below: true, at: false, above: false)
  from = ValueSet.around(Value.whole(18), below: false, at: true, above: true)
  expect below.combined(:any_of, from) == ValueSet.uniform(true)
  expect below.combined(:all_of, from) == ValueSet.uniform(false)
}
