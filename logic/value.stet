// The values that a field can have, and their order.

import time

const fraction_places = 18
const one = 1_000_000_000_000_000_000

type Fraction = Int where 0 <= it < one

// Any Int or Decimal, exactly. The fraction counts up from the floor, so -0.25 is -1 + 0.75.
pub type Number { floor: Int, fraction: Fraction = 0 }

Number is Ordered

pub type Value = number(Number) | date(time.Date) | text(Text)

pub fn Value.whole(number: Int) -> Value { :number(Number { floor: number }) }

pub fn Value.decimal<D: Decimal>(number: D) -> Value {
  scale = Int(10).pow(D.places)
  :number(Number {
    floor: number.units.floor_div(scale),
    fraction: number.units.floor_mod(scale) * (one / scale),
  })
}

// Writes the number with at least this many decimal places, and more if it needs them. It never
// rounds, since that would move a bound.
pub fn Number.digits(self, min_places: Size = 0) -> Text {
  exact = i128(@floor) * one + @fraction
  size = if exact < 0 { -exact } else { exact }
  sign = if exact < 0 { "-" } else { "" }

  var places = Int(size % one).zero_pad(fraction_places)
  while places.ends_with("0") { _ = places.pop() }
  places = places.pad_end(min_places, '0')

  if places.is_empty() { "{sign}{size / one}" } else { "{sign}{size / one}.{places}" }
}

// Values of different types are ordered too, so that merging needs no special cases.
pub fn Value.is_below(self, other: Value) -> Bool {
  match (self, other) {
    (:number(a), :number(b)) => a < b
    (:date(a), :date(b)) => a < b
    (:text(a), :text(b)) => a < b
    else => @type_rank() < other.type_rank()
  }
}

fn Value.type_rank(self) -> Int {
  match self {
    :number(_) => 0
    :date(_) => 1
    :text(_) => 2
  }
}

// One end of a range.
pub data Bound { value: Value, is_included: Bool }

pub fn Bound.admits_as_low(self, value: Value) -> Bool {
  if value == @value { @is_included } else { @value.is_below(value) }
}

pub fn Bound.admits_as_high(self, value: Value) -> Bool {
  if value == @value { @is_included } else { value.is_below(@value) }
}
