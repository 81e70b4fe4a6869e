import ../tests/helpers/conditions { Cents }

type Finest = Decimal(18)

fn digits_of(value: Value, min_places: Size = 0) -> Text {
  :number(number) = value else panic("it isn't a number")
  number.digits(min_places)
}

test "a whole number is written as it was given" (number: Int) {
  expect digits_of(Value.whole(number)) == "{number}"
}

test "a decimal is written as it was given" (cents: Cents, finest: Finest) {
  expect digits_of(Value.decimal(cents), 2) == cents.text()
  expect digits_of(Value.decimal(finest), 18) == finest.text()
}

test "a number is padded, and never rounded" {
  expect digits_of(Value.decimal(Cents.units(950))) == "9.5"
  expect digits_of(Value.decimal(Cents.units(-25)), 1) == "-0.25"
  expect digits_of(Value.whole(7), 2) == "7.00"
  expect digits_of(Value.whole(Int.min_value())) == "-9223372036854775808"
}

test "decimals keep their order" (a: Cents, b: Cents) {
  expect Value.decimal(a).is_below(Value.decimal(b)) == (a < b)
}

expect Value.decimal(Cents.units(1800)) == Value.whole(18)

test "dates are in calendar order" (a: time.Date, b: time.Date) {
  expect Value.date(a).is_below(:date(b)) == (a.day_number() < b.day_number())
}

test "texts are in the order of their bytes, after numbers and then dates" {
  ascending: List<Value> = [
    Value.whole(Int.min_value()),
    Value.whole(Int.max_value()),
    :date(time.Date { year: 1, month: 1, day: 1 }),
    :date(time.Date { year: 9999, month: 12, day: 31 }),
    :text(""),
    :text("10"),
    :text("9"),
    :text("Z"),
    :text("a"),
    :text("é"),
  ]

  (i, j) = (each(0..ascending.size), each(0..ascending.size))
  expect ascending[i].is_below(ascending[j]) == (i < j)
}
