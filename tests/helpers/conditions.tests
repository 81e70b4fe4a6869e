// Values and small conditions that many tests use.

import time
import ../../logic/condition { Check, Condition }
import ../../logic/value { Value }

pub type Cents = Decimal(2)
pub type Thousandths = Decimal(3)

pub fn n(number: Int) -> Value { Value.whole(number) }

pub const new_year = Value.date(time.Date { year: 2027, month: 1, day: 1 })
pub const march = Value.date(time.Date { year: 2027, month: 3, day: 1 })
pub const june = Value.date(time.Date { year: 2027, month: 6, day: 1 })

pub fn check_of(name: Str, operand: Str) -> Check { Check { name, operand: Value.text(operand) } }

pub fn present(field: Str) -> Condition { :field(field, :present) }

pub fn at_least(field: Str, limit: Int) -> Condition { :field(field, :at_least(n(limit))) }

pub const adult = at_least("age", 18)
pub const retired = Condition.field("age", :more_than(n(65)))
pub const french = Condition.field("country", :equal(:text("France")))
