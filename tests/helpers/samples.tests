// Generated conditions over so few fields and values that their comparisons often overlap.

import sim
import ../../logic/condition { Case, Check, Comparison, Condition, Entry }
import ../../logic/value { Bound, Value }

pub const fields: List<Text> = ["age", "height", "score"]

// The sizes that a test may generate for `draw_condition`.
pub type Depth = Int where 1 <= it <= 4
pub type FieldCount = Int where 1 <= it <= 3

// Conditions name even numbers, so a case's odd numbers stand for the values between them.
const highest_operand = 6

const checks: List<Check> = [
  Check { name: "lucky" },
  Check { name: "near", operand: Value.whole(2) },
]

// Stet's own generator seldom makes the deep, mixed trees that matter here, so this draws its own.
pub fn draw_condition(depth: Size, field_count: Int) -> Condition {
  if depth == 0 or Sim.below(5) == 0 {
    return :field(fields[Sim.below(field_count)], draw_comparison())
  }

  if Sim.below(5) == 0 { return :negated(draw_condition(depth - 1, field_count)) }
  count = if Sim.below(10) == 0 { Sim.below(2) } else { 2 + Sim.below(2) }
  parts = List.filled_by(count, _ => draw_condition(depth - 1, field_count))
  if Sim.below(2) == 0 { :all_of(parts) } else { :any_of(parts) }
}

fn draw_value() -> Value { Value.whole(2 * Sim.below(highest_operand / 2 + 1)) }

fn draw_bound() -> Bound {
  Bound { value: draw_value(), is_included: Sim.below(2) == 0 }
}

fn draw_comparison() -> Comparison {
  match Sim.below(13) {
    0 => :missing
    1 => :present
    2 => :equal(draw_value())
    3 => :not_equal(draw_value())
    4 => :one_of(List.filled_by(Sim.below(4), _ => draw_value()))
    5 => :none_of(List.filled_by(Sim.below(4), _ => draw_value()))
    6 => :less_than(draw_value())
    7 => :at_most(draw_value())
    8 => :more_than(draw_value())
    9 => :at_least(draw_value())
    10 => :between(draw_bound(), draw_bound())
    11 => :passes(checks[Sim.below(checks.size)])
    else => :does_not_pass(checks[Sim.below(checks.size)])
  }
}

pub fn draw_case(required: Set<Text>) -> Case {
  var case = Map<Text, Entry>()
  for field in fields {
    if not required.has(field) and Sim.below(4) == 0 { continue }
    value = Value.whole(Sim.below(highest_operand + 3) - 1)
    case[field] = Entry { value, passed: checks.filter(_ => Sim.below(2) == 0) }
  }

  case
}
