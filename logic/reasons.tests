import ../tests/helpers/conditions { adult, at_least }
import ../tests/helpers/samples { draw_case, draw_condition }
import ./condition { Condition, Logic }
import ./simplify { simplified }
import ./value { Value }

fn tree_of(condition: Condition) -> Simplified { simplified(condition, :sql, Set()) }

const tall = at_least("height", 180)
const good = at_least("score", 7)

// Judges someone who is 30, is 150 tall and has no score.
fn judgment_of(condition: Condition) -> Judgment {
  case: Case = Map.of_pairs([
    ("age", Entry { value: Value.whole(30) }),
    ("height", Entry { value: Value.whole(150) }),
  ])

  judged(tree_of(condition), case, Set())
}

test "a rejection keeps every part that the case fails" {
  expect judgment_of(:all_of([tall, adult, good]))
    == Judgment { is_met: false, reasons: tree_of(:all_of([tall, good])) }
  expect judgment_of(:any_of([tall, good]))
    == Judgment { is_met: false, reasons: tree_of(:any_of([tall, good])) }
}

test "an acceptance keeps every part that the case meets" {
  unscored = Condition.field("score", :missing)
  expect judgment_of(:any_of([adult, tall, unscored]))
    == Judgment { is_met: true, reasons: tree_of(:any_of([adult, unscored])) }
  expect judgment_of(:all_of([adult, unscored]))
    == Judgment { is_met: true, reasons: tree_of(:all_of([adult, unscored])) }
}

test "what a group says about one field is kept whole" {
  elderly = Condition.all_of([adult, at_least("age", 65), :negated(at_least("age", 99))])
  expect judgment_of(elderly) == Judgment { is_met: false, reasons: tree_of(elderly) }
}

test "a part that's left alone in its group merges with the group above" {
  young = Condition.negated(at_least("age", 40))
  expect judgment_of(:all_of([adult, :any_of([tall, young])]))
    == Judgment { is_met: true, reasons: tree_of(:all_of([adult, young])) }
}

test "a subgroup that's left alone in its group joins the group above" {
  (giant, fair) = (at_least("height", 200), at_least("score", 5))
  expect judgment_of(:any_of([good, :all_of([adult, :any_of([giant, fair])])]))
    == Judgment { is_met: false, reasons: tree_of(:any_of([fair, giant])) }
}

test "what's left can come to no case, though the simplified rule didn't" {
  (child, elderly) = (Condition.negated(adult), at_least("age", 65))
  ways_in = Condition.any_of([:all_of([elderly, :field("score", :missing)]), at_least("age", 70)])
  rule = Condition.all_of([child, ways_in])
  expect not tree_of(rule).is_constant(false)
  expect judgment_of(rule) == Judgment { is_met: false, reasons: tree_of(:any_of([])) }
}

test "a case meets the tree just when the condition accepts it" (logic: Logic) {
  condition = draw_condition(depth: 4, field_count: 3)
  tree = simplified(condition, logic, Set())
  for _ in 0..20 {
    case = draw_case(Set())
    expect judged(tree, case, Set()).is_met == condition.accepts(case, logic)
  }
}
