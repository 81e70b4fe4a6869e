import ./value { Value }

const five = Value.whole(5)

fn spell(accepts_missing: Bool, predicate: Predicate) -> Predicate {
  spelled_out(Clause { field: "age", accepts_missing, predicate }, NoWords {})
}

test "a clause that accepts a missing value says so first" {
  expect spell(true, :leaf(:at_most(five)))
    == :group(:any_of, [:leaf(:missing), :leaf(:at_most(five))])
}

test "only a negative comparison needs 'is present'" {
  expect spell(false, :leaf(:at_most(five))) == :leaf(:at_most(five))
  expect spell(false, :leaf(:not_equal(five)))
    == :group(:all_of, [:leaf(:present), :leaf(:not_equal(five))])
}

test "a clause with nothing to say about the value is just 'missing' or 'present'" {
  expect spell(true, :group(:any_of, [])) == :leaf(:missing)
  expect spell(false, :group(:all_of, [])) == :leaf(:present)
}

data OnlyDenials {}

OnlyDenials is Words {
  fn is_denial(self, _comparison: Comparison) -> Bool { true }
}

test "a comparison that's worded as a denial needs 'is present' too, but only once" {
  comparison = each(Comparison.at_most(five), :not_equal(five))
  clause = Clause { field: "age", accepts_missing: false, predicate: :leaf(comparison) }
  expect spelled_out(clause, OnlyDenials {})
    == :group(:all_of, [:leaf(:present), :leaf(comparison)])
}
