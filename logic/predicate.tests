import ../tests/helpers/conditions { n }
import ./condition { Check }

fn included(number: Int) -> Bound { Bound { value: n(number), is_included: true } }

fn excluded(number: Int) -> Bound { Bound { value: n(number), is_included: false } }

fn merge(joiner: Joiner, comparisons: [Comparison]) -> Predicate {
  merged(joiner, comparisons.map(comparison => Predicate.leaf(comparison)))
}

test "two bounds become a range" {
  expect merge(:all_of, [:at_most(n(65)), :at_least(n(18))])
    == :leaf(:between(included(18), included(65)))
  expect merge(:all_of, [:more_than(n(18)), :less_than(n(65))])
    == :leaf(:between(excluded(18), excluded(65)))
}

test "of two bounds at one value, 'and' keeps the stricter and 'or' the looser" {
  expect merge(:all_of, [:at_least(n(18)), :more_than(n(18))]) == :leaf(:more_than(n(18)))
  expect merge(:any_of, [:at_least(n(18)), :more_than(n(18))]) == :leaf(:at_least(n(18)))
}

test "a single value moves a bound that it touches" {
  expect merge(:any_of, [:more_than(n(18)), :equal(n(18))]) == :leaf(:at_least(n(18)))
  expect merge(:all_of, [:at_most(n(18)), :not_equal(n(18))]) == :leaf(:less_than(n(18)))
}

test "ranges shrink to a value, a gap, nothing or everything" {
  expect merge(:all_of, [:at_least(n(5)), :at_most(n(5))]) == :leaf(:equal(n(5)))
  expect merge(:any_of, [:less_than(n(5)), :more_than(n(5))]) == :leaf(:not_equal(n(5)))
  expect merge(:all_of, [:between(included(9), included(1))]).is_constant(false)
  expect merge(:any_of, [:less_than(n(5)), :at_least(n(5))]).is_constant(true)
}

test "values are listed once, in order" {
  expect merge(:any_of, [:equal(n(3)), :one_of([n(2), n(3), n(1), n(2)])])
    == :leaf(:one_of([n(1), n(2), n(3)]))
}

test "a hole doesn't split a range" {
  expect merge(:all_of, [:not_equal(n(30)), :at_least(n(18)), :not_equal(n(3))])
    == :group(:all_of, [:leaf(:at_least(n(18))), :leaf(:not_equal(n(30)))])
}

test "bounds merge across an application's check, which is kept once" {
  even = Comparison.passes(Check { name: "even" })
  expect merge(:all_of, [:at_least(n(1)), even, :at_most(n(9)), even])
    == :group(:all_of, [:leaf(:between(included(1), included(9))), :leaf(even)])
}
