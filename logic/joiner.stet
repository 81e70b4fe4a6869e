// "And" and "or", as a value, so that code for groups is written once.

pub table Joiner | word: Str | marker: Str {
  all_of         | "and"     | "both"
  any_of         | "or"      | "either"
}

pub fn Joiner.apply(self, a: Bool, b: Bool) -> Bool {
  match self {
    :all_of => a and b
    :any_of => a or b
  }
}

// The answer of a group with no parts. One part with the other answer settles a group.
pub fn Joiner.neutral(self) -> Bool { self == :all_of }
