test "both keys ignore case, spacing and what doesn't show" {
  typed = each("At Least", " at \u{a0}least ", "at le\u{ad}ast")
  expect key_keeping_width(typed) == "at least"
  expect key_ignoring_width(typed) == "at least"
}

test "only one key ignores a full-width letter or a raised digit" {
  (typed, usual) = each(("\u{ff21}1", "A1"), ("m²", "m2"))
  expect key_keeping_width(typed) != key_keeping_width(usual)
  expect key_ignoring_width(typed) == key_ignoring_width(usual)
}

test "the ways of splitting differ about apostrophes, digits and signs" {
  expect words_of("isn’t 1or2") == ["isn", "t", "1or2"]
  expect any_word_with_apostrophes("isn’t 1or2", word => word == "isn't")
  expect letter_runs("isn’t 1or2").has("or")
  expect words_of(">= 5") == ["5"]
  expect first_word(">= 5") == ">="
}
