// How a subject reads when it begins the text.

import plainwords { Condition, Field, PhraseTable, explain, outline }
import unicode

// Every character that has a capital, in any script.
fn small_letters() -> List<Char> {
  unicode.case_pairs()
    .filter_map(code => Char.of(u32(code)))
    .filter(char => unicode.title_char(char) != char and not unicode.is_upper(char))
}

test "only a Latin letter is capitalized, so no subject can turn into a Latin one" {
  letters = small_letters()
  expect letters.size > 1000

  rule = Condition.field("lab", :missing)
  for letter in letters {
    phrase_table = PhraseTable([Field { name: "lab", subject: "{letter} level", kind: :text }])
    first = if unicode.script(letter) is :latin { unicode.title_char(letter) } else { letter }
    expect "{explain(rule, phrase_table, :sql)}" == "{first} level is missing."
    expect "{outline(rule, phrase_table, :sql)}" == "{first} level is missing"
  }
}
