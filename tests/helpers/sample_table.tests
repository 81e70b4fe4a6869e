// A phrase table with a field of each kind, for the other tests.

import ../../words/phrases { Field, PhraseTable, Unit }
import ./fields { age, borders, contains, yes_or_no }

pub fn sample_table() -> PhraseTable {
  countries =
    Map<Text, Text>.of_pairs([("ES", "Spain"), ("FR", "France"), ("TT", "Trinidad and Tobago")])

  PhraseTable([
    age,
    Field { name: "score", subject: "score", kind: :number(Unit {}), can_be_missing: false },
    Field {
      name: "balance",
      subject: "balance",
      kind: :number(Unit { before: "$", min_places: 2 }),
    },
    Field {
      name: "stay",
      subject: "stay",
      kind: :number(Unit { after: " nights", after_one: " night" }),
    },
    Field { name: "joined", subject: "joining date", kind: :date },
    Field {
      name: "email",
      subject: "email",
      kind: :text,
      checks: [contains, yes_or_no("verified")],
    },
    Field { name: "country", subject: "country", kind: :choice(countries), checks: [borders] },
  ]) catch e {
    panic("{e}")
  }
}
