// A phrase table with a field of each kind, for the other tests.

import ../../words/phrases { CheckPhrases, Field, PhraseTable, Unit }

pub fn sample_table() -> PhraseTable {
  contains = CheckPhrases {
    name: "contains",
    passes: "contains <value>",
    does_not_pass: "does not contain <value>",
  }

  verified = CheckPhrases {
    name: "verified",
    passes: "is verified",
    does_not_pass: "is not verified",
  }

  borders = CheckPhrases {
    name: "borders",
    passes: "borders <value>",
    does_not_pass: "does not border <value>",
  }

  countries =
    Map<Text, Text>.of_pairs([("ES", "Spain"), ("FR", "France"), ("TT", "Trinidad and Tobago")])

  PhraseTable([
    Field { name: "age", subject: "age", kind: :number(Unit {}) },
    Field { name: "score", subject: "score", kind: :number(Unit {}), can_be_missing: false },
    Field {
      name: "balance",
      subject: "balance",
      kind: :number(Unit { before: "$", min_places: 2 }),
    },
    Field {
      name: "stay",
      subject: "stay",
      kind: :number(Unit { after: " nights", after_one: " night" }),
    },
    Field { name: "joined", subject: "joining date", kind: :date },
    Field { name: "email", subject: "email", kind: :text, checks: [contains, verified] },
    Field { name: "country", subject: "country", kind: :choice(countries), checks: [borders] },
  ]) catch e {
    panic("{e}")
  }
}
