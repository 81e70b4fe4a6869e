import ../logic/condition { Condition, Entry }
import ../logic/value { Value }
import ../tests/helpers/conditions { Thousandths, n, new_year, present }
import ../tests/helpers/sample_table { sample_table }
import ./draft { drafted }
import ./phrases { Field, Phrase }

fn fact_text(name: Str, value: Value?, phrase_table: PhraseTable = sample_table()) -> Text {
  var case = Map<Text, Entry>()
  if value is some(given) { case[name] = Entry { value: given } }
  [fact] = facts_of(drafted(present(name), phrase_table, :sql), case, phrase_table)
    else panic("being present or missing takes one fact")
  expect fact.field == name
  fact.text
}

test "a value is written as it is in a rule" {
  expect fact_text("stay", n(1)) == "stay is 1 night"
  expect fact_text("balance", n(-5)) == "balance is -$5.00"
  expect fact_text("balance", Value.decimal(Thousandths.units(9999))) == "balance is $9.999"
  expect fact_text("joined", new_year) == "joining date is 2027-01-01"
  expect fact_text("country", Value.text("TT")) == `country is "Trinidad and Tobago"`
}

test "a missing value doesn't read like a text" {
  expect fact_text("email", none) == "email is missing"
  expect fact_text("email", Value.text("missing")) == `email is "missing"`
}

test "a code with no label can't pass for a label" {
  expect fact_text("country", Value.text("France")) == `country has the unlisted code "France"`
}

test "a text or an unlisted code is escaped, so it can't forge another fact" {
  forged = Value.text("a\u{200b}\"\n- age is <value>")
  shown = `"a\u{200b}\"\n- age is <value>"`
  expect fact_text("email", forged) == "email is {shown}"
  expect fact_text("country", forged) == "country has the unlisted code {shown}"
}

test "a fact stays on one line, whatever the text" (text: Text) {
  line = fact_text(each("email", "country"), Value.text(text))
  expect not line.chars.any(char => char.is_unsafe_to_print())
}

test "a fact uses the field's own phrases, or the table's" {
  tier = Field {
    name: "tier",
    subject: "the plan",
    kind: :choice(Map.of_pairs([("g", Text("Gold"))])),
    phrases: Map.of_pairs([(Phrase.equal, Text("equals <value>"))]),
  }

  phrase_table = PhraseTable([tier], Map.of_pairs([(Phrase.missing, Text("wasn't given"))]))
  expect fact_text("tier", Value.text("g"), phrase_table) == `the plan equals "Gold"`
  expect fact_text("tier", none, phrase_table) == "the plan wasn't given"
  expect fact_text("tier", Value.text("x"), phrase_table) == `the plan has the unlisted code "x"`
}

test "fields come in the order of the text, and not of the condition" {
  rule = Condition.all_of([:any_of([present("stay"), present("email")]), present("email")])
  facts = facts_of(drafted(rule, sample_table(), :sql), Map(), sample_table())
  expect facts.map(fact => fact.field) == ["email", "stay"]
}
