// Decides which labels go without quote marks. A field can only prefer that, since a label that
// could be misread has to keep them.

import ./form { could_group }
import ./phrases { Field }

// For each choice that prefers plain labels, the codes of those that are plain.
pub fn plain_codes_of(fields: Map<Text, Field>) -> Map<Text, Set<Text>> {
  var by_name = Map<Text, Set<Text>>()
  for name, field in fields {
    if field.prefers_plain_labels and field.kind is :choice(labels) {
      by_name[name] = codes_that_read_well(labels)
    }
  }

  by_name
}

fn codes_that_read_well(labels: Map<Text, Text>) -> Set<Text> {
  var codes = Set<Text>()
  for code, label in labels {
    if not could_group(label) { codes.add(code) }
  }

  codes
}
