// Reads one value from the start of some text, and returns it with the text that's left. It shares
// no code with the package's wording.

import plainwords { Kind, Unit, Value }
import time

type Millionths = Decimal(6)

pub fn read_value(text: Str, kind: Kind) -> (Value, Str)? {
  from text

  match kind {
    :number(unit) => read_number(text, unit)
    :date => (:date(try time.Date.parse(text.first_bytes(10))), text[10..])
    :text => {
      (inside, rest) = try read_quoted(text)
      (:text(inside), rest)
    }
    :choice(labels) => {
      (label, rest) = try read_quoted(text)
      (:text(try labels.keys().first_where(code => labels[code] == label)), rest)
    }
  }
}

// A check's operand may be of any type, and has no unit.
pub fn read_operand(text: Str, kind: Kind) -> (Value, Str)? {
  from text

  if text.starts_with("\"") {
    return read_value(text, if kind is :choice(_) { kind } else { :text })
  }

  read_value(text, :date) else read_number(text, Unit {})
}

// Reads a label that has no quote marks. Any joiner is taken for the line's own.
pub fn read_plain_label(text: Str, kind: Kind) -> (Value, Str)? {
  from text

  :choice(labels) = kind else return none
  code = try labels.keys()
    .filter(code => text.starts_with(labels[code]))
    .filter(code => not [",", " and ", " or "].any(joiner => labels[code].contains(joiner)))
    .max_by(code => labels[code].size)
  (:text(code), text[labels[code].size..])
}

fn read_number(text: Str, unit: Unit) -> (Value, Str)? {
  from text

  sign = if text.starts_with("-") { "-" } else { "" }
  (whole, after_whole) = split_digits(try text[sign.size..].strip_prefix(unit.before))
  has_point = after_whole.starts_with(".") and after_whole.get(1) is some(next) and next.is_digit()
  (places, after_digits) = split_digits(after_whole[if has_point { 1 } else { 0 }..])
  if whole.is_empty() or places.size < unit.min_places { return none }

  units = try "{sign}{whole}{places.pad_end(6, '0')}".to_int()
  is_one = "{sign}{whole}{places}" == "1"
  after = if is_one { unit.after_one else unit.after } else { unit.after }
  (Value.decimal(Millionths.units(units)), try after_digits.strip_prefix(after))
}

fn split_digits(text: Str) -> (Str, Str) {
  end = text.bytes.find_where(byte => not byte.is_digit()) else text.size
  (text[..end], text[end..])
}

// Anything that looks like a quote mark ends the text, unless it's escaped.
fn read_quoted(text: Str) -> (Text, Str)? {
  var inside = "", rest = try text.strip_prefix("\"")
  loop {
    if rest.strip_prefix(`\n`) is some(after) {
      inside.push('\n')
      rest = after
    } else if rest.strip_prefix(`\u{`) is some(escape) {
      (code, after) = escape.cut('}')
      inside.push_char(try Char.of(u32(try code.parse_digits(16))))
      rest = try after
    } else {
      is_escaped = rest.starts_with(`\`)
      if is_escaped { rest = rest[1..] }

      char = try rest.chars.first()
      rest = rest[char.utf8_size()..]
      if char is '"' | '“' | '”' and not is_escaped { return (inside, rest) }
      inside.push_char(char)
    }
  }
}
