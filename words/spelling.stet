// How the words of a phrase table are compared: by one of two keys, and split in one of four ways.
//
// Both keys ignore what a reader wouldn't notice, which is case, spacing and characters that don't
// show. They differ about what a reader can see but would read the same: a full-width letter, or a
// form such as the "²" of "m²".

import unicode

// This key is for telling the table's words apart, where a match gets the table refused. A
// difference that shows is enough, so "A1" and "Ａ1" can both be labels.
pub fn key_keeping_width(words: Str) -> Text {
  unicode.name_key(unicode.words(visible(words)).join(" "))
}

pub spec fn read_alike(words: Str, other: Str) -> Bool {
  key_keeping_width(words) == key_keeping_width(other)
}

// This key is for finding words that could mislead, which they do however they're typed. So "ｎot"
// is "not".
pub fn key_ignoring_width(words: Str) -> Text {
  if words.bytes.is_ascii() { return key_keeping_width(words) }
  key_keeping_width(unicode.nfkc(words))
}

// Leaves out the characters that don't show, such as a soft hyphen that came with pasted text.
pub fn visible(words: Str) -> Text {
  if words.bytes.is_ascii() { return words }
  Text.from_chars(words.chars.filter(char => not unicode.is_default_ignorable(char)))
}

// The usual way to split a key. A word has letters and digits, so "(missing)" has the word
// "missing", and the subject "line 1" isn't "line 2".
pub fn words_of(key: Str) -> List<Str> {
  var words = unicode.split_where(key, char => not is_in_word(char))
  words.retain(word => not word.is_empty())
  words
}

// Leaves out what's before a key's first word and after its last.
pub fn trimmed_to_words(key: Str) -> Str { unicode.trim_where(key, char => not is_in_word(char)) }

fn is_in_word(char: Char) -> Bool { unicode.is_letter(char) or unicode.is_digit(char) }

// Denials are found among these words. An apostrophe of any style stays inside its word, since
// "isn't" denies and "isn" doesn't.
pub fn any_word_with_apostrophes(key: Str, is_wanted: fn(Str) -> Bool) -> Bool {
  straight = key.replace("’", "'").replace("‘", "'").replace("ʼ", "'")
  unicode
    .split_where(straight, char => not is_in_word(char) and char != '\'')
    .any(word => is_wanted(word.trim_chars("'")))
}

// Joiners are found among these words. A digit ends one, since "1or2" still has an "or". They don't
// come from a key, which would hide an "or" that follows a zero-width space. So the caller splits
// the words as they're typed, and then again when they're `undisguised`.
pub fn letter_runs(words: Str) -> List<Str> {
  unicode.split_where(words, char => not unicode.is_letter(char))
}

// Leaves out what doesn't show, and turns full-width forms into the usual ones.
pub fn undisguised(words: Str) -> Text { unicode.nfkc(visible(words)) }

// The word that a phrase begins with. A placeholder or a sign, such as ">=", is a word here too,
// since a phrase can have one in place of a verb.
pub fn first_word(key: Str) -> Str {
  (up_to_space, _) = key.cut(' ')
  (word, _) = unicode.split_prefix_where(up_to_space, char => {
    char is '\'' | '’' | '-' or not unicode.is_punctuation_or_symbol(char)
  })

  if word.is_empty() { up_to_space } else { word }
}
