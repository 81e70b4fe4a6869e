// Turns the words of a phrase table into a form that can be searched.

import unicode
import ./phrases { reading_key }

// Full-width letters count as the usual ones, as they do in a joiner.
pub fn key_of(words: Str) -> Text { reading_key(unicode.nfkc(words)) }

pub fn words_of(key: Str) -> List<Str> {
  var words = unicode.split_where(key, char => not is_in_word(char))
  words.retain(word => not word.is_empty())
  words
}

pub fn is_in_word(char: Char) -> Bool { unicode.is_letter(char) or unicode.is_digit(char) }
