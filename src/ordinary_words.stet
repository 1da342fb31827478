// Turns away the words that fit a book's name, but are more likely to be something else.
//
// Those of `is_unlisted_word` and `is_lettered_verse` are no heading at all, so the reference
// before them keeps its last number. Those of `is_ordinary_word` and `is_am_of_time` are headings
// that start no mention, since it takes the text around them to tell.

import unicode
import ./canon { Canon }
import ./lexing { first_char, skip_spaces, split_digits, split_word }
import ./names { Name }
import ./prose

// These would start Tobit and Thessalonians, as in "9:00 TO 11:15" or "1. The 5:15 bus".
table CommonWord | is_word_after_number: Bool {
  to             | false
  the            | true
}

// Whether a word is too common to be taken for a book that the table lacks.
pub fn is_common_word(word: Str) -> Bool { CommonWord.from_name(word.lower_ascii()) is not none }

// Whether a name's key is a common word, and the table doesn't list that very name.
pub fn is_unlisted_word(canon: Canon, key: Str) -> Bool {
  word = skip_spaces(split_digits(key).1)
  common = CommonWord.from_name(word) else return false
  (key == word or common.is_word_after_number) and not canon.lists(key)
}

// As in 2c, which would start 2 Corinthians, unless the table lists it. `text` starts with the
// name.
pub fn is_lettered_verse(canon: Canon, name: Name, text: Str) -> Bool {
  (digits, letters) = split_digits(text[..text.size - name.rest.size])
  not digits.is_empty()
    and letters.bytes.all(letter => letter is 'a'..='f')
    and not canon.lists(name.key())
}

// As in "the service is 10:30" or "Mar 5, 12 and 19". A longer name that's listed needs no capital
// if a colon follows its chapter.
pub fn is_ordinary_word(name: Name, is_listed: Bool, has_colon: fn() -> Bool) -> Bool {
  if name.number is not none { return false }
  word = name.words[0]
  if first_char(word) is some(c) and unicode.is_lower(c) {
    return not (is_listed and word.char_count() > 3 and has_colon())
  }

  prose.is_month(word) and not is_listed and not has_colon()
}

// Whether the text starts with the AM of a time, whose hour and any minutes end the text before it.
pub fn is_am_of_time(before: Str, text: Str) -> Bool {
  text.starts_with("AM") and split_word(text).0 == "AM" and prose.ends_with_hour(before)
}
