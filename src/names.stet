// Reads words that may be a book's name, and reduces the ways of typing one name to one key.

import unicode
import ./lexing {
  is_past_number, is_rest, skip_blanks, skip_spaces, skip_token, split_digits, split_word,
  starts_with_letter,
}

pub data Name {
  // This is the 1 of 1 John, however it was typed.
  number: Int?,
  // The number is followed by a full stop, as the number of an item in a list would be.
  is_number_dotted: Bool,
  words: List<Str>,
  // What follows the last word.
  rest: Str,
}

// Reads a number, if there is one, and all the words after it. Returns none if there are no words
// or too many.
pub fn read_name(text: Str, max_words: Int) -> Name? {
  claim if result is some(name) { name.rest.size <= text.size }

  var name = Name { number: none, is_number_dotted: false, words: [], rest: text }
  if read_ordinal(text) is some((number, after)) {
    first_word = skip_spaces(after.trim_prefix("."))
    if starts_with_letter(first_word) {
      name.number = number
      name.is_number_dotted = after.starts_with(".")
      name.rest = first_word
    }
  }

  read_words(name, max_words)
}

// Reads a name whose number stands somewhere else, such as on the line before.
pub fn read_name_after(number: Int, text: Str, max_words: Int) -> Name? {
  read_words(Name { number, is_number_dotted: false, words: [], rest: text }, max_words)
}

fn read_words(take name: Name, max_words: Int) -> Name? {
  var next = name.rest
  while starts_with_letter(next) {
    if name.words.size >= max_words { return none }
    (word, after) = split_word(next)
    name.words.push(word)
    name.rest = after
    next = skip_gap(after)
  }

  if name.words.is_empty() { none } else { name }
}

// Case, dots and spacing don't count, so "1Cor", "I COR" and "1st cor" all give "1 cor".
pub fn Name.key(self) -> Text {
  if @number is some(number) { "{number} {@key_without_number()}" } else { @key_without_number() }
}

pub fn Name.key_without_number(self) -> Text { unicode.name_key(@words.join(" ")) }

// Reads a number in any of the ways that a book's is typed, and returns what follows it too.
pub fn read_ordinal(text: Str) -> (Int, Str)? {
  claim if result is some((_, rest)) { is_rest(rest, text) and is_past_number(rest, text) }

  (digits, after_digits) = split_digits(text)
  (word, after_word) = split_word(after_digits)
  if digits.is_empty() { return (try ordinal_value(word.lower_ascii()), after_word) }

  // The suffix has to suit the number, since 1Th is a book.
  has_suffix = "{digits}{word.lower_ascii()}" is "1st" | "2nd" | "3rd" | "4th"
  (try digits.to_int(), if has_suffix { after_word } else { after_digits })
}

// Returns the book's number that ends the line before, if the text ends where a line starts.
pub fn read_wrapped_ordinal(text: Str) -> Int? {
  (above, indent) = text.cut_last('\n')
  if not skip_blanks(try indent).is_empty() { return none }

  // It goes by tokens, since the 1 of 21 or of 7/1 is no book's.
  var rest = (above.cut_last('\n').1 else above).trim_suffix("\r")
  while not rest.is_empty() {
    if read_ordinal(rest) is some((number, after)) and skip_blanks(after.trim_prefix(".")) == "" {
      return number
    }

    rest = skip_token(rest)
  }

  none
}

table ordinal_value(word: Str) -> Int? {
  "i" or "first"   => 1
  "ii" or "second" => 2
  "iii" or "third" => 3
  "iv" or "fourth" => 4
  else             => none
}

// Skips what may stand between two words of one name.
fn skip_gap(text: Str) -> Str {
  text.strip_prefix("-")
    else text.strip_prefix("'")
    else text.strip_prefix("’")
    else skip_spaces(text.trim_prefix("."))
}
