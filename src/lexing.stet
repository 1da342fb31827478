// The smallest pieces of a notice. Each function looks at the start of the text that's left.

import unicode

// Whether `rest` is what's left of a text, once some or none of it has been read.
pub spec fn is_rest(rest: [u8], text: [u8]) -> Bool {
  rest.size <= text.size and text[text.size - rest.size..] == rest
}

// Whether `rest` has none of the digits that the text starts with.
pub fn is_past_number(rest: Str, text: Str) -> Bool { rest.size <= split_digits(text).1.size }

// An accent that was typed as a character of its own belongs to its word.
pub fn is_letter(c: Char) -> Bool {
  unicode.is_letter(c) or unicode.category(c) is :nonspacing_mark | :spacing_mark
}

// A no-break or thin space counts, and so do the invisible marks that word processors leave. A tab
// or a line break doesn't, since it sets two things apart.
pub fn is_space(c: Char) -> Bool { unicode.category(c) is :space_separator | :format }

pub fn starts_with_letter(text: Str) -> Bool { first_char(text) is some(c) and is_letter(c) }

pub fn starts_with_digit(text: Str) -> Bool { text.get(0) is some(byte) and byte.is_digit() }

pub fn first_char(text: Str) -> Char? { (try text.bytes.decode_char(0)).0 }

// Returns the letters at the start of the text, if there are any, and what follows them.
pub fn split_word(text: Str) -> (Str, Str) {
  claim is_rest(result.1, text) and result.0.size + result.1.size == text.size

  unicode.split_prefix_where(text, is_letter)
}

pub fn split_digits(text: Str) -> (Str, Str) {
  claim is_rest(result.1, text) and result.0.size + result.1.size == text.size
  claim if starts_with_digit(text) { result.1.size < text.size }

  unicode.split_prefix_where(text, c => c.is_digit())
}

pub fn skip_spaces(text: Str) -> Str {
  claim is_rest(result, text)

  unicode.split_prefix_where(text, is_space).1
}

// Skips tabs too.
pub fn skip_blanks(text: Str) -> Str {
  claim is_rest(result, text)

  unicode.split_prefix_where(text, c => is_space(c) or c == '\t').1
}

// Skips what no name can be found in the middle of: an address, a word, or a number such as the
// 7/1 of "7/1 John 3". Failing those, it skips one character.
pub fn skip_token(text: Str) -> Str {
  claim is_rest(result, text) and (text.is_empty() or result.size < text.size)

  // It never skips the start of a word.
  claim every at in 1..text.size - result.size { not is_blank_at(text, at - 1) }

  if ["://", "www.", "@"].any(start => text.starts_with(start)) {
    return unicode.split_prefix_where(text, c => not c.is_space() and not is_space(c)).1
  }

  (token, rest) = unicode.split_prefix_where(text, c => is_letter(c) or c.is_digit())
  if token.is_empty() and first_char(text) is some(c) { return text[c.utf8_size()..] }
  has_more_digits = starts_with_digit(token)
    and rest.get(0) is some(':' | '.' | '/')
    and starts_with_digit(rest[1..])
  if has_more_digits { split_digits(rest[1..]).1 } else { rest }
}

pub spec fn is_blank_at(text: [u8], at: Int) -> Bool {
  text.get(at) is some(' ' | '\t' | '\r' | '\n')
}
