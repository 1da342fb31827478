// Reads the words that spell a reading out, as in "verse 29 to the end of the chapter".

import ./lexing { skip_spaces, split_word, starts_with_digit }

// Skips "the end" or "the end of the chapter".
pub fn skip_the_end(text: Str) -> Str? {
  claim if result is some(rest) { rest.size <= text.size }

  after_end = try skip_words(text, "the end")
  rest = skip_words(after_end, "of the chapter") else return after_end

  // "The end of the chapter 2" is another chapter's.
  if starts_with_digit(skip_spaces(rest)) { after_end } else { rest }
}

// Skips these words, in any case of letters.
fn skip_words(text: Str, words: Str) -> Str? {
  from text
  claim if result is some(rest) { rest.size <= text.size }

  var rest = text
  for expected in words.words() {
    (word, after) = split_word(skip_spaces(rest))
    if not word.equals_no_case_ascii(expected) { return none }
    rest = after
  }

  rest
}
