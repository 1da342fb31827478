// Reads the words that spell a reading out, as in "verse 29 to the end of the chapter".

import ./lexing { skip_spaces, split_word, starts_with_digit }

// What the word before a number calls it.
pub type Label = verse | chapter | chapters

pub table read_label(word: Str) -> Label? {
  "v" or "vv" or "vs" or "verse" or "verses" => :verse
  "ch" or "chap" or "chapter"                => :chapter
  "chapters"                                 => :chapters
  else                                       => none
}

// Splits off a label, if the text starts with one and it has a number after it.
pub fn split_label(text: Str) -> (Label?, Str) {
  claim result.1.size <= text.size

  (word, after_word) = split_word(text)
  number = skip_spaces(after_word.trim_prefix("."))
  label = read_label(word.lower_ascii())
  if label is not none and starts_with_digit(number) { (label, number) } else { (none, text) }
}

// Skips a word for verses, if the text starts with one and it has a number after it.
pub fn skip_verse_label(text: Str) -> Str {
  claim result.size <= text.size

  (label, number) = split_label(text)
  if label is some(:verse) { number } else { text }
}

// Skips "the end" or "the end of the chapter".
pub fn skip_the_end(text: Str) -> Str? {
  claim if result is some(rest) { rest.size <= text.size }

  after_end = try skip_words(text, "the end")
  rest = skip_words(after_end, "of the chapter") else return after_end

  // "The end of the chapter 2" is another chapter's.
  if starts_with_digit(skip_spaces(rest)) { after_end } else { rest }
}

// Skips these words, in any case of letters.
pub fn skip_words(text: Str, words: Str) -> Str? {
  from text
  claim if result is some(rest) { rest.size <= text.size }

  var rest = text
  for expected in words.words() {
    (word, after) = split_word(skip_spaces(rest))
    if not word.equals_no_case_ascii(expected) { return none }
    rest = after
  }

  rest
}
