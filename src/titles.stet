// Recognizes the titles that end in one book's name and may mean another, as "the first letter of
// Saint John" does.

import ./lexing { is_past_number, is_rest, skip_blanks, skip_spaces, split_word }
import ./names { read_ordinal }

pub data Title {
  // It can only mean a numbered book of the same name, as 1 John is of John.
  means_numbered_book: Bool,
  // Each place where the name could start, since a table may list it with its "St" or without.
  names: List<Str>,
}

// What the numbers and the nouns below can start with.
const first_bytes = ascii_set("1234IiFfSsTtLlEeRrAa")

// Reads the title that the text starts with, up to its name. Its words are unfinished without the
// name, so even a tab doesn't set them apart from it.
pub fn read_title(text: Str) -> Title? {
  claim if result is some(title) {
    every name in title.names { is_rest(name, text) and is_past_number(name, text) }
  }

  // This is asked at every token of a notice, so most are turned away by their first byte.
  if not first_bytes.has(try text.get(0)) { return none }

  if read_ordinal(text) is some((number, after_number)) {
    return read_title_after(number, skip_spaces(after_number.trim_prefix(".")))
  }

  (noun, after_noun) = split_word(text)
  means_numbered_book = match noun.lower_ascii() {
    "letter" | "epistle" => true
    "revelation" | "apocalypse" | "lamentations" => false
    else => return none
  }

  (link, after_link) = split_word(skip_blanks(after_noun))
  match link.lower_ascii() {
    "of" => {}
    "to" if not means_numbered_book => {}
    else => return none
  }

  rest = skip_blanks(after_link)
  var title = Title { means_numbered_book, names: [rest] }
  if skip_saint(rest) is some(name) { title.names.push(name) }
  title
}

// Reads the rest of a title such as "1 St John", whose number has been read.
pub fn read_title_after(number: Int, text: Str) -> Title? {
  if number is not 1..=4 { return none }
  Title { means_numbered_book: true, names: [text, try skip_saint(text)] }
}

pub fn skip_saint(text: Str) -> Str? {
  claim if result is some(rest) { is_rest(rest, text) }

  (word, rest) = split_word(text)
  match word.lower_ascii() {
    "st" => skip_blanks(rest.trim_prefix("."))
    "saint" => skip_blanks(rest)
    else => none
  }
}
