// Reads the name before a reference's numbers, and looks it up in the table.

import ./canon { Canon }
import ./lexing { skip_spaces, starts_with_digit }
import ./names { Name, read_name, read_name_after }
import ./numbers { starts_with_optional_verses }
import ./ordinary_words { is_lettered_verse, is_unlisted_word }
import ./titles { Title }
import ./wording { Label, read_label }

// A name that fits some books, the text from its start, and the text from the number after it.
pub data Heading {
  name: Name,
  key: Text,
  books: List<Size>,
  text: Str,
  numbers: Str,
  // The word that may stand between a name and its numbers.
  chapter_word: Label?,
}

pub fn read_heading(canon: Canon, text: Str) -> Heading? {
  claim if result is some(heading) { heading.text == text and heading.numbers.size <= text.size }
  claim if result is some(heading) { canon.fits_only(heading.key, heading.books) }

  name = try read_name(text, most_words(canon))
  numbers = try skip_to_numbers(name.rest)
  look_up(canon, name, text, numbers)
}

// Reads a heading whose book's number stands somewhere else.
pub fn read_heading_after(canon: Canon, number: Int, text: Str) -> Heading? {
  name = try read_name_after(number, text, most_words(canon))
  numbers = try skip_to_numbers(name.rest)
  look_up(canon, name, text, numbers)
}

// Reads a text that's just a name, as the heading that it would be if numbers followed.
pub fn read_lone_name(canon: Canon, text: Str) -> Heading? {
  name = try read_name(text, most_words(canon))
  if name.rest.is_empty() { look_up(canon, name, text, numbers: "") } else { none }
}

// There's room for one more word than the table's names have, which may be "chapter".
fn most_words(canon: Canon) -> Int { canon.max_words + 1 }

fn skip_to_numbers(after_name: Str) -> Str? {
  numbers = skip_spaces(after_name.trim_prefix("."))
  if starts_with_digit(numbers) or starts_with_optional_verses(numbers) { numbers } else { none }
}

fn look_up(canon: Canon, take name: Name, text: Str, numbers: Str) -> Heading? {
  if is_lettered_verse(canon, name, text) { return none }

  // The whole name is tried first, since 1 Ch is a book.
  var books = canon.books_fitting(name), chapter_word: Label? = none
  if books.is_empty() and name.words.pop() is some(last) and not name.words.is_empty() {
    chapter_word = read_label(last.lower_ascii())
    if chapter_word is none | some(:verse) { return none }
    books = canon.books_fitting(name)
  }

  if books.is_empty() { return none }

  key = name.key()
  if is_unlisted_word(canon, key) { return none }
  Heading { name, key, books, text, numbers, chapter_word }
}

// Whether a title may mean another book than the name that it ends with.
pub fn may_mean_other_book(canon: Canon, title: Title, heading: Heading) -> Bool {
  not title.means_numbered_book
    or (heading.name.number is none
      and heading.books.any(book => canon.has_numbered_namesake(book)))
}
