// Reads one mention of scripture: a name that fits some book, and the numbers after it.

import ./canon { Canon }
import ./lexing { skip_spaces, starts_with_digit }
import ./names { Name, read_name }
import ./notation { read_ranges }
import ./numbers { Run, read_run }
import ./problem { Problem }
import ./verses { Range }

pub data Mention { books: List<Size>, run: Run }

// What a mention means: a book, by its place in the table, and its verses in reading order.
pub data Selection { book: Size, ranges: List<Range> }

// A name that fits some books, and the text from the number that follows it.
data Heading { name: Name, books: List<Size>, numbers: Str }

// Reads the mention that the text starts with.
pub fn read_mention(canon: Canon, text: Str) -> Mention? {
  heading = try read_heading(canon, text)
  run = try read_run(heading.numbers, next => read_heading(canon, next) is not none)
  Mention { books: heading.books, run }
}

pub fn Mention.selection(self, canon: Canon) -> Selection fails Problem {
  [book] = @books else fail Problem.ambiguous_book(@books.map(book => canon.books[book].name))
  if @run.has_choice { fail :choice_of_verses }
  Selection { book, ranges: read_ranges(@run.steps, canon.books[book].chapter_lengths) }
}

fn read_heading(canon: Canon, text: Str) -> Heading? {
  // There's room for one more word, which may be "chapter".
  var name = try read_name(text, canon.max_words + 1)
  numbers = skip_spaces(name.rest.trim_prefix("."))
  if not starts_with_digit(numbers) { return none }

  // The whole name is tried first, since 1 Ch is a book.
  var books = canon.books_fitting(name)
  if books.is_empty()
      and name.words.pop() is some(last)
      and is_chapter_word(last)
      and not name.words.is_empty() {
    books = canon.books_fitting(name)
  }

  if books.is_empty() { none } else { Heading { name, books, numbers } }
}

fn is_chapter_word(word: Str) -> Bool {
  word.lower_ascii() is "ch" | "chap" | "chapter" | "chapters"
}
