// The site's table of books, and which of them a typed name fits.

import ./names { Name, read_name }
import ./verses { Range, has_range }

pub data Book {
  // The name that citations use, such as "1 Corinthians" or "1 Cor".
  name: Text,
  // Other names and abbreviations that mean this book.
  aliases: List<Text>,
  // The number of verses in each chapter, starting with chapter 1.
  chapter_lengths: List<Int>,
}

// Each case holds the name or the alias at fault.
pub type TableError = unreadable_name(Text) | shared_name(Text) | no_verses(Text)

TableError is Shown {
  fn text(self) -> Text {
    match self {
      :unreadable_name(name) => "\"{name}\" can't be read as a book's name"
      :shared_name(name) => "\"{name}\" is one book's name, and is listed for another too"
      :no_verses(name) => "\"{name}\" has no chapters, or a chapter with no verses"
    }
  }
}

pub type Canon {
  pub readonly books: List<Book>,
  // One for each name and alias.
  pub readonly spellings: List<Spelling>,
  // The most words in any of them.
  pub readonly max_words: Int,
}
  claim every spelling in @spellings { spelling.book < @books.size }

pub spec fn Canon.has_verses(self, book: Size, ranges: [Range]) -> Bool {
  book < @books.size and every range in ranges { has_range(@books[book].chapter_lengths, range) }
}

pub data Spelling { book: Size, key: Text, key_without_number: Text, is_number_dotted: Bool }

pub fn Canon.new(books: [Book]) -> Canon fails TableError {
  claim if succeeds { result.books == books }

  var spellings = List<Spelling>(), max_words = 0
  for index, book in books {
    if book.chapter_lengths.is_empty() or book.chapter_lengths.any(length => length < 1) {
      fail :no_verses(book.name)
    }

    for text in [book.name] + book.aliases {
      name = listed_name(text)
      max_words = max(max_words, name.words.size)
      spellings.push(Spelling {
        book: index,
        key: name.key(),
        key_without_number: name.key_without_number(),
        is_number_dotted: name.is_number_dotted,
      })
    }
  }

  canon = Canon { books, spellings, max_words }

  // Two books may share an alias. But a citation with a shared name couldn't be read back.
  for book in books {
    if canon.books_listed_as(listed_name(book.name).key()).size > 1 { fail :shared_name(book.name) }
  }

  canon
}

fn listed_name(text: Str) -> Name fails TableError {
  if read_name(text, text.size) is some(name) and name.rest is "" | "." { return name }
  fail :unreadable_name(text)
}

// Returns every book that a typed name could mean, by their places in the table.
pub fn Canon.books_fitting(self, name: Name) -> List<Size> {
  claim every book in @books_named(name.key()) { result.has(book) }

  var books = @books_named(name.key())
  if name.number is none and books.is_empty() { return @books_lacking_number(name.key()) }
  for book in @rival_books(name, books.is_empty()) { books.push_unique(book) }
  books
}

// What the table lists comes first. Failing that, a key may be the start of any name or alias.
pub fn Canon.books_named(self, key: Str) -> List<Size> {
  // No book that the key fits is left out, so none is picked over another.
  spec is_listed = any spelling in @spellings { spelling.key == key }

  claim every spelling in @spellings {
    if spelling.key == key { result.has(spelling.book) }
  }

  claim if not is_listed and key.char_count() >= 2 {
    every spelling in @spellings {
      if spelling.key.starts_with(key) { result.has(spelling.book) }
    }
  }

  claim every book in result {
    any spelling in @spellings { spelling.book == book and spelling.key.starts_with(key) }
  }

  listed = @books_listed_as(key)

  // A single letter is too often an initial or a word.
  if not listed.is_empty() or key.char_count() < 2 { return listed }
  @books_where(spelling => spelling.key.starts_with(key))
}

// A name that lacks its number, such as Cor, is only ever flagged, so it has to fit two books.
fn Canon.books_lacking_number(self, key: Str) -> List<Size> {
  books = @books_where(spelling => spelling.key_without_number.starts_with(key))
  if books.size > 1 and key.char_count() > 1 { books } else { [] }
}

// Returns the other books that a name could mean, where its number may or may not belong to it.
fn Canon.rival_books(self, name: Name, is_unknown: Bool) -> List<Size> {
  number = name.number else return []

  // 1. John may be the first item of a list, unless the table writes its own numbers that way.
  could_be_item = name.is_number_dotted and not @spellings.any(each => each.is_number_dotted)
  if not is_unknown {
    return if could_be_item { @books_named(name.key_without_number()) } else { [] }
  }

  // 1 Jhn may be 1 John, though the table only lists Jhn for John.
  unnumbered = @books_named(name.key_without_number())
  numbered = @spellings
    .filter(spelling => unnumbered.has(spelling.book))
    .flat_map(spelling => @books_listed_as("{number} {spelling.key}"))

  if numbered.is_empty() { [] } else { numbered + unnumbered }
}

pub fn Canon.lists(self, name: Name) -> Bool { not @books_listed_as(name.key()).is_empty() }

// Whether the table also lists one of a book's names with a number before it.
pub fn Canon.has_numbered_namesake(self, book: Size) -> Bool {
  @spellings.any(
    own => own.book == book
      and @spellings.any(other => other.key_without_number == own.key and other.key != own.key)
  )
}

pub fn Canon.books_listed_as(self, key: Str) -> List<Size> {
  @books_where(spelling => spelling.key == key)
}

fn Canon.books_where(self, fits: fn(Spelling) -> Bool) -> List<Size> {
  var books = List<Size>()
  for spelling in @spellings {
    if fits(spelling) { books.push_unique(spelling.book) }
  }

  books
}
