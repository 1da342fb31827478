// The site's table of books, and which of them a typed name fits.

import ./names { Name, read_name }
import ./psalms { Numbering, psalm_count }
import ./verses { Range, has_range }

pub data Book {
  // The name that citations use, such as "1 Corinthians" or "1 Cor".
  name: Text,
  // Other names and abbreviations that mean this book.
  aliases: List<Text>,
  // The number of verses in each chapter, starting with chapter 1.
  chapter_lengths: List<Int>,
  // For the book of psalms, "hebrew" or "greek". It's empty if the table doesn't say.
  numbering: Text = "",
}

pub fn Book.psalm_numbering(self) -> Numbering? { Numbering.from_name(@numbering.lower_ascii()) }

pub fn Book.may_be_psalms(self) -> Bool { @chapter_lengths.size >= psalm_count }

// Each case holds the name or the alias at fault.
pub type TableError =
  | unreadable_name(Text)
  | shared_name(Text)
  | no_verses(Text)
  | unknown_numbering(Text)
  | too_few_psalms(Text)

TableError is Shown {
  fn text(self) -> Text {
    match self {
      :unreadable_name(name) => "\"{name}\" can't be read as a book's name"
      :shared_name(name) => "\"{name}\" is one book's name, and is listed for another too"
      :no_verses(name) => "\"{name}\" has no chapters, or a chapter with no verses"
      :unknown_numbering(name) => "\"{name}\" has a numbering that's neither hebrew nor greek"
      :too_few_psalms(name) => "\"{name}\" has a numbering, but fewer than {psalm_count} chapters"
    }
  }
}

pub type Canon {
  pub readonly books: List<Book>,
  // One for each name and alias.
  pub readonly spellings: List<Spelling>,
  // The most words in any of them.
  pub readonly max_words: Int,
}
  claim every spelling in @spellings { spelling.book < @books.size }

pub spec fn Canon.has_verses(self, book: Size, ranges: [Range]) -> Bool {
  book < @books.size and every range in ranges { has_range(@books[book].chapter_lengths, range) }
}

// A key fits the books that list it. If none does, two or more characters fit each book that has a
// name or an alias which starts with them.
pub spec fn Canon.fits(self, key: Str, book: Size) -> Bool {
  is_listed = any spelling in @spellings { spelling.key == key }
  any spelling in @spellings {
    spelling.book == book
      and if is_listed {
        spelling.key == key
      } else {
        key.char_count() >= 2 and spelling.key.starts_with(key)
      }
  }
}

pub spec fn Canon.fits_only(self, key: Str, books: [Size]) -> Bool {
  every book: Size {
    if @fits(key, book) { books.has(book) }
  }
}

// The canon has these books, and is searched by their names and aliases and no others.
pub spec fn Canon.is_made_of(self, books: [Book]) -> Bool {
  @books == books and are_spelled(books, books.size, @spellings) and are_from(books, @spellings)
}

spec fn are_spelled(books: [Book], count: Size, spellings: [Spelling]) -> Bool {
  every index, book in books {
    if index < count { are_listed(index, [book.name] + book.aliases, spellings) }
  }
}

spec fn are_listed(book: Size, names: [Text], spellings: [Spelling]) -> Bool {
  every name in names {
    read_spelling(book, name) is some(spelling) and spellings.has(spelling)
  }
}

spec fn are_from(books: [Book], spellings: [Spelling]) -> Bool {
  every spelling in spellings {
    books.get(spelling.book) is some(book)
      and any name in [book.name] + book.aliases { read_spelling(spelling.book, name) == spelling }
  }
}

pub data Spelling {
  book: Size,
  key: Text,
  key_without_number: Text,
  is_number_dotted: Bool,
  word_count: Size,
}

pub fn Canon.new(books: [Book]) -> Canon fails TableError {
  claim if succeeds { result.is_made_of(books) }

  var spellings = List<Spelling>(), max_words = 0
  for index, book in books {
    if book.chapter_lengths.is_empty() or book.chapter_lengths.any(length => length < 1) {
      fail :no_verses(book.name)
    }

    if not book.numbering.is_empty() {
      if book.psalm_numbering() is none { fail :unknown_numbering(book.name) }
      if not book.may_be_psalms() { fail :too_few_psalms(book.name) }
    }

    names = [book.name] + book.aliases
    for at, text in names {
      invariant are_spelled(books, index, spellings) and are_from(books, spellings)
      invariant are_listed(index, names[..at], spellings)

      spelling = read_spelling(index, text) else fail :unreadable_name(text)
      max_words = max(max_words, spelling.word_count)
      spellings.push(spelling)
    }
  }

  canon = Canon { books, spellings, max_words }

  // Two books may share an alias. But a citation with a shared name couldn't be read back.
  for book in books {
    if canon.books_listed_as(listed_name(book.name).key()).size > 1 { fail :shared_name(book.name) }
  }

  canon
}

fn read_spelling(book: Size, text: Str) -> Spelling? {
  name = listed_name(text) catch _ { return none }
  Spelling {
    book,
    key: name.key(),
    key_without_number: name.key_without_number(),
    is_number_dotted: name.is_number_dotted,
    word_count: name.words.size,
  }
}

fn listed_name(text: Str) -> Name fails TableError {
  if read_name(text, text.size) is some(name) and name.rest is "" | "." { return name }
  fail :unreadable_name(text)
}

// Returns every book that a typed name could mean, by their places in the table.
pub fn Canon.books_fitting(self, name: Name) -> List<Size> {
  claim @fits_only(name.key(), result)

  key = name.key()
  var books = @books_named(key)
  if name.number is none and books.is_empty() { return @books_lacking_number(key) }
  for book in @rival_books(name, books.is_empty()) { books.push_unique(book) }
  books
}

// What the table lists comes first. Failing that, a key may be the start of any name or alias.
pub fn Canon.books_named(self, key: Str) -> List<Size> {
  // No book that the key fits is left out, so none is picked over another.
  claim @fits_only(key, result)
  claim every book in result { @fits(key, book) }

  listed = @books_listed_as(key)

  // A single letter is too often an initial or a word.
  if not listed.is_empty() or key.char_count() < 2 { return listed }
  @books_where(spelling => spelling.key.starts_with(key))
}

// A name that lacks its number, such as Cor, is only ever flagged, so it has to fit two books.
fn Canon.books_lacking_number(self, key: Str) -> List<Size> {
  books = @books_where(spelling => spelling.key_without_number.starts_with(key))
  if books.size > 1 and key.char_count() > 1 { books } else { [] }
}

// Returns the other books that a name could mean, where its number may or may not belong to it.
fn Canon.rival_books(self, name: Name, is_unknown: Bool) -> List<Size> {
  number = name.number else return []

  // 1. John may be the first item of a list, unless the table writes its own numbers that way.
  could_be_item = name.is_number_dotted and not @spellings.any(each => each.is_number_dotted)
  if not is_unknown {
    return if could_be_item { @books_named(name.key_without_number()) } else { [] }
  }

  // 1 Jhn may be 1 John, though the table only lists Jhn for John.
  unnumbered = @books_named(name.key_without_number())
  numbered = @spellings
    .filter(spelling => unnumbered.has(spelling.book))
    .flat_map(spelling => @books_listed_as("{number} {spelling.key}"))

  if numbered.is_empty() { [] } else { numbered + unnumbered }
}

pub fn Canon.lists(self, key: Str) -> Bool { @spellings.any(spelling => spelling.key == key) }

// Whether any of these books has more than one chapter.
pub fn Canon.has_chapters(self, books: [Size]) -> Bool {
  books.any(book => @books[book].chapter_lengths.size > 1)
}

// Whether the table also lists one of a book's names with a number before it.
pub fn Canon.has_numbered_namesake(self, book: Size) -> Bool {
  @spellings.any(
    own => own.book == book
      and @spellings.any(other => other.key_without_number == own.key and other.key != own.key)
  )
}

pub fn Canon.books_listed_as(self, key: Str) -> List<Size> {
  @books_where(spelling => spelling.key == key)
}

fn Canon.books_where(self, fits: fn(Spelling) -> Bool) -> List<Size> {
  claim every spelling in @spellings {
    if fits(spelling) { result.has(spelling.book) }
  }

  claim every book in result {
    any spelling in @spellings { spelling.book == book and fits(spelling) }
  }

  var books = List<Size>()
  for spelling in @spellings {
    if fits(spelling) { books.push_unique(spelling.book) }
  }

  books
}
