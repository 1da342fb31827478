import ./sample

fn fitting(typed: Str, books: [Book] = sample.books) -> List<Text> {
  canon = Canon.new(books)
  canon.books_fitting(listed_name(typed)).map(book => canon.books[book].name)
}

fn book(name: Str, aliases: [Text] = [], chapter_lengths: [Int] = [9]) -> Book {
  Book { name, aliases, chapter_lengths }
}

expect fitting("mt") == ["Matthew"]
expect fitting("matth") == ["Matthew"]
expect fitting("song of sol") == ["Song of Songs"]
expect fitting("phil") == ["Philippians", "Philemon"]
expect fitting("jud") == ["Judges", "Jude"]
expect fitting("cor") == ["1 Corinthians", "2 Corinthians"]
expect fitting("john") == ["John"]
expect fitting("room") == [] and fitting("g") == [] and fitting("c") == []

test "the table settles an abbreviation by listing it for one book" {
  expect fitting("phil", [book("Philippians", ["Phil"]), book("Philemon")]) == ["Philippians"]
}

test "an abbreviation that's listed for two books fits both" {
  expect fitting("jn", [book("John", ["Jn"]), book("Jonah", ["Jn."])]) == ["John", "Jonah"]
}

test "a missing number is never filled in" { expect fitting("cor", [book("1 Corinthians")]) == [] }

test "a number that may not belong to the name makes it fit two books" {
  expect fitting(each("1. John", "1 Jhn")) == ["1 John", "John"]
  expect fitting("1. Cor") == ["1 Corinthians"]
  expect fitting("1. Joh", [book("Johannes"), book("1. Johannes")]) == ["1. Johannes"]
  expect fitting("1 Mt") == []
}

test "a table that can't be used is refused" {
  expect Canon.new([book("John"), book("Jonah", ["JOHN"])]) fails :shared_name("John")
  expect Canon.new([book("John"), book("John")]) fails :shared_name("John")
  expect Canon.new([book("")]) fails :unreadable_name("")
  expect Canon.new([book("Esther", ["Est (Gk)"])]) fails :unreadable_name("Est (Gk)")
  expect Canon.new([book("Jude", [], [])]) fails :no_verses("Jude")
  expect Canon.new([book("Ruth", [], [22, 0])]) fails :no_verses("Ruth")
}

expect Canon.new([book("Ruth", [], [1])]) succeeds

test "only a book of 150 chapters or more may have a numbering, which is Hebrew or Greek" {
  (count, numbering) = (each(1, 149, 150, 151), each("", "hebrew", "Greek", "latin", " greek"))
  books = [Book { ..book("Psalm", [], List.filled(count, 9)), numbering }]
  if numbering is "latin" | " greek" {
    expect Canon.new(books) fails :unknown_numbering("Psalm")
  } else if numbering != "" and count < 150 {
    expect Canon.new(books) fails :too_few_psalms("Psalm")
  } else {
    expect Canon.new(books) succeeds
  }
}
