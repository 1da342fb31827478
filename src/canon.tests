import ./sample

fn fitting(key: Str) -> List<Text> {
  canon = Canon.new(sample.books)
  canon.books_fitting(key).map(book => canon.books[book].name)
}

fn book(name: Str, aliases: [Text] = [], chapter_lengths: [Int] = [9]) -> Book {
  Book { name, aliases, chapter_lengths }
}

expect fitting("mt") == ["Matthew"]
expect fitting("matth") == ["Matthew"]
expect fitting("song of sol") == ["Song of Songs"]
expect fitting("phil") == ["Philippians", "Philemon"]
expect fitting("jud") == ["Judges", "Jude"]
expect fitting("cor") == ["1 Corinthians", "2 Corinthians"]
expect fitting("john") == ["John"]
expect fitting("room") == [] and fitting("g") == []

test "the table settles an abbreviation by listing it for one book" {
  expect Canon.new([book("Philippians", ["Phil"]), book("Philemon")]).books_fitting("phil") == [0]
}

test "an abbreviation that's listed for two books fits both" {
  expect Canon.new([book("John", ["Jn"]), book("Jonah", ["Jn."])]).books_fitting("jn") == [0, 1]
}

test "a missing number is never filled in" {
  expect Canon.new([book("1 Corinthians")]).books_fitting("cor") == []
}

test "a table that can't be used is refused" {
  expect Canon.new([book("John"), book("Jonah", ["JOHN"])]) fails :shared_name("John")
  expect Canon.new([book("John"), book("John")]) fails :shared_name("John")
  expect Canon.new([book("")]) fails :unreadable_name("")
  expect Canon.new([book("Esther", ["Est (Gk)"])]) fails :unreadable_name("Est (Gk)")
  expect Canon.new([book("Jude", [], [])]) fails :no_verses("Jude")
  expect Canon.new([book("Ruth", [], [22, 0])]) fails :no_verses("Ruth")
}
