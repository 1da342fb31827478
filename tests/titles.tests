// Heads readings as a lectionary would, and checks that none is given as a passage of the wrong
// book.

import /scripture { Reader }
import /src/canon { Book }
import /src/references { Reference }
import /src/sample
import ./helpers { found }
import ./readings { Style }
import ./tables { sample_reader }

const title_flag = "! the title may mean another book"

test "a name under a title that may mean another book is flagged, and left as typed" {
  (title, typed) = each(
    ("A reading from the first letter of Saint ", "John 3:1-3"),
    ("A READING FROM THE FIRST LETTER OF SAINT ", "JOHN 3:1-3"),
    ("The Revelation to ", "John 7:9-17"),
    ("Apocalypse of St ", "John 7,2-4.9-14"),
  )
  expect found("{title}{typed}") == ["{typed} {title_flag}"]
  expect sample_reader.rewrite("{title}{typed}").text == "{title}{typed}"
}

test "a title doesn't reach the next reference" {
  notice = "First Epistle of St. Jn 4,7-10; Gospel: Jn 15,9-17"
  expect found(notice) == ["Jn 4,7-10 {title_flag}", "Jn 15,9-17 = John 15:9-17"]
  expect sample_reader.rewrite(notice).text
    == "First Epistle of St. Jn 4,7-10; Gospel: John 15:9-17"
}

test "a title's flag is carried into a shorter form" {
  notice = "I St John 3.1-3 or 3.1-2"
  expect found(notice) == ["John 3.1-3 {title_flag}", "3.1-2 {title_flag}"]
  expect sample_reader.rewrite(notice).text == notice
}

test "a whole title that the table lists is read as its book" {
  revelation = Book {
    name: "Revelation",
    aliases: ["Revelation of John"],
    chapter_lengths: List.filled(7, 20),
  }

  rewritten = Reader.new(sample.books + [revelation]).rewrite("Revelation of John 7,9-17")
  expect rewritten.text == "Revelation 7:9-17"
  expect rewritten.references is [Reference { outcome: :passage(_), .. }]
}

test "any other title is read by the name that it ends with" {
  (title, typed, citation) = each(
    ("A reading from the holy Gospel according to St ", "John 3,1-3", "John 3:1-3"),
    ("The first letter of the apostle ", "John 3,1", "John 3:1"),
    ("First reading: ", "John 3,1-3", "John 3:1-3"),
    ("A reading from the letter of St ", "Jude 17, 20-25", "Jude 1:17, 20-25"),
    ("Reading 1 St ", "Luke 2,1", "Luke 2:1"),
    ("A reading from the letter of\n", "John 3,16", "John 3:16"),
  )
  expect found("{title}{typed}") == ["{typed} = {citation}"]
  expect sample_reader.rewrite("{title}{typed}").text == "{title}{citation}"
}

test "a title's number isn't a chapter or a verse of the reference before it" {
  expect found("Is 42:1-4{each("; ", ", ", " and ", " - ", "/")}1 St John 3:1-3")
    == ["Is 42:1-4 = Isaiah 42:1-4", "John 3:1-3 {title_flag}"]
}

test "a number that the reference before can't do without may still be a title's" {
  expect found("Psalm 1 St John 3:1") == ["Psalm 1 = Psalm 1", "John 3:1 {title_flag}"]
  expect found("Ps 1—1 St John 3:1")[1] == "John 3:1 {title_flag}"
  expect found("Ps 23—1 St John 3:1")
    == ["Ps 23—1 ! a range ends before it starts", "John 3:1 {title_flag}"]
}

test "a verse, a date or a hymn's number doesn't start a title" {
  before = each("Ps 23:1", "Ps 23,1", "Is 40:1-3", "Ps 23:1, 6", "7/1", "December 27", "Hymn 451")
  expect found("{before} St John 3,16").last() == "John 3,16 = John 3:16"
}

test "a verse isn't dropped for a church's name" {
  expect found("Ps 23:1, 2 {each("St John 10:30 Mass", "st john 3 times", "St John's")}")
    == ["Ps 23:1, 2 = Psalm 23:1-2"]
}

test "a title is still seen where the table lists a name with its saint" {
  saintly = Reader.new([
    Book { name: "John", aliases: ["St John"], chapter_lengths: [51] },
    Book { name: "1 John", aliases: [], chapter_lengths: [10] },
  ])
  (text, start) = each(("letter of St John 1:1", 10), ("letter of st John 1:1", 13))
  expect saintly.find(text) == [Reference { start, end: 21, outcome: :flagged(:ambiguous_title) }]
}

expect found("a revelation to mark 50 years") == []

expect sample_reader.find("letter of John 3:1-3 or 1-2")[1].outcome == :flagged(:ambiguous_title)

// Some sites list more books than the sample does, and some list a saint's name with its "St".
const site_tables: List<List<Book>> = [
  sample.books,
  sample.books + [book("Revelation"), book("Lamentations"), book("Jeremiah", ["Jer"])],
  [book("John", ["St John", "Jn"]), book("1 Jn"), book("Jude"), book("Luke")],
  [book("Peter"), book("2 Peter"), book("Mark"), book("Jeremiah")],
]

fn book(name: Str, aliases: [Text] = []) -> Book {
  Book { name, aliases, chapter_lengths: List.filled(5, 20) }
}

// The words before a name, and the book that the two mean together.
table Heading    | title: Str                           | name: Str  | means: Str {
  first_letter   | "A reading from the first letter of" | "John"     | "1 John"
  second_epistle | "Second Epistle of"                  | "Jn"       | "2 John"
  third_letter   | "3rd letter of"                      | "Jhn"      | "3 John"
  only_epistle   | "The Epistle of"                     | "Joh"      | "1 John"
  peter          | "The first letter of"                | "Peter"    | "1 Peter"
  digit          | "1 St"                               | "John"     | "1 John"
  dotted         | "2. St."                             | "Jn."      | "2 John"
  roman          | "III Saint"                          | "John"     | "3 John"
  ordinal        | "2nd St"                             | "Jhn"      | "2 John"
  worded         | "First Saint"                        | "Peter"    | "1 Peter"
  revelation     | "The Revelation to"                  | "John"     | "Revelation"
  apocalypse     | "Apocalypse of"                      | "Jn"       | "Revelation"
  lamentations   | "The Lamentations of"                | "Jeremiah" | "Lamentations"
  gospel         | "The holy Gospel according to"       | "John"     | "John"
  first_reading  | "First reading:"                     | "Jn"       | "John"
  numbered_item  | "Reading 1 St"                       | "Luke"     | "Luke"
  jude           | "A reading from the letter of"       | "Jude"     | "Jude"
}

const saints: List<Text> = ["", "St ", "St. ", "St.", "Saint "]
const spaces: List<Text> = [" ", "  ", "\u{a0}"]

const befores: List<Text> = [
  "", "(", "Today: ", "1. ", "Mk 1:1-3; ", "Mk 1:1, ", "Mk 2\n", "Mk 2 or ",
]

const verses: List<Text> = [
  "1:1-3", "1,2-4.9", "1.1-3 or 1.1-2", "chapter 1, verse 2", "1:9 (or 1:8)",
]

data Draw { books: u8, before: u8, saint: u8, space: u8, case: u8, verses: u8 }

fn pick(choices: [Text], number: u8) -> Text { choices[Int(number) % choices.size] }

fn typed_reading(heading: Heading, draw: Draw) -> Text {
  has_saint = ["St", "Saint"].any(word => heading.title.contains(word))
  title = "{heading.title} {if has_saint { "" } else { pick(saints, draw.saint) }}"
  cased = pick([title, title.upper_ascii(), title.lower_ascii()], draw.case)
  "{cased}{heading.name} {pick(verses, draw.verses)}".replace(" ", pick(spaces, draw.space))
}

test "a reading is never given as a book that its title doesn't mean" (draw: Draw) {
  heading = each(Heading.all)
  books = site_tables[Int(draw.books) % site_tables.size]
  reader = Reader.new(books)
  before = pick(befores, draw.before)
  reading = typed_reading(heading, draw)
  notice = "{before}{reading}"
  found = reader.find(notice)

  // What stands before the reading means what it would by itself.
  earlier = reader.find(before)
  expect found.first_items(earlier.size) == earlier
  references = found[earlier.size..]

  // The name by itself shows whether the table knows it, and which book it would be taken for.
  bare = reader.find("{heading.name} {pick(verses, draw.verses)}")
  expect references.size == bare.size
  for index, reference in references {
    :passage(passage) = bare[index].outcome else panic("the name alone is flagged")
    if books[passage.book].name == heading.means {
      expect reference.outcome == :passage(passage)
    } else {
      expect reference.outcome is :flagged(_)
      expect reader.rewrite(notice).text.ends_with(reading)
    }
  }
}

test "a letter isn't given as the Gospel, however tightly it follows a later verse" (
  pick: u8,
  first: readings.Draw,
  others: List<readings.Draw>,
  style: Style,
) {
  earlier = Int(pick) % sample.books.size
  (typed, to_read) = readings.typed_reading(earlier, [first] + others.first_items(2), style)
  joint = each("-", "—", style.separator)
  (title, number) = each(("1", 1), ("2", 2), ("1st", 1), ("1 St", 1), ("2nd Saint", 2))

  // Then the number could be the reading's next verse.
  if to_read[to_read.size - 1].1 < number { return }

  notice = "{sample.books[earlier].name} {typed}{joint}{title} John 1:3"
  found = sample_reader.find(notice)
  expect found[found.size - 1].end == notice.size

  // A dash and the same book again make one range.
  if found.size == 1 and sample.books[earlier].name == "{number} John" { return }

  [_, letter] = found else panic("not two references: {notice}")
  if letter.outcome is :passage(passage) { expect passage.citation == "{number} John 1:3" }
}
