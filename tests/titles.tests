// Heads readings as a lectionary would, knowing which book each title means, and checks that none
// is given as a passage of another.

import /scripture { Reader }
import /src/canon { Book }
import /src/sample
import ./readings { Style }
import ./tables { sample_reader }

// Some sites list more books than the sample does, and some list a saint's name with its "St".
const site_tables: List<List<Book>> = [
  sample.books,
  sample.books + [book("Revelation"), book("Lamentations"), book("Jeremiah", ["Jer"])],
  [book("John", ["St John", "Jn"]), book("1 Jn"), book("Jude"), book("Luke")],
  [book("Peter"), book("2 Peter"), book("Mark"), book("Jeremiah")],
]

fn book(name: Str, aliases: [Text] = []) -> Book {
  Book { name, aliases, chapter_lengths: List.filled(5, 20) }
}

// The words before a name, and the book that the two mean together.
table Heading    | title: Str                           | name: Str  | means: Str {
  first_letter   | "A reading from the first letter of" | "John"     | "1 John"
  second_epistle | "Second Epistle of"                  | "Jn"       | "2 John"
  third_letter   | "3rd letter of"                      | "Jhn"      | "3 John"
  only_epistle   | "The Epistle of"                     | "Joh"      | "1 John"
  peter          | "The first letter of"                | "Peter"    | "1 Peter"
  digit          | "1 St"                               | "John"     | "1 John"
  dotted         | "2. St."                             | "Jn."      | "2 John"
  roman          | "III Saint"                          | "John"     | "3 John"
  ordinal        | "2nd St"                             | "Jhn"      | "2 John"
  worded         | "First Saint"                        | "Peter"    | "1 Peter"
  revelation     | "The Revelation to"                  | "John"     | "Revelation"
  apocalypse     | "Apocalypse of"                      | "Jn"       | "Revelation"
  lamentations   | "The Lamentations of"                | "Jeremiah" | "Lamentations"
  gospel         | "The holy Gospel according to"       | "John"     | "John"
  first_reading  | "First reading:"                     | "Jn"       | "John"
  numbered_item  | "Reading 1 St"                       | "Luke"     | "Luke"
  jude           | "A reading from the letter of"       | "Jude"     | "Jude"
}

const saints: List<Text> = ["", "St ", "St. ", "St.", "Saint "]
const spaces: List<Text> = [" ", "  ", "\u{a0}"]

const befores: List<Text> = [
  "", "(", "Today: ", "1. ", "Mk 1:1-3; ", "Mk 1:1, ", "Mk 2\n", "Mk 2 or ",
]

const verses: List<Text> = [
  "1:1-3", "1,2-4.9", "1.1-3 or 1.1-2", "chapter 1, verse 2", "1:9 (or 1:8)",
]

data Draw { books: u8, before: u8, saint: u8, space: u8, case: u8, verses: u8 }

fn pick(choices: [Text], number: u8) -> Text { choices[Int(number) % choices.size] }

fn typed_reading(heading: Heading, draw: Draw) -> Text {
  has_saint = ["St", "Saint"].any(word => heading.title.contains(word))
  title = "{heading.title} {if has_saint { "" } else { pick(saints, draw.saint) }}"
  cased = pick([title, title.upper_ascii(), title.lower_ascii()], draw.case)
  "{cased}{heading.name} {pick(verses, draw.verses)}".replace(" ", pick(spaces, draw.space))
}

test "a reading is never given as a book that its title doesn't mean" (draw: Draw) {
  heading = each(Heading.all)
  books = site_tables[Int(draw.books) % site_tables.size]
  reader = Reader.new(books)
  before = pick(befores, draw.before)
  reading = typed_reading(heading, draw)
  notice = "{before}{reading}"
  found = reader.find(notice)

  // What stands before the reading means what it would by itself.
  earlier = reader.find(before)
  expect found.first_items(earlier.size) == earlier
  references = found[earlier.size..]

  // The name by itself shows whether the table knows it, and which book it would be taken for.
  bare = reader.find("{heading.name} {pick(verses, draw.verses)}")
  expect references.size == bare.size
  for index, reference in references {
    :passage(passage) = bare[index].outcome else panic("the name alone is flagged")
    if books[passage.book].name == heading.means {
      expect reference.outcome == :passage(passage)
    } else {
      expect reference.outcome is :flagged(_)
      expect reader.rewrite(notice).text.ends_with(reading)
    }
  }
}

test "a letter isn't given as the Gospel, however tightly it follows a later verse" (
  pick: u8,
  first: readings.Draw,
  others: List<readings.Draw>,
  style: Style,
) {
  earlier = Int(pick) % sample.books.size
  (typed, to_read) = readings.typed_reading(earlier, [first] + others.first_items(2), style)
  joint = each("-", "—", style.separator)
  (title, number) = each(("1", 1), ("2", 2), ("1st", 1), ("1 St", 1), ("2nd Saint", 2))

  // Then the number could be the reading's next verse.
  if to_read[to_read.size - 1].1 < number { return }

  notice = "{sample.books[earlier].name} {typed}{joint}{title} John 1:3"
  found = sample_reader.find(notice)
  expect found[found.size - 1].end == notice.size

  // A dash and the same book again make one range.
  if found.size == 1 and sample.books[earlier].name == "{number} John" { return }

  [_, letter] = found else panic("not two references: {notice}")
  if letter.outcome is :passage(passage) { expect passage.citation == "{number} John 1:3" }
}
