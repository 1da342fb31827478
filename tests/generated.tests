// Types generated readings in each style, and compares what's found with a plain list of verses.

import random
import /scripture { Reader }
import /src/canon { Book }
import /src/references { Passage, Reference }
import /src/sample
import ./readings { Draw, Style, every_verse, typed_reading, verses_read }
import ./tables { sample_reader }

fn only_passage(reader: Reader, text: Str) -> Passage {
  [Reference { outcome: :passage(passage), .. }] =
    reader.find(text) else panic("not one passage: {text}")
  passage
}

test "a reading in any style gives its verses in order, and so does its citation" (
  pick: u8,
  first: Draw,
  others: List<Draw>,
  style: Style,
) {
  book = Int(pick) % sample.books.size
  (typed, to_read) = typed_reading(book, [first] + others.first_items(8), style)
  name = sample.books[book].aliases.last() else sample.books[book].name
  notice = "Today: {name} {typed}. Amen."

  passage = only_passage(sample_reader, notice)
  expect passage.book == book
  expect verses_read(passage) == to_read
  expect sample_reader.rewrite(notice).text == "Today: {passage.citation}. Amen."
  expect only_passage(sample_reader, passage.citation) == passage
}

test "a list of chapters is given as just those chapters, or is flagged" (
  pick: u8,
  first: u8,
  others: List<u8>,
) {
  book = Int(pick) % sample.books.size
  count = sample.books[book].chapter_lengths.size
  chapters = ([first] + others.first_items(min(3, count - 1))).map(each => 1 + Int(each) % count)
  word = if chapters.size > 1 { "chapters" } else { each("chapter", "Ch.") }
  joint = each(", ", ",", "; ", " and ")
  text = "{sample.books[book].name} {word} {chapters.map(each => "{each}").join(joint)}"

  [Reference { outcome, .. }] = sample_reader.find(text) else panic("not one reference: {text}")
  if outcome is :passage(passage) {
    expect verses_read(passage)
      == chapters.flat_map(chapter => every_verse(book).filter(place => place.0 == chapter))
  } else {
    expect count == 1 or (chapters.size > 1 and joint.starts_with(","))
  }
}

const joints: List<Text> = [", ", "; ", ". ", " - ", " and ", " to ", ",\n", ";\r\n  "]

// What a notice may go on with.
const sequels: List<Text> = [
  "10am",
  "9 and 11 am",
  "8, 9.30 & 11am",
  "9 to 11am",
  "9—11am",
  "17:00 - 18:30 Mass",
  "18:30 Mass",
  "10:30 Sung Mass",
  "6.15 Evensong",
  "7 January",
  "7-14 January",
  "7 and 14 Feb",
  "7 January 10:30",
  "7 January 18:30 Mass",
  "End of Mass",
  "end the service",
  "End-Times study",
]

const items: List<Text> = ["2. Psalm 23", "3) the peace", "4.\t“Abide”", "2. 1 John 3", "5 Creed"]

test "a reading gains nothing from the words after it, and a rewrite leaves them alone" (
  pick: u8,
  first: Draw,
  others: List<Draw>,
  style: Style,
  seed: u64,
) {
  var rng = random.new(seed)
  joint = pick_from(edit rng, joints)
  sequel = pick_from(edit rng, if joint.has('\n') { sequels + items } else { sequels })
  book = Int(pick) % sample.books.size
  (typed, to_read) = typed_reading(book, [first] + others.first_items(2), style)
  reading = "{sample.books[book].name} {typed}"
  notice = "{reading}{joint}{sequel}"

  reference = sample_reader.find(notice)[0]
  expect reference.start == 0
  if reference.outcome is :passage(passage) {
    expect reference.end == reading.size and verses_read(passage) == to_read
  }

  expect sample_reader.rewrite(notice).text.ends_with("{joint}{sequel}")
}

const names: List<Text> = [
  "Mt ", "Ps ", "Jude ", "Jn", "John ", "Jhn ", "Cor ", "Phil ", "AM ", "Am ", "Gen. ", "1 Jn ",
]

const numbers: List<Text> = ["1", "2", "3", "6", "12", "23", "23:1-6", "1:1", "1,2", "22"]

const scraps: List<Text> = numbers + [
  "I ", "a", "b", "f", "end", "am", ":", ": ", ",", ", ", ".", ". ", ";", "; ", "-",
  " – ", " and ", " or ", " ", "\n", "(", ")", "/", "é", " May ", " hymns", "v", "@",
  " St", " letter of", " Revelation to", "[", "]", "(23)", " (7-9)", "[2:3-4]", " or 1-3", "7:30",
]

fn expect_safe_rewrite(reader: Reader, notice: Str) {
  found = reader.find(notice)
  rewritten = reader.rewrite(notice)
  expect reader.find(rewritten.text).map(each => each.outcome) == found.map(each => each.outcome)

  // Working from the end keeps the earlier positions true.
  var expected: Text = notice
  for reference in reverse rewritten.references {
    :passage(passage) = reference.outcome else continue
    expect only_passage(reader, passage.citation) == passage
    expected = "{expected[..reference.start]}{passage.citation}{expected[reference.end..]}"
  }

  expect rewritten.text == expected
}

fn jumble(edit rng: random.Rng, book_names: [Text]) -> Text {
  all_scraps = book_names + scraps
  var notice = ""
  for _ in 0..60 {
    if rng.below(5) == 0 { notice.add(" {pick_from(edit rng, book_names)}") }
    if rng.below(2) == 0 { notice.add(pick_from(edit rng, numbers)) }
    notice.add(pick_from(edit rng, all_scraps))
  }

  notice
}

fn pick_from(edit rng: random.Rng, choices: [Text]) -> Text { choices[rng.below(choices.size)] }

test "a jumble of scraps reads the same once it's rewritten" (seed: u64) {
  var rng = random.new(seed)
  expect_safe_rewrite(sample_reader, jumble(edit rng, names))
}

// Each of these could be taken for something else that a notice or a citation has in it.
const awkward_names: List<Text> = [
  "A", "Ab", "1 A", "2 B", "1 Ab", "Am", "And", "Ch", "1 Ch", "End", "F", "I", "1 I", "V", "Mar",
  "May", "Mass", "Or", "St", "1 St", "John", "St John", "1. John", "2 John", "Letter of John", "To",
  "1 Th",
]

test "a jumble reads the same with any table that's accepted" (seed: u64) {
  var rng = random.new(seed), books = List<Book>()
  for _ in 0..4 {
    book = Book {
      name: pick_from(edit rng, awkward_names),
      aliases: [pick_from(edit rng, awkward_names)],
      chapter_lengths: List.filled(1 + 11 * rng.below(3), 1 + 11 * rng.below(3)),
    }

    _ = Reader.new(books + [book]) catch _ { continue }
    books.push(book)
  }

  typed_names = books.flat_map(book => [book.name] + book.aliases).map(name => "{name} ")
  expect_safe_rewrite(Reader.new(books), jumble(edit rng, typed_names + ["John "]))
}

test "any text reads the same once it's rewritten" (before: Text, after: Text) {
  expect_safe_rewrite(sample_reader, "{before} Mt 5,1{after}")
}
