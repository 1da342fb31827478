// Types generated readings in each style, and compares what's found with a plain list of verses.

import random
import /scripture { Reader }
import /src/references { Passage, Reference }
import /src/sample

const reader = Reader.new(sample.books) catch _ { panic("the sample table is refused") }

table Style | divider: Str | separator: Str | dash: Str {
  american  | ":"          | ", "           | "-"
  cramped   | ":"          | ","            | "—"
  british   | "."          | ", "           | "–"
  german    | ","          | "."            | "-"
  italian   | ","          | ". "           | " – "
  spoken    | " vv. "      | " and "        | " to "
}

table Parts | letters: Str {
  whole     | ""
  first     | "a"
  later     | "bc"
  gapped    | "ace"
}

// A range is drawn as a start and a length, counted in verses from the start of its book, or from
// the end of the range before if it's near.
data Draw { start: u16, length: u8, is_near: Bool, first_parts: Parts, last_parts: Parts }

// A chapter, a verse and its parts.
type Place = (Int, Int, Text)

fn every_verse(book: Int) -> List<Place> {
  var places = List<Place>()
  for index, length in sample.books[book].chapter_lengths {
    for verse in 1..=length { places.push((index + 1, verse, "")) }
  }

  places
}

// Returns the drawn reading as a volunteer would type it, and each verse that's to be read.
fn typed_reading(book: Int, draws: [Draw], style: Style) -> (Text, List<Place>) {
  verses = every_verse(book)
  var text = "", to_read = List<Place>(), chapter = 0, end = 0
  for draw in draws {
    start = (if draw.is_near { end + Int(draw.start) % 4 } else { Int(draw.start) }) % verses.size
    end = min(start + Int(draw.length) % 40, verses.size - 1)
    var places = copy verses[start..end + 1]
    places[end - start].2 = draw.last_parts.letters
    places[0].2 = draw.first_parts.letters
    (first, last) = (places[0], places[end - start])

    if chapter > 0 {
      text.add(if first.0 == chapter { style.separator } else { "; " })
    }

    if first.0 != chapter { text.add("{first.0}{style.divider}") }
    text.add("{first.1}{first.2}")
    if end > start { text.add(style.dash) }
    if last.0 != first.0 { text.add("{last.0}{style.divider}") }
    if end > start { text.add("{last.1}{last.2}") }
    chapter = last.0
    to_read.append(places)
  }

  (text, to_read)
}

fn verses_read(passage: Passage) -> List<Place> {
  verses = every_verse(passage.book)
  var places = List<Place>()
  for range in passage.ranges {
    first = (range.first.chapter, range.first.number)
    last = (range.last.chapter, range.last.number)
    var inside = verses.filter(place => first <= (place.0, place.1) and (place.0, place.1) <= last)
    inside[inside.size - 1].2 = range.last.parts
    inside[0].2 = range.first.parts
    places.append(inside)
  }

  places
}

fn only_passage(text: Str) -> Passage {
  [Reference { outcome: :passage(passage), .. }] =
    reader.find(text) else panic("not one passage: {text}")
  passage
}

test "a reading in any style gives its verses in order, and so does its citation" (
  pick: u8,
  first: Draw,
  others: List<Draw>,
  style: Style,
) {
  book = Int(pick) % sample.books.size
  (typed, to_read) = typed_reading(book, [first] + others.first_items(8), style)
  name = sample.books[book].aliases.last() else sample.books[book].name
  notice = "Today: {name} {typed}. Amen."

  passage = only_passage(notice)
  expect passage.book == book
  expect verses_read(passage) == to_read
  expect reader.rewrite(notice).text == "Today: {passage.citation}. Amen."
  expect only_passage(passage.citation) == passage
}

const names: List<Text> = [
  "Mt ", "Ps ", "Jude ", "Jn", "John ", "Jhn ", "Cor ", "Phil ", "AM ", "Am ", "Gen. ",
]

const numbers: List<Text> = ["1", "2", "3", "6", "12", "23", "23:1-6", "1:1", "1,2"]

const scraps: List<Text> = names + numbers + [
  "I ", "a", "b", "f", "end", "am", ":", ": ", ",", ", ", ".", ". ", ";", "; ", "-",
  " – ", " and ", " or ", " ", "\n", "(", ")", "/", "é", " May ", " hymns", "v", "@",
  " St", " letter of", " Revelation to",
]

fn expect_safe_rewrite(notice: Str) {
  found = reader.find(notice)
  rewritten = reader.rewrite(notice)
  expect reader.find(rewritten.text).map(each => each.outcome) == found.map(each => each.outcome)

  // Working from the end keeps the earlier positions true.
  var expected: Text = notice
  for reference in reverse rewritten.references {
    :passage(passage) = reference.outcome else continue
    expect only_passage(passage.citation) == passage
    expected = "{expected[..reference.start]}{passage.citation}{expected[reference.end..]}"
  }

  expect rewritten.text == expected
}

test "a jumble of scraps reads the same once it's rewritten" (seed: u64) {
  var rng = random.new(seed), notice = ""
  for _ in 0..60 {
    if rng.below(5) == 0 { notice.add(" {try rng.choice(names)}") }
    if rng.below(2) == 0 { notice.add(try rng.choice(numbers)) }
    notice.add(try rng.choice(scraps))
  }

  expect_safe_rewrite(notice)
}

test "any text reads the same once it's rewritten" (before: Text, after: Text) {
  expect_safe_rewrite("{before} Mt 5,1{after}")
}
