// Types a reading's verses in each style, and lists them plainly, for the generated tests to share.

import /src/references { Passage }
import /src/sample
import /src/verses { Range }

pub table Style | divider: Str | separator: Str | dash: Str {
  american      | ":"          | ", "           | "-"
  cramped       | ":"          | ","            | "—"
  british       | "."          | ", "           | "–"
  german        | ","          | "."            | "-"
  italian       | ","          | ". "           | " – "
  spoken        | " vv. "      | " and "        | " to "
}

pub table Parts | letters: Str {
  whole         | ""
  first         | "a"
  later         | "bc"
  gapped        | "ace"
}

// A range is drawn as a start and a length, counted in verses from the start of its book, or from
// the end of the range before if it's near.
pub data Draw { start: u16, length: u8, is_near: Bool, first_parts: Parts, last_parts: Parts }

// A chapter, a verse and its parts.
pub type Place = (Int, Int, Text)

pub fn every_verse(book: Int) -> List<Place> {
  var places = List<Place>()
  for index, length in sample.books[book].chapter_lengths {
    for verse in 1..=length { places.push((index + 1, verse, "")) }
  }

  places
}

// Returns the drawn reading as a volunteer would type it, and each verse that's to be read.
pub fn typed_reading(book: Int, draws: [Draw], style: Style) -> (Text, List<Place>) {
  verses = every_verse(book)
  var text = "", to_read = List<Place>(), chapter = 0, end = 0
  for draw in draws {
    start = (if draw.is_near { end + Int(draw.start) % 4 } else { Int(draw.start) }) % verses.size
    end = min(start + Int(draw.length) % 40, verses.size - 1)
    var places = copy verses[start..end + 1]
    places[end - start].2 = draw.last_parts.letters
    places[0].2 = draw.first_parts.letters
    (first, last) = (places[0], places[end - start])

    if chapter > 0 {
      text.add(if first.0 == chapter { style.separator } else { "; " })
    }

    if first.0 != chapter { text.add("{first.0}{style.divider}") }
    text.add("{first.1}{first.2}")
    if end > start { text.add(style.dash) }
    if last.0 != first.0 { text.add("{last.0}{style.divider}") }
    if end > start { text.add("{last.1}{last.2}") }
    chapter = last.0

    // All of verse 2 is read in "1, 2a-3", which joins as 1-3.
    if first.2 == "a" and end > start and to_read.last() == (first.0, first.1 - 1, "") {
      places[0].2 = ""
    }

    to_read.append(places)
  }

  (text, to_read)
}

// A plain model of joining, for ranges of whole verses.
pub fn joined(ranges: [Range]) -> List<Range> {
  var left = copy ranges
  for at in reverse 1..ranges.size {
    (before, next) = (left[at - 1], left[at])
    if (next.first.chapter, next.first.number) == (before.last.chapter, before.last.number + 1)
        and next.is_optional == before.is_optional {
      left[at - 1] = Range { ..before, last: next.last }
      _ = left.remove(at)
    }
  }

  left
}

pub fn verses_read(passage: Passage) -> List<Place> {
  verses = every_verse(passage.book)
  var places = List<Place>()
  for range in passage.ranges {
    first = (range.first.chapter, range.first.number)
    last = (range.last.chapter, range.last.number)
    var inside = verses.filter(place => first <= (place.0, place.1) and (place.0, place.1) <= last)
    inside[inside.size - 1].2 = range.last.parts
    inside[0].2 = range.first.parts
    places.append(inside)
  }

  places
}
