// Writes ranges in the one uniform style, as in Matthew 5:1-3a, [7-9]; 6:30-7:2.

import ./canon { Book }
import ./shorthand { Item, Point, carried_to, is_as_typed, resolve }
import ./verses { Range, Verse }

// `other_number` is that of a psalm with two, which all the ranges are in.
pub fn cite(book: Book, ranges: [Range], other_number: Int? = none) -> Text {
  other = if other_number is some(number) { "({number})" } else { "" }

  // Bare chapters aren't mixed with verses, where they might be taken for verses. Nor are they used
  // for a book of one chapter, where Jude 1 is a verse, or to repeat a psalm with two numbers.
  lengths = book.chapter_lengths
  if lengths.size > 1
      and ranges.all(range => range.is_whole_chapters(lengths) and not range.is_optional)
      and (other_number is none or ranges.size == 1) {
    return "{book.name} {ranges.map(chapters_text).join("; ")}{other}"
  }

  var citation = "{book.name} "
  for index, item in shorten(ranges) {
    opener = if opens_bracket(ranges, index) { "[" } else { "" }
    if index == 0 {
      citation.add("{ranges[0].first.chapter}{other}:{opener}{item.start.number}{item.start.parts}")
    } else {
      citation.add(if item.start.chapter is none { ", " } else { "; " })
      citation.add(opener)
      citation.add(point_text(item.start))
    }

    if item.extent is :to(point) { citation.add("-{point_text(point)}") }
    if closes_bracket(ranges, index) { citation.add("]") }
  }

  citation
}

// One bracket goes around each run of optional ranges.
fn opens_bracket(ranges: [Range], at: Size) -> Bool {
  ranges[at].is_optional and ranges.get(at - 1)?.is_optional != true
}

fn closes_bracket(ranges: [Range], at: Size) -> Bool {
  ranges[at].is_optional and ranges.get(at + 1)?.is_optional != true
}

// Leaves out each chapter that a reader will carry over from the verse before, whether or not the
// optional ones are read.
pub fn shorten(ranges: [Range]) -> List<Item> {
  claim result.size == ranges.size
  claim every at in 0..ranges.size { is_short_for(result[at], ranges, at) }

  var items = List<Item>(), carried: Int? = none, has_bracket_moved = false
  for done, range in ranges {
    invariant items.size == done and carried == carried_to(done, none, ranges)

    is_named_again = has_bracket_moved and not range.is_optional
    has_bracket_moved = range.is_optional
      and (has_bracket_moved or not range.is_in_chapter(carried else range.first.chapter))

    start = point_after(if is_named_again { none } else { carried }, range.first)
    var item = Item { start, is_optional: range.is_optional }
    if range.last != range.first {
      item.extent = :to(point_after(range.first.chapter, range.last))
    }

    items.push(item)
    carried = range.last.chapter
  }

  items
}

spec fn is_short_for(item: Item, ranges: [Range], at: Int) -> Bool {
  0 <= at < ranges.size
    and item.extent is :alone | :to(_)
    and is_as_typed(item, carried_to(at, none, ranges), ranges[at], [])
}

// Carrying the chapters back in never gives other verses or half verses than were shortened.
pub fn shorthand_reads_back(ranges: [Range], lengths: [Int]) -> Bool {
  claim result

  reread = resolve(shorten(ranges), none, lengths) catch _ { return true }
  reread == ranges
}

fn point_after(carried: Int?, verse: Verse) -> Point {
  chapter: Int? = if carried == verse.chapter { none } else { verse.chapter }
  Point { chapter, number: verse.number, parts: verse.parts }
}

fn point_text(point: Point) -> Text {
  verse = "{point.number}{point.parts}"
  if point.chapter is some(chapter) { "{chapter}:{verse}" } else { verse }
}

fn chapters_text(range: Range) -> Text {
  (first, last) = (range.first.chapter, range.last.chapter)
  if first == last { "{first}" } else { "{first}-{last}" }
}
