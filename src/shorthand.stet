// Turns the items of a shorthand list, as in 5:1-3, 7, 9b-6:2, into ranges that name their
// chapters in full.

import ./problem { Problem }
import ./verses { Range, Verse, chapter_length, check_range, has_range }

// A number as it was typed. With no chapter before it, it may be a chapter itself.
pub data Point { chapter: Int?, number: Int, parts: Text = "" }

// How far an item reaches from its start.
pub type Extent =
  | alone
  | to(Point)
  // 3a-c
  | to_parts(Text)
  // 29-end, or with a chapter, 29-2:end
  | to_end(Int?)
  // 3f
  | to_next

pub data Item { start: Point, extent: Extent = :alone, is_optional: Bool = false }

// Returns a range for each item. `chapter` is the one that's carried into the list. While there's
// none, a bare number is a whole chapter.
pub fn resolve(items: [Item], chapter: Int?, lengths: [Int]) -> List<Range> fails Problem {
  claim if succeeds { result.size == items.size }
  claim if succeeds {
    every range in result { has_range(lengths, range) }
  }

  claim if succeeds { are_as_typed(items, chapter, result, lengths) }
  claim if fails problem { problem.is_of_numbers() }

  var ranges = List<Range>(), carried = chapter
  for done, item in items {
    invariant ranges.size == done and carried == carried_into(items, done, chapter, ranges)
    invariant are_as_typed(items, chapter, ranges, lengths)

    range = resolve_item(item, carried, lengths)
    check_range(lengths, range)
    if carried is not none or item.names_a_chapter() { carried = range.last.chapter }
    ranges.push(range)
  }

  ranges
}

// Each range is what its item says, in the chapter that was last named.
pub spec fn are_as_typed(items: [Item], chapter: Int?, ranges: [Range], lengths: [Int]) -> Bool {
  ranges.size <= items.size and every at in 0..ranges.size {
    is_as_typed(items[at], carried_into(items, at, chapter, ranges), ranges[at], lengths)
  }
}

// No chapter is carried while a list has had only whole chapters.
pub spec fn carried_into(items: [Item], at: Int, chapter: Int?, ranges: [Range]) -> Int? {
  has_verses = chapter is not none
    or any index, item in items { index < at and item.names_a_chapter() }
  if has_verses { carried_to(at, chapter, ranges) } else { none }
}

pub spec fn carried_to(at: Int, chapter: Int?, ranges: [Range]) -> Int? {
  if 0 < at <= ranges.size { ranges[at - 1].last.chapter } else { chapter }
}

pub spec fn is_as_typed(item: Item, carried: Int?, range: Range, lengths: [Int]) -> Bool {
  if range.is_optional != item.is_optional { return false }
  if (item.start.chapter else carried) is none { return is_from_chapter(item, range, lengths) }
  (first, last) = (range.first, range.last)
  is_at(item.start, carried, first) and match item.extent {
    :alone => last == first
    :to(point) => is_at(point, first.chapter, last)
    :to_parts(parts) =>
      last.chapter == first.chapter and last.number == first.number and last.parts == parts
    :to_end(chapter) => ends_chapter(chapter else first.chapter, last, lengths)
    :to_next =>
      last.chapter == first.chapter and last.number == first.number + 1 and last.parts == ""
  }
}

spec fn is_from_chapter(item: Item, range: Range, lengths: [Int]) -> Bool {
  (chapter, first, last) = (item.start.number, range.first, range.last)
  is_at_start = first.chapter == chapter and first.number == 1 and first.parts == ""
  is_at_start and item.start.parts == "" and match item.extent {
    :alone => ends_chapter(chapter, last, lengths)
    :to(point) if point.chapter is not none => is_at(point, none, last)
    :to(point) => point.parts == "" and ends_chapter(point.number, last, lengths)
    :to_end(some(other)) => ends_chapter(other, last, lengths)
    :to_next => ends_chapter(chapter + 1, last, lengths)
    :to_parts(_) | :to_end(none) => false
  }
}

pub spec fn ends_chapter(chapter: Int, verse: Verse, lengths: [Int]) -> Bool {
  verse.chapter == chapter and lengths.get(chapter - 1) == verse.number and verse.parts == ""
}

pub spec fn is_at(point: Point, carried: Int?, verse: Verse) -> Bool {
  (point.chapter else carried) == verse.chapter
    and point.number == verse.number
    and point.parts == verse.parts
}

// Whether the item has a chapter and a verse, at either end.
pub fn Item.names_a_chapter(self) -> Bool {
  match @extent {
    :to(Point { chapter: some(_), .. }) | :to_end(some(_)) => true
    else => @start.chapter is not none
  }
}

fn resolve_item(item: Item, carried: Int?, lengths: [Int]) -> Range fails Problem {
  chapter = item.start.chapter else carried else return from_chapter(item, lengths)
  first = item.start.verse_in(chapter)
  last = match item.extent {
    :alone => first
    :to(point) => point.verse_in(point.chapter else chapter)
    :to_parts(parts) => Verse { ..first, parts }
    :to_end(other) => last_verse(other else chapter, lengths)
    :to_next => Verse { chapter, number: first.number.checked_add(1) else fail :unreadable }
  }

  Range { first, last, is_optional: item.is_optional }
}

// Resolves an item that starts with a whole chapter. A chapter has no lettered parts.
fn from_chapter(item: Item, lengths: [Int]) -> Range fails Problem {
  if not item.start.parts.is_empty() { fail :unreadable }
  last = match item.extent {
    :alone => last_verse(item.start.number, lengths)
    :to(point) if point.chapter is some(chapter) => point.verse_in(chapter)
    :to(point) if point.parts.is_empty() => last_verse(point.number, lengths)
    :to_end(some(chapter)) => last_verse(chapter, lengths)
    :to_next => last_verse(item.start.number.checked_add(1) else fail :unreadable, lengths)
    :to(_) | :to_parts(_) | :to_end(none) => fail :unreadable
  }

  first = Verse { chapter: item.start.number, number: 1 }
  Range { first, last, is_optional: item.is_optional }
}

fn Point.verse_in(self, chapter: Int) -> Verse { Verse { chapter, number: @number, parts: @parts } }

fn last_verse(chapter: Int, lengths: [Int]) -> Verse fails Problem {
  Verse { chapter, number: chapter_length(lengths, chapter) }
}
