// Verses and ranges of verses, and the check that a book has them.

import ./problem { Problem }

pub data Verse {
  chapter: Int,
  number: Int,
  // The letters that pick out parts of the verse, as in 12a or 4bc. It's empty for a whole verse.
  parts: Text = "",
}

// Everything from one verse to another, inclusive. A single verse is both its first and its last.
pub data Range { first: Verse, last: Verse, is_optional: Bool = false }

// A book's shape is the number of verses in each of its chapters, starting with chapter 1.
pub spec fn has_verse(lengths: [Int], verse: Verse) -> Bool {
  1 <= verse.chapter <= lengths.size and 1 <= verse.number <= lengths[verse.chapter - 1]
}

pub spec fn has_range(lengths: [Int], range: Range) -> Bool {
  has_verse(lengths, range.first) and has_verse(lengths, range.last) and runs_forwards(range)
}

// Unless its ends are the same, the first is read before the last.
pub spec fn runs_forwards(range: Range) -> Bool {
  range.first == range.last or precedes(range.first, range.last)
}

// Inside one verse, one half has to end before the other starts. So 16a precedes 16b, but neither
// 16ab nor the whole of 16 does.
spec fn precedes(first: Verse, last: Verse) -> Bool {
  if first.chapter != last.chapter { return first.chapter < last.chapter }
  if first.number != last.number { return first.number < last.number }
  first.parts != "" and last.parts != "" and first.parts[first.parts.size - 1] < last.parts[0]
}

pub fn chapter_length(lengths: [Int], chapter: Int) -> Int fails Problem {
  claim succeeds == (1 <= chapter <= lengths.size)
  claim if succeeds { result == lengths[chapter - 1] }

  if not (1 <= chapter <= lengths.size) { fail Problem.no_such_chapter(chapter) }
  lengths[chapter - 1]
}

pub fn check_range(lengths: [Int], range: Range) fails Problem {
  claim succeeds == has_range(lengths, range)

  check_verse(lengths, range.first)
  check_verse(lengths, range.last)
  if range.first != range.last and not range.first.is_before(range.last) { fail Problem.backwards }
}

fn check_verse(lengths: [Int], verse: Verse) fails Problem {
  if not (1 <= verse.number <= chapter_length(lengths, verse.chapter)) {
    fail Problem.no_such_verse(verse.chapter, verse.number)
  }
}

// Whether all of this verse, or of its chosen parts, comes before all of the other.
pub fn Verse.is_before(self, other: Verse) -> Bool {
  if @chapter != other.chapter { return @chapter < other.chapter }
  if @number != other.number { return @number < other.number }
  @parts.bytes.last() is some(own) and other.parts.bytes.first() is some(next) and own < next
}

pub fn Range.is_in_chapter(self, chapter: Int) -> Bool {
  @first.chapter == chapter and @last.chapter == chapter
}

// Whether it's that verse, or parts of it.
pub fn Range.is_in_verse(self, verse: Verse) -> Bool {
  @is_in_chapter(verse.chapter) and @first.number == verse.number and @last.number == verse.number
}

pub fn Range.is_whole_chapters(self, lengths: [Int]) -> Bool {
  @first.number == 1
    and @first.parts.is_empty()
    and 1 <= @last.chapter <= lengths.size
    and @last.number == lengths[@last.chapter - 1]
    and @last.parts.is_empty()
}
