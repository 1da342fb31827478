// Verses and ranges of verses, and the check that a book has them.

import ./problem { Problem }

pub data Verse {
  chapter: Int,
  number: Int,
  // The letters that pick out parts of the verse, as in 12a or 4bc. It's empty for a whole verse.
  parts: Text = "",
}

// Everything from one verse to another, inclusive. A single verse is both its first and its last.
pub data Range { first: Verse, last: Verse }

// A book's shape is the number of verses in each of its chapters, starting with chapter 1.
pub spec fn has_verse(lengths: [Int], verse: Verse) -> Bool {
  1 <= verse.chapter <= lengths.size and 1 <= verse.number <= lengths[verse.chapter - 1]
}

// Both ends are in the book, and the last isn't an earlier verse than the first.
pub spec fn has_range(lengths: [Int], range: Range) -> Bool {
  has_verse(lengths, range.first)
    and has_verse(lengths, range.last)
    and range.first.chapter <= range.last.chapter
    and (range.first.chapter < range.last.chapter or range.first.number <= range.last.number)
}

pub fn chapter_length(lengths: [Int], chapter: Int) -> Int fails Problem {
  claim succeeds == (1 <= chapter <= lengths.size)
  claim if succeeds { result == lengths[chapter - 1] }

  if not (1 <= chapter <= lengths.size) { fail Problem.no_such_chapter(chapter) }
  lengths[chapter - 1]
}

pub fn check_range(lengths: [Int], range: Range) fails Problem {
  claim if succeeds { has_range(lengths, range) }

  // A range that exists is only refused if it runs backwards through the parts of one verse.
  claim if fails and has_range(lengths, range) {
    range.first.chapter == range.last.chapter
      and range.first.number == range.last.number
      and range.first.parts != range.last.parts
  }

  check_verse(lengths, range.first)
  check_verse(lengths, range.last)
  if range.first != range.last and not range.first.is_before(range.last) { fail Problem.backwards }
}

fn check_verse(lengths: [Int], verse: Verse) fails Problem {
  if not (1 <= verse.number <= chapter_length(lengths, verse.chapter)) {
    fail Problem.no_such_verse(verse.chapter, verse.number)
  }
}

// Whether all of this verse, or of its chosen parts, comes before all of the other.
pub fn Verse.is_before(self, other: Verse) -> Bool {
  if @chapter != other.chapter { return @chapter < other.chapter }
  if @number != other.number { return @number < other.number }
  @parts.bytes.last() is some(own) and other.parts.bytes.first() is some(next) and own < next
}

pub fn Range.is_whole_chapters(self, lengths: [Int]) -> Bool {
  @first.number == 1
    and @first.parts.is_empty()
    and 1 <= @last.chapter <= lengths.size
    and @last.number == lengths[@last.chapter - 1]
    and @last.parts.is_empty()
}
