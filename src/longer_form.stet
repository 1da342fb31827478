// Sums up a reading's chapters and verses, for the shorter forms after it to be compared with.

import ./notation { read_ranges }
import ./numbers { Mark, Run, Step }
import ./verses { Range }

// Its size depends on the book and not on the reading, since any number of forms may follow that.
pub type LongerForm {
  chapters: Set<Int> = Set(),
  // From each verse that starts a stretch of some chapter, the furthest verse that one reaches.
  stretches: Map<Int, Int> = Map(),
  // The mark after its chapter, or a colon if it has none.
  pub readonly mark: Mark = Mark { joint: :colon, is_spaced: false },
  // Its only chapter, if it's a passage that was typed with verses.
  pub readonly chapter: Int? = none,
  // What it has of that chapter, in order and with gaps between them.
  spans: List<Span> = [],
}

// Parts of verses, from `start` up to `end`. They're counted as if each verse had one for each
// letter.
data Span { start: i128, end: i128 }

const letter_count = 26

// `passage` has its ranges, or none of them if it's flagged.
pub fn LongerForm.new(run: Run, lengths: [Int], passage: [Range]) -> LongerForm {
  var form = sum_up(run.steps, lengths)
  if run.mark() is some(mark) { form.mark = mark }
  if passage.first()?.first.chapter is some(chapter)
      and passage.all(range => range.is_in_chapter(chapter))
      and (run.has_verse_mark() or lengths.size == 1) {
    form.chapter = chapter
    form.spans = merged(passage.flat_map(spans_of))
  }

  form
}

fn sum_up(steps: [Step], lengths: [Int]) -> LongerForm {
  ranges = read_ranges(steps, lengths) catch _ { return guess(steps) }
  var form = LongerForm {}
  for range in ranges {
    for chapter in range.first.chapter..=range.last.chapter {
      first = if chapter == range.first.chapter { range.first.number } else { 1 }
      last = if chapter == range.last.chapter { range.last.number } else { lengths[chapter - 1] }
      form.chapters.add(chapter)
      form.stretches[first] = max(last, form.stretches.get(first) else last)
    }
  }

  form
}

// Steps that can't be read are taken for a chapter, and all the verses between their other numbers.
fn guess(steps: [Step]) -> LongerForm {
  var form = LongerForm {}
  if steps[0].digits.to_int() is some(chapter) { form.chapters.add(chapter) }

  verses = steps[1..].filter_map(step => step.digits.to_int())
  if verses.min() is some(first) and verses.max() is some(last) {
    is_open = steps.any(step => step.letters is "ff" | "end")
    form.stretches[first] = if is_open { Int.max_value() } else { last }
  }

  form
}

// Whether a number is one of its verses, and none of its chapters.
pub fn LongerForm.has_only_as_verse(self, number: Int) -> Bool {
  not @chapters.has(number) and @stretches.any((first, last) => first <= number <= last)
}

// Whether it has every verse and half verse of a range in its only chapter.
pub fn LongerForm.has(self, range: Range) -> Bool {
  spans_of(range).all(
    span => @spans.get(@spans.partition_point(own => own.end <= span.start)) is some(own)
      and own.start <= span.start
      and span.end <= own.end
  )
}

// A range has each lettered part that it names, and all that lies between its ends. So 9b-12 has
// 9c.
fn spans_of(range: Range) -> List<Span> {
  (first, last) = (range.first, range.last)
  var spans = List<Span>()
  for verse in [first, last] {
    for letter in verse.parts.bytes { spans.push(span(verse.number, letter, verse.number, letter)) }
  }

  if first != last or first.parts.is_empty() {
    (start, end) = (first.parts.bytes.last() else 'a', last.parts.bytes.first() else 'z')
    spans.push(span(first.number, start, last.number, end))
  }

  spans
}

fn span(first: Int, first_letter: u8, last: Int, last_letter: u8) -> Span {
  Span {
    start: i128(first) * letter_count + (first_letter - 'a'),
    end: i128(last) * letter_count + (last_letter - 'a') + 1,
  }
}

fn merged(spans: [Span]) -> List<Span> {
  var joined = List<Span>()
  for span in spans.sorted_by(each => each.start) {
    if edit joined.last() is some(last) and span.start <= last.end {
      last.end = max(last.end, span.end)
    } else {
      joined.push(span)
    }
  }

  joined
}
