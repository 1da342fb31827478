// Sums up a reading's chapters and verses, for the shorter forms after it to be compared with.

import ./notation { read_ranges }
import ./numbers { Step }

// Its size depends on the book and not on the reading, since any number of forms may follow that.
pub type LongerForm {
  chapters: Set<Int> = Set(),
  // From each verse that starts a stretch of some chapter, the furthest verse that one reaches.
  stretches: Map<Int, Int> = Map(),
}

pub fn LongerForm.new(steps: [Step], lengths: [Int]) -> LongerForm {
  ranges = read_ranges(steps, lengths) catch _ { return guess(steps) }
  var form = LongerForm {}
  for range in ranges {
    for chapter in range.first.chapter..=range.last.chapter {
      first = if chapter == range.first.chapter { range.first.number } else { 1 }
      last = if chapter == range.last.chapter { range.last.number } else { lengths[chapter - 1] }
      form.chapters.add(chapter)
      form.stretches[first] = max(last, form.stretches.get(first) else last)
    }
  }

  form
}

// Steps that can't be read are taken for a chapter, and all the verses between their other numbers.
fn guess(steps: [Step]) -> LongerForm {
  var form = LongerForm {}
  if steps[0].digits.to_int() is some(chapter) { form.chapters.add(chapter) }

  verses = steps[1..].filter_map(step => step.digits.to_int())
  if verses.min() is some(first) and verses.max() is some(last) {
    is_open = steps.any(step => step.letters is "ff" | "end")
    form.stretches[first] = if is_open { Int.max_value() } else { last }
  }

  form
}

// Whether a number is one of its verses, and none of its chapters.
pub fn LongerForm.has_only_as_verse(self, number: Int) -> Bool {
  not @chapters.has(number) and @stretches.any((first, last) => first <= number <= last)
}
