// Joins ranges that follow straight on, so that 3-4, 5-6 becomes 3-6.

import ./verses { Range }

pub fn join(typed: [Range]) -> List<Range> {
  var ranges = List<Range>()
  for at, range in typed {
    if at > 0 and can_join(typed[at - 1], range) {
      ranges[ranges.size - 1].last = range.last
    } else {
      ranges.push(range)
    }
  }

  ranges
}

// No table says how many parts a verse has, so any lettered end may leave some of it out.
fn can_join(before: Range, next: Range) -> Bool {
  next.first.chapter == before.last.chapter
    and next.first.number - 1 == before.last.number
    and next.is_optional == before.is_optional
    and before.last.parts.is_empty()
    and not needs_own_start(next)
}

// Whether it skips a part that would be read if it started earlier, as 4b and 4ac-6 do. A lone 4ac
// doesn't, since its letters would still stand at the end.
fn needs_own_start(range: Range) -> Bool {
  parts = range.first.parts.bytes
  hidden = if range.first == range.last { parts.first_items(1) } else { parts }
  any at, letter in hidden { Int(letter) - 'a' != at }
}
