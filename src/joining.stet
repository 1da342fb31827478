// Joins ranges that follow straight on, so that 3-4, 5-6 becomes 3-6.

import ./canon { Book }
import ./citation { cite }
import ./numbers { has_bracket_of_times }
import ./verses { Range }

// Joins a passage's ranges, except in a bracket that wouldn't read back. That's one such as
// [7:30-40, 41-8:30], which would then be taken for times.
pub fn join(book: Book, typed: [Range]) -> List<Range> {
  var ranges = List<Range>()
  for run in typed.chunks_by(range => range.is_optional) {
    joined = join_all(run)
    ranges.extend(if looks_like_times(book, ranges, joined) { run } else { joined })
  }

  ranges
}

// The range before a bracket decides whether that's cited with its chapter.
fn looks_like_times(book: Book, earlier: [Range], run: [Range]) -> Bool {
  run[0].is_optional and has_bracket_of_times(cite(book, earlier.last_items(1) + run))
}

fn join_all(typed: [Range]) -> List<Range> {
  var ranges = List<Range>()
  for at, range in typed {
    if at > 0 and can_join(typed[at - 1], range) {
      ranges[ranges.size - 1].last = range.last
    } else {
      ranges.push(range)
    }
  }

  ranges
}

// No table says how many parts a verse has, so any lettered end may leave some of it out.
fn can_join(before: Range, next: Range) -> Bool {
  next.first.chapter == before.last.chapter
    and next.first.number - 1 == before.last.number
    and next.is_optional == before.is_optional
    and before.last.parts.is_empty()
    and not needs_own_start(next)
}

// Whether it skips a part that would be read if it started earlier, as 4b and 4ac-6 do. A lone 4ac
// doesn't, since its letters would still stand at the end.
fn needs_own_start(range: Range) -> Bool {
  parts = range.first.parts.bytes
  hidden = if range.first == range.last { parts.first_items(1) } else { parts }
  any at, letter in hidden { Int(letter) - 'a' != at }
}
