// Joins ranges that follow straight on, so that 3-4, 5-6 becomes 3-6.

part proofs/joining

import ./canon { Book }
import ./citation { cite }
import ./numbers { has_bracket_of_times }
import ./verses { Range, Verse, has_range, runs_forwards }

// Joins a passage's ranges, except in a bracket that wouldn't read back. That's one such as
// [7:30-40, 41-8:30], which would then be taken for times.
pub fn join(book: Book, typed: [Range]) -> List<Range> {
  proved require every range in typed { has_range(book.chapter_lengths, range) }
  claim every range in result { has_range(book.chapter_lengths, range) }
  claim are_joined_from(result, typed) and are_required_joined(result)
  claim have_same_verses(result, typed) and have_typed_ends(result, typed)

  var ranges = List<Range>(), done = 0
  while done < typed.size {
    decreases typed.size - done

    // The runs so far are finished, since the next one is of the other kind.
    invariant are_joined_from(ranges, typed[..done]) and are_required_joined(ranges)
    invariant if ranges.last() is some(last) and done < typed.size {
      last.is_optional != typed[done].is_optional
    }

    run = first_run(typed[done..])
    joined = join_all(run)

    // The run may be added whether or not it's joined.
    proof runs_add_up(ranges, typed[..done], joined, run)
    proof unjoined_is_allowed(run)
    proof runs_add_up(ranges, typed[..done], run, run)

    ranges.extend(if looks_like_times(book, ranges, joined) { run } else { joined })
    done += run.size
  }

  proof joining_keeps_verses(ranges, typed, book.chapter_lengths)
  ranges
}

// Returns the ranges up to where a citation's bracket next opens or closes.
fn first_run(ranges: [Range]) -> [Range] {
  end = ranges.find_where(range => range.is_optional != ranges[0].is_optional)
  ranges[..end else ranges.size]
}

// The range before a bracket decides whether that's cited with its chapter.
fn looks_like_times(book: Book, earlier: [Range], run: [Range]) -> Bool {
  run[0].is_optional and has_bracket_of_times(cite(book, earlier.last_items(1) + run))
}

fn join_all(typed: [Range]) -> List<Range> {
  proved require every range in typed { runs_forwards(range) }
  claim are_joined_from(result, typed)
  claim every range in result {
    any source in typed { source.is_optional == range.is_optional }
  }

  claim every at in 1..result.size { not follows_on(result[at - 1], result[at]) }

  var ranges = List<Range>()
  for at, range in typed {
    invariant are_joined_from(ranges, typed[..at])
    invariant every joined in ranges { runs_forwards(joined) }

    if at > 0 and can_join(typed[at - 1], range) {
      ranges[ranges.size - 1].last = range.last
    } else {
      ranges.push(range)
    }
  }

  ranges
}

// No table says how many parts a verse has, so any lettered end may leave some of it out.
fn can_join(before: Range, next: Range) -> Bool {
  claim result == follows_on(before, next)

  next.first.chapter == before.last.chapter
    and next.first.number - 1 == before.last.number
    and next.is_optional == before.is_optional
    and before.last.parts.is_empty()
    and not needs_own_start(next)
}

// Whether it skips a part that would be read if it started earlier, as 4b and 4ac-6 do. A lone 4ac
// doesn't, since its letters would still stand at the end.
fn needs_own_start(range: Range) -> Bool {
  parts = range.first.parts.bytes
  hidden = if range.first == range.last { parts.first_items(1) } else { parts }
  any at, letter in hidden { Int(letter) - 'a' != at }
}

// The typed ranges fall into one row for each of these, in the same order and with none left over.
pub spec fn are_joined_from(ranges: [Range], typed: [Range]) -> Bool {
  last = ranges.last() else return typed.is_empty()
  any start in 0..typed.size {
    are_joined_from(ranges[..ranges.size - 1], typed[..start]) and spans_row(last, typed[start..])
  }
}

// Each range of the row follows straight on, and this one runs from its start to its end.
spec fn spans_row(range: Range, row: [Range]) -> Bool {
  not row.is_empty()
    and range.first == row[0].first
    and range.last == row[row.size - 1].last
    and (every member in row { member.is_optional == range.is_optional })
    and every at in 1..row.size { follows_on(row[at - 1], row[at]) }
}

// It starts at the next verse number, and no half verse could be missing at the seam.
spec fn follows_on(before: Range, next: Range) -> Bool {
  next.first.chapter == before.last.chapter
    and next.first.number == before.last.number + 1
    and next.is_optional == before.is_optional
    and before.last.parts == ""
    and every at, letter in next.first.parts.bytes {
      letter == 'a' + at or (at > 0 and next.first == next.last)
    }
}

pub spec fn are_required_joined(ranges: [Range]) -> Bool {
  every at in 1..ranges.size {
    ranges[at].is_optional or not follows_on(ranges[at - 1], ranges[at])
  }
}

spec fn have_typed_ends(ranges: [Range], typed: [Range]) -> Bool {
  every range in ranges {
    (any source in typed { source.first == range.first })
      and any source in typed { source.last == range.last }
  }
}

// Both require the same parts of the same verses, and both offer the same ones as optional.
pub spec fn have_same_verses(a: [Range], b: [Range]) -> Bool {
  every part: Part {
    if part.letter >= 'a' { any_reads(a, part) == any_reads(b, part) }
  }
}

// One lettered part of a verse, as a required or an optional reading.
data Part { chapter: Int, number: Int, letter: u8, is_optional: Bool }

spec fn any_reads(ranges: [Range], part: Part) -> Bool {
  any range in ranges { reads(range, part) }
}

// A range has what its two ends name, and all that lies between them.
spec fn reads(range: Range, part: Part) -> Bool {
  part.is_optional == range.is_optional
    and (part.is_named_by(range.first)
      or part.is_named_by(range.last)
      or (part.is_after(range.first) and part.is_before(range.last)))
}

spec fn Part.is_named_by(self, verse: Verse) -> Bool {
  @chapter == verse.chapter
    and @number == verse.number
    and (verse.parts == "" or verse.parts.bytes.has(@letter))
}

spec fn Part.is_after(self, verse: Verse) -> Bool {
  if @chapter != verse.chapter { return @chapter > verse.chapter }
  if @number != verse.number { return @number > verse.number }
  verse.parts.bytes.last() is some(letter) and @letter > letter
}

spec fn Part.is_before(self, verse: Verse) -> Bool {
  if @chapter != verse.chapter { return @chapter < verse.chapter }
  if @number != verse.number { return @number < verse.number }
  verse.parts.bytes.first() is some(letter) and @letter < letter
}
