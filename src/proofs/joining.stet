// Why joining changes nothing that's to be read.

part of joining

proof fn unjoined_is_allowed(typed: [Range]) {
  decreases typed.size

  claim are_joined_from(typed, typed)

  if not typed.is_empty() { unjoined_is_allowed(typed[..typed.size - 1]) }
}

proof fn runs_add_up(head: [Range], typed_head: [Range], tail: [Range], typed_tail: [Range]) {
  require are_joined_from(head, typed_head) and are_joined_from(tail, typed_tail)
  decreases tail.size

  claim are_joined_from(head + tail, typed_head + typed_tail)

  if tail.last() is some(last) {
    earlier = tail[..tail.size - 1]
    prove every start in 0..typed_tail.size {
      if are_joined_from(earlier, typed_tail[..start]) and spans_row(last, typed_tail[start..]) {
        are_joined_from(head + tail, typed_head + typed_tail)
      }
    } by {
      runs_add_up(head, typed_head, earlier, typed_tail[..start])
    }
  }
}

proof fn joining_keeps_verses(ranges: [Range], typed: [Range], lengths: [Int]) {
  require are_joined_from(ranges, typed)
  require every range in typed { has_range(lengths, range) }
  decreases ranges.size

  claim every range in ranges { has_range(lengths, range) }
  claim have_same_verses(ranges, typed) and have_typed_ends(ranges, typed)

  if ranges.last() is some(last) {
    earlier = ranges[..ranges.size - 1]
    start = range_list(0, typed.size)
        .find_where(at => are_joined_from(earlier, typed[..at]) and spans_row(last, typed[at..]))
      else return
    joining_keeps_verses(earlier, typed[..start], lengths)
    row_keeps_verses(last, typed[start..])
  }
}

proof fn row_keeps_verses(range: Range, row: [Range]) {
  require spans_row(range, row)
  require every member in row { runs_forwards(member) }
  decreases row.size

  claim runs_forwards(range)
  claim every part: Part {
    if part.letter >= 'a' { reads(range, part) == any_reads(row, part) }
  }

  if row is [.., before, next] {
    shorter = Range { ..range, last: before.last }
    row_keeps_verses(shorter, row[..row.size - 1])
    prove every part: Part {
      if part.letter >= 'a' {
        reads(range, part) == (reads(shorter, part) or reads(next, part))
      }
    } by {
      seam_skips_nothing(shorter, next, part)
    }
  }
}

proof fn seam_skips_nothing(before: Range, next: Range, part: Part) {
  require runs_forwards(before) and runs_forwards(next) and follows_on(before, next)

  claim if part.letter >= 'a' {
    reads(Range { ..before, last: next.last }, part) == (reads(before, part) or reads(next, part))
  }

  (letters, at) = (next.first.parts.bytes, Int(part.letter) - 'a')
  prove if next.first != next.last and 0 <= at < letters.size { letters[at] == part.letter }
}
