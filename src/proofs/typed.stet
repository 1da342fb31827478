// How spell_ranges is built up, a segment at a time.

part of typed

// A segment's ranges may follow the ones before its semicolon.
pub proof fn segments_join(
  head: [Step],
  head_ranges: [Range],
  tail: [Step],
  tail_ranges: [Range],
  carried: Int?,
  lengths: [Int],
) {
  spec chapter = carried_to(head_ranges.size, carried, head_ranges)

  require spell_ranges(head, head_ranges, carried, lengths)
  require spell_ranges(tail, tail_ranges, chapter, lengths)
  require head_ranges.is_empty() or tail.is_empty() or tail[0].joint is :semicolon
  decreases tail_ranges.size

  claim spell_ranges(head + tail, head_ranges + tail_ranges, carried, lengths)

  if tail_ranges.last() is some(last) {
    earlier = tail_ranges[..tail_ranges.size - 1]
    prove every start in 0..tail.size {
      if spell_ranges(tail[..start], earlier, chapter, lengths)
          and spell_next_range(tail[start..], last, earlier, chapter, lengths) {
        spell_ranges(head + tail, head_ranges + tail_ranges, carried, lengths)
      }
    } by {
      segments_join(head, head_ranges, tail[..start], earlier, carried, lengths)
    }
  }
}
