// How spell_ranges is built up, a range or a segment at a time.

part of typed

pub proof fn one_more_range(
  steps: [Step],
  start: Int,
  ranges: [Range],
  chapter: Int?,
  lengths: [Int],
) {
  require 0 <= start < steps.size and ranges.size > 0

  spec earlier = ranges[..ranges.size - 1]

  require spell_ranges(steps[..start], earlier, chapter, lengths)
  require spell_next_range(steps[start..], ranges[ranges.size - 1], earlier, chapter, lengths)

  claim spell_ranges(steps, ranges, chapter, lengths)
}

pub proof fn item_spells_range(
  steps: [Step],
  item: Item,
  range: Range,
  earlier: [Range],
  chapter: Int?,
  lengths: [Int],
) {
  require steps.size > 0 and (earlier.is_empty() or steps[0].joint is not :colon | :dash)
  require spell_item(steps, item)
  require may_mean(item, steps[0].joint, range, earlier, chapter, lengths)

  claim spell_next_range(steps, range, earlier, chapter, lengths)
}

// A segment's ranges may follow the ones before its semicolon.
pub proof fn segments_join(
  head: [Step],
  head_ranges: [Range],
  tail: [Step],
  tail_ranges: [Range],
  lengths: [Int],
) {
  spec chapter = carried_to(head_ranges.size, none, head_ranges)

  require spell_ranges(head, head_ranges, none, lengths)
  require spell_ranges(tail, tail_ranges, chapter, lengths)
  require head_ranges.is_empty() or tail.is_empty() or tail[0].joint is :semicolon
  decreases tail_ranges.size

  claim spell_ranges(head + tail, head_ranges + tail_ranges, none, lengths)

  if tail_ranges.last() is some(last) {
    earlier = tail_ranges[..tail_ranges.size - 1]
    prove every start in 0..tail.size {
      if spell_ranges(tail[..start], earlier, chapter, lengths)
          and spell_next_range(tail[start..], last, earlier, chapter, lengths) {
        spell_ranges(head + tail, head_ranges + tail_ranges, none, lengths)
      }
    } by {
      segments_join(head, head_ranges, tail[..start], earlier, lengths)
      prove earlier.is_empty() == (start == 0)
      range_follows(tail[start..], last, head_ranges, earlier, lengths)
      prove (head + tail)[..head.size + start] == head + tail[..start]
      prove (head + tail)[head.size + start..] == tail[start..]
      prove (head_ranges + tail_ranges)[..head_ranges.size + earlier.size] == head_ranges + earlier
      one_more_range(head + tail, head.size + start, head_ranges + tail_ranges, none, lengths)
    }
  }
}

proof fn range_follows(
  steps: [Step],
  range: Range,
  head: [Range],
  earlier: [Range],
  lengths: [Int],
) {
  spec chapter = carried_to(head.size, none, head)

  require steps.size > 0 and spell_next_range(steps, range, earlier, chapter, lengths)
  require head.is_empty() or not earlier.is_empty() or steps[0].joint is :semicolon

  claim spell_next_range(steps, range, head + earlier, none, lengths)

  prove every item: Item {
    if spell_item(steps, item)
        and may_mean(item, steps[0].joint, range, earlier, chapter, lengths) {
      may_mean(item, steps[0].joint, range, head + earlier, none, lengths)
    }
  }
}
