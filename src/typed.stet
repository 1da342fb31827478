// Says, for claims, what it means for ranges to be the numbers that were typed. It leaves open
// whether a comma or a dot divides a chapter from its verse, which notation.stet decides.

part proofs/typed

import ./numbers { Joint, Step }
import ./shorthand { Item, Point, carried_to, ends_chapter, is_as_typed }
import ./verses { Range }

// The steps fall into one group for each range, in the same order and with none left over. So
// nothing is sorted, merged, dropped or filled in. `chapter` was the last one before these steps.
pub spec fn spell_ranges(steps: [Step], ranges: [Range], chapter: Int?, lengths: [Int]) -> Bool {
  last = ranges.last() else return steps.is_empty()
  earlier = ranges[..ranges.size - 1]
  any start in 0..steps.size {
    spell_ranges(steps[..start], earlier, chapter, lengths)
      and spell_next_range(steps[start..], last, earlier, chapter, lengths)
  }
}

// A colon or a dash never separates two ranges.
spec fn spell_next_range(
  steps: [Step],
  range: Range,
  earlier: [Range],
  chapter: Int?,
  lengths: [Int],
) -> Bool {
  opaque

  if steps.is_empty() { return false }
  joint = steps[0].joint
  (earlier.is_empty() or joint is not :colon | :dash) and any item: Item {
    spell_item(steps, item) and may_mean(item, joint, range, earlier, chapter, lengths)
  }
}

// A bare number is a verse of the chapter that was last named, or of a book's only chapter. It may
// only be a chapter at the start, after a semicolon or after other whole chapters.
spec fn may_mean(
  item: Item,
  joint: Joint,
  range: Range,
  earlier: [Range],
  chapter: Int?,
  lengths: [Int],
) -> Bool {
  may_be_chapter =
    joint is :semicolon or earlier.is_empty() or is_whole(earlier[earlier.size - 1], lengths)
  is_as_typed(item, carried_to(earlier.size, chapter, earlier), range, lengths)
    or (lengths.size == 1 and is_as_typed(item, 1, range, lengths))
    or (may_be_chapter and is_as_typed(item, none, range, lengths))
}

spec fn is_whole(range: Range, lengths: [Int]) -> Bool {
  range.first.number == 1
    and range.first.parts == ""
    and ends_chapter(range.last.chapter, range.last, lengths)
}

// The steps are this item's numbers and letters, and no others. Only a dash or an f makes it reach
// past its start. It's optional just if they're in a bracket, which may leave out its first
// chapter.
pub spec fn spell_item(steps: [Step], item: Item) -> Bool {
  dash = if item.start.chapter is none { 1 } else { 2 }
  if steps.size < dash or not are_bracketed(steps[dash - 1..], item.is_optional) { return false }
  (start, end) = (steps[..dash], steps[dash..])
  has_dash = spell_point(start, item.start) and end.size > 0 and end[0].joint is :dash
  match item.extent {
    :alone => spell_point(steps, item.start)
    :to(point) => has_dash and spell_point(end, point)
    :to_parts(parts) => has_dash and spell_word(end, none, parts)
    :to_end(chapter) => has_dash and spell_word(end, chapter, "end")
    :to_next => item.start.parts == "" and spell_number(steps, item.start, "f")
  }
}

spec fn are_bracketed(steps: [Step], is_optional: Bool) -> Bool {
  every step in steps { (step.bracketing is not :outside) == is_optional }
}

pub spec fn spell_point(steps: [Step], point: Point) -> Bool {
  spell_number(steps, point, point.parts)
}

pub spec fn spell_number(steps: [Step], point: Point, letters: [u8]) -> Bool {
  spell_chapter(steps, point.chapter)
    and is_number(steps[steps.size - 1], point.number)
    and steps[steps.size - 1].letters == letters
}

pub spec fn spell_word(steps: [Step], chapter: Int?, letters: [u8]) -> Bool {
  spell_chapter(steps, chapter)
    and steps[steps.size - 1].digits == ""
    and steps[steps.size - 1].letters == letters
}

// There's one step, with a step before it if there's a chapter.
spec fn spell_chapter(steps: [Step], chapter: Int?) -> Bool {
  number = chapter else return steps.size == 1
  steps.size == 2
    and is_number(steps[0], number)
    and steps[0].letters == ""
    and steps[1].joint is :colon | :dot | :comma
}

spec fn is_number(step: Step, number: Int) -> Bool {
  parsed_int(step.digits) is some(value) and value == number
}

// Where a group starts, if the groups are laid end to end.
pub spec fn offset(groups: [[Step]], at: Int) -> Int {
  require 0 <= at <= groups.size

  groups[..at].sum(group => group.size)
}
