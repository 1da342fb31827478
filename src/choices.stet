// Tells a bracket of optional verses from one that may offer some other choice.

import ./doubts { Doubt }
import ./notation { Listing, read_listing }
import ./numbers { Step }
import ./problem { Problem }
import ./psalms { Psalm }

// Returns none if each bracket can only hold optional verses, and it's clear where the rest are.
pub fn doubt_brackets(listing: Listing) -> Doubt? {
  if doubt_places(listing) is some(doubt) { return doubt }

  // One that doesn't fall between its neighbors may be a shorter form.
  ranges = listing.ranges
  for (start, end) in brackets(listing) {
    is_between = ranges[start..end].all(
      range => (start == 0 or ranges[start - 1].last.is_before(range.first))
        and (end == ranges.size or range.last.is_before(ranges[end].first))
    )
    if not is_between { return :bracket_out_of_place }
  }

  none
}

// These checks make sense whether or not the verses exist.
fn doubt_places(listing: Listing) -> Doubt? {
  Listing { ranges, entries } = listing
  if ranges.all(range => range.is_optional) { return :bracket_out_of_place }

  for (start, end) in brackets(listing) {
    if start > 0 and entries[start - 1].is_whole_chapters { return :bracket_out_of_place }

    first = ranges[start].first
    chapter = if start == 0 or entries[start].has_required_chapter {
      first.chapter
    } else {
      ranges[start - 1].last.chapter
    }

    inside = ranges[start..end]
    if entries.get(end) is some(next) {
      changes_chapter = not inside.all(range => range.is_in_chapter(chapter))
      if changes_chapter and not next.has_own_chapter { return :verses_of_either_chapter }
    } else if inside.all(range => range.is_in_verse(first)) {
      return :bracket_out_of_place  // It may be a psalm's response.
    }
  }

  none
}

// Returns where each bracket starts and ends among the ranges.
fn brackets(listing: Listing) -> List<(Size, Size)> {
  var spans = List<(Size, Size)>()
  for at, entry in listing.entries {
    if entry.opens_bracket { spans.push((at, at)) }
    if listing.ranges[at].is_optional { spans[spans.size - 1].1 = at + 1 }
  }

  spans
}

// Returns the flag for steps that can't be read. If a bracket may not hold verses of that chapter
// at all, as in "Jn 3:16 (1065)", it would mislead to say that they're missing.
pub fn blame_brackets(problem: Problem, steps: [Step], lengths: [Int]) -> Problem {
  claim if problem.is_of_numbers() { result.is_of_numbers() }

  if steps.all(step => step.bracketing is :outside) { return problem }
  if lengths.size > 1 and may_follow_chapter(steps) { return :choice_of_verses }
  if problem is not :no_such_verse(_, _) { return problem }

  endless = lengths.map(_ => Int.max_value())
  listing = read_listing(steps, endless) catch _ { return problem }
  doubt_places(listing)?.problem else problem
}

// Whether a bracket opens after numbers that have no verses, as in "1:1; 5 (1-48)" or "22, (23)".
fn may_follow_chapter(steps: [Step]) -> Bool {
  var has_verses = false
  for step in steps {
    if step.joint is :start | :semicolon {
      has_verses = false
    } else if step.joint is :colon | :dot | :comma {
      has_verses = true
    } else if step.bracketing is :opening and not has_verses {
      return true
    }
  }

  steps[1..].all(step => step.bracketing is not :outside)
}

// Whether a psalm's steps, which have this problem, seem to go on to another psalm.
pub fn may_have_second_psalm(psalm: Psalm, steps: [Step], problem: Problem) -> Bool {
  steps.get(1)?.joint is some(:semicolon | :conjunction | :dash) or match problem {
    :no_such_chapter(_) => true
    :no_such_verse(chapter, _) => chapter != psalm.number
    else => false
  }
}
