// Tells a bracket of optional verses from one that may offer some other choice.

import ./notation { Entry, Listing }
import ./problem { Problem }

// Fails unless each bracket can only hold optional verses, and it's clear where the rest are.
pub fn check_brackets(listing: Listing) fails Problem {
  claim if fails problem { problem is not :ambiguous_title }

  Listing { ranges, entries } = listing
  if ranges.all(range => range.is_optional) { fail :choice_of_verses }

  var start = 0
  for at, range in ranges {
    if entries[at].opens_bracket { start = at }
    goes_on =
      ranges.get(at + 1) is some(next) and next.is_optional and not entries[at + 1].opens_bracket
    if range.is_optional and not goes_on { check_bracket(listing, start, at + 1) }
  }
}

// Checks the bracket that holds the ranges from `start` up to `end`.
fn check_bracket(listing: Listing, start: Size, end: Size) fails Problem {
  inside = listing.ranges[start..end]
  first = inside[0].first
  var chapter = first.chapter
  if start > 0 {
    before = listing.ranges[start - 1].last
    is_in_order = inside.all(range => before.is_before(range.first))
    if listing.entries[start - 1].is_whole_chapters or not is_in_order { fail :choice_of_verses }
    if not listing.entries[start].has_required_chapter { chapter = before.chapter }
  }

  if listing.ranges.get(end) is some(next) {
    changes_chapter = not inside.all(range => range.is_in_chapter(chapter))
    if changes_chapter and not listing.entries[end].has_own_chapter { fail :ambiguous_numbers }
    if not inside.all(range => range.last.is_before(next.first)) { fail :choice_of_verses }
  } else {
    // It may be a psalm's response.
    is_one_verse = inside.all(
      range => range.is_in_chapter(first.chapter)
        and range.first.number == first.number
        and range.last.number == first.number
    )
    if is_one_verse { fail :choice_of_verses }
  }
}
