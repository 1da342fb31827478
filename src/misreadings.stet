// Doubts a reference whose numbers could be read, but may have taken in a word or left out a verse.

import ./doubts { Doubt }
import ./lexing { skip_spaces, split_word }
import ./notation { Lead, Listing, read_listing }
import ./numbers { Run, Step, is_parts, read_wrapped_bracket, starts_with_further_number }
import ./problem { Problem }

// `has_chapter_word` says whether the word "chapter" stands before the run.
pub fn doubt_steps(run: Run, lengths: [Int], lead: Lead?, has_chapter_word: Bool) -> List<Doubt> {
  steps = run.steps
  var doubts = List<Doubt>()
  if may_take_word_for_half(steps) and fault(steps, lengths, lead) is not some(:backwards) {
    doubts.push(:word_read_as_half)
  }

  // Nothing is made a chapter in "1:5, v. 14", which is unreadable.
  if may_take_verse_for_chapter(steps, lengths, has_chapter_word)
      and fault(steps, lengths, lead) is not some(:unreadable) {
    doubts.push(:verse_read_as_chapter)
  }

  if stops_before_half(run) and ends_in_verse(steps, lengths, lead) {
    doubts.push(:half_after_space)
  }

  doubts
}

fn fault(steps: [Step], lengths: [Int], lead: Lead?) -> Problem? {
  _ = read_listing(steps, lengths, lead) catch problem { return problem }
  none
}

// Whether the steps can be read, and their last number is a verse.
fn ends_in_verse(steps: [Step], lengths: [Int], lead: Lead? = none) -> Bool {
  entries = read_listing(steps, lengths, lead).entries catch _ { return false }
  not entries[entries.size - 1].is_whole_chapters
}

// As in "1:1-5, v. 14", but not "1 v 1 - 2 v 3".
fn may_take_verse_for_chapter(steps: [Step], lengths: [Int], has_chapter_word: Bool) -> Bool {
  // Each number is only read from the last chapter before it, or a long list would take too long.
  var start = 0
  for at, step in steps {
    if at == 0 or step.joint is not :colon { continue }
    is_in_doubt = step.is_divided_by_word()
      and (step.is_set_off or not steps[1].is_divided_by_word())
      and not (at == 1 and has_chapter_word)
    if is_in_doubt and ends_in_verse(steps[start..at], lengths) { return true }
    start = at - 1
  }

  false
}

// As in "34a—A new commandment" or "1a—Do not let".
fn may_take_word_for_half(steps: [Step]) -> Bool {
  any at in 1..steps.size {
    (half, step) = (steps[at - 1].letters[..], steps[at])
    step is Step { joint: :dash, is_spaced: false, digits: "", .. }
      and is_parts(half)
      and is_parts(step.letters)
      and (step.letters[0] <= half[half.size - 1] or has_gap(step.letters))
  }
}

// As in "1-3 a, 5" or "3 b-4", but not the reader's name of "1-3 Ben, 10 am".
fn stops_before_half(run: Run) -> Bool {
  (word, rest) = split_word(skip_spaces(run.rest))
  letters = word.lower_ascii()
  run.steps[run.steps.size - 1].bracketing is :outside
    and is_parts(letters)
    and (letters[letters.size - 1] <= 'e' or not has_gap(letters))
    and starts_with_further_number(rest)
}

fn has_gap(parts: Str) -> Bool {
  any at in 1..parts.size { parts[at] != parts[at - 1] + 1 }
}

// As in "13, 8. 10-15. 19 is read", where the 19 was taken for a count.
pub fn may_lose_later_verse(run: Run, listing: Listing, lengths: [Int]) -> Bool {
  number = run.count_left_out else return false
  last = listing.ranges[listing.ranges.size - 1].last
  last.number < number <= lengths[last.chapter - 1]
}

// Whether a line break has parted the last of these psalms from its other number, as in "79 (80)".
pub fn may_lose_other_number(run: Run, listing: Listing) -> Bool {
  (other, rest) = read_wrapped_bracket(run.rest) else return false
  last = run.steps[run.steps.size - 1]
  may_be_psalm = listing.entries[listing.entries.size - 1].is_whole_chapters
    or (rest.starts_with(":") and last.joint is not :colon)
  may_be_psalm
    and run.pair is none
    and last is Step { letters: "", bracketing: :outside, .. }
    and last.digits.to_int() is some(number)
    and (number - other).abs() == 1
}
