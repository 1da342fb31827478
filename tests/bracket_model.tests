// Types generated brackets in each style, and compares what's found with a plain model of the
// rules.

import random
import /src/problem { Problem }
import /src/verses { Range, Verse }
import ./helpers { last_meaning }
import ./readings { Style, joined }

fn place(verse: Verse) -> Int { (verse.chapter - 1) * 12 + verse.number - 1 }

fn verse_at(at: Int) -> Verse { Verse { chapter: 1 + at / 12, number: 1 + at % 12 } }

// Some ranges that are typed together, in one bracket or in none.
data Group { ranges: List<Range>, is_bracketed: Bool }

// The ranges mostly move forwards, but may overlap.
fn draw_groups(edit rng: random.Rng) -> List<Group> {
  var groups = List<Group>(), next = rng.below(24)
  for _ in 0..1 + rng.below(4) {
    var group = Group { ranges: [], is_bracketed: rng.below(2) == 0 }
    for _ in 0..1 + rng.below(2) {
      first = max(0, next + rng.below(6) - if rng.below(8) == 0 { 5 } else { 0 })
      next = first + rng.below(4) + 1
      (start, end) = (verse_at(first), verse_at(next - 1))
      group.ranges.push(Range { first: start, last: end, is_optional: group.is_bracketed })
    }

    groups.push(group)
  }

  groups
}

// Returns the reading as it's typed, and the flags that it may get. With none, it's a passage.
fn type_groups(edit rng: random.Rng, groups: [Group], style: Style) -> (Text, List<Problem>) {
  var text = "Esdras ", problems = List<Problem>(), chapter = 0, has_moved = false
  if groups.all(group => group.is_bracketed) { problems.push(:choice_of_verses) }

  for at, group in groups {
    (open, close) = if not group.is_bracketed {
      ("", "")
    } else if rng.below(2) == 0 {
      ("(", ")")
    } else {
      ("[", "]")
    }

    var opening_chapter = chapter
    for index, range in group.ranges {
      follows_move = index == 0 and has_moved
      has_chapter = range.first.chapter != chapter or (follows_move and rng.below(2) == 0)
      if follows_move and not has_chapter { problems.push(:ambiguous_numbers) }

      is_at_edge = index == 0 and (group.is_bracketed or groups.get(at - 1)?.is_bracketed == true)
      is_chapter_outside = index == 0 and has_chapter and (at == 0 or rng.below(2) == 0)
      touches_bracket =
        is_at_edge and not (is_chapter_outside and not groups[max(at - 1, 0)].is_bracketed)
      if chapter > 0 {
        mark = if has_chapter { "; " } else { style.separator }
        text.add(if touches_bracket and rng.below(2) == 0 { " " } else { mark })
      }

      lead = if has_chapter { "{range.first.chapter}{style.divider}" } else { "" }
      opener = if index == 0 { open } else { "" }
      text.add(if is_chapter_outside { "{lead}{opener}" } else { "{opener}{lead}" })
      if is_chapter_outside { opening_chapter = range.first.chapter }

      text.add("{range.first.number}")
      if range.last != range.first { text.add(style.dash) }
      if range.last.chapter != range.first.chapter {
        text.add("{range.last.chapter}{style.divider}")
      }

      if range.last != range.first { text.add("{range.last.number}") }
      chapter = range.last.chapter
    }

    text.add(close)
    ends = group.ranges.flat_map(range => [range.first, range.last])
    has_moved = group.is_bracketed and ends.any(verse => verse.chapter != opening_chapter)
    if group.is_bracketed and may_be_other_choice(groups, at) { problems.push(:choice_of_verses) }
  }

  (text, problems)
}

fn may_be_other_choice(groups: [Group], at: Size) -> Bool {
  places = groups[at].ranges.flat_map(range => [place(range.first), place(range.last)])
  if groups.get(at - 1)?.ranges.last() is some(before)
      and places.any(each => each <= place(before.last)) {
    return true
  }

  match groups.get(at + 1) {
    some(next) => places.any(each => each >= place(next.ranges[0].first))
    none => places.min() == places.max()
  }
}

test "a verse is optional just if it's bracketed, unless the rules flag its reading" (seed: u64) {
  var rng = random.new(seed)
  for style in Style.all {
    groups = draw_groups(edit rng)
    (text, problems) = type_groups(edit rng, groups, style)
    match last_meaning(text) {
      :ranges(ranges) => {
        expect problems.is_empty()
        expect ranges == joined(groups.flat_map(group => group.ranges))
      }
      :flagged(problem) => expect (text, problems.has(problem)) == (text, true)
    }
  }
}
