// Decides what the punctuation of a reference means. A comma or a dot may divide a chapter from its
// verse or separate two verses, so some references can be read in more than one way.

part proofs/notation

import ./numbers { Bracketing, Joint, Step, is_parts }
import ./problem { Problem }
import ./shorthand { Extent, Item, Point, are_as_typed, carried_to, resolve }
import ./typed {
  offset, segments_join, spell_item, spell_number, spell_point, spell_ranges, spell_word,
}
import ./verses { Range, Verse, has_range }

// Which commas divide a chapter from its verse. The others separate items.
type DividingCommas = no_commas | all_commas | first_and_unspaced

// One way to read a segment, which is the steps between two semicolons.
data Reading {
  commas: DividingCommas = :no_commas,
  do_dots_divide: Bool = false,
  // The chapter that bare numbers are verses of. With none, they're chapters.
  chapter: Int? = none,
}

// What the earlier segments of a reference leave to the next one.
data Context {
  last: Verse? = none,
  // This is none if they ended with a whole chapter.
  chapter: Int? = none,
  is_comma_style: Bool = false,
  // The mark that would follow that chapter, if the segment starts a shorter form that lacks it.
  mark: Joint? = none,
}

// The chapter that a shorter form leaves out, and the mark that the longer form puts after it.
pub data Lead { chapter: Int, mark: Joint }

// How one range was typed.
pub data Entry {
  // As in 5 or 5-7, with no verses.
  is_whole_chapters: Bool,
  // It starts with its chapter's number, as those and 5:1-3 do.
  has_own_chapter: Bool,
  // That number stands before any bracket, as in 5:(1-3).
  has_required_chapter: Bool,
  // It has a chapter's number after its dash, as 1-5:3 does.
  has_last_chapter: Bool,
  opens_bracket: Bool,
}

// A reference's ranges, and an entry for each.
pub data Listing { ranges: List<Range>, entries: List<Entry> }

// Whether it all lies in this chapter, and names none after its first number.
pub fn Listing.keeps_to(self, chapter: Int) -> Bool {
  @ranges.all(range => range.is_in_chapter(chapter))
    and not @entries.any(entry => entry.has_last_chapter)
    and not @entries[1..].any(entry => entry.has_own_chapter)
}

data Segment { ranges: List<Range>, entries: List<Entry>, context: Context }

spec fn Context.last_chapter(self) -> Int? { @last?.chapter }

spec fn Context.follows(self, ranges: [Range], carried: Int?) -> Bool {
  @last_chapter() == carried_to(ranges.size, carried, ranges)
    and (@chapter is none or @chapter == @last_chapter())
}

// The segment is one of the things that the steps may mean, after a verse of this chapter.
spec fn Segment.is_typed(self, steps: [Step], chapter: Int?, lengths: [Int]) -> Bool {
  not @ranges.is_empty()
    and spell_ranges(steps, @ranges, chapter, lengths)
    and @context.follows(@ranges, none)
    and every range in @ranges { has_range(lengths, range) }
}

// The reading carries in no chapter but this one, or the book's only one.
spec fn Reading.may_follow(self, chapter: Int?, has_one_chapter: Bool) -> Bool {
  @chapter is none or @chapter == chapter or (has_one_chapter and @chapter == 1)
}

pub fn read_ranges(steps: [Step], lengths: [Int]) -> List<Range> fails Problem {
  read_listing(steps, lengths).ranges
}

pub fn read_listing(steps: [Step], lengths: [Int], lead: Lead? = none) -> Listing fails Problem {
  claim if succeeds {
    every range in result.ranges { has_range(lengths, range) }
  }

  claim if succeeds { spell_ranges(steps, result.ranges, lead?.chapter, lengths) }
  claim if fails problem { problem.is_of_numbers() }

  var ranges = List<Range>(), entries = List<Entry>(), context = Context {}
  if lead is some(Lead { chapter, mark }) {
    context = Context { last: Verse { chapter, number: 0 }, chapter, mark }
  }

  segments = split_before(steps, :semicolon)
  for at, segment_steps in segments {
    spec done = steps[..offset(segments, at)]

    invariant spell_ranges(done, ranges, lead?.chapter, lengths)
      and context.follows(ranges, lead?.chapter)

    segment = read_segment(segment_steps, context, lengths)
    proof segments_join(done, ranges, segment_steps, segment.ranges, lead?.chapter, lengths)
    ranges.extend(segment.ranges)
    entries.extend(segment.entries)
    context = segment.context
  }

  Listing { ranges, entries }
}

// Whether the book has these verses, however many ways there are to read them.
pub fn may_exist(steps: [Step], lengths: [Int]) -> Bool {
  _ = read_ranges(steps, lengths) catch problem { return problem is :ambiguous_numbers }
  true
}

// Whether the last step spoils steps that can be read without it, or goes back to an earlier verse.
pub fn has_stray_end(steps: [Step], lengths: [Int]) -> Bool {
  before = read_ranges(steps[..steps.size - 1], lengths) catch _ { return false }
  ranges = read_ranges(steps, lengths) catch _ { return true }
  ranges.size > before.size and not moves_forwards(before.last()?.last, ranges[before.size..])
}

// Takes the only reading that exists. An unusual reading counts only if it keeps moving forwards
// through the book, or almost any list could be read in two ways.
fn read_segment(steps: [Step], context: Context, lengths: [Int]) -> Segment fails Problem {
  proved require context.chapter is none or context.chapter == context.last_chapter()
  claim if succeeds { result.is_typed(steps, context.last_chapter(), lengths) }
  claim if fails problem { problem.is_of_numbers() }

  (usual, others) = readings(steps, context, lengths.size == 1)
  var found = List<Segment>()
  for reading in others {
    segment = read_as(reading, steps, lengths) catch _ { continue }
    if moves_forwards(context.last, segment.ranges) { found.push(segment) }
  }

  chosen = read_as(usual, steps, lengths) catch problem { found.first() else fail problem }
  if found.any(other => other.ranges != chosen.ranges) { fail :ambiguous_numbers }
  chosen
}

// Returns the usual reading of a segment, and the others that its writer might have meant.
fn readings(steps: [Step], context: Context, has_one_chapter: Bool) -> (Reading, List<Reading>) {
  claim result.0.may_follow(context.chapter, has_one_chapter)
  claim every other in result.1 { other.may_follow(context.chapter, has_one_chapter) }

  // These two read each comma as a separator.
  plain = Reading { chapter: if has_one_chapter { 1 } else { none } }
  carried = Reading { chapter: context.chapter else plain.chapter }

  if context.mark is some(lead_mark) and not has_one_chapter {
    dotted = Reading { ..carried, do_dots_divide: true }
    return match lead_mark {
      :dot => (dotted, [carried])
      :comma => (
        Reading { ..carried, commas: :all_commas },
        [Reading { ..carried, commas: :first_and_unspaced }, carried],
      )
      else => (carried, [dotted])
    }
  }

  at = steps[1..].find_where(step => step.joint is not :dash) else return (plain, [carried])
  mark = steps[at + 1]
  is_after_range = at > 0
  if mark.joint is :colon { return (plain, [Reading { ..plain, do_dots_divide: true }]) }
  if has_one_chapter and (is_after_range or steps[0].digits != "1") { return (plain, []) }
  if mark.joint is :dot { return (Reading { do_dots_divide: true }, []) }

  var others: List<Reading> = [Reading { commas: :first_and_unspaced }]
  if mark.joint is not :comma or (is_after_range and mark.is_spaced) {
    // It starts with a list, but a later chapter may have verses, as in "42 and 43.1-4".
    return match if has_one_chapter { none } else { later_mark(steps[at + 1..]) } {
      some(:dot) =>
        (Reading { do_dots_divide: true }, if context.chapter is none { [] } else { [carried] })
      some(:comma) => (Reading { commas: :all_commas }, others + [plain, carried])
      else => (plain, [carried])
    }
  }

  if is_after_range {
    others = [plain]
  } else if mark.is_spaced and not context.is_comma_style {
    could_be_list = has_one_chapter or context.chapter is not none or is_next(steps[0], mark)
    if could_be_list { others.extend([plain, carried]) }
  }

  (Reading { commas: :all_commas }, others)
}

// Returns the first joint after the first step that could divide a chapter from its verse. A comma
// and a space go on with a list, unless "and" has just ended it.
fn later_mark(steps: [Step]) -> Joint? {
  for at in 1..steps.size {
    step = steps[at]
    is_list_comma =
      step.joint is :comma and step.is_spaced and steps[at - 1].joint is not :conjunction
    if step.joint is :colon | :dot | :comma and not is_list_comma { return step.joint }
  }

  none
}

fn is_next(step: Step, next: Step) -> Bool {
  step.digits.to_int() is some(number) and next.digits.to_int() == number.checked_add(1)
}

fn moves_forwards(previous: Verse?, ranges: [Range]) -> Bool {
  var last = previous
  for range in ranges {
    if last is some(verse) and not verse.is_before(range.first) { return false }
    last = range.last
  }

  true
}

fn read_as(reading: Reading, steps: [Step], lengths: [Int]) -> Segment fails Problem {
  claim if fails problem { problem.is_of_numbers() }
  claim every chapter: Int? {
    if succeeds and reading.may_follow(chapter, lengths.size == 1) {
      result.is_typed(steps, chapter, lengths)
    }
  }

  var uniform = List<Step>()
  for index, step in steps {
    joint = reading.meaning(index, step)
    is_separator = step.joint is :comma | :dot and separates_at_edge(uniform, step)
    uniform.push(Step { ..step, joint: if is_separator { :comma } else { joint } })
  }

  var items = List<Item>()
  groups = split_before(uniform, :comma)
  for item_steps in groups { items.push(read_item(item_steps)) }

  if not heeds_labels(steps, uniform, reading.chapter) { fail :ambiguous_numbers }

  ranges = resolve(items, reading.chapter, lengths)
  prove every chapter: Int? {
    if reading.may_follow(chapter, lengths.size == 1) {
      spell_ranges(steps, ranges, chapter, lengths)
    }
  } by {
    items_spell_ranges(
      steps, uniform, groups, items, ranges, reading.chapter, chapter, lengths, ranges.size,
    )
  }

  var entries = List<Entry>(), has_verses = reading.chapter is not none
  for at, item in items {
    has_own_chapter = item.start.chapter is not none or not has_verses
    has_verses = has_verses or item.names_a_chapter()
    entries.push(Entry {
      is_whole_chapters: not has_verses,
      has_own_chapter,
      has_required_chapter: has_own_chapter and groups[at][0].bracketing is :outside,
      has_last_chapter: item.extent is :to(Point { chapter: some(_), .. }) | :to_end(some(_)),
      opens_bracket: groups[at].any(step => step.bracketing is :opening),
    })
  }

  last = ranges[ranges.size - 1].last
  context = Context {
    last,
    chapter: if has_verses { last.chapter } else { none },
    is_comma_style: reading.commas is not :no_commas,
  }

  Segment { ranges, entries, context }
}

// Whether the mark before a step separates two items in any style, since a bracket opens or closes
// there. It may still divide a chapter from its verse in 1,(1-9), or in (1),9 where that's flagged.
// `earlier` has the segment's steps so far, in the uniform style.
fn separates_at_edge(earlier: [Step], step: Step) -> Bool {
  [.., _, previous] = earlier else return false
  step.is_at_edge(previous)
    and (previous.bracketing is not :outside or previous.joint is not :comma)
}

// Returns the joint that would mean the same in the uniform style: a colon, a comma or a dash.
fn Reading.meaning(self, index: Int, step: Step) -> Joint {
  divides = match step.joint {
    :dash => return :dash
    :colon => true
    :dot => @do_dots_divide
    :comma => match @commas {
      :no_commas => false
      :all_commas => true
      :first_and_unspaced => index == 1 or not step.is_spaced
    }
    :start | :semicolon | :conjunction => false
  }

  if divides { :colon } else { :comma }
}

// Whether each number is read as what it's called. `uniform` has the joints that the steps are read
// with, and `chapter` is the one that's carried into them.
fn heeds_labels(steps: [Step], uniform: [Step], chapter: Int?) -> Bool {
  var has_verses = chapter is not none
  for at, step in uniform {
    has_verses = has_verses or step.joint is :colon
    has_own_verse = uniform.get(at + 1)?.joint is some(:colon)
    is_chapter = has_own_verse or not has_verses
    is_heeded = match step.label {
      none => true
      some(:verse) => not is_chapter
      some(:chapter) => is_chapter
      // "Chapters 3, 5" is two of them.
      some(:chapters) => is_chapter and not (has_own_verse and steps[at + 1].joint is :comma)
    }

    if not is_heeded { return false }
  }

  true
}

spec fn is_one_item(steps: [Step]) -> Bool {
  every at in 1..steps.size { steps[at].joint is :colon | :dash }
}

spec fn is_one_point(steps: [Step]) -> Bool {
  every at in 1..steps.size { steps[at].joint is :colon }
}

fn read_item(steps: [Step]) -> Item fails Problem {
  claim if succeeds and is_one_item(steps) { spell_item(steps, result) }
  claim if fails problem { problem.is_of_numbers() }

  if is_split_by_bracket(steps) { fail :choice_of_verses }
  if steps.any(step => step.letters == "ff") { fail :open_ended }
  is_optional = steps[steps.size - 1].bracketing is not :outside
  match split_before(steps, :dash) {
    [start] if start[start.size - 1].letters == "f" => Item {
      start: read_point(start, ""),
      extent: :to_next,
      is_optional,
    }
    [start] => Item { start: read_point(start, start[start.size - 1].letters), is_optional }
    [start, end] => Item {
      start: read_point(start, start[start.size - 1].letters),
      extent: read_extent(end),
      is_optional,
    }
    else => fail :unreadable
  }
}

// Only an item's first chapter may be left outside its bracket, as in 1:(1-9).
fn is_split_by_bracket(steps: [Step]) -> Bool {
  at = if steps.get(1)?.joint is some(:colon) and steps[0].bracketing is :outside { 1 } else { 0 }
  expected: Bracketing = if steps[at].bracketing is :outside { :outside } else { :inside }
  steps[at + 1..].any(step => step.bracketing != expected)
}

fn read_extent(steps: [Step]) -> Extent fails Problem {
  claim if succeeds and is_one_point(steps) {
    match result {
      :to(point) => spell_point(steps, point)
      :to_parts(parts) => spell_word(steps, none, parts)
      :to_end(chapter) => spell_word(steps, chapter, "end")
      :alone | :to_next => false
    }
  }

  last = steps[steps.size - 1]
  if not last.digits.is_empty() { return :to(read_point(steps, last.letters)) }
  if last.letters == "end" { return :to_end(read_chapter(steps)) }
  if steps.size > 1 or not is_parts(last.letters) { fail :unreadable }
  :to_parts(last.letters)
}

fn read_point(steps: [Step], parts: Str) -> Point fails Problem {
  claim if succeeds and is_one_point(steps) {
    result.parts == parts and spell_number(steps, result, steps[steps.size - 1].letters)
  }

  if not parts.is_empty() and not is_parts(parts) { fail :unreadable }
  number = steps[steps.size - 1].digits.to_int() else fail :unreadable
  Point { chapter: read_chapter(steps), number, parts }
}

// Returns the chapter that stands before a point's last step, if there's one.
fn read_chapter(steps: [Step]) -> Int? fails Problem {
  match steps {
    [_] => none
    [chapter, _] if chapter.letters.is_empty() =>
      some(chapter.digits.to_int() else fail :unreadable)
    else => fail :unreadable
  }
}

// Each group is the next few steps, and only its first may have the joint. That one has it, unless
// it's the first of all.
spec fn are_split_before(groups: [[Step]], steps: [Step], joint: Joint) -> Bool {
  every at, group in groups {
    start = offset(groups, at)
    0 <= start < start + group.size <= steps.size
      and group == steps[start..start + group.size]
      and (at == 0 or steps[start].joint == joint)
      and every inside in 1..group.size { group[inside].joint != joint }
  }
}

fn split_before(steps: [Step], joint: Joint) -> List<[Step]> {
  claim are_split_before(result, steps, joint) and offset(result, result.size) == steps.size

  var groups = List<[Step]>(), start = 0
  for last in 0..steps.size {
    invariant are_split_before(groups, steps, joint) and offset(groups, groups.size) == start
    invariant 0 <= start <= last and (last < steps.size or start == last)
    invariant groups.is_empty() or start == steps.size or steps[start].joint == joint
    invariant every inside in start + 1..min(last + 1, steps.size) { steps[inside].joint != joint }

    end = last + 1
    if end == steps.size or steps[end].joint == joint {
      groups.push(steps[start..end])
      start = end
    }
  }

  groups
}
