// Reads the numbers and punctuation that follow a book's name. It decides where a reference ends,
// but not what its numbers mean. This file has what's read, and run_reader.stet does the reading.

part brackets, endings, links, next_book, run_reader

import unicode
import ./doubts { Doubt }
import ./lexing {
  first_char, skip_blanks, skip_spaces, split_digits, split_word, starts_with_digit,
  starts_with_letter,
}
import ./ordinary_words { is_common_word }
import ./prose
import ./titles { skip_saint }
import ./wording { Label, read_label, skip_the_end, split_label }

// What joins a number to the one before it.
pub type Joint = start | colon | dot | comma | semicolon | conjunction | dash

// Whether a step is in a bracket. The first one in each is told apart, since two may touch.
pub type Bracketing = outside | opening | inside

pub data Step {
  joint: Joint,
  // Whether the joint has a space in it, as in "5, 1".
  is_spaced: Bool,
  label: Label? = none,
  // Its joint is a word for verse with a comma or a semicolon before it, as in "5, v. 1".
  is_set_off: Bool = false,
  // This is empty for a step that's only letters, as in 3a-c or 29-end.
  digits: Str,
  // In lower case.
  letters: Text,
  bracketing: Bracketing = :outside,
}

// Whether a bracket opens or closes between this step and the one before it.
pub fn Step.is_at_edge(self, previous: Step) -> Bool {
  @bracketing is :opening or (@bracketing is :outside and previous.bracketing is not :outside)
}

// Whether a word for verse stands in place of its colon, as in "5 v. 1".
pub fn Step.is_divided_by_word(self) -> Bool { @joint is :colon and @label is some(:verse) }

fn Step.is_called_chapter(self) -> Bool { @label is some(:chapter | :chapters) }

// Whether it's the word that stands for a chapter's last verse.
fn Step.is_end(self) -> Bool { @letters == "end" }

// What follows a number that's called a chapter, to take in all of it.
const chapter_end = Step { joint: :colon, is_spaced: false, digits: "", letters: "end" }

// The joint after a reference's first number, which shows its style.
pub data Mark { joint: Joint, is_spaced: Bool }

pub data Run {
  steps: List<Step>,
  // Its first number, and the one in a round bracket after it, as they're typed in Psalm 22(23).
  // Only one of them is a step.
  pair: (Str, Str)? = none,
  // A bracket or a slash may give one of its chapters a second number, in any form.
  has_two_numbers: Bool = false,
  // The number after a dot that it stops before, taking it for a count, as in "10-15. 19 is read".
  // It takes the book to tell whether that could be a verse.
  count_left_out: Int? = none,
  // Those that were raised as it was read.
  doubts: List<Doubt> = [],
  rest: Str,
}

pub fn Run.last_step(self) -> read Step { @steps[@steps.size - 1] }

// The first joint that could divide a chapter from its verse.
pub fn Run.verse_mark(self) -> Joint? {
  @steps.first_where(step => step.joint is :colon | :dot | :comma)?.joint
}

pub fn Run.has_verse_mark(self) -> Bool { @verse_mark() is not none }

pub fn Run.mark(self) -> Mark? {
  step = try @steps.get(1)
  Mark { joint: step.joint, is_spaced: step.is_spaced }
}

pub fn Run.opens_with_colon(self) -> Bool { first_mark(@steps) is some(:colon) }

// Whether its last number ends a range that may be spelled out, as "to 12" and "-verse 12" are.
pub fn Run.ends_worded_range(self) -> Bool {
  @steps.last_where(step => step != chapter_end) is some(last)
    and last.joint is :dash
    and (last.is_spaced or last.label is not none)
}

// Whether it starts with a range, and has no number that has to be a chapter.
pub fn Run.is_bare_range(self) -> Bool {
  first_mark(@steps) is some(:dash)
    and not @steps.any(step => step.joint is :colon or step.is_called_chapter())
}

// Whether its first range is of times, days or things. `text` starts with its first number.
pub fn Run.is_prose_range(self, text: Str) -> Bool {
  end = skip_link(split_digits(text).1) else return false
  is_time_or_ordinal(end, :twenty_four_hour)
    or prose.may_start_date(end)
    or (@steps.size == 2 and prose.starts_with_counted(@rest, :range))
}

// Goes on to the end of a range that names its book again, as in Gen 1:1-Gen 2:3.
pub fn Run.reach_to(edit self, take end: Run) {
  end.steps[0].joint = :dash
  @steps.extend(end.steps)
  @has_two_numbers = @has_two_numbers or end.has_two_numbers
  @count_left_out = end.count_left_out
  @rest = end.rest

  // Its own last numbers no longer end it.
  @doubts.retain(doubt => doubt is not :ends_in_time | :ends_in_book_number)
  for doubt in end.doubts { @raise(doubt) }
  if end.pair is not none { @raise(:unread_choice) }
}

fn Run.raise(edit self, doubt: Doubt) { @doubts.push_unique(doubt) }

// Makes the first number a chapter whatever stands before it, so that 2,3 is 2:3, and 2 is 2:end.
pub fn Run.start_with_chapter(edit self) {
  if first_mark(@steps) is some(:colon | :dot | :comma) {
    @steps[1].joint = :colon
    if @steps[1].is_divided_by_word() { @steps[0].label = :chapter }
  } else {
    @steps.insert(1, chapter_end)
  }
}

// Puts the marks that say the same as the word "chapter". So "1:40 to chapter 2 and 4" becomes
// 1:40-2:end; 4, and "1:1 and chapter 3" becomes 1:1; 3.
fn Run.mark_chapters(edit self) {
  var marked = List<Step>(), follows_end = false
  for at, step in @steps {
    starts_afresh = step.joint is :conjunction and (step.is_called_chapter() or follows_end)
    marked.push(if starts_afresh { Step { ..step, joint: :semicolon } } else { step })

    may_have_verse = @steps.get(at + 1)?.joint is some(:colon | :dot | :comma)
    follows_end = step.joint is :dash and step.is_called_chapter() and not may_have_verse
    if follows_end {
      marked.push(Step { ..chapter_end, bracketing: step.bracketing })
    }
  }

  @steps = marked
}

fn first_mark(steps: [Step]) -> Joint? { steps.get(1)?.joint }
