// Reads the numbers and punctuation that follow a book's name. It decides where a reference ends,
// but not what its numbers mean.

part brackets, links

import unicode
import ./lexing {
  first_char, skip_blanks, skip_spaces, split_digits, split_word, starts_with_digit,
  starts_with_letter,
}
import ./prose
import ./titles { skip_saint }
import ./wording { Label, read_label, skip_the_end, split_label }

// What joins a number to the one before it.
pub type Joint = start | colon | dot | comma | semicolon | conjunction | dash

// Whether a step is in a bracket. The first one in each is told apart, since two may touch.
pub type Bracketing = outside | opening | inside

pub data Step {
  joint: Joint,
  // Whether the joint has a space in it, as in "5, 1".
  is_spaced: Bool,
  label: Label? = none,
  // Its joint is a word for verse with a comma or a semicolon before it, as in "5, v. 1".
  is_set_off: Bool = false,
  // This is empty for a step that's only letters, as in 3a-c or 29-end.
  digits: Str,
  // In lower case.
  letters: Text,
  bracketing: Bracketing = :outside,
}

// Whether a bracket opens or closes between this step and the one before it.
pub fn Step.is_at_edge(self, previous: Step) -> Bool {
  @bracketing is :opening or (@bracketing is :outside and previous.bracketing is not :outside)
}

// Whether a word for verse stands in place of its colon, as in "5 v. 1".
pub fn Step.is_divided_by_word(self) -> Bool { @joint is :colon and @label is some(:verse) }

// What follows a number that's called a chapter, to take in all of it.
const chapter_end = Step { joint: :colon, is_spaced: false, digits: "", letters: "end" }

// The joint after a reference's first number, which shows its style.
pub data Mark { joint: Joint, is_spaced: Bool }

pub data Run {
  steps: List<Step>,
  // The run takes in a slash, or a bracket that can't be optional verses. Its steps leave those
  // out.
  has_choice: Bool,
  // Its first number, and the one in a round bracket after it, as they're typed in Psalm 22(23).
  // Only one of them is a step.
  pair: (Str, Str)? = none,
  // A bracket or a slash may give one of its chapters a second number, in any form.
  has_two_numbers: Bool = false,
  // One of its steps may belong to the words after it, as in "5:3 - End of Mass".
  may_hold_prose: Bool = false,
  // One of its steps is joined on too loosely to be trusted, as in "3a and b", or verses that start
  // the line after their chapter's colon.
  is_loose: Bool = false,
  // Its last two steps could be a time, as in "2:1-14, 10:30 Sung Mass", or its last could be the
  // next book's number, as in "4 and 1 Corinthians".
  has_suspect_end: Bool = false,
  // The number that it stops before just because a word follows that, as in "10-15. 19 is read".
  count_after_dot: Int? = none,
  rest: Str,
}

// The first joint that could divide a chapter from its verse.
pub fn Run.verse_mark(self) -> Joint? {
  @steps.first_where(step => step.joint is :colon | :dot | :comma)?.joint
}

pub fn Run.has_verse_mark(self) -> Bool { @verse_mark() is not none }

pub fn Run.mark(self) -> Mark? {
  step = try @steps.get(1)
  Mark { joint: step.joint, is_spaced: step.is_spaced }
}

pub fn Run.opens_with_colon(self) -> Bool { first_mark(@steps) is some(:colon) }

// Whether its last number ends a range that may be spelled out, as "to 12" and "-verse 12" are.
pub fn Run.ends_worded_range(self) -> Bool {
  @steps.last_where(step => step != chapter_end) is some(last)
    and last.joint is :dash
    and (last.is_spaced or last.label is not none)
}

// Whether it starts with a range, and has no number that has to be a chapter.
pub fn Run.is_bare_range(self) -> Bool {
  first_mark(@steps) is some(:dash)
    and not @steps.any(step => step.joint is :colon or step.is_called_chapter())
}

// Whether its first range is of times, days or things. `text` starts with its first number.
pub fn Run.is_prose_range(self, text: Str) -> Bool {
  end = skip_link(split_digits(text).1) else return false
  is_time_or_ordinal(end, :twenty_four_hour)
    or prose.may_start_date(end)
    or (@steps.size == 2 and prose.starts_with_counted_word(@rest))
}

// Makes the first number a chapter whatever stands before it, so that 2,3 is 2:3, and 2 is 2:end.
pub fn Run.start_with_chapter(edit self) {
  if first_mark(@steps) is some(:colon | :dot | :comma) {
    @steps[1].joint = :colon
    if @steps[1].is_divided_by_word() { @steps[0].label = :chapter }
  } else {
    @steps.insert(1, chapter_end)
  }
}

// Reads as many steps as belong to one reference, and returns none if there's no number.
// `starts_reference` says whether some text starts with a book's name, as 2 Cor 5 does.
// `repeats_book` says whether that's the book that these numbers are of.
// With `max_steps`, it only reads how the reference opens.
// `has_chapters` says whether a first number by itself is a chapter.
// `carried_mark` is for verses that lack their chapter, and is the one that would follow it.
pub fn read_run(
  text: Str,
  starts_reference: fn(Str) -> Bool,
  repeats_book: fn(Str) -> Bool,
  max_steps: Int? = none,
  has_chapters: Bool = true,
  carried_mark: Mark? = none,
) -> Run? {
  claim if result is some(run) { run.rest.size < text.size }

  // Straight after a bracket, `edge` is the joint for a number with no mark before it.
  (opening, first_edge) = try start_run(text, starts_reference, has_chapters)
  after_opening = opening.rest.size
  var run = opening, edge = first_edge, unclosed = 0
  var after_time: Int? = none, at_last = text
  while run.steps.size < (max_steps else Int.max_value()) {
    decreases run.rest.size

    if skip_slash(run.rest, starts_reference) is some(after_slash) {
      run.has_choice = true
      if has_chapters and may_end_in_chapter(run.steps, after_slash) { run.has_two_numbers = true }
      run.rest = after_slash
      edge = none
      continue
    }

    if unclosed > 0 and read_closer(run.rest) is some((last_joint, _, after_closer)) {
      unclosed -= 1
      run.rest = after_closer
      edge = last_joint else :conjunction
      continue
    }

    mark = carried_mark else run.mark()
    if read_next_bracket(run.steps, mark, run.rest) is some((outer, bracket)) {
      run.add_bracket(outer, bracket, edge else :conjunction, has_chapters)
      unclosed += bracket.unclosed
      run.rest = bracket.rest
      edge = bracket.last_joint else :conjunction
      continue
    }

    previous = run.steps[run.steps.size - 1]
    wrapped = read_wrapped_colon(previous, run.rest, starts_reference)
    link = wrapped
      else (match edge {
        some(joint) => read_link_after_bracket(previous, joint, run.rest)
        none => read_link(run.rest)
      })
      else break
    next = link.rest
    (step, after) = read_step(link)
    is_loose = wrapped is not none or is_lone_half(previous, step, next)
    if not (is_loose or continues(previous, step)) or ends_sentence(mark, link) { break }

    if may_repeat_name(step) and repeats_book(next) { break }

    is_apart = may_stand_apart(mark, step)
    if is_apart
        and (starts_reference(next)
          or is_time_or_date(next)
          or starts_unknown_book(step, next, starts_reference)
          or (edge is not none and may_number_book(previous, step, next, starts_reference))) {
      break
    }

    if is_apart and is_count(run.steps, step, next) {
      if step.joint is :dot { run.count_after_dot = step.digits.to_int() }
      break
    }

    starts_line = run.rest[..run.rest.size - next.size].has('\n')
    if (is_apart and may_start_times_or_days(next))
        or (starts_line and may_number_item(step, after, starts_reference))
        or may_start_phrase(step, after, starts_reference) {
      run.may_hold_prose = true
    }

    // A range that wraps after its dash has no space in it.
    is_spaced = is_apart and step.is_spaced and not (starts_line and step.joint is :dash)
    if is_spaced { after_time = prose.skip_quarter_hour(next)?.size }

    run.is_loose = run.is_loose or is_loose
    run.steps.push(step)
    at_last = next
    run.rest = after
    edge = none
  }

  // A bracket after a name is only a reading's if more follows, unlike that of "John (9.30) 11am".
  if max_steps is none and first_edge is not none and run.rest.size == after_opening { return none }

  // As in "(1) Gen 1:1-5; (2) Psalm 23", where the 2 is no optional chapter.
  last = run.steps[run.steps.size - 1]
  if last.bracketing is :opening
      and last.joint is :semicolon
      and may_number_item(last, text[text.size - run.rest.size - 1..], starts_reference) {
    run.has_choice = true
  }

  may_end_in_book_number = last.bracketing is :outside
    and last.letters != "end"
    and with_chapter(at_last) is some(named)
    and ((may_repeat_name(last) and repeats_book(named))
      or (may_stand_apart(carried_mark else run.mark(), last)
        and (starts_reference(named) or starts_wrapped_book(last, at_last, starts_reference))))
  run.has_suspect_end = after_time == run.rest.size or may_end_in_book_number
  if run.steps.any(step => step.is_called_chapter()) { run.mark_chapters() }
  run
}

// Reads a run's first number, or else its first bracket and the joint at that one's edge.
fn start_run(text: Str, starts_reference: fn(Str) -> Bool, has_chapters: Bool) -> (Run, Joint?)? {
  from text
  claim if result is some((run, _)) { run.rest.size < text.size }

  if not starts_with_digit(text) {
    bracket = try read_first_bracket(text)
    if has_chapters and first_mark(bracket.steps) is not some(:colon | :dot | :comma) {
      return none
    }

    (has_choice, edge) = (not bracket.may_be_optional(), bracket.last_joint else :conjunction)
    return (Run { steps: bracket.steps, has_choice, rest: bracket.rest }, edge)
  }

  // Straight after a name, the 22:15 of "Luke 22:15 Eucharist" is more likely a verse than a time.
  if starts_reference(text) or is_time_or_ordinal(text, :twelve_hour) { return none }
  (first, rest) = read_step(Link { rest: text })
  (Run { steps: [first], has_choice: false, rest }, none)
}

fn Step.is_called_chapter(self) -> Bool { @label is some(:chapter | :chapters) }

// Puts the marks that say the same as the word "chapter". So "1:40 to chapter 2 and 4" becomes
// 1:40-2:end; 4, and "1:1 and chapter 3" becomes 1:1; 3.
fn Run.mark_chapters(edit self) {
  var marked = List<Step>(), follows_end = false
  for at, step in @steps {
    starts_afresh = step.joint is :conjunction and (step.is_called_chapter() or follows_end)
    marked.push(if starts_afresh { Step { ..step, joint: :semicolon } } else { step })

    may_have_verse = @steps.get(at + 1)?.joint is some(:colon | :dot | :comma)
    follows_end = step.joint is :dash and step.is_called_chapter() and not may_have_verse
    if follows_end {
      marked.push(Step { ..chapter_end, bracketing: step.bracketing })
    }
  }

  @steps = marked
}

// Skips the other number of Psalm 22/23.
fn skip_slash(text: Str, starts_reference: fn(Str) -> Bool) -> Str? {
  from text
  claim if result is some(rest) { rest.size < text.size }

  next = try text.strip_prefix("/")
  if not starts_with_digit(next) or starts_reference(next) { return none }
  read_step(Link { rest: next }).1
}

fn is_time_or_ordinal(text: Str, dial: prose.Dial) -> Bool {
  prose.starts_with_time(text, dial) or prose.starts_with_ordinal(text)
}

fn is_time_or_date(text: Str) -> Bool {
  is_time_or_ordinal(text, :twenty_four_hour) or prose.starts_with_date(text)
}

// Whether a step's number, which `text` starts with, is a count.
fn is_count(steps: [Step], step: Step, text: Str) -> Bool {
  if not prose.starts_with_count(text) { return false }
  match step.joint {
    :dot => true
    :colon => steps.size > 1 and not (steps[1].joint is :colon and steps[1].is_spaced)
    :start | :comma => false
    // This tells "23 and 2 hymns" from "23 and 24 are sung".
    :semicolon | :conjunction | :dash => step.digits.to_int() is some(number)
      and steps[steps.size - 1].digits.to_int() is some(previous)
      and number <= previous
  }
}

// As in "9 and 11 am" or "7-14 January", where the first number could be a verse too.
fn may_start_times_or_days(text: Str) -> Bool {
  if prose.may_start_date(text) { return true }
  if prose.skip_clock(text, :twenty_four_hour) is some(after_time)
      and skip_link(after_time) is some(later)
      and prose.starts_with_time(later, :twenty_four_hour) {
    return true
  }

  (day, after_day) = split_digits(text)
  next = skip_link(after_day) else return false
  prose.may_start_date(next)
    and day.to_int() is some(first)
    and split_digits(next).0.to_int() is some(second)
    and first < second
}

// Whether a step that starts a line may number a list's item, as in "2. Psalm 23" or "5 Creed".
fn may_number_item(step: Step, after: Str, starts_reference: fn(Str) -> Bool) -> Bool {
  if step.joint is :dash or not step.letters.is_empty() { return false }
  after_mark = after.strip_prefix(".") else after.trim_prefix(")")
  has_mark = after_mark.size < after.size
  item = skip_blanks(after_mark)
  c = first_char(item) else return false
  unicode.is_upper(c)
    or (has_mark and unicode.is_letter(c))
    or c is '"' | '“' | '‘'
    or (item.size < after_mark.size and starts_reference(item))
}

// Whether a step's word may start a phrase, as in "5:3 to end the service" or "5:3 and verse 2 of
// the hymn".
fn may_start_phrase(step: Step, after: Str, starts_reference: fn(Str) -> Bool) -> Bool {
  is_end = step.letters == "end"
  if not is_end and (step.label is none or step.joint is :colon) { return false }
  at_word = skip_spaces(after.trim_prefix("-"))
  match split_word(at_word).0.lower_ascii() {
    "of" => true
    "" | "and" | "or" => false
    else => is_end and step.is_spaced and not starts_reference(at_word)
  }
}

// As in "; 1 Peter 2", where the table has no Peter or the name is mistyped. After a comma, it
// takes a chapter and a verse to tell that from ", 4 Hymn 450".
fn starts_unknown_book(step: Step, text: Str, starts_reference: fn(Str) -> Bool) -> Bool {
  at_word = skip_spaces(split_digits(text).1)
  (word, after_word) = split_word(at_word)
  (chapter, rest) = split_digits(skip_spaces(after_word.trim_prefix(".")))
  has_verse = rest.get(0) is some(':' | '.' | ',') and starts_with_digit(rest[1..])
  step.digits is "1" | "2" | "3" | "4"
    and first_char(at_word) is some(c)
    and unicode.is_upper(c)
    and word.lower_ascii() is not "to" | "the"
    and not chapter.is_empty()
    and (has_verse or step.joint is :semicolon)
    and not starts_reference(at_word)
}

// As in "; 1 Peter", where the table has no Peter, and its chapter starts the next line.
fn starts_wrapped_book(step: Step, text: Str, starts_reference: fn(Str) -> Bool) -> Bool {
  (name, rest) = split_word(skip_spaces(split_digits(text).1))
  line = skip_to_next_line(rest.trim_prefix(".")) else return false
  starts_with_digit(line)
    and not (starts_reference(line) or is_time_or_date(line))
    and starts_unknown_book(step, "{step.digits} {name} 1", starts_reference)
}

// Returns the number that the text starts with, and the word after it, as if a chapter followed.
fn with_chapter(text: Str) -> Text? {
  after_number = split_digits(text).1
  at_word = skip_spaces(after_number.trim_prefix("."))
  after_saint = skip_saint(at_word)
  (name, rest) = split_word(after_saint else at_word)

  // As in "St John's" or "St John 10:30 Mass".
  is_church = after_saint is not none
    and (first_char(rest) is some('\'' | '’') or starts_with_digit(skip_spaces(rest)))

  // A citation that ends in 2c has to read back, even if the table lists that as a name.
  may_end_citation = rest.is_empty() and is_parts(after_number)
  if name.is_empty() or is_church or may_end_citation { return none }
  "{text[..text.size - rest.size]}1"
}

// In 1 John 1:1-1 John 2:3, the number after the dash is the book's.
fn may_repeat_name(step: Step) -> Bool { step.joint is :dash and step.label is none }

// Whether a step's number might belong to what follows the reference. The 1 of 5:1, 5,1 or
// "verse 1" can't.
fn may_stand_apart(mark: Mark?, step: Step) -> Bool {
  step.label is none and match step.joint {
    :start => false
    :colon | :dot | :dash => step.is_spaced
    :comma => step.is_spaced or mark?.joint is some(:colon | :dot)
    :semicolon | :conjunction => true
  }
}

// Only a style that spaces its dots, as 5, 1. 3 and 5. 1 do, carries on after a full stop.
fn ends_sentence(style: Mark?, link: Link) -> Bool {
  if link.joint is not :dot or not link.is_spaced { return false }
  mark = style else return false
  mark.joint is :colon or (mark.joint is :dot and not mark.is_spaced)
}

fn first_mark(steps: [Step]) -> Joint? { steps.get(1)?.joint }

fn continues(previous: Step, step: Step) -> Bool {
  if not step.digits.is_empty() { return true }
  if step.letters == "end" {
    return step.joint is :dash or (step.joint is :colon | :dot and not step.is_spaced)
  }

  not step.is_spaced and is_parts(previous.letters) and is_parts(step.letters)
}

// Whether a step, which `text` starts with, is a later half of the verse before, as in "3a and b".
fn is_lone_half(previous: Step, step: Step, text: Str) -> Bool {
  if not step.digits.is_empty() or not step.is_spaced { return false }

  // A capital is more often an initial, as in "3a, B. Smith".
  word = split_word(text).0
  half = match step.joint {
    :conjunction => word.lower_ascii()
    :comma | :dash => "{word}"
    else => return false
  }

  is_parts(previous.letters)
    and is_parts(half)
    and half != "be"
    and half.bytes.all(letter => previous.letters[previous.letters.size - 1] < letter <= 'e')
}

// Reads a colon that ends its line, if the next line may start with the verses of `previous`.
fn read_wrapped_colon(previous: Step, text: Str, starts_reference: fn(Str) -> Bool) -> Link? {
  from text
  claim if result is some(link) { link.rest.size < text.size }

  if previous.joint is :colon or not previous.letters.is_empty() { return none }
  after_colon = try skip_spaces(text).strip_prefix(":")
  (label, line) = split_label(try skip_to_next_line(after_colon))
  if not starts_with_digit(line) or label is some(:chapter | :chapters) { return none }

  link = Link { joint: :colon, label, rest: line }
  (step, after) = read_step(link)

  // After "5:1-12", the colon more likely introduces a list.
  may_be_verse = previous.joint is not :start | :semicolon
  is_apart = starts_reference(line)
    or starts_unknown_book(step, line, starts_reference)
    or is_time_or_date(line)
    or (may_be_verse
      and (prose.starts_with_count(line) or may_number_item(step, after, starts_reference)))
  if is_apart { none } else { link }
}
