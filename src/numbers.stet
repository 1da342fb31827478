// Reads the numbers and punctuation that follow a book's name. It decides where a reference ends,
// but not what its numbers mean.

import unicode
import ./lexing {
  first_char, skip_blanks, skip_spaces, split_digits, split_word, starts_with_digit,
}
import ./prose
import ./wording { skip_the_end }

// What joins a number to the one before it.
pub type Joint = start | colon | dot | comma | semicolon | conjunction | dash

pub data Step {
  joint: Joint,
  // Whether the joint has a space in it, as in "5, 1".
  is_spaced: Bool,
  // This is empty for a step that's only letters, as in 3a-c or 29-end.
  digits: Str,
  // In lower case.
  letters: Text,
}

pub data Run {
  steps: List<Step>,
  // The run takes in a bracket or a slash, as in Psalm 22(23) or 22/23. Those offer a choice.
  has_choice: Bool,
  // One of its steps may belong to the words after it, as in "5:3 - End of Mass".
  may_hold_prose: Bool = false,
  rest: Str,
}

// The first joint that could divide a chapter from its verse.
pub fn Run.verse_mark(self) -> Joint? {
  @steps.first_where(step => step.joint is :colon | :dot | :comma)?.joint
}

pub fn Run.has_verse_mark(self) -> Bool { @verse_mark() is not none }

// Makes the first number a chapter whatever stands before it, so that 2,3 is 2:3, and 2 is 2:end.
pub fn Run.start_with_chapter(edit self) {
  if first_mark(@steps) is some(:colon | :dot | :comma) {
    @steps[1].joint = :colon
  } else {
    @steps.insert(1, Step { joint: :colon, is_spaced: false, digits: "", letters: "end" })
  }
}

// Reads as many steps as belong to one reference, and returns none if there's no number.
// `starts_reference` says whether some text starts with a book's name, as 2 Cor 5 does.
// `repeats_book` says whether that's the book that these numbers are of.
pub fn read_run(
  text: Str,
  starts_reference: fn(Str) -> Bool,
  repeats_book: fn(Str) -> Bool,
) -> Run? {
  claim if result is some(run) { run.rest.size < text.size }

  // Straight after a name, the 22:15 of "Luke 22:15 Eucharist" is more likely a verse than a time.
  if not starts_with_digit(text)
      or starts_reference(text)
      or is_time_or_ordinal(text, :twelve_hour) {
    return none
  }

  (first, after_first) = read_step(:start, false, text)
  var run = Run { steps: [first], has_choice: false, rest: after_first }
  loop {
    decreases run.rest.size

    if skip_choice(run.steps, run.rest, starts_reference) is some(after_choice) {
      run.has_choice = true
      run.rest = after_choice
      continue
    }

    (joint, is_spaced, next) = read_joint(run.rest) else return run
    (step, after) = read_step(joint, is_spaced, next)
    if not continues(run.steps[run.steps.size - 1], step)
        or ends_sentence(run.steps, joint, is_spaced) {
      return run
    }

    // In 1 John 1:1-1 John 2:3, the number after the dash is the book's.
    if joint is :dash and repeats_book(next) { return run }

    is_apart = may_stand_apart(run.steps, step)
    if is_apart
        and (starts_reference(next)
          or is_prose(run.steps, step, next)
          or starts_unknown_book(step, next, starts_reference)) {
      return run
    }

    starts_line = run.rest[..run.rest.size - next.size].has('\n')
    if (is_apart and may_start_times_or_days(next))
        or (starts_line and may_number_item(step, after, starts_reference))
        or may_start_phrase(step, after, starts_reference) {
      run.may_hold_prose = true
    }

    run.steps.push(step)
    run.rest = after
  }
}

fn skip_choice(steps: [Step], text: Str, starts_reference: fn(Str) -> Bool) -> Str? {
  from text
  claim if result is some(rest) { rest.size < text.size }

  if text.strip_prefix("/") is some(next)
      and starts_with_digit(next)
      and not starts_reference(next) {
    return read_step(:start, false, next).1
  }

  (joint, is_spaced, after_joint) = read_joint(text) else return skip_bracket(skip_spaces(text))
  if ends_sentence(steps, joint, is_spaced) { none } else { skip_bracket(after_joint) }
}

// Skips a bracket that holds only steps, such as the other number of Psalm 22(23), or the optional
// verses of Luke 2:1-14 [15-20]. The marks that join it to its list may be inside it.
fn skip_bracket(text: Str) -> Str? {
  claim if result is some(rest) { rest.size < text.size }

  inside = try (text.strip_prefix("(") else text.strip_prefix("["))
  var rest = read_joint(inside)?.2 else skip_spaces(inside)
  if not starts_with_digit(rest) { return none }
  loop {
    decreases rest.size

    (step, after) = read_step(:start, false, rest)
    is_step = match step.letters[..] {
      "" => not step.digits.is_empty()
      "f" | "ff" | "end" => true
      else => is_parts(step.letters)
    }

    if not is_step { return none }
    at_end = skip_spaces(split_mark(skip_spaces(after)).1)
    if (at_end.strip_prefix(")") else at_end.strip_prefix("]")) is some(end) { return end }
    rest = (try read_joint(after)).2
  }
}

fn is_time_or_ordinal(text: Str, dial: prose.Dial) -> Bool {
  prose.starts_with_time(text, dial) or prose.starts_with_ordinal(text)
}

// Whether a step's number, which `text` starts with, is a time, a date or a count.
fn is_prose(steps: [Step], step: Step, text: Str) -> Bool {
  if is_time_or_ordinal(text, :twenty_four_hour) or prose.starts_with_date(text) { return true }
  if not prose.starts_with_count(text) { return false }
  match step.joint {
    :dot => true
    :colon => steps.size > 1 and not (steps[1].joint is :colon and steps[1].is_spaced)
    :start | :comma => false
    // This tells "23 and 2 hymns" from "23 and 24 are sung".
    :semicolon | :conjunction | :dash => step.digits.to_int() is some(number)
      and steps[steps.size - 1].digits.to_int() is some(previous)
      and number <= previous
  }
}

// As in "9 and 11 am" or "7-14 January", where the first number could be a verse too.
fn may_start_times_or_days(text: Str) -> Bool {
  if prose.may_start_date(text) { return true }
  if prose.skip_clock(text, :twenty_four_hour) is some(after_time)
      and skip_link(after_time) is some(later)
      and prose.starts_with_time(later, :twenty_four_hour) {
    return true
  }

  (day, after_day) = split_digits(text)
  next = skip_link(after_day) else return false
  prose.may_start_date(next)
    and day.to_int() is some(first)
    and split_digits(next).0.to_int() is some(second)
    and first < second
}

fn skip_link(text: Str) -> Str? {
  (joint, _, rest) = try read_joint(text)
  if joint is :dash | :conjunction { rest } else { none }
}

// Whether a step that starts a line may number a list's item, as in "2. Psalm 23" or "5 Creed".
fn may_number_item(step: Step, after: Str, starts_reference: fn(Str) -> Bool) -> Bool {
  if step.joint is :dash or not step.letters.is_empty() { return false }
  after_mark = after.strip_prefix(".") else after.trim_prefix(")")
  has_mark = after_mark.size < after.size
  item = skip_blanks(after_mark)
  c = first_char(item) else return false
  unicode.is_upper(c)
    or (has_mark and unicode.is_letter(c))
    or c is '"' | '“' | '‘'
    or (item.size < after_mark.size and starts_reference(item))
}

// Whether a step is a word "end" that may start a phrase, as in "5:3 to end the service".
fn may_start_phrase(step: Step, after: Str, starts_reference: fn(Str) -> Bool) -> Bool {
  if step.letters != "end" { return false }
  at_word = skip_spaces(after.trim_prefix("-"))
  match split_word(at_word).0.lower_ascii() {
    "of" => true
    "" | "and" | "or" => false
    else => step.is_spaced and not starts_reference(at_word)
  }
}

// As in "; 1 Peter 2", where the table has no Peter or the name is mistyped. After a comma, it
// takes a chapter and a verse to tell that from ", 4 Hymn 450".
fn starts_unknown_book(step: Step, text: Str, starts_reference: fn(Str) -> Bool) -> Bool {
  at_word = skip_spaces(split_digits(text).1)
  (chapter, rest) = split_digits(skip_spaces(split_word(at_word).1.trim_prefix(".")))
  has_verse = rest.get(0) is some(':' | '.' | ',') and starts_with_digit(rest[1..])
  step.digits is "1" | "2" | "3" | "4"
    and first_char(at_word) is some(c)
    and unicode.is_upper(c)
    and not chapter.is_empty()
    and (has_verse or step.joint is :semicolon)
    and not starts_reference(at_word)
}

// Whether a step's number might belong to what follows the reference. The 1 of 5:1 or 5,1 can't.
fn may_stand_apart(steps: [Step], step: Step) -> Bool {
  match step.joint {
    :start => false
    :colon | :dot | :dash => step.is_spaced
    :comma => step.is_spaced or first_mark(steps) is some(:colon | :dot)
    :semicolon | :conjunction => true
  }
}

// Only a style that spaces its dots, as 5, 1. 3 and 5. 1 do, carries on after a full stop.
fn ends_sentence(steps: [Step], joint: Joint, is_spaced: Bool) -> Bool {
  if joint is not :dot or not is_spaced { return false }
  mark = steps.get(1) else return false
  mark.joint is :colon or (mark.joint is :dot and not mark.is_spaced)
}

// The joint after a reference's first number, which shows its style.
fn first_mark(steps: [Step]) -> Joint? { steps.get(1)?.joint }

fn continues(previous: Step, step: Step) -> Bool {
  if not step.digits.is_empty() { return true }
  if step.letters == "end" {
    return step.joint is :dash or (step.joint is :colon | :dot and not step.is_spaced)
  }

  not step.is_spaced and is_parts(previous.letters) and is_parts(step.letters)
}

// Parts are lettered in order, as in 4bcd. They start early in the alphabet, since f means "and the
// following verse".
pub fn is_parts(letters: Str) -> Bool {
  letters.get(0) is some('a'..='e')
    and letters != "am"
    and every i in 1..letters.size { letters[i - 1] < letters[i] }
}

fn read_step(joint: Joint, is_spaced: Bool, text: Str) -> (Step, Str) {
  claim result.1.size <= text.size
  claim if starts_with_digit(text) { result.1.size < text.size }

  (digits, after_digits) = split_digits(text)
  if digits.is_empty() and skip_the_end(text) is some(rest) {
    return (Step { joint, is_spaced, digits, letters: "end" }, rest)
  }

  (letters, rest) = split_suffix(after_digits)
  (Step { joint, is_spaced, digits, letters: letters.lower_ascii() }, rest)
}

// Splits off the letters that belong to a number.
fn split_suffix(text: Str) -> (Str, Str) {
  (word, after_word) = split_word(skip_spaces(text))

  // A capital F by itself is more often an initial.
  if word is "f" | "ff" | "FF" {
    has_own_dot = [".,", ".;", ". and ", ". &", ". or "].any(start => after_word.starts_with(start))
    return (word, if has_own_dot { after_word.trim_prefix(".") } else { after_word })
  }

  if read_joint(text) is some((:colon, _, next)) and starts_with_digit(next) { return ("", text) }
  unicode.split_prefix_where(text, c => c is 'a'..='z' | 'A'..='Z')
}

// Returns the joint, whether it's spaced, and what follows it.
fn read_joint(text: Str) -> (Joint, Bool, Str)? {
  claim if result is some((_, _, rest)) { rest.size < text.size }

  at_mark = skip_spaces(text)
  (mark, after_mark) = split_mark(at_mark)
  var next = skip_spaces(after_mark)

  // A list may wrap onto the next line, if its last mark shows that there's more.
  is_dangling =
    mark is some(:comma | :semicolon) or (mark is some(:dash) and at_mark.size == text.size)
  if is_dangling { next = skip_line_break(next) else next }

  (word, after_word) = split_word(next)
  match worded_joint(mark, word.lower_ascii()) {
    some(:colon) => (:colon, false, skip_spaces(after_word.trim_prefix(".")))
    some(joint) => (joint, true, skip_spaces(after_word))
    none => (try mark, at_mark.size < text.size or next.size < after_mark.size, next)
  }
}

// Skips a dash, and the line break after it if there's one.
pub fn skip_dash(text: Str) -> Str? {
  (mark, rest) = split_mark(text)
  if mark is some(:dash) { skip_line_break(skip_spaces(rest)) else rest } else { none }
}

// Skips the next line's indent too.
fn skip_line_break(text: Str) -> Str? {
  skip_spaces(try (text.strip_prefix("\r\n") else text.strip_prefix("\n")))
}

fn split_mark(text: Str) -> (Joint?, Str) {
  if text.strip_prefix("--") is some(rest) { return (:dash, rest) }
  if first_char(text) is some(c) and marked_joint(c) is some(joint) {
    return (joint, text[c.utf8_size()..])
  }

  (none, text)
}

table marked_joint(mark: Char) -> Joint? {
  ':'        => :colon
  '.'        => :dot
  ','        => :comma
  ';'        => :semicolon
  '&' or '+' => :conjunction
  '-' or '\u{2010}'..='\u{2015}' or '\u{2212}' => :dash
  else       => none
}

fn worded_joint(mark: Joint?, word: Str) -> Joint? {
  match (mark, word) {
    (none | some(:comma | :colon | :semicolon), "v" | "vv" | "vs" | "verse" | "verses") => :colon
    (none | some(:comma), "and") => :conjunction
    (some(:semicolon), "and") => :semicolon
    (none, "to" | "through") => :dash
    else => none
  }
}
