// Tells a run's numbers from those of the prose after it, such as times, dates, counts and a
// list's. It stops the run where that's clear, and raises a doubt where it isn't.

part of numbers

// Returns whether a step, which `text` starts with, is a time, a date or a count.
fn RunReader.stop_at_prose(edit self, step: Step, text: Str) -> Bool {
  if not may_stand_apart(@mark(), step) { return false }
  if is_time_or_date(text) { return true }
  if not is_count(@run.steps, step, text) { return false }
  if step.joint is :dot { @run.count_left_out = step.digits.to_int() }
  true
}

// Notes what else a step that's being taken could be. `text` starts with it, and `after` follows
// it.
fn RunReader.doubt_step(edit self, step: Step, text: Str, after: Str) {
  is_apart = may_stand_apart(@mark(), step)
  starts_line = @run.rest[..@run.rest.size - text.size].has('\n')
  if (is_apart and may_start_times_or_days(text))
      or (starts_line and @may_number_item(step, after))
      or @may_start_phrase(step, after) {
    @run.raise(:step_starts_prose)
  }

  // A range that wraps after its dash has no space in it.
  is_spaced = is_apart and step.is_spaced and not (starts_line and step.joint is :dash)
  if is_spaced { @after_time = prose.skip_quarter_hour(text)?.size }
}

// Notes what else the run's last numbers could be, once it has stopped. `text` starts with the run.
fn RunReader.doubt_ending(edit self, text: Str) {
  claim @run.rest == old @run.rest

  // As in "(1) Gen 1:1-5; (2) Psalm 23", where the 2 is no optional chapter.
  last = @run.last_step()
  if last.bracketing is :opening
      and last.joint is :semicolon
      and @may_number_item(last, text[text.size - @run.rest.size - 1..]) {
    @run.raise(:unread_choice)
  }

  if @after_time == @run.rest.size { @run.raise(:ends_in_time) }
  if @may_end_in_book_number() { @run.raise(:ends_in_book_number) }
}

// Whether a step's number might belong to what follows the reference. The 1 of 5:1, 5,1 or
// "verse 1" can't.
fn may_stand_apart(mark: Mark?, step: Step) -> Bool {
  step.label is none and match step.joint {
    :start => false
    :colon | :dot | :dash => step.is_spaced
    :comma => step.is_spaced or mark?.joint is some(:colon | :dot)
    :semicolon | :conjunction => true
  }
}

// Only a style that spaces its dots, as 5, 1. 3 and 5. 1 do, carries on after a full stop.
fn ends_sentence(style: Mark?, link: Link) -> Bool {
  if link.joint is not :dot or not link.is_spaced { return false }
  mark = style else return false
  mark.joint is :colon or (mark.joint is :dot and not mark.is_spaced)
}

fn is_time_or_ordinal(text: Str, dial: prose.Dial) -> Bool {
  prose.starts_with_time(text, dial) or prose.starts_with_ordinal(text)
}

fn is_time_or_date(text: Str) -> Bool {
  is_time_or_ordinal(text, :twenty_four_hour) or prose.starts_with_date(text)
}

// Whether a step's number, which `text` starts with, is a count.
fn is_count(steps: [Step], step: Step, text: Str) -> Bool {
  if not prose.starts_with_count(text) { return false }
  match step.joint {
    :dot => true
    :colon => steps.size > 1 and not (steps[1].joint is :colon and steps[1].is_spaced)
    :start | :comma => false
    // This tells "23 and 2 hymns" from "23 and 24 are sung".
    :semicolon | :conjunction | :dash => step.digits.to_int() is some(number)
      and steps[steps.size - 1].digits.to_int() is some(previous)
      and number <= previous
  }
}

// As in "9 and 11 am" or "7-14 January", where the first number could be a verse too.
fn may_start_times_or_days(text: Str) -> Bool {
  if prose.may_start_date(text) { return true }
  if prose.skip_clock(text, :twenty_four_hour) is some(after_time)
      and skip_link(after_time) is some(later)
      and prose.starts_with_time(later, :twenty_four_hour) {
    return true
  }

  (day, after_day) = split_digits(text)
  next = skip_link(after_day) else return false
  prose.may_start_date(next)
    and day.to_int() is some(first)
    and split_digits(next).0.to_int() is some(second)
    and first < second
}

// Whether a step that starts a line may number a list's item, as in "2. Psalm 23" or "5 Creed".
fn RunReader.may_number_item(self, step: Step, after: Str) -> Bool {
  if step.joint is :dash or not step.letters.is_empty() { return false }
  after_mark = after.strip_prefix(".") else after.trim_prefix(")")
  has_mark = after_mark.size < after.size
  item = skip_blanks(after_mark)
  c = first_char(item) else return false
  unicode.is_upper(c)
    or (has_mark and unicode.is_letter(c))
    or c is '"' | '“' | '‘'
    or (item.size < after_mark.size and @names.starts_reference(item))
}

// Whether a step's word may start a phrase, as in "5:3 to end the service" or "5:3 and verse 2 of
// the hymn".
fn RunReader.may_start_phrase(self, step: Step, after: Str) -> Bool {
  if not step.is_end() and (step.label is none or step.joint is :colon) { return false }
  at_word = skip_spaces(after.trim_prefix("-"))
  match split_word(at_word).0.lower_ascii() {
    "of" => true
    "" | "and" | "or" => false
    else => step.is_end() and step.is_spaced and not @names.starts_reference(at_word)
  }
}
