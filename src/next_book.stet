// Decides whether a number is the run's own or the next book's, as the 2 of "Is 6:1, 2 Cor 5:17"
// is.

part of numbers

// Whether a step, which `text` starts with, is the next book's number. The run then stops before
// it.
fn RunReader.starts_next_book(self, step: Step, text: Str) -> Bool {
  if may_repeat_name(step) and @names.repeats_book(text) { return true }
  may_stand_apart(@mark(), step)
    and (@names.starts_reference(text)
      or @starts_unknown_book(step, text)
      or (@edge is not none and @may_number_book(step, text)))
}

// Whether the last step would have been the next book's number, had a chapter followed that name.
fn RunReader.may_end_in_book_number(self) -> Bool {
  // The word "end" stands for the range's last verse, though a book's name may start the same way.
  last = @run.last_step()
  if last.bracketing is not :outside or last.is_end() { return false }

  named = with_chapter(@at_last) else return false
  (may_repeat_name(last) and @names.repeats_book(named))
    or (may_stand_apart(@mark(), last)
      and (@names.starts_reference(named) or @starts_wrapped_book(last, @at_last)))
}

// As in "; 1 Peter 2", where the table has no Peter or the name is mistyped. After a comma, it
// takes a chapter and a verse to tell that from ", 4 Hymn 450".
fn RunReader.starts_unknown_book(self, step: Step, text: Str) -> Bool {
  at_word = skip_spaces(split_digits(text).1)
  (word, after_word) = split_word(at_word)
  (chapter, rest) = split_digits(skip_spaces(after_word.trim_prefix(".")))
  has_verse = rest.get(0) is some(':' | '.' | ',') and starts_with_digit(rest[1..])
  step.digits is "1" | "2" | "3" | "4"
    and first_char(at_word) is some(c)
    and unicode.is_upper(c)
    and word.lower_ascii() is not "to" | "the"
    and not chapter.is_empty()
    and (has_verse or step.joint is :semicolon)
    and not @names.starts_reference(at_word)
}

// As in "; 1 Peter", where the table has no Peter, and its chapter starts the next line.
fn RunReader.starts_wrapped_book(self, step: Step, text: Str) -> Bool {
  (name, rest) = split_word(skip_spaces(split_digits(text).1))
  line = skip_to_next_line(rest.trim_prefix(".")) else return false
  starts_with_digit(line)
    and not (@names.starts_reference(line) or is_time_or_date(line))
    and @starts_unknown_book(step, "{step.digits} {name} 1")
}

// Whether the step after a bracket, which `text` starts with, is too low to be the next verse and
// may be a book's number. That book may be on the next line, or missing from the table.
fn RunReader.may_number_book(self, step: Step, text: Str) -> Bool {
  (some(number), some(last)) =
    (step.digits.to_int(), @run.last_step().digits.to_int()) else return false
  if number > last { return false }
  if @starts_unknown_book(Step { ..step, joint: :semicolon }, text) { return true }

  line = skip_to_next_line(split_digits(text).1) else return false
  @names.starts_reference("{number} {line.cut('\n').0}")
}

// Returns the number that the text starts with, and the word after it, as if a chapter followed.
fn with_chapter(text: Str) -> Text? {
  after_number = split_digits(text).1
  at_word = skip_spaces(after_number.trim_prefix("."))
  after_saint = skip_saint(at_word)
  (name, rest) = split_word(after_saint else at_word)

  // As in "St John's" or "St John 10:30 Mass".
  is_church = after_saint is not none
    and (first_char(rest) is some('\'' | '’') or starts_with_digit(skip_spaces(rest)))

  // A citation that ends in 2c has to read back, even if the table lists that as a name.
  may_end_citation = rest.is_empty() and is_parts(after_number)
  if name.is_empty() or is_church or may_end_citation { return none }
  "{text[..text.size - rest.size]}1"
}

// In 1 John 1:1-1 John 2:3, the number after the dash is the book's.
fn may_repeat_name(step: Step) -> Bool { step.joint is :dash and step.label is none }
