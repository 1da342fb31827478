// Decides whether a number is the run's own or the next book's, as the 2 of "Is 6:1, 2 Cor 5:17"
// is. If the book's chapter follows, the run stops before the number. If only its name does, the
// run keeps the number, and is in doubt.

part of numbers

// Whether a step, which `text` starts with, is the next book's number.
fn RunReader.starts_next_book(self, step: Step, text: Str) -> Bool {
  if may_repeat_name(step) and @names.repeats_book(text) { return true }
  if not may_stand_apart(@mark(), step) { return false }
  if @names.starts_reference(text) { return true }

  // It takes less to give up a number after a bracket, if it's too low to be the next verse.
  if @edge is not none
      and step.digits.to_int() is some(number)
      and @run.last_step().digits.to_int() is some(previous)
      and number <= previous {
    if @starts_unknown_book(text, needs_verse: false) { return true }
    line = skip_to_next_line(split_digits(text).1) else return false
    return @names.starts_reference_after(number, line.cut('\n').0)
  }

  // After a comma, it takes a verse to tell a book from the hymn of ", 4 Hymn 450".
  @starts_unknown_book(text, needs_verse: step.joint is not :semicolon)
}

// Whether the last step would have been the next book's number, had a chapter followed that name.
fn RunReader.may_end_in_book_number(self) -> Bool {
  // The word "end" stands for a range's last verse, even if a book's name starts the same way.
  last = @run.last_step()
  if last.bracketing is not :outside or last.is_end() { return false }

  name = leading_name(@at_last) else return false
  if may_repeat_name(last) and @names.is_own_name(name) { return true }
  may_stand_apart(@mark(), last)
    and (@names.is_name(name) or (last.joint is :semicolon and @wraps_unknown_book(@at_last)))
}

// In 1 John 1:1-1 John 2:3, the number after the dash is the book's.
fn may_repeat_name(step: Step) -> Bool { step.joint is :dash and step.label is none }

// Returns as much of the text as could be a numbered name: its number, any saint and one word.
fn leading_name(text: Str) -> Str? {
  after_number = split_digits(text).1
  at_word = skip_spaces(after_number.trim_prefix("."))
  after_saint = skip_saint(at_word)
  (word, rest) = split_word(after_saint else at_word)

  // As in "St John's" or "St John 10:30 Mass".
  is_church = after_saint is not none
    and (first_char(rest) is some('\'' | '’') or starts_with_digit(skip_spaces(rest)))

  // A citation that ends in 2c has to read back, even if the table lists that as a name.
  may_end_citation = rest.is_empty() and is_parts(after_number)
  if word.is_empty() or is_church or may_end_citation { return none }
  text[..text.size - rest.size]
}

// A word that looks like a numbered book's name, though the table may lack it or it's mistyped.
data LikelyName {
  word: Str,
  // The text from the word.
  text: Str,
  // What follows the word and any dot.
  rest: Str,
}

// Reads the word with a capital that follows a number from 1 to 4.
fn read_likely_name(text: Str) -> LikelyName? {
  (number, after_number) = split_digits(text)
  if number is not "1" | "2" | "3" | "4" { return none }
  at_word = skip_spaces(after_number)
  (word, rest) = split_word(at_word)
  if not unicode.is_upper(try first_char(word)) or is_common_word(word) { return none }

  LikelyName { word, text: at_word, rest: rest.trim_prefix(".") }
}

// As in "1 Peter 2", where the table has no Peter.
fn RunReader.starts_unknown_book(self, text: Str, needs_verse: Bool) -> Bool {
  name = read_likely_name(text) else return false
  (chapter, rest) = split_digits(skip_spaces(name.rest))
  has_verse = rest.get(0) is some(':' | '.' | ',') and starts_with_digit(rest[1..])
  not chapter.is_empty()
    and (has_verse or not needs_verse)
    and not @names.starts_reference(name.text)
}

// The same, where its chapter starts the next line.
fn RunReader.wraps_unknown_book(self, text: Str) -> Bool {
  name = read_likely_name(text) else return false
  line = skip_to_next_line(name.rest) else return false
  starts_with_digit(line)
    and not (@names.starts_reference(line) or is_time_or_date(line) or @names.is_name(name.word))
}
