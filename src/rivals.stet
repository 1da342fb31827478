// Notices that a mention may have lost its book's number, to the mention or the line before it.

part of mention

// Reads a title whose number the mention before it has taken. That keeps its only number, as in
// "Psalm 1 St John 3:1", and one that's out of place, as in "Ps 23—1 St John 3:1". `end` is
// where it ends in the text.
pub fn read_overlapping_title(canon: Canon, previous: Mention, text: Str, end: Size) -> Mention? {
  from text, canon
  claim if result is some(mention) { mention.is_in(text) and mention.text.size <= text.size - end }
  claim if result is some(mention) { mention.is_titled() and mention.has_own_books(canon) }

  mention = try read_titled_mention(canon, try previous.last_number(text, end))
  may_start_title = previous.run.steps.size == 1 or previous.has_stray_number(canon)
  if may_start_title and mention.text.size <= text.size - end { mention } else { none }
}

// Returns the other books that the next mention may mean, where this one has taken a number that it
// has no use for, as in "Ps 23—1 John 3:1". `end` is where this one ends in the text.
pub fn Mention.rivals_of(self, canon: Canon, next: Mention, text: Str, end: Size) -> List<Size> {
  numbered = read_heading(canon, @last_number(text, end) else return []) else return []
  if numbered.numbers.size >= next.text.size or not @has_stray_number(canon) { return [] }
  numbered.books.filter(book => not next.books.has(book))
}

// Returns the other books that it may mean, where a line has broken after their number, as in "1"
// and then "John 3:1". `gap` is the text between it and the mention before.
pub fn Mention.wrapped_rivals(self, canon: Canon, gap: Str) -> List<Size> {
  number = read_wrapped_ordinal(gap) else return []
  name = read_heading(canon, @text)?.name else return []
  numbered = Name { ..name, number }
  if name.number is not none or is_unlisted_word(canon, numbered.key()) { return [] }
  canon.books_fitting(numbered).filter(
    book => not @books.has(book) and may_exist(@run.steps, canon.books[book].chapter_lengths)
  )
}

// The text from the mention's last number, if it ends with that or its letters.
fn Mention.last_number(self, text: Str, end: Size) -> Str? {
  from text
  claim if result is some(rest) { is_rest(rest, text) }

  last = @run.steps[@run.steps.size - 1]
  rest = try text.slice(end - last.digits.size - last.letters.size, text.size)
  if starts_with_digit(rest) and split_digits(rest).0 == last.digits { rest } else { none }
}

// Whether its last number is out of place. One after a colon is always a verse.
fn Mention.has_stray_number(self, canon: Canon) -> Bool {
  [.., before, last] = @run.steps else return false
  if last.joint is :colon { return false }

  // Neither a range nor verses without their chapter can go back to start another chapter.
  if (last.joint is :dash or @carried_mark is not none)
      and last.digits.to_int() is some(number)
      and before.digits.to_int() is some(previous)
      and number <= previous {
    return true
  }

  @books.any(book => has_stray_end(@run.steps, canon.books[book].chapter_lengths))
}
