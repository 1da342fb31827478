// Reads the numbers after a name with the table at hand, which says where the next reference starts
// and which of a psalm's numbers is its own.

import ./canon { Canon }
import ./headings { may_mean_other_book, read_heading, read_heading_after, read_lone_name }
import ./numbers { Mark, Names, NoNames, Run, read_run, skip_dash }
import ./ordinary_words { is_ordinary_word }
import ./psalms { Psalm }
import ./titles { Title, read_title, read_title_after }

// A range may name its book again, as in Gen 1:1-Gen 2:3. Read as two references, it would lose
// the verses between them. A dash with spaces around it is more often a list's.
pub fn read_whole_run(canon: Canon, books: [Size], text: Str, carried_mark: Mark? = none) -> Run? {
  from text, canon
  claim if result is some(run) { run.rest.size < text.size }

  var run = try read_numbers(canon, books, text, carried_mark: carried_mark)
  if run.pair is some((_, second))
      and read_psalm(canon, books, run) is some(psalm)
      and second.to_int() == psalm.number {
    run.steps[0].digits = second
  }

  var has_verses = carried_mark is not none or run.has_verse_mark()
  loop {
    numbers = skip_name_of(canon, books, skip_dash(run.rest) else return run) else return run
    var end = read_numbers(canon, books, numbers) else return run
    if has_verses and canon.has_chapters(books) { end.start_with_chapter() }

    has_verses = has_verses or end.has_verse_mark()
    run.reach_to(end)
  }
}

// Reads one run, which stops before any name of the table.
pub fn read_numbers(
  canon: Canon,
  books: [Size],
  text: Str,
  max_steps: Int? = none,
  carried_mark: Mark? = none,
) -> Run? {
  from text, canon

  // A name may take the first number. A title doesn't, or the name before it would go unreported.
  if read_heading(canon, text) is not none { return none }
  has_chapters = carried_mark is none and canon.has_chapters(books)
  read_run(text, TableNames { canon, books }, max_steps, has_chapters, carried_mark)
}

// Returns the psalm whose two numbers a run starts with, if the table says which is its own.
pub fn read_psalm(canon: Canon, books: [Size], run: Run) -> Psalm? {
  [book] = books else return none
  (first, second) = try run.pair
  (try canon.books[book].psalm_numbering()).psalm(try first.to_int(), try second.to_int())
}

// Skips a name that fits just these books, up to the number after it.
fn skip_name_of(canon: Canon, books: [Size], text: Str) -> Str? {
  from text, canon

  heading = try read_heading(canon, text)
  if heading.books == books { heading.numbers } else { none }
}

// The table's names, as they look from a run of these books.
data TableNames { canon: read Canon, books: List<Size> }

TableNames is Names {
  fn starts_reference(self, text: Str) -> Bool {
    read_heading(@canon, text) is not none
      or (read_title(text) is some(title) and ends_in_mention(@canon, title))
  }

  fn repeats_book(self, text: Str) -> Bool { skip_name_of(@canon, @books, text) is not none }

  fn starts_reference_after(self, number: Int, line: Str) -> Bool {
    read_heading_after(@canon, number, line) is not none
      or (read_title_after(number, line) is some(title) and ends_in_mention(@canon, title))
  }

  fn is_name(self, text: Str) -> Bool {
    read_lone_name(@canon, text) is not none
      or (read_title(text) is some(title) and ends_in_name(@canon, title))
  }

  fn is_own_name(self, text: Str) -> Bool {
    read_lone_name(@canon, text) is some(heading) and heading.books == @books
  }
}

// Whether a title that may mean another book ends in a name and its numbers. This doesn't ask what
// follows them, or a list of titles would be read over and over.
fn ends_in_mention(canon: Canon, title: Title) -> Bool {
  title.names.any(
    at_name => read_heading(canon, at_name) is some(heading)
      and may_mean_other_book(canon, title, heading)
      and read_run(heading.numbers, NoNames {}) is some(run)
      and not is_ordinary_word(heading.name, canon.lists(heading.key), () => run.opens_with_colon())
  )
}

// The same, for a title whose text ends with its name.
fn ends_in_name(canon: Canon, title: Title) -> Bool {
  title.names.any(
    at_name => read_lone_name(canon, at_name) is some(heading)
      and may_mean_other_book(canon, title, heading)
      and not is_ordinary_word(heading.name, canon.lists(heading.key), () => false)
  )
}
