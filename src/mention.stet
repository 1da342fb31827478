// Reads one mention of scripture: a name that fits some book, and the numbers after it.

part rivals, selection, shorter_form

import ./book_runs { read_numbers, read_psalm, read_whole_run }
import ./canon { Book, Canon }
import ./choices { blame_brackets, doubt_brackets, may_have_second_psalm }
import ./doubts { Doubt, Stage, first_doubt }
import ./headings { Heading, may_mean_other_book, read_heading }
import ./leftovers { stops_short }
import ./lexing { is_past_number, is_rest, skip_spaces, split_digits, starts_with_digit }
import ./longer_form { LongerForm }
import ./misreadings { doubt_steps, may_lose_later_verse, may_lose_other_number }
import ./names { Name, read_wrapped_ordinal }
import ./notation { Lead, Listing, has_stray_end, may_exist, read_listing }
import ./numbers { Joint, Mark, Run, starts_with_optional_verses }
import ./ordinary_words { is_ordinary_word, is_unlisted_word }
import ./problem { Problem }
import ./prose
import ./psalms { Psalm }
import ./titles { read_title }
import ./typed { spell_ranges }
import ./verses { Range }
import ./wording { skip_verse_label }

pub data Mention {
  // The text from its start.
  text: Str,
  books: List<Size>,
  run: Run,
  // For a shorter form, the reading that has its name.
  longer: Frozen<LongerForm>? = none,
  // For a shorter form, the chapter that bare verses are in, if that's clear.
  chapter: Int? = none,
  // For a shorter form that lacks its chapter, the mark that the longer form puts after it.
  carried_mark: Mark? = none,
  // The books that it means if their number ends the mention or the line before it.
  rivals: List<Size> = [],
  // The word "chapter" stands between its name and its numbers.
  has_chapter_word: Bool = false,
  // Those that come from its name and the text around it. Its run has more.
  doubts: List<Doubt> = [],
}

// Whether its name ends a title that may mean another book.
pub fn Mention.is_titled(self) -> Bool { @doubts.has(:title) }

// The mention is some of the text's bytes, and not none.
pub spec fn Mention.is_in(self, text: [u8]) -> Bool {
  is_rest(@text, text) and @run.rest.size < @text.size
}

// Its numbers are the ones that its text has.
pub spec fn Mention.has_own_numbers(self, canon: Canon) -> Bool {
  read_typed_run(canon, @books, @text, @carried_mark) is some(run)
    and run == @run
    and (@carried_mark is none or @run.is_bare_range())
}

// Reads the numbers that a text starts with, after its name if it has one. With a mark, they're
// verses that have no name. This is for claims.
pub fn read_typed_run(canon: Canon, books: [Size], text: Str, carried_mark: Mark?) -> Run? {
  from text, canon

  numbers = read_heading(canon, text)?.numbers
  if carried_mark is none { return read_whole_run(canon, books, numbers else text) }
  if numbers is not none { return none }
  read_whole_run(canon, books, skip_verse_label(text), carried_mark)
}

// The key of the name that a text starts with, if that fits a book and has a number after it.
pub spec fn typed_key(canon: Canon, text: Str) -> Text? { read_heading(canon, text)?.key }

// It has a name, which fits no book that it lacks.
pub spec fn Mention.has_own_books(self, canon: Canon) -> Bool {
  typed_key(canon, @text) is some(key) and canon.fits_only(key, @books)
}

// The most bytes that an e-mail address has before its @, by RFC 5321. A longer run is kept, which
// also saves reading it again from each name inside it.
const max_mailbox_size = 64

// Reads the mention that the text starts with.
pub fn read_mention(canon: Canon, text: Str) -> Mention? {
  claim if result is some(mention) { mention.is_in(text) and mention.text == text }
  claim if result is some(mention) {
    mention.has_own_numbers(canon) and mention.has_own_books(canon)
  }

  complete(canon, try read_heading(canon, text))
}

// Reads the mention that ends the title that the text starts with, if that may mean another book.
pub fn read_titled_mention(canon: Canon, text: Str) -> Mention? {
  claim if result is some(mention) { mention.is_in(text) and is_past_number(mention.text, text) }
  claim if result is some(mention) { mention.is_titled() and mention.has_own_books(canon) }

  title = try read_title(text)
  for at_name in title.names {
    heading = read_heading(canon, at_name) else continue
    if not may_mean_other_book(canon, title, heading) { continue }
    var mention = complete(canon, heading) else continue
    mention.doubts.push(:title)
    return mention
  }

  none
}

fn complete(canon: Canon, take heading: Heading) -> Mention? {
  // A word is turned away before its run is read, or "is 1-is 1-..." would be read at each "is".
  is_listed = canon.lists(heading.key)
  is_word = is_ordinary_word(
    heading.name,
    is_listed,
    () => read_numbers(canon, heading.books, heading.numbers, max_steps: 2) is some(opening)
      and opening.opens_with_colon(),
  )
  if is_word { return none }

  run = try read_whole_run(canon, heading.books, heading.numbers)
  if run.rest.starts_with("@") and heading.text.size - run.rest.size <= max_mailbox_size {
    return none
  }

  has_chapter_word = heading.chapter_word is not none
  var doubts = List<Doubt>()
  if not run.has_verse_mark() and (not is_listed or may_end_sentence(canon, heading)) {
    doubts.push(:weak_name)
  }

  if may_take_chapters_for_verses(canon, heading, run) { doubts.push(:chapters_read_as_verses) }
  if stops_short(run, has_chapter_word) { doubts.push(:range_cut_short) }
  Mention { text: heading.text, books: heading.books, run, has_chapter_word, doubts }
}

// As in "Luke chapters 1, 3" or "Jude chapter 1", which without the word would be verses.
fn may_take_chapters_for_verses(canon: Canon, heading: Heading, run: Run) -> Bool {
  word = heading.chapter_word else return false
  mark = run.verse_mark() else return not canon.has_chapters(heading.books)
  word is :chapters and mark is :comma
}

// As in "Thanks to John. 12 came". A dot after the name that citations use marks no abbreviation.
fn may_end_sentence(canon: Canon, heading: Heading) -> Bool {
  typed = heading.name.words[heading.name.words.size - 1]
  heading.chapter_word is none
    and heading.name.rest.starts_with(".")
    and heading.books.any(book => canon.books[book].name.ends_with(typed))
}
