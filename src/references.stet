// Finds every reference in a notice.

import unicode
import ./canon { Canon }
import ./citation { cite }
import ./lexing { first_char, is_letter, is_rest, is_space, split_digits, starts_with_digit }
import ./mention {
  Mention, Selection, read_alternative, read_mention, read_overlapping_title, read_titled_mention,
  typed_key, read_typed_run,
}
import ./problem { Problem }
import ./typed { spell_ranges }
import ./verses { Range }

pub data Passage {
  // The book's place in the table, from 0.
  book: Size,
  // In the order that they're to be read.
  ranges: List<Range>,
  citation: Text,
}

pub type Outcome = passage(Passage) | flagged(Problem)

// The reference is the bytes of the text from `start` up to `end`.
pub data Reference { start: Size, end: Size, outcome: Outcome }

// The references are inside the text and in order, and they don't overlap. None is empty, or starts
// or ends in the middle of a character.
pub spec fn are_in_place(references: [Reference], text: [u8]) -> Bool {
  every at, reference in references {
    end_before(references, at) <= reference.start < reference.end <= text.size
      and text.is_boundary(reference.start)
      and text.is_boundary(reference.end)
  }
}

// Where the reference before this one ends, or 0 for the first.
pub spec fn end_before(references: [Reference], at: Int) -> Int {
  if 0 < at <= references.size { references[at - 1].end } else { 0 }
}

// A passage exists, is what was typed at its position, and has a citation that reads back.
pub spec fn Reference.is_faithful(self, canon: Canon, text: Str) -> Bool {
  :passage(passage) = @outcome else return true
  typed = text.slice(@start, text.size) else return false
  canon.has_verses(passage.book, passage.ranges)
    and passage.is_typed(canon, typed, @end - @start)
    and passage.reads_back(canon)
}

// Its ranges are the numbers of the reference that the text starts with, which has this size.
spec fn Passage.is_typed(self, canon: Canon, text: Str, size: Int) -> Bool {
  run = read_typed_run(canon, [@book], text) else return false
  run.rest.size == text.size - size
    and not run.has_choice
    and @book < canon.books.size
    and spell_ranges(run.steps, @ranges, none, canon.books[@book].chapter_lengths)
}

// This holds because it's checked on every call.
spec fn Passage.reads_back(self, canon: Canon) -> Bool {
  read_citation(canon, @citation) is some(reread)
    and reread.book == @book
    and reread.ranges == @ranges
}

// Every reference has a name, and none is a passage if that fits another book too.
pub spec fn has_no_guessed_book(references: [Reference], canon: Canon, text: Str) -> Bool {
  every at, reference in references {
    last_key(references[..at + 1], canon, text) is some(key)
      and if reference.outcome is :passage(passage) { canon.fits_only(key, [passage.book]) }
  }
}

// The name that the last reference starts with. A shorter form after "or" has the one before it.
spec fn last_key(references: [Reference], canon: Canon, text: Str) -> Text? {
  last = references.last() else return none
  key_at(canon, text, last.start) else last_key(references[..references.size - 1], canon, text)
}

spec fn key_at(canon: Canon, text: Str, at: Int) -> Text? {
  rest = text.slice(at, text.size) else return none
  typed_key(canon, rest)
}

// A reference is flagged for a title if any word between it and the one before starts a title, or
// another reference. So is a shorter form after one that's flagged for a title.
pub spec fn heed_titles(references: [Reference], canon: Canon, text: Str) -> Bool {
  every at, reference in references {
    reference.is_titled()
      or if key_at(canon, text, reference.start) is none {
        at > 0 and not references[at - 1].is_titled()
      } else {
        is_plain(canon, text, end_before(references, at), reference.start)
      }
  }
}

spec fn Reference.is_titled(self) -> Bool { @outcome == :flagged(:ambiguous_title) }

// No word between these positions starts a reference, or a title that ends in one.
pub spec fn is_plain(canon: Canon, text: Str, start: Int, end: Int) -> Bool {
  every at in start..end {
    if at == 0 or is_blank_at(text, at - 1) { not starts_mention(canon, text, at) }
  }
}

spec fn is_blank_at(text: [u8], at: Int) -> Bool { text.get(at) is some(' ' | '\t' | '\r' | '\n') }

spec fn starts_mention(canon: Canon, text: Str, at: Int) -> Bool {
  rest = text.slice(at, text.size) else return false
  read_mention(canon, rest) is not none or read_titled_mention(canon, rest) is not none
}

pub fn find(canon: Canon, text: Str) -> List<Reference> {
  claim are_in_place(result, text)
  claim has_no_guessed_book(result, canon, text)
  claim heed_titles(result, canon, text)
  claim is_plain(canon, text, end_before(result, result.size), text.size)
  claim every reference in result { reference.is_faithful(canon, text) }

  var references = List<Reference>(), next = next_mention(canon, text, 0)
  while next is some(mention) {
    invariant are_in_place(references, text)
    invariant has_no_guessed_book(references, canon, text) and heed_titles(references, canon, text)
    invariant every reference in references { reference.is_faithful(canon, text) }
    invariant match next {
      some(coming) => may_follow(coming, references, canon, text)
      none => is_plain(canon, text, end_before(references, references.size), text.size)
    }

    start = text.size - mention.text.size
    end = text.size - mention.run.rest.size
    prove text.is_boundary(start) by { prove text[start] == mention.text[0] }
    prove text.slice(start, text.size) == mention.text
    prove key_at(canon, text, start) == typed_key(canon, mention.text)
    spec earlier = references
    references.push(Reference { start, end, outcome: outcome(canon, mention) })
    prove references[..earlier.size] == earlier
    prove every at in 0..earlier.size { references[..at + 1] == earlier[..at + 1] }
    prove last_key(references, canon, text) is some(key) and canon.fits_only(key, mention.books)
    next = read_alternative(canon, mention, text[end..])
      else read_overlapping_title(canon, mention, text, end)
      else next_mention(canon, text, end)
  }

  references
}

// What has to be true of a mention, for the claims on `find` to hold once it's added.
spec fn may_follow(mention: Mention, references: [Reference], canon: Canon, text: Str) -> Bool {
  (done, start) = (end_before(references, references.size), text.size - mention.text.size)
  own_key = typed_key(canon, mention.text)
  key = (own_key else last_key(references, canon, text)) else return false
  has_no_title = if own_key is none {
    references.last() is some(previous) and not previous.is_titled()
  } else {
    is_plain(canon, text, done, start)
  }

  mention.is_in(text)
    and done <= start
    and canon.fits_only(key, mention.books)
    and (mention.is_titled or (has_no_title and mention.has_own_numbers(canon)))
}

fn next_mention(canon: Canon, text: Str, start: Size) -> Mention? {
  claim if result is none { is_plain(canon, text, start, text.size) }
  claim if result is some(mention) {
    mention.is_in(text) and start <= text.size - mention.text.size and mention.has_own_books(canon)
  }

  claim if result is some(mention) and not mention.is_titled {
    mention.has_own_numbers(canon) and is_plain(canon, text, start, text.size - mention.text.size)
  }

  var rest = text[start..]
  while not rest.is_empty() {
    spec at = text.size - rest.size

    invariant is_rest(rest, text) and start <= at and is_plain(canon, text, start, at)

    // A name comes first, since the table may list a whole title.
    if (read_mention(canon, rest) else read_titled_mention(canon, rest)) is some(mention) {
      return mention
    }

    prove not starts_mention(canon, text, at)
    rest = skip_token(rest)
  }

  none
}

// Reads a text that's one reference and nothing else.
pub fn read_citation(canon: Canon, citation: Str) -> Selection? {
  mention = try read_mention(canon, citation)
  if not mention.run.rest.is_empty() { return none }
  mention.selection(canon) catch _ { return none }
}

fn outcome(canon: Canon, mention: Mention) -> Outcome {
  claim if result is :passage(passage) { mention.books == [passage.book] }
  claim mention.is_titled == (result == :flagged(:ambiguous_title))
  claim if result is :passage(passage) { canon.has_verses(passage.book, passage.ranges) }
  claim if result is :passage(passage) { passage.reads_back(canon) }
  claim if result is :passage(passage) and mention.has_own_numbers(canon) {
    passage.is_typed(canon, mention.text, mention.text.size - mention.run.rest.size)
  }

  selection = mention.selection(canon) catch problem { return :flagged(problem) }
  citation = cite(canon.books[selection.book], selection.ranges)
  if read_citation(canon, citation) != selection { panic("a citation doesn't read back") }
  :passage(Passage { book: selection.book, ranges: selection.ranges, citation })
}

// Skips what no name can be found in the middle of: an address, a word, or a number such as the
// 7/1 of "7/1 John 3". Failing those, it skips one character.
fn skip_token(text: Str) -> Str {
  claim is_rest(result, text)

  // It never skips the start of a word.
  claim every at in 1..text.size - result.size { not is_blank_at(text, at - 1) }

  if ["://", "www.", "@"].any(start => text.starts_with(start)) {
    return unicode.split_prefix_where(text, c => not c.is_space() and not is_space(c)).1
  }

  (token, rest) = unicode.split_prefix_where(text, c => is_letter(c) or c.is_digit())
  if token.is_empty() and first_char(text) is some(c) { return text[c.utf8_size()..] }
  has_more_digits = starts_with_digit(token)
    and rest.get(0) is some(':' | '.' | '/')
    and starts_with_digit(rest[1..])
  if has_more_digits { split_digits(rest[1..]).1 } else { rest }
}
