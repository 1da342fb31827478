// What `find` promises of its references, in the terms that its claims use.

part of references

// The references are inside the text and in order, and they don't overlap. None is empty, or starts
// or ends in the middle of a character.
pub spec fn are_in_place(references: [Reference], text: [u8]) -> Bool {
  every at, reference in references {
    end_before(references, at) <= reference.start < reference.end <= text.size
      and text.is_boundary(reference.start)
      and text.is_boundary(reference.end)
  }
}

// Where the reference before this one ends, or 0 for the first.
pub spec fn end_before(references: [Reference], at: Int) -> Int {
  if 0 < at <= references.size { references[at - 1].end } else { 0 }
}

// A passage exists, is what was typed at its position, and has a citation that reads back.
pub spec fn Reference.is_faithful(self, canon: Canon, text: Str) -> Bool {
  :passage(passage) = @outcome else return true
  typed = text.slice(@start, text.size) else return false
  canon.has_verses(passage.book, passage.ranges)
    and passage.is_typed(canon, typed, @end - @start)
    and passage.reads_back(canon)
}

// Its ranges are the numbers of the reference that the text starts with, which has this size.
spec fn Passage.is_typed(self, canon: Canon, text: Str, size: Int) -> Bool {
  any carried_mark: Mark? { @is_typed_after(carried_mark, canon, text, size) }
}

// With a mark, it's a shorter form that has no name and lacks its chapter, and it lies in just one.
spec fn Passage.is_typed_after(
  self,
  carried_mark: Mark?,
  canon: Canon,
  text: Str,
  size: Int,
) -> Bool {
  run = read_typed_run(canon, [@book], text, carried_mark) else return false
  chapter = if carried_mark is none { none } else { @ranges.first()?.first.chapter }
  selection = Selection { book: @book, ranges: @ranges, other_number: @other_number }
  run.rest.size == text.size - size
    and not run.doubts.has(:unread_choice)
    and @book < canon.books.size
    and spell_joined(run.steps, @ranges, chapter, canon.books[@book].chapter_lengths)
    and selection.has_typed_psalm(canon, run)
    and if chapter is some(only) {
      run.is_bare_range() and every range in @ranges { range.is_in_chapter(only) }
    }
}

// The ranges are those that the steps spell, with some joined, which adds no verse and loses none.
spec fn spell_joined(steps: [Step], ranges: [Range], chapter: Int?, lengths: [Int]) -> Bool {
  are_required_joined(ranges) and any typed: List<Range> {
    spell_ranges(steps, typed, chapter, lengths)
      and are_joined_from(ranges, typed)
      and have_same_verses(ranges, typed)
  }
}

// This holds because it's checked on every call.
spec fn Passage.reads_back(self, canon: Canon) -> Bool {
  read_citation(canon, @citation) is some(reread)
    and reread.book == @book
    and reread.ranges == @ranges
    and reread.other_number == @other_number
}

// Every reference has a name, and none is a passage if that fits another book too.
pub spec fn has_no_guessed_book(references: [Reference], canon: Canon, text: Str) -> Bool {
  every at, reference in references {
    last_key(references[..at + 1], canon, text) is some(key)
      and if reference.outcome is :passage(passage) { canon.fits_only(key, [passage.book]) }
  }
}

// The name that the last reference starts with. A shorter form after "or" has the one before it.
spec fn last_key(references: [Reference], canon: Canon, text: Str) -> Text? {
  last = references.last() else return none
  key_at(canon, text, last.start) else last_key(references[..references.size - 1], canon, text)
}

spec fn key_at(canon: Canon, text: Str, at: Int) -> Text? {
  rest = text.slice(at, text.size) else return none
  typed_key(canon, rest)
}

// A reference is flagged for a title if any word between it and the one before starts a title, or
// another reference. So is a shorter form after one that's flagged for a title.
pub spec fn heed_titles(references: [Reference], canon: Canon, text: Str) -> Bool {
  every at, reference in references {
    reference.is_titled()
      or if key_at(canon, text, reference.start) is none {
        at > 0 and not references[at - 1].is_titled()
      } else {
        is_plain(canon, text, end_before(references, at), reference.start)
      }
  }
}

spec fn Reference.is_titled(self) -> Bool { @outcome == :flagged(:ambiguous_title) }

// No word between these positions starts a reference, or a title that ends in one. The AM of a time
// that lies between them starts neither.
pub spec fn is_plain(canon: Canon, text: Str, start: Int, end: Int) -> Bool {
  every at in start..end {
    if at == 0 or is_blank_at(text, at - 1) { not starts_mention(canon, text, start, at) }
  }
}

spec fn starts_mention(canon: Canon, text: Str, start: Int, at: Int) -> Bool {
  rest = text.slice(at, text.size) else return false
  if text.slice(start, at) is some(before) and is_am_of_time(before, rest) { return false }
  read_mention(canon, rest) is not none or read_titled_mention(canon, rest) is not none
}

// What has to be true of a mention, for the claims on `find` to hold once it's added.
spec fn may_follow(mention: Mention, references: [Reference], canon: Canon, text: Str) -> Bool {
  (done, start) = (end_before(references, references.size), text.size - mention.text.size)
  own_key = typed_key(canon, mention.text)
  key = (own_key else last_key(references, canon, text)) else return false
  has_no_title = if own_key is none {
    references.last() is some(previous) and not previous.is_titled()
  } else {
    is_plain(canon, text, done, start)
  }

  mention.is_in(text)
    and done <= start
    and canon.fits_only(key, mention.books)
    and (mention.is_titled() or (has_no_title and mention.has_own_numbers(canon)))
}
