// Finds scripture references in parish notices, and rewrites them in one consistent style.

import ./src/canon { Book, Canon, TableError }
import ./src/citation { cite }
import ./src/mention { Selection }
import ./src/problem { Problem }
import ./src/references {
  Reference, are_in_place, end_before, has_no_guessed_book, heed_titles, is_plain, read_citation,
}
import ./src/rewriting { Rewritten, are_kept_or_held_back, have_same_outcomes, is_spliced }
import ./src/verses { Range, Verse }

// Reads references to the books of one table. It never changes, so threads may share it.
pub type Reader { canon: Canon }

export fn Reader.new(books: [Book]) -> Reader fails TableError {
  claim if succeeds { result.canon.is_made_of(books) }

  canon = Canon.new(books)
  for index, book in books {
    if not can_be_cited(canon, index) { fail :unreadable_name(book.name) }
  }

  Reader { canon }
}

// Returns the references in the order that they stand in the text.
export fn Reader.find(self, text: Str) -> List<Reference> {
  claim terminates
  claim are_in_place(result, text)
  claim has_no_guessed_book(result, @canon, text)
  claim heed_titles(result, @canon, text)
  claim is_plain(@canon, text, end_before(result, result.size), text.size)
  claim every reference in result { reference.is_faithful(@canon, text) }

  references.find(@canon, text)
}

// Puts each passage's citation in place of what was typed, and leaves the rest of the text alone.
export fn Reader.rewrite(self, text: Str) -> Rewritten {
  claim is_spliced(result, text)
  claim every reference in result.references { reference.is_faithful(@canon, text) }
  claim are_kept_or_held_back(result.references, @find(text))

  // This holds because it's checked on every call.
  claim have_same_outcomes(@find(result.text), @find(text))

  rewriting.rewrite(@canon, text)
}

// Says why a reference was flagged, in words for the webmaster.
export fn problem_message(problem: Problem) -> Text { "{problem}" }

export fn table_error_message(error: TableError) -> Text { "{error}" }

// Whether a citation with this book's name would be read as that book. It tries a whole chapter,
// since a name with no verse after it has the most to prove.
fn can_be_cited(canon: Canon, book: Size) -> Bool {
  last = Verse { chapter: 1, number: canon.books[book].chapter_lengths[0] }
  selection = Selection { book, ranges: [Range { first: Verse { chapter: 1, number: 1 }, last }] }
  read_citation(canon, cite(canon.books[book], selection.ranges)) == selection
}
