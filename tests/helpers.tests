// The readers and the checks that the other tests share. A check uses the sample table, unless it's
// given another reader.

import /scripture { Reader }
import /src/canon { Book }
import /src/problem { Problem }
import /src/references { Passage, Reference }
import /src/sample

pub fn reader_of(books: [Book]) -> Reader {
  Reader.new(books) catch _ { panic("the table is refused") }
}

pub const sample_reader = reader_of(sample.books)
pub const with_thessalonians = reader_of(sample.books + sample.thessalonians)

// Shows each reference as it was typed, with its citation or its flag.
pub fn found(text: Str, reader: Reader = sample_reader) -> List<Text> {
  reader.find(text).map(reference => {
    typed = text[reference.start..reference.end]
    match reference.outcome {
      :passage(passage) => "{typed} = {passage.citation}"
      :flagged(problem) => "{typed} ! {problem}"
    }
  })
}

// How `found` shows the commonest flags.
pub const numbers_flag = "! the numbers can be read in more than one way"
pub const unreadable_flag = "! the numbers can't be read as chapters and verses"

pub fn passages(text: Str) -> List<Passage> {
  sample_reader.find(text).map(reference => {
    :passage(passage) = reference.outcome else panic("{text} is flagged")
    passage
  })
}

// Every reference is a passage, and the rewritten notice has the same ones.
pub fn expect_rewrite(typed: Str, rewritten: Str) {
  expect sample_reader.rewrite(typed).text == rewritten
  expect passages(typed) == passages(rewritten)
}

// With `rest` after it, all of `typed` is the only reference and has this flag. A rewrite changes
// nothing.
pub fn expect_flag(typed: Str, problem: Problem, rest: Str = ". Amen.") {
  notice = "{typed}{rest}"
  expect sample_reader.find(notice)
    == [Reference { start: 0, end: typed.size, outcome: :flagged(problem) }]
  expect sample_reader.rewrite(notice).text == notice
}

// The text is one passage with these ranges, and is rewritten as its citation.
pub fn expect_ranges(reader: Reader, text: Str, ranges: Str) {
  [Reference { start: 0, end, outcome: :passage(passage) }] =
    reader.find(text) else panic("not one passage: {text}")
  expect end == text.size
  expect sample.spelled_out(passage.ranges) == ranges
  expect reader.rewrite(text).text == passage.citation
}
