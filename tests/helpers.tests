// The checks that the other tests share. They use the sample table, unless they say otherwise.

import /scripture { Reader }
import /src/problem { Problem }
import /src/references { Passage, Reference }
import /src/sample
import /src/verses { Range }
import ./tables { sample_reader, short_chapters }

// Shows each reference as it was typed, with its citation or its flag.
pub fn found(text: Str, reader: Reader = sample_reader) -> List<Text> {
  reader.find(text).map(reference => {
    typed = text[reference.start..reference.end]
    match reference.outcome {
      :passage(passage) => "{typed} = {passage.citation}"
      :flagged(problem) => "{typed} ! {problem}"
    }
  })
}

// How `found` shows the commonest flags.
pub const numbers_flag = "! the numbers can be read in more than one way"
pub const unreadable_flag = "! the numbers can't be read as chapters and verses"

pub fn passages(text: Str) -> List<Passage> {
  sample_reader.find(text).map(reference => {
    :passage(passage) = reference.outcome else panic("{text} is flagged")
    passage
  })
}

// Every reference is a passage, and the rewritten notice has the same ones.
pub fn expect_rewrite(typed: Str, rewritten: Str) {
  expect sample_reader.rewrite(typed).text == rewritten
  expect passages(typed) == passages(rewritten)
}

// With `rest` after it, all of `typed` is the only reference and has this flag. A rewrite changes
// nothing.
pub fn expect_flag(typed: Str, problem: Problem, rest: Str = ". Amen.") {
  notice = "{typed}{rest}"
  expect sample_reader.find(notice)
    == [Reference { start: 0, end: typed.size, outcome: :flagged(problem) }]
  expect sample_reader.rewrite(notice).text == notice
}

// The text is one passage with these ranges, and is rewritten as its citation.
pub fn expect_ranges(reader: Reader, text: Str, ranges: Str) {
  [Reference { start: 0, end, outcome: :passage(passage) }] =
    reader.find(text) else panic("not one passage: {text}")
  expect end == text.size
  expect sample.spelled_out(passage.ranges) == ranges
  expect reader.rewrite(text).text == passage.citation
}

pub fn flag_of(reference: Reference) -> Problem? {
  if reference.outcome is :flagged(problem) { problem } else { none }
}

pub type Meaning = ranges(List<Range>) | flagged(Problem)

// What the notice's last reference means in `short_chapters`. It ends the notice, and a rewrite has
// to keep its meaning.
pub fn last_meaning(notice: Str) -> Meaning {
  references = short_chapters.find(notice)
  expect short_chapters.find(short_chapters.rewrite(notice).text).map(each => each.outcome)
    == references.map(each => each.outcome)

  Reference { end, outcome, .. } = references.last() else panic("no reference: {notice}")
  expect end == notice.size
  match outcome {
    :passage(passage) => :ranges(passage.ranges)
    :flagged(problem) => :flagged(problem)
  }
}
