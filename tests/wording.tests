// Spells out readings of a small book in words, and expects the verses that the words mean.

import /scripture { Reader }
import /src/canon { Book }
import /src/references { Reference }
import /src/sample
import ./readings { Style }

const lengths: List<Int> = [4, 5, 3, 5]

const reader = Reader.new([
  Book { name: "Esdras", aliases: [], chapter_lengths: lengths },
]) catch _ {
  panic("the table is refused")
}

// The text is one passage, and is rewritten as a citation of the same one.
fn expect_ranges(text: Str, ranges: Str) {
  [Reference { start: 0, end, outcome: :passage(passage) }] =
    reader.find(text) else panic("not one passage: {text}")
  expect end == text.size
  expect sample.spelled_out(passage.ranges) == ranges
  expect reader.rewrite(text).text == passage.citation
}

test "a range runs to its chapter's last verse, however the end is worded" {
  (style, chapter) = (each(Style.all), each(1..=4))
  end = each("end", "the end", "The End", "the\u{a0}end", "the end of the chapter")
  range = "Esdras {chapter}{style.divider}2{each(style.dash, " through ")}{end}"
  ranges = "{chapter}:2-{chapter}:{lengths[chapter - 1]}"
  expect_ranges(range, ranges)
  expect_ranges("{range}; 1{style.divider}1", "{ranges} 1:1-1:1")
}

test "optional verses that run to the end are flagged" {
  text = "Esdras 2:1 [3 to {each("end", "the end", "the end of the chapter")}]"
  expect reader.find(text)
    == [Reference { start: 0, end: text.size, outcome: :flagged(:choice_of_verses) }]
}
