const ruth = Book { name: "Ruth", aliases: [], chapter_lengths: [22, 23, 18, 22] }
const jude = Book { name: "Jude", aliases: [], chapter_lengths: [25] }

fn at(chapter: Int, number: Int, parts: Str = "") -> Verse { Verse { chapter, number, parts } }

fn span(first: Verse, last: Verse) -> Range { Range { first, last } }

fn only(verse: Verse) -> Range { span(verse, verse) }

test "a chapter is named only where it changes" {
  ranges = [
    span(at(1, 1), at(1, 3, "a")),
    only(at(1, 7)),
    span(at(2, 20), at(3, 2)),
    only(at(3, 5)),
  ]
  expect cite(ruth, ranges) == "Ruth 1:1-3a, 7; 2:20-3:2, 5"
}

test "ranges aren't sorted or merged" {
  expect cite(ruth, [only(at(2, 2)), only(at(2, 1)), only(at(2, 2)), only(at(1, 9))])
    == "Ruth 2:2, 1, 2; 1:9"
}

test "whole chapters need no verses, unless they're beside some" {
  expect cite(ruth, [span(at(1, 1), at(2, 23)), span(at(4, 1), at(4, 22))]) == "Ruth 1-2; 4"
  expect cite(ruth, [only(at(1, 2)), span(at(4, 1), at(4, 22))]) == "Ruth 1:2; 4:1-22"
  expect cite(ruth, [span(at(1, 1), at(1, 22, "a"))]) == "Ruth 1:1-22a"
  expect cite(ruth, [span(at(1, 1, "b"), at(1, 22))]) == "Ruth 1:1b-22"
}

expect cite(jude, [span(at(1, 1), at(1, 25))]) == "Jude 1:1-25"
expect cite(jude, [span(at(1, 3, "a"), at(1, 3, "c"))]) == "Jude 1:3a-3c"
