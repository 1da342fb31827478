// Types generated readings in each style, and compares what's found with a plain list of verses.

import random
import /scripture { Reader }
import /src/references { Passage, Reference }
import /src/sample
import ./readings { Draw, Style, typed_reading, verses_read }

const reader = Reader.new(sample.books) catch _ { panic("the sample table is refused") }

fn only_passage(text: Str) -> Passage {
  [Reference { outcome: :passage(passage), .. }] =
    reader.find(text) else panic("not one passage: {text}")
  passage
}

test "a reading in any style gives its verses in order, and so does its citation" (
  pick: u8,
  first: Draw,
  others: List<Draw>,
  style: Style,
) {
  book = Int(pick) % sample.books.size
  (typed, to_read) = typed_reading(book, [first] + others.first_items(8), style)
  name = sample.books[book].aliases.last() else sample.books[book].name
  notice = "Today: {name} {typed}. Amen."

  passage = only_passage(notice)
  expect passage.book == book
  expect verses_read(passage) == to_read
  expect reader.rewrite(notice).text == "Today: {passage.citation}. Amen."
  expect only_passage(passage.citation) == passage
}

const names: List<Text> = [
  "Mt ", "Ps ", "Jude ", "Jn", "John ", "Jhn ", "Cor ", "Phil ", "AM ", "Am ", "Gen. ",
]

const numbers: List<Text> = ["1", "2", "3", "6", "12", "23", "23:1-6", "1:1", "1,2"]

const scraps: List<Text> = names + numbers + [
  "I ", "a", "b", "f", "end", "am", ":", ": ", ",", ", ", ".", ". ", ";", "; ", "-",
  " – ", " and ", " or ", " ", "\n", "(", ")", "/", "é", " May ", " hymns", "v", "@",
  " St", " letter of", " Revelation to",
]

fn expect_safe_rewrite(notice: Str) {
  found = reader.find(notice)
  rewritten = reader.rewrite(notice)
  expect reader.find(rewritten.text).map(each => each.outcome) == found.map(each => each.outcome)

  // Working from the end keeps the earlier positions true.
  var expected: Text = notice
  for reference in reverse rewritten.references {
    :passage(passage) = reference.outcome else continue
    expect only_passage(passage.citation) == passage
    expected = "{expected[..reference.start]}{passage.citation}{expected[reference.end..]}"
  }

  expect rewritten.text == expected
}

test "a jumble of scraps reads the same once it's rewritten" (seed: u64) {
  var rng = random.new(seed), notice = ""
  for _ in 0..60 {
    if rng.below(5) == 0 { notice.add(" {try rng.choice(names)}") }
    if rng.below(2) == 0 { notice.add(try rng.choice(numbers)) }
    notice.add(try rng.choice(scraps))
  }

  expect_safe_rewrite(notice)
}

test "any text reads the same once it's rewritten" (before: Text, after: Text) {
  expect_safe_rewrite("{before} Mt 5,1{after}")
}
