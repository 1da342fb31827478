// Spells out readings of a small book in words, and expects the verses that the words mean.

import /src/canon { Book }
import /src/references { Reference }
import /src/sample
import ./helpers { expect_ranges }
import ./readings { Style }
import ./tables { reader_of }

const lengths: List<Int> = [4, 5, 3, 5]

const verse_words: List<Text> = ["verse ", "Verses ", "v. ", "vv.", "vs ", "v"]
const chapter_words: List<Text> = ["chapter ", "CHAPTER ", "Ch. ", "chap "]
const range_words: List<Text> = [" to ", " through ", "-", " – "]

const four_chapters = reader_of([Book { name: "Esdras", aliases: [], chapter_lengths: lengths }])

fn whole(chapter: Int) -> Text { "{chapter}:1-{chapter}:{lengths[chapter - 1]}" }

test "a range runs to its chapter's last verse, however the end is worded" {
  (style, chapter) = (each(Style.all), each(1..=4))
  end = each("end", "the end", "The End", "the\u{a0}end", "the end of the chapter")
  range = "Esdras {chapter}{style.divider}2{each(style.dash, " through ")}{end}"
  ranges = "{chapter}:2-{chapter}:{lengths[chapter - 1]}"
  expect_ranges(four_chapters, range, ranges)
  expect_ranges(four_chapters, "{range}; 1{style.divider}1", "{ranges} 1:1-1:1")
}

test "optional verses that run to the end are read" {
  text = "Esdras 2:1 [3 to {each("end", "the end", "the end of the chapter")}]"
  expect_ranges(four_chapters, text, "2:1-2:1 [2:3-2:5]")
}

test "a number that's called a verse is one of the chapter before it" {
  (at, to, word) = (each("2:", "2.", "2,", "2 verse "), each(range_words), each(verse_words))
  (first, last) = each((1, 2), (1, 3), (3, 4), (4, 5))
  expect_ranges(four_chapters, "Esdras {at}{first}{to}{word}{last}", "2:{first}-2:{last}")
  expect_ranges(
    four_chapters,
    "Esdras {at}{last} and {word}{first}",
    "2:{last}-2:{last} 2:{first}-2:{first}",
  )
  expect_ranges(
    four_chapters,
    "Esdras {at}1, and {word}{first}{to}{last}",
    "2:1-2:1 2:{first}-2:{last}",
  )
}

test "a number that's called a chapter is taken whole, unless it has a verse" {
  (to, word, chapter) = (each(range_words), each(chapter_words), each(2..=3))
  (start, first, last) = each(("1", 1, 4), ("chapter 1", 1, 4), ("1:1", 1, 1), ("1,3", 3, 3))
  range = "Esdras {start}{to}{word}{chapter}"
  ranges = "1:{first}-{chapter}:{lengths[chapter - 1]}"
  expect_ranges(four_chapters, range, ranges)
  expect_ranges(four_chapters, "{range} and 4", "{ranges} {whole(4)}")
  expect_ranges(four_chapters, "{range} verse 2", "1:{first}-{chapter}:2")
  expect_ranges(four_chapters, "{range}:2 and 3", "1:{first}-{chapter}:3")
  expect_ranges(four_chapters, "{range}:1 and 3", "1:{first}-{chapter}:1 {chapter}:3-{chapter}:3")

  list = "Esdras {start} and {word}{chapter}"
  expect_ranges(four_chapters, list, "1:{first}-1:{last} {whole(chapter)}")
  expect_ranges(four_chapters, "{list}, verse 2", "1:{first}-1:{last} {chapter}:2-{chapter}:2")
}

test "a word settles what the punctuation leaves open" {
  expect_ranges(four_chapters, "Esdras 1, 2 and verse 4", "1:2-1:2 1:4-1:4")
  expect_ranges(four_chapters, "Esdras 1, 1 to verse 2, 4", "1:1-1:2 1:4-1:4")
  expect_ranges(four_chapters, "Esdras 1, 1 to chapter 2, 4", "1:1-2:4")
  expect_ranges(four_chapters, "Esdras 1:1; 3 to verse 4", "1:1-1:1 1:3-1:4")
}

test "a number that's called a verse or a chapter is never taken for anything else" {
  (typed, citation) = each(("1:1 to verse 2", "1:1-2"), ("1:3 to chapter 2", "1:3-2:5"))
  words = each("is read", "May God bless you", "am Sonntag", "Hymn 4:1", "and 3 pm")
  rewritten = four_chapters.rewrite("Esdras {typed} {words}")
  expect rewritten.text == "Esdras {citation} {words}"
}

// Each TO is a way to say "to".
table Spelled     | typed: Str                                  | ranges: Str {
  end             | "1:2 TO the end"                            | "1:2-1:4"
  chapter_end     | "1.2 TO the end of the chapter"             | "1:2-1:4"
  later_end       | "1:2 TO the end of chapter 3"               | "1:2-3:3"
  verse           | "2, 2 TO verse 4"                           | "2:2-2:4"
  last_verse      | "2:2 TO the last verse"                     | "2:2-2:5"
  verses          | "2 verses 1a TO 3"                          | "2:1a-2:3"
  from_verse      | "2 from v. 2 TO the end"                    | "2:2-2:5"
  listed          | "2:1 and 3 TO verse 4"                      | "2:1-2:1 2:3-2:4"
  chapter         | "1:2 TO chapter 3"                          | "1:2-3:3"
  chapters        | "chapters 1 TO 3"                           | "1:1-3:3"
  later_verse     | "1:1 TO 2 verse 3"                          | "1:1-2:3"
  verse_of_later  | "1:1 TO verse 3 of chapter 2"               | "1:1-2:3"
  in_full         | "chapter 1 verse 2 TO chapter 2 verse 3"    | "1:2-2:3"
  with_its_commas | "chapter 1, verse 2, TO chapter 2, verse 3" | "1:2-2:3"
}

test "a range in words is given whole or flagged, wherever its line breaks" {
  spelled = each(Spelled.all)
  to = each("to", "through", "through to", "up to", "- to")
  words = spelled.typed.replace("TO", to).split_text(" ").map(word => "{word}")

  // A name has to be on the same line as its chapter.
  name_size = if words[0].starts_with("chapter") { 2 } else { 1 }
  (at, gap) = (each(name_size..words.size), each(" ", "\n", " \r\n  "))
  text = "Esdras {words[..at].join(" ")}{gap}{words[at..].join(" ")}"

  [Reference { outcome, .. }] = four_chapters.find(text) else panic("not one reference: {text}")
  if outcome is :passage(_) { expect_ranges(four_chapters, text, spelled.ranges) }
}

test "calling the next number a verse never turns a reading's last verse into a chapter" {
  (style, last) = (each(Style.all), each(2..=5))
  (at, to, also) = (style.divider, style.dash, style.separator)
  start = each("2{at}1{to}", "2{at}1{also}", "2{at}5{also}", "1{at}4; 2{at}1{to}", "1{to}2:1{also}")
  reading = "Esdras {start}{last}"
  [Reference { outcome: :passage(passage), .. }] =
    four_chapters.find(reading) else panic("{reading}")
  expect sample.spelled_out(passage.ranges).ends_with("-2:{last}")

  for mark in [" ", ", ", ",", "; ", ",\n"] {
    for word in verse_words {
      text = "{reading}{mark}{word}3"

      // A reading whose first chapter has the word may put it after its later chapters too.
      if mark == " " and reading.contains("vv.") { continue }
      [reference] = four_chapters.find(text) else panic("not one reference: {text}")
      if text == "Esdras 2,5. {last} vs 3" {
        // A number that's no later verse is a count here, since "vs" may be "versus".
        expect [reference] == four_chapters.find("Esdras 2,5")
      } else {
        expect (text, reference.outcome) == (text, :flagged(:ambiguous_numbers))
      }
    }
  }
}
