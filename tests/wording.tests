// Spells readings out with "verse", "chapter" and "the end", and expects the verses that they mean.

import /scripture { Reader }
import /src/canon { Book }
import /src/references { Reference }
import /src/sample
import ./helpers { expect_flag, expect_ranges, found, numbers_flag, unreadable_flag }
import ./readings { Style }
import ./tables { all_books, made_up_book, reader_of, sample_reader, with_thessalonians }

expect found("Luke chapter 2, verses 1 to 14") == ["Luke chapter 2, verses 1 to 14 = Luke 2:1-14"]

test "numbers that are called chapters aren't given as verses" {
  typed = each("Luke chapters 1, 3 and 5", "Luke Chapters 2, 4-6", "Jude chapter 1")
  expect found(typed) == ["{typed} {numbers_flag}"]
}

expect found("Genesis Ch. 1") == ["Genesis Ch. 1 = Genesis 1"]

test "a range may run to the end in words" {
  typed = "Mk 1:29 to the end{each("", " of the chapter")}"
  expect found(typed) == ["{typed} = Mark 1:29-45"]
  expect sample_reader.rewrite(typed).text == "Mark 1:29-45"
}

test "the end of anything but the chapter is flagged" {
  rest = each("of Mass", "of chapter 2", "of the chapter 2", "of the chapters")
  expect found("Mk 1:29 to the end {rest}") == ["Mk 1:29 to the end {numbers_flag}"]
}

expect found("Mk 1:29 to the {each("ends of the earth", "choir")}") == ["Mk 1:29 = Mark 1:29"]

test "the word end isn't taken from the words after a reference" {
  (typed, prose) = each(
    ("Mt 5:3 - End", " of Mass"),
    ("Jn 3:16 to end", " the service"),
    ("Jn 3:16—end", " of term"),
    ("Mt 24:14—the end", " will come"),
  )
  expect found("{typed}{prose}") == ["{typed} {numbers_flag}"]
  expect sample_reader.rewrite("{typed}{prose}").text == "{typed}{prose}"
}

test "a range may still run to the end" {
  typed = "Mk 1.29-{each("end", "the end")}"
  expect found("{typed} is read by Ann") == ["{typed} = Mark 1:29-45"]
  rest = each(".", "\nHymn", " (Ann)", " Ps 23", " and Ps 23", " or 1:1-8")
  expect found("Mk 1:29 to end{rest}")[0] == "Mk 1:29 to end = Mark 1:29-45"
}

test "a reading runs to the end, though a book's name starts with The" {
  typed = each(
    "Mk 1:29 to the end",
    "Mk 1:29 TO THE END",
    "Mark 1.29 - the end",
    "Mark chapter 1, verse 29 to the end of the chapter",
  )
  expect with_thessalonians.rewrite(typed).text == "Mark 1:29-45"
}

expect with_thessalonians.rewrite("Mk 1:21-45 or 29 to the end").text
  == "Mark 1:21-45 or Mark 1:29-45"

expect with_thessalonians.rewrite("Mk 1:29 to the end; 1 Thess 5:16-24").text
  == "Mark 1:29-45; 1 Thessalonians 5:16-24"

test "a missing verse, a phrase after the end and the next book's number are still flagged" {
  (typed, rest, flag) = each(
    ("Mk 1:99 to the end", "", "! chapter 1 has no verse 99"),
    ("Mk 1:29 to the end", " of Mass", numbers_flag),
    ("Mt 24:14—the end", " will come", numbers_flag),
    ("Is 61:1-2; 1", " Thess\n5:16-24", numbers_flag),
  )
  expect found("{typed}{rest}", with_thessalonians) == ["{typed} {flag}"]
  expect with_thessalonians.rewrite("{typed}{rest}").text == "{typed}{rest}"
}

test "a range runs to the end, whatever the table lists" {
  larger =
    Reader.new(all_books + [made_up_book(each("Enoch", "The", "1 The", "End", "Endor", "The End"))])
  style = each(Style.all)
  for to in [style.dash, " - ", " through "] {
    for end in ["end", "End", "END", "the end", "The End", "THE END", "the end of the chapter"] {
      for rest in ["", ".", "\nHymn 450", "; 1 Thessalonians 5:16-24", " John 3:16"] {
        notice = "Mk 1{style.divider}29{to}{end}{rest}"
        expect (notice, larger.rewrite(notice).text) == (notice, "Mark 1:29-45{rest}")
      }
    }
  }
}

test "a later number may be called a verse or a chapter" {
  (typed, citation) = each(
    ("Mt 5:3 to verse 7", "Matthew 5:3-7"),
    ("Mk 1:29 to verse 39", "Mark 1:29-39"),
    ("Mt 5:3 and v. 7", "Matthew 5:3, 7"),
    ("Mark chapter 1 verse 40 to chapter 2 verse 12", "Mark 1:40-2:12"),
    ("Mark chapter 1 to chapter 2", "Mark 1-2"),
    ("Mk 1:40 to chapter 2", "Mark 1:40-2:28"),
    ("Mk 1:1; and ch. 3", "Mark 1:1; 3:1-35"),
    ("Mk 1:1 and chapters 3, 5", "Mark 1:1; 3:1-35; 5:1-43"),
    ("Jude 3-v7", "Jude 1:3-7"),
  )
  expect found(typed) == ["{typed} = {citation}"]
  expect sample_reader.rewrite(typed).text == citation
}

test "a number that can't be what it's called is flagged" {
  typed = each(
    "Mt 5 to verse 7",
    "Ps 23 and verse 4",
    "Mk 1:3 to verse 2:12",
    "Mk 1 and chapters 3, 5",
    "Jude 3 and chapter 1",
  )
  expect found(typed) == ["{typed} {numbers_flag}"]
}

test "a verse or a chapter of something else is flagged" {
  typed = "Mt 5:3 and {each("verse", "chapter")} 2"
  expect found("{typed} of the handout") == ["{typed} {numbers_flag}"]
}

expect found("Mt 5:3 and {each("verses of a hymn", "chapter meeting", "v.")}")
  == ["Mt 5:3 = Matthew 5:3"]

test "a range in words that can't be followed to its end is flagged" {
  (typed, rest) = each(
    ("Mk 1:29", " to\nthe end"),
    ("Mk 1:29", "\r\nto verse 39"),
    ("Mk 1:29", "\nTo the end"),
    ("Mk 1:29", "\nTo the end of chapter 2"),
    ("Mark chapter 1, verse 40", ", to chapter 2, verse 12"),
    ("Mark chapter 1", " from verse 29 to 39"),
    ("Mk 1:29", " through to the end"),
    ("Mk 1:29", " to the last verse"),
    ("Mk 1:29", " to verse thirty"),
    ("Mk 1:29", " (to the end)"),
    ("Mk 1:4 to 12", " of chapter 2"),
  )
  expect found("{typed}{rest}") == ["{typed} {unreadable_flag}"]
  expect sample_reader.rewrite("{typed}{rest}").text == "{typed}{rest}"
}

expect found("Mk 1:1-8 or 1:4 to\nthe end")[1] == "1:4 {unreadable_flag}"

test "words that spell out no range don't flag a reading" {
  rest = each(
    " to be read",
    ". To the end of term",
    "\nTo the end of the earth",
    "\n\nto the end",
    "\nVerse 1 is sung",
    "\n9 to 11 am",
  )
  typed = each("Mt 5:3-4", "Matthew chapter 5, verses 3-4")
  expect found("{typed}{rest}") == ["{typed} = Matthew 5:3-4"]
}

expect found("Mt 5:3, {each("up to 50 people", "to end the service")}") == ["Mt 5:3 = Matthew 5:3"]

expect found("Mt 5:3\n1Cor 1 vv. 1 to 3")[0] == "Mt 5:3 = Matthew 5:3"

expect found("Mt 5:3 to 4{each(" in the Chapter House", "\nVerse of the week")}")
  == ["Mt 5:3 to 4 = Matthew 5:3-4"]

test "a verse that a later word for verse would make a chapter is flagged" {
  typed = each(
    "Jn 1:1-5, v. 14",
    "Jn 1:1-5 v. 14",
    "Jn 1:1, 5, v. 14",
    "Gen 1:1-5; v. 27",
    "John chapter 1, verses 1 to 5, verse 14",
    "Lk 2:1-14, verse 11",
    "Jn 1:1-30, v. 34",
    "Lk 2:1-7 (8-14, v. 20)",
    "Jude 1, v. 3",
    "II John 1; 1 vv. 13b to 13a",
  )
  expect_flag(typed, :ambiguous_numbers, each("", " is our text"))
}

expect found("Jn 1:1-18 or 1:1-5, v. 14")[1] == "1:1-5, v. 14 {numbers_flag}"

test "a word for verse may still follow a later chapter" {
  (typed, citation) = each(
    ("Gen 1 v 1 - 2 v 3", "Genesis 1:1-2:3"),
    ("Jn 1:1-5 and v. 14", "John 1:1-5, 14"),
    ("Mark 1, v. 40 - 2, v. 12", "Mark 1:40-2:12"),
    ("Mark chapter 1, verse 40 to chapter 2, verse 12", "Mark 1:40-2:12"),
    ("Mark chapter 1, verse 1 to chapter 2, verse 12", "Mark 1:1-2:12"),
    ("Mark 1, v. 40-45; 2, v. 1-12", "Mark 1:40-45; 2:1-12"),
    ("Gen 1:1-Gen 2, v. 3", "Genesis 1:1-2:3"),
    ("Jude 1 v 3", "Jude 1:3"),
    ("Jude chapter 1, verse 3", "Jude 1:3"),
  )
  expect found(typed) == ["{typed} = {citation}"]
}

test "a word for verse that can make no chapter is unreadable" {
  expect_flag(each("Jn 1:5, v. 14", "Jn 1:1-5, vv. 14-18"), :unreadable, "")
}

const lengths: List<Int> = [4, 5, 3, 5]

const verse_words: List<Text> = ["verse ", "Verses ", "v. ", "vv.", "vs ", "v"]
const chapter_words: List<Text> = ["chapter ", "CHAPTER ", "Ch. ", "chap "]
const range_words: List<Text> = [" to ", " through ", "-", " – "]

const four_chapters = reader_of([Book { name: "Esdras", aliases: [], chapter_lengths: lengths }])

fn whole(chapter: Int) -> Text { "{chapter}:1-{chapter}:{lengths[chapter - 1]}" }

test "a range runs to its chapter's last verse, however the end is worded" {
  (style, chapter) = (each(Style.all), each(1..=4))
  end = each("end", "the end", "The End", "the\u{a0}end", "the end of the chapter")
  range = "Esdras {chapter}{style.divider}2{each(style.dash, " through ")}{end}"
  ranges = "{chapter}:2-{chapter}:{lengths[chapter - 1]}"
  expect_ranges(four_chapters, range, ranges)
  expect_ranges(four_chapters, "{range}; 1{style.divider}1", "{ranges} 1:1-1:1")
}

test "optional verses that run to the end are read" {
  text = "Esdras 2:1 [3 to {each("end", "the end", "the end of the chapter")}]"
  expect_ranges(four_chapters, text, "2:1-2:1 [2:3-2:5]")
}

test "a number that's called a verse is one of the chapter before it" {
  (at, to, word) = (each("2:", "2.", "2,", "2 verse "), each(range_words), each(verse_words))
  (first, last) = each((1, 2), (1, 3), (3, 4), (4, 5))
  expect_ranges(four_chapters, "Esdras {at}{first}{to}{word}{last}", "2:{first}-2:{last}")
  expect_ranges(
    four_chapters,
    "Esdras {at}{last} and {word}{first}",
    "2:{last}-2:{last} 2:{first}-2:{first}",
  )
  expect_ranges(
    four_chapters,
    "Esdras {at}1, and {word}{first}{to}{last}",
    "2:1-2:1 2:{first}-2:{last}",
  )
}

test "a number that's called a chapter is taken whole, unless it has a verse" {
  (to, word, chapter) = (each(range_words), each(chapter_words), each(2..=3))
  (start, first, last) = each(("1", 1, 4), ("chapter 1", 1, 4), ("1:1", 1, 1), ("1,3", 3, 3))
  range = "Esdras {start}{to}{word}{chapter}"
  ranges = "1:{first}-{chapter}:{lengths[chapter - 1]}"
  expect_ranges(four_chapters, range, ranges)
  expect_ranges(four_chapters, "{range} and 4", "{ranges} {whole(4)}")
  expect_ranges(four_chapters, "{range} verse 2", "1:{first}-{chapter}:2")
  expect_ranges(four_chapters, "{range}:2 and 3", "1:{first}-{chapter}:3")
  expect_ranges(four_chapters, "{range}:1 and 3", "1:{first}-{chapter}:1 {chapter}:3-{chapter}:3")

  list = "Esdras {start} and {word}{chapter}"
  expect_ranges(four_chapters, list, "1:{first}-1:{last} {whole(chapter)}")
  expect_ranges(four_chapters, "{list}, verse 2", "1:{first}-1:{last} {chapter}:2-{chapter}:2")
}

test "a word settles what the punctuation leaves open" {
  expect_ranges(four_chapters, "Esdras 1, 2 and verse 4", "1:2-1:2 1:4-1:4")
  expect_ranges(four_chapters, "Esdras 1, 1 to verse 2, 4", "1:1-1:2 1:4-1:4")
  expect_ranges(four_chapters, "Esdras 1, 1 to chapter 2, 4", "1:1-2:4")
  expect_ranges(four_chapters, "Esdras 1:1; 3 to verse 4", "1:1-1:1 1:3-1:4")
}

test "a number that's called a verse or a chapter is never taken for anything else" {
  (typed, citation) = each(("1:1 to verse 2", "1:1-2"), ("1:3 to chapter 2", "1:3-2:5"))
  words = each("is read", "May God bless you", "am Sonntag", "Hymn 4:1", "and 3 pm")
  rewritten = four_chapters.rewrite("Esdras {typed} {words}")
  expect rewritten.text == "Esdras {citation} {words}"
}

// Each TO is a way to say "to".
table Spelled     | typed: Str                                  | ranges: Str {
  end             | "1:2 TO the end"                            | "1:2-1:4"
  chapter_end     | "1.2 TO the end of the chapter"             | "1:2-1:4"
  later_end       | "1:2 TO the end of chapter 3"               | "1:2-3:3"
  verse           | "2, 2 TO verse 4"                           | "2:2-2:4"
  last_verse      | "2:2 TO the last verse"                     | "2:2-2:5"
  verses          | "2 verses 1a TO 3"                          | "2:1a-2:3"
  from_verse      | "2 from v. 2 TO the end"                    | "2:2-2:5"
  listed          | "2:1 and 3 TO verse 4"                      | "2:1-2:1 2:3-2:4"
  chapter         | "1:2 TO chapter 3"                          | "1:2-3:3"
  chapters        | "chapters 1 TO 3"                           | "1:1-3:3"
  later_verse     | "1:1 TO 2 verse 3"                          | "1:1-2:3"
  verse_of_later  | "1:1 TO verse 3 of chapter 2"               | "1:1-2:3"
  in_full         | "chapter 1 verse 2 TO chapter 2 verse 3"    | "1:2-2:3"
  with_its_commas | "chapter 1, verse 2, TO chapter 2, verse 3" | "1:2-2:3"
}

test "a range in words is given whole or flagged, wherever its line breaks" {
  spelled = each(Spelled.all)
  to = each("to", "through", "through to", "up to", "- to")
  words = spelled.typed.replace("TO", to).split_text(" ").map(word => "{word}")

  // A name has to be on the same line as its chapter.
  name_size = if words[0].starts_with("chapter") { 2 } else { 1 }
  (at, gap) = (each(name_size..words.size), each(" ", "\n", " \r\n  "))
  text = "Esdras {words[..at].join(" ")}{gap}{words[at..].join(" ")}"

  [Reference { outcome, .. }] = four_chapters.find(text) else panic("not one reference: {text}")
  if outcome is :passage(_) { expect_ranges(four_chapters, text, spelled.ranges) }
}

test "calling the next number a verse never turns a reading's last verse into a chapter" {
  (style, last) = (each(Style.all), each(2..=5))
  (at, to, also) = (style.divider, style.dash, style.separator)
  start = each("2{at}1{to}", "2{at}1{also}", "2{at}5{also}", "1{at}4; 2{at}1{to}", "1{to}2:1{also}")
  reading = "Esdras {start}{last}"
  [Reference { outcome: :passage(passage), .. }] =
    four_chapters.find(reading) else panic("{reading}")
  expect sample.spelled_out(passage.ranges).ends_with("-2:{last}")

  for mark in [" ", ", ", ",", "; ", ",\n"] {
    for word in verse_words {
      text = "{reading}{mark}{word}3"

      // A reading whose first chapter has the word may put it after its later chapters too.
      if mark == " " and reading.contains("vv.") { continue }
      [reference] = four_chapters.find(text) else panic("not one reference: {text}")
      if text == "Esdras 2,5. {last} vs 3" {
        // A number that's no later verse is a count here, since "vs" may be "versus".
        expect [reference] == four_chapters.find("Esdras 2,5")
      } else {
        expect (text, reference.outcome) == (text, :flagged(:ambiguous_numbers))
      }
    }
  }
}
