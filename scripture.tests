// Tries each call that Go makes. The rules of reading are tested in tests/, one subject to a file.

import ./src/sample
import ./tests/helpers { found }
import ./tests/tables { sample_reader }

test "a week's readings are found in their order" {
  notice = "Readings: Is 42,1-4.6-7; Ps. 29:1-2, 3ac-4; 1Cor 1.3-9, 2 Cor 5:20–6:2 (Mt 3, 13-17)."
  expect found(notice) == [
    "Is 42,1-4.6-7 = Isaiah 42:1-4, 6-7",
    "Ps. 29:1-2, 3ac-4 = Psalm 29:1-2, 3ac-4",
    "1Cor 1.3-9 = 1 Corinthians 1:3-9",
    "2 Cor 5:20–6:2 = 2 Corinthians 5:20-6:2",
    "Mt 3, 13-17 = Matthew 3:13-17",
  ]
}

test "a passage has its book, its verses and its position in bytes" {
  [Reference { start: 11, end: 24, outcome: :passage(passage) }] =
    sample_reader.find("Évangile: Mk 1:9-11a, 4.") else panic("not one passage")
  expect sample.books[passage.book].name == "Mark"
  expect sample.spelled_out(passage.ranges) == "1:9-1:11a 1:4-1:4"
}

expect found("") == [] and found("John and Mark read. Room 3:16. LittleJohn 3:16") == []

test "a reference that can't be trusted is flagged, and its neighbors are still read" {
  expect found("Phil 2:5-11; Mk 17:1; Mk 16:21; Mk 16:20") == [
    "Phil 2:5-11 ! the book could be Philippians or Philemon",
    "Mk 17:1 ! the book has no chapter 17",
    "Mk 16:21 ! chapter 16 has no verse 21",
    "Mk 16:20 = Mark 16:20",
  ]
}

test "a notice is rewritten, apart from its flagged references" {
  rewritten =
    sample_reader.rewrite("Évangile — Mt 5,1-3a.7; Phil 2,5–11\r\nPs. 23 (sung), Mk 16,21.")
  expect rewritten.text == "Évangile — Matthew 5:1-3a, 7; Phil 2,5–11\r\nPsalm 23 (sung), Mk 16,21."
  expect rewritten.references.map(reference => reference.start) == [14, 27, 42, 57]
}

expect sample_reader.rewrite("").text == ""
  and sample_reader.rewrite("Coffee at 11.").text == "Coffee at 11."

test "a citation that would run into the text after it is left as typed" {
  rewritten = sample_reader.rewrite("Mk 1,1 / Ps 23:1-6. 4 / Lk 2,1")
  expect rewritten.text == "Mark 1:1 / Ps 23:1-6. 4 / Luke 2:1"
  expect rewritten.references[1].outcome == :flagged(:unsafe_to_rewrite)
}

test "a citation that would change a reference far away is left as typed" {
  notice = "1. Mt 5:1-\n3 {"Jn 1,1 ".repeat(each(0, 4, 20, 200))}Ps 2. Amen"
  expect sample_reader.rewrite(notice).text == notice
}

test "a table is refused if its own citations wouldn't be found" {
  expect Reader.new([
    Book { name: "ruth", aliases: [], chapter_lengths: [22, 23] },
  ]) fails :unreadable_name("ruth")
}

test "a table may be in another language, and cite by abbreviations" {
  german = Reader.new([
    Book { name: "Joh.", aliases: ["Johannes"], chapter_lengths: [51, 25, 36] },
    Book { name: "1. Kön", aliases: ["1. Könige"], chapter_lengths: [53, 46, 28] },
  ])
  expect german.rewrite("1. KÖNIGE 3,5.7-12; Johannes 2").text == "1. Kön 3:5, 7-12; Joh. 2"
}
