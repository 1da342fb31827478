import ./src/sample
import ./tests/helpers { found }
import ./tests/tables { sample_reader }

test "a week's readings are found in their order" {
  notice = "Readings: Is 42,1-4.6-7; Ps. 29:1-2, 3ac-4; 1Cor 1.3-9, 2 Cor 5:20–6:2 (Mt 3, 13-17)."
  expect found(notice) == [
    "Is 42,1-4.6-7 = Isaiah 42:1-4, 6-7",
    "Ps. 29:1-2, 3ac-4 = Psalm 29:1-2, 3ac-4",
    "1Cor 1.3-9 = 1 Corinthians 1:3-9",
    "2 Cor 5:20–6:2 = 2 Corinthians 5:20-6:2",
    "Mt 3, 13-17 = Matthew 3:13-17",
  ]
}

test "a passage has its book, its verses and its position in bytes" {
  [Reference { start: 11, end: 24, outcome: :passage(passage) }] =
    sample_reader.find("Évangile: Mk 1:9-11a, 4.") else panic("not one passage")
  expect sample.books[passage.book].name == "Mark"
  expect sample.spelled_out(passage.ranges) == "1:9-1:11a 1:4-1:4"
}

expect found("") == [] and found("John and Mark read. Room 3:16. LittleJohn 3:16") == []

test "a reference that can't be trusted is flagged, and its neighbors are still read" {
  expect found("Phil 2:5-11; Mk 17:1; Mk 16:21; Mk 16:20") == [
    "Phil 2:5-11 ! the book could be Philippians or Philemon",
    "Mk 17:1 ! the book has no chapter 17",
    "Mk 16:21 ! chapter 16 has no verse 21",
    "Mk 16:20 = Mark 16:20",
  ]
}

test "a notice is rewritten, apart from its flagged references" {
  rewritten =
    sample_reader.rewrite("Évangile — Mt 5,1-3a.7; Phil 2,5–11\r\nPs. 23 (sung), Mk 16,21.")
  expect rewritten.text == "Évangile — Matthew 5:1-3a, 7; Phil 2,5–11\r\nPsalm 23 (sung), Mk 16,21."
  expect rewritten.references.map(reference => reference.start) == [14, 27, 42, 57]
}

expect sample_reader.rewrite("").text == ""
  and sample_reader.rewrite("Coffee at 11.").text == "Coffee at 11."

test "a citation that would run into the text after it is left as typed" {
  rewritten = sample_reader.rewrite("Mk 1,1 / Ps 23:1-6. 4 / Lk 2,1")
  expect rewritten.text == "Mark 1:1 / Ps 23:1-6. 4 / Luke 2:1"
  expect rewritten.references[1].outcome == :flagged(:unsafe_to_rewrite)
}

test "a citation that would change a reference far away is left as typed" {
  notice = "1. Mt 5:1-\n3 {"Jn 1,1 ".repeat(each(0, 4, 20, 200))}Ps 2. Amen"
  expect sample_reader.rewrite(notice).text == notice
}

test "a choice of verses is flagged whole, so that none of it is dropped" {
  typed = each(
    "Ps 9(10):1-3",
    "Ps 22/23",
    "Lk 2:1-14 [5-20]",
    "Lk 2:1-7, (8-24), 20",
    "Ps 20-Ps 22(23)",
    "Ps 20(21)-Ps 23",
  )
  expect found("{typed}.") == ["{typed} ! a bracket or a slash offers a choice of verses"]
}

test "optional verses are read wherever their bracket stands, and however it's filled" {
  (typed, citation) = each(
    ("John 1:(1-9), 10-18", "John 1:[1-9], 10-18"),
    ("Lk 2.[1-7], 8-20", "Luke 2:[1-7], 8-20"),
    ("Lk 2:1-7, (8-14), 20", "Luke 2:1-7, [8-14], 20"),
    ("Mk 1.1-8 [9-end]", "Mark 1:1-8, [9-45]"),
    ("Lk 2:1-14[, 15—20]", "Luke 2:1-14, [15-20]"),
  )
  expect found("{typed}.") == ["{typed} = {citation}"]
}

test "a bracket of prose offers no choice" {
  prose = each("10am", "7 January", "2nd reading", "see 4", "1 Cor", "page 12", "2 verses")
  expect found("Mt 5:1{each(" ", ". ")}({prose})") == ["Mt 5:1 = Matthew 5:1"]
}

expect found("Mt 5:1. (2) Hymn") == ["Mt 5:1 = Matthew 5:1"]

expect found("Ps 23 (a)") == ["Ps 23 = Psalm 23"]

expect sample_reader.rewrite("Ps 23 (R. 1)/Mk 1,1/1 Cor 2 (2 Cor 3)").text
  == "Psalm 23 (R. 1)/Mark 1:1/1 Corinthians 2 (2 Corinthians 3)"

test "a table is refused if its own citations wouldn't be found" {
  expect Reader.new([
    Book { name: "ruth", aliases: [], chapter_lengths: [22, 23] },
  ]) fails :unreadable_name("ruth")
}

test "a table may be in another language, and cite by abbreviations" {
  german = Reader.new([
    Book { name: "Joh.", aliases: ["Johannes"], chapter_lengths: [51, 25, 36] },
    Book { name: "1. Kön", aliases: ["1. Könige"], chapter_lengths: [53, 46, 28] },
  ])
  expect german.rewrite("1. KÖNIGE 3,5.7-12; Johannes 2").text == "1. Kön 3:5, 7-12; Joh. 2"
}

test "what the text can't tell is read as README.md says" {
  (notice, rewritten) = each(
    ("Reading 1 Jn 3:16", "Reading 1 John 3:16"),
    ("Ps 23:1—2 Jn 4", "Psalm 23:1-2 John 4"),
    ("Is 42:1-4; 1\nJn 3:1", "Isaiah 42:1-4; 1:1-31\nJohn 3:1"),
    ("3 Jn 1:4", "3 John 1:4"),
    ("Lk 4:15 Eucharist", "Lk 4:15 Eucharist"),
    ("Jn 3, 16 May", "John 3, 16 May"),
    ("Ps 23 and 50 people", "Psalm 23; 50 people"),
    ("Jn 3:16 - 20 Church Street", "John 3:16-20 Church Street"),
    ("Gen 1:1 to Gen 2:3", "Genesis 1:1 to Genesis 2:3"),
    ("Ps 1:1-Ps 2", "Psalm 1-2"),
    ("Mk 1:29 to\n39", "Mark 1:29 to\n39"),
    ("Jn 3:1-5 (7-9)", "John 3:1-5, [7-9]"),
    ("Lk 2:1-14 [15-20] 50 people", "Luke 2:1-14, [15-20], 50 people"),
    ("Lk 2:1-14 (15-20 if time)", "Luke 2:1-14 (15-20 if time)"),
    ("Lk 2:1-7 (8-14)\n15-20", "Luke 2:1-7, [8-14]\n15-20"),
    ("Ps 22:1-3 (23:1-3)", "Psalm 22:1-3; [23:1-3]"),
    ("Ps 42 (43)", "Psalm 43(42)"),
    ("Ps 50(51):3-4", "Psalm 51(50):3-4"),
    ("Ps 22 (Heb. 23)", "Psalm 22 (Heb. 23)"),
    ("Jn 3:1-21 or 7-9", "John 3:1-21 or John 3:7-9"),
    ("Mt 13:1-23 or 1-9 tomorrow", "Matthew 13:1-23 or 1-9 tomorrow"),
    ("Jn 3:1-21 or 16", "John 3:1-21 or 16"),
    ("Mt 5,1-12,14", "Matthew 5:1-12:14"),
    ("Lk 2:1-14 (15-20) 10:30", "Luke 2:1-14, [15-20]; 10:30"),
    ("Ps 51,12-13.14 u. 17", "Psalm 51:12-14 u. 17"),
    ("Mk 4; 1 Peter this term", "Mark 4; 1 Peter this term"),
    ("Ps 130:1a—De profundis", "Psalm 130:1a-1de profundis"),
    ("JULY 11 AM 7:12-15", "JULY 11 AM 7:12-15"),
    ("JN 3:16 AM 7:12-15", "JN 3:16 AM 7:12-15"),
    ("JN 3:16AM 7:12-15", "JN 3:16AM 7:12-15"),
    ("Jn 1 vv. 1-5 v. 14", "John 1:1-5:14"),
    ("Ps 114\n(116)", "Psalm 114\n(116)"),
    ("Ps 79 (80)\n:2-3", "Psalm 80(79)\n:2-3"),
    ("Lk 13:8. 19", "Luke 13:8. 19"),
    ("Ps 23:1-3 a and 5", "Psalm 23:1-3 a and 5"),
    ("Ps 23, 1-3 a. 5", "Psalm 23:1-3 a. 5"),
    ("Gen 1 vs 26 - 2 vs 3", "Genesis 1:26 - 2 vs 3"),
    ("Luke chapter 2, verses\n1-14", "Luke 2, verses\n1-14"),
    ("Matthew25.team@example.org", "Matthew 25.team@example.org"),
    ("2027-01-01 Jn 1:1-5", "2027-01-1 John 1:1-5"),
    ("Meet at 10:30Am 7 January", "Meet at 10:30Amos 7 January"),
  )
  expect sample_reader.rewrite(notice).text == rewritten
  expect sample_reader.find(notice).all(reference => reference.outcome is :passage(_))
}
