// Checks the examples that README.md gives.

import /scripture { Reader }
import /src/sample
import ./helpers { found, numbers_flag, passages }
import ./tables { sample_reader, whole_bible }

test "each example in README.md's first table gives its citation, with the sample or every book" {
  (typed, citation) = each(
    ("Is 42,1-4.6-7", "Isaiah 42:1-4, 6-7"),
    ("Ps. 29:1-2, 3ac-4, 3b and 9b-10", "Psalm 29:1-2, 3ac-4, 3b, 9b-10"),
    ("Ps 51:3-4, 5-6, 12-13, 14", "Psalm 51:3-6, 12-14"),
    ("I Cor 12:31–13:13; 15:1-11", "1 Corinthians 12:31-13:13; 15:1-11"),
    ("Mark 1.29-end", "Mark 1:29-45"),
    ("Luke chapter 2, verses 1 to 14", "Luke 2:1-14"),
    ("Mk 1:29 to the end", "Mark 1:29-45"),
    ("Mk 1:40 to chapter 2 verse 12", "Mark 1:40-2:12"),
    ("Jude 17, 20f", "Jude 1:17, 20-21"),
    ("Ps 42, 43", "Psalm 42; 43"),
    ("Jn 1,1-18 or 1,1-5", "John 1:1-18 or John 1:1-5"),
    ("Mt 13:1-23 or 1-9, 18-23", "Matthew 13:1-23 or Matthew 13:1-9, 18-23"),
    ("Jn 1:(1-9) 10-18", "John 1:[1-9], 10-18"),
    ("Gen 18:1-15 (21:1-7)", "Genesis 18:1-15; [21:1-7]"),
    ("Ps 79 (80), 2-3. 15-16", "Psalm 80(79):2-3, 15-16"),
  )
  expect Reader.new(sample.books).rewrite(typed).text == citation
  expect whole_bible.rewrite(typed).text == citation
}

test "what the text can't tell is read as README.md says" {
  (notice, rewritten) = each(
    ("Reading 1 Jn 3:16", "Reading 1 John 3:16"),
    ("Ps 23:1—2 Jn 4", "Psalm 23:1-2 John 4"),
    ("Is 42:1-4; 1\nJn 3:1", "Isaiah 42:1-4; 1:1-31\nJohn 3:1"),
    ("3 Jn 1:4", "3 John 1:4"),
    ("Lk 4:15 Eucharist", "Lk 4:15 Eucharist"),
    ("Jn 3, 16 May", "John 3, 16 May"),
    ("Ps 23 and 50 people", "Psalm 23; 50 people"),
    ("Jn 3:16 - 20 Church Street", "John 3:16-20 Church Street"),
    ("Gen 1:1 to Gen 2:3", "Genesis 1:1 to Genesis 2:3"),
    ("Ps 1:1-Ps 2", "Psalm 1-2"),
    ("Mk 1:29 to\n39", "Mark 1:29 to\n39"),
    ("Jn 3:1-5 (7-9)", "John 3:1-5, [7-9]"),
    ("Lk 2:1-14 [15-20] 50 people", "Luke 2:1-14, [15-20], 50 people"),
    ("Lk 2:1-14 (15-20 if time)", "Luke 2:1-14 (15-20 if time)"),
    ("Lk 2:1-7 (8-14)\n15-20", "Luke 2:1-7, [8-14]\n15-20"),
    ("Ps 22:1-3 (23:1-3)", "Psalm 22:1-3; [23:1-3]"),
    ("Ps 42 (43)", "Psalm 43(42)"),
    ("Ps 50(51):3-4", "Psalm 51(50):3-4"),
    ("Ps 22 (Heb. 23)", "Psalm 22 (Heb. 23)"),
    ("Jn 3:1-21 or 7-9", "John 3:1-21 or John 3:7-9"),
    ("Mt 13:1-23 or 1-9 tomorrow", "Matthew 13:1-23 or 1-9 tomorrow"),
    ("Jn 3:1-21 or 16", "John 3:1-21 or 16"),
    ("Mt 5,1-12,14", "Matthew 5:1-12:14"),
    ("Lk 2:1-14 (15-20) 10:30", "Luke 2:1-14, [15-20]; 10:30"),
    ("Ps 51,12-13.14 u. 17", "Psalm 51:12-14 u. 17"),
    ("Mk 4; 1 Peter this term", "Mark 4; 1 Peter this term"),
    ("Ps 130:1a—De profundis", "Psalm 130:1a-1de profundis"),
    ("JULY 11 AM 7:12-15", "JULY 11 AM 7:12-15"),
    ("JN 3:16 AM 7:12-15", "JN 3:16 AM 7:12-15"),
    ("JN 3:16AM 7:12-15", "JN 3:16AM 7:12-15"),
    ("Jn 1 vv. 1-5 v. 14", "John 1:1-5:14"),
    ("Ps 114\n(116)", "Psalm 114\n(116)"),
    ("Ps 79 (80)\n:2-3", "Psalm 80(79)\n:2-3"),
    ("Lk 13:8. 19", "Luke 13:8. 19"),
    ("Ps 23:1-3 a and 5", "Psalm 23:1-3 a and 5"),
    ("Ps 23, 1-3 a. 5", "Psalm 23:1-3 a. 5"),
    ("Gen 1 vs 26 - 2 vs 3", "Genesis 1:26 - 2 vs 3"),
    ("Luke chapter 2, verses\n1-14", "Luke 2, verses\n1-14"),
    ("Matthew25.team@example.org", "Matthew 25.team@example.org"),
    ("2027-01-01 Jn 1:1-5", "2027-01-1 John 1:1-5"),
    ("Meet at 10:30Am 7 January", "Meet at 10:30Amos 7 January"),
  )
  expect sample_reader.rewrite(notice).text == rewritten
  expect sample_reader.find(notice).all(reference => reference.outcome is :passage(_))
}

test "the other limits give the passages that README.md says, with no flag" {
  (notice, citations) = each(
    ("Mk 1:14-20; 12 Noon Mass", "Mark 1:14-20; 12:1-44"),
    ("Closing Song 4", "Song of Songs 4"),
    ("St Luke 9.30 – 10.30 am", "Luke 9:30"),
    ("Is 10:30 too early?", "Isaiah 10:30"),
    ("Mk 1:1-8, 9 Church Street", "Mark 1:1-9"),
    ("Lk 2:1-14, 10:20 Mass", "Luke 2:1-14; 10:20"),
    ("Ask John 020 7946 0000", "John 20"),
    ("example.org/Ps23.pdf", "Psalm 23"),
    ("Advent 1 John 1:6-8", "1 John 1:6-8"),
    ("the first letter of the apostle John 3:1", "John 3:1"),
    ("Revelation of\nJohn 3:1", "John 3:1"),
    ("1 St\nJohn 3:1", "John 3:1"),
    ("Ps 22 (or 23):1-3", "Psalm 22"),
    ("Ps 22 / 23:1-3", "Psalm 22"),
    ("Acts 4:23-31 Psalm 1 John 3:1-8", "Acts 4:23-31 | 1 John 3:1-8"),
    ("Hymn 450/1 John 3:1-3", "John 3:1-3"),
    ("Heb 12:1-2 John 1:1-5", "2 John 1:1-5"),
    ("Ps 27:1. 4. 13-14", "Psalm 27:1"),
    ("Mk 1:1-8 and\n12-13", "Mark 1:1-8"),
    ("Lk 2:1-14\n[15-20]", "Luke 2:1-14"),
    ("Mk 1:29 until 39", "Mark 1:29"),
    ("Mk 1:29 up to and including verse 39", "Mark 1:29"),
    ("Mk 1:29 down to verse 39", "Mark 1:29"),
    ("Mk 1:29 right to the end", "Mark 1:29"),
    ("Luke chapter 2, reading from verse 1 to verse 14", "Luke 2"),
    ("Genesis chapter 2 verses 7-9; chapter 3 verses 1-7", "Genesis 2:7-9"),
    ("Mark 1 vs 40-45; 2 vs 1-12", "Mark 1:40-45"),
    ("Acts 2:14(a), 36-41", "Acts 2:14"),
    ("Lk 1:26 - 38 May it be done to me", "Luke 1:26"),
    ("Lk 2:22 – 40 June Smith", "Luke 2:22"),
    ("Psalms 95 and 23 are sung", "Psalm 95"),
    ("Gen 1:1-2: 3 is read by Anne", "Genesis 1:1-2"),
    ("John 3 1-17", "John 3"),
    ("Ps 23 vss. 1-4", "Psalm 23"),
    ("Mark chapter 1, beginning at verse 29", "Mark 1"),
    ("Jn 3. 16 is the text", "John 3"),
    ("Ps 119: 76 May your unfailing love be my comfort", "Psalm 119"),
    ("Jn 3;16", "John 3; 16"),
    ("Is 7:10-14; 8: 10 is read by Anne", "Isaiah 7:10-14; 8:1-22"),
    ("Is 42:1-4, 1 Peter 2", "Isaiah 42:1-4, 1"),
    ("Lk 15:1-32 OR 1-10", "Luke 15"),
    ("Lk 15:1-32 or\n1-10", "Luke 15"),
    ("Is 8:1-4; or 9:1", "Isaiah 8:1-4"),
    ("Is 8:1-4 [or 9:1]", "Isaiah 8:1-4"),
    ("Ps 23:1-3, 4-6 or 4", "Psalm 23"),
    ("Jude verses 17-23", ""),
    ("Is 52:13-\n\t53:12", "Isaiah 52:13"),
    ("2027/01/02 John 1:1-5", "2 John 1:1-5"),
    ("WWW.example.org/Ps23.pdf", "Psalm 23"),
    ("Matthew25-team@example.org", "Matthew 25"),
    ("Mk 1:14-20; 10 O'Clock", "Mark 1:14-20; 10:1-52"),
    ("Mk 1:14-20; 10\nam", "Mark 1:14-20; 10:1-52"),
    ("Mk 1:14-20; 7-Feb", "Mark 1:14-20; 7:1-37"),
    ("Mk 1:14-20; 10-minute talk", "Mark 1:14-20; 10:1-52"),
    ("Mk 1:14-20; 2-3 hymns", "Mark 1:14-20; 2:1-3:35"),
  )
  expect passages(notice).map(passage => passage.citation).join(" | ") == citations
}

test "with a whole Bible, Rev, He and Tim can be taken for names" {
  expect whole_bible.rewrite("Rev 10:30 bus").text == "Revelation 10:30 bus"
  expect whole_bible.rewrite("He 5:15").text == "Hebrews 5:15"
  expect found("Ps 23:1, 2 Tim reads", whole_bible) == ["Ps 23:1, 2 {numbers_flag}"]
}
