// Reads the shorter form that may follow a reading, after "or".

import /src/references { Reference }
import /src/sample
import ./helpers { expect_rewrite, flag_of, found, last_meaning, numbers_flag, passages }
import ./readings { Draw, Place, Style, typed_reading, verses_read }
import ./tables { long_chapters, sample_reader }

test "the book is carried into a shorter form, which is a passage of its own" {
  expect found("Jn 1,1-18 or 1,1-5.9-14")
    == ["Jn 1,1-18 = John 1:1-18", "1,1-5.9-14 = John 1:1-5, 9-14"]
  expect sample_reader.rewrite("Lk 2:22-40 (or 2:22-32)").text == "Luke 2:22-40 (or Luke 2:22-32)"
  expect found("Phil 2:6-11 or 2:6-8")[1] == "2:6-8 ! the book could be Philippians or Philemon"
  expect found("Ps 23 or {each("2 hymns", "10:30 am", "a hymn")}") == ["Ps 23 = Psalm 23"]
  expect found("Ps 23 or 2-3") == ["Ps 23 = Psalm 23", "2-3 {numbers_flag}"]
  expect found("Ps 23 or 1 Cor 13") == ["Ps 23 = Psalm 23", "1 Cor 13 = 1 Corinthians 13"]
}

test "a shorter form's first verse isn't taken for a chapter" {
  (long, short) = each(("Lk 2:22-40", "22, 39-40"), ("Lk 2,22-40", "22.39-40"))
  expect found("{long} or {short}") == ["{long} = Luke 2:22-40", "{short} {numbers_flag}"]
  expect sample_reader.rewrite("{long} or {short}").text == "Luke 2:22-40 or {short}"
}

test "a shorter form in the same style isn't moved to another chapter" {
  notice = "Lk 2, 22-40 or 22, 39-40"
  expect found(notice) == ["Lk 2, 22-40 = Luke 2:22-40", "22, 39-40 {numbers_flag}"]
  expect sample_reader.rewrite(notice).text == "Luke 2:22-40 or 22, 39-40"
}

expect sample_reader.rewrite("Jn 1, 1-18 or 1, 1-5").text == "John 1:1-18 or John 1:1-5"

expect sample_reader.rewrite("Jn 20, 1-9 or 21, 1-14").text == "John 20:1-9 or John 21:1-14"

expect sample_reader.rewrite("Jude 17-25 or 20, 22").text == "Jude 1:17-25 or Jude 1:20, 22"

test "each shorter form is compared with the longer one" {
  expect found("Lk 2, 1-40 or 2, 1-7 or 22, 39-40 or 2, 22-32")[1..]
    == ["2, 1-7 = Luke 2:1-7", "22, 39-40 {numbers_flag}", "2, 22-32 = Luke 2:22-32"]
}

test "a shorter form isn't moved when the longer one is flagged" {
  long = each("Lk 2, 22-60", "Lk 2, 22ff", "Lk 2, 22-40 [41-52]")
  expect found("{long} or 22, 39-40")[1] == "22, 39-40 {numbers_flag}"
  expect found("{long} or 2, 22-32")[1] == "2, 22-32 = Luke 2:22-32"
}

test "a shorter form without its chapter is a passage in the longer form's" {
  (typed, rewritten) = each(
    ("Mt 13:1-23 or 1-9, 18-23", "Matthew 13:1-23 or Matthew 13:1-9, 18-23"),
    ("Lk 15:1-32 or 1-10", "Luke 15 or Luke 15:1-10"),
    ("Lk 2:1-14 (15-20) or 8-20", "Luke 2:1-14, [15-20] or Luke 2:8-20"),
    ("Mt 13:1-23 (or vv. 1 to 9)", "Matthew 13:1-23 (or Matthew 13:1-9)"),
    ("Mt 13:1-23 or 1-9 (18-23)", "Matthew 13:1-23 or Matthew 13:1-9, [18-23]"),
    ("Jn 1:1-18 or (1-9) 10-18", "John 1:1-18 or John 1:[1-9], 10-18"),
    ("Lk 15 vv. 1-32 or 11-end", "Luke 15 or Luke 15:11-32"),
    ("Is 58:1-9a (9b-12) or 6-10", "Isaiah 58:1-9a, [9b-12] or Isaiah 58:6-10"),
    ("Jude 17-25 or 20-23", "Jude 1:17-25 or Jude 1:20-23"),
    ("Jn 1:1-18 or 1-5 or 9-14", "John 1:1-18 or John 1:1-5 or John 1:9-14"),
    ("Jn 1:1-18 or 1:1-5 or 9-14", "John 1:1-18 or John 1:1-5 or John 1:9-14"),
    ("Jn 1,1-18 or 1-5.9 or 1,9-14", "John 1:1-18 or John 1:1-5, 9 or John 1:9-14"),
  )
  expect_rewrite(typed, rewritten)
}

test "a shorter form is read in the longer form's style" {
  typed = each(
    "13.1-23 or 1-9, 18-23",
    "13,1-23 or 1-9.18-23",
    "13, 1-23 or 1-9. 18-23",
    "13,1-23 or 1-9,18-23",
  )
  expect_rewrite("Mt {typed}", "Matthew 13:1-23 or Matthew 13:1-9, 18-23")
}

test "a shorter form ends where any reference would" {
  rest = each(". 12 Church Street", ", 10am", ",10am", "; 7 January", " is read", " if it's late")
  expect_rewrite("Mt 13:1-23 or 1-9{rest}", "Matthew 13:1-23 or Matthew 13:1-9{rest}")
}

test "verses that may not be a part of the longer form are flagged" {
  (long, short) = each(
    ("Mt 13:1-23", "24-30"),
    ("Lk 22:14-23:56", "1-49"),
    ("Ps 119", "120-121"),
    ("Phil 2:1-11", "1-5"),
    ("Mt 13:1-9, 18-23", "1-23"),
    ("Is 58:1-9a", "6-9"),
    ("Mt 13:1-23", "1-99"),
    ("Mt 13:1-23", "9-1"),
    ("Mt 13:1-99", "1-9"),
    ("Mt 13:1-23 (1-9)", "1-9"),
    ("1\nJohn 3:1-9", "1-3"),
    ("Mt 13.1-23", "1-9, 14.1-5"),
    ("Mt 13,1-23", "1-9.14,15-20"),
    ("Mt 13:1-23", "1-9; 18-23"),
    ("Jn 1:1-18 or 2:1-11", "1-5"),
  )
  notice = "{long} or {short}"
  expect sample_reader.find(notice).last()
    == Reference { start: long.size + 4, end: notice.size, outcome: :flagged(:ambiguous_numbers) }
  expect sample_reader.rewrite(notice).text.ends_with(" or {short}")
}

test "a time, a date, a count or a list with a chapter is no shorter form" {
  rest = each(
    "7-9 pm",
    "7 to 9 pm",
    "7—9pm",
    "9-10.30 Mass",
    "13-14.30 Mass",
    "17-19 January",
    "17 - 19 Jan",
    "1-3rd May",
    "2 hymns",
    "2-3 hymns",
    "2-3 verses of a hymn",
    "16",
    "1-9; 4:1-5",
    "1-4:5",
  )
  expect_rewrite("Jn 3:1-21 or {rest}", "John 3:1-21 or {rest}")
  expect passages("Jn 3:1-21 or {rest}").size == 1
}

expect passages("Jn 3:16 or 2 hymns").size == 1

// Each has a comma after its chapters.
table Longer      | typed: Str       | chapters: List<Int> | verses: List<Int> {
  one_range       | "3,5-8"          | [3]                 | [5, 6, 7, 8]
  with_a_gap      | "6,2-3 and 6b-7" | [6]                 | [2, 3, 6, 7]
  out_of_order    | "1,9 and 4f"     | [1]                 | [9, 4, 5]
  two_chapters    | "2,7-8; 8,2"     | [2, 8]              | [7, 8, 2]
  across_chapters | "4,59-5,2"       | [4, 5]              | [59, 60, 1, 2]
}

test "a shorter form is flagged just if it starts with a verse of the longer that's no chapter" {
  (longer, first) = (each(Longer.all), each(1, 2, 3, 4, 5, 6, 7, 8, 9, 10, 60))
  (mark, shorter) = each((",", ",20-21"), (",", ", 20-21"), (".", ".20-21"), (",", ":20-21"))
  [_, reference] = long_chapters.find(
    "Esdras {longer.typed.replace(",", mark)} or {first}{shorter}"
  ) else panic("not two references")

  is_verse = longer.verses.has(first) and not longer.chapters.has(first)
  if is_verse and not shorter.starts_with(":") {
    expect flag_of(reference) == :ambiguous_numbers
  } else {
    expect reference.outcome == long_chapters.find("Esdras {first}{shorter}")[0].outcome
  }
}

// Each has the parts of verses 1 to 3 that it takes in. A "z" stands for the rest of a verse.
table Piece | typed: Str | parts: Str {
  first_two | "1-2"      | "1a 1b 1c 1z 2a 2b 2c 2z"
  last_two  | "2-3"      | "2a 2b 2c 2z 3a 3b 3c 3z"
  up_to_a   | "1-2a"     | "1a 1b 1c 1z 2a"
  up_to_b   | "1-2b"     | "1a 1b 1c 1z 2a 2b"
  up_to_gap | "1-2ac"    | "1a 1b 1c 1z 2a 2c"
  from_b    | "2b-3"     | "2b 2c 2z 3a 3b 3c 3z"
  from_c    | "2c-3"     | "2c 2z 3a 3b 3c 3z"
  from_gap  | "2ac-3"    | "2a 2c 2z 3a 3b 3c 3z"
  inside    | "2a-c"     | "2a 2b 2c"
  all_three | "1-3"      | "1a 1b 1c 1z 2a 2b 2c 2z 3a 3b 3c 3z"
  whole     | "2"        | "2a 2b 2c 2z"
  half      | "2b"       | "2b"
  gapped    | "2ac"      | "2a 2c"
}

test "a shorter form is a passage just if the longer form has each part of its verses" {
  (first, second) = (each(Piece.all), each(Piece.all))
  had = "{first.parts} {second.parts}".words().list()
  for start in Piece.all.filter(piece => piece.typed.has('-')) {
    for more in Piece.all {
      short = "{start.typed}, {more.typed}"
      meaning = last_meaning("Esdras 4:{first.typed}, {second.typed} or {short}")
      if "{start.parts} {more.parts}".words().all(part => had.has(part)) {
        expect meaning == last_meaning("Esdras 4:{short}")
      } else {
        expect meaning == :flagged(:ambiguous_numbers)
      }
    }
  }
}

test "a shorter form stays in its chapter, whether or not it repeats it" (
  pick: u8,
  first: Draw,
  others: List<Draw>,
) {
  style = each(Style.all)
  book = Int(pick) % sample.books.size
  (long, to_read) = typed_reading(book, [first], style)
  chapter = to_read[0].0
  length = sample.books[book].chapter_lengths[chapter - 1]
  verses = ([first] + others.first_items(3)).map(draw => 1 + Int(draw.start) % length)
  short = verses.map(verse => "{verse}").join(style.separator)
  lead = "{sample.books[book].name} {long} or "
  meant: List<Place> = verses.map(verse => (chapter, verse, ""))

  [_, Reference { outcome: :passage(passage), .. }] =
    sample_reader.find("{lead}{chapter}{style.divider}{short}") else panic("no shorter form")
  expect verses_read(passage) == meant

  // Without its chapter, it may be flagged or passed over. In a book of one chapter, 1,3 is 1:3.
  if sample.books[book].chapter_lengths.size == 1 { return }
  expect sample_reader.find("{lead}{short}")[1..].all(reference => match reference.outcome {
    :passage(given) => verses_read(given) == meant
    :flagged(_) => true
  })
}
