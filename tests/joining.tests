// Joins ranges that follow straight on, case by case.

import /src/references { Reference }
import /src/sample
import ./helpers { expect_flag, expect_rewrite, passages }
import ./tables { sample_reader }

test "finding and rewriting give the joined ranges, at the position of all that was typed" {
  (typed, citation, ranges) = each(
    (
      "Ps 51:3-4, 5-6, 12-13, 14 and 17",
      "Psalm 51:3-6, 12-14, 17",
      "51:3-51:6 51:12-51:14 51:17-51:17",
    ),
    ("Jn 3:16, 17", "John 3:16-17", "3:16-3:17"),
    ("Is 42,1-4.5-7", "Isaiah 42:1-7", "42:1-42:7"),
    ("Is 9:1b-3, 4-6a", "Isaiah 9:1b-6a", "9:1b-9:6a"),
    ("Mt 9:35-10:8, 9-23", "Matthew 9:35-10:23", "9:35-10:23"),
    ("Mk 1:29-39, 40-2:12", "Mark 1:29-2:12", "1:29-2:12"),
    ("Mk 1:1-8; 1:9-11", "Mark 1:1-11", "1:1-1:11"),
    ("Jude 17f, 19-end", "Jude 1:17-25", "1:17-1:25"),
  )
  notice = "Read {typed}. Amen."
  found = sample_reader.find(notice)
  [Reference { start, end, outcome: :passage(passage) }] = found else panic("not one passage")
  expect notice[start..end] == typed
  expect sample.spelled_out(passage.ranges) == ranges
  expect sample_reader.rewrite(notice).references == found
  expect_rewrite(notice, "Read {citation}. Amen.")
}

test "a joined passage is cited by the usual rules" {
  expect_rewrite("Ps 23:1-3, 4, 5, 6", "Psalm 23")
  expect_rewrite("Ps 22(23):1-3, 4-6", "Psalm 23(22)")
  expect_rewrite("Ps 24(25):4-5, 8-9, 10, 14", "Psalm 25(24):4-5, 8-10, 14")
  expect_rewrite("Gen 1-2:3, 4-25", "Genesis 1-2")
  expect_rewrite("Jude 1-16, 17-25", "Jude 1:1-25")
}

test "two references aren't joined, and nor are two forms" {
  (typed, rewritten) = each(
    ("Mt 13:1-9, 10-23 or 1-4, 5-9", "Matthew 13:1-23 or Matthew 13:1-9"),
    ("Mt 13:1-9 or 13:10-23", "Matthew 13:1-9 or Matthew 13:10-23"),
    ("Ps 23:1-3, 4-6 or 2-3, 4", "Psalm 23 or Psalm 23:2-4"),
    ("Mk 1:1-8; Mk 1:9-11", "Mark 1:1-8; Mark 1:9-11"),
  )
  expect_rewrite(typed, rewritten)
  expect passages(typed).size == 2
}

test "ranges stay apart if they share a verse, change chapter or go back" {
  expect_rewrite("Ps 96:1-2, 2-3, 11-12, 13", "Psalm 96:1-2, 2-3, 11-13")
  expect_rewrite("Ps 23:1-3a, 3b-4, 5, 6", "Psalm 23:1-3a, 3b-6")
  expect_rewrite("Mk 1:40-45; 2:1-12", "Mark 1:40-45; 2:1-12")
  expect_rewrite("Mk 1:1-8; 2:9-11", "Mark 1:1-8; 2:9-11")
  expect_rewrite("Ps 42, 43", "Psalm 42; 43")
  expect_rewrite("Ps 51:5-6, 3-4, 7", "Psalm 51:5-6, 3-4, 7")
}

test "a half verse that may have been skipped stays skipped" {
  verses = each(
    "1-3a, 4-6",
    "1-3b, 4-6",
    "3a, 4",
    "3b, 4",
    "1-3, 4b-6",
    "1-3, 4b",
    "1-3, 4ac-6",
    "3, 4b-4c",
  )
  expect_rewrite("Is 9:{verses}", "Isaiah 9:{verses}")
}

test "a half verse joins if nothing lies between" {
  (typed, joined) = each(
    ("1-3, 4a", "1-4a"),
    ("1-3, 4ac", "1-4ac"),
    ("1-3, 4a-c", "1-4c"),
    ("1-3, 4a-6", "1-6"),
    ("1-3, 4ab-6", "1-6"),
    ("3, 4ab, 5", "3-4ab, 5"),
  )
  expect_rewrite("Is 9:{typed}", "Isaiah 9:{joined}")
}

test "optional verses only join each other" {
  expect_rewrite("Lk 2:1-7, 8-14 [15-17, 18-20] 21, 22", "Luke 2:1-14, [15-20], 21-22")
  expect_rewrite("Lk 2:1-14 (15, 16)", "Luke 2:1-14, [15-16]")
  expect_rewrite("Ps 23:1-3 (4, 5-6)", "Psalm 23:1-3, [4-6]")
}

test "joining clears no flag" {
  expect_flag("Mk 16:19-20, 21", :no_such_verse(16, 21))
  expect_flag("Mk 1:40-45, 46-2:12", :no_such_verse(1, 46))
  expect_flag("Mk 1:9-3, 4-12", :backwards)
  expect_flag("Phil 2:1-4, 5-11", :ambiguous_book(["Philippians", "Philemon"]))
  expect_flag("Is 40:1-5; 6-11", :ambiguous_numbers)
  expect_flag("Lk 2:1-7 [8-14] [15]", :choice_of_verses)
  expect_flag("Lk 2:1 (7:30) (7:31-40)", :choice_of_verses)
  expect_flag("Lk 2,1.2 (7,30-8,30)", :choice_of_verses)
}

test "a bracket isn't joined if it would then look like times, though the rest of its passage is" {
  expect_rewrite("Lk 2:1 (7:30-40, 41-8:30)", "Luke 2:1; [7:30-40, 41-8:30]")
  expect_rewrite(
    "Lk 2:1, 2 (7:30-31) (7:32-8:30; 9:15) 10:1, 2 (3, 4)",
    "Luke 2:1-2; [7:30-31, 32-8:30; 9:15]; 10:1-2, [3-4]",
  )
}

test "a bracket is joined if it then only comes close to looking like times" {
  expect_rewrite("Lk 2:1 (7:30-40, 41-8:30, 31)", "Luke 2:1; [7:30-8:31]")
  expect_rewrite("Lk 7:1 (30-40, 41-8:30)", "Luke 7:1, [30-8:30]")
  expect_rewrite("Lk (7:30-40, 41-8:30) 9:1", "Luke 7:[30-8:30]; 9:1")
}

test "it's the joined citation that has to be safe where it stands" {
  held = sample_reader.rewrite("Ps 23:1-3, 4-6. 4")
  expect held.text == "Ps 23:1-3, 4-6. 4"
  expect held.references == [Reference { start: 0, end: 14, outcome: :flagged(:unsafe_to_rewrite) }]

  // Unjoined, this one would end in a date.
  expect_rewrite("Jn 3,16.17 May", "John 3:16-17 May")
}
