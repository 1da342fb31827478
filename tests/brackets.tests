// Reads optional verses in brackets, case by case. bracket_model.tests generates more.

import /src/problem { Problem }
import /src/references { Reference }
import /src/sample
import ./helpers { expect_flag, expect_rewrite, found, passages }
import ./readings { Style }
import ./tables { sample_reader }

test "bracketed verses are optional, in one passage" {
  [passage] = passages("Luke 2.1-14[15-20]") else panic("not one passage")
  expect sample.spelled_out(passage.ranges) == "2:1-2:14 [2:15-2:20]"
}

test "each run of optional ranges is cited in one square bracket" {
  (typed, citation) = each(
    ("Luke 2.1-14[15-20]", "Luke 2:1-14, [15-20]"),
    ("Jn 1:(1-9) 10-18", "John 1:[1-9], 10-18"),
    ("Is 58:1-9a (9b-12)", "Isaiah 58:1-9a, [9b-12]"),
    ("Lk 2:1-7 [8-14] [15-20]", "Luke 2:1-7, [8-20]"),
    ("Lk 2:1-7 [8-13] [15-20]", "Luke 2:1-7, [8-13, 15-20]"),
    ("Lk 15:1-10 (11-end)", "Luke 15:1-10, [11-32]"),
    ("Lk 2:1 (2-3) 4 (5) 6", "Luke 2:1, [2-3], 4, [5], 6"),
    ("Lk 2:1 (15-20, 8-14) 21", "Luke 2:1, [15-20, 8-14], 21"),
    ("Ps 23:1-6 (24:1-10)", "Psalm 23:1-6; [24:1-10]"),
    ("Gen 1:1-5; (2)", "Genesis 1:1-5; [2:1-25]"),
    ("Jude 17 (20-25)", "Jude 1:17, [20-25]"),
  )
  expect_rewrite(typed, citation)
}

test "a chapter is cited inside its bracket, and again after one that changes it" {
  (typed, citation) = each(
    ("Gen 18:1-15 (21:1-7)", "Genesis 18:1-15; [21:1-7]"),
    ("Mt 9:35-10:8, (9-23)", "Matthew 9:35-10:8, [9-23]"),
    ("Acts 1:1-5; 2:(1-4), 5-11", "Acts 1:1-5; [2:1-4]; 2:5-11"),
    ("Jn 1:(40-2:5) 2:6", "John 1:[40-2:5]; 2:6"),
    ("Lk 2:1 (2:8-14) 15", "Luke 2:1, [8-14], 15"),
    ("Lk 2:1 (8; 3:1-2) 3:4", "Luke 2:1, [8; 3:1-2]; 3:4"),
    ("Mk 1:1 (40 to chapter 2)", "Mark 1:1, [40-2:28]"),
  )
  expect_rewrite(typed, citation)
}

test "a bracket's edge separates items, whatever mark stands by it" {
  typed = each(
    "2:1-7(8-14)15-20",
    "2:1-7[, 8-14,] 15-20",
    "2:1-7 (vv. 8-14) vv. 15-20",
    "2:1-7, (vv. 8-14) and 15-20",
    "2:1-7,\n( 8-14 ),\n15-20",
    "2,1-7,(8-14),15-20",
    "2, 1-7, (8-14), 15-20",
    "2.1-7.(8-14).15-20",
  )
  expect_rewrite("Lk {typed}", "Luke 2:1-7, [8-14], 15-20")
}

test "a bracket may stand before the first chapter's number" {
  (typed, citation) = each(
    ("Mt (26:36-75) 27:1-54 (55-66)", "Matthew 26:[36-75]; 27:1-54, [55-66]"),
    ("Mk [14.32-72]; 15.1-39", "Mark 14:[32-72]; 15:1-39"),
    ("Lk (2,1-7) (8-14) 15-20", "Luke 2:[1-14], 15-20"),
    ("Jude (17-19) 20-25", "Jude 1:[17-19], 20-25"),
    ("Ps 23:1; 1 Jn (2:28-29) 3:1", "Psalm 23:1; 1 John 2:[28-29]; 3:1"),
  )
  expect_rewrite(typed, citation)
}

test "a first bracket is checked as any other is" {
  typed = each("Mt (26:36-75] 27:1", "Mt (27:1-54) 27:11-26", "Mt (26:36-75) (27:1-54)")
  expect_flag(typed, :choice_of_verses)
  expect_flag("Mt (26:36-27:2) 11-26", :ambiguous_numbers)
}

test "a bracket after a name is no reference by itself" {
  text = each("Luke (2:1-14) tells", "Mark (12), 3 others", "Mark (7-9) 10", "John (9.30) 11am")
  expect sample_reader.find(text) == []
}

test "bare verses after a bracket that changes chapter are flagged" {
  typed = each("Gen 18:1-15 (21:1-7) 9-10", "Gen 18:1-15 (21:1-7) (9-10)", "Jn 1:(40-2:5), 1-3")
  expect_flag(typed, :ambiguous_numbers)
}

test "a bracket that may not be optional verses is a choice" {
  typed = each(
    "Mt 5:(1-12)",
    "Mt 5:(1-3) (4-12)",
    "Mt 5 (vv. 1-12)",
    "Mt 5 (vv. 1-12), 13-16",
    "Mt 4:1; 5 (vv. 6-12)",
    "Mt 5; (6:1-4)",
    "Mt 13:1-23 (1-9)",
    "Mt 13:(1-23) 18-30",
    "Lk 2:1-7 [15-20] [8-14]",
    "Is 58:1-9 (9b-12)",
    "Ps 34:2-7 (9a)",
    "Ps 34:2-7 (9a-b)",
    "Ps 34:2-7 (35:9)",
    "Lk 2:1-7 [8-14] [15]",
    "Lk 2:1-14 (7.30-8.30)",
    "Lk 2:1-14 (7:00 and 8:15)",
    "Lk 2:1-14 [15-20)",
    "Lk 2:1-14[-20]",
    "Lk 2:1-[14, 16]",
    "Lk 2:(1-7)-14",
    "Lk 2:1 (8-) 14",
    "Lk 2:1; (3):1-4",
    "Lk 2,1; (3),5-9",
    "Lk 2:1-3:(4-5)",
  )
  expect_flag(typed, :choice_of_verses)
}

test "a nested or unmatched bracket is a choice, up to the end of its reference" {
  typed = each(
    "Lk 2:1-7 [8-14 (15-20)]",
    "Lk 2:1-7 [8-14, (15-20), 21] 22",
    "Lk 2:1-7 [(8-14) 15-20]",
    "Lk 2:((1-7)) 8-14",
    "Lk 2:1-7 (8 (9 (10))), 11",
    "Lk 2:1-14 [15-20",
    "Lk 2:(1-7, 8-14",
    "Mk 1:29[-end]",
    "Mk 1:29-(end)",
    "Mt 5:3a(-c)",
  )
  expect_flag(typed, :choice_of_verses)
}

test "a bracket that only starts with numbers is prose" {
  rest = each("(15-20 if time allows)", "(15-20; Ann reads)", "(10 people came", "(25\nDecember)")
  expect_rewrite("Lk 2:1-14 {rest}", "Luke 2:1-14 {rest}")
}

test "a list's number in a bracket isn't an optional chapter" {
  notice = "(1) Gen 1:1-5;{each(" ", "\n")}(2) {each("Psalm 23", "1 John 3", "the peace")}"
  expect sample_reader.find(notice)[0]
    == Reference { start: 4, end: 18, outcome: :flagged(:choice_of_verses) }
}

test "a bracket is a choice if its citation would look like times" {
  expect_flag(each("Lk 2,1 (7,30-8,30)", "Lk 2:1; 7:(30) 8:1"), :choice_of_verses)
}

test "a bracket's own fault is given before a number that doesn't exist" {
  typed = each(
    "Mt 5:(1-60)",
    "Jn 3:16 (1065)",
    "Mt 5 (1-48)",
    "Mt 4:1; 5 (1-48)",
    "Mt 5-6 (vv. 1-12)",
    "Mt 5; (6:1-99)",
    "Ps 22, (23)",
  )
  expect_flag(typed, :choice_of_verses)
}

test "bare verses after a bracket aren't looked for in the chapter that it changes to" {
  expect_flag("Gen 18:1-15 (23:1-7) 30-33", :ambiguous_numbers)
}

test "any flag covers the verses in a bracket and after it" {
  expect_flag("Lk 2:1-14 [15-60]", :no_such_verse(2, 60))
  expect_flag("Jn 1:(1-99) 10-18", :no_such_verse(1, 99))
  expect_flag("Lk 2:1-14 [20-15] 21", :backwards)
  expect_flag("Lk 2:1-14 [15ff] 21", :open_ended)
  expect_flag("Phil 2:(1-4) 5-11", :ambiguous_book(["Philippians", "Philemon"]))
}

test "a date, a time or another book's number after a bracket ends the reference" {
  rest =
    each("25 December", "10:30 Mass", "9am", "3rd Sunday", "2 hymns", "1 Peter 2:4", "1 Peter 2")
  expect_rewrite("Lk 2:1-14 [15-20] {rest}", "Luke 2:1-14, [15-20] {rest}")
}

test "a bracket doesn't take the number of a letter that's wrapped after it" {
  reading = each("Luke 2:1-14, [15-20]", "Psalm 23(22)")
  [first, second] =
    sample_reader.find("{reading}{each(" ", "; ")}1\nJohn 3:1") else panic("not two")
  expect first.end == reading.size and first.outcome is :passage(_)
  expect second.outcome == :flagged(:ambiguous_book(["1 John", "John"]))
}

test "a reference may follow a bracket" {
  expect_rewrite("Lk 2:1-14 [15-20] 1 Jn 3:1", "Luke 2:1-14, [15-20] 1 John 3:1")
  expect passages("Lk 2:1-14 [15-20] 1 Jn 3:1").size == 2
}

test "a bracket of prose, or one around a whole reference, makes nothing optional" {
  expect_rewrite("Jn 3:16 (p. 1065)", "John 3:16 (p. 1065)")
  expect_rewrite("Jn 3:16—(a) love", "John 3:16—(a) love")
  expect_rewrite("[Lk 2:1-14] (Lk 2:1 (3-4))", "[Luke 2:1-14] (Luke 2:1, [3-4])")
}

test "a choice of verses is flagged whole, so that none of it is dropped" {
  typed = each(
    "Ps 9(10):1-3",
    "Ps 22/23",
    "Lk 2:1-14 [5-20]",
    "Lk 2:1-7, (8-24), 20",
    "Ps 20-Ps 22(23)",
    "Ps 20(21)-Ps 23",
  )
  expect found("{typed}.") == ["{typed} ! a bracket or a slash offers a choice of verses"]
}

test "optional verses are read wherever their bracket stands, and however it's filled" {
  (typed, citation) = each(
    ("John 1:(1-9), 10-18", "John 1:[1-9], 10-18"),
    ("Lk 2.[1-7], 8-20", "Luke 2:[1-7], 8-20"),
    ("Lk 2:1-7, (8-14), 20", "Luke 2:1-7, [8-14], 20"),
    ("Mk 1.1-8 [9-end]", "Mark 1:1-8, [9-45]"),
    ("Lk 2:1-14[, 15—20]", "Luke 2:1-14, [15-20]"),
  )
  expect found("{typed}.") == ["{typed} = {citation}"]
}

test "a bracket of prose offers no choice" {
  prose = each("10am", "7 January", "2nd reading", "see 4", "1 Cor", "page 12", "2 verses")
  expect found("Mt 5:1{each(" ", ". ")}({prose})") == ["Mt 5:1 = Matthew 5:1"]
}

expect found("Mt 5:1. (2) Hymn") == ["Mt 5:1 = Matthew 5:1"]

expect found("Ps 23 (a)") == ["Ps 23 = Psalm 23"]

expect sample_reader.rewrite("Ps 23 (R. 1)/Mk 1,1/1 Cor 2 (2 Cor 3)").text
  == "Psalm 23 (R. 1)/Mark 1:1/1 Corinthians 2 (2 Corinthians 3)"

test "a bracket is read in each style and place, unless it may offer another choice" {
  (style, (open, close)) = (each(Style.all), each(("(", ")"), ("[", "]")))
  (at, gap, dash) = ("2{style.divider}", style.separator, style.dash)

  // Each has its ranges, and what becomes of it when it's last and when it's before verse 20.
  (choice, unclear) = (some(Problem.choice_of_verses), some(Problem.ambiguous_numbers))
  (optional, ranges, if_last, if_first) = each<(Text, Text, Problem?, Problem?)>(
    ("8", "[2:8-2:8]", choice, none),
    ("8b{dash}14", "[2:8b-2:14]", none, none),
    ("8{dash}end", "[2:8-2:52]", none, choice),
    ("8f", "[2:8-2:9]", none, none),
    ("8{gap}10{dash}14", "[2:8-2:8] [2:10-2:14]", none, none),
    ("8{dash}3{style.divider}1", "[2:8-3:1]", none, unclear),
  )
  (typed, meant, problem) = each(
    ("{at}{open}{optional}{close}{gap}20", "{ranges} 2:20-2:20", if_first),
    ("{at}1{gap}{open}{optional}{close}", "2:1-2:1 {ranges}", if_last),
    ("{at}1 {open}{optional}{close}", "2:1-2:1 {ranges}", if_last),
    ("{at}1{open}{gap}{optional}{close}", "2:1-2:1 {ranges}", if_last),
    ("{at}1{gap}{open}{optional}{gap.trim_prefix(" and ")}{close}", "2:1-2:1 {ranges}", if_last),
    ("2 {open}vv. {optional}{close}", "", choice),
  )
  text = "Luke {typed}"
  [Reference { start: 0, end, outcome }] =
    sample_reader.find("{text}. Amen.") else panic("not one reference: {text}")
  expect end == text.size
  match outcome {
    :passage(passage) => expect problem is none and sample.spelled_out(passage.ranges) == meant
    :flagged(given) => expect problem == given
  }
}
