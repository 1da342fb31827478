// Reads a psalm that has two numbers, and tells that from two psalms.

import /scripture { Reader }
import /src/canon { Book }
import /src/sample
import ./helpers { expect_flag, expect_rewrite, found, passages }
import ./tables { sample_reader }

// The sample table, with this numbering for one book.
fn numbered(name: Str, numbering: Str) -> List<Book> {
  sample.books.map(book => if book.name == name { Book { ..book, numbering } } else { book })
}

test "a psalm with two numbers is given under the table's, and tells the other" {
  [passage] = passages("Ps 79 (80), 2-3. 15-16. 18-19") else panic("not one passage")
  expect sample.spelled_out(passage.ranges) == "80:2-80:3 80:15-80:16 80:18-80:19"
  expect passage.other_number == 79
  expect passages("Ps 80:2-3")[0].other_number is none
}

test "a psalm is cited with the table's number first" {
  (typed, citation) = each(
    ("Ps 79 (80), 2-3. 15-16. 18-19", "Psalm 80(79):2-3, 15-16, 18-19"),
    ("Ps 22(23)", "Psalm 23(22)"),
    ("Ps 23(22):1-6", "Psalm 23(22)"),
    ("Ps 23(22):1-6, 1-6", "Psalm 23(22):1-6, 1-6"),
    ("Ps 144(145):(1-7) 8-14", "Psalm 145(144):[1-7], 8-14"),
    ("Ps 22(23) vv. 1-3 (R. 1)", "Psalm 23(22):1-3 (R. 1)"),
    ("Ps 22(23) 1 Jn 3:1", "Psalm 23(22) 1 John 3:1"),
    ("Ps 22(23) 25 December", "Psalm 23(22) 25 December"),
    ("Ps 80:2-19 or 79(80):2-3", "Psalm 80:2-19 or Psalm 80(79):2-3"),
  )
  expect_rewrite(typed, citation)
}

test "a psalm's verses are checked against the table's psalm" {
  expect_flag("Ps 22(23):7", :no_such_verse(23, 7))
  expect Reader.new(numbered("Psalm", "greek")).rewrite("Ps 23(22):1-3, 7").text
    == "Psalm 22(23):1-3, 7"
}

test "every pair of numbers is the psalm that the table means, or is flagged" {
  numbering = each("hebrew", "greek", "")
  psalms = Reader.new(numbered("Psalm", numbering))
  for lower in 0..=151 {
    for gap in 0..=2 {
      (own, other) = if numbering == "greek" { (lower, lower + gap) } else { (lower + gap, lower) }
      is_pair = numbering != "" and gap == 1 and (10 <= lower <= 112 or 116 <= lower <= 145)
      for text in ["Ps {own}({other}):1", "Ps {other} ({own}):1"] {
        match psalms.find(text)[0].outcome {
          :passage(passage) => {
            expect is_pair and passage.other_number == other
            expect sample.spelled_out(passage.ranges) == "{own}:1-{own}:1"
          }
          :flagged(problem) => expect not is_pair and problem == :choice_of_verses
        }
      }
    }
  }
}

test "a psalm with two numbers is the table's or is flagged, wherever its line breaks" {
  (greek, is_greek_first) = (each(1..150), each(true, false))
  (first, second) = if is_greek_first { (greek, greek + 1) } else { (greek + 1, greek) }
  for start in ["Ps ", "Ps 3:1; ", "Ps 1 and 2 and "] {
    for mark in [":", ",", "."] {
      pieces: List<Text> = ["{start}{first}", " ", "(", "{second}", ")", mark, "1", "-", "2"]
      for at in 1..pieces.size {
        for line_break in ["\n", " \r\n\t "] {
          text = pieces[..at].join("") + line_break + pieces[at..].join("")
          [reference] = sample_reader.find(text) else panic("not one reference: {text}")
          :passage(passage) = reference.outcome else continue
          expect (text, passage.other_number) == (text, some(greek))
          expect passage.ranges.all(range => range.is_in_chapter(greek + 1))
        }
      }
    }
  }
}

test "any other pair, or a second psalm, is a choice" {
  typed = each(
    "Ps 115(116):12-13",
    "Ps 9(10):1",
    "Ps 22(24)",
    "Ps 22/23",
    "Ps 42 [43]",
    "Ps 22(23]",
    "Ps 22(23a)",
    "Ps 22(23)(24)",
    "Mt 5(6):1",
    "Mt 10(11):1",
    "Ps 41(42):2-3; 42(43):3-4",
    "Ps 21(22):1; 22(23)",
    "Ps 20; 22(23)",
    "Ps 22(23); 24",
    "Ps 22(23), 24",
    "Ps 22(23)-20",
    "Ps 22(23) 1-3",
    "Ps 22(23):1-24:2",
    "Ps 22(23):1-23:4",
    "Ps 22(23):1; 23:4",
    "Ps 22(23),1; 22,4",
    "Ps 22(23):1; 24:99",
    "Ps 22(23):1; 200",
    "Ps 22(23):1-3 (24:1-2)",
  )
  expect_flag(typed, :choice_of_verses)
}

expect Reader.new(numbered("Psalm", "")).find("Ps 22(23)")[0].outcome == :flagged(:choice_of_verses)

expect Reader.new(numbered("Matthew", "hebrew")) fails :too_few_psalms("Matthew")

test "a shorter form after any psalm with two numbers is a choice" {
  long = each(
    "Ps 79(80):2-19",
    "Ps 79/80:2-19",
    "Ps 79 [80]",
    "Ps 116(114-115):1-9",
    "Ps 78:1, 79(80):2",
    "Ps 78-Ps 79(80)",
    "Ps 80:2-19 or 79(80):2-3",
  )
  references = Reader.new(numbered("Psalm", each("hebrew", "")))
    .find("{long} or {each("79:2-3", "2-3")} or 80:2")
  expect references.last_items(2).map(each => each.outcome)
    == [:flagged(:choice_of_verses), :flagged(:choice_of_verses)]
}

test "a psalm with two numbers is still given before its shorter form" {
  expect sample_reader.rewrite("Ps 79(80):2-19 or 79:2-3").text == "Psalm 80(79):2-19 or 79:2-3"
}

test "a shorter form after any other bracket is still read" {
  expect sample_reader.rewrite("Ps 34:2-7 (9) or 34:2").text == "Ps 34:2-7 (9) or Psalm 34:2"
  expect sample_reader.rewrite("Mt 5(6):1 or 5:2").text == "Mt 5(6):1 or Matthew 5:2"
}

test "a psalm whose other number starts the next line is flagged" {
  (typed, rest) =
    each(("Ps 79", "(80):2-3"), ("Ps 80", "(79), 2-3. 15-16"), ("Ps 79", "[80]"), ("Ps 9", "(10)"))
  expect_flag(typed, :unreadable, "{each("\n", "\r\n", "\n  ", " \r\n\t")}{rest}")
}

test "any other bracket on the next line doesn't flag a reading" {
  expect found("Psalm 23\n(2) Mk 1:1-8") == ["Psalm 23 = Psalm 23", "Mk 1:1-8 = Mark 1:1-8"]
  (typed, rest) = each(
    ("Psalm 23:1", "\n(2) Hymn"),
    ("Mark 1", "\n(2) Hymn"),
    ("Psalm 79", "\n\n(80)"),
    ("Psalm 79", "\n(80 copies)"),
  )
  expect found("{typed}{rest}") == ["{typed} = {typed}"]
}

test "two psalms need a semicolon or an and" {
  expect sample_reader.rewrite("Psalms 4, 8").text == "Psalm 4:8"
  expect sample_reader.rewrite("Psalms 4{each("; ", " and ")}8").text == "Psalm 4; 8"
}
