// Gives a number that stands between two readings to the right one, or else flags them.

import /scripture { Reader }
import /src/canon { Book }
import /src/problem { Problem }
import ./helpers { expect_flag, flag_of, found }
import ./readings { Style }
import ./tables { long_chapters, sample_reader, whole_bible }

expect found(each("7/1 John 3:16", "10:01 John 3:16")) == ["John 3:16 = John 3:16"]

test "a book that isn't in the table keeps its number" {
  rest = each("; 1 Peter 2", "; 2 Pet. 2,4", ", 2 Kings 2:4")
  expect found("Ps 23:1{rest}") == ["Ps 23:1 = Psalm 23:1"]
  expect found("Ps 23:1, 4 Hymn 450") == ["Ps 23:1, 4 = Psalm 23:1, 4"]
}

test "a letter of John isn't given as the Gospel when the reference before takes its number" {
  before = each("Ps 23—1", "Is 42:1-4—1", "Phil 2:6–1", "Is 42,1-4,1", "Is 42:1-4.1")
  flag = "! the book could be 1 John or John"
  expect found("{before} John 3:1 or 3:2")[1..] == ["John 3:1 {flag}", "3:2 {flag}"]
}

test "a number that has its place in a reference doesn't flag the next name" {
  before = each("Ps 23:1", "Ps 23,1", "Ps 23.1", "Ps 23:1-2", "Is 52,13-53,1", "Is 52.13-53.1")
  expect found("{before} John 3:16")[1] == "John 3:16 = John 3:16"
  expect found("Ps 23—1 Mark 3:1")[1] == "Mark 3:1 = Mark 3:1"
}

test "a reference that may end in the next book's number is flagged" {
  (typed, rest) = each(
    ("Is 6:1, 2", " Cor\n5:17"),
    ("Is 6:1, 2Cor", "\n5:17"),
    ("Mark 4 and 1", " Corinthians this term."),
    ("Is 42:1-4; 1", " St John\n3:1"),
    ("Mk 4;1", " St John"),
    ("Is 42:1-4; 1", " Peter\n2:4"),
    ("1 John 1:1-1", " John\n2:3"),
  )
  expect_flag(typed, :ambiguous_numbers, rest)
}

expect sample_reader.rewrite("Is 49:3, 5-6; 1 Cor\n1:1-3; Jn 1:29-34").text
  == "Is 49:3, 5-6; 1 Cor\n1:1-3; John 1:29-34"

test "a number that can't be the next book's stays its reference's" {
  expect found("Is 6:1, 2 Cor 5:17") == ["Is 6:1 = Isaiah 6:1", "2 Cor 5:17 = 2 Corinthians 5:17"]
  expect found("Ps 23:1-2 John Smith reads") == ["Ps 23:1-2 = Psalm 23:1-2"]
  expect found("Psalm 2 John Smith reads") == ["Psalm 2 = Psalm 2"]
  expect found("Ps 23:1, 4 Anne\n10:30 Mass") == ["Ps 23:1, 4 = Psalm 23:1, 4"]
  expect found("Ps 1; 2 Anne{each(" reads", "\n10:30 Mass")}") == ["Ps 1; 2 = Psalm 1; 2"]
}

test "a citation reads back though its last half verse is spelled as a book's name" {
  terse = Reader.new([Book { name: "2 Corinthians", aliases: ["2C"], chapter_lengths: [24, 17] }])
  expect terse.rewrite("2 Cor 1,1.2c").text == "2 Corinthians 1:1, 2c"
}

test "a letter isn't given as the Gospel when its line breaks after its number" {
  notice = "Second reading: 1\nJohn 3:1-3 or 3:1"
  flag = "! the book could be 1 John or John"
  expect found(notice) == ["John 3:1-3 {flag}", "3:1 {flag}"]
  expect sample_reader.rewrite(notice).text == notice
}

expect found("Easter 2\nJohn 20:19-31") == ["John 20:19-31 = John 20:19-31"]

expect found("Psalm 1\nJohn 3:16") == ["Psalm 1 = Psalm 1", "John 3:16 = John 3:16"]

test "only a book's number, at the end of the line before, casts doubt on a name" {
  before = each("21\n", "7/1\n", "10:01\n", "Room A1\n", "3\n", "1\n\n", "1 only\n", "1\nRead ")
  expect found("{before}John 3:16") == ["John 3:16 = John 3:16"]
}

expect found("1\n1 John 3:16") == ["1 John 3:16 = 1 John 3:16"]

expect found("1\nCor 13:1") == ["Cor 13:1 ! the book could be 1 Corinthians or 2 Corinthians"]

test "a letter of John isn't given as the Gospel when a shorter form takes its number" {
  notice = "Mt 13,1-23 or 5-9{each(",", ".", "—")}1 John 3:1"
  expect sample_reader.find(notice)[2].outcome == :flagged(:ambiguous_book(["1 John", "John"]))
}

test "letters that may be a half verse or the next book's name are still flagged" {
  notice = "Ps 23:1a,{each("Ex", "Est", "Amos")}\n3:1"
  expect whole_bible.find(notice).map(reference => reference.outcome)
    == [:flagged(:ambiguous_numbers)]
}

test "what follows a name never moves its number into a reading with no flag" {
  style = each(Style.all)
  (at, to) = (style.divider, style.dash)
  reading = each("Mk 4", "Is 6{at}1", "Lk 2{at}1 [3{to}7]", "Jn 1{at}1{to}18 or 1{at}3{to}5")
  joint = each(", ", ",", "; ", ";\n", " and ", " & ", " - ", "-", ".")
  for name in ["1 Cor", "2 Corinthians", "2 cor.", "1. John", "2\u{a0}JN", "1 St John"] {
    start = "{reading}{joint}{name}"
    expected = sample_reader.find("{start} 1:9").last_where(each => each.start < reading.size)
      else panic("no reading: {start}")

    for rest in ["", "\n1:9", " \r\n\t1:9", " this term", ", chapter 1", " (Anne)"] {
      notice = "{start}{rest}"
      reference = sample_reader.find(notice).first_where(each => each.start == expected.start)
        else panic("no reading: {notice}")
      if reference.end == expected.end {
        expect (notice, reference) == (notice, expected)
      } else {
        expect (notice, reference.outcome) == (notice, :flagged(:ambiguous_numbers))
        expect sample_reader.rewrite(notice).text.ends_with(notice[reference.start..])
      }
    }
  }
}

test "after a comma, a book that the table lacks needs a chapter and a verse on its line" {
  expect found("Is 42:1-4, 1 Peter{each(" 2", "\n2:4")}") == ["Is 42:1-4, 1 = Isaiah 42:1-4, 1"]
}

test "a book that the table lacks has no number above 4" {
  expect_flag("Is 42:1-4; 5", :ambiguous_numbers, " Peter 2")
}

test "a name that's wrapped after its number is flagged just if that book has the passage" {
  (number, letter) = each(
    ("1", "1 Clement"),
    ("I", "1 Clement"),
    ("First", "1 Clement"),
    ("2", "2 Clement"),
    ("2nd", "2 Clement"),
    ("2.", "2 Clement"),
  )
  (before, line_break) = (each("", "Reading: ", "(", "Clement 9:1\n"), each("\n", " \r\n\t"))
  typed = "{each("Clement", "CLEM.")} {each("1:3", "1:4", "2:1-4", "2:1-5", "3:1", "1:1; 2:4")}"

  last = long_chapters.find("{before}{number}{line_break}{typed}").last() else panic("no reference")
  if long_chapters.find("{letter[..2]}{typed}")[0].outcome is :passage(_) {
    expect flag_of(last) == Problem.ambiguous_book([letter, "Clement"])
  } else {
    expect last.outcome == long_chapters.find(typed)[0].outcome
  }
}
