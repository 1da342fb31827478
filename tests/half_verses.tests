// Tries the letters that may follow a verse's number: half verses, f and ff.

import /src/canon { Book }
import /src/references { Reference }
import ./helpers { expect_flag, expect_ranges, found, unreadable_flag }
import ./readings { Style }
import ./tables { reader_of, sample_reader }

test "a half verse isn't taken for a numbered book" {
  (typed, citation) = each(
    ("Ps 104, 1a. 2c. 3. 5", "Psalm 104:1a, 2c, 3, 5"),
    ("Ps 23, 1c. 3", "Psalm 23:1c, 3"),
    ("2 Cor 5,1-2c.7", "2 Corinthians 5:1-2c, 7"),
  )
  expect found(typed) == ["{typed} = {citation}"]
  expect found("Ps 104:1, 2c. 10am Mass") == ["Ps 104:1, 2c = Psalm 104:1, 2c"]
}

expect found("Ps 23:1; {each("2C", "2 c", "2co")} 5:1")[1].ends_with("= 2 Corinthians 5:1")

test "an f is read with its space and its dot" {
  (typed, citation) = each(
    ("Mt 5,3f.; 6,1", "Matthew 5:3-4; 6:1"),
    ("Mt 5:3f., 7", "Matthew 5:3-4, 7"),
    ("Mt 5,3 f", "Matthew 5:3-4"),
  )
  expect found("{typed}.") == ["{typed} = {citation}"]
  expect found("Mt 5:3 FF.") == ["Mt 5:3 FF ! \"ff\" doesn't say where the passage ends"]
}

expect found("Mt 5:3 {each("F. Smith", "for all", "f\u{e9}te")}") == ["Mt 5:3 = Matthew 5:3"]

test "a half verse without its number is flagged" {
  expect found("Mt 5:3a and b") == ["Mt 5:3a and b {unreadable_flag}"]
  expect found("Mt 5:3a and a hymn") == ["Mt 5:3a = Matthew 5:3a"]
}

test "a word after a half verse's dash is flagged, and isn't taken for half verses" {
  (typed, rest) = each(
    ("Jn 13:34a—A", " new commandment"),
    ("Jn 14:1a—Do", " not let your hearts be troubled"),
    ("Ps 46:10a-Be", " still"),
    ("Jn 13:99a—A", " new commandment"),
  )
  expect_flag(typed, :unreadable, rest)
}

expect found("Jn 13:31-35 or 34a—A new commandment")[1] == "34a—A {unreadable_flag}"

test "a range may still end in a later half, or run backwards" {
  expect sample_reader.rewrite("Jn 14:1a–c is read").text == "John 14:1a-1c is read"
  expect sample_reader.rewrite("Jn 14:1a—Let not").text == "John 14:1a—Let not"
  typed = each("Jn 3:16b-a", "Jn 3:16b—Be", "Jn 3:9-3, 16a—A")
  expect_flag(typed, :backwards, "")
}

test "a list that stops at a space before half-verse letters is flagged" {
  (typed, rest) = each(
    ("Ps 23:1-3", " a, 3 b-4"),
    ("Ps 23:3", " b-4"),
    ("Ps 51:3-4, 5-6", " ab, 12-13"),
    ("Ps 23:1, 2", " c-4"),
  )
  expect_flag(typed, :unreadable, rest)
}

expect found("Ps 23:1-6 or 1-2, 3 a, 4")[1] == "1-2, 3 {unreadable_flag}"

expect found("Ps 23:1-6 or 1-3 a, 4") == ["Ps 23:1-6 = Psalm 23"]

test "other letters after a space don't flag a reading" {
  expect found("Ps 23:1-3 {each("a psalm of David", "a, then", "Ben, 10 am")}")
    == ["Ps 23:1-3 = Psalm 23:1-3"]
  expect found("Mk 1:1, 3 f., 9") == ["Mk 1:1, 3 f., 9 = Mark 1:1, 3-4, 9"]
  expect found("Ps 23 A, 10 am") == ["Ps 23 = Psalm 23"]
}

// With its number, the start of each of these could be a half verse.
const books: List<Book> = ["1 Abdias", "2 Baruch", "2 Corinthians", "1 Deeds", "1 Esdras"].map(
  name => Book { name, aliases: [], chapter_lengths: [9, 9, 9] }
)

const lettered_names = reader_of(books)

test "every half verse is kept, and so is the list after it" {
  (style, number, bits) = (each(Style.all), each(1..4), each(1..32))
  var half = "{number}"
  for index, letter in "abcde".char_list() {
    if bits & (1 << index) != 0 { half.push_char(letter) }
  }

  start = "2 Corinthians 3{style.divider}1"
  listed = if half.starts_with("2a") { "3:1-3:{half}" } else { "3:1-3:1 3:{half}-3:{half}" }
  expect_ranges(
    lettered_names,
    "{start}{style.separator}{half}{style.separator}7",
    "{listed} 3:7-3:7",
  )
  if number > 1 {
    expect_ranges(
      lettered_names,
      "{start}{style.dash}{half}{style.separator}7",
      "3:1-3:{half} 3:7-3:7",
    )
  }
}

test "an f adds the next verse and an ff is flagged, however they're spaced and dotted" {
  (style, space, dot) = (each(Style.all), each("", " ", "\u{a0}"), each("", "."))
  (rest, last) = each(("{style.separator}7", "3:7-3:7"), ("; 1{style.divider}2", "1:2-1:2"))
  before = "1 Esdras 3{style.divider}5{style.separator}2{space}"

  // One dot serves for both the f and the list.
  after = if rest.starts_with(".") { rest } else { "{dot}{rest}" }
  expect_ranges(lettered_names, "{before}f{after}", "3:5-3:5 3:2-3:3 {last}")
  open = "{before}ff{after}"
  expect lettered_names.find(open)
    == [Reference { start: 0, end: open.size, outcome: :flagged(:open_ended) }]
}

test "a later half without its number is never dropped" {
  (first, later) = each(("a", "b"), ("a", "cd"), ("ab", "c"), ("c", "e"))
  joint = each(" and ", ", and ", " & ", ", ", " to ", " - ")
  typed = "1 Esdras 3{each(Style.all).divider}5{first}{joint}{later}"
  expect lettered_names.find("{typed}{each("", ".", " is read")}")
    == [Reference { start: 0, end: typed.size, outcome: :flagged(:unreadable) }]
}

test "a word after a half verse isn't taken for another half" {
  words = each("a hymn", "be glad", "below", "do come", "Ben", "d\u{e9}but", "chips")
  rest = "{each(" and ", ", ", " to ", " - ")}{words}"
  expect lettered_names.rewrite("1 Esd 3:5a{rest}").text == "1 Esdras 3:5a{rest}"
}

// Every word of up to three of these letters.
fn short_words() -> List<Text> {
  letters = ["", "a", "b", "c", "d", "e", "o"]
  var words = Set<Text>()
  for first in letters[1..] {
    for second in letters {
      for third in letters { words.add("{first}{second}{third}") }
    }
  }

  words.keys()
}

test "letters after a half verse's dash are its later halves, or are left as typed" {
  (half, later) = each(("a", "bcde"), ("b", "cde"), ("ab", "cde"), ("ac", "de"))
  (dash, has_capital) = (each("-", "—", "--"), each(false, true))
  for letters in short_words() {
    word = if has_capital { letters[..1].upper_ascii() + letters[1..] } else { letters }
    rest = "{half}{dash}{word} new song"
    rewritten = lettered_names.rewrite("1 Esd 3:5{rest}").text
    if later.contains(letters) {
      expect rewritten == "1 Esdras 3:5{half}-5{letters} new song"
    } else {
      expect rewritten.last_bytes(rest.size) == rest
    }
  }
}
