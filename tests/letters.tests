// Tries the letters that may follow a verse's number, in the middle of a list of each style.

import /src/canon { Book }
import /src/references { Reference }
import ./helpers { expect_ranges }
import ./readings { Style }
import ./tables { reader_of }

// With its number, the start of each of these could be a half verse.
const books: List<Book> = ["1 Abdias", "2 Baruch", "2 Corinthians", "1 Deeds", "1 Esdras"].map(
  name => Book { name, aliases: [], chapter_lengths: [9, 9, 9] }
)

const lettered_names = reader_of(books)

test "every half verse is kept, and so is the list after it" {
  (style, number, bits) = (each(Style.all), each(1..4), each(1..32))
  var half = "{number}"
  for index, letter in "abcde".char_list() {
    if bits & (1 << index) != 0 { half.push_char(letter) }
  }

  start = "2 Corinthians 3{style.divider}1"
  listed = if half.starts_with("2a") { "3:1-3:{half}" } else { "3:1-3:1 3:{half}-3:{half}" }
  expect_ranges(
    lettered_names,
    "{start}{style.separator}{half}{style.separator}7",
    "{listed} 3:7-3:7",
  )
  if number > 1 {
    expect_ranges(
      lettered_names,
      "{start}{style.dash}{half}{style.separator}7",
      "3:1-3:{half} 3:7-3:7",
    )
  }
}

test "an f adds the next verse and an ff is flagged, however they're spaced and dotted" {
  (style, space, dot) = (each(Style.all), each("", " ", "\u{a0}"), each("", "."))
  (rest, last) = each(("{style.separator}7", "3:7-3:7"), ("; 1{style.divider}2", "1:2-1:2"))
  before = "1 Esdras 3{style.divider}5{style.separator}2{space}"

  // One dot serves for both the f and the list.
  after = if rest.starts_with(".") { rest } else { "{dot}{rest}" }
  expect_ranges(lettered_names, "{before}f{after}", "3:5-3:5 3:2-3:3 {last}")
  open = "{before}ff{after}"
  expect lettered_names.find(open)
    == [Reference { start: 0, end: open.size, outcome: :flagged(:open_ended) }]
}

test "a later half without its number is never dropped" {
  (first, later) = each(("a", "b"), ("a", "cd"), ("ab", "c"), ("c", "e"))
  joint = each(" and ", ", and ", " & ", ", ", " to ", " - ")
  typed = "1 Esdras 3{each(Style.all).divider}5{first}{joint}{later}"
  expect lettered_names.find("{typed}{each("", ".", " is read")}")
    == [Reference { start: 0, end: typed.size, outcome: :flagged(:unreadable) }]
}

test "a word after a half verse isn't taken for another half" {
  words = each("a hymn", "be glad", "below", "do come", "Ben", "d\u{e9}but", "chips")
  rest = "{each(" and ", ", ", " to ", " - ")}{words}"
  expect lettered_names.rewrite("1 Esd 3:5a{rest}").text == "1 Esdras 3:5a{rest}"
}

// Every word of up to three of these letters.
fn short_words() -> List<Text> {
  letters = ["", "a", "b", "c", "d", "e", "o"]
  var words = Set<Text>()
  for first in letters[1..] {
    for second in letters {
      for third in letters { words.add("{first}{second}{third}") }
    }
  }

  words.keys()
}

test "letters after a half verse's dash are its later halves, or are left as typed" {
  (half, later) = each(("a", "bcde"), ("b", "cde"), ("ab", "cde"), ("ac", "de"))
  (dash, has_capital) = (each("-", "—", "--"), each(false, true))
  for letters in short_words() {
    word = if has_capital { letters[..1].upper_ascii() + letters[1..] } else { letters }
    rest = "{half}{dash}{word} new song"
    rewritten = lettered_names.rewrite("1 Esd 3:5{rest}").text
    if later.contains(letters) {
      expect rewritten == "1 Esdras 3:5{half}-5{letters} new song"
    } else {
      expect rewritten.last_bytes(rest.size) == rest
    }
  }
}
