// Ends a list in each way that could hide its last verses, and expects them to be kept or flagged.

import /src/canon { Book }
import ./helpers { expect_flag, found, numbers_flag }
import ./readings { Style }
import ./tables { reader_of }

test "a list that would lose a later verse after a dot is flagged" {
  (typed, rest) = each(
    ("Lk 13, 8. 10-15", ". 19 is read by Anne"),
    ("Ps 50 (51), 3-4. 5-6a. 12-13", ". 14 et 17"),
    ("Lk 13, 8 (10-15)", ". 19 is read by Anne"),
  )
  expect_flag(typed, :ambiguous_numbers, rest)
}

expect found("Lk 13, 1-20 or 8-10. 19 is read")[1] == "8-10 {numbers_flag}"

test "a count, a time or a date after a dot still ends a list" {
  rest = each("2 hymns follow", "50 people came", "19 January", "19.30 Mass", "19th")
  expect found("Lk 13, 8. 10-15. {rest}") == ["Lk 13, 8. 10-15 = Luke 13:8, 10-15"]
}

expect found("Lk 13, 1. {each("10 am", "12 noon", "9 o'clock", "2 cor 5")}")[0]
  == "Lk 13, 1 = Luke 13:1"

const two_chapters = reader_of([Book { name: "Esdras", aliases: [], chapter_lengths: [20, 9] }])

test "a word after a list never takes away a later verse, with no flag" {
  (style, number) = (each(Style.all), each(1..=11))
  (at, to, also) = (style.divider, style.dash, style.separator)
  start = each("2{at}5", "2{at}1{also}3{to}5a", "1{at}19{to}2{at}5", "1{at}19; 2{at}4f")
  list = "Esdras {start}{also}{number}"
  for words in ["is read", "et 17", "u. 9", "may be left out", "évangile"] {
    [reference] = two_chapters.find("{list} {words}") else panic("not one reference: {list}")
    if 5 < number <= 9 {
      is_kept = two_chapters.find(list) == [reference] and reference.outcome is :passage(_)
      expect is_kept or reference.outcome == :flagged(:ambiguous_numbers)
    } else if style is :italian {
      expect [reference] == two_chapters.find("Esdras {start}")
    }
  }
}

test "a space before half-verse letters never cuts a list short, with no flag" {
  (style, space) = (each(Style.all), each(" ", "\u{a0}", "  "))
  (at, to, also) = (style.divider, style.dash, style.separator)
  start = "Esdras {each("1{at}3", "1{at}1{to}3", "1{at}1{also}2{to}3", "1{at}19{to}2{at}3")}"
  for letters in ["a", "b", "e", "ab", "ac", "bce", "cdef", "A", "BC"] {
    for rest in [", 5", ",5", ",\r\n  5", "-5", " – 5", "-\n5", ", 5 b-6"] {
      text = "{start}{space}{letters}{rest}"
      [reference] = two_chapters.find(text) else panic("not one reference: {text}")
      expect (text, reference.outcome) == (text, :flagged(:unreadable))
    }
  }
}
