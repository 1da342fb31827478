// Puts a numbered book after a reading, and takes away or wraps the book's chapter.

import ./helpers { expect_flag, found }
import ./readings { Style }
import ./tables { sample_reader }

test "what follows a name never moves its number into a reading with no flag" {
  style = each(Style.all)
  (at, to) = (style.divider, style.dash)
  reading = each("Mk 4", "Is 6{at}1", "Lk 2{at}1 [3{to}7]", "Jn 1{at}1{to}18 or 1{at}3{to}5")
  joint = each(", ", ",", "; ", ";\n", " and ", " & ", " - ", "-", ".")
  for name in ["1 Cor", "2 Corinthians", "2 cor.", "1. John", "2\u{a0}JN", "1 St John"] {
    start = "{reading}{joint}{name}"
    expected = sample_reader.find("{start} 1:9").last_where(each => each.start < reading.size)
      else panic("no reading: {start}")

    for rest in ["", "\n1:9", " \r\n\t1:9", " this term", ", chapter 1", " (Anne)"] {
      notice = "{start}{rest}"
      reference = sample_reader.find(notice).first_where(each => each.start == expected.start)
        else panic("no reading: {notice}")
      if reference.end == expected.end {
        expect (notice, reference) == (notice, expected)
      } else {
        expect (notice, reference.outcome) == (notice, :flagged(:ambiguous_numbers))
        expect sample_reader.rewrite(notice).text.ends_with(notice[reference.start..])
      }
    }
  }
}

test "after a comma, a book that the table lacks needs a chapter and a verse on its line" {
  expect found("Is 42:1-4, 1 Peter{each(" 2", "\n2:4")}") == ["Is 42:1-4, 1 = Isaiah 42:1-4, 1"]
}

test "a book that the table lacks has no number above 4" {
  expect_flag("Is 42:1-4; 5", :ambiguous_numbers, " Peter 2")
}
