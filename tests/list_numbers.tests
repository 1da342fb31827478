// Tells a reading's numbers from those of a numbered list that it stands in.

import ./helpers { found, numbers_flag }
import ./tables { long_chapters, sample_reader }

test "the number of a list's next item isn't added to a reading" {
  (typed, item) = each(("Is 42:1-4;\n2", ". Psalm 23"), ("Is 42:1-4,\r\n  2", ") Psalm 23"))
  expect found("{typed}{item}") == ["{typed} {numbers_flag}", "Psalm 23 = Psalm 23"]
  expect sample_reader.rewrite("1. {typed}{item}").text == "1. {typed}{item}"
}

test "the number of a list's next item isn't added to a reading on the same line" {
  (mark, joint) = each((".", ";"), (")", ","))
  notice = "1{mark} Is 42:1-4{joint} 2{mark} Mk 1:1"
  expect found(notice) == ["Is 42:1-4{joint} 2 {numbers_flag}", "Mk 1:1 = Mark 1:1"]
  expect sample_reader.rewrite(notice).text == "1{mark} Is 42:1-4{joint} 2{mark} Mark 1:1"
}

test "a last verse is kept if no list on its line has reached it" {
  before = each("", "1. ", "5) ", "5.\n", "Ps 5. ", "Mt 4:5. ", "At 10.05. ", "Room A5. ", "15. ")
  expect found("{before}Is 42:1-4, 6. Mk 1:1").last_items(2)
    == ["Is 42:1-4, 6 = Isaiah 42:1-4, 6", "Mk 1:1 = Mark 1:1"]
}

expect found("5. Is 42:1-4,\n5, 6. Amen") == ["Is 42:1-4,\n5, 6 = Isaiah 42:1-6"]

expect found("1. Is 42:1-2. Amen") == ["Is 42:1-2 = Isaiah 42:1-2"]

test "no number of a list is added to a reading, or changed by a rewrite" {
  (first, mark, joint) = (each(1, 9), each(".", ")"), each("; ", ", ", " and ", " - ", " ", "\n"))
  items = each(["3:7", "4:1-2", "5,6", "7"], ["6.1", "", "8:2", "9:1"], ["", "2:30", "2:31", ""])
  var notice = "", starts = List<Int>(), citations = List<Text>()
  for at, numbers in items {
    notice.add("{if at > 0 { joint } else { "" }}{first + at}{mark} ")
    if numbers == "" {
      notice.add("Hymn")
      continue
    }

    starts.push(notice.size)
    citations.push(long_chapters.rewrite("Esdras {numbers}").text)
    notice.add("Esdras {numbers}")
  }

  references = long_chapters.find(notice)
  expect references.map(reference => reference.start) == starts
  for at, reference in references {
    match reference.outcome {
      :passage(passage) => expect passage.citation == citations[at]
      :flagged(problem) => expect problem == :ambiguous_numbers and not joint.is_blank()
    }
  }

  rewritten = long_chapters.rewrite(notice).text
  for number in first..first + items.size { expect rewritten.contains("{number}{mark} ") }
}
