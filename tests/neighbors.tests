// Puts other numbers beside a reading, and expects a flag just where one could be taken for the
// reading's own.

import /scripture { Reader }
import /src/canon { Book }
import /src/problem { Problem }
import /src/references { Reference }

// Every time of day is a verse of this book.
const reader = Reader.new([
  Book { name: "Esdras", aliases: [], chapter_lengths: List.filled(30, 60) },
]) catch _ {
  panic("the table is refused")
}

fn flag(reference: Reference) -> Problem? {
  if reference.outcome is :flagged(problem) { problem } else { none }
}

test "a reading is flagged just if it would end in a quarter hour before a word" {
  (hour, minutes) = (each(2, 9, 12, 13, 23, 24), each(14, 15, 16, 30, 45, 59))
  (mark, joint) = (each(":", "."), each(", ", "; ", " and ", " – ", " or ", ",\n"))
  (rest, has_word) = each(
    (" Evensong", true),
    ("\tvespers", true),
    (" Évangile", true),
    ("", false),
    (", Ann", false),
  )
  reading = "Esdras 1{mark}1{joint}{hour}{mark}{minutes}"

  last = reader.find("{reading}{rest}").last() else panic("no reference")
  expect last.end == reading.size
  could_be_time = hour < 24 and minutes % 15 == 0 and has_word
  expect flag(last) == if could_be_time { some(Problem.ambiguous_numbers) } else { none }
}

test "no number of a list is added to a reading, or changed by a rewrite" {
  (first, mark, joint) = (each(1, 9), each(".", ")"), each("; ", ", ", " and ", " - ", " ", "\n"))
  items = each(["3:7", "4:1-2", "5,6", "7"], ["6.1", "", "8:2", "9:1"], ["", "2:30", "2:31", ""])
  var notice = "", starts = List<Int>(), citations = List<Text>()
  for at, numbers in items {
    notice.add("{if at > 0 { joint } else { "" }}{first + at}{mark} ")
    if numbers == "" {
      notice.add("Hymn")
      continue
    }

    starts.push(notice.size)
    citations.push(reader.rewrite("Esdras {numbers}").text)
    notice.add("Esdras {numbers}")
  }

  references = reader.find(notice)
  expect references.map(reference => reference.start) == starts
  for at, reference in references {
    match reference.outcome {
      :passage(passage) => expect passage.citation == citations[at]
      :flagged(problem) => expect problem == :ambiguous_numbers and not joint.is_blank()
    }
  }

  rewritten = reader.rewrite(notice).text
  for number in first..first + items.size { expect rewritten.contains("{number}{mark} ") }
}
