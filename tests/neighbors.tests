// Puts other numbers beside a reading, and expects a flag just where one could be taken for the
// reading's own.

import /scripture { Reader }
import /src/canon { Book }
import /src/problem { Problem }
import /src/references { Reference }

// Every time of day is a verse of this book.
const reader = Reader.new([
  Book { name: "Esdras", aliases: [], chapter_lengths: List.filled(30, 60) },
]) catch _ {
  panic("the table is refused")
}

fn flag(reference: Reference) -> Problem? {
  if reference.outcome is :flagged(problem) { problem } else { none }
}

test "a reading is flagged just if it would end in a quarter hour before a word" {
  (hour, minutes) = (each(2, 9, 12, 13, 23, 24), each(14, 15, 16, 30, 45, 59))
  (mark, joint) = (each(":", "."), each(", ", "; ", " and ", " – ", " or ", ",\n"))
  (rest, has_word) = each(
    (" Evensong", true),
    ("\tvespers", true),
    (" Évangile", true),
    ("", false),
    (", Ann", false),
  )
  reading = "Esdras 1{mark}1{joint}{hour}{mark}{minutes}"

  last = reader.find("{reading}{rest}").last() else panic("no reference")
  expect last.end == reading.size
  could_be_time = hour < 24 and minutes % 15 == 0 and has_word
  expect flag(last) == if could_be_time { some(Problem.ambiguous_numbers) } else { none }
}
