// Puts other numbers beside a reading, and expects a flag just where one could be taken for the
// reading's own.

import ./helpers { flag_of }
import ./tables { long_chapters }

// Each has a comma after its chapters.
table Longer      | typed: Str       | chapters: List<Int> | verses: List<Int> {
  one_range       | "3,5-8"          | [3]                 | [5, 6, 7, 8]
  with_a_gap      | "6,2-3 and 6b-7" | [6]                 | [2, 3, 6, 7]
  out_of_order    | "1,9 and 4f"     | [1]                 | [9, 4, 5]
  two_chapters    | "2,7-8; 8,2"     | [2, 8]              | [7, 8, 2]
  across_chapters | "4,59-5,2"       | [4, 5]              | [59, 60, 1, 2]
}

test "a shorter form is flagged just if it starts with a verse of the longer that's no chapter" {
  (longer, first) = (each(Longer.all), each(1, 2, 3, 4, 5, 6, 7, 8, 9, 10, 60))
  (mark, shorter) = each((",", ",20-21"), (",", ", 20-21"), (".", ".20-21"), (",", ":20-21"))
  [_, reference] = long_chapters.find(
    "Esdras {longer.typed.replace(",", mark)} or {first}{shorter}"
  ) else panic("not two references")

  is_verse = longer.verses.has(first) and not longer.chapters.has(first)
  if is_verse and not shorter.starts_with(":") {
    expect flag_of(reference) == :ambiguous_numbers
  } else {
    expect reference.outcome == long_chapters.find("Esdras {first}{shorter}")[0].outcome
  }
}
