// Types notices of times, with a table whose books start as the words of a time do.

import /src/canon { Book }
import ./helpers { expect_flag, expect_rewrite }
import ./tables { reader_of }

// These books' names start as the words of a time do.
const amos_and_tobit = reader_of([
  Book { name: "Amos", aliases: ["Am"], chapter_lengths: List.filled(30, 60) },
  Book { name: "Tobit", aliases: ["Tob"], chapter_lengths: List.filled(30, 60) },
])

test "a notice of only times has no reference" {
  (hour, minutes) = (each(1..=12), each("", ":00", ".30", ":59"))
  before = each("", "Mass at ", "(", "Time:", "8-", "8:15–", "8/", "Sunday 7\n")
  for unit in ["AM", "AM.", " AM", "\u{202f}AM", "  AM.", " am", " A.M.", " PM", ""] {
    for rest in ["7 January", "5 servers", "11:15", "TO 11:15", "To 12", "to 11:15"] {
      notice = "{before}{hour}{minutes}{unit} {rest}"
      expect (notice, amos_and_tobit.find(notice).size) == (notice, 0)
    }
  }
}

test "AM is Amos unless it follows an hour that's outside any reference" {
  (number, minutes, name) = (each(0..=24), each("", ":10", ".05"), each("", "Tob 1:1-"))
  notice = "{name}{number.zero_pad(each(1, 2))}{minutes} AM 7:12"
  has_amos = amos_and_tobit.find(notice).any(reference => notice[reference.start..] == "AM 7:12")
  expect has_amos == (name != "" or number is not 1..=12)
}

test "a space before AM makes no difference to whether it's Amos after hours and minutes" {
  clock = "{each(0..=24).zero_pad(each(1, 2))}{each(":10", ".05", ":5", ":100")}"
  expect amos_and_tobit.find("{clock}AM 7:12").map(reference => reference.outcome)
    == amos_and_tobit.find("{clock} AM 7:12").map(reference => reference.outcome)
}

test "the To of a range isn't taken for a book that the table lacks" {
  expect amos_and_tobit.rewrite("AMOS 1; 3 {each("TO", "To")} 5").text == "Amos 1; 3-5"
}

test "only a quarter hour is a service's time, and one on the hour is no verse anyway" {
  expect_rewrite("Lk 2:1-14, 10:00 Mass", "Luke 2:1-14, 10:00 Mass")
  expect_flag("Lk 2:1-14, 10:00", :no_such_verse(10, 0), " Sung Mass")
  expect_rewrite("Lk 2:1-14, 10:20 Mass", "Luke 2:1-14; 10:20 Mass")
}
